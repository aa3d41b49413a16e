#!/usr/bin/env python3
"""Sends large streams through the built program, and reads its output as a receiver would."""
import os
import random
import re
import resource
import subprocess
import zlib

PIECE = re.compile(rb"(.*?)\[piece (\d+)/(\d+) ([0-9a-f]{8})\] (.*)", re.S)
rng = random.Random(1)


def run(*arguments, stdin=b"", exit_code=0):
    command = [os.environ["PROGRAM"], *arguments]
    ended = subprocess.run(command, input=stdin, stdout=subprocess.PIPE)
    assert ended.returncode == exit_code
    return ended.stdout


def counted(messages):
    return b"".join(b"%d %s" % (len(message), message) for message in messages)


def receive(stream, limit):
    """Checks every frame, and rejoins the pieces without the program's help."""
    messages, texts, at = [], [], 0
    while at < len(stream):
        space = stream.index(b" ", at)
        end = space + 1 + int(stream[at:space])
        assert end - at <= limit and end <= len(stream)
        message, at = stream[space + 1 : end], end
        message.decode()
        piece = PIECE.fullmatch(message)
        if not piece:
            messages.append(message)
            continue

        lead, number, total, checksum, text = piece.groups()
        texts.append(text)
        assert int(number) == len(texts)
        if number == total:
            messages.append(lead + b"".join(texts))
            assert zlib.crc32(messages[-1]) == int(checksum, 16)
            texts = []

    assert not texts
    return messages


def shredded(count):
    """Returns lines from several machines, with their traces interleaved, and the whole messages."""
    lines, messages, latest = [], [], {}
    for n in range(count):
        host = rng.randrange(5)
        header = f"<11>Jan  6 07:14:29 web{host} app[7]: "
        if host in latest and rng.random() < 0.9:
            text = f"\tat größe.€{n}(😀.java)"
            messages[latest[host]] += "\n" + text
        else:
            text = f"failure {n}"
            latest[host] = len(messages)
            messages.append(header + text)
        lines.append(header + text + "\n")

    return "".join(lines).encode(), [message.encode() for message in messages]


lines, traces = shredded(200_000)
with open("lines", "wb") as file:
    file.write(lines)

# One message is far larger than the opening that's examined, and than any buffer.
whole = [b"<13>first", ("<13>big: " + "é€😀\n<13>x" * 500_000).encode(), b"<13>last\n"]
for limit in [64, 100, 1024, 65536]:
    divided = run("normalize", "--limit", str(limit), "lines", "-", stdin=counted(whole))
    assert receive(divided, limit) == traces + whole
    assert run("rejoin", stdin=divided) == counted(traces + whole)

# The same go out as one line each, with a message that's full of what escaping writes.
near_escapes = b"".join(rng.choices([b"\n", b"#", b"012", b"043", b"0"], k=500_000))
awkward = [*whole, b"<13>codes: " + near_escapes + b"#" + b"043" * 500_000 + b"012"]
one_line = [re.sub(rb"#(?=(043)*012)", b"#043", m).replace(b"\n", b"#012") for m in traces + awkward]
for limit in [64, 1024]:
    options = ["--escape-newlines", "--limit", str(limit)]
    escaped = run("normalize", *options, "lines", "-", stdin=counted(awkward))
    assert b"\n" not in escaped and receive(escaped, limit) == one_line
    assert run("rejoin", "--restore-newlines", stdin=escaped) == counted(traces + awkward)

# Every message needs a delimiter, and the last one's pieces all keep its header.
header = b"<11>1 2027-01-06T07:14:29Z web app 7 - -"
delimited = [b"%s\nline %d" % (header, n) for n in range(100_000)] + [header + b"\n #text:" * 500_000]
escaped = run("normalize", "--escape-newlines", stdin=counted(delimited))
assert receive(escaped, 1024) == [m.replace(b"\n", b" #text:\n", 1).replace(b"\n", b"#012") for m in delimited]
assert escaped.count(header + b" [piece ") == escaped.count(b"[piece ")
assert run("rejoin", "--restore-newlines", stdin=escaped) == counted(delimited)

# The same lines end with NULs and no LF, after the long run of them that a truncated log can have.
with_nuls = b"\0" * 20_000_000 + lines.replace(b"\n", b"\0")
assert receive(run("normalize", stdin=with_nuls), 1024) == traces

# A long capture begins with a byte-order mark and then the end of a frame, which is all digits.
capture = b"\xef\xbb\xbf" + b"9" * 60_000 + counted(traces)
with open("capture", "wb") as file:
    file.write(capture)

for name in ["capture", "-"]:
    assert run("normalize", name, stdin=capture, exit_code=3) == b""
    chosen = run("normalize", "--framing", "counted", name, stdin=capture, exit_code=1)
    assert receive(chosen, 1024) == traces

# The same traces have lost their indentation, and every line has a sequenceId of its own.
with open("rules", "w") as file:
    file.write('web? app starts "failure [0-9]*"\nweb? app continues "*(?.java)"\n* * ignore meta\n')

numbered, first_lines = [], []
for n, line in enumerate(lines.splitlines()):
    host, text = re.fullmatch(rb".* (web\d) app\[7\]: \t?(.*)", line).groups()
    numbered.append(b'<11>1 - %s app 7 - [meta sequenceId="%d"] %s' % (host, n, text))
    if text.startswith(b"failure"):
        first_lines.append(numbered[-1])

joined = [b"\n".join([first, *trace.split(b"\n\t")[1:]]) for first, trace in zip(first_lines, traces)]
for stream in [b"\n".join(numbered), counted(numbered)]:
    assert receive(run("normalize", "--rules", "rules", stdin=stream), 1024) == joined

# A pattern with many runs takes under a second. Processor time doesn't depend on what else is running.
with open("rules", "w") as file:
    file.write('* * starts "*a*a*a*a*a*b"\n')

for ending, count in [(b"", 0), (b"b", 1)]:
    before = resource.getrusage(resource.RUSAGE_CHILDREN).ru_utime
    listed = run("inspect", "--rules", "rules", stdin=b"<11>app: " + b"a" * 1_000_000 + ending)
    assert resource.getrusage(resource.RUSAGE_CHILDREN).ru_utime - before < 1
    assert listed.endswith(b"== rules line 1: matched %d\n" % count)
