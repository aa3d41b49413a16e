#!/usr/bin/env python3
"""Changes a file under each command, which must give its messages once each or say that it can't."""
import os
import subprocess

# This many messages are far more than a pipe and the program's buffers hold.
COUNT = 50_000

# The file's operand, and how it's opened as standard input and from where.
ROUTES = [("log", "rb", 0), ("/dev/stdin", "rb", 0), ("-", "rb", 0), ("-", "r+b", 0), ("-", "rb", 1)]


def stream(word, count, is_counted):
    messages = [b"<14>web: %s %06d" % (word, n) for n in range(count)]
    return b"\n" + b"".join(b"%d %s" % (len(m), m) if is_counted else m + b"\n" for m in messages)


def write(name, contents, mode="wb"):
    with open(name, mode) as file:
        file.write(contents)


def rotate(contents):
    write("next", contents)
    os.replace("next", "log")


def run(command, operands, route, contents, change=lambda: None):
    """Makes the change while the program waits for the pipe, or else for its output to be read."""
    write("log", contents)
    _, mode, offset = route
    with open("log", mode, buffering=0) as log:
        log.seek(offset)
        files = dict(stdin=log, stdout=subprocess.PIPE, stderr=subprocess.PIPE, bufsize=0)
        process = subprocess.Popen([os.environ["PROGRAM"], command, *operands], **files)

    if "pipe" in operands:
        first = b""
        with open("pipe", "wb"):
            change()
    else:
        # This goes past inspect's heading, which is printed before the file's turn.
        first = process.stdout.readline() if command == "inspect" else b""
        first += process.stdout.read(1)
        change()

    output, errors = process.communicate(timeout=60)
    return process.returncode, errors.decode(), first + output


write("earlier", stream(b"earlier", COUNT, is_counted=True))
os.mkfifo("pipe")
for command, is_counted in [("normalize", False), ("inspect", True), ("rejoin", True)]:
    old, new = stream(b"old", COUNT, is_counted), stream(b"newer", COUNT, is_counted)
    added = stream(b"added", 3, is_counted)[1:]
    changes = {
        "rotated": lambda: rotate(new),
        "overwritten": lambda: write("log", new),
        "overwritten in place": lambda: write("log", old.replace(b"old", b"new"), "r+b"),
        "changed at 64 KiB": lambda: write("log", old[:65535] + b"!", "r+b"),
        "emptied": lambda: os.truncate("log", 0),
        "shortened": lambda: os.truncate("log", len(old) - 1),
    }

    for route in ROUTES:
        name = route[0]

        # rejoin waits for no pipe before it reads the files ahead of that.
        waiting = [] if command == "rejoin" else [[name, "pipe"]]
        for operands in [[name], ["earlier", name], ["pipe", name], *waiting]:
            unchanged = run(command, operands, route, old)
            assert unchanged[:2] == (0, "") and unchanged[2].count(b"old") == COUNT

            for kind, change in changes.items():
                code, errors, output = found = run(command, operands, route, old, change)
                case = (command, operands, route, kind, code, errors)

                # A file that's open keeps its messages when it loses its name.
                if kind == "rotated" and (name != "log" or operands == [name]):
                    assert found == unchanged, case
                else:
                    assert (code, errors) == (2, f"logframe: {name}: it has changed since it was read\n"), case
                    assert unchanged[2].startswith(output), case

            # What's added is only read from a standard input that has no fixed end.
            if "pipe" not in operands:
                expected = unchanged if route[1:] == ("rb", 0) else run(command, operands, route, old + added)
                found = run(command, operands, route, old, lambda: write("log", added, "ab"))
                assert found == expected, (command, operands, route, "grown", found[:2])
