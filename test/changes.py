#!/usr/bin/env python3
"""Changes a file under each command, which must give its messages once each or say that it can't."""
import os
import subprocess

PROGRAM = os.environ["PROGRAM"]


def stream(word, numbers, is_counted):
    messages = [b"<14>web: %s %06d" % (word, n) for n in numbers]
    return b"".join(b"%d %s" % (len(m), m) if is_counted else m + b"\n" for m in messages)


def write(name, contents, mode="wb"):
    with open(name, mode) as file:
        file.write(contents)


def rotate(contents):
    os.rename("log", "log.1")
    write("log", contents)


# Each of these is far more than a pipe and the program's buffers hold.
COUNT = 50_000
write("earlier", stream(b"earlier", range(COUNT), True))
os.mkfifo("pipe")


def changes(is_counted):
    old = stream(b"old", range(COUNT), is_counted)
    new = stream(b"newer", range(COUNT), is_counted)
    return old, {
        "rotated": lambda: rotate(new),
        "overwritten": lambda: write("log", new),
        "overwritten in place": lambda: write("log", old.replace(b"old", b"new"), "r+b"),
        "changed at 64 KiB": lambda: write("log", old[:65535] + b"!", "r+b"),
        "emptied": lambda: os.truncate("log", 0),
        "shortened": lambda: os.truncate("log", len(old) - 1),
    }


def run(command, operands, change):
    """Makes the change while the program waits for the pipe, or else for its output to be read."""
    pipes = dict(stdout=subprocess.PIPE, stderr=subprocess.PIPE, bufsize=0)
    with subprocess.Popen([PROGRAM, command, *operands], **pipes) as process:
        if "pipe" in operands:
            first = b""
            with open("pipe", "wb"):
                change()
        else:
            first = process.stdout.read(1)
            change()

        output, errors = process.communicate(timeout=60)
        return process.returncode, first + output, errors


for command, is_counted in [("normalize", False), ("inspect", True), ("rejoin", True)]:
    old, harmful = changes(is_counted)
    for operands in [["earlier", "log"], ["pipe", "log"]]:
        write("log", old)
        _, unchanged, _ = run(command, operands, lambda: None)
        for kind, change in harmful.items():
            write("log", old)
            code, output, errors = run(command, operands, change)
            case = (command, operands, kind, code, errors)
            assert (code, errors) == (2, b"logframe: log: it has changed since it was read\n"), case
            assert unchanged.startswith(output), case

# A log is copied over while its receiver is slow.
old, harmful = changes(is_counted=False)
write("log", old)
code, _, errors = run("normalize", ["log"], harmful["overwritten"])
assert (code, errors) == (2, b"logframe: log: it has changed since it was read\n"), (code, errors)
