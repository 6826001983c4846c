#!/usr/bin/env python3
"""Checks that no command writes to its input, however the command line leads to the two."""
import itertools
import os
import pathlib
import shutil
import socket
import subprocess

PROGRAM = os.environ["PROGRAM"]
DRAWING = b"P4\n16 2\nabcd"

# Each way to lead to a file is an operand and a redirection.
NAMES = [("{}", ""), ("./{}", ""), ("{}.soft", ""), ("{}.hard", "")]
INPUTS = NAMES + [("-", "< {}"), ("-", "<> {}"), ("-", "< {}.hard"), ("/dev/stdin", "< {}")]
OUTPUTS = NAMES + [("-", ">> {}"), ("-", "1<> {}"), ("-", ">> {}.soft"), ("/dev/stdout", ">> {}")]


def run(command, content, source, target, output):
    """Starts with `content` in the file "a", and nothing in "b"."""
    shutil.rmtree("files", ignore_errors=True)
    os.mkdir("files")
    for name, start in [("a", content), ("b", b"")]:
        pathlib.Path(f"files/{name}").write_bytes(start)
        os.symlink(name, f"files/{name}.soft")
    os.link("files/a", "files/a.hard")
    words = [part for pair in zip(source, target) for part in pair]
    line = " ".join(['"$PROGRAM"', command, *map(str.format, words, ["a", output] * 2)])
    done = subprocess.run(line, shell=True, cwd="files", capture_output=True, check=False)
    assert pathlib.Path("files/a").read_bytes() == content, line
    return line, (done.returncode, done.stderr)


def through_socket(command, content):
    """One socket or terminal can be both streams, and that isn't writing to the input."""
    ours, theirs = socket.socketpair()
    with ours:
        with theirs:
            ours.sendall(content)
            ours.shutdown(socket.SHUT_WR)
            subprocess.run([PROGRAM, command, "-", "-"], stdin=theirs, stdout=theirs, check=True)
        return ours.makefile("rb").read()


packed = through_socket("pack", DRAWING)
for command, content, result in [
    ("pack", DRAWING, packed),
    ("unpack", packed, DRAWING),
    ("redraw", packed, b"P4\n16 2\n" + bytes(4)),
]:
    assert through_socket(command, content) == result
    for source, target in itertools.product(INPUTS, OUTPUTS):
        line, outcome = run(command, content, source, target, "a")
        assert outcome == (2, b"ruled: the output would replace the input\n"), (line, outcome)

        line, outcome = run(command, content, source, target, "b")
        assert outcome == (0, b""), (line, outcome)
        written = "b.hard" if target[0].endswith(".hard") else "b"
        assert pathlib.Path(f"files/{written}").read_bytes() == result, line

line, outcome = run("info", packed, ("{}", ""), ("", ">> {}"), "a")
assert outcome == (2, b"ruled: the output would replace the input\n"), (line, outcome)
