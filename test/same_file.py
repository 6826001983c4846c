#!/usr/bin/env python3
"""Checks that no command writes to its input, or complains into it or into the case that it adds
to, however the command line leads to them."""
import itertools
import os
import pathlib
import shutil
import socket

from program import ruled, shell

DRAWING = b"P4\n16 2\nabcd"
REFUSED = (2, "ruled: the output would replace the input\n")

# Each way to lead to a file is an operand and a redirection.
NAMES = [("{}", ""), ("./{}", ""), ("{}.soft", ""), ("{}.hard", "")]
INPUTS = NAMES + [("-", "< {}"), ("-", "<> {}"), ("-", "< {}.hard"), ("/dev/stdin", "< {}")]
OUTPUTS = NAMES + [("-", ">> {}"), ("-", "1<> {}"), ("-", ">> {}.soft"), ("/dev/stdout", ">> {}")]
ERRORS = ["2>> {}", "2<> {}", "2>> {}.soft", "2>> {}.hard", ">> {} 2>&1"]


def redirect(command, content, source, target, output):
    """Starts with `content` in the file "a", and nothing in "b"."""
    shutil.rmtree("files", ignore_errors=True)
    os.mkdir("files")
    for name, start in [("a", content), ("b", b"")]:
        pathlib.Path(f"files/{name}").write_bytes(start)
        os.symlink(name, f"files/{name}.soft")
    os.link("files/a", "files/a.hard")
    words = [part for pair in zip(source, target) for part in pair]
    line = " ".join([command, *map(str.format, words, ["a", output] * 2)])
    done = shell(line, cwd="files")
    assert pathlib.Path("files/a").read_bytes() == content, line
    return line, (done.code, done.errors)


def through_socket(command, content):
    """One socket or terminal can be both streams, and that isn't writing to the input."""
    ours, theirs = socket.socketpair()
    with ours:
        with theirs:
            ours.sendall(content)
            ours.shutdown(socket.SHUT_WR)
            ruled(command, "-", "-", stdin=theirs, stdout=theirs)
        return ours.makefile("rb").read()


packed = through_socket("pack", DRAWING)
for command, content, result in [
    ("pack", DRAWING, packed),
    ("unpack", packed, DRAWING),
    ("redraw", packed, b"P4\n16 2\n" + bytes(4)),
]:
    assert through_socket(command, content) == result
    for source, target in itertools.product(INPUTS, OUTPUTS):
        line, outcome = redirect(command, content, source, target, "a")
        assert outcome == REFUSED, (line, outcome)

        line, outcome = redirect(command, content, source, target, "b")
        assert outcome == (0, ""), (line, outcome)
        written = "b.hard" if target[0].endswith(".hard") else "b"
        assert pathlib.Path(f"files/{written}").read_bytes() == result, line

line, outcome = redirect("info", packed, ("{}", ""), ("", ">> {}"), "a")
assert outcome == REFUSED, (line, outcome)


def complain(template, content, way, errors):
    """Leads one operand to the file "a", and has the usual files beside it. Returns the exit code,
    the output and the files that changed."""
    shutil.rmtree("files")
    os.mkdir("files")
    before = {"a": content, "log": b"", "sheet": DRAWING, "case": packed}
    for name, start in before.items():
        pathlib.Path(f"files/{name}").write_bytes(start)
    os.symlink("a", "files/a.soft")
    os.link("files/a", "files/a.hard")
    os.symlink("loop", "files/loop")
    line = f"{template.format(way[0])} {way[1]} {errors}".replace("{}", "a")
    done = shell(line, cwd="files")
    after = {path.name: path.read_bytes() for path in pathlib.Path("files").glob("*")
             if not path.suffix and path.name != "loop"}
    return line, (done.code, done.output, dict(after.items() - before.items()))


# Some of these would succeed, and the others would each fail in a way of their own.
for template, content, ways in [
    *((f"{command} {{}} {output}", content, INPUTS)
      for command in ("pack", "pack --append", "unpack", "redraw --page 2")
      for output in ("-", "new", "case") for content in (DRAWING, packed)),
    ("info {}", packed, INPUTS),
    ("info {}", b"", INPUTS),
    *((f"pack --append {drawing} {{}}", content, OUTPUTS)
      for drawing in ("sheet", "missing", "loop") for content in (DRAWING, packed)),
]:
    for way, errors in itertools.product(ways, ERRORS):
        line, outcome = complain(template, content, way, errors)
        assert outcome == (2, b"", {}), (line, outcome)

# Any other file takes complaints, even if it's an output, or a standard input that isn't read.
DAMAGED = b"ruled: can't unpack the file: it's damaged\n"
for template, errors in [("info {}", "2> log"), ("info {}", "> log 2>&1"),
                         ("info {}", "< log 2>> log"), ("unpack {} log", "2> log")]:
    line, outcome = complain(template, packed[:-1], NAMES[0], errors)
    assert outcome == (1, b"", {"log": DAMAGED}), (line, outcome)

# Only an ordinary file can be spoiled, and there needn't be a standard error at all.
line, outcome = complain("info {}", packed, ("-", "< /dev/null"), "2> /dev/null")
assert outcome == (1, b"", {}), (line, outcome)
line, outcome = complain("info {}", packed, NAMES[0], "2>&-")
assert outcome == (0, b"1 16 2\n", {}), (line, outcome)
