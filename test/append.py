#!/usr/bin/env python3
"""Appends with the built program: to every format, through links and pipes, and with little
memory."""
import os
import pathlib
import random
import socket

import tiffs
from program import GOLDEN, ruled, shell

SHEET = b"P4\n16 2\nabcd"
DONE = (0, "")
TOO_LARGE = "ruled: can't add to the file: there wouldn't be enough memory to unpack its page"
CASE = pathlib.Path("case")


def attempt(line, megabytes=4096):
    done = shell(line, megabytes=megabytes)
    return done.code, done.complaint


def pages_of(path):
    """Returns each page and its strokes as TIFFs, which have its tags too."""
    count = ruled("info", path).count(b"\n")
    return [[ruled(command, "--tiff", f"--page={i + 1}", path, "-")
             for command in ("unpack", "redraw")] for i in range(count)]


def check_formats():
    drawing = (GOLDEN / "three-pages.tif").read_bytes()
    ruled("pack", "-", "added", input=drawing)
    added = pages_of("added")
    for path in sorted(GOLDEN.glob("*.rdc")):
        CASE.write_bytes(path.read_bytes())
        ruled("pack", "--append", "-", CASE, input=drawing)
        assert pages_of(CASE) == pages_of(path) + added, path.name
        assert CASE.stat().st_size <= path.stat().st_size + os.path.getsize("added") + 40, path.name


def check_kinds_of_file():
    ruled("pack", "sheet", CASE)
    CASE.chmod(0o640)
    os.symlink(CASE, "link")
    assert attempt("pack --append sheet link") == DONE
    assert os.path.islink("link") and CASE.stat().st_mode & 0o777 == 0o640
    assert ruled("info", CASE) == b"1 16 2\n2 16 2\n"

    os.symlink("new", "early")
    assert attempt("pack --append sheet early") == DONE
    assert os.path.islink("early") and ruled("unpack", "new", "-") == SHEET

    os.mkfifo("pipe")
    with socket.socket(socket.AF_UNIX) as listener:
        listener.bind("socket")
    for name, target in [("to-pipe", "pipe"), ("to-output", "/dev/stdout"), ("loop", "loop")]:
        os.symlink(target, name)
    before = CASE.read_bytes()
    for packed in ["-", "- >> case", ".", "pipe", "to-pipe", "socket", "loop", "/dev/null",
                   "/dev/stdout", "/dev/stdout > empty", "/dev/stdout >> case",
                   "to-output >> case"]:
        assert attempt(f"pack --append sheet {packed}") == (
            2, "ruled: --append needs an ordinary file to add to"), packed
    for operands in ["link case", "- case < case", "sheet /dev/fd/3 3>> case"]:
        assert attempt(f"pack --append {operands}")[0] == 2, operands
    assert CASE.read_bytes() == before

    # This has no blocks on the disk, and is refused without being read.
    with open("vast.tif", "wb") as file:
        file.write(b"II*\0")
        file.truncate(1 << 40)
    outcome = attempt("pack --append sheet vast.tif")
    os.remove("vast.tif")
    assert outcome == (1, "ruled: can't add to the file: it isn't a packed drawing")


def check_memory():
    """No append may leave a case that can't be unpacked or redrawn with the same memory."""
    def check_refused(drawing, megabytes, page):
        before = CASE.read_bytes()
        assert attempt(f"pack --append {drawing} case", megabytes) == (1, f"{TOO_LARGE} {page}")
        assert CASE.read_bytes() == before

    # Redrawing this takes about 30 MB.
    pathlib.Path("wide").write_bytes(tiffs.file_of([tiffs.repeated_row(6_000_000, 40)]))
    ruled("pack", "sheet", CASE)
    check_refused("wide", 40, page=2)

    # A case that was packed with more memory.
    ruled("pack", "wide", CASE)
    check_refused("sheet", 40, page=1)

    # A case whose first page fits until the file has grown, by 3 MB.
    pathlib.Path("noise").write_bytes(b"P4 4096 6000\n" + random.Random(1).randbytes(512 * 6000))
    enough = next(n for n in range(40, 96) if attempt("redraw case -", n) == DONE)
    assert attempt("pack --append sheet case", enough + 1) == DONE
    check_refused("noise", enough + 1, page=1)
    assert attempt("pack --append noise case", enough + 8) == DONE
    for command in ("unpack", "redraw"):
        assert attempt(f"{command} --tiff case - > /dev/null", enough + 8) == DONE


pathlib.Path("sheet").write_bytes(SHEET)
check_formats()
check_kinds_of_file()
check_memory()
