#!/usr/bin/env python3
"""Gives the built program TIFFs that are enormous or broken. It has to refuse them or pack them.

    PROGRAM=./ruled python3 test/broken_tiffs.py [ROUNDS]
"""
import random
import re
import sys
from concurrent.futures import ThreadPoolExecutor

import tiffs
from program import GOLDEN, run

MAX_SIDE = 2**31 - 1
SAMPLE = (GOLDEN / "three-pages.tif").read_bytes()
SMALL = tiffs.page(8, 1, b"a")


def pipe(*arguments, file):
    """Returns the exit code, the output and any complaint."""
    done = run(*arguments, "-", "-", input=file, megabytes=64)
    assert done.code == 0 or done.ends_with_complaint(), done.errors
    return done.code, done.output, done.complaint


def check_enormous():
    for page in [
        tiffs.black(102_400, 100_000),  # tiles
        tiffs.repeated_row(MAX_SIDE, 1),  # a row
        tiffs.page(1, 1 << 30, b"\xff" * 8192, compression=4, strips=1 << 14),  # blank shelves
        tiffs.repeated_row(1 << 20, 1 << 22),  # half a terabyte of blank paper
        tiffs.repeated_row(4_000_000, 2, "001000111010" * 2_000_000, 3_999_999),  # edges
        tiffs.page(2**32 - 1, 2**32 - 1, b"\xff", compression=4),
    ]:
        code, output, complaint = pipe("pack", file=tiffs.file_of([SMALL, page]))
        assert (code, output) == (1, b"") and re.search("page 2.*memory", complaint), complaint

    # This can be packed, but redrawing it takes 68 rows.
    assert pipe("pack", file=tiffs.file_of([SMALL, tiffs.repeated_row(6_000_000, 64)])) == (
        1, b"", "ruled: can't pack page 2: there wouldn't be enough memory to unpack it")

    # Blank paper takes no room, though its rows are twice the memory.
    code, packed, _ = pipe("pack", file=tiffs.file_of([tiffs.repeated_row(32_000, 32_000)]))
    assert code == 0 and pipe("unpack", "--tiff", file=packed)[0] == 0


def check_shared_strips():
    """Looking at each of these pages' spare strips would take hours."""
    file = bytearray(tiffs.file_of([tiffs.page(8, 1, b"a", strips=2_000_000)]))
    directory = file[int.from_bytes(file[4:8], "little"):]
    for _ in range(20_000):
        file[-4:] = len(file).to_bytes(4, "little")
        file += directory
    code, output, complaint = pipe("pack", file=file + SAMPLE)
    assert (code, output) == (1, b"") and "more after" in complaint, complaint


def check_changed(seed):
    """Changes a few bytes of another program's TIFF, mostly in its directories."""
    choose = random.Random(seed)
    file = bytearray(SAMPLE)
    directories = [match.start() for match in re.finditer(b"\1\0\0[\3\4]\0\0\0\1", SAMPLE)]
    for _ in range(choose.choice([1, 1, 3])):
        at = choose.choice([choose.randrange(4, len(file)), *(
            min(start + choose.randrange(-2, 190), len(file) - 1) for start in directories)])
        file[at] = choose.choice([0, 1, 255, choose.randrange(256), file[at] ^ 1])
    code, packed, complaint = pipe("pack", file=file)
    if code != 0:
        assert (code, packed) == (1, b""), (code, complaint, seed)
        assert re.search("damaged|unsupported|memory", complaint), (complaint, seed)
        return
    code, back, complaint = pipe("unpack", "--tiff", file=packed)
    assert code == 0 and pipe("pack", file=back)[:2] == (0, packed), (complaint, seed)


if __name__ == "__main__":
    check_enormous()
    check_shared_strips()
    with ThreadPoolExecutor(4) as pool:
        list(pool.map(check_changed, range(int(sys.argv[1]) if len(sys.argv) > 1 else 200)))
