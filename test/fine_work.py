#!/usr/bin/env python3
"""Checks that fine hatching gets strokes."""
import os
import subprocess


def to_pbm(width, height, is_ink):
    rows = ("".join(["1" if is_ink(x, y) else "0" for x in range(width)]) for y in range(height))
    pixels = b"".join(int(row, 2).to_bytes(width // 8, "big") for row in rows)
    return b"P4\n%d %d\n" % (width, height) + pixels


def ruled(command, data):
    return subprocess.check_output([os.environ["PROGRAM"], command, "-", "-"], input=data)


too_large = []


def check(name, drawing, limit):
    packed = ruled("pack", drawing)
    print(f"{name}: {len(packed)} bytes, of at most {limit}")
    assert ruled("unpack", packed) == drawing
    if len(packed) > limit:
        too_large.append(name)


# These are A4 at 300 dots an inch, and may be a third larger than in the first format.
for period, first_size in [(6300, 1782), (8300, 837)]:
    check(f"period {period}", to_pbm(2480, 3508, lambda x, y: (
        300 <= x < 2200 and 300 <= y < 3200 and (1000 * x + 577 * y) % period < 2300
    )), first_size * 4 // 3)

assert not too_large, f"{len(too_large)} are too large: {too_large}"
