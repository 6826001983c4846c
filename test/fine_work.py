#!/usr/bin/env python3
"""Checks that fine hatching gets strokes, and that halftones and noise don't grow for it."""
import random
from math import cos, hypot, sin

from program import check_sizes


def to_pbm(width, height, is_ink):
    rows = ("".join(["1" if is_ink(x, y) else "0" for x in range(width)]) for y in range(height))
    pixels = b"".join(int(row, 2).to_bytes(width // 8, "big") for row in rows)
    return b"P4\n%d %d\n" % (width, height) + pixels


def hatchings():
    """These are A4 at 300 dots an inch, and may be a third larger than in the first format."""
    for period, first_size in [(6300, 1782), (8300, 837)]:
        yield f"period {period}", to_pbm(2480, 3508, lambda x, y: (
            300 <= x < 2200 and 300 <= y < 3200 and (1000 * x + 577 * y) % period < 2300
        )), first_size * 4 // 3


SIDE = 1024
chance = random.Random(1)
errors = [[0.0] * (SIDE + 2) for _ in range(SIDE + 1)]


def tone(x, y):
    return 0.5 + 0.45 * sin(x / 130) * cos(y / 170)


def diffused(x, y):
    """Floyd and Steinberg's halftone, whose pixels have to be asked for in order."""
    value = tone(x, y) + errors[y][x]
    for dx, dy, share in [(1, 0, 7), (-1, 1, 3), (0, 1, 5), (1, 1, 1)]:
        errors[y + dy][x + dx] += (value - (value > 0.5)) * share / 16
    return value > 0.5


def dithered(x, y):
    rank = sum(((x ^ y) >> i & 1) * 2 + (y >> i & 1) << 4 - 2 * i for i in range(3))
    return rank + 0.5 < 64 * tone(x, y)


def dotted(x, y):
    return cos(0.74 * (x + y)) + cos(0.74 * (x - y)) < 4 * tone(x, y) - 2


def is_ruled(x, y):
    return abs(hypot(x - 512, y - 512) % 90 - 45) < 1.5 or (x + 0.3 * y) % 200 < 3


# Each is given with its size in the second format, by itself and then among some rules.
TEXTURES = [
    ("noise", lambda x, y: chance.random() < 0.5, 131269, 46117),
    ("light noise", lambda x, y: chance.random() < 0.15, 80433, 24671),
    ("diffused", diffused, 44691, 30047),
    ("dithered", dithered, 7358, 5923),
    ("dots", dotted, 27286, 7350),
    ("diagonal screen", lambda x, y: cos(0.74 * (x + y)) < 2 * tone(x, y) - 1, 2206, 1319),
    ("slanted screen", lambda x, y: cos(0.74 * x + 0.27 * y) < 2 * tone(x, y) - 1, 9930, 3864),
]


def textures():
    for name, is_ink, alone, among_rules in TEXTURES:
        rows = [[is_ink(x, y) for x in range(SIDE)] for y in range(SIDE)]
        yield name, to_pbm(SIDE, SIDE, lambda x, y: rows[y][x]), alone
        yield f"{name} among rules", to_pbm(SIDE, SIDE, lambda x, y: (
            rows[y][x] if 200 <= x < 800 and 300 <= y < 700 else is_ruled(x, y)
        )), among_rules


check_sizes([*hatchings(), *textures()])
