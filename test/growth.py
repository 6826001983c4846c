#!/usr/bin/env python3
"""Checks that the time to pack and unpack grows only about as fast as the drawing does."""
import subprocess

from program import ProcessorTime, ruled

SHORT, LONG, TIMES = 1024, 12_288, 16


def rules(width, shift=0):
    """Returns a row that crosses a rule at every 16th pixel."""
    return (0xe000e000 >> shift % 16 & 0xffff).to_bytes(2, "big") * (width // 16)


def level(width, y):
    return (b"\xff" if y % 16 < 3 else b"\0") * (width // 8)


# Each gives one row of a drawing, however large that is.
PATTERNS = {
    "upright": lambda width, y: rules(width),
    "level": level,
    "squared": lambda width, y: level(width, y) if y % 16 < 3 else rules(width),
    "askew": lambda width, y: rules(width, y // 300),
    "slanted": lambda width, y: rules(width, y * 5 // 7),
    "dashed": lambda width, y: rules(width) if y % 130 < 100 else bytes(width // 8),
    "zigzag": lambda width, y: rules(width, abs(y % 400 - 200) // 3),
}


def seconds(row, width, height):
    """Returns the processor time for both ways."""
    with open("drawing.pbm", "wb") as file:
        file.write(b"P4\n%d %d\n" % (width, height))
        file.writelines(row(width, y) for y in range(height))
    with ProcessorTime() as time:
        packed = ruled("pack", "drawing.pbm", "-")
        ruled("unpack", "-", "-", input=packed, stdout=subprocess.DEVNULL)
    return time.total


# The times are compared with each other, so that a slow machine passes too.
too_slow = []
for name, row in PATTERNS.items():
    for way, order in [("down", 1), ("across", -1)]:
        small, large = (seconds(row, *(SHORT, size)[::order]) for size in (LONG, TIMES * LONG))
        print(f"{name}, {way}: {small:.2f} s, and {large:.2f} s for {TIMES} times as much")
        if large > 3 * TIMES * small:
            too_slow.append((name, way))

assert not too_slow, too_slow
