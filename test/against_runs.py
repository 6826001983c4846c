#!/usr/bin/env python3
"""Checks that patterns which run coding does well on still come out much smaller. The sheets are A4
at 300 dots an inch."""
import functools
import random
from math import cos, radians, sin

import sheet
from program import check_sizes

WIDTH, HEIGHT = 2480, 3508
MM = 300 / 25.4


def against_runs(name, row, share):
    """Returns a sheet that may take a share of what run coding does. `row` gives a row's bytes."""
    drawing = b"P4\n%d %d\n" % (WIDTH, HEIGHT) + b"".join(map(row, range(HEIGHT)))
    runs = sheet.run_coded_size(drawing)
    return f"{name}, which take {runs} as runs", drawing, share * runs


def to_row(pixels):
    """The pixels start 300 from the left."""
    bits = "".join(["1" if is_ink else "0" for is_ink in pixels]).ljust(WIDTH - 300, "0")
    return int(bits, 2).to_bytes(WIDTH // 8, "big")


def squared(spacing, degrees):
    c, s = cos(radians(degrees)), sin(radians(degrees))

    @functools.cache
    def row(y):
        return to_row([(x * c + y * s) % spacing < 2 or (y * c - x * s) % spacing < 2
                       for x in range(300, 2102)])

    return lambda y: row(y if degrees else y % spacing) if 300 <= y < 3182 else to_row([])


def dashed(apart, pen, length, gap, period=2, left=0, top=0):
    """Each row of dashes is shifted from the last, so that they repeat after `period` rows."""
    pitch = length + gap

    @functools.cache
    def row(phase):
        return to_row([(x + left + phase * pitch / period) % pitch < length
                       for x in range(300, 2200)])

    return lambda y: (row((y + top) // apart % period)
                      if 300 <= y < 3200 and (y + top) % apart < pen else to_row([]))


def sheets():
    for spacing in range(6, 15):
        for degrees in (0, 0.3):
            yield against_runs(f"squares of {spacing} at {degrees} degrees",
                               squared(spacing, degrees), 1 / 4)

    yield against_runs("dashes at whole pixels", dashed(24, 2, 36, 12), 1 / 2)
    yield against_runs("dashes at exact millimeters", dashed(2 * MM, 2, 3 * MM, MM), 1 / 2)

    # Any other dashes within README.md's limits have to beat it too, at whole pixels or not. Short
    # ones that are a pixel thick may only come level with it, as runs take each dash once for each
    # row.
    choose = random.Random(1)
    for length in (12, 12, 12, 13, 14, 15, 17, 20, 25, 33, 50, 79, 80, 120):
        for fraction in (lambda: 0, lambda: round(choose.random(), 2)):
            shading = dict(apart=choose.randint(8, 60) + fraction(), pen=choose.randint(1, 4),
                           length=length + fraction(), gap=choose.randint(5, 30) + fraction(),
                           period=choose.randint(1, 3), left=choose.randrange(9),
                           top=choose.randrange(9))
            is_slight = shading["pen"] == 1 and length < 20
            yield against_runs(f"dashes {shading}", dashed(**shading), 1.1 if is_slight else 0.75)


check_sizes(sheets())
