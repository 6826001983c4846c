#!/usr/bin/env python3
"""Packs whole sheets with the built program, and checks their sizes and that they come back."""
import os
import subprocess

import families
import sheet


def ruled(*arguments, data):
    command = [os.environ["PROGRAM"], *arguments, "-", "-"]
    return subprocess.run(command, input=data, stdout=subprocess.PIPE, check=True).stdout


# Each family has how many times smaller it should be than run coding, and than with no strokes if
# they help it. Then come its size in the first format, whose coder was slower and mostly tighter,
# and how many times that it may take now. README.md and NOTES.md quote these.
FAMILIES = [
    ("clean", 20, 2.3, 9298, 1.1),
    ("scanned", 5, 1.4, 46_879, 1.1),
    ("plotted", 90, 7, 985, 4 / 3),
    ("patches", 55, 4.8, 3249, 4 / 3),
    ("circles", 22, 2.7, 1661, 4 / 3),
    ("tables", 80, 2.8, 512, 1.03),
    ("dashes", 4, None, 17_265, 1.27),
    ("stipple", 2.3, None, 41_413, 1.15),
    ("lettering", 9.5, None, 30_428, 0.51),
]

for name, against_runs, against_plain, first_size, growth in FAMILIES:
    drawing = families.draw(name, seed=1)
    packed = ruled("pack", data=drawing)
    plain = ruled("pack", "--no-strokes", data=drawing)
    runs = sheet.run_coded_size(drawing)
    print(f"{name}: {len(packed)} bytes, {len(plain)} with no strokes, and {runs} as runs")
    assert ruled("unpack", data=packed) == drawing
    assert len(packed) * against_runs < runs
    assert len(packed) <= len(plain)
    assert not against_plain or len(packed) * against_plain < len(plain)
    assert len(packed) < growth * first_size
