#!/usr/bin/env python3
"""Packs whole sheets with the built program, and checks their sizes and that they come back."""
import os
import subprocess

import sheet


def ruled(*arguments, data):
    command = [os.environ["PROGRAM"], *arguments, "-", "-"]
    return subprocess.run(command, input=data, stdout=subprocess.PIPE, check=True).stdout


# Each style has how many times smaller it should be than run coding, and than with no strokes.
# Last is its size in the first format, whose coder was slower and a little tighter.
STYLES = [("clean", 20, 2.3, 9298), ("scanned", 5, 1.4, 46_879)]

for style, against_runs, against_plain, first_size in STYLES:
    paper = sheet.Sheet(style == "scanned", seed=1)
    paper.draw()
    drawing = sheet.to_pbm(paper.rows)
    packed = ruled("pack", data=drawing)
    plain = ruled("pack", "--no-strokes", data=drawing)
    runs = sheet.run_coded_size(drawing)
    print(f"{style}: {len(packed)} bytes, {len(plain)} with no strokes, and {runs} as runs")
    assert ruled("unpack", data=packed) == drawing
    assert len(packed) * against_runs < runs
    assert len(packed) * against_plain < len(plain)
    assert len(packed) < 1.1 * first_size
