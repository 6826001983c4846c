#!/usr/bin/env python3
"""Packs whole sheets with the built program, and checks their sizes and that they come back."""
import os
import subprocess

import sheet


def ruled(*arguments, data):
    command = [os.environ["PROGRAM"], *arguments, "-", "-"]
    return subprocess.run(command, input=data, stdout=subprocess.PIPE, check=True).stdout


for style, times_smaller in [("clean", 6), ("scanned", 3)]:
    paper = sheet.Sheet(style == "scanned", seed=1)
    paper.draw()
    drawing = sheet.to_pbm(paper.rows)
    packed = ruled("pack", data=drawing)
    runs = sheet.run_coded_size(drawing)
    print(f"{style}: {len(packed)} bytes, and {runs} as runs")
    assert ruled("unpack", data=packed) == drawing
    assert len(packed) * times_smaller < runs
