#!/usr/bin/env python3
"""Takes A0 sheets at 600 dots an inch through the built program, and prints how long they took."""
import filecmp
import os
import resource
import subprocess

import sheet


def round_trip(name, drawing):
    """Returns the packed size, and the processor time for both ways."""
    with open("drawing.pbm", "wb") as file:
        file.write(drawing)
    before = resource.getrusage(resource.RUSAGE_CHILDREN).ru_utime
    for arguments in (["pack", "drawing.pbm", "packed"], ["unpack", "packed", "restored.pbm"]):
        subprocess.run([os.environ["PROGRAM"], *arguments], check=True)
    seconds = resource.getrusage(resource.RUSAGE_CHILDREN).ru_utime - before
    assert filecmp.cmp("drawing.pbm", "restored.pbm", shallow=False)
    size = os.path.getsize("packed")
    print(f"{name}: {size} bytes, {seconds:.2f} s")
    return size, seconds


paper = sheet.Sheet(is_scanned=True, seed=2)
paper.draw()
full_size, full_seconds = round_trip("scanned", sheet.to_pbm(paper.rows, copies=4))
blank_size, blank_seconds = round_trip("blank", sheet.to_pbm([b"0"] * sheet.HEIGHT, copies=4))
assert full_size < 650_000 and blank_size < 32

# The times are compared with each other, so that a slow machine passes too.
assert blank_seconds * 10 < full_seconds
