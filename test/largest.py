#!/usr/bin/env python3
"""Takes A0 sheets at 600 dots an inch through the built program, and prints how long they took."""
import filecmp
import os

import sheet
from program import ProcessorTime, ruled


def round_trip(name, drawing):
    """Returns the packed size, and the processor time for both ways. That leaves out the kernel's,
    since blank rows are as slow to read and write as any."""
    with open("drawing.pbm", "wb") as file:
        file.write(drawing)
    with ProcessorTime() as time:
        ruled("pack", "drawing.pbm", "packed")
        ruled("unpack", "packed", "restored.pbm")
    assert filecmp.cmp("drawing.pbm", "restored.pbm", shallow=False)
    size = os.path.getsize("packed")
    print(f"{name}: {size} bytes, {time.user:.2f} s")
    return size, time.user


paper = sheet.Sheet(is_scanned=True, seed=2)
paper.draw()
full_size, full_seconds = round_trip("scanned", sheet.to_pbm(paper.rows, copies=4))
blank_size, blank_seconds = round_trip("blank", sheet.to_pbm([b"0"] * sheet.HEIGHT, copies=4))
assert full_size < 650_000 and blank_size < 32

# The times are compared with each other, so that a slow machine passes too.
assert blank_seconds * 10 < full_seconds
