#!/usr/bin/env python3
"""Checks that the time to pack a drawing grows only about as fast as the drawing does."""
import os
import resource
import subprocess

SHORT, LONG, TIMES = 1024, 12_288, 16


def seconds(width, height):
    """Returns the processor time for a roll of paper with upright rules."""
    with open("drawing.pbm", "wb") as file:
        file.write(b"P4\n%d %d\n" % (width, height) + b"\x38\0" * (width // 16 * height))
    before = sum(resource.getrusage(resource.RUSAGE_CHILDREN)[:2])
    subprocess.run([os.environ["PROGRAM"], "pack", "drawing.pbm", "packed"], check=True)
    return sum(resource.getrusage(resource.RUSAGE_CHILDREN)[:2]) - before


# The times are compared with each other, so that a slow machine passes too.
small, large = seconds(SHORT, LONG), seconds(SHORT, TIMES * LONG)
print(f"{small:.2f} s, and {large:.2f} s for {TIMES} times as much")
assert large < 3 * TIMES * small
