#!/usr/bin/env python3
"""Packs drawings that take memory in different ways, and gives each command little of it."""
import filecmp
import os
import random

from program import run

TOO_LARGE = (1, "ruled: can't unpack the file: the work ran out of memory")
NOT_PACKED = (1, "ruled: can't pack the drawing: there wouldn't be enough memory to unpack it")
DONE = (0, "")

noise = random.Random(1)

# After each drawing's name come its sides, the megabytes that unpacking and redrawing it took in
# the second format with no setting, which were measured by hand, and the bytes of a row.
DRAWINGS = [
    ("rule", 2_000_000, 100, 28, 19, lambda y, n: (b"\xff" if 50 <= y <= 52 else b"\0") * n),
    ("blank", 6_000_000, 40, 3, 35, lambda y, n: bytes(n)),
    ("speck", 3_000_000, 70, 8, 27, lambda y, n: bytes(n - 1) + bytes([y == 69])),
    ("roll", 8, 2_000_000, 16, 3, lambda y, n: bytes([y % 100_000 == 0])),
    ("comb", 200_000, 200, 18, 4, lambda y, n: b"\x80\0" * (n // 2)),
    ("dashes", 16_000, 2000, 7, 3, lambda y, n: bytes([224 * (y % 130 < 100), 0]) * (n // 2)),
    ("noise", 200_000, 70, 16, 6, lambda y, n: noise.randbytes(n)),
]


def write_output(megabytes, *arguments):
    """Returns the exit code and any complaint. The output is untouched unless it succeeds."""
    with open("output", "w") as file:
        file.write("precious")
    done = run(*arguments, "output", megabytes=megabytes)
    assert done.code == 0 or open("output").read() == "precious"
    return done.code, done.complaint


faults, refusals = [], 0
for name, width, height, to_unpack, to_redraw, row in DRAWINGS:
    with open("drawing.pbm", "wb") as file:
        file.write(b"P4\n%d %d\n" % (width, height))
        file.writelines(row(y, width // 8) for y in range(height))
    assert write_output(4096, "pack", "drawing.pbm") == DONE
    os.replace("output", "packed")

    for memory in sorted({16, 24, 32, 96, max(2 * to_unpack, 16), max(2 * to_redraw, 16)}):
        unpacked = write_output(memory, "unpack", "packed")
        assert unpacked != DONE or filecmp.cmp("drawing.pbm", "output", shallow=False)
        redrawn = write_output(memory, "redraw", "packed")
        for command, outcome, need in [("unpack", unpacked, to_unpack),
                                       ("redraw", redrawn, to_redraw)]:
            if outcome != DONE and not (outcome == TOO_LARGE and 2 * need > memory):
                faults.append(f"{name}: {command} takes {need} MB, and was refused with {memory}")

        packed = write_output(memory, "pack", "drawing.pbm")
        assert packed != DONE or filecmp.cmp("packed", "output", shallow=False)
        refusals += packed == NOT_PACKED
        if packed != (DONE if unpacked == redrawn == DONE else NOT_PACKED):
            faults.append(f"{name}: with {memory} MB, pack gave {packed}, and the others "
                          f"{unpacked[0]} and {redrawn[0]}")

assert not faults, f"{len(faults)} faults:\n" + "\n".join(faults)
assert refusals > 0
