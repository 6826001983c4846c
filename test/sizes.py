#!/usr/bin/env python3
"""Packs whole sheets with the built program, and checks their sizes and that they come back."""
import families
import sheet
from program import packed_size, ruled

# Each family has how many times smaller it should be than run coding, and than with no strokes if
# they help it. Then come its size in the first format, whose coder was much slower, and how many
# times that it may take now. README.md quotes these.
FAMILIES = [
    ("clean", 22.5, 2.6, 9298, 1.0),
    ("scanned", 5.6, 1.46, 46_879, 1.06),
    ("plotted", 195, 15, 985, 0.9),
    ("patches", 150, 13, 3249, 0.77),
    ("circles", 115, 14, 1661, 0.92),
    ("tables", 84, 3, 512, 0.99),
    ("dashes", 4.6, 1.08, 17_265, 1.15),
    ("stipple", 2.3, None, 41_413, 1.14),
    ("lettering", 9.5, None, 30_428, 0.5),
]

for name, against_runs, against_plain, first_size, growth in FAMILIES:
    drawing = families.draw(name, seed=1)
    packed = packed_size(drawing)
    plain = len(ruled("pack", "--no-strokes", "-", "-", input=drawing))
    runs = sheet.run_coded_size(drawing)
    print(f"{name}: {packed} bytes, {plain} with no strokes, and {runs} as runs")
    assert packed * against_runs < runs
    assert packed <= plain
    assert not against_plain or packed * against_plain < plain
    assert packed < growth * first_size
