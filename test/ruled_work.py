#!/usr/bin/env python3
"""Checks that ruled work stays small whatever its angles, radii and pens. Each sheet may be at most
a third larger than the first release made it."""
import families
from program import check_sizes

# A family, its options, and its size in the first format. Each has a seed of its own.
SHEETS = [
    ("plotted", {}, 911),
    ("plotted", {"brush": 2}, 975),
    ("plotted", {"brush": 5}, 1521),
    ("circles", {"radii": (15, 150)}, 519),
    ("circles", {"radii": (1500, 2400)}, 3516),
    ("circles", {"brush": 2}, 1517),
    ("circles", {"brush": 3}, 1830),
    ("compass", {"pen": 1.2}, 1103),
    ("compass", {"pen": 3.7}, 1181),
    ("compass", {"pen": 9}, 1203),
    ("patches", {"radii": (60, 200), "pens": (1, 2)}, 1207),
    ("patches", {"radii": (150, 300), "pens": (4, 10), "spacings": (16, 60)}, 1865),
    ("circles", {"rings": 2}, 10256),
    ("circles", {"rings": 3}, 15239),
]

check_sizes((f"{name} {options}", families.draw(name, seed, **options), first_size * 4 // 3)
            for seed, (name, options, first_size) in enumerate(SHEETS, 2))
