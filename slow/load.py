#!/usr/bin/env python3
"""Times builds of the program on an office's drawings: two A0 sheets and 40 different A4 sheets.

    python3 slow/load.py FOLDER PROGRAM...

The drawings are made in FOLDER, unless they're there already. Half are clean and half are scanned.
"""
import filecmp
import glob
import multiprocessing
import os
import subprocess
import sys
import time
from math import cos, hypot, pi, sin

sys.path.insert(0, os.path.join(os.path.dirname(__file__), "..", "test"))
import sheet

# Each letter is some paths on a grid that's 4 wide and 6 high.
LETTERS = ["06 20 46,14 34", "40 00 06 46,03 33", "40 00 06,03 33", "06 00 46 40", "00 40,20 26",
           "10 30 41 45 36 16 05 01 10", "01 10 30 41 42 06 46", "36 30 04 44", "00 40 16",
           "41 30 10 01 02 13 33 44 45 36 16 05", "06 00 30 41 42 33 03,23 46", "06 00 23 40 46"]


def draw_plan(paper, amount):
    """Scatters ruled and dashed lines, arcs, hatched boxes and words over a sheet."""
    pick, between = paper.random.choice, paper.random.uniform
    width, height = sheet.WIDTH, sheet.HEIGHT

    def spot(margin):
        return round(between(margin, width - margin)), round(between(margin, height - margin))

    def box(x, y, w, h, pen):
        corners = [(x - w, y - h), (x + w, y - h), (x + w, y + h), (x - w, y + h)]
        paper.path(corners + corners[:1], pen)

    box(width / 2, height / 2, width / 2 - 200, height / 2 - 200, 9)
    for _ in range(40 * amount):
        (x, y), angle = spot(300), pick([0, 0, pi / 2, pi / 2, pi / 4, between(0, pi), between(0, pi)])
        length, pen = between(100, width * pick([0.1, 0.2, 0.5])), pick([3, 4, 6, 8, 12])
        dashes = [(t, t + 80) for t in range(0, int(length), 110)]
        for a, b in pick([dashes, [(0, length)], [(0, length)]]):
            paper.path([(x + t * cos(angle), y + t * sin(angle)) for t in (a, b)], pen)
    for _ in range(16 * amount):
        paper.arc(*spot(400), between(30, width * pick([0.03, 0.1])), pick([3, 5, 8]),
                  between(0, 6), pick([2 * pi, between(1, 5)]))
    for _ in range(4 * amount):
        (x, y), w, h = spot(700), between(150, 450), between(150, 450)
        box(x, y, w, h, 6)
        paper.hatch(x, y, hypot(w, h) + 5, pick([pi / 4, -pi / 4, between(0, 3)]), between(16, 45),
                    lambda u, v: abs(u) < w and abs(v) < h)
    for _ in range(40 * amount):
        (x, y), size = spot(300), pick([9, 12])
        for i in range(paper.random.randrange(3, 18)):
            for path in pick(LETTERS).split(","):
                points = [(x + size * (6 * i + int(u)), y + size * int(v)) for u, v in path.split()]
                paper.path(points, 0.6 * size)


def make(folder, number):
    is_large = number < 2
    sheet.WIDTH, sheet.HEIGHT = (19840, 28064) if is_large else (4960, 7016)
    paper = sheet.Sheet(is_scanned=number % 2 == 1, seed=100 + number)
    if is_large:
        draw_plan(paper, 4)
        for i in range(48):
            figure = [paper.wheel, paper.section, paper.linkage][i % 3]
            figure(1700 + 3200 * (i % 6) + 20 * i, 1900 + 3400 * (i // 6) + 150 * (i % 6))
    elif number % 4 < 2:
        paper.draw()
    else:
        draw_plan(paper, 1)
    with open(f"{folder}/{'A0' if is_large else 'A4'}-{number:02}.pbm", "wb") as file:
        file.write(sheet.to_pbm(paper.rows))


def seconds(*command):
    start = time.perf_counter()
    os.waitpid(os.posix_spawn(command[0], command, os.environ), 0)
    return time.perf_counter() - start


def peak_megabytes(*command):
    report = subprocess.run(["time", "-f", "%M", *command], stderr=subprocess.PIPE, check=True)
    return int(report.stderr) / 1024


def measure(program, drawings, folder):
    packed, restored = f"{folder}/packed", f"{folder}/restored"
    packing = unpacking = size = 0
    for drawing in drawings:
        packing += min(seconds(program, "pack", drawing, packed) for _ in range(3))
        unpacking += min(seconds(program, "unpack", packed, restored) for _ in range(3))
        assert filecmp.cmp(drawing, restored, shallow=False)
        size += os.path.getsize(packed)
    return (f"pack {packing:.3f} s, {peak_megabytes(program, 'pack', drawing, packed):.1f} MB; "
            f"unpack {unpacking:.3f} s, {peak_megabytes(program, 'unpack', packed, restored):.1f} MB; "
            f"{size:,} bytes")


if __name__ == "__main__":
    folder, *programs = sys.argv[1:]
    if not glob.glob(f"{folder}/*.pbm"):
        os.makedirs(folder, exist_ok=True)
        with multiprocessing.Pool() as pool:
            pool.starmap(make, [(folder, number) for number in range(42)], 1)
    for program in programs:
        for size in ("A0", "A4"):
            print(program, size, measure(program, sorted(glob.glob(f"{folder}/{size}*")), folder))
