"""Draws made-up patent sheets, and measures what run coding makes of them.

    python3 test/sheet.py clean|scanned SEED [COPIES] > sheet.pbm

A sheet is A4 at 600 dots an inch. A scanned one is askew, and has ragged edges and specks. COPIES
repeats it that many times across and down, so 4 makes an A0 sheet.
"""
import collections
import random
import re
import sys
from math import ceil, cos, hypot, log2, pi, sin, sqrt

WIDTH, HEIGHT = 4960, 7016
THICK, MEDIUM, THIN = 8.3, 5.9, 3.4


class Sheet:
    def __init__(self, is_scanned, seed):
        self.random = random.Random(seed)
        self.rows = [bytearray(b"0" * WIDTH) for _ in range(HEIGHT)]
        self.skew = 0.006 if is_scanned else 0
        self.grain = [[0] * 509] * 503
        if is_scanned:
            # Neighbors share some of their noise, which moves an edge by about a fifth of a pixel.
            raw = [[self.random.gauss(0, 0.08) for _ in range(509)] for _ in range(503)]
            self.grain = [[2 * raw[y][x] + raw[y - 1][x] + raw[y][x - 1] for x in range(509)]
                          for y in range(503)]
            for _ in range(400):
                x, y = self.random.uniform(0, WIDTH), self.random.uniform(0, HEIGHT)
                self.line(x, y, x + 0.3, y, self.random.uniform(1, 4))

    def line(self, x0, y0, x1, y1, pen):
        """Inks the pixels that a round pen covers."""
        x0, y0 = x0 - y0 * self.skew, y0 + x0 * self.skew
        x1, y1 = x1 - y1 * self.skew, y1 + x1 * self.skew
        dx, dy, reach = x1 - x0, y1 - y0, pen / 2 + 1
        squared = dx * dx + dy * dy
        for y in range(max(ceil(min(y0, y1) - reach), 0), min(ceil(max(y0, y1) + reach), HEIGHT)):
            ts = [min(max((y + r - y0) / dy, 0), 1) for r in (-reach, reach)] if dy else [0, 1]
            left, right = sorted(x0 + t * dx for t in ts)
            row, grain = self.rows[y], self.grain[y % 503]
            for x in range(max(ceil(left - reach), 0), min(ceil(right + reach), WIDTH)):
                t = ((x - x0) * dx + (y - y0) * dy) / squared
                t = 0 if t < 0 else 1 if t > 1 else t
                if hypot(x - x0 - t * dx, y - y0 - t * dy) + grain[x % 509] < pen / 2:
                    row[x] = 49

    def path(self, points, pen):
        for start, end in zip(points, points[1:]):
            self.line(*start, *end, pen)

    def arc(self, x, y, radius, pen, start=0, sweep=2 * pi, squash=1):
        # With this many chords, none strays from the arc by a hundredth of a pixel.
        count = ceil(sweep * sqrt(radius / 0.08))
        angles = [start + sweep * i / count for i in range(count + 1)]
        self.path([(x + radius * cos(a), y + squash * radius * sin(a)) for a in angles], pen)

    def hatch(self, x, y, radius, angle, spacing, is_inside):
        """Shades the part of a disk for which is_inside is true."""
        ux, uy = cos(angle), sin(angle)
        for k in range(-int(radius / spacing), int(radius / spacing) + 1):
            start = None
            for t in range(-int(radius), int(radius) + 1):
                point = (x + t * ux - k * spacing * uy, y + t * uy + k * spacing * ux)
                if is_inside(point[0] - x, point[1] - y):
                    start = start or point
                elif start:
                    self.line(*start, *point, THIN)
                    start = None

    def label(self, x, y, length):
        """Writes squiggles the size of numerals."""
        for i in range(length):
            glyph = random.Random(self.random.randrange(10))
            a, b, c, d = (glyph.uniform(1, 2 * pi) for _ in range(4))
            self.path([(x + 60 * i + 22 * sin(a * t / 12 + b), y + 38 * sin(c * t / 16 + d))
                       for t in range(17)], MEDIUM)

    def wheel(self, x, y):
        outer, hub = self.random.uniform(480, 620), self.random.uniform(110, 170)
        for radius in (outer, outer - 110, hub, hub / 2):
            self.arc(x, y, radius, THICK)
        self.hatch(x, y, outer + 9, self.random.uniform(0.5, 1.1), self.random.uniform(22, 34),
                   lambda u, v: outer - 110 < hypot(u, v) < outer or hub / 2 < hypot(u, v) < hub)
        turn = self.random.uniform(0, pi)
        for a in (turn + i * pi / 3 for i in range(6)):
            self.arc(x + 0.55 * outer * cos(a), y + 0.55 * outer * sin(a), 47.5, MEDIUM)
            self.line(x + hub * cos(a + 0.5), y + hub * sin(a + 0.5),
                      x + (outer - 110) * cos(a + 0.5), y + (outer - 110) * sin(a + 0.5), MEDIUM)
        for dash in range(-680, 680, 140):
            self.line(x + dash, y, x + dash + 100, y, THIN)

    def section(self, x, y):
        w, h, bore, r = self.random.uniform(480, 620), self.random.uniform(380, 520), 210.4, 90
        for i, (sx, sy) in enumerate([(1, 1), (-1, 1), (-1, -1), (1, -1)]):
            self.arc(x + sx * (w - r), y + sy * (h - r), r, THICK, i * pi / 2, pi / 2)
        for side in (-1, 1):
            self.line(x - w + r, y + side * h, x + w - r, y + side * h, THICK)
            self.line(x + side * w, y - h + r, x + side * w, y + h - r, THICK)
        self.arc(x, y, bore, THICK)

        def is_metal(u, v):
            return hypot(max(abs(u) - w + r, 0), max(abs(v) - h + r, 0)) < r and hypot(u, v) > bore

        spacing = self.random.uniform(28, 44)
        self.hatch(x, y, 830, self.random.choice([pi / 4, pi / 3, 0.7]), spacing, is_metal)
        if self.random.random() < 0.5:
            self.hatch(x, y, 830, -0.9, spacing, is_metal)

    def linkage(self, x, y):
        joints = [(x + self.random.uniform(-560, 560), y + self.random.uniform(-560, 560))
                  for _ in range(7)]
        for shift in (-30, 30):
            self.path([(u + shift, v + shift) for u, v in joints], MEDIUM)
        for u, v in joints:
            self.arc(u, v, self.random.uniform(50, 90), THICK)
        self.arc(x, y, 650, THIN, self.random.uniform(0, 6), 2)
        self.arc(x, y + 300, 400, MEDIUM, squash=0.45)

    def draw(self):
        self.path([(200, 200), (4760, 200), (4760, 6816), (200, 6816), (200, 200)], THICK)
        figures = [self.wheel, self.section, self.linkage]
        for i in range(9):
            x = 1000 + 1480 * (i % 3) + self.random.uniform(-20, 20)
            y = 1350 + 2100 * (i // 3) + self.random.uniform(-90, 90)
            figures[(i + i // 3) % 3](x, y)
            self.label(x - 150, y + 850, 5)
            for u in (x - 500, x, x + 450):
                self.label(u, y - 850, 2)
                self.path([(u + 40 + 25 * sin(t / 5), y - 790 + 12 * t) for t in range(32)], THIN)


def run_coded_size(pbm):
    """The bytes that runs take with the best possible code for each color's lengths."""
    _, sides, pixels = pbm.split(b"\n", 2)
    width = int(sides.split()[0])
    size = (width + 7) // 8
    runs = collections.Counter()
    for at in range(0, len(pixels), size):
        row = f"{int.from_bytes(pixels[at:at + size], 'big'):0{8 * size}b}"[:width]
        runs.update((run[0], len(run)) for run in re.findall("0+|1+", row))
    totals = {color: sum(n for (c, _), n in runs.items() if c == color) for color in "01"}
    return ceil(sum(n * log2(totals[color] / n) for (color, _), n in runs.items()) / 8)


def to_pbm(rows, copies=1):
    packed = b"".join(int(row, 2).to_bytes(WIDTH // 8, "big") * copies for row in rows)
    return b"P4\n%d %d\n" % (WIDTH * copies, HEIGHT * copies) + packed * copies


if __name__ == "__main__":
    style, seed, *copies = sys.argv[1:]
    sheet = Sheet({"clean": False, "scanned": True}[style], int(seed))
    sheet.draw()
    sys.stdout.buffer.write(to_pbm(sheet.rows, *map(int, copies)))
