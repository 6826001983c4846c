"""Draws sheets that each have one kind of mark, in ways that test/sheet.py doesn't.

    python3 test/families.py FAMILY SEED > sheet.pbm
"""
import sys
from math import cos, hypot, pi, sin

import sheet
from sheet import HEIGHT, WIDTH

INK = ord("1")


def stamp(paper, x, y, brush):
    for row in paper.rows[y:y + brush]:
        row[x:x + brush] = b"1" * len(row[x:x + brush])


def plotted(paper, brush=1):
    """60 long lines, as Bresenham's method draws them with a square brush."""
    for _ in range(60):
        ends = [[paper.random.randrange(side) for _ in range(2)] for side in (WIDTH, HEIGHT)]
        steps = max(max(abs(b - a) for a, b in ends), 1)
        for i in range(steps + 1):
            x, y = (a + (2 * i * (b - a) + steps) // (2 * steps) for a, b in ends)
            stamp(paper, x, y, brush)


def patches(paper, radii=(300, 480), pens=(1, 4), spacings=(9, 40)):
    """25 round patches of hatching, whose lines have square ends."""
    for i in range(25):
        cx, cy = 500 + 990 * (i % 5), 700 + 1400 * (i // 5)
        radius, angle = paper.random.randint(*radii), paper.random.uniform(0, pi)
        pen, spacing = paper.random.randint(*pens), paper.random.uniform(*spacings)
        ux, uy = cos(angle), sin(angle)
        for dy in range(-radius - 3, radius + 4):
            for dx in range(-radius - 3, radius + 4):
                across = dy * ux - dx * uy
                middle = round(across / spacing) * spacing
                if abs(across - middle) < pen / 2 and hypot(dx * ux + dy * uy, middle) < radius:
                    paper.rows[cy + dy][cx + dx] = INK


def circles(paper, radii=(40, 1500), brush=1, rings=1):
    """40 circles, as the midpoint method draws them with a square brush. One that's thickened with
    more rings has pinholes between them."""
    for _ in range(40):
        radius = paper.random.randint(*radii)
        cx, cy = (paper.random.randrange(radius, side - radius) for side in (WIDTH, HEIGHT))
        for r, u in ((radius - k, u) for k in range(rings)
                     for u in range(int((radius - k) * 0.7072) + 1)):
            v = round((r * r - u * u) ** 0.5)
            for dx, dy in [(u, v), (v, u)]:
                for x, y in [(dx, dy), (-dx, dy), (dx, -dy), (-dx, -dy)]:
                    stamp(paper, cx + x, cy + y, brush)


def compass(paper, pen=2.5):
    """30 arcs and 30 lines, drawn with a round pen."""
    between = paper.random.uniform
    for _ in range(30):
        x, y = between(0, WIDTH), between(0, HEIGHT)
        paper.arc(x, y, between(40, 900), pen, between(0, 6), min(between(1, 12), 2 * pi))
        paper.line(x, y, x + between(-900, 900), y + between(-900, 900), pen)


def tables(paper):
    """Level and upright rules, unevenly spaced."""
    for top in range(200, HEIGHT - 1600, 1700):
        xs, ys = (sorted(paper.random.sample(span, 12))
                  for span in (range(200, WIDTH - 200, 20), range(top, top + 1500, 20)))
        for y in range(ys[0], ys[-1] + 4):
            if y - y % 20 in ys and y % 20 < 4:
                paper.rows[y][xs[0]:xs[-1]] = b"1" * (xs[-1] - xs[0])
            for x in xs:
                paper.rows[y][x:x + 4] = b"1111"


def dashes(paper):
    """Dashed lines with ragged edges."""
    for _ in range(60):
        x, y = paper.random.uniform(0, WIDTH), paper.random.uniform(0, HEIGHT)
        angle, size = paper.random.uniform(0, 2 * pi), paper.random.uniform(30, 150)
        for start in range(0, 2000, int(size * 1.4)):
            paper.path([(x + t * cos(angle), y + t * sin(angle)) for t in (start, start + size)], 4)


def stipple(paper):
    """Loose dots."""
    for _ in range(15_000):
        x, y = paper.random.uniform(500, 4400), paper.random.uniform(500, 3500)
        paper.line(x, y, x + 0.1, y, paper.random.uniform(3, 7))


def lettering(paper):
    """Rows of clean numerals."""
    for y in range(300, 3300, 150):
        paper.label(300, y, 70)


def draw(name, seed, **options):
    """Returns a PBM. The names "clean" and "scanned" are test/sheet.py's own."""
    paper = sheet.Sheet(name in ("scanned", "dashes"), seed)
    globals().get(name, sheet.Sheet.draw)(paper, **options)
    return sheet.to_pbm(paper.rows)


if __name__ == "__main__":
    sys.stdout.buffer.write(draw(sys.argv[1], int(sys.argv[2])))
