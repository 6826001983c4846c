#!/usr/bin/env python3
"""Checks that files which earlier versions packed still unpack, and are redrawn as they were.

If this fails, files that people have kept can't be read any more. Mend the code, and not the files.
"""
import zlib

from program import GOLDEN, ruled

# NAME-1.rdc to NAME-3.rdc are one drawing, as the first release of each format packed it. After
# the name come the CRC-32 of the original PBM, and those of each release's own redrawing.
DRAWINGS = [
    # A whole A4 sheet.
    ("clean", 0x7457fd62, 0x0161c868, 0x18da69a5, 0x25100eb0),
    # Ragged lines, dashes and lettering, cut to odd sides.
    ("plan", 0xfb8dc75c, 0x2c8c80d2, 0x5ebd2610, 0x12b3b21c),
    # A halftone, blank paper and noise.
    ("halftone", 0x98a1192e, 0x4baaf793, 0x4baaf793, 0x4baaf793),
    # Strokes of every kind and size, which have nothing to do with the ink.
    ("stray", 0x61723f9b, 0xac77c290, 0xc5efb8a9, 0xc5efb8a9),
    # 9 by 70,001 pixels.
    ("tall", 0x2ca9335b, 0xae5a6e05, 0xae5a6e05, 0xae5a6e05),
    # 300,007 by 70 pixels.
    ("wide", 0x89a2ebc8, 0x7b69f162, 0x7b69f162, 0x7b69f162),
    # Fine hatching, a halftone and plotted circles, with a band made to take each method.
    ("fine", 0xf7e0548e, None, None, 0xb50b8aa1),
]


def checksum(*arguments):
    return zlib.crc32(ruled(*arguments, "-"))


for name, original, *redrawings in DRAWINGS:
    for version, redrawing in enumerate(redrawings, 1):
        if redrawing is None:
            continue
        file = GOLDEN / f"{name}-{version}.rdc"
        assert file.read_bytes().startswith(b"RDC%d" % version), file.name
        assert checksum("unpack", file) == original, file.name
        assert checksum("redraw", file) == redrawing, file.name

# This is three-pages.tif, as the first release that read TIFFs packed it. The last checksum covers
# the pages' tags.
file = GOLDEN / "three-pages.rdc"
assert ruled("info", file) == b"1 5403 216 300 300 inch\n2 403 301 118 237/2 cm\n3 701 500\n"
for number, original in enumerate([0xea0ff1a7, 0x8174dfec, 0x536c0b05], 1):
    assert checksum("unpack", file, f"--page={number}") == original, number
assert checksum("unpack", file, "--tiff") == 0x7d86ec2e
