#!/usr/bin/env python3
"""Checks the program against libtiff, which most viewers use. Each has to read what the other
writes, and their Group 4 has to be the same."""
import ctypes
import ctypes.util
import os
import pathlib
import random
import sys
from ctypes import byref, c_char_p, c_double, c_float, c_ssize_t, c_uint16, c_uint32, c_void_p

from program import ruled

NAME = ctypes.util.find_library("tiff")
if not NAME:
    pathlib.Path(os.environ["SKIP_FILE"]).write_text("libtiff isn't installed")
    sys.exit()

lib = ctypes.CDLL(NAME)
lib.TIFFOpen.restype = c_void_p
complaints = []
complain = ctypes.CFUNCTYPE(None, c_char_p, c_char_p)(lambda *words: complaints.append(words))
lib.TIFFSetErrorHandler(complain)
lib.TIFFSetWarningHandler(complain)
choose = random.Random(1)


def random_page():
    """Returns a width, rows as numbers, an orientation, and any resolution and unit. Each row is
    the one above with a few runs flipped, so that every mode and length of run turns up."""
    width = choose.choice([1, 7, 8, 64, 65, choose.randint(1, 300), choose.randint(1, 9000)])
    rows, row = [], 0
    for _ in range(choose.randint(1, 80)):
        row = choose.choice([row, row, row >> 1, row << 2, row >> 3, 0, choose.getrandbits(width)])
        for _ in range(choose.randrange(4)):
            row ^= (1 << choose.randint(0, width)) - 1 << choose.randint(0, width)
        row &= (1 << width) - 1
        rows.append(row)
    resolution = (choose.randint(1, 2400) / 2, choose.randint(1, 1200), choose.randint(1, 3))
    return width, rows, choose.randint(1, 8), choose.choice([None, resolution])


def write(path, pages, is_plain):
    """A plain file is stored as the program's own are, and any other in some random way."""
    file = c_void_p(lib.TIFFOpen(path, choose.choice([b"wl", b"wb"])))
    for width, rows, orientation, resolution in pages:
        compression, photometric, order, per_strip = (4, 0, 1, len(rows)) if is_plain else (
            choose.choice(ways) for ways in [(1, 4, 32773), (0, 1), (1, 2), range(1, 90)])
        fields = {256: width, 257: len(rows), 258: 1, 259: compression, 262: photometric,
                  266: order, 274: orientation, 278: per_strip}
        if resolution:
            fields |= {282: c_double(resolution[0]), 283: c_double(resolution[1]),
                       296: resolution[2]}
        for tag, value in fields.items():
            assert lib.TIFFSetField(file, tag, value)
        for y, row in enumerate(rows):
            stored = (row ^ (1 << width) - 1 if photometric else row) << -width % 8
            buffer = ctypes.create_string_buffer(stored.to_bytes(-(-width // 8), "big"))
            assert lib.TIFFWriteScanline(file, buffer, y, 0) == 1
        assert lib.TIFFWriteDirectory(file)
    lib.TIFFClose(file)


def read(path):
    """Returns the pages, and their strips."""
    def get(tag, kind=c_uint16):
        value = kind()
        return value.value if lib.TIFFGetField(file, tag, byref(value)) else None

    file, pages, strips = c_void_p(lib.TIFFOpen(path, b"r")), [], []
    while not pages or lib.TIFFReadDirectory(file):
        assert (get(259), get(262), get(266), lib.TIFFNumberOfStrips(file)) == (4, 0, 1, 1)
        width, rows, buffer = get(256, c_uint32), [], ctypes.create_string_buffer(1 << 20)
        for y in range(get(257, c_uint32)):
            assert lib.TIFFReadScanline(file, buffer, y, 0) == 1
            rows.append(int.from_bytes(buffer[:-(-width // 8)], "big") >> -width % 8)
        resolution = get(282, c_float) and (get(282, c_float), get(283, c_float), get(296))
        pages.append((width, rows, get(274), resolution))
        size = lib.TIFFReadRawStrip(file, 0, buffer, c_ssize_t(len(buffer)))
        strips.append(buffer[:size])
    lib.TIFFClose(file)
    return pages, strips


for _ in range(6):
    given = [random_page() for _ in range(50)]
    write(b"given.tif", given, is_plain=False)
    write(b"plain.tif", given, is_plain=True)
    ruled("pack", "given.tif", "packed")
    ruled("unpack", "packed", "back.tif")
    assert read(b"back.tif") == (given, read(b"plain.tif")[1])
    assert not complaints, complaints
