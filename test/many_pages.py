#!/usr/bin/env python3
"""Takes a hundred A4 sheets through the built program as one TIFF, and compares that with packing
them separately, and with adding one more."""
import pathlib

import families
import tiffs
from program import ProcessorTime, ruled

COUNT = 100


def seconds(*arguments):
    with ProcessorTime() as time:
        ruled(*arguments)
    return time.total


def read(name):
    return pathlib.Path(name).read_bytes()


sheets = [families.draw(name, seed=1) for name in ("clean", "scanned", "tables", "dashes")]
for i, drawing in enumerate(sheets):
    pathlib.Path(f"{i}.pbm").write_bytes(drawing)
ruled("pack", "-", "first.rdc",
      input=tiffs.file_of([tiffs.page_of_pbm(sheets[i % 4]) for i in range(COUNT)]))
ruled("unpack", "first.rdc", "case.tif")

# A fifth of the separate runs is enough to time them.
apart = 5 * sum(seconds("pack", f"{i % 4}.pbm", f"{i % 4}.rdc") for i in range(COUNT // 5))
together = seconds("pack", "case.tif", "case.rdc")
print(f"pack: {together:.2f} s together, and {apart:.2f} s apart")
assert together < 2 * apart

pathlib.Path("longer.rdc").write_bytes(read("case.rdc"))
adding = seconds("pack", "--append", "1.pbm", "longer.rdc")
print(f"append: {adding:.2f} s")
assert adding < together / 10
for number in (2, COUNT + 1):
    ruled("unpack", "--page", str(number), "longer.rdc", "back.pbm")
    assert read("back.pbm") == sheets[1]

apart = 5 * sum(seconds("unpack", f"{i % 4}.rdc", "back.pbm") for i in range(COUNT // 5))
together = seconds("unpack", "case.rdc", "back.tif")
print(f"unpack: {together:.2f} s together, and {apart:.2f} s apart")
assert together < 2 * apart

assert read("case.rdc") == read("first.rdc") and read("back.tif") == read("case.tif")
assert len(read("case.rdc")) <= sum(len(read(f"{i % 4}.rdc")) + 40 for i in range(COUNT))
for number in (1, 2, 51, COUNT):
    ruled("unpack", "--page", str(number), "case.rdc", "back.pbm")
    assert read("back.pbm") == sheets[(number - 1) % 4]

# The pages' tiles alone take more than this, and so most of the strips have to be coded twice.
ruled("pack", "case.tif", "frugal.rdc", megabytes=40)
ruled("unpack", "frugal.rdc", "frugal.tif", megabytes=40)
assert read("frugal.rdc") == read("case.rdc") and read("frugal.tif") == read("case.tif")
