#!/usr/bin/env python3
"""Takes a hundred A4 sheets through the built program as one TIFF, and compares that with packing
them separately, and with adding one more."""
import os
import pathlib
import resource
import subprocess

import families
import tiffs

COUNT = 100


def ruled(*arguments, **options):
    """Returns the processor time, which other work on the machine affects least."""
    before = sum(resource.getrusage(resource.RUSAGE_CHILDREN)[:2])
    subprocess.run([os.environ["PROGRAM"], *arguments], check=True, **options)
    return sum(resource.getrusage(resource.RUSAGE_CHILDREN)[:2]) - before


def read(name):
    return pathlib.Path(name).read_bytes()


sheets = [families.draw(name, seed=1) for name in ("clean", "scanned", "tables", "dashes")]
for i, drawing in enumerate(sheets):
    pathlib.Path(f"{i}.pbm").write_bytes(drawing)
ruled("pack", "-", "first.rdc",
      input=tiffs.file_of([tiffs.page_of_pbm(sheets[i % 4]) for i in range(COUNT)]))
ruled("unpack", "first.rdc", "case.tif")

# A fifth of the separate runs is enough to time them.
apart = 5 * sum(ruled("pack", f"{i % 4}.pbm", f"{i % 4}.rdc") for i in range(COUNT // 5))
together = ruled("pack", "case.tif", "case.rdc")
print(f"pack: {together:.2f} s together, and {apart:.2f} s apart")
assert together < 2 * apart

pathlib.Path("longer.rdc").write_bytes(read("case.rdc"))
adding = ruled("pack", "--append", "1.pbm", "longer.rdc")
print(f"append: {adding:.2f} s")
assert adding < together / 10
for number in (2, COUNT + 1):
    ruled("unpack", "--page", str(number), "longer.rdc", "back.pbm")
    assert read("back.pbm") == sheets[1]

apart = 5 * sum(ruled("unpack", f"{i % 4}.rdc", "back.pbm") for i in range(COUNT // 5))
together = ruled("unpack", "case.rdc", "back.tif")
print(f"unpack: {together:.2f} s together, and {apart:.2f} s apart")
assert together < 2 * apart

assert read("case.rdc") == read("first.rdc") and read("back.tif") == read("case.tif")
assert len(read("case.rdc")) <= sum(len(read(f"{i % 4}.rdc")) + 40 for i in range(COUNT))
for number in (1, 2, 51, COUNT):
    ruled("unpack", "--page", str(number), "case.rdc", "back.pbm")
    assert read("back.pbm") == sheets[(number - 1) % 4]

# The pages' tiles alone take more than this, and so most of the strips have to be coded twice.
little = {**os.environ, "STET_MEMORY": "40M"}
ruled("pack", "case.tif", "frugal.rdc", env=little)
ruled("unpack", "frugal.rdc", "frugal.tif", env=little)
assert read("frugal.rdc") == read("case.rdc") and read("frugal.tif") == read("case.tif")
