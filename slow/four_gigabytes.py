#!/usr/bin/env python3
"""Checks that a TIFF of nearly 4 GB is written, and that one with another page is refused.

    python3 slow/four_gigabytes.py PROGRAM

It writes 4 GB in the working folder, and takes some minutes.
"""
import os
import struct
import subprocess
import sys

sys.path.insert(0, os.path.join(os.path.dirname(__file__), "..", "test"))
import tiffs

# Every other row is blank, so Group 4 can't code the rest against the row above.
PAGE = tiffs.page(4096, 4096, (b"\x55" * 512 + bytes(512)) * 2048)


def write(count, output):
    """Packs so many pages, and unpacks them as a TIFF."""
    subprocess.run([sys.argv[1], "pack", "--no-strokes", "-", "case.rdc"], check=True,
                   input=tiffs.file_of([PAGE] * count))
    return subprocess.run([sys.argv[1], "unpack", "--tiff", "case.rdc", output],
                          capture_output=True, check=False)


most = (2**32 - 8) // (len(write(1, "-").stdout) + 1 - 8 & ~1)
assert write(most, "case.tif").returncode == 0
with open("case.tif", "rb") as file:
    links = [4]
    while file.seek(links[-1]) and (start := struct.unpack("<I", file.read(4))[0]):
        file.seek(start)
        links.append(start + 2 + 12 * struct.unpack("<H", file.read(2))[0])
print(f"{most} pages take {os.path.getsize('case.tif'):,} bytes")
os.remove("case.tif")
assert len(links) == most + 1

refused = write(most + 1, "-")
os.remove("case.rdc")
assert (refused.returncode, refused.stdout) == (1, b"") and b"4 GB" in refused.stderr
