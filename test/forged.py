#!/usr/bin/env python3
"""Gives the built program forged files with right checksums. It has to refuse them or unpack them.

    PROGRAM=./ruled python3 test/forged.py [ROUNDS]
"""
import os
import random
import subprocess
import sys
import zlib
from concurrent.futures import ThreadPoolExecutor

from program import GOLDEN, run

MAX_SIDE = 2**31 - 1
DAMAGED = "ruled: can't unpack the file: it's damaged"
TOO_LARGE = "ruled: can't unpack the file: the work ran out of memory"


def varint(n):
    return bytes([n]) if n < 128 else bytes([n & 127 | 128]) + varint(n >> 7)


def seal(content):
    return content + zlib.crc32(content).to_bytes(4, "little")


def one_band(signature, width, height, body):
    strips = -(-height // 64)
    return seal(signature + b"".join(map(varint, [width, height, 0, strips, len(body)])) + body)


def bind(*drawings):
    """Returns a file of several pages, which ends with a CRC-32C."""
    content = b"RDCP" + b"".join(b"\1" + bytes(18) + len(drawing).to_bytes(8, "little") + drawing
                                 for drawing in drawings)
    checksum = 0xffffffff
    for byte in content:
        checksum ^= byte
        for _ in range(8):
            checksum = checksum >> 1 ^ 0x82f63b78 * (checksum & 1)
    return content + (checksum ^ 0xffffffff).to_bytes(4, "little")


def attempt(command, file, output="-"):
    done = run(*command.split(), "-", output, input=file, stdout=subprocess.DEVNULL, megabytes=512)
    assert done.ends_with_complaint(), done.errors
    return done.code, done.complaint


def check_enormous(signature):
    with open("kept", "w") as file:
        file.write("precious")
    for command, file, complaint in [
        ("unpack", bytes.fromhex("52444332ffffffff074000010155621b4a07"), DAMAGED),
        ("unpack", one_band(signature, MAX_SIDE, 64, b"UUUU"), TOO_LARGE),  # a strip
        ("unpack", one_band(signature, MAX_SIDE, 64, bytes(4)), TOO_LARGE),  # a texture
        ("unpack", one_band(signature, MAX_SIDE, 64, b""), TOO_LARGE),  # blank rows
        ("unpack", one_band(signature, 1, 2**28, b""), TOO_LARGE),  # blank shelves
        ("redraw", one_band(signature, MAX_SIDE, 64, b""), TOO_LARGE),
        ("unpack", seal(b"RDC1" + varint(MAX_SIDE) + varint(64) + b"\xff" * 8), TOO_LARGE),
    ]:
        assert attempt(command, file, "kept") == (1, complaint), (command, file.hex())

        # It's the same as one page of several, and the others can still be had.
        pages = bind(one_band(signature, 8, 1, b""), file)
        assert attempt(f"{command} --tiff", pages, "kept") == (1, complaint), (command, file.hex())
        assert attempt(f"{command} --page 1", pages) == (0, "")
        assert os.listdir() == ["kept"] and open("kept").read() == "precious"


def check_changed(path, seed):
    """Changes a few bytes of a whole sheet, after its width and height."""
    choose = random.Random(seed)
    content = bytearray(path.read_bytes()[:-4])
    start = [i for i in range(4, 14) if content[i] < 128][1] + 1
    for _ in range(choose.choice([1, 1, 3])):
        at = choose.randrange(start, choose.choice([len(content), min(start + 300, len(content))]))
        size = min(choose.choice([1, 1, 8, 500]), len(content) - at)
        content[at:at + size] = choose.choice([choose.randbytes(size), bytes(size), b"\xff" * size])
    for command in ("unpack", "redraw", "unpack --tiff"):
        outcome = attempt(command, seal(bytes(content)))
        assert outcome in [(0, ""), (1, DAMAGED)], (outcome, command, path.name, seed)


if __name__ == "__main__":
    paths = sorted(GOLDEN.glob("*.rdc"))
    rounds = int(sys.argv[1]) if len(sys.argv) > 1 else 20
    os.mkdir("enormous")
    os.chdir("enormous")
    check_enormous(b"RDC2")
    check_enormous(b"RDC3")
    with ThreadPoolExecutor(4) as pool:
        for job in [pool.submit(check_changed, path, i) for path in paths for i in range(rounds)]:
            job.result()
