#!/usr/bin/env python3
"""Checks that a drawing which was packed with some memory comes back with the same."""
import os
import subprocess


def ruled(megabytes, *arguments):
    """Returns the exit code and the last complaint."""
    done = subprocess.run([os.environ["PROGRAM"], *arguments], stderr=subprocess.PIPE, check=False,
                          env={**os.environ, "STET_MEMORY": f"{megabytes}M"})
    return done.returncode, done.stderr.decode().rstrip("\n").rpartition("\n")[2]


with open("drawing.pbm", "wb") as file:
    file.write(b"P4\n2000000 100\n")
    file.writelines((b"\xff" if 50 <= y <= 52 else b"\0") * 250_000 for y in range(100))
assert ruled(96, "pack", "drawing.pbm", "packed") == (0, "")
assert ruled(96, "unpack", "packed", "restored.pbm") == (0, "")
subprocess.run(["cmp", "drawing.pbm", "restored.pbm"], check=True)
