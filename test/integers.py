#!/usr/bin/env python3
"""Checks that no floating point gets into the code that unpacks, where it could vary by machine."""
import pathlib
import re

SOURCE = pathlib.Path(__file__).resolve().parent.parent / "src"

# Read what a library computes with before you add it here. `random` is only used by a test.
INTEGER_LIBRARIES = {"crc", "cursor/bits", "leb128", "masks", "parallel", "random"}
FLOATS = re.compile(r"\bF(32|64)\b|float|to_f32|\b\d+\.\d|\b\d+e-?\d")


def code_of(module):
    """Returns a module without its comments and tests."""
    text = re.sub(r"//.*", "", (SOURCE / f"{module}.stet").read_text())
    return re.sub(r'^test ".*?^}$', "", text, flags=re.MULTILINE | re.DOTALL)


# The list grows as it's read, until it has all that the formats' modules lead to.
modules = ["archive", "pages", "group4", "tiff_writer"]
for module in modules:
    code = code_of(module)
    assert not FLOATS.search(code), f"{module} uses floating point: {FLOATS.search(code)[0]}"
    for is_ours, name in re.findall(r"^import (\./)?(\S+)", code, flags=re.MULTILINE):
        assert is_ours or name in INTEGER_LIBRARIES, f"{module} imports {name}"
        if is_ours and name not in modules:
            modules.append(name)

# The search has to reach the coders, and to see floats where there are some.
assert {"votes", "shapes", "pieces", "tracks", "tips"} <= set(modules)
assert FLOATS.search(code_of("trials"))
