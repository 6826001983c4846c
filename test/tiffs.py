"""Makes TIFFs for the scripts. It shares nothing with the program's own writer."""
import struct

WIDTH, HEIGHT, COMPRESSION, PHOTOMETRIC, ROWS_PER_STRIP = 256, 257, 259, 262, 278


def page(width, height, strip, compression=1, strips=1):
    """Returns a page that has the same strip several times over."""
    fields = {WIDTH: width, HEIGHT: height, COMPRESSION: compression, PHOTOMETRIC: 0,
              ROWS_PER_STRIP: -(-height // strips)}
    return fields, strip, strips


def page_of_pbm(pbm):
    _, sides, rows = pbm.split(b"\n", 2)
    return page(*map(int, sides.split()), rows)


def repeated_row(width, height, first_row="1", changes=0):
    """Returns a Group 4 page whose rows are all the same, given the first one's bits and the number
    of times that it changes color. By default it's blank."""
    bits = first_row + "1" * ((changes + 1) * (height - 1))
    bits += "0" * (-len(bits) % 8)
    return page(width, height, int(bits, 2).to_bytes(len(bits) // 8, "big"), 4)


def black(width, height):
    """The width has to be a multiple of 2560."""
    return repeated_row(width, height,
                        "001" "00110101" + "000000011111" * (width // 2560) + "0000110111", 1)


def file_of(pages):
    """Pages that have the same strip share it."""
    file, link, places = bytearray(b"II*\0\0\0\0\0"), 4, {}
    for fields, strip, count in pages:
        if strip not in places:
            places[strip] = len(file)
            file += strip + bytes(len(strip) % 2)
        entries = {tag: (1, value) for tag, value in fields.items()}
        for tag, value in [(273, places[strip]), (279, len(strip))]:
            entries[tag] = (count, value if count == 1 else len(file))
            file += struct.pack("<I", value) * count
        struct.pack_into("<I", file, link, len(file))
        file += struct.pack("<H", len(entries))
        file += b"".join(struct.pack("<HHII", tag, 4, *entries[tag]) for tag in sorted(entries))
        link = len(file)
        file += bytes(4)
    return bytes(file)
