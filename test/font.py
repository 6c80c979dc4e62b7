"""Reads the sizes of a TrueType font's characters."""
import collections
import struct

# In ems. `advance` is how far the pen moves, and the rest bound the ink, with y growing upward.
Glyph = collections.namedtuple("Glyph", "advance left bottom right top")


def read_glyphs(path):
    """Returns a Glyph for each character that the font has, up to U+FFFF."""
    with open(path, "rb") as file:
        data = file.read()

    def read(layout, at):
        return struct.unpack_from(">" + layout, data, at)

    records = [read("4s4xI", 12 + 16 * i) for i in range(read("H", 4)[0])]
    table = {name.decode(): at for name, at in records}
    em, has_long_offsets = read("18xH30xH", table["head"])
    (advance_count,) = read("34xH", table["hhea"])

    def glyph(index):
        (advance,) = read("H", table["hmtx"] + 4 * min(index, advance_count - 1))
        if has_long_offsets:
            start, end = read("II", table["loca"] + 4 * index)
        else:
            start, end = (2 * half for half in read("HH", table["loca"] + 2 * index))
        ink = read("2x4h", table["glyf"] + start) if start < end else (0, 0, 0, 0)
        return Glyph(*(units / em for units in (advance, *ink)))

    # The map for Windows and Unicode is in format 4: four arrays, with an item for each range.
    maps = [read("HHI", table["cmap"] + 4 + 8 * i) for i in range(read("2xH", table["cmap"])[0])]
    (at,) = [table["cmap"] + at for platform, encoding, at in maps if (platform, encoding) == (3, 1)]
    (stride,) = read("6xH", at)
    glyphs = {}
    for item in range(at + 14, at + 14 + stride - 2, 2):
        (last,) = read("H", item)
        first, delta, offset = (read("H", item + 2 + n * stride)[0] for n in (1, 2, 3))
        for code in range(first, last + 1):
            index = code
            if offset:
                (index,) = read("H", item + 2 + 3 * stride + offset + 2 * (code - first))
            if index:
                glyphs[chr(code)] = glyph((index + delta) % 0x10000)
    return glyphs
