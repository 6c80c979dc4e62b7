#!/usr/bin/env python3
"""Sets the lettering of parts.svg in real fonts, and checks that it fits its tags."""
import glob
import unicodedata

from drawings import position
from font import read_glyphs
from ink import check_ink, tags_for
from skipping import skip


def read_font(name):
    paths = glob.glob(f"/usr/share/fonts/**/{name}", recursive=True)
    if not paths:
        skip(f"{name} isn't installed")
    return read_glyphs(paths[0])


# Liberation Sans has Arial's widths, and is one of the fonts that the drawings ask for. DejaVu Sans
# is a wide font that often fills in the characters that it lacks.
glyphs = read_font("DejaVuSans.ttf") | read_font("LiberationSans-Regular.ttf")


def set_line(line):
    """Returns the line's width, and the left, top, right and bottom of its ink."""
    assert line.get("text-anchor") == "middle" and line.get("font-family").startswith("Arial,")
    size, (middle, baseline) = float(line.get("font-size")), position(line)
    letters = [glyphs[c] for c in line.text]
    width = size * sum(letter.advance for letter in letters)
    pen, edges = middle - width / 2, []
    for letter in letters:
        edges += [pen + size * letter.left, pen + size * letter.right]
        pen += size * letter.advance
    top = baseline - size * max(letter.top for letter in letters)
    bottom = baseline - size * min(letter.bottom for letter in letters)
    return width, (min(edges), top, max(edges), bottom)


def check_widths(tag, widths, text_size):
    for line, width in zip(tag.lines, widths):
        assert " " not in line.text or width < 7.05 * text_size, f"{line.text} is wrapped"

    # The margin is 4 mm, and ASCII is measured and not estimated, so it isn't much more.
    half_width, widest = max(x for x, _ in tag.outline), max(widths)
    assert half_width - widest / 2 > 3.5, f"{tag.name} has its margin"
    if tag.name.isascii() and half_width > 12:
        assert half_width - widest / 2 < 5.5, f"{tag.name} wastes no room"


def check(names, text_size):
    for tag in tags_for(names, 600, text_size):
        widths, boxes = zip(*map(set_line, tag.lines))
        check_ink(tag, boxes)
        check_widths(tag, widths, text_size)


# Forty of a character, at the largest size, show an error of a few thousandths in its width.
# The bar that begins a caption can only be tried in one.
printable = [c for c in glyphs if unicodedata.category(c)[0] not in "CZ" and c != "|"]
for first in range(0, len(printable), 50):
    check([f"I{c * 40}I" for c in printable[first : first + 50]], 50)
check(["I | " + "|" * 40, "i " * 30], 50)
for size in [3, 12, 50]:
    check(["j", "Åsa Öberg-Quigley | 1901–1987", "The year that we built the Wyjkq Wing"], size)
    check(["Ẩn | Ẫ", "Nguyễn Ngọc Thị Ẳnh", "أحمد", "Պապա", "ლალი", "Ⅷ"], size)
