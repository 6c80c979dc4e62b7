#!/usr/bin/env python3
"""Sets names with vowel marks in Chromium, and checks that all their ink is on their tags."""
import json

from browser import evaluate
from drawings import position
from ink import check_ink, tags_for

# Gives how far a centred line's ink reaches to the left, up, to the right and down, in ems.
REACH = """([text, font, direction]) => {
  const pen = Object.assign(canvas.getContext("2d"), {font: `200px ${font}`, direction});
  pen.textAlign = "center";
  const ink = pen.measureText(text);
  return ["Left", "Ascent", "Right", "Descent"].map(side => ink[`actualBoundingBox${side}`] / 200);
}"""


def ink_box(line, reach):
    size, (x, y) = float(line.get("font-size")), position(line)
    left, up, right, down = (size * ems for ems in reach)
    return x - left, y - up, x + right, y + down


def check(labels, text_sizes):
    tags = [tag for text_size in text_sizes for tag in tags_for(labels, 1800, text_size)]
    lines = [line for tag in tags for line in tag.lines]
    for font in [lines[0].get("font-family"), "'DejaVu Sans'"]:
        asked = json.dumps([(line.text, font, line.get("direction", "ltr")) for line in lines])
        reaches = iter(evaluate("<canvas id=canvas></canvas>", f"{asked}.map({REACH})"))
        for tag in tags:
            check_ink(tag, [ink_box(line, next(reaches)) for line in tag.lines])


check(["أُسَامَة"], [50])

# Every letter with every vowel, alone and on top of the marks that can come with it.
ARABIC = [chr(c) for c in [*range(0x621, 0x63B), *range(0x641, 0x64B)]] + ["لا", "لأ", "لإ", "ٱ"]
ARABIC_PILES = [
    shadda + chr(vowel) for shadda in ["", "\u0651"] for vowel in [*range(0x64B, 0x653), 0x670]
] + ["\u0651\u064e\u0670"]
HEBREW = [chr(c) for c in range(0x5D0, 0x5EB)] + ["ש\u05c1", "ש\u05c2", "\ufb2a"]
HEBREW_PILES = [
    dagesh + chr(vowel) for dagesh in ["", "\u05bc"] for vowel in [*range(0x5B0, 0x5BC), 0x5C7]
]
LATIN_PILES = ["\u0323\u0300", "\u0302\u0303\u0301", "\u0328\u0331"]

labels = []
for letters, piles in [(ARABIC, ARABIC_PILES), (HEBREW, HEBREW_PILES), ("OQgj", LATIN_PILES)]:
    for at, letter in enumerate(letters):
        marked = [letter + pile for pile in piles]
        alone = marked[at % len(marked)]
        labels += [f"{''.join(marked)} | {alone}", f"{alone} | {' '.join(marked)}"]
labels += ["عَبْدُ ٱلرَّحْمَٰنِ بْنُ إِبْرَاهِيمَ | أُمُّ أُسَامَة", "Ann أُمّ | 1950", "שְׁלֹמֹה בֶּן־דָּוִד | רָחֵל"]
check(labels, [3, 12, 30, 50])
