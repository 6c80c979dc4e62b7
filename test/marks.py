#!/usr/bin/env python3
"""Sets names with vowel marks in Chromium, and checks that all their ink is on their tags."""
import json

from browser import evaluate
from drawings import Page, is_inside, position, run

# Gives how far a centred line's ink reaches to the left, up, to the right and down, in ems.
REACH = """([text, font, direction]) => {
  const pen = Object.assign(canvas.getContext("2d"), {font: `200px ${font}`, direction});
  pen.textAlign = "center";
  const ink = pen.measureText(text);
  return ["Left", "Ascent", "Right", "Descent"].map(side => ink[`actualBoundingBox${side}`] / 200);
}"""


def check_tag(tag, reaches):
    above = 0
    for line in tag.lines:
        size, (x, y) = float(line.get("font-size")), position(line)
        left, up, right, down = (size * reach for reach in next(reaches))
        top, bottom, what = y - up, y + down, f"{ascii(line.text)} at {size:g} mm"
        corners = [(u, v) for u in (x - left, x + right) for v in (top, bottom)]
        assert all(is_inside(tag.outline, *corner) for corner in corners), f"{what} is on its tag"
        for _, hole in tag.holes.values():
            assert hole + 1 < top or bottom < hole - 1, f"{what} is clear of the holes"
        assert above < top, f"{what} is clear of the line above"
        above = bottom


def check(labels, text_sizes):
    # Each label is given with a child and without, since that changes its tag's height.
    outline = "".join(f"{' ' * depth}{label}\n" * 2 for depth, label in enumerate(labels + ["I"]))
    tags = []
    for text_size in text_sizes:
        run(outline, "--sheet-weight", 1800, "--text-size", text_size)
        tags += [part for part in Page("out/parts.svg").parts() if part.kind == "tag"]
    assert len(tags) == len(text_sizes) * (2 * len(labels) + 2)

    lines = [line for tag in tags for line in tag.lines]
    for font in [lines[0].get("font-family"), "'DejaVu Sans'"]:
        asked = json.dumps([(line.text, font, line.get("direction", "ltr")) for line in lines])
        reaches = iter(evaluate("<canvas id=canvas></canvas>", f"{asked}.map({REACH})"))
        for tag in tags:
            check_tag(tag, reaches)


check(["أُسَامَة"], [50])
