#!/usr/bin/env python3
"""Opens the drawings in Chromium, and checks the order in which their letters are shown."""
import pathlib

from browser import evaluate
from drawings import run

# Gives an element's text and, from left to right, the characters of it that can be seen.
AS_SEEN = r"""element => {
  const text = element.textContent, range = document.createRange();
  const seen = [...text.matchAll(/[^\s\p{Cf}]/gu)].map(({0: c, index}) => {
    range.setStart(element.firstChild, index);
    range.setEnd(element.firstChild, index + c.length);
    const box = range.getBoundingClientRect();
    return [box.left + box.right, c];
  });
  return [text, seen.sort((a, b) => a[0] - b[0]).map(([, c]) => c).join("")];
}"""


def as_seen(body, selector):
    return evaluate(body, f"[...document.querySelectorAll('{selector}')].map({AS_SEEN})")


def drawing(name):
    return pathlib.Path("out", name).read_text(encoding="utf-8")


run("ג'ורג' | 3 במאי 1950\n  أحمد | 3 مايو 1950\n  محمد ع.\n", "--sheet-weight", 1800)
for name in ["parts.svg", "assembly.svg"]:
    lines = dict(as_seen(drawing(name), ".tag text"))
    for month in ["במאי", "مايو"]:
        assert lines[f"3 {month} 1950"] == f"1950{month[::-1]}3", "the day is on the right"
    for line in ["ג'ורג'", "محمد ع."]:
        assert lines[line] == line[::-1].replace(" ", ""), "the last mark is on the left"
