#!/usr/bin/env python3
"""Opens the drawings in Chromium, and checks the order in which their letters are shown."""
import html
import pathlib
import random
import unicodedata

from browser import evaluate
from drawings import Page, run

# Gives an element's text and, from left to right, the characters of it that can be seen.
AS_SEEN = r"""element => {
  const text = element.textContent, range = document.createRange();
  const seen = [...text.matchAll(/[^\s\p{Cf}]/gu)].map(({0: c, index}) => {
    range.setStart(element.firstChild, index);
    range.setEnd(element.firstChild, index + c.length);
    const box = range.getBoundingClientRect();
    return [box.left + box.right, c];
  });
  return [text, seen.sort((a, b) => a[0] - b[0]).map(([, c]) => c).join("")];
}"""


def as_seen(body, selector):
    return evaluate(body, f"[...document.querySelectorAll('{selector}')].map({AS_SEEN})")


def drawing(name):
    return pathlib.Path("out", name).read_text(encoding="utf-8")


def direction(text):
    first = next((c for c in text if c.isalpha()), "a")
    return "rtl" if unicodedata.bidirectional(first) in ("R", "AL") else "ltr"


def as_written(texts):
    """Sets each (text, direction) as a paragraph of its own."""
    body = "".join(f"<p dir={way}><nobr>{html.escape(text)}</nobr></p>" for text, way in texts)
    return [seen for _, seen in as_seen(body, "nobr")]


def check(labels):
    # They're nested, so that each string joins a name to the next.
    run("".join(f"{' ' * depth}{label}\n" for depth, label in enumerate(labels)), "-w", 1800)
    lines, names = [], [("ring", "ltr")]
    for tag in Page("out/parts.svg").parts()[1:]:
        name, caption = (
            [line.text for line in tag.lines if line.get("font-size") == size] for size in ("12", "7.5")
        )
        lines += [(line, direction("".join(text))) for text in (name, caption) for line in text]
        names.append((" ".join(name), direction("".join(name))))

    expected = as_written(lines)
    for file in ["parts.svg", "assembly.svg"]:
        shown = as_seen(drawing(file), '.tag text:not([font-size="2.4"])')
        for (text, seen), order in zip(shown, expected, strict=True):
            assert seen == order, f"{ascii(text)} is in reading order in {file}"

    expected = as_written(names)
    listed = as_seen(drawing("assembly.svg"), ".listed > text:last-child")
    for (text, seen), upper, lower in zip(listed, expected[:-1], expected[1:], strict=True):
        assert seen == f"{upper}→{lower}", f"{ascii(text)} is in reading order in the list"


run("ג'ורג' | 3 במאי 1950\n  أحمد | 3 مايو 1950\n  محمد ع.\n", "--sheet-weight", 1800)
for name in ["parts.svg", "assembly.svg"]:
    lines = dict(as_seen(drawing(name), ".tag text"))
    for month in ["במאי", "مايو"]:
        assert lines[f"3 {month} 1950"] == f"1950{month[::-1]}3", "the day is on the right"
    for line in ["ג'ורג'", "محمد ع."]:
        assert lines[line] == line[::-1].replace(" ", ""), "the last mark is on the left"

# Words that run each way, words that follow their neighbours, signs that have a direction though
# they aren't letters, and the invisible marks of direction that come with pasted text.
WORDS = ["שרה", "ג'ורג'", "محمد", "ع.", "(מלכה)", "Ann", "Jr.", "(Zoë)", "李"]
WORDS += ["3", "1950", "1901–1987", "&", "?!", "🌹", "١٩٥٠", "؟", "׳", "Ⅷ", "१", "ʹ"]
WORDS += ["7\u200e", "7\u200f", "\u2068דן\u2069", "\u2067Jo!", "Al\u2069"]
rng = random.Random(1)


def words(least):
    return " ".join(rng.choices(WORDS, k=rng.choice([least, 2, 3, 8])))


check([f"{words(1)} | {words(0)}" for _ in range(400)])

# The letters on both sides of each place in Unicode where the direction changes.
letters = [c for c in map(chr, range(0x110000)) if c.isalpha()]
edges = [pair for pair in zip(letters, letters[1:]) if direction(pair[0]) != direction(pair[1])]
check([f"1 {c}!" for pair in edges for c in pair])
