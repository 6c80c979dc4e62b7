#!/usr/bin/env python3
"""Builds mobiles from the program's SVG files alone, and checks them as a maker would."""
import collections
import math
import os
import random
import re
import sys
import unicodedata

from drawings import SVG, Page, Part, is_inside, position, run

DEFAULTS = {"string-weight": 200, "text-size": 12, "gap": 10, "sheet-width": 600}

# The string is heavy enough to tip an arm that ignored it.
HEAVY_STRING = {"sheet-weight": 1800, "string-weight": 5000, "gap": 8}
SMALL_AND_CLOSE = {"sheet-weight": 160, "text-size": 3, "gap": 2, "sheet-width": 100}
LARGE_AND_WIDE = {"sheet-weight": 9000, "string-weight": 0, "text-size": 50, "gap": 100}


def check_apart_on_page(page, parts):
    boxes = sorted(part.bounds() for part in parts)
    for i, (left, top, right, bottom) in enumerate(boxes):
        assert 0 < left and right < page.width and 0 < top and bottom < page.height
        for other in boxes[i + 1 :]:
            assert right < other[0] or bottom < other[1] or other[3] < top, "parts don't overlap"


def check_on_bed(page, bed):
    assert f"{page.width:g}x{page.height:g}" == bed, "a sheet is the bed's size"
    boxes, room = [part.bounds() for part in page.parts()], 3 - 1e-6
    assert boxes, "no sheet is empty"
    for i, (left, top, right, bottom) in enumerate(boxes):
        assert min(left, top, page.width - right, page.height - bottom) > room
        for other in boxes[:i]:
            assert max(other[0] - right, left - other[2], other[1] - bottom, top - other[3]) > room


def read_sheets(bed):
    """Every run saves in the same folder, so this also finds a sheet that's left from another."""
    names = set(os.listdir("out")) - {"assembly.svg"}
    expected = [f"parts-{i + 1}.svg" for i in range(len(names))] if bed else ["parts.svg"]
    assert names == set(expected)
    return [Page(f"out/{name}") for name in expected]


def check_for_cutting(part, text_size):
    drawn = [element for element in part.group.iter() if element.tag != SVG + "g"]
    assert drawn[-1].tag == SVG + "polygon", "the outline is cut last"
    for element in drawn:
        paint = element.get("fill"), element.get("stroke")
        if element.tag == SVG + "text":
            assert paint == ("#000", "none"), "lettering is black, to be engraved"
        else:
            assert paint == ("none", "#f00"), "outlines and holes are red lines, to be cut"
    assert all(float(line.get("font-size")) == text_size for line in part.lines)


def check_numbers_show(diagram):
    """What's drawn later hides what's drawn earlier."""
    corners = []
    for group in diagram.groups("string", "ring", "tag", "arm"):
        if group.get("class") == "string":
            digits = group.find(f".//{SVG}text")
            (x, y), (left, top) = position(digits), digits.get("origin")
            half = 0.278 * float(digits.get("font-size")) * len(digits.text)
            corners += [(left + x + dx, top + y - dy) for dx in (-half, half) for dy in (0, 2.5)]
            continue

        part = Part(group)
        left, top, right, bottom = part.bounds()
        for x, y in corners:
            if left < x < right and top < y < bottom:
                point = x - part.origin[0], y - part.origin[1]
                assert not is_inside(part.outline, *point), "no part hides a string's number"


def as_shown(text):
    """Returns the text without its isolates, which are all that may hold right-to-left runs."""
    outside = re.sub("\u2068[^\u2069]*\u2069", "", text)
    directions = {unicodedata.bidirectional(c) for c in outside}
    assert not directions & {"R", "AL", "AN", "RLE", "RLO", "RLI"}, "it's shown from left to right"
    return re.sub("[\u2068\u2069]", "", text)


def order(part):
    """The number of the string that the part hangs by, or 0 for the ring."""
    return 0 if part.kind == "ring" else min(part.holes)


class Mobile:
    def __init__(self, options):
        self.sheet_weight = options["sheet-weight"] * 1e-6  # grams per square millimetre
        self.string_weight = options["string-weight"] * 1e-6  # grams per millimetre
        self.gap = options["gap"]

        self.bed = options.get("bed")
        self.sheets, diagram = read_sheets(self.bed), Page("out/assembly.svg")
        cut, self.parts, self.sheet_of = [], diagram.parts(), {}
        for number, sheet in enumerate(self.sheets, 1):
            cut += sheet.parts()
            self.sheet_of |= {order(part): number for part in sheet.parts()}
            check_apart_on_page(sheet, sheet.parts())
            if self.bed:
                check_on_bed(sheet, self.bed)
        if self.bed:
            cut.sort(key=order)
        assert [p.shape() for p in cut] == [p.shape() for p in self.parts], "the drawings match"
        check_apart_on_page(diagram, self.parts)
        check_numbers_show(diagram)
        for part in cut:
            check_for_cutting(part, options["text-size"])

        self.lengths, self.descriptions, places = {}, {}, set()
        lowest = max(part.bounds()[3] for part in self.parts)
        for entry in diagram.groups("listed"):
            number, length, ends = entry.iter(SVG + "text")
            x, y = position(ends)
            assert 0 < x < diagram.width and lowest < y < diagram.height, "the list is on the page"
            assert (x, y) not in places, "no entry hides another"
            places.add((x, y))
            self.lengths[int(number.text)] = int(length.text.removesuffix(" mm"))
            self.descriptions[int(number.text)] = as_shown(ends.text)

        self.ends = collections.defaultdict(list)
        for part in self.parts:
            for number in part.holes:
                self.ends[number].append(part)
        assert sorted(self.ends) == sorted(self.lengths) == list(range(1, len(self.parts)))
        assert all(len(ends) == 2 for ends in self.ends.values()), "a number is on two parts"
        self.check_drawn_strings(diagram.groups("string"))

        self.family = {}  # A tag's parent and name, by the number of its string.
        (ring,) = [part for part in self.parts if part.kind == "ring"]
        self.weight, solids = self.hang(ring, None, ring.origin, "")
        self.width = 2 * max(reach for _, _, reach in solids)
        self.height = max(bottom for _, bottom, _ in solids) - ring.origin[1]

    def check_drawn_strings(self, strings):
        numbers = [int(string.find(f".//{SVG}text").text) for string in strings]
        assert sorted(numbers) == sorted(self.ends), "each string is drawn once"
        for number, string in zip(numbers, strings):
            line = string.find(SVG + "line")
            left, top = line.get("origin")
            tips = position(line, "x1", "y1"), position(line, "x2", "y2")
            for (x, y), part in zip(tips, self.ends[number]):
                hole = part.on_page(part.holes[number])
                assert math.dist((left + x, top + y), hole) < 1e-3, "it's drawn from hole to hole"

            x, y = position(string.find(f".//{SVG}text"))
            assert x == tips[0][0] and tips[0][1] < y < tips[1][1], "its number is on it"
            names = [
                {"ring": "ring", "arm": f"arm {min(part.holes)}", "tag": part.name}[part.kind]
                + (f" (sheet {self.sheet_of[order(part)]})" if self.bed else "")
                for part in self.ends[number]
            ]
            assert self.descriptions[number] == " → ".join(names)

    def hang(self, part, string, pivot, parent_name):
        """Returns the branch's weight, and a (top, bottom, reach) for each part and string."""
        pivot_x, pivot_y = part.holes.get(string, (0, 0))
        left, top = pivot[0] - pivot_x, pivot[1] - pivot_y
        assert math.dist((left, top), part.origin) < 1e-3, "it hangs where it's drawn"
        if part.kind == "tag":
            self.family[string] = (parent_name, part.name)

        area, moment, y_moment = part.area_and_moments()
        weight, torque = area * self.sheet_weight, (moment - area * pivot_x) * self.sheet_weight
        righting = (y_moment - area * pivot_y) * self.sheet_weight
        xs, ys = zip(*part.outline)
        own = (top + min(ys), top + max(ys), max(abs(x - pivot_x) for x in xs))
        row = []
        for number, (x, y) in part.holes.items():
            if number == string:
                continue
            (child,) = [end for end in self.ends[number] if end is not part]
            assert number > (string or 0), "a string is numbered after the one above it"
            assert self.bed or not part.kind == child.kind == "arm", "tiers are only for a bed"
            start, length = top + y, self.lengths[number]
            knot = (left + x, start + length)
            below, solids = self.hang(child, number, knot, part.name or parent_name)
            assert solids[0][0] >= own[1] + self.gap - 1e-6, "a child turns below its parent"
            assert solids[0][0] >= own[1] + 15 - 1e-6, "there's room for knots"
            weight += below + length * self.string_weight
            torque += (below + length * self.string_weight) * (x - pivot_x)
            righting += (below + length * self.string_weight) * (y - pivot_y)
            row.append((x - pivot_x, solids + [(start, start + length, 0)]))
        assert part.kind != "arm" or len(row) >= 2, "an arm carries at least two strings"
        assert abs(torque / weight) < 0.0051, f"the part on string {string} hangs level"
        least = 8 if part.kind == "arm" else 3  # The smallest tag is only 15 mm high.
        assert righting / weight > least, "its weight acts below its top hole, so it swings back"

        gap = self.gap - 1e-6
        for i, (x, solids) in enumerate(row):
            for other_x, others in row[:i]:
                for a in solids:
                    for b in others:
                        if a[0] < b[1] + gap and b[0] < a[1] + gap:
                            assert abs(x - other_x) >= a[2] + gap + b[2], "room to turn"

        return weight, [own] + [(t, b, abs(x) + r) for x, solids in row for t, b, r in solids]


def check_step(lines, mobile, step):
    """`lines` is what's printed after the first two."""
    if step is None:
        assert lines == []
        return

    assert all(length % step == 0 for length in mobile.lengths.values())
    counts = sorted(collections.Counter(mobile.lengths.values()).items())
    assert lines == ["Strings: " + ", ".join(f"{n:,} of {length} mm" for length, n in counts) + "."]


def check_report(process, mobile, options):
    summary, saved, *rest = process.stdout.splitlines()
    check_step(rest, mobile, options.get("string-step"))
    numbers = [float(n.replace(",", "")) for n in re.findall(r"\d[\d,]*\.?\d*", summary + saved)]
    tags, arms, strings, grams, width, height, *count, sheet_width, sheet_height = numbers
    kinds = collections.Counter(part.kind for part in mobile.parts)
    assert (tags, arms, strings) == (kinds["tag"], kinds["arm"], len(mobile.lengths))
    assert abs(grams - mobile.weight) < 0.051 + 1e-6 * grams

    # The height includes the gap below the last part, and is rounded up to 5 mm.
    assert width == math.ceil(mobile.width - 1e-6)
    assert -1e-6 < height - mobile.height - options["gap"] < 5

    assert (sheet_width, sheet_height) == (mobile.sheets[0].width, mobile.sheets[0].height)
    assert count == ([len(mobile.sheets)] if mobile.bed else [])
    if mobile.bed:
        assert process.stderr == ""
        return

    longest = max(right - left for left, _, right, _ in (part.bounds() for part in mobile.parts))
    is_too_long = longest + 6 > options["sheet-width"] + 1e-6
    assert (sheet_width > options["sheet-width"]) == ("warning" in process.stderr) == is_too_long


def check(parents, given=HEAVY_STRING):
    """`parents` has the position of each name's parent, or None."""
    words = ["Al", "Bartholomew", "Zoë & Jo", "<李小龍>", "The year of the \"big\" move"]
    words += ["שרה", "أحمد", "Jo \u202eoJ"]
    names = [f"{words[i * 3 % len(words)]} n{i}" for i in range(len(parents))]
    children = collections.defaultdict(list)
    for child, parent in enumerate(parents):
        children[parent].append(child)

    def lines(parent, depth):
        for child in children[parent]:
            yield depth, "" if parent is None else names[parent], names[child]
            yield from lines(child, depth + 1)

    family = list(lines(None, 0))
    outline = "".join("  " * depth + name + "\n" for depth, _, name in family)
    process = run(outline, *(f"--{name}={value}" for name, value in given.items()))
    mobile = Mobile(DEFAULTS | given)
    check_report(process, mobile, DEFAULTS | given)
    by_string = [mobile.family[number] for number in sorted(mobile.family)]
    assert by_string == [line[1:] for line in family], "each name is below its parent, in order"


def random_parents(size):
    return [None] + [rng.randrange(i // 5, i // 2 + 1) for i in range(1, size)]


sys.setrecursionlimit(10_000)
rng = random.Random(1)
check([None])
check([None] * 150)
check([None] + list(range(200)))
check([None] + [i // 2 for i in range(126)])
for size in [3, 5, 8, 13, 21, 34, 55, 89, 2000]:
    check(random_parents(size))
for given in [{"sheet-weight": 600}, SMALL_AND_CLOSE, LARGE_AND_WIDE]:
    for size in [2, 9, 60]:
        check(random_parents(size), given)
check(random_parents(200), SMALL_AND_CLOSE)

# A short branch beside a long one puts the pivot low on the arch, near one end.
for given in [{"sheet-weight": 600}, SMALL_AND_CLOSE, LARGE_AND_WIDE]:
    check([None] * 12 + list(range(11, 150)), given)

# Rounded strings put parts at any height, and a long chain would add up an error in that.
for step in [1, 2, 7, 10, 25, 50]:
    given = HEAVY_STRING | {"string-step": step}
    check([None] + list(range(60)), given)
    check([None] + [0] * 30, given | {"sheet-width": 300})
    check([None] + [0] * 30, given | {"bed": "300x200"})
    check(random_parents(55), given | {"bed": "600x400"})
    check(random_parents(34), SMALL_AND_CLOSE | {"string-step": step})
    check(random_parents(21), LARGE_AND_WIDE | {"string-step": step})
check([None] * 150, HEAVY_STRING | {"string-step": 13})
check(random_parents(2000), HEAVY_STRING | {"string-step": 50})

# With a bed, most of these need tiers. The one without has to clear away their sheets.
for bed in ["600x400", "300x200", "10000x100"]:
    given = HEAVY_STRING | {"bed": bed}
    check([None], given)
    check([None] + [0] * 30, given)
    check([None] * 4 + [i // 12 for i in range(48)], given)
    check(random_parents(89), given)
check([None] + [i // 3 for i in range(120)], {"sheet-weight": 1800, "bed": "600x400"})
check(random_parents(60), LARGE_AND_WIDE | {"bed": "2000x1000"})
check([None] * 40, {"sheet-weight": 160, "text-size": 3, "gap": 2, "bed": "100x100"})
check([None] * 1000, {"sheet-weight": 1800, "bed": "200x100"})
check([None])
