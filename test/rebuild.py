#!/usr/bin/env python3
"""Builds mobiles from the program's two SVG files alone, and checks them as a maker would."""
import collections
import math
import os
import random
import re
import subprocess
import xml.etree.ElementTree as xml

SVG = "{http://www.w3.org/2000/svg}"
SHEET = 1800e-6  # grams per square millimetre
STRING = 5e-3  # grams per millimetre, which is heavy enough to tip an arm that ignored it
GAP = 8
OPTIONS = ["--sheet-weight", "1800", "--string-weight", "5000", "--gap", str(GAP)]


def position(element, x="x", y="y"):
    return float(element.get(x)), float(element.get(y))


class Part:
    def __init__(self, group):
        self.kind = group.get("class")
        self.origin = [float(n) for n in re.findall(r"-?[\d.]+", group.get("transform"))]
        points = group.find(f".//{SVG}polygon").get("points").split()
        self.outline = [tuple(map(float, point.split(","))) for point in points]
        self.circles = [
            (position(circle, "cx", "cy"), float(circle.get("r")))
            for circle in group.iter(SVG + "circle")
        ]
        texts = list(group.iter(SVG + "text"))
        numbers = [text for text in texts if text.get("font-size") == "2.4"]
        self.name = " ".join(text.text for text in texts if text not in numbers)

        # A number belongs to the hole that's nearest to the middle of its digits.
        holes = [centre for centre, radius in self.circles if radius == 1]
        self.holes = {}
        for text in numbers:
            x, y = position(text)
            self.holes[int(text.text)] = min(holes, key=lambda h: math.dist(h, (x, y - 0.85)))
        assert sorted(self.holes.values()) == sorted(holes), "each hole has one number"

    def shape(self):
        return self.kind, self.outline, self.circles, self.holes, self.name

    def area_and_moment(self):
        area = moment = 0
        for (x0, y0), (x1, y1) in zip(self.outline, self.outline[1:] + self.outline[:1]):
            cross = x0 * y1 - x1 * y0
            area += cross / 2
            moment += cross * (x0 + x1) / 6
        for (x, _), radius in self.circles:
            area -= math.pi * radius**2
            moment -= math.pi * radius**2 * x
        return area, moment


def groups(path, *classes):
    return [g for g in xml.parse(path).iter(SVG + "g") if g.get("class") in classes]


class Mobile:
    def __init__(self, folder):
        cut = [Part(g) for g in groups(f"{folder}/parts.svg", "ring", "tag", "arm")]
        self.parts = [Part(g) for g in groups(f"{folder}/assembly.svg", "ring", "tag", "arm")]
        assert [p.shape() for p in cut] == [p.shape() for p in self.parts], "the drawings match"

        self.lengths = {}
        for entry in groups(f"{folder}/assembly.svg", "listed"):
            number, length, _ = [text.text for text in entry.iter(SVG + "text")]
            self.lengths[int(number)] = int(length.removesuffix(" mm"))

        self.ends = collections.defaultdict(list)
        for part in self.parts:
            for number in part.holes:
                self.ends[number].append(part)
        assert sorted(self.ends) == sorted(self.lengths) == list(range(1, len(self.parts)))
        assert all(len(ends) == 2 for ends in self.ends.values()), "a number is on two parts"

        self.family = []
        self.hang(next(p for p in self.parts if p.kind == "ring"), None, (0, 0), "")

    def hang(self, part, string, pivot, parent_name):
        """Returns the branch's weight, and a (top, bottom, reach) for each part and string."""
        pivot_x, pivot_y = part.holes.get(string, (0, 0))
        left, top = pivot[0] - pivot_x, pivot[1] - pivot_y
        assert math.dist((left, top), part.origin) < 1e-3, "it hangs where it's drawn"
        if part.kind == "tag":
            self.family.append((parent_name, part.name))

        area, moment = part.area_and_moment()
        weight, torque = area * SHEET, (moment - area * pivot_x) * SHEET
        xs, ys = zip(*part.outline)
        own = (top + min(ys), top + max(ys), max(abs(x - pivot_x) for x in xs))
        row = []
        for number, (x, y) in part.holes.items():
            if number == string:
                continue
            (child,) = [end for end in self.ends[number] if end is not part]
            start, length = top + y, self.lengths[number]
            knot = (left + x, start + length)
            below, solids = self.hang(child, number, knot, part.name or parent_name)
            assert solids[0][0] >= own[1] + GAP, "a child turns below its parent"
            weight += below + length * STRING
            torque += (below + length * STRING) * (x - pivot_x)
            row.append((x - pivot_x, solids + [(start, start + length, 0)]))
        assert abs(torque / weight) < 0.0051, f"the part on string {string} hangs level"

        for i, (x, solids) in enumerate(row):
            for other_x, others in row[:i]:
                for a in solids:
                    for b in others:
                        if a[0] < b[1] + GAP - 1e-6 and b[0] < a[1] + GAP - 1e-6:
                            assert abs(x - other_x) >= a[2] + GAP + b[2] - 1e-6, "room to turn"

        return weight, [own] + [(t, b, abs(x) + r) for x, solids in row for t, b, r in solids]


def check(parents):
    """`parents` has the position of each name's parent, or None."""
    words = ["Al", "Bartholomew", "Zoë & Jo", "<李小龍>", "The year of the \"big\" move"]
    names = [f"{words[i * 7 % 5]} n{i}" for i in range(len(parents))]
    children = collections.defaultdict(list)
    for child, parent in enumerate(parents):
        children[parent].append(child)

    def lines(parent, depth):
        for child in children[parent]:
            yield "  " * depth + names[child] + "\n"
            yield from lines(child, depth + 1)

    command = [os.environ["PROGRAM"], "-", "--out", "out", *OPTIONS]
    run = subprocess.run(command, input="".join(lines(None, 0)).encode(), capture_output=True)
    assert run.returncode == 0, run.stderr
    family = [("" if p is None else names[p], name) for p, name in zip(parents, names)]
    assert sorted(Mobile("out").family) == sorted(family), "each name is below its parent"


rng = random.Random(1)
check([None])
check([None] * 150)
check([None] + list(range(200)))
check([None] + [i // 2 for i in range(126)])
for size in [3, 5, 8, 13, 21, 34, 55, 89, 2000]:
    check([None] + [rng.randrange(i // 5, i // 2 + 1) for i in range(1, size)])
