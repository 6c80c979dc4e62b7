"""Runs the built program, and reads its drawings as a cutter or a printer would."""
import math
import os
import re
import subprocess
import xml.etree.ElementTree as xml

SVG = "{http://www.w3.org/2000/svg}"


def run(outline, *options):
    """Saves the drawings in out/, and returns the finished process."""
    command = [os.environ["PROGRAM"], "-", "--out", "out", *map(str, options)]
    process = subprocess.run(command, input=outline, capture_output=True, encoding="utf-8")
    assert process.returncode == 0, process.stderr
    return process


def position(element, x="x", y="y"):
    return float(element.get(x)), float(element.get(y))


def is_inside(outline, x, y):
    edges = zip(outline, outline[1:] + outline[:1])
    crossings = [a + (y - b) * (c - a) / (d - b) for (a, b), (c, d) in edges if (b > y) != (d > y)]
    return sum(crossing > x for crossing in crossings) % 2 == 1


class Page:
    """Gives each element the paint and the font that it inherits, and its `origin` on the page."""

    def __init__(self, path):
        self.root = xml.parse(path).getroot()
        left, top, width, height = self.root.get("viewBox").split()
        size = self.root.get("width"), self.root.get("height")
        assert (left, top, *size) == ("0", "0", f"{width}mm", f"{height}mm"), "it's at full size"
        self.width, self.height = float(width), float(height)
        self.inherit(self.root, {"fill": "#000", "stroke": "none", "font-family": ""}, (0, 0))

    def inherit(self, element, style, origin):
        style = {name: element.get(name, value) for name, value in style.items()}
        move = re.fullmatch(r"translate\((\S+) (\S+)\)", element.get("transform", "translate(0 0)"))
        assert move, "nothing is scaled or turned"
        origin = origin[0] + float(move[1]), origin[1] + float(move[2])
        element.attrib.update(style, origin=origin)
        for child in element:
            self.inherit(child, style, origin)

    def groups(self, *classes):
        return [group for group in self.root.iter(SVG + "g") if group.get("class") in classes]

    def parts(self):
        return [Part(group) for group in self.groups("ring", "tag", "arm")]


class Part:
    def __init__(self, group):
        self.group = group
        self.kind = group.get("class")
        self.origin = group.get("origin")
        assert all(inner.get("origin") == self.origin for inner in group.iter())
        (polygon,) = group.iter(SVG + "polygon")
        points = polygon.get("points").split()
        self.outline = [tuple(map(float, point.split(","))) for point in points]
        self.circles = [
            (position(circle, "cx", "cy"), float(circle.get("r")))
            for circle in group.iter(SVG + "circle")
        ]
        texts = list(group.iter(SVG + "text"))
        numbers = [text for text in texts if text.get("font-size") == "2.4"]
        self.lines = [text for text in texts if text not in numbers]
        self.name = " ".join(text.text for text in self.lines)

        # A number belongs to the hole that's nearest to the middle of its digits.
        holes = [centre for centre, radius in self.circles if radius == 1]
        self.holes = {}
        for text in numbers:
            x, y = position(text)
            self.holes[int(text.text)] = min(holes, key=lambda h: math.dist(h, (x, y - 0.85)))
        assert sorted(self.holes.values()) == sorted(holes), "each hole has one number"

    def shape(self):
        return self.kind, self.outline, self.circles, self.holes, self.name

    def on_page(self, point):
        return self.origin[0] + point[0], self.origin[1] + point[1]

    def bounds(self):
        xs, ys = zip(*map(self.on_page, self.outline))
        return min(xs), min(ys), max(xs), max(ys)

    def area_and_moments(self):
        """Returns the area, and its moments about x = 0 and y = 0."""
        area = moment = y_moment = 0
        for (x0, y0), (x1, y1) in zip(self.outline, self.outline[1:] + self.outline[:1]):
            cross = x0 * y1 - x1 * y0
            area += cross / 2
            moment += cross * (x0 + x1) / 6
            y_moment += cross * (y0 + y1) / 6
        for (x, y), radius in self.circles:
            area -= math.pi * radius**2
            moment -= math.pi * radius**2 * x
            y_moment -= math.pi * radius**2 * y
        return area, moment, y_moment
