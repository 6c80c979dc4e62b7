"""Makes tags for labels, and checks where their ink falls. The caller measures the ink."""
from drawings import Page, is_inside, run


def tags_for(labels, sheet_weight, text_size):
    # Each label is given with a child and without, since that changes its tag's height. They're
    # nested, because one very long arm would be slow to design.
    outline = "".join(f"{' ' * depth}{label}\n" * 2 for depth, label in enumerate(labels + ["I"]))
    run(outline, "--sheet-weight", sheet_weight, "--text-size", text_size)
    tags = [part for part in Page("out/parts.svg").parts() if part.kind == "tag"]
    assert len(tags) == 2 * len(labels) + 2
    return tags


def is_convex(outline):
    """Whether every corner turns clockwise."""
    corners = zip(outline, outline[1:] + outline[:1], outline[2:] + outline[:2])
    return all((c - a) * (f - d) > (d - b) * (e - c) for (a, b), (c, d), (e, f) in corners)


def check_ink(tag, boxes):
    """`boxes` has the left, top, right and bottom of the ink of each of the tag's lines."""
    assert is_convex(tag.outline), "a box is on the tag if its corners are"
    above = 0
    for line, (left, top, right, bottom) in zip(tag.lines, boxes, strict=True):
        what = f"{ascii(line.text)} at {line.get('font-size')} mm"
        corners = [(x, y) for x in (left, right) for y in (top, bottom)]
        assert all(is_inside(tag.outline, x, y) for x, y in corners), f"{what} is on its tag"
        for _, y in tag.holes.values():
            assert y + 1 < top or bottom < y - 1, f"{what} is clear of the holes"
        assert above < top, f"{what} is clear of the line above"
        above = bottom
