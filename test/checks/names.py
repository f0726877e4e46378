"""Checks that the names of lines or bars stand under their data, going by the SVG alone."""
from .svg import AXIS, GRID, MUTED, PAPER, elements


def middle(element):
    return int(element.get("x")) + int(element.get("width") or element.get("textLength")) / 2


def category_middles(svg, brief):
    count = len(brief["categories"])
    if brief.get("kind") == "bars":
        # The legend's squares come before the bars.
        rects = [rect for rect in elements(svg, "rect") if rect.get("fill") not in (PAPER, MUTED, AXIS, GRID)]
        bars = rects[-count * len(brief["series"]):]
        return [(middle(first) + middle(last)) / 2 for first, last in zip(bars, bars[-count:])]
    if count == 1:
        return [int(elements(svg, "circle")[0].get("cx"))]
    line = next(each for each in elements(svg, "polyline") if each.get("stroke-dasharray") == "none")
    return [int(point.split(",")[0]) for point in line.get("points").split()]


def check_names(svg, brief):
    if not any(rect.get("fill") == GRID for rect in elements(svg, "rect")):
        return  # It has no axes.
    places = dict(zip(brief["categories"], category_middles(svg, brief)))
    muted = [text for text in elements(svg, "text") if text.get("fill") == MUTED]
    named = []
    for lines in [*zip(muted), *zip(muted, muted[1:])]:
        category = " ".join(line.text for line in lines)
        if category in places:
            assert all(abs(middle(line) - places[category]) <= 1 for line in lines), f"misplaced: {category}"
            named.append(places[category])
    marks = [middle(rect) for rect in elements(svg, "rect") if rect.get("fill") == MUTED]
    assert len(named) >= min(2, len(places)), "too few names"
    assert len(marks) == (len(named) if len(named) < len(places) else 0), "wrong number of marks"
    assert all(abs(mark - place) <= 1 for mark, place in zip(marks, sorted(named))), "a misplaced mark"
