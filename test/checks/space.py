"""Checks where everything in a saved ad is, going by the SVG alone."""
from itertools import combinations

from .svg import PAPER, box_around, kind, lengths, overlap, rect_box, text_box

# Any other element or attribute, such as a transform, could put ink where this doesn't look.
ATTRIBUTES = {
    "svg": "width height viewBox font-family style text-rendering stroke-linecap stroke-linejoin",
    "title": "",
    "rect": "x y width height fill",
    "circle": "cx cy r fill",
    "polyline": "points fill stroke stroke-width stroke-dasharray",
    "text": "x y font-size font-weight fill textLength lengthAdjust",
}

# With just these, a text that's ordered from the right still has its left end at x.
FROM_RIGHT = {"direction": "rtl", "unicode-bidi": "embed", "text-anchor": "end"}


def is_inside(box, width, height):
    return 0 <= box.left <= box.right <= width and 0 <= box.top <= box.bottom <= height


def boxes(element):
    """Boxes that hold all of an element's ink."""
    if kind(element) == "text":
        return [text_box(element)]
    if kind(element) == "rect":
        return [rect_box(element)]
    if kind(element) == "circle":
        return [box_around([lengths(element, "cx cy")], int(element.get("r")))]
    assert element.get("fill") == "none", "unknown ink: a filled line"
    points = [[int(number) for number in point.split(",")] for point in element.get("points").split()]
    return [box_around(ends, int(element.get("stroke-width")) / 2) for ends in zip(points, points[1:])]


def check_texts_apart(texts):
    for (a, a_box), (b, b_box) in combinations([(text, text_box(text)) for text in texts], 2):
        assert not overlap(a_box, b_box), f"text on text: {a.text} and {b.text}"


def check_space(svg, size, min_text):
    for element in svg.iter():
        assert kind(element) in ATTRIBUTES, f"unknown ink: {element.tag}"
        known = set(ATTRIBUTES[kind(element)].split())
        if kind(element) == "text" and FROM_RIGHT.items() <= element.attrib.items():
            known |= FROM_RIGHT.keys()
        assert set(element.attrib) == known, f"unknown ink: {element.attrib}"
    # A mitered corner would reach further than half the line's width.
    assert svg.get("stroke-linecap") == svg.get("stroke-linejoin") == "round", "unknown ink: sharp corners"

    width, height = size["width"], size["height"]
    _title, paper, *drawn = svg
    assert lengths(svg, "width height") == [width, height], "wrong size: the picture"
    assert svg.get("viewBox") == f"0 0 {width} {height}", "wrong size: the view"
    assert rect_box(paper) == (0, 0, width, height) and paper.get("fill") == PAPER, "wrong size: the paper"

    reserved = [rect_box(area) for area in size.get("reserved", [])]
    for element in drawn:
        for box in boxes(element):
            assert is_inside(box, width, height), f"outside the ad: {kind(element)} at {box}"
            assert not any(overlap(box, area) for area in reserved), f"in a reserved area: {kind(element)} at {box}"

    texts = [element for element in drawn if kind(element) == "text"]
    for text in texts:
        assert int(text.get("font-size")) >= min_text, f"too small: {text.text}"
    check_texts_apart(texts)


def check_sheet(svg):
    """A sacrifice isn't listed if it's off the sheet, or under other text or a preview."""
    width, height = lengths(svg, "width height")
    texts = [element for element in svg if kind(element) == "text"]
    previews = [rect_box(element) for element in svg if kind(element) == "svg"]
    check_texts_apart(texts)
    for text in texts:
        box = text_box(text)
        assert is_inside(box, width, height), f"outside the sheet: {text.text}"
        assert not any(overlap(box, preview) for preview in previews), f"on a preview: {text.text}"
