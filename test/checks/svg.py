"""What the checks share to read an SVG. Like them, it uses none of the program's code."""
from collections import namedtuple

# The colors of the background, the small text, the zero line and the other grid lines.
PAPER, MUTED, AXIS, GRID = "#ffffff", "#5c6472", "#969da8", "#e4e7ec"

Box = namedtuple("Box", "left top right bottom")


def kind(element):
    return element.tag.removeprefix("{http://www.w3.org/2000/svg}")


def elements(svg, wanted):
    """All the elements of one kind, even those inside the contact sheet's previews."""
    return [element for element in svg.iter() if kind(element) == wanted]


def lengths(element, names):
    return [int(element.get(name)) for name in names.split()]


def overlap(a, b):
    return a.left < b.right and b.left < a.right and a.top < b.bottom and b.top < a.bottom


def rect_box(rect):
    x, y, width, height = lengths(rect, "x y width height")
    return Box(x, y, x + width, y + height)


def text_box(text):
    left, baseline, width, em = lengths(text, "x y textLength font-size")
    return Box(left, baseline - 0.9 * em, left + width, baseline + 0.21 * em)


def box_around(points, radius):
    xs, ys = zip(*points)
    return Box(min(xs) - radius, min(ys) - radius, max(xs) + radius, max(ys) + radius)
