#!/usr/bin/env -S python3 -B
"""Plants faults in a saved ad, to show that the checks notice each, and allow a near miss."""
from xml.etree import ElementTree

from checks.message import check_message
from checks.space import check_space
from checks.svg import elements
from helpers.briefs import sample
from helpers.program import run

# The logo leaves everything below y = 300 empty.
SIZE = {"name": "ad", "width": 600, "height": 400, "reserved": [{"x": 30, "y": 310, "width": 540, "height": 60}]}
brief = {**sample(), "sizes": [SIZE]}
SAVED = run(brief).saved["ad.svg"]


def fault_in(svg, check=lambda root: check_space(root, SIZE, min_text=10)):
    try:
        check(ElementTree.fromstring(svg))
    except AssertionError as error:
        return str(error).split(":")[0]
    return None


def fault_with(*elements):
    return fault_in(SAVED.replace("</svg>", "".join(elements) + "</svg>"))


# Each of these has ink from x to x + 10, level with the logo.
def bar(x):
    return f'<rect x="{x}" y="330" width="10" height="20" fill="red"/>'


def dot(x):
    return f'<circle cx="{x + 5}" cy="340" r="5" fill="red"/>'


def line(x):
    return (f'<polyline points="{x + 2},330 {x + 8},340 {x + 2},350" fill="none" stroke="red"'
            ' stroke-width="4" stroke-dasharray="none"/>')


def text(x, y=340, em=10):
    return (f'<text x="{x}" y="{y}" font-size="{em}" font-weight="400" fill="red" textLength="10"'
            ' lengthAdjust="spacingAndGlyphs">W</text>')


for shape in (bar, dot, line, text):
    assert [fault_with(shape(x)) for x in (0, 20, 570, 590)] == [None] * 4, shape
    assert [fault_with(shape(x)) for x in (-1, 591)] == ["outside the ad"] * 2, shape
    assert [fault_with(shape(x)) for x in (21, 569)] == ["in a reserved area"] * 2, shape

# This line crosses the logo, with no point inside it.
assert fault_with(line(0).replace("8,340", "590,340")) == "in a reserved area"
assert fault_with(text(0), text(10), text(0, y=352)) is None
assert fault_with(text(0), text(9)) == fault_with(text(0), text(0, y=351)) == "text on text"
assert fault_with(text(0, em=9)) == "too small"
assert fault_with('<path d="M0 0H9"/>') == "unknown ink"
assert fault_with(bar(0).replace("/>", ' transform="scale(9)"/>')) == "unknown ink"
assert fault_with(text(0).replace(">W", ' direction="rtl">W')) == "unknown ink"
assert fault_in(SAVED.replace('linejoin="round"', 'linejoin="miter"')) == "unknown ink"
assert fault_in(SAVED.replace('viewBox="0 0 600 400"', 'viewBox="0 0 1200 800"')) == "wrong size"


def message_fault(right, wrong):
    assert right in SAVED, right
    return fault_in(SAVED.replace(right, wrong),
                    lambda root: check_message(elements(root, "text"), brief))


assert message_fault("$1,284,500", "$1.3M") is None
assert message_fault("$1,284,500", "$1.3K") == message_fault("$1,284,500", "\u2212$1.3M") == "wrong value"
assert message_fault("$1,284,500", "1.3M") == message_fault("$1,284,500", "$1,284, 500") == "not a number"
assert message_fault("Online, Dec", "Online, Nov") == "wrong caption"
assert message_fault("Northwind accounts", "North windaccounts") == "no source"
assert message_fault(">Source:", ' direction="rtl">Source:') == "out of order"
assert message_fault("$1,200,000", "$1.2K,000") == message_fault("$1,200,000", "ر.س 1.2M") == "split number"
assert message_fault("$1,200,000", "$1.2K million") == "two scales"
assert message_fault("$1,200,000", "1.2K €m") == "two scales"
