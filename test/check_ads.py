"""check_ads.py BRIEF FOLDER REFUSED...

Checks the rules on the saved SVGs themselves, with none of the program's code.
"""
import json
import sys
from pathlib import Path
from xml.etree import ElementTree

sys.dont_write_bytecode = True
from check_message import check_message
from check_ranking import check_ranking
from check_space import check_sheet, check_space

brief = json.loads(Path(sys.argv[1]).read_text(encoding="utf-8"))
folder = Path(sys.argv[2])
refused = sys.argv[3:]

PAPER, MUTED, AXIS, GRID = "#ffffff", "#5c6472", "#969da8", "#e4e7ec"


def elements_of(name, tag):
    return list(ElementTree.parse(folder / f"{name}.svg").iter("{http://www.w3.org/2000/svg}" + tag))


def middle(element):
    return int(element.get("x")) + int(element.get("width") or element.get("textLength")) / 2


def category_middles(name):
    count = len(brief["categories"])
    if brief.get("kind") == "bars":
        # The legend's squares come before the bars.
        rects = [rect for rect in elements_of(name, "rect") if rect.get("fill") not in (PAPER, MUTED, AXIS, GRID)]
        bars = rects[-count * len(brief["series"]):]
        return [(middle(first) + middle(last)) / 2 for first, last in zip(bars, bars[-count:])]
    if count == 1:
        return [int(elements_of(name, "circle")[0].get("cx"))]
    line = next(each for each in elements_of(name, "polyline") if each.get("stroke-dasharray") == "none")
    return [int(point.split(",")[0]) for point in line.get("points").split()]


def check_names(name, texts):
    if not any(rect.get("fill") == GRID for rect in elements_of(name, "rect")):
        return  # It has no axes.
    places = dict(zip(brief["categories"], category_middles(name)))
    muted = [text for text in texts if text.get("fill") == MUTED]
    named = []
    for lines in [*zip(muted), *zip(muted, muted[1:])]:
        category = " ".join(line.text for line in lines)
        if category in places:
            assert all(abs(middle(line) - places[category]) <= 1 for line in lines), (name, category)
            named.append(places[category])
    marks = [middle(rect) for rect in elements_of(name, "rect") if rect.get("fill") == MUTED]
    assert len(named) >= min(2, len(places)), name
    assert len(marks) == (len(named) if len(named) < len(places) else 0), name
    assert all(abs(mark - place) <= 1 for mark, place in zip(marks, sorted(named))), name


check_sheet(ElementTree.parse(folder / "contact-sheet.svg").getroot())
sheet = " ".join(text.text for text in elements_of("contact-sheet", "text"))
assert sheet.count("REFUSED") == len(refused)
for size in brief["sizes"]:
    heading = f" {size['name']} {size['width']}\u00d7{size['height']}"
    assert heading in sheet, size["name"]
    if size["name"] in refused:
        assert not (folder / f"{size['name']}.svg").exists(), size["name"]
        continue
    print("checking", folder / size["name"])
    texts = elements_of(size["name"], "text")
    listed = sheet.partition(heading)[2].partition("\u00d7")[0]
    check_message(texts, brief, listed)
    svg = ElementTree.parse(folder / f"{size['name']}.svg").getroot()
    if brief.get("kind") == "ranking":
        check_ranking(svg, brief, listed)
    else:
        check_names(size["name"], texts)
    check_space(svg, size, size.get("min_text", brief["min_text"]))
