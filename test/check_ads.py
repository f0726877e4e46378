"""check_ads.py BRIEF FOLDER REFUSED...

Checks the rules on the saved SVGs themselves, with none of the program's code.
"""
import json
import sys
from pathlib import Path
from xml.etree import ElementTree

brief = json.loads(Path(sys.argv[1]).read_text(encoding="utf-8"))
folder = Path(sys.argv[2])
refused = sys.argv[3:]


def texts_of(name):
    return list(ElementTree.parse(folder / f"{name}.svg").iter("{http://www.w3.org/2000/svg}text"))


def read_number(label):
    digits = label.replace("$", "").replace(",", "").replace("\u2212", "-")
    return float(digits.rstrip("KMBT")) * 1000 ** ("KMBT".find(digits[-1]) + 1)


def check_message(words):
    assert brief["source"] in words, words
    labels = []
    for key in brief["comparison"]:
        series = next(each for each in brief["series"] if each["name"] == key["series"])
        exact = series["values"][brief["categories"].index(key["category"])]
        label = words[:words.index(f" {key['series']}, {key['category']}")].split()[-1]
        assert abs(read_number(label) - exact) <= abs(exact) / 20, (label, exact)
        labels.append(label)
    assert labels[0] != labels[1], labels


def check_place(text, size):
    left, baseline, width, em = (int(text.get(name)) for name in ("x", "y", "textLength", "font-size"))
    right, top, bottom = left + width, baseline - 0.9 * em, baseline + 0.21 * em
    where = (size["name"], text.text)
    assert em >= size.get("min_text", brief["min_text"]), where
    assert 0 <= left and right <= size["width"] and 0 <= top and bottom <= size["height"], where
    for area in size.get("reserved", []):
        assert (right <= area["x"] or area["x"] + area["width"] <= left
                or bottom <= area["y"] or area["y"] + area["height"] <= top), where


sheet = " ".join(text.text for text in texts_of("contact-sheet"))
assert sheet.count("REFUSED") == len(refused)
for size in brief["sizes"]:
    assert f"{size['name']} {size['width']}\u00d7{size['height']}" in sheet, size["name"]
    if size["name"] in refused:
        assert not (folder / f"{size['name']}.svg").exists(), size["name"]
        continue
    texts = texts_of(size["name"])
    check_message(" ".join(text.text for text in texts))
    for text in texts:
        check_place(text, size)
