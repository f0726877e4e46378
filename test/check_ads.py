"""check_ads.py BRIEF FOLDER REFUSED...

Checks the rules on the saved SVGs themselves, with none of the program's code.
"""
import json
import sys
from pathlib import Path
from xml.etree import ElementTree

sys.dont_write_bytecode = True
from checks.message import check_message
from checks.names import check_names
from checks.ranking import check_ranking
from checks.space import check_sheet, check_space

brief = json.loads(Path(sys.argv[1]).read_text(encoding="utf-8"))
folder = Path(sys.argv[2])
refused = sys.argv[3:]


def elements_of(name, tag):
    return list(ElementTree.parse(folder / f"{name}.svg").iter("{http://www.w3.org/2000/svg}" + tag))


check_sheet(ElementTree.parse(folder / "contact-sheet.svg").getroot())
sheet = " ".join(text.text for text in elements_of("contact-sheet", "text"))
assert sheet.count("REFUSED") == len(refused)
for size in brief["sizes"]:
    heading = f" {size['name']} {size['width']}\u00d7{size['height']}"
    assert heading in sheet, size["name"]
    if size["name"] in refused:
        assert not (folder / f"{size['name']}.svg").exists(), size["name"]
        continue
    print("checking", folder / size["name"])
    texts = elements_of(size["name"], "text")
    listed = sheet.partition(heading)[2].partition("\u00d7")[0]
    check_message(texts, brief, listed)
    svg = ElementTree.parse(folder / f"{size['name']}.svg").getroot()
    if brief.get("kind") == "ranking":
        check_ranking(svg, brief, listed)
    else:
        check_names(svg, brief)
    check_space(svg, size, size.get("min_text", brief["min_text"]))
