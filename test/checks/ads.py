"""Runs every check on the files of one run."""
from xml.etree import ElementTree

from .message import check_message
from .names import check_names
from .ranking import check_ranking
from .space import check_sheet, check_space
from .svg import elements


def check_ad(svg, brief, size, listed):
    """`listed` is what the contact sheet says about this ad."""
    check_message(elements(svg, "text"), brief, listed)
    if brief.get("kind") == "ranking":
        check_ranking(svg, brief, listed)
    else:
        check_names(svg, brief)
    check_space(svg, size, size.get("min_text", brief.get("min_text", 10)))


def check_ads(brief, saved, refused):
    """`saved` has the text of each file by its name, and `refused` the names of the sizes that have none."""
    sheet = ElementTree.fromstring(saved["contact-sheet.svg"])
    check_sheet(sheet)
    words = " ".join(text.text for text in elements(sheet, "text"))
    assert words.count("REFUSED") == len(refused)
    for size in brief["sizes"]:
        heading, file = f" {size['name']} {size['width']}\u00d7{size['height']}", f"{size['name']}.svg"
        assert heading in words, size["name"]
        assert (file in saved) == (size["name"] not in refused), size["name"]
        if file in saved:
            listed = words.partition(heading)[2].partition("\u00d7")[0]
            try:
                check_ad(ElementTree.fromstring(saved[file]), brief, size, listed)
            except Exception as error:
                raise AssertionError(f"{file} failed a check") from error
