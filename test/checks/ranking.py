"""Reads a ranking from a saved ad, going by the SVG and the contact sheet alone."""
from itertools import dropwhile

from .message import check_direction, says
from .svg import AXIS, GRID, MUTED, box_around, kind, overlap, rect_box, text_box


def standings(brief):
    """Each category's place and name, the best first."""
    series = next(each for each in brief["series"] if each["name"] == brief["comparison"][0]["series"])
    rows = sorted(zip(series["values"], brief["categories"]), key=lambda row: row[0],
                  reverse=brief.get("best") != "lowest")
    values = [value for value, _ in rows]
    return [(values.index(value) + 1, name) for value, name in rows]


def enclosing(parts):
    return box_around([corner for box in parts for corner in (box[:2], box[2:])], 0)


def find_name(texts, name):
    found = [lines for lines in [*zip(texts), *zip(texts, texts[1:])] if says(lines, name)]
    assert len(found) == 1 and " " in found[0][0].text, f"no name: {name}"
    check_direction(found[0], name)
    return enclosing(map(text_box, found[0]))


def check_places(names, groups, bars):
    """The names all stand below their groups of bars, or all at the left, or all above."""
    pairs, neighbors = list(zip(names, groups)), list(zip(groups, groups[1:]))
    is_upright = len({bar.right - bar.left for bar in bars}) == 1 and all(a.right <= b.left for a, b in neighbors)
    is_sideways = len({bar.bottom - bar.top for bar in bars}) == 1 and all(a.bottom <= b.top for a, b in neighbors)
    are_below = all(abs(name.left + name.right - own.left - own.right) <= 2 and name.top >= own.bottom
                    for name, own in pairs)
    are_left = all(abs(name.top + name.bottom - own.top - own.bottom) <= 2 and name.right <= enclosing(bars).left
                   for name, own in pairs)
    are_above = all(0 <= own.top - name.bottom < 3 + (name.bottom - name.top) / 4 for name, own in pairs) and all(
        own.top - name.bottom < name.top - before.bottom for name, (before, own) in zip(names[1:], neighbors))
    assert (is_upright and are_below) or (is_sideways and (are_left or are_above)), f"misplaced: {pairs}"

    pitches = [b.left - a.left if is_upright and are_below else b.top - a.top for a, b in neighbors]
    assert not pitches or max(pitches) - min(pitches) <= 1, "a gap between bars"


def check_ranking(svg, brief, listed):
    """`listed` is what the contact sheet says about this ad."""
    # The legend's squares come before the rules, and the bars after them, a series at a time.
    rects = dropwhile(lambda rect: rect.get("fill") != AXIS, (each for each in svg if kind(each) == "rect"))
    bars = [rect_box(rect) for rect in rects if rect.get("fill") != AXIS]
    assert bool(bars) == any(kind(each) == "polyline" for each in svg), "no pointers"

    ranking = standings(brief)
    keys = {key["category"] for key in brief["comparison"]}
    count = len(bars) // (len(brief["series"]) - listed.count("Dropped the series")) if bars else len(keys)
    dropped = [name for _, name in ranking if name not in keys][count - len(keys):]
    line = f"Dropped {len(dropped)} of {len(ranking)} categories: " + ", ".join(f"“{name}”" for name in dropped)
    assert line in listed if dropped else "categor" not in listed, f"wrong list: {listed}"
    assert ("Dropped the axes" in listed) == (not bars), f"wrong list: {listed}"
    if not bars:
        return

    has_grid = any(each.get("fill") == GRID for each in svg)
    assert ("Dropped the value axis" in listed) == (not has_grid), f"wrong list: {listed}"

    texts = [each for each in svg if kind(each) == "text"]
    muted = [text for text in texts if text.get("fill") == MUTED]
    names = [find_name(muted, f"{place}. {name}") for place, name in ranking if name not in dropped]
    assert len(names) == count, "a key value's category was dropped"
    check_places(names, [enclosing(bars[band::count]) for band in range(count)], bars)
    assert not any(overlap(bar, box) for box in map(text_box, texts) for bar in bars), "a bar crosses text"
