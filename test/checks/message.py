"""Reads the key comparison and the source note from a saved ad, going by the SVG alone."""
import re
from decimal import ROUND_HALF_UP, Decimal
from fractions import Fraction
from itertools import groupby
from unicodedata import bidirectional, east_asian_width

from .svg import text_box


def joined(lines, may_split_words):
    """A pattern for the text that these lines show. A break is a space, except in Chinese, Japanese or a split word."""
    pattern = re.escape(lines[0].text)
    for above, line in zip(lines, lines[1:]):
        is_wide = all(east_asian_width(c) in "WF" for c in (above.text[-1], line.text[0]))
        is_split = may_split_words and above.text[-1] in "/-" and line.text[0] != "/"
        pattern += (" ?" if is_wide or is_split else " ") + re.escape(line.text)
    return pattern


def says(lines, wording, may_split_words=False):
    return re.fullmatch(joined(lines, may_split_words), re.sub(" +", " ", wording).strip(" ")) is not None


def check_direction(lines, wording):
    """Every line is ordered the way that the first letter of the whole text runs."""
    is_from_right = bidirectional(next(filter(str.isalpha, wording), "a")) in ("R", "AL")
    for line in lines:
        assert (line.get("direction") == "rtl") == is_from_right, f"out of order: {line.text}"


def read_number(lines, brief):
    """The number has to be on one line, with exactly the brief's unit around it."""
    prefix, suffix = brief.get("prefix", "").lstrip(), brief.get("suffix", "")
    letters = [""] if suffix[:1].isalpha() else ["", "K", "M", "B", "T"]
    readings = {
        sign * Fraction(number.replace(",", "")) * 1000**power
        for line in lines
        for number in re.findall(r"\d{1,3}(?:,\d{3})*(?:\.\d+)?", line.text)
        for sign, minus in ((1, ""), (-1, "\u2212"))
        for power, letter in enumerate(letters)
        if says(lines, minus + prefix + number + letter + suffix)
    }
    assert len(readings) == 1, f"not a number: {[line.text for line in lines]}"
    return readings.pop()


def check_in_one_piece(label):
    """A person sees a number's digits and its letter together, and doesn't know where the unit starts."""
    assert not re.search(r"\d[KMBT][\s,.'’]?\d", label), f"split number: {label}"
    scale = r"(?i:(thousand|million|billion|trillion)s?|k|m|mn|bn)"
    assert not re.search(rf"\d[KMBT]\W*[^\w/]{scale}\b", label), f"two scales: {label}"
    if number := re.search(r"\d[KMBT]", label):
        # Digits join the right-to-left text before them, and leave a Latin letter behind.
        strong = [way for way in map(bidirectional, label[:number.start()]) if way in ("L", "R", "AL")]
        assert strong[-1:] in ([], ["L"]), f"split number: {label}"


def key_value(key, brief):
    series = next(each for each in brief["series"] if each["name"] == key["series"])
    return Decimal(str(series["values"][brief["categories"].index(key["category"])]))


def written(value, brief):
    minus = "\u2212" if value < 0 else ""
    return f"{minus}{brief.get('prefix', '').lstrip()}{abs(value):,f}{brief.get('suffix', '')}"


def check_decimals(figures, brief, listed):
    """The figures depend on the brief alone. They get extra places only if different values would look alike."""
    exact = [key_value(key, brief) for key in brief["comparison"]]
    choices = ([value.quantize(Decimal(10) ** -places, ROUND_HALF_UP) for value in exact]
               for places in range(brief["decimals"], 5))
    rounded = next(pair for pair in choices if len(set(pair)) == len(set(exact)))
    for lines, value in zip(figures, rounded):
        assert says(lines, written(value, brief)), f"wrong decimals: {lines[0].text}"

    # The contact sheet may break a line at any space, or inside Japanese.
    losses = [f"Rounded {written(before.normalize(), brief)} to {written(after, brief)}"
              for before, after in zip(exact, rounded) if before != after]
    assert listed.count("Rounded") == len(losses), f"wrong list: {listed}"
    assert "•".join(losses).replace(" ", "") in listed.replace(" ", ""), f"wrong list: {listed}"
    places = -rounded[0].as_tuple().exponent
    assert listed.count("Raised") == (places > brief["decimals"]), f"wrong list: {listed}"
    if places > brief["decimals"]:
        raised = f" Raised decimals from {brief['decimals']} to {places} to tell the key values apart"
        assert listed.split("•")[1].startswith(raised), f"wrong list: {listed}"
    assert listed.count("Shortened") == listed.count("Shortened the axis numbers"), f"wrong list: {listed}"


def check_message(texts, brief, listed=""):
    """`listed` is what the contact sheet says about this ad."""
    # The footer is written first and the key figures last, and neighbors differ in weight or color.
    footer, *runs = [list(run) for _, run in groupby(texts, lambda text: (text.get("font-weight"), text.get("fill")))]
    sources = [footer[at:] for at in range(len(footer)) if says(footer[at:], brief["source"], may_split_words=True)]
    assert sources, "no source"
    check_direction(sources[0], brief["source"])

    for text in texts:
        check_in_one_piece(text.text)

    figures = runs[-4::2]
    for key, value, caption in zip(brief["comparison"], figures, runs[-3::2], strict=True):
        assert says(caption, f"{key['series']}, {key['category']}"), f"wrong caption: {caption[0].text}"
        check_direction(caption, key["series"] + key["category"])
        check_direction(value, "")
        lefts, tops, rights, bottoms = zip(*map(text_box, value))
        start, em = text_box(caption[0]), int(caption[0].get("font-size"))
        assert min(lefts) <= start.left <= max(rights) + em, f"stray caption: {caption[0].text}"
        assert min(tops) <= start.top <= max(bottoms) + em, f"stray caption: {caption[0].text}"

    if brief.get("decimals") is not None:
        return check_decimals(figures, brief, listed)

    exact, shown = [], []
    for key, value in zip(brief["comparison"], figures):
        exact.append(Fraction(key_value(key, brief)))
        shown.append(read_number(value, brief))
        assert abs(shown[-1] - exact[-1]) <= abs(exact[-1]) / 20, f"wrong value: {value[0].text}"

    # So different values have different labels, in the right order.
    gap = exact[0] - exact[1]
    assert abs(shown[0] - shown[1] - gap) <= abs(gap) / 4, f"wrong gap: {shown}"
