"""Briefs for the scripts to share: the sample, and random ones with odd units, values, wording and sizes."""
import json
import random
from pathlib import Path

PROJECT = Path(__file__).resolve().parents[2]

UNITS = [("", ""), ("$", ""), ("€", ""), ("", "%"), ("USD ", ""), ("Rs.", ""), ("£", "M"), ("", " kg"),
         ("about $", " per store"), ("", "万円以上"), ("", "µg"), ("US  $", "  a  year"),
         ("Q1 ", ""), ("", "\u202f€"), ("ر.س ", ""), ("ש״ח ", ""), ("", " ر.س"), ("$", "/100g"),
         ("$", " million"), ("", "\u00a0Bn €"), ("", " €m"), ("$", " (millions)")]
WORDS = ["I", "of", "West", "A&B", "<2026>", "Crème", "September", "Northamptonshire"]
SMALL_PRINT = [*WORDS, "https://a.example/annual-report/2026/", "year-on-year", "pre-", "/", "-5%", "売上/前年-比"]


def sample():
    """It has twenty sizes, and the last, micro-bar, is too small for its message."""
    return json.loads((PROJECT / "examples/sales.json").read_text(encoding="utf-8"))


def odd_size(rng, name):
    width, height = rng.randint(1, rng.choice([200, 700, 3000])), rng.randint(1, rng.choice([100, 400, 3000]))
    reserved = []
    for _ in range(rng.randrange(4)):
        x, y = rng.randrange(width), rng.randrange(height)
        reserved.append({"x": x, "y": y, "width": rng.randint(1, width - x), "height": rng.randint(1, height - y)})
    return {"name": name, "width": width, "height": height, "min_text": rng.randint(1, 20), "reserved": reserved}


def odd_brief(seed):
    rng = random.Random(seed)

    def wording(words=(*WORDS, "売上高、前年比", "two  spaces")):
        return " ".join(rng.choices(words, k=rng.randint(1, 3)))

    def small_print():
        return wording(SMALL_PRINT) if rng.randrange(2) else wording()

    # These are in ten-thousandths. Some are all alike, some very close, and some on both sides of zero.
    low, high = rng.choice([(0, 0), (-3, 3), (0, 10**6), (10**10 - 9, 10**10 + 9), (-10**11, 0), (-10**14, 10**14)])
    categories = [f"{wording(WORDS)} #{index}" for index in range(rng.choice([1, 2, 5, 12, 60]))]
    series = [{"name": f"{wording()} {index}", "values": [rng.randint(low, high) / 10**4 for _ in categories]}
              for index in range(rng.randint(1 if len(categories) > 1 else 2, 4))]
    keys = [{"series": each["name"], "category": category} for each in series for category in categories]
    prefix, suffix = UNITS[seed % len(UNITS)]
    return {
        "headline": f"{wording()} {wording()}", "short_headline": wording(),
        "source": f"Source: {small_print()}", "notes": [small_print() for _ in range(rng.randrange(3))],
        "kind": rng.choice(["lines", "bars"]),
        "prefix": prefix, "suffix": suffix, "categories": categories, "series": series,
        "comparison": rng.sample(keys, 2), "min_text": 10,
        "sizes": [odd_size(rng, f"size-{index}") for index in range(20)],
    }


def odd_ranking(seed):
    return {**odd_brief(seed), "kind": "ranking", "best": "lowest" if seed % 3 == 0 else "highest"}
