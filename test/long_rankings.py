#!/usr/bin/env -S python3 -B
"""Checks the ads and the time for rankings of fifty categories, in the sample's twenty sizes."""
import os
import random

from helpers.briefs import sample
from helpers.program import run_and_check

rng = random.Random(50)
names = [f"{side} {town}" for side in ("North", "South", "East", "West", "Central")
         for town in "Ayr Bath Hull Leeds London Cardiff Swansea Aberdeen Liverpool Manchester".split()]

for series_count in (1, 6):
    brief = {
        **sample(), "kind": "ranking", "categories": names,
        "series": [{"name": f"Brand {index}", "values": [rng.randint(-5, 60) * 21_500 for _ in names]}
                   for index in range(series_count)],
        "comparison": [{"series": "Brand 0", "category": name} for name in rng.sample(names, 2)],
    }

    # This counts the program's time on the processor, since other tests run alongside.
    before = os.times().children_user
    assert run_and_check(brief).refused == ["micro-bar"]
    assert os.times().children_user - before < 10
