#!/usr/bin/env -S python3 -B
"""Checks the ads for odd briefs that mix scripts and spellings."""
import json

from helpers.briefs import UNITS, odd_brief, odd_ranking
from helpers.program import for_each_seed, run_and_check

RESPELLED = {"Source": "מקור", "West": "מערב", "September": "سبتمبر",
             "Crème": "Cre\u0300me", "売上": "\ufa19\ufa10"}


def test_scripts(seed):
    text = json.dumps((odd_ranking if seed % 2 else odd_brief)(seed), ensure_ascii=False)
    for word, other in RESPELLED.items():
        text = text.replace(word, other)
    run_and_check(json.loads(text))


if __name__ == "__main__":
    for_each_seed(test_scripts, len(UNITS))
