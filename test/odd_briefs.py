#!/usr/bin/env -S python3 -B
"""Checks the ads for odd units, values, wording and sizes, as lines or bars and as a ranking."""
from helpers.briefs import UNITS, odd_brief, odd_ranking
from helpers.program import for_each_seed, run_and_check


def test_lines_or_bars(seed):
    run_and_check(odd_brief(seed))


def test_ranking(seed):
    run_and_check(odd_ranking(seed))


if __name__ == "__main__":
    for_each_seed(test_lines_or_bars, 4 * len(UNITS))
    for_each_seed(test_ranking, 4 * len(UNITS))
