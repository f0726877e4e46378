#!/usr/bin/env -S python3 -B
"""Checks the ads for odd briefs of every kind that have decimals."""
from helpers.briefs import UNITS, odd_brief, odd_ranking
from helpers.program import for_each_seed, run_and_check


def test_decimals(seed):
    run_and_check({**(odd_ranking if seed % 3 == 0 else odd_brief)(seed), "decimals": seed % 5})


if __name__ == "__main__":
    for_each_seed(test_decimals, 3 * len(UNITS))
