#!/usr/bin/env python3
"""Runs the built program on odd briefs of every kind that have decimals, and checks the files that it saves."""
import sys
from concurrent.futures import ThreadPoolExecutor
from functools import partial

sys.dont_write_bytecode = True
from odd_briefs import UNITS, check, odd_brief, odd_ranking


def odd_decimals(seed):
    return {**(odd_ranking if seed % 3 == 0 else odd_brief)(seed), "decimals": seed % 5}


with ThreadPoolExecutor(4) as pool:
    list(pool.map(partial(check, odd_decimals), range(3 * len(UNITS))))
