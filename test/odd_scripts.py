#!/usr/bin/env python3
"""Runs the built program on odd briefs that mix scripts and spellings, and checks the files that it saves."""
import json
import sys
from concurrent.futures import ThreadPoolExecutor
from functools import partial

sys.dont_write_bytecode = True
from odd_briefs import UNITS, check, odd_brief, odd_ranking

RESPELLED = {"Source": "מקור", "West": "מערב", "September": "سبتمبر",
             "Crème": "Cre\u0300me", "売上": "\ufa19\ufa10"}


def odd_scripts(seed):
    text = json.dumps((odd_ranking if seed % 2 else odd_brief)(seed), ensure_ascii=False)
    for word, other in RESPELLED.items():
        text = text.replace(word, other)
    return json.loads(text)


with ThreadPoolExecutor(4) as pool:
    list(pool.map(partial(check, odd_scripts), range(len(UNITS))))
