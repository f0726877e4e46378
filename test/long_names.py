#!/usr/bin/env -S python3 -B
"""Checks the ads for long category names, as bars and as lines, in the sample's twenty sizes."""
from helpers.briefs import sample
from helpers.program import run_and_check

for kind in ("bars", "lines"):
    done = run_and_check({
        "headline": "The North West leads every other region", "source": "Source: Sales ledger, 2026",
        "kind": kind, "prefix": "$", "min_text": 10,
        "categories": ["North West", "Scotland", "Yorkshire and the Humber", "West Midlands", "London",
                       "South East", "Northern Ireland"],
        "series": [{"name": "Sales", "values": [2449000, 1900000, 1720000, 1650000, 1551000, 1200000, -240000]}],
        "comparison": [{"series": "Sales", "category": name} for name in ("North West", "London")],
        "sizes": sample()["sizes"],
    })
    assert done.refused == ["micro-bar"]
