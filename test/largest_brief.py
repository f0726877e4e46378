#!/usr/bin/env -S python3 -B
"""Checks the ads for 50,000 categories, with the extremes of values and of sizes."""
from helpers.program import run_and_check

most = 10**14
days = [f"Day {day}" for day in range(50_000)]
done = run_and_check({
    "headline": "A very long run", "source": "Source: a stress test", "min_text": 10,
    "categories": days,
    "series": [{"name": "Gains", "values": [most - day for day in range(len(days))]},
               {"name": "Losses", "values": [-most] * len(days)}],
    "comparison": [{"series": "Gains", "category": day} for day in days[:2]],
    "sizes": [{"name": "wall", "width": 1_000_000, "height": 1_000_000, "min_text": 1},
              {"name": "ribbon", "width": 1_000_000, "height": 50},
              {"name": "box", "width": 300, "height": 250},
              {"name": "speck", "width": 1, "height": 1, "min_text": 1_000_000}],
})
assert done.refused == ["speck"]
