#!/usr/bin/env -S python3 -B
"""Checks the ads for the sample brief, as it is, with a web address and with decimals."""
from helpers.briefs import sample
from helpers.program import run_and_check

done = run_and_check(sample())
assert done.refused == ["micro-bar"] and done.printed[-1] == "19 sizes made, 1 refused"

# A web address takes several lines in the narrow sizes. Its first piece is 112 px wide, so the
# skyscraper, which usually has 108 between its margins, narrows them.
done = run_and_check({**sample(), "source": "Source: www.northwind.example/investors/annual-report-2026"})
assert done.refused == ["micro-bar"]

# With decimals, every size has the same two figures, though one is rounded and the other gets a zero.
brief = {**sample(), "decimals": 2}
online, stores, _ = brief["series"]
online["values"][-1], stores["values"][-1] = 74.985, 92.4
done = run_and_check(brief)
assert done.refused == ["micro-bar"] and done.printed.count("  Rounded $74.985 to $74.99") == 19
