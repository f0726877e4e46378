#!/bin/sh
# Runs the built program on long category names, as bars and as lines, in the sample's twenty sizes.
set -eu
here=$(dirname "$0")

for kind in bars lines; do
  python3 - "$here/../examples/sales.json" "$kind" > regions.json <<'BRIEF'
import json
import sys

print(json.dumps({
    "headline": "The North West leads every other region", "source": "Source: Sales ledger, 2026",
    "kind": sys.argv[2], "prefix": "$", "min_text": 10,
    "categories": ["North West", "Scotland", "Yorkshire and the Humber", "West Midlands", "London",
                   "South East", "Northern Ireland"],
    "series": [{"name": "Sales", "values": [2449000, 1900000, 1720000, 1650000, 1551000, 1200000, -240000]}],
    "comparison": [{"series": "Sales", "category": name} for name in ("North West", "London")],
    "sizes": json.load(open(sys.argv[1]))["sizes"],
}))
BRIEF

  code=0
  "$PROGRAM" regions.json "$kind" > printed || code=$?
  test "$code" = 1
  python3 "$here/check_ads.py" regions.json "$kind" micro-bar
done
