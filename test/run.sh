#!/bin/sh
# Runs the built program, $PROGRAM, on the sample brief, and checks the files that it saves.
set -eu
here=$(dirname "$0")

code=0
"$PROGRAM" "$here/../examples/sales.json" ads > printed || code=$?
test "$code" = 1
test "$(tail -n 1 printed)" = '19 sizes made, 1 refused'
python3 "$here/check_ads.py" "$here/../examples/sales.json" ads micro-bar

# A web address takes several lines in the narrow sizes. Its first piece is 112 px wide, so the
# skyscraper, which usually has 108 between its margins, narrows them.
sed 's|Northwind accounts, 2026|www.northwind.example/investors/annual-report-2026|' \
  "$here/../examples/sales.json" > address.json
code=0
"$PROGRAM" address.json cited > printed || code=$?
test "$code" = 1
python3 "$here/check_ads.py" address.json cited micro-bar

# With decimals, every size has the same two figures, though one is rounded and the other gets a zero.
sed 's|"prefix"|"decimals": 2, "prefix"|; s|1284500|74.985|; s|962300|92.4|' \
  "$here/../examples/sales.json" > decimals.json
code=0
"$PROGRAM" decimals.json fixed > printed || code=$?
test "$code" = 1
test "$(grep -cxF '  Rounded $74.985 to $74.99' printed)" = 19
python3 "$here/check_ads.py" decimals.json fixed micro-bar
