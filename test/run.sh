#!/bin/sh
# Runs the built program, $PROGRAM, on the sample brief, and checks the files that it saves.
set -eu
here=$(dirname "$0")

code=0
"$PROGRAM" "$here/../examples/sales.json" ads > printed || code=$?
test "$code" = 1
test "$(tail -n 1 printed)" = '19 sizes made, 1 refused'
python3 "$here/check_ads.py" "$here/../examples/sales.json" ads micro-bar

# A web address takes several lines in the narrow sizes. Its first piece is 112 px wide, and the
# skyscraper has 108 between its margins.
sed 's|Northwind accounts, 2026|www.northwind.example/investors/annual-report-2026|' \
  "$here/../examples/sales.json" > address.json
code=0
"$PROGRAM" address.json cited > printed || code=$?
test "$code" = 1
python3 "$here/check_ads.py" address.json cited skyscraper micro-bar
