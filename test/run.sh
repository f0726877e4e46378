#!/bin/sh
# Runs the built program, $PROGRAM, on the sample brief, and checks the files that it saves.
set -eu
here=$(dirname "$0")

code=0
"$PROGRAM" "$here/../examples/sales.json" ads > printed || code=$?
test "$code" = 1
test "$(tail -n 1 printed)" = '19 sizes made, 1 refused'
python3 "$here/check_ads.py" "$here/../examples/sales.json" ads micro-bar
