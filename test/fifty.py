#!/usr/bin/env python3
"""Runs the built program on rankings of fifty categories, in the sample's twenty sizes."""
import json
import os
import random
import subprocess
import sys
from pathlib import Path

HERE = Path(__file__).parent
sample = json.loads((HERE / "../examples/sales.json").read_text())
rng = random.Random(50)
names = [f"{side} {town}" for side in ("North", "South", "East", "West", "Central")
         for town in "Ayr Bath Hull Leeds London Cardiff Swansea Aberdeen Liverpool Manchester".split()]

for series_count in (1, 6):
    Path("brief.json").write_text(json.dumps({
        **sample, "kind": "ranking", "categories": names,
        "series": [{"name": f"Brand {index}", "values": [rng.randint(-5, 60) * 21_500 for _ in names]}
                   for index in range(series_count)],
        "comparison": [{"series": "Brand 0", "category": name} for name in rng.sample(names, 2)],
    }))

    # This counts the processor's time, since other tests run alongside.
    before = os.times().children_user
    run = subprocess.run([os.environ["PROGRAM"], "brief.json", "ads"], stdout=subprocess.DEVNULL)
    assert os.times().children_user - before < 10
    assert run.returncode == 1
    subprocess.run([sys.executable, HERE / "check_ads.py", "brief.json", "ads", "micro-bar"], check=True)
