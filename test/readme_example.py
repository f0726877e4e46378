#!/usr/bin/env -S python3 -B
"""Checks that the brief in README.md prints and saves just what's shown there."""
import json
import re

from helpers.briefs import PROJECT
from helpers.program import run_and_check

readme = (PROJECT / "README.md").read_text(encoding="utf-8")
blocks = dict(re.findall(r"^```(\w+)\n(.*?)^```", readme, re.MULTILINE | re.DOTALL))
done = run_and_check(json.loads(blocks["json"]))
assert done.printed == blocks["text"].splitlines()
assert done.saved.keys() == {"box.svg", "banner.svg", "contact-sheet.svg"}
