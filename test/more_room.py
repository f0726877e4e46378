#!/usr/bin/env -S python3 -B
"""Finds sizes that odd briefs only just fit, and checks that none is refused once it has more room."""
import random

from helpers.briefs import odd_brief
from helpers.program import for_each_seed, run, run_and_check


def is_made(brief, size):
    return not run({**brief, "sizes": [size]}).refused


def part_of(rng, area):
    x, y = rng.randrange(area["width"]) * rng.randrange(2), rng.randrange(area["height"]) * rng.randrange(2)
    return {"x": area["x"] + x, "y": area["y"] + y,
            "width": rng.randint(1, area["width"] - x), "height": rng.randint(1, area["height"] - y)}


def tight_size(rng, brief):
    """A size that's made, with its width or its height cut down until it would be refused, or reach a logo."""
    while True:
        side, other = rng.sample(["width", "height"], 2)
        too_short, enough = rng.randint(1, 60), 600
        size = {"name": "ad", other: rng.randint(20, 200)}
        size["reserved"] = [part_of(rng, {**size, "x": 0, "y": 0, side: too_short}) for _ in range(rng.randrange(3))]
        if is_made(brief, {**size, side: enough}):
            break
    while enough - too_short > 1:
        length = (too_short + enough) // 2
        too_short, enough = (too_short, length) if is_made(brief, {**size, side: length}) else (length, enough)
    return {**size, side: enough}


def with_more_room(rng, size, name):
    """It grows at any of its four edges, and each logo stays, shrinks or goes."""
    left, top, right, bottom = (rng.choice([0, 0, 0, 1, rng.randrange(20), rng.randrange(200)]) for _ in range(4))
    logos = [rng.choice([logo, part_of(rng, logo)]) for logo in size["reserved"] if rng.randrange(5)]
    return {"name": name, "width": left + size["width"] + right, "height": top + size["height"] + bottom,
            "reserved": [{**logo, "x": left + logo["x"], "y": top + logo["y"]} for logo in logos]}


def test_more_room(seed):
    rng, brief = random.Random(seed), odd_brief(seed)
    tight = tight_size(rng, brief)
    larger = [with_more_room(rng, tight, f"size-{index}") for index in range(10)]
    refused = run_and_check({**brief, "sizes": [tight, *larger]}).refused
    assert not refused, f"refused, though less room is enough: {refused}"


if __name__ == "__main__":
    for_each_seed(test_more_room, 30)
