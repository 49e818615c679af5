#!/usr/bin/env python3
# Runs the built program on intersections far larger than real ones, at the longest cycle.
import json
import os
import random
import subprocess

CYCLE = 3600


def intersection(seed, stage_count, movement_count, scattered):
    rng = random.Random(seed)
    stages = [
        {"name": f"s{at}", "movements": [], "clearance": rng.randint(0, 4)}
        for at in range(stage_count)
    ]
    movements = []
    for number in range(movement_count):
        movements.append({
            "name": f"m{number}",
            "type": "bus" if number < 2 else "car",
            "count": rng.randint(100, 1000),
            "lane_capacity": 1800,
            "minimum": rng.randint(1, 10),
        })
        home = rng.randrange(stage_count)
        if scattered:
            served = {home} | {at for at in range(stage_count) if rng.random() < 0.3}
        else:
            served = {(home + at) % stage_count for at in range(rng.randint(1, 3))}
        for at in served:
            stages[at]["movements"].append(f"m{number}")

    return {"cycle": CYCLE, "movements": movements, "conflicts": [], "stages": stages}


def check(site):
    printed = subprocess.run(
        [os.environ["PROGRAM"], "-"],
        input=json.dumps(site), stdout=subprocess.PIPE, text=True, timeout=60, check=True,
    ).stdout

    # There's a table of stages for the plan, and one for each bus's extension.
    tables = [block for block in printed.split("\n\n") if block.startswith("Stage")]
    assert len(tables) == 3
    for table in tables:
        rows = table.splitlines()[1:]
        assert len(rows) == len(site["stages"])
        now = 0
        for row, stage in zip(rows, site["stages"]):
            start, green, clearance = map(int, row.split()[1:])
            assert start == now and green >= 1 and clearance == stage["clearance"], row
            now += green + clearance
        assert now == CYCLE


check(intersection(0, stage_count=100, movement_count=300, scattered=False))

# The search for whole seconds used to crawl on this one.
check(intersection(30, stage_count=8, movement_count=24, scattered=True))
