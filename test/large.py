#!/usr/bin/env python3
# Runs the built program on intersections far larger than real ones, at the longest cycle, and on
# sequences of stages that run several times a cycle. Some have a full table of intergreens, and
# some have maximums.
import json
import math
import os
import random
import re
import subprocess
from fractions import Fraction
from itertools import combinations, groupby, permutations, product

CYCLE = 3600


def intersection(seed, stage_count, movement_count, scattered, crossing_count=0):
    rng = random.Random(seed)
    stages = [
        {"name": f"s{at}", "movements": [], "clearance": rng.randint(0, 4)}
        for at in range(stage_count)
    ]
    movements = []
    for number in range(movement_count):
        movements.append({
            "name": f"m{number}",
            "type": "bus" if number < 2 else "car",
            "count": rng.randint(100, 1000),
            "lane_capacity": 1800,
            "minimum": rng.randint(1, 10),
        })
        home = rng.randrange(stage_count)
        if scattered:
            served = {home} | {at for at in range(stage_count) if rng.random() < 0.3}
        else:
            served = {(home + at) % stage_count for at in range(rng.randint(1, 3))}
        for at in served:
            stages[at]["movements"].append(f"m{number}")

    for number in range(crossing_count):
        movements.append({"name": f"p{number}", "type": "pedestrian", "length": rng.randint(5, 30)})
        rng.choice(stages)["movements"].append(f"p{number}")

    together = {pair for stage in stages for pair in combinations(stage["movements"], 2)}
    names = [movement["name"] for movement in movements]
    conflicts = [pair for pair in combinations(names, 2) if pair not in together]
    return {"cycle": CYCLE, "movements": movements, "conflicts": conflicts, "stages": stages}


# Each stage comes up several times, so there are very many timings that give the same totals.
def repeating(seed):
    rng = random.Random(seed)
    sequence = [[] for _ in range(rng.randint(4, 7))]
    movements = []
    for number in range(rng.randint(8, 14)):
        movements.append({
            "name": f"m{number}",
            "type": "bus" if number < 2 else "car",
            "count": rng.choice([400, 500, 500, 500]),
            "lane_capacity": 1800,
            "minimum": 7,
        })
        for served in rng.sample(sequence, rng.choice([2, 2, 2, 3])):
            served.append(f"m{number}")

    stages = [
        {"name": f"s{at}", "movements": served, "clearance": 3}
        for at, served in enumerate(sequence * rng.randint(3, 4))
    ]
    cycle = 10 * len(stages) + rng.randint(0, 150)
    return {"cycle": cycle, "movements": movements, "conflicts": [], "stages": stages}


# Equally busy cars, any two of which share about as many stages as any other two. Fractions of a
# second often fit these where whole seconds don't, and each round multiplies the ways in which they do.
def balanced(seed):
    rng = random.Random(seed)
    size, offsets = rng.choice([(9, [0, 1, 3, 4]), (11, [1, 3, 4, 5, 9]), (13, [0, 1, 3, 9])])
    sequence = shifted(size, offsets)
    rng.shuffle(sequence)
    sequence *= rng.randint(2, 4)
    return equal_cars(sequence, cycle=rng.randint(12 * len(sequence), 16 * len(sequence)))


# A car runs in a stage if the difference of their numbers is a square. These are the hardest to share.
def squares(size, cycle):
    return equal_cars(shifted(size, {at * at % size for at in range(1, size)}), cycle)


def shifted(size, offsets):
    return [[(at - offset) % size for offset in offsets] for at in range(size)]


# `sequence` has the numbers of each stage's cars.
def equal_cars(sequence, cycle):
    movements = [
        {"name": f"m{car}", "type": "car", "count": 500, "lane_capacity": 1800, "minimum": 7}
        for car in sorted(set().union(*sequence))
    ]
    stages = [
        {"name": f"s{at}", "movements": [f"m{car}" for car in cars], "clearance": 3}
        for at, cars in enumerate(sequence)
    ]
    return {"cycle": cycle, "movements": movements, "conflicts": [], "stages": stages}


# Gives every conflict an intergreen each way, and leaves the clearances to be worked out. Those that
# have a stage in between are up to `longest`, so that many of them need green reserved.
def with_table(site, cycle, longest):
    rng = random.Random(0)
    served = [stage["movements"] for stage in site["stages"]]
    across = [set(product(one, other)) for one, other in zip(served, served[1:] + served[:1])]
    adjacent = set().union(*across)
    table = {
        pair: rng.randint(0, 4 if pair in adjacent else longest)
        for one, other in site["conflicts"]
        for pair in [(one, other), (other, one)]
    }
    intergreens = [{"from": one, "to": other, "seconds": table[one, other]} for one, other in table]
    stages = [
        {**stage, "clearance": max((table.get(pair, 0) for pair in pairs), default=0)}
        for stage, pairs in zip(site["stages"], across)
    ]
    return {**site, "cycle": cycle, "stages": stages, "intergreens": intergreens}


def with_maximums(site, shortest, longest):
    rng = random.Random(0)
    stages = [{**stage, "maximum": rng.randint(shortest, longest)} for stage in site["stages"]]
    return {**site, "stages": stages}


# With a table, the clearances are what we expect the program to work out, so it isn't told them.
def input_for(site):
    if "intergreens" not in site:
        return json.dumps(site)
    stages = [{key: stage[key] for key in stage if key != "clearance"} for stage in site["stages"]]
    return json.dumps({**site, "stages": stages})


def minimum(movement):
    if movement["type"] == "pedestrian":
        return 7 + math.ceil(movement["length"] / Fraction("1.2"))
    return movement["minimum"]


def load(site, movement, green):
    arriving = movement.get("count", 0) * site["cycle"]
    return Fraction(arriving, movement.get("lane_capacity", 1) * green)


def rows_of(table):
    return [re.split("  +", line) for line in table.splitlines()[1:]]


def lights(site, timing, name):
    is_in = [name in stage["movements"] for stage in site["stages"]]
    seconds = []
    for at, stage in enumerate(site["stages"]):
        seconds += [is_in[at]] * timing[at]
        seconds += [is_in[at] and is_in[(at + 1) % len(is_in)]] * stage["clearance"]
    return seconds


def shortest_green(seconds):
    red = seconds.index(False) if False in seconds else 0
    from_red = seconds[red:] + seconds[:red]
    return min(len(list(run)) for is_green, run in groupby(from_red) if is_green)


# For each intergreen, the fewest seconds from one light's turning red to the other's turning green.
def gaps(site, timing):
    if "intergreens" not in site:
        return []
    starts, ends = {}, {}
    for name in (movement["name"] for movement in site["movements"]):
        seconds = lights(site, timing, name)
        changes = [at for at in range(len(seconds)) if seconds[at] != seconds[at - 1]]
        starts[name] = [at for at in changes if seconds[at]]
        ends[name] = [at for at in changes if not seconds[at]]
    return [
        min((start - end) % site["cycle"] for end in ends[each["from"]] for start in starts[each["to"]])
        for each in site["intergreens"]
    ]


def keeps_intergreens(site, timing):
    entries = site.get("intergreens", [])
    return all(gap >= entry["seconds"] for entry, gap in zip(entries, gaps(site, timing)))


# Runs a table of stages as a controller would, and returns each movement's seconds of green.
def run_table(site, table):
    rows = rows_of(table)
    assert len(rows) == len(site["stages"])
    now = 0
    for row, stage in zip(rows, site["stages"]):
        start, green, clearance = map(int, row[1:4])
        assert start == now and green >= 1 and clearance == stage["clearance"], row
        assert green <= stage.get("maximum", math.inf), row
        assert row[4:] == (["at maximum"] if green == stage.get("maximum") else []), row
        now += green + clearance
    assert now == site["cycle"]
    assert keeps_intergreens(site, timing_of(table))

    greens = {}
    for movement in site["movements"]:
        seconds = lights(site, timing_of(table), movement["name"])
        assert shortest_green(seconds) >= minimum(movement), movement
        greens[movement["name"]] = {second for second, is_green in enumerate(seconds) if is_green}
    for one, other in site["conflicts"]:
        assert greens[one].isdisjoint(greens[other]), (one, other)
    return {name: len(seconds) for name, seconds in greens.items()}


def timing_of(table):
    return [int(row[2]) for row in rows_of(table)]


# There are too many timings to try, so this tries moving one second from any stage to any other.
def check_sharing(site, timing, totals):
    movements = {movement["name"]: movement for movement in site["movements"]}
    loads = {name: load(site, movement, totals[name]) for name, movement in movements.items()}
    served = [set(stage["movements"]) for stage in site["stages"]]
    for giver, taker in permutations(range(len(timing)), 2):
        payers, gainers = served[giver] - served[taker], served[taker] - served[giver]
        if timing[giver] == 1 or timing[taker] == site["stages"][taker].get("maximum") or not gainers:
            continue
        worst = max(loads[name] for name in gainers)
        if any(load(site, movements[name], max(totals[name] - 1, 1)) >= worst for name in payers):
            continue

        moved = list(timing)
        moved[giver] -= 1
        moved[taker] += 1
        assert any(
            shortest_green(lights(site, moved, name)) < minimum(movements[name])
            for name in served[giver]
        ) or not keeps_intergreens(site, moved), f"stage {giver} should give stage {taker} a second"


def run(site, timeout):
    return subprocess.run(
        [os.environ["PROGRAM"], "-"],
        input=input_for(site), capture_output=True, text=True, timeout=timeout,
    )


# Returns the report, and the seconds of processor time that it took.
def timed_report(site, timeout):
    started = os.times().children_user
    outcome = run(site, timeout)
    assert outcome.returncode == 0, outcome
    return outcome.stdout, os.times().children_user - started


# Returns each movement's seconds of green, and the parts of the report that are about extensions.
def check_draft(site, timeout):
    printed, _ = timed_report(site, timeout)
    _, stage_table, movement_table, *extensions = printed.split("\n\n")
    before = run_table(site, stage_table)
    assert {row[0]: int(row[3]) for row in rows_of(movement_table)} == before
    if "intergreens" in site:
        gets = [int(row[3]) for row in rows_of(extensions.pop(0))]
        assert gets == gaps(site, timing_of(stage_table))
    check_sharing(site, timing_of(stage_table), before)
    return before, extensions


def check(site):
    before, extensions = check_draft(site, timeout=60)

    # Each of the two buses has a heading, a table of changes and a table of stages.
    assert len(extensions) == 6
    for bus, (heading, changes, table) in [("m0", extensions[:3]), ("m1", extensions[3:])]:
        after = run_table(site, table)
        assert heading == f"Extending {bus} by 10 s" and after[bus] == before[bus] + 10
        assert sorted((row[0], row[2]) for row in rows_of(changes)) == sorted(
            (name, f"{before[name]} -> {after[name]}")
            for name in before
            if after[name] != before[name]
        )


# A bus may find no room here, so this only runs the tables of the extensions that it gets.
def check_with_maximums(site, timeout):
    _, extensions = check_draft(site, timeout)
    for table in extensions:
        if table.startswith("Stage"):
            run_table(site, table)


# Gives each stage that has no maximum one that it doesn't reach.
def check_unreached_maximums(site):
    printed, seconds = timed_report(site, timeout=30)
    longest = max(timing_of(printed.split("\n\n")[1]))
    for maximum in [longest + 2, 2 * longest]:
        stages = [{"maximum": maximum, **stage} for stage in site["stages"]]
        limited, limited_seconds = timed_report({**site, "stages": stages}, timeout=30)
        assert limited == printed
        assert limited_seconds < 2 * seconds + 0.5, (seconds, limited_seconds)


def check_gives_up(site):
    outcome = run(site, timeout=120)
    refusal = "greens: the search for the fairest timing is too large: use fewer stages\n"
    assert (outcome.returncode, outcome.stdout, outcome.stderr) == (3, "", refusal), outcome


if __name__ == "__main__":
    check(intersection(0, stage_count=100, movement_count=300, scattered=False))
    check(intersection(1, stage_count=40, movement_count=60, scattered=False, crossing_count=20))
    check(intersection(2, stage_count=12, movement_count=24, scattered=True, crossing_count=6))

    # The search for whole seconds used to crawl on this one.
    check(intersection(30, stage_count=8, movement_count=24, scattered=True))

    # However its stages overlap, a sequence of this size is timed in a fraction of a second.
    for seed in range(200):
        check_draft(repeating(seed), timeout=10)

    check(with_table(intersection(1, 40, 60, scattered=False, crossing_count=20), CYCLE, longest=60))

    # Twelve stages and 24 movements with a full table, in a cycle of 240 s, take under a second.
    for seed, scattered in product(range(10), [False, True]):
        site = with_table(intersection(seed, 12, 24, scattered), cycle=240, longest=20)
        started = os.times().children_user
        check_draft(site, timeout=10)
        assert os.times().children_user - started < 1

    check_with_maximums(with_maximums(intersection(0, 100, 300, scattered=False), 10, 90), timeout=60)
    check_with_maximums(with_maximums(intersection(2, 12, 24, scattered=True), 100, 600), timeout=60)

    site = with_table(intersection(1, 40, 60, scattered=False, crossing_count=20), CYCLE, longest=60)
    check_with_maximums(with_maximums(site, 60, 150), timeout=60)

    for seed in range(25):
        check_with_maximums(with_maximums(repeating(seed), 12, 28), timeout=10)

    # Maximums that aren't reached add little time, even beside one that is.
    for seed in range(16):
        site = balanced(seed)
        if seed % 2:
            site["stages"][0]["maximum"] = 7
        check_unreached_maximums(site)

    # The search's numbers outgrow 64 bits on this one.
    check_gives_up(squares(71, cycle=852))

    # This one takes a long search, but is within the limit on work.
    check_draft(squares(23, cycle=304), timeout=120)
