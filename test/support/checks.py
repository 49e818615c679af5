# Runs the built program on one intersection, and checks what it prints against the simulation.
import json
import math
import os
import re
import subprocess
from itertools import permutations

from .drawing import BUSES
from .simulation import (
    Timing, expected_clearances, gaps, keeps_intergreens, lights, load, minimum, shortest_green,
)


def run(site, timeout):
    return subprocess.run(
        [os.environ["PROGRAM"], "-"],
        input=json.dumps(site), capture_output=True, text=True, timeout=timeout,
    )


# Returns the report, and the seconds of processor time that it took.
def timed_report(site, timeout):
    started = os.times().children_user
    outcome = run(site, timeout)
    assert outcome.returncode == 0, outcome
    return outcome.stdout, os.times().children_user - started


def rows_of(table):
    return [re.split("  +", line) for line in table.splitlines()[1:]]


def timing_of(table):
    rows = rows_of(table)
    return Timing([int(row[2]) for row in rows], [int(row[3]) for row in rows])


# Runs a table of stages as a controller would, and returns each movement's seconds of green.
def check_table(site, table):
    rows, timing = rows_of(table), timing_of(table)
    assert len(rows) == len(site["stages"])
    assert timing.clearances == expected_clearances(site)
    now = 0
    for row, stage in zip(rows, site["stages"]):
        start, green, clearance = map(int, row[1:4])
        assert start == now and green >= 1, row
        assert green <= stage.get("maximum", math.inf), row
        assert row[4:] == (["at maximum"] if green == stage.get("maximum") else []), row
        now += green + clearance
    assert now == site["cycle"]
    assert keeps_intergreens(site, timing)

    greens = {}
    for movement in site["movements"]:
        seconds = lights(site, timing, movement["name"])
        assert shortest_green(seconds) >= minimum(movement), movement
        greens[movement["name"]] = {second for second, is_green in enumerate(seconds) if is_green}
    for one, other in site["conflicts"]:
        assert greens[one].isdisjoint(greens[other]), (one, other)
    return {name: len(seconds) for name, seconds in greens.items()}


# There are too many timings to try, so this tries moving one second from any stage to any other.
def check_sharing(site, timing, totals):
    movements = {movement["name"]: movement for movement in site["movements"]}
    loads = {name: load(site, movement, totals[name]) for name, movement in movements.items()}
    served = [set(stage["movements"]) for stage in site["stages"]]
    greens = timing.greens
    for giver, taker in permutations(range(len(greens)), 2):
        payers, gainers = served[giver] - served[taker], served[taker] - served[giver]
        if greens[giver] == 1 or greens[taker] == site["stages"][taker].get("maximum") or not gainers:
            continue
        worst = max(loads[name] for name in gainers)
        if any(load(site, movements[name], max(totals[name] - 1, 1)) >= worst for name in payers):
            continue

        moved = Timing(list(greens), timing.clearances)
        moved.greens[giver] -= 1
        moved.greens[taker] += 1
        assert any(
            shortest_green(lights(site, moved, name)) < minimum(movements[name])
            for name in served[giver]
        ) or not keeps_intergreens(site, moved), f"stage {giver} should give stage {taker} a second"


# Checks that the plan is safe, fair and truly reported. Returns each movement's seconds of green, and
# the parts of the report that are about extensions.
def check_plan(site, timeout):
    printed, _ = timed_report(site, timeout)
    _, stage_table, movement_table, *extensions = printed.split("\n\n")
    before = check_table(site, stage_table)
    assert {row[0]: int(row[3]) for row in rows_of(movement_table)} == before
    if "intergreens" in site:
        gets = [int(row[3]) for row in rows_of(extensions.pop(0))]
        assert gets == gaps(site, timing_of(stage_table))
    check_sharing(site, timing_of(stage_table), before)
    return before, extensions


# Each bus has to get all that was asked, by a safe table, with every gain and payment reported.
def check_plan_and_full_extensions(site, timeout):
    before, extensions = check_plan(site, timeout)

    # Each of the two buses has a heading, a table of changes and a table of stages.
    assert len(extensions) == 6
    for bus, (heading, changes, table) in zip(BUSES, [extensions[:3], extensions[3:]]):
        after = check_table(site, table)
        assert heading == f"Extending {bus} by 10 s" and after[bus] == before[bus] + 10
        assert sorted((row[0], row[2]) for row in rows_of(changes)) == sorted(
            (name, f"{before[name]} -> {after[name]}")
            for name in before
            if after[name] != before[name]
        )


# Where a bus may find too little room, this only asks that any table that it gets is safe.
def check_plan_and_any_extensions(site, timeout):
    _, extensions = check_plan(site, timeout)
    for table in extensions:
        if table.startswith("Stage"):
            check_table(site, table)


# Gives each stage that has no maximum one that it doesn't reach.
def check_unreached_maximums(site):
    printed, seconds = timed_report(site, timeout=30)
    longest = max(timing_of(printed.split("\n\n")[1]).greens)
    for maximum in [longest + 2, 2 * longest]:
        stages = [{"maximum": maximum, **stage} for stage in site["stages"]]
        limited, limited_seconds = timed_report({**site, "stages": stages}, timeout=30)
        assert limited == printed
        assert limited_seconds < 2 * seconds + 0.5, (seconds, limited_seconds)


def check_gives_up(site):
    outcome = run(site, timeout=120)
    refusal = "greens: the search for the fairest timing is too large: use fewer stages\n"
    assert (outcome.returncode, outcome.stdout, outcome.stderr) == (3, "", refusal), outcome
