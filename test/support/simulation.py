# Works out what an intersection calls for, and what its lights show second by second.
import math
from collections import namedtuple
from fractions import Fraction
from itertools import groupby, product

# Each has an entry for every stage.
Timing = namedtuple("Timing", ["greens", "clearances"])


# Each is as it's given, or else the longest intergreen from its stage to the next.
def expected_clearances(site):
    seconds = {(each["from"], each["to"]): each["seconds"] for each in site.get("intergreens", [])}
    stages, clearances = site["stages"], []
    for stage, following in zip(stages, stages[1:] + stages[:1]):
        pairs = product(stage["movements"], following["movements"])
        needed = max((seconds.get(pair, 0) for pair in pairs), default=0)
        clearances.append(stage.get("clearance", needed))
    return clearances


def minimum(movement):
    if movement["type"] == "pedestrian":
        return 7 + math.ceil(movement["length"] / Fraction("1.2"))
    return movement["minimum"]


def load(site, movement, green):
    arriving = movement.get("count", 0) * site["cycle"]
    return Fraction(arriving, movement.get("lane_capacity", 1) * green)


def lights(site, timing, name):
    is_in = [name in stage["movements"] for stage in site["stages"]]
    seconds = []
    for at, (green, clearance) in enumerate(zip(timing.greens, timing.clearances)):
        seconds += [is_in[at]] * green
        seconds += [is_in[at] and is_in[(at + 1) % len(is_in)]] * clearance
    return seconds


def shortest_green(seconds):
    red = seconds.index(False) if False in seconds else 0
    from_red = seconds[red:] + seconds[:red]
    return min(len(list(run)) for is_green, run in groupby(from_red) if is_green)


# For each intergreen, the fewest seconds from one light's turning red to the other's turning green.
def gaps(site, timing):
    if "intergreens" not in site:
        return []
    starts, ends = {}, {}
    for name in (movement["name"] for movement in site["movements"]):
        seconds = lights(site, timing, name)
        changes = [at for at in range(len(seconds)) if seconds[at] != seconds[at - 1]]
        starts[name] = [at for at in changes if seconds[at]]
        ends[name] = [at for at in changes if not seconds[at]]
    return [
        min((start - end) % site["cycle"] for end in ends[each["from"]] for start in starts[each["to"]])
        for each in site["intergreens"]
    ]


def keeps_intergreens(site, timing):
    entries = site.get("intergreens", [])
    return all(gap >= entry["seconds"] for entry, gap in zip(entries, gaps(site, timing)))
