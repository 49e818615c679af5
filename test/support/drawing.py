# Draws large intersections, in the form that the program reads.
import random
from itertools import combinations, product

LONGEST_CYCLE = 3600
BUSES = ["m0", "m1"]


def vehicle(name, count, minimum=7, buses=()):
    kind = "bus" if name in buses else "car"
    return {"name": name, "type": kind, "count": count, "lane_capacity": 1800, "minimum": minimum}


# Each vehicle is in up to three consecutive stages, or else is scattered over about a third of them.
# Any two movements that share no stage conflict.
def intersection(seed, stage_count, movement_count, scattered, crossing_count=0):
    rng = random.Random(seed)
    stages = [
        {"name": f"s{at}", "movements": [], "clearance": rng.randint(0, 4)}
        for at in range(stage_count)
    ]
    movements = []
    for number in range(movement_count):
        count, minimum = rng.randint(100, 1000), rng.randint(1, 10)
        movements.append(vehicle(f"m{number}", count, minimum, BUSES))
        home = rng.randrange(stage_count)
        if scattered:
            served = {home} | {at for at in range(stage_count) if rng.random() < 0.3}
        else:
            served = {(home + at) % stage_count for at in range(rng.randint(1, 3))}
        for at in served:
            stages[at]["movements"].append(f"m{number}")

    for number in range(crossing_count):
        movements.append({"name": f"p{number}", "type": "pedestrian", "length": rng.randint(5, 30)})
        rng.choice(stages)["movements"].append(f"p{number}")

    together = {pair for stage in stages for pair in combinations(stage["movements"], 2)}
    names = [movement["name"] for movement in movements]
    conflicts = [pair for pair in combinations(names, 2) if pair not in together]
    return {"cycle": LONGEST_CYCLE, "movements": movements, "conflicts": conflicts, "stages": stages}


# Each stage comes up several times, so there are very many timings that give the same totals.
def repeating(seed):
    rng = random.Random(seed)
    sequence = [[] for _ in range(rng.randint(4, 7))]
    movements = []
    for number in range(rng.randint(8, 14)):
        movements.append(vehicle(f"m{number}", rng.choice([400, 500, 500, 500]), buses=BUSES))
        for served in rng.sample(sequence, rng.choice([2, 2, 2, 3])):
            served.append(f"m{number}")

    stages = [
        {"name": f"s{at}", "movements": served, "clearance": 3}
        for at, served in enumerate(sequence * rng.randint(3, 4))
    ]
    cycle = 10 * len(stages) + rng.randint(0, 150)
    return {"cycle": cycle, "movements": movements, "conflicts": [], "stages": stages}


# Equally busy cars, any two of which share about as many stages as any other two. Fractions of a
# second often fit these where whole seconds don't, and each round multiplies the ways in which they do.
def balanced(seed):
    rng = random.Random(seed)
    size, offsets = rng.choice([(9, [0, 1, 3, 4]), (11, [1, 3, 4, 5, 9]), (13, [0, 1, 3, 9])])
    sequence = shifted(size, offsets)
    rng.shuffle(sequence)
    sequence *= rng.randint(2, 4)
    return equal_cars(sequence, cycle=rng.randint(12 * len(sequence), 16 * len(sequence)))


# A car runs in a stage if the difference of their numbers is a square. These are the hardest to share.
def squares(size, cycle):
    return equal_cars(shifted(size, {at * at % size for at in range(1, size)}), cycle)


def shifted(size, offsets):
    return [[(at - offset) % size for offset in offsets] for at in range(size)]


# `sequence` has the numbers of each stage's cars.
def equal_cars(sequence, cycle):
    movements = [vehicle(f"m{car}", 500) for car in sorted(set().union(*sequence))]
    stages = [
        {"name": f"s{at}", "movements": [f"m{car}" for car in cars], "clearance": 3}
        for at, cars in enumerate(sequence)
    ]
    return {"cycle": cycle, "movements": movements, "conflicts": [], "stages": stages}


# Gives every conflict an intergreen each way, and leaves the clearances to be worked out. Those that
# have a stage in between are up to `longest`, so that many of them need green reserved.
def with_intergreens(site, longest):
    rng = random.Random(0)
    served = [stage["movements"] for stage in site["stages"]]
    adjacent = set().union(*map(product, served, served[1:] + served[:1]))
    intergreens = [
        {"from": pair[0], "to": pair[1], "seconds": rng.randint(0, 4 if pair in adjacent else longest)}
        for one, other in site["conflicts"]
        for pair in [(one, other), (other, one)]
    ]
    stages = [{key: stage[key] for key in stage if key != "clearance"} for stage in site["stages"]]
    return {**site, "stages": stages, "intergreens": intergreens}


def with_maximums(site, shortest, longest):
    rng = random.Random(0)
    stages = [{**stage, "maximum": rng.randint(shortest, longest)} for stage in site["stages"]]
    return {**site, "stages": stages}
