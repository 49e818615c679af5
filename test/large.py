#!/usr/bin/env python3
# Runs the built program on intersections far larger than real ones, at the longest cycle, and on
# sequences of stages that run several times a cycle. Some have a full table of intergreens, and
# some have maximums.
import os
from itertools import product

from support.checks import check, check_draft, check_gives_up, check_unreached_maximums, check_with_maximums
from support.drawing import balanced, intersection, repeating, squares, with_intergreens, with_maximums

if __name__ == "__main__":
    check(intersection(0, stage_count=100, movement_count=300, scattered=False))
    check(intersection(1, stage_count=40, movement_count=60, scattered=False, crossing_count=20))
    check(intersection(2, stage_count=12, movement_count=24, scattered=True, crossing_count=6))

    # The search for whole seconds used to crawl on this one.
    check(intersection(30, stage_count=8, movement_count=24, scattered=True))

    # However its stages overlap, a sequence of this size is timed in a fraction of a second.
    for seed in range(200):
        check_draft(repeating(seed), timeout=10)

    check(with_intergreens(intersection(1, 40, 60, scattered=False, crossing_count=20), longest=60))

    # Twelve stages and 24 movements with a full table, in a cycle of 240 s, take under a second.
    for seed, scattered in product(range(10), [False, True]):
        site = {**with_intergreens(intersection(seed, 12, 24, scattered), longest=20), "cycle": 240}
        started = os.times().children_user
        check_draft(site, timeout=10)
        assert os.times().children_user - started < 1

    check_with_maximums(with_maximums(intersection(0, 100, 300, scattered=False), 10, 90), timeout=60)
    check_with_maximums(with_maximums(intersection(2, 12, 24, scattered=True), 100, 600), timeout=60)

    site = with_intergreens(intersection(1, 40, 60, scattered=False, crossing_count=20), longest=60)
    check_with_maximums(with_maximums(site, 60, 150), timeout=60)

    for seed in range(25):
        check_with_maximums(with_maximums(repeating(seed), 12, 28), timeout=10)

    # Maximums that aren't reached add little time, even beside one that is.
    for seed in range(16):
        site = balanced(seed)
        if seed % 2:
            site["stages"][0]["maximum"] = 7
        check_unreached_maximums(site)

    # The search's numbers outgrow 64 bits on this one.
    check_gives_up(squares(71, cycle=852))

    # This one takes a long search, but is within the limit on work.
    check_draft(squares(23, cycle=304), timeout=120)
