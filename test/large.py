#!/usr/bin/env python3
# Runs the built program on intersections far larger than real ones, at the longest cycle, and on
# sequences of stages that run several times a cycle. Some have intergreens, and some have maximums.
import os
from itertools import product

from support.checks import (
    check_gives_up, check_plan, check_plan_and_any_extensions, check_plan_and_full_extensions,
    check_unreached_maximums,
)
from support.drawing import balanced, intersection, repeating, squares, with_intergreens, with_maximums


def hundred_stages():
    return intersection(0, stage_count=100, movement_count=300, scattered=False)


def twenty_crossings():
    return intersection(1, stage_count=40, movement_count=60, scattered=False, crossing_count=20)


def test_movements_that_are_green_once():
    check_plan_and_full_extensions(hundred_stages(), timeout=60)
    check_plan_and_full_extensions(twenty_crossings(), timeout=60)


def test_movements_that_are_green_several_times():
    site = intersection(2, stage_count=12, movement_count=24, scattered=True, crossing_count=6)
    check_plan_and_full_extensions(site, timeout=60)

    # The search for whole seconds used to crawl on this one.
    site = intersection(30, stage_count=8, movement_count=24, scattered=True)
    check_plan_and_full_extensions(site, timeout=60)


# However its stages overlap, a sequence of this size is timed in a fraction of a second.
def test_sequences_that_repeat():
    for seed in range(200):
        check_plan(repeating(seed), timeout=10)


def test_intergreens_for_every_conflict():
    check_plan_and_full_extensions(with_intergreens(twenty_crossings(), longest=60), timeout=60)


def test_twelve_stages_with_intergreens_take_under_a_second():
    for seed, scattered in product(range(10), [False, True]):
        site = intersection(seed, stage_count=12, movement_count=24, scattered=scattered)
        started = os.times().children_user
        check_plan({**with_intergreens(site, longest=20), "cycle": 240}, timeout=10)
        assert os.times().children_user - started < 1


def test_a_maximum_on_every_stage():
    scattered = intersection(2, stage_count=12, movement_count=24, scattered=True)
    for site in [
        with_maximums(hundred_stages(), 10, 90),
        with_maximums(scattered, 100, 600),
        with_maximums(with_intergreens(twenty_crossings(), longest=60), 60, 150),
    ]:
        check_plan_and_any_extensions(site, timeout=60)


def test_sequences_that_repeat_with_maximums():
    for seed in range(25):
        check_plan_and_any_extensions(with_maximums(repeating(seed), 12, 28), timeout=10)


# Half of these also have a maximum that is reached.
def test_unreached_maximums_change_nothing_and_add_little_time():
    for seed in range(16):
        site = balanced(seed)
        if seed % 2:
            site["stages"][0]["maximum"] = 7
        check_unreached_maximums(site)


def test_a_search_whose_numbers_outgrow_64_bits_is_refused():
    check_gives_up(squares(71, cycle=852))


def test_a_long_search_within_the_limit_is_answered():
    check_plan(squares(23, cycle=304), timeout=120)


if __name__ == "__main__":
    for name, test in list(globals().items()):
        if name.startswith("test_"):
            test()
