#!/usr/bin/env python3
# Runs the built program on searches that reach its limit on work, which takes up to a minute each.
#
#     stet build -o tmp/greens && PROGRAM=tmp/greens slow/limit.py
import sys
from pathlib import Path

sys.path.append(str(Path(__file__).parent.parent / "test"))
from support.checks import check_gives_up
from support.drawing import intersection, squares

# These spend it on a few long searches, and the last on very many short ones.
check_gives_up(squares(43, cycle=516))
check_gives_up(squares(31, cycle=400))
check_gives_up(intersection(0, stage_count=40, movement_count=80, scattered=True))
