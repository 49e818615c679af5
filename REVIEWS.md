# Reviews

## 2027-01-08, at 8385a33

One bug, a hang. No table that the program printed was wrong, but the first question for the owner
is about safety.

### Bug: maximums that the plan never reaches can make drafting hang

The input has nine equally busy cars, and nine stages that run three times in a cycle of 360 s. Every
stage has a maximum of 25 s. This prints it:

```python
import json
sequence = "acdh bdfg bdei bcgi cegh dfhi acef aegi abfh".split() * 3
print(json.dumps({
    "cycle": 360,
    "conflicts": [],
    "movements": [{"name": name, "type": "car", "count": 500, "lane_capacity": 1800}
                  for name in "abcdefghi"],
    "stages": [{"name": f"S{at + 1}", "movements": list(names), "clearance": 3, "maximum": 25}
               for at, names in enumerate(sequence)],
}))
```

- **Right answer:** the plan that it gives in 0.2 s once the maximums are taken out, whose greens
  begin 8, 11, 10, 12. None of them is over 13 s, so by rule 9 in NOTES.md these maximums change
  nothing. README.md says that maximums add little time.
- **What it did:** `tmp/main FILE` used a whole core and printed nothing, until I stopped it after
  9 minutes and 20 seconds.
- **Nearby:** with `--cycle 359` or `361`, or maximums of 20, 30 or 60, it takes about half a second.
  With `--cycle 351`, `369`, `378` or `387`, or maximums of 40, it was still running after 10 s. It's
  rare: each of 26,000 drawn intersections of up to 24 stages took under 6 s.

### For the owner to decide

1. **Should it be safe to run an extension for just one cycle?** Each table is safe while it repeats.
   But a green or an intergreen that runs round the end of the cycle can be cut short if the
   controller changes tables there, and the report doesn't warn of it. If that's how an extension is
   to be used, this breaks "bus priority never shortens a pedestrian minimum".

   ```json
   {"cycle": 90, "conflicts": [["Main", "Walk"]],
    "movements": [{"name": "Bus", "type": "bus", "count": 30, "lane_capacity": 900},
                  {"name": "Main", "type": "car", "count": 900, "lane_capacity": 1800},
                  {"name": "Side", "type": "car", "count": 100, "lane_capacity": 1800},
                  {"name": "Walk", "type": "pedestrian", "length": 26}],
    "stages": [{"name": "A", "movements": ["Bus", "Walk"], "clearance": 5},
               {"name": "B", "movements": ["Main"], "clearance": 5},
               {"name": "C", "movements": ["Side", "Walk"], "clearance": 5}]}
   ```

   Walk starts at 78 in the extension, and ends at 9 in the plain plan. So on going back to the plain
   plan it gets **21 s, and needs 29 s**. For an intergreen, make Walk 12 m long, run the stages
   `Bus | Main | Walk | Side` with clearances of 2 s, and ask for 24 s from Walk to Main. It gets 20 s.
2. **Should a conflict with no time to clear draw a warning?** With clearances given, an intergreen
   from Main to Walk needs none back. So a clearance of 0 after Walk is accepted, and cars start as
   its green ends. With clearances left out, a crossing that's forgotten from both lists is given 0 s
   on either side. Both follow the ticket for intergreens.
3. **Should a long all-red draw a warning?** With `Main | (all red) | Side` in 90 s, clearances of 5,
   0 and 5, and maximums of 30 and 20 on the roads, the all-red lasts 30 s while both roads are at
   150%. NOTES.md intends that, though without the all-red stage the cycle would be refused.
4. **Are minutes acceptable for large inputs?** README.md admits that the search is slow. With 26
   stages and 52 equal cars that are each in half of them, in 182 s, it took 100 to 140 s. With 100
   stages and 300 movements in 3600 s, letting just one movement be green twice took it from 0.5 s to
   20 s or more, and with maximums from 0.3 s to 95 s or more. The machine was busy for these.

### What I tried

- A separate search of every timing, on 20,000 drawn intersections of up to six stages, with
  intergreens, maximums, ties and split greens. It agreed with every stage table, load, gap,
  extension and refusal, including what a refusal of maximums names.
- The 26,000 larger intersections, scattered or repeating, for hangs and panics. None panicked.
- The edges and wrong types of `maximum`, bad values in other fields, extra decimal places, repeated
  and unknown fields, odd names and options, and files that were empty, cut short or doubled.
- The given cases, the examples, and README.md's library program, extended again and again up to a
  maximum.

## 2027-01-08, a second review, at c626a04

One more bug, a panic, seen only with 40 stages or more. No table that I checked was wrong. The code
hasn't changed since the review above, so its bug and its questions still stand.

### Bug: a large intersection that has a plan makes drafting panic

The input has 43 stages and 43 equally busy cars, in a cycle of 516 s. Each car is in 21 stages, and
each stage has 21 cars. There are no maximums, intergreens or buses. This prints it:

```python
import json
size, cycle = 43, 516
offsets = {at * at % size for at in range(1, size)}
print(json.dumps({
    "cycle": cycle,
    "conflicts": [],
    "movements": [{"name": f"m{car}", "type": "car", "count": 500, "lane_capacity": 1800}
                  for car in range(size)],
    "stages": [{"name": f"s{at}", "clearance": 3,
                "movements": [f"m{car}" for car in range(size) if (at - car) % size in offsets]}
               for at in range(size)],
}))
```

- **Right answer:** 9 s of green for every stage, which gives every car 219 s and a load of 66%. The
  cars' greens add up to the same in any timing, so one can only have more if another has less. The
  program does give 9 s each for the same pattern with 11, 19 or 23 stages, at 12 s of cycle a stage.
- **What it did:** after about a second, `tmp/main FILE` printed no plan, and exited with 101:

      stopped: Convert at src/signals/inequalities.stet:124
      The value doesn't fit the type it's converted to.

- **Nearby:** `--cycle 430` and `431` give plans, and `451` and `564` panic. Of 43 drawn intersections
  of 36 to 56 stages, with each car in half of them, 13 panicked in this way, the smallest with 40
  stages. I stopped the other 30 after 15 s.
- **How much it matters:** that's far more stages than an ordinary intersection has. I count it
  because the ticket for intergreens settled that there is no limit on size, and README.md says that
  finishing without a panic is tested on up to 100 stages.

### For the owner to decide

This adds to question 4 above. **The search can run for many minutes with no maximums, at a size that
README.md's table puts under a minute.** With `size, cycle = 23, 304` in the script, it had printed
nothing when I stopped it after 9 minutes and 30 seconds. A cycle of 276 took 13 s, and 299 took 60 s.
So curing the hang with maximums may not cure this. Should there be a limit on size or time after all?

### What I tried

- Sizes between the last review's small and large ones. A separate exact solver agreed on 41,000 drawn
  intersections of 7 to 14 stages, in cycles of 84 to 308 s, with each movement green once. It
  compared every table of stages, extensions included, and whether the plan was refused. They had
  intergreens, maximums, ties, counts of 0, and counts and capacities at their limits.
- One change at a time, on 22,000 more in which movements may be green twice. Starting from another
  stage changed no movement's green or payment. Maximums set to just what the tables use changed no
  table. The cycle that a refusal named was always accepted.
- For hangs at ordinary sizes, 23,000 repeating sequences with three buses, and 19,000 symmetric
  intersections of up to 12 stages. The first took at most 3 s each, and the second under 1 s.
- Files reached by a link, a broken link or a named pipe, slow and closed input, a full disk, and the
  report piped back in. A byte order mark, UTF-16, huge exponents, a conflict with three names, and
  names with control characters. Each was read properly or refused with exit code 2.
- In the library, extending two buses in turn, and changing the intersection after drafting its plan.
