# Reviews

## 2027-01-08, at 8385a33

One bug, a hang. No table that the program printed was wrong, but the first question for the owner
is about safety.

### Bug: maximums that the plan never reaches can make drafting hang

The input has nine equally busy cars, and nine stages that run three times in a cycle of 360 s. Every
stage has a maximum of 25 s. This prints it:

```python
import json
sequence = "acdh bdfg bdei bcgi cegh dfhi acef aegi abfh".split() * 3
print(json.dumps({
    "cycle": 360,
    "conflicts": [],
    "movements": [{"name": name, "type": "car", "count": 500, "lane_capacity": 1800}
                  for name in "abcdefghi"],
    "stages": [{"name": f"S{at + 1}", "movements": list(names), "clearance": 3, "maximum": 25}
               for at, names in enumerate(sequence)],
}))
```

- **Right answer:** the plan that it gives in 0.2 s once the maximums are taken out, whose greens
  begin 8, 11, 10, 12. None of them is over 13 s, so by rule 9 in NOTES.md these maximums change
  nothing. README.md says that maximums add little time.
- **What it did:** `tmp/main FILE` used a whole core and printed nothing, until I stopped it after
  9 minutes and 20 seconds.
- **Nearby:** with `--cycle 359` or `361`, or maximums of 20, 30 or 60, it takes about half a second.
  With `--cycle 351`, `369`, `378` or `387`, or maximums of 40, it was still running after 10 s. It's
  rare: each of 26,000 drawn intersections of up to 24 stages took under 6 s.

### For the owner to decide

1. **Should it be safe to run an extension for just one cycle?** Each table is safe while it repeats.
   But a green or an intergreen that runs round the end of the cycle can be cut short if the
   controller changes tables there, and the report doesn't warn of it. If that's how an extension is
   to be used, this breaks "bus priority never shortens a pedestrian minimum".

   ```json
   {"cycle": 90, "conflicts": [["Main", "Walk"]],
    "movements": [{"name": "Bus", "type": "bus", "count": 30, "lane_capacity": 900},
                  {"name": "Main", "type": "car", "count": 900, "lane_capacity": 1800},
                  {"name": "Side", "type": "car", "count": 100, "lane_capacity": 1800},
                  {"name": "Walk", "type": "pedestrian", "length": 26}],
    "stages": [{"name": "A", "movements": ["Bus", "Walk"], "clearance": 5},
               {"name": "B", "movements": ["Main"], "clearance": 5},
               {"name": "C", "movements": ["Side", "Walk"], "clearance": 5}]}
   ```

   Walk starts at 78 in the extension, and ends at 9 in the plain plan. So on going back to the plain
   plan it gets **21 s, and needs 29 s**. For an intergreen, make Walk 12 m long, run the stages
   `Bus | Main | Walk | Side` with clearances of 2 s, and ask for 24 s from Walk to Main. It gets 20 s.
2. **Should a conflict with no time to clear draw a warning?** With clearances given, an intergreen
   from Main to Walk needs none back. So a clearance of 0 after Walk is accepted, and cars start as
   its green ends. With clearances left out, a crossing that's forgotten from both lists is given 0 s
   on either side. Both follow the ticket for intergreens.
3. **Should a long all-red draw a warning?** With `Main | (all red) | Side` in 90 s, clearances of 5,
   0 and 5, and maximums of 30 and 20 on the roads, the all-red lasts 30 s while both roads are at
   150%. NOTES.md intends that, though without the all-red stage the cycle would be refused.
4. **Are minutes acceptable for large inputs?** README.md admits that the search is slow. With 26
   stages and 52 equal cars that are each in half of them, in 182 s, it took 100 to 140 s. With 100
   stages and 300 movements in 3600 s, letting just one movement be green twice took it from 0.5 s to
   20 s or more, and with maximums from 0.3 s to 95 s or more. The machine was busy for these.

### What I tried

- A separate search of every timing, on 20,000 drawn intersections of up to six stages, with
  intergreens, maximums, ties and split greens. It agreed with every stage table, load, gap,
  extension and refusal, including what a refusal of maximums names.
- The 26,000 larger intersections, scattered or repeating, for hangs and panics. None panicked.
- The edges and wrong types of `maximum`, bad values in other fields, extra decimal places, repeated
  and unknown fields, odd names and options, and files that were empty, cut short or doubled.
- The given cases, the examples, and README.md's library program, extended again and again up to a
  maximum.
