# Notes

## Open questions
- **How long is a pedestrian minimum?** The spec gives only crossing lengths. We take 7 seconds to
  step off, plus the length at 1.2 m/s, rounded up, and count none of the clearance toward it. Local
  standards differ, so each crossing can set both numbers.
- **How do we know which movements conflict?** The spec's inputs don't say. We ask for a list of
  pairs, and check the stages against it. A pair that's left out is taken to be compatible.
- **Is a clearance per stage, or per pair of movements?** We take one after each stage, as given,
  even if it's 0.
- **May a bus gain more than was asked?** Rarely it does, where movements are green more than once a
  cycle: the exact amount can be impossible in whole seconds, or cost some movement more. We grant
  the larger amount, and the report says so.
- **Should an intersection's size be limited?** The spec sets no limit, and nor do we. With dozens of
  stages, and movements that are green several times a cycle, a plan can take minutes, and nothing
  is printed meanwhile. We could refuse those instead.

## Rules that must always hold
1. Green and clearance times add up to the cycle, in whole seconds, and no clearance is cut.
2. Conflicting movements are never green together.
3. Every green lasts its minimum, so whoever steps off in time gets across. Bus priority never
   changes that.
4. A plan is refused for lack of time only if the minimums can't fit, and the cycle that it asks for
   is the shortest that works.
5. Spare seconds go to the most overloaded movements.
6. Every movement that loses green to a bus is reported, with what it loses.

## Other rules
- Every stage gets at least 1 second of green. A stage with no movements is all red.
- A movement that's in every stage is never stopped. The cycle still has to cover its minimum.
- The required cycle is given even if it's over an hour, which is the longest that can be set.
- Loads use the green as it's shown, with nothing taken off for starting up or added for amber.
- Without an extension, a bus competes by its load, as a car does.
- A crossing has no load. It gets more than its minimum only where that costs no vehicle anything,
  and an extension may take that surplus back.
- Between equal loads, the shorter green gets the second, and then the movement that's listed first.
- Seconds whose place makes no difference to any movement go to even out the stages.
- An extension retimes the cycle, so the bus's green may start earlier as well as end later. If
  there's room for only part of it, that part is granted, and the report says so.
- Where an extension's seconds could go in more than one stage at the same cost, they go where
  they also help the most loaded movements.
- Where no movement would notice, an extension shortens a stage no more than it has to, and what
  it adds goes to even out the stages.
- Movements that run together pay the same seconds, so payments can add up to more than the bus gains.
- An unknown field in the file is refused, so that a misspelled setting can't fall back on a default.
