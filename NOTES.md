# Notes

## Open questions
- **How long is a pedestrian minimum?** The spec gives only crossing lengths. We take 7 seconds to
  step off, plus the length at 1.2 m/s, rounded up, and count none of the clearance toward it. Local
  standards differ, so each crossing can set both numbers.
- **How do we know which movements conflict?** The spec's inputs don't say. We ask for a list of
  pairs, and check the stages against it. A pair that's left out is taken to be compatible.
- **Is a clearance per stage, or per pair of movements?** We take one after each stage, as given,
  even if it's 0.

## Rules that must always hold
1. Green and clearance times add up to the cycle, in whole seconds, and no clearance is cut.
2. Conflicting movements are never green together.
3. Every green lasts its minimum, so whoever steps off in time gets across. Bus priority never
   changes that.
4. A plan is refused for lack of time only if the minimums can't fit, and the cycle that it asks for
   is the shortest that works.
5. Spare seconds go to the most overloaded movements.
6. Every movement that loses green to a bus is reported, with what it loses.
