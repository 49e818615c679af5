# Notes

## Rules that must always hold
1. Greens and clearances add up to the cycle, in whole seconds. A clearance that's given stays as
   given, and one that's left out is just what its stage needs.
2. Conflicting movements are never green together. A pair conflicts just when it's in `conflicts`, or
   has an intergreen in either direction, even one of 0 s.
3. Every green lasts its minimum, so whoever steps off in time gets across.
4. No movement turns green until every intergreen to it has run out, counting round the end of the
   cycle too.
5. No stage gets more green than its maximum, and a maximum that the timings would stay within anyway
   changes none of them.
6. Bus priority breaks none of the rules above, even as the controller changes to an extension or back.
7. Every movement that loses green to a bus is reported, with what it loses.
8. Spare seconds go to the most overloaded movements, among the timings that keep the minimums,
   intergreens and maximums.
9. A plan is refused for lack of time only if no timing keeps all three, and the cycle that it asks
   for is the shortest that does.
10. Every run ends in the exact answer or a refusal that says why, and never in a crash or a guess.
    The same input always ends in the same way, and one whose movements are each green once a cycle
    is never given up on.

## Other rules

### Input and refusals
- An unknown field in the file is refused, so that a misspelled setting can't fall back on a default.
- A `clearance`, `maximum` or `intergreens` of `null` is refused, and isn't taken as left out.
- An intergreen of 0 s counts as giving that direction.
- A clearance that's too short is refused with the longest intergreen across it, and of equals, the
  one that's listed first.
- Maximums that are too short are refused with the minimum or intergreen that lacks the most seconds.
  That comes after any other mistake, and before any complaint about the cycle.
- A refusal for lack of time speaks of "the minimums", which include the green that's reserved for
  intergreens.

### Sharing
- The clearance after a crossing's green doesn't count toward its minimum.
- A movement that's in every stage is never stopped. The cycle still has to cover its minimum.
- Loads use the green as it's shown, with nothing taken off for starting up or added for amber.
- Without an extension, a bus competes by its load, as a car does.
- A crossing has no load. It gets more than its minimum only where that costs no vehicle anything,
  and an extension may take that surplus back.
- Between equal loads, the shorter green gets the second, and then the movement that's listed first.
- Seconds whose place makes no difference to any movement go to even out the stages. An extension
  first shortens each stage no more than it has to.
- A stage with no movements is all red. If it has room, it takes the seconds that maximums keep from
  every movement.

### Extensions
- An extension retimes the cycle, so the bus's green may start earlier as well as end later.
- Where an extension's seconds could go in more than one stage at the same cost, they go where
  they also help the most loaded movements.
- Movements that run together pay the same seconds, so payments can add up to more than the bus gains.
- If the library is asked to extend an extension, it's the changes between those two tables that are
  safe, and not those to or from the first plan.
