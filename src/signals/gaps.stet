// Keeps the intergreens of movements that have stages between them, by reserving green there.
//
// A gap lasts from the end of one stage's green to the next start of another stage.

import ./intersection { Intersection, Seconds }
import ./ring { Need, Span, next_stage }
import ./runs { keeps_minimums }

internal spec fn gap(
  site: Intersection,
  starts: [Size],
  cycle: Int,
  ending: Int,
  starting: Int,
) -> Int {
  green_ends = (starts.get(ending + 1) else cycle) - site.clearance(ending)
  opens = starts.get(starting) else 0
  if ending < starting { opens - green_ends } else { (cycle - green_ends) + opens }
}

// Starting the stages at these seconds makes every gap as long as the intergreens across it.
internal spec fn keeps_intergreens(site: Intersection, starts: [Size], cycle: Int) -> Bool {
  every ending in 0..site.stages.size { keeps_after(site, starts, cycle, ending) }
}

internal spec fn keeps_after(site: Intersection, starts: [Size], cycle: Int, ending: Size) -> Bool {
  every starting in 0..site.stages.size {
    site.is_enough_between(ending, starting, gap(site, starts, cycle, ending, starting))
  }
}

// Returns what the stages after `ending` need, beyond the second that each one always gets.
internal fn needs_after(site: Intersection, clearances: [Seconds], ending: Size) -> List<Need> {
  require ending < site.stages.size
  proved require site.is_sound() and site.has_clearances(clearances)
  claim every need in result { need.span.until < site.stages.size }
  claim every starts: [Size], cycle: Int {
    if keeps_minimums(site, starts, cycle) {
      ring.meets(starts, result, site.stages.size, cycle)
        == keeps_after(site, starts, cycle, ending)
    }
  }

  stages = site.stages
  running = site.intergreens.filter(entry => stages[ending].serves(entry.from))
  from = next_stage(ending, stages.size)

  // Every need slows the sharing, so one is only added if the gap isn't sure to be that long.
  var needs = List<Need>(), until = from
  var assured: Int = clearances[ending]
  while next_stage(until, stages.size) != ending {
    invariant until < stages.size and (until != ending or stages.size == 1)
    invariant every starts: [Size], cycle: Int {
      if keeps_minimums(site, starts, cycle) and ring.meets(starts, needs, stages.size, cycle) {
        gap(site, starts, cycle, ending, until) >= assured
      }
    }

    // The needs are enough for the stages that have been passed.
    invariant every starts: [Size], cycle: Int {
      if keeps_minimums(site, starts, cycle) and ring.meets(starts, needs, stages.size, cycle) {
        every starting in 0..stages.size {
          if is_passed(starting, ending, until) {
            site.is_enough_between(ending, starting, gap(site, starts, cycle, ending, starting))
          }
        }
      }
    }

    // They ask for no more than the intergreens do.
    invariant every starts: [Size], cycle: Int {
      if keeps_minimums(site, starts, cycle) and keeps_after(site, starts, cycle, ending) {
        ring.meets(starts, needs, stages.size, cycle)
      }
    }

    decreases if until < ending { ending - until } else { ending + stages.size - until }

    assured += 1 + clearances[until]
    until = next_stage(until, stages.size)
    entry = intersection.longest(running, stages[ending], stages[until]) else continue
    if entry.seconds > assured {
      assured = entry.seconds
      between = Span { from, until, clearance: 0 }
      needs.push(Need { span: between, seconds: assured - clearances[ending] })
    }
  }

  needs
}

// Whether a stage is on the way round from `first` to `last`, including those two.
spec fn is_passed(stage: Int, first: Int, last: Int) -> Bool {
  if first <= last { first <= stage <= last } else { stage >= first or stage <= last }
}
