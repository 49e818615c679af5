// Keeps the intergreens of movements that have stages between them, by reserving green there.
//
// A gap lasts from the end of one stage's green to the next start of another stage.

import ./intersection { Intersection, Seconds }
import ./ring { Need, Span, next_stage }

// Returns what the stages after `ending` need, beyond the second that each one always gets.
internal fn needs_after(site: Intersection, clearances: [Seconds], ending: Size) -> List<Need> {
  stages = site.stages
  running = site.intergreens.filter(entry => stages[ending].serves(entry.from))
  from = next_stage(ending, stages.size)

  // Every need slows the sharing, so one is only added if the gap isn't sure to be that long.
  var needs = List<Need>(), until = from
  var assured: Int = clearances[ending]
  while next_stage(until, stages.size) != ending {
    assured += 1 + clearances[until]
    until = next_stage(until, stages.size)
    entry = intersection.longest(running, stages[ending], stages[until]) else continue
    if entry.seconds > assured {
      assured = entry.seconds
      between = Span { from, until, clearance: 0 }
      needs.push(Need { span: between, seconds: assured - clearances[ending] })
    }
  }

  needs
}
