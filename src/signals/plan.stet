// Drafts a timing plan for an intersection.

import ./intersection { Intersection, Mistake }
import ./ring
import ./runs { keeps_minimums }

// Only this module can make a Plan, and it has to prove these claims of each.
pub type Plan { pub readonly site: Intersection, starts: List<Size> }
  claim @site.is_sound()
  claim keeps_minimums(@site, @starts, @site.cycle)

pub data CycleTooShort { cycle: Int, required: Int }

pub CycleTooShort is Shown {
  fn text(self) -> Text {
    "the minimums don't fit in {@cycle} s: they require a cycle of {@required} s"
  }
}

pub fn draft(site: Intersection) -> Plan fails Mistake | CycleTooShort {
  claim if succeeds { result.site == site }

  // The required cycle is longer than the one that was given. It works, and no shorter one does.
  claim if fails CycleTooShort(refusal) {
    refusal.required > site.cycle
      and (any starts: [Size] { keeps_minimums(site, starts, refusal.required) })
      and every starts: [Size], shorter: Int {
        if shorter < refusal.required { not keeps_minimums(site, starts, shorter) }
      }
  }

  site.check()
  minimums = runs.minimums(site)
  starts = ring.place(minimums, site.stages.size, site.cycle) else fail CycleTooShort {
    cycle: site.cycle,
    required: ring.shortest_cycle(minimums, site.stages.size),
  }

  Plan { site, starts }
}

pub data StageTiming { name: Text, start: Int, green: Int, clearance: Int }

pub fn Plan.stages(self) -> List<StageTiming> {
  claim result.sum(stage => stage.green + stage.clearance) == @site.cycle
  claim result.size == @site.stages.size
  claim every at, stage in result {
    stage.green >= 1 and stage.clearance == @site.stages[at].clearance
  }

  var timings = List<StageTiming>()
  for at, stage in @site.stages {
    invariant timings.sum(each => each.green + each.clearance) == (@starts.get(at) else @site.cycle)

    green = runs.stage_span(@site.stages, at).green(@starts, @site.cycle)
    timings.push(StageTiming {
      name: stage.name,
      start: @starts[at],
      green,
      clearance: stage.clearance,
    })
  }

  timings
}

// One unbroken green. It may run past the end of the cycle, into the start of the next.
pub data Green { start: Int, seconds: Int }

// `movement` is a position in the intersection's list of movements.
pub fn Plan.greens(self, movement: Size) -> List<Green> {
  require movement < @site.movements.size
  claim every green in result { green.seconds >= @site.movements[movement].minimum() }

  runs.spans_of(@site.stages, @site.movements[movement].name())
    .map(span => Green { start: @starts[span.from], seconds: span.green(@starts, @site.cycle) })
}
