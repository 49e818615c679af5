// What the stages' maximums allow, and the check that they leave room for every need.

import ./intersection { Intergreen, Intersection, Seconds }
import ./ring { Limit, Need, previous_stage }
import ./runs

// No cycle would work. Even with `stages` at their maximums, the purpose only gets `allowed` s.
pub data MaximumTooShort { stages: List<Text>, purpose: Purpose, allowed: Int }

pub type Purpose = minimum(movement: Text, seconds: Int) | intergreen(Intergreen)

pub MaximumTooShort is Shown {
  fn text(self) -> Text {
    need = match @purpose {
      :minimum(movement, seconds) => "\"{movement}\" needs {seconds} s of green"
      :intergreen(entry) =>
        "the intergreen from \"{entry.from}\" to \"{entry.to}\" needs {entry.seconds} s"
    }

    names = @stages.map(name => "\"{name}\"").join(", ")
    if @stages.size == 1 {
      "{need}, but the maximum of stage {names} allows only {@allowed} s"
    } else {
      "{need}, but the maximums of stages {names} allow only {@allowed} s"
    }
  }
}

// Starting the stages at these seconds gives none of them more green than its maximum.
internal spec fn keeps_maximums(site: Intersection, starts: [Size], cycle: Int) -> Bool {
  every at, stage in site.stages {
    if stage.maximum is some(maximum) {
      ring.elapsed(starts, cycle, at, at + 1) - site.clearance(at) <= maximum
    }
  }
}

internal fn limits_of(site: Intersection, clearances: [Seconds]) -> List<Limit> {
  proved require site.has_clearances(clearances)
  claim result.size == site.stages.size
  claim every starts: [Size], cycle: Int {
    ring.keeps_limits(starts, result, cycle) == keeps_maximums(site, starts, cycle)
  }

  List<Limit>.filled_by(site.stages.size, at => (try site.stages[at].maximum) + clearances[at])
}

// Returns a cycle that works. It's at least as long as the intersection's, or else it's the longest
// that the maximums can fill.
internal fn ample_cycle(
  site: Intersection,
  clearances: [Seconds],
  needs: [Need],
  limits: [Limit],
) -> Size fails MaximumTooShort {
  proved require site.has_clearances(clearances)
  claim if succeeds {
    any starts: [Size] { ring.fits(starts, needs, limits, result) }
  }

  claim every other: [Size], other_cycle: Int {
    if ring.fits(other, needs, limits, other_cycle) {
      succeeds and result >= min(site.cycle, other_cycle)
    }
  }

  (starts, cycle) = ring.stretch(needs, limits, site.cycle)

  // An intergreen also has needs from the earlier stages of its green. The need that lacks most
  // is the one from the last, so it names only stages whose maximums matter.
  worst = needs.max_by(need => need.seconds - need.span.green(starts, cycle))
  if worst is some(need) and need.span.green(starts, cycle) < need.seconds {
    fail explain(site, clearances, need, need.span.green(starts, cycle))
  }

  cycle
}

fn explain(
  site: Intersection,
  clearances: [Seconds],
  unmet: Need,
  allowed: Int,
) -> MaximumTooShort {
  proved require site.has_clearances(clearances)

  (span, stage_count) = (unmet.span, site.stages.size)
  stages = List<Size>
    .filled_by(stage_count, later => (span.from + later) % stage_count)
    .filter(at => span.has(at))
    .map(at => "{site.stages[at].name}")

  for movement in site.movements {
    if runs.needs_of(site, clearances, movement).has(unmet) {
      return MaximumTooShort { stages, purpose: :minimum(movement.name(), unmet.seconds), allowed }
    }
  }

  ending = previous_stage(span.from, stage_count)
  entry = intersection.longest(site.intergreens, site.stages[ending], site.stages[span.until])
    else panic("any maximum allows a stage its one second, so the need is an intergreen's")
  MaximumTooShort { stages, purpose: :intergreen(entry), allowed: clearances[ending] + allowed }
}
