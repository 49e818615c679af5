// Places stages around a cycle so that given spans of them are long enough.
//
// Spans overlap and wrap around the end of the cycle, so their needs can't just be added up, or
// met one stage at a time. But each need only says that one stage starts at least so long after
// another, and such difference constraints can be solved exactly. A limit on a stage's length is
// one too.

part ring_lemmas

internal fn next_stage(stage: Size, stage_count: Size) -> Size {
  if stage + 1 < stage_count { stage + 1 } else { 0 }
}

internal fn previous_stage(stage: Size, stage_count: Size) -> Int {
  if stage > 0 { stage - 1 } else { stage_count - 1 }
}

// From the start of stage `from` to the next start of stage `until`, less a closing clearance. If
// the two are the same stage, the span goes all the way around.
internal data Span { from: Size, until: Size, clearance: Size }

internal data Need { span: Span, seconds: Int }

// The longest that a stage may last, green and clearance together, if it has a limit.
internal type Limit = Size?

// `starts` has the second of the cycle at which each stage starts.
internal fn Span.green(self, starts: [Size], cycle: Size) -> Int {
  claim result == @length(starts, cycle)

  lap = if @until <= @from { cycle } else { 0 }
  starts[@until] + lap - @clearance - starts[@from]
}

internal spec fn Span.length(self, starts: [Size], cycle: Int) -> Int {
  opens = starts.get(@from) else 0
  closes = (starts.get(@until) else 0) - @clearance
  if @from < @until { closes - opens } else { (cycle - opens) + closes }
}

internal fn Span.has(self, stage: Int) -> Bool {
  if @from < @until { @from <= stage < @until } else { stage >= @from or stage < @until }
}

internal spec fn meets(starts: [Size], needs: [Need], stage_count: Int, cycle: Int) -> Bool {
  starts.size == stage_count > 0
    and starts[0] == 0
    and (every start in starts { start <= cycle })
    and every need in needs { need.span.length(starts, cycle) >= need.seconds }
}

internal spec fn keeps_limits(starts: [Size], limits: [Limit], cycle: Int) -> Bool {
  every stage, limit in limits { keeps_limit(starts, stage, limit, cycle) }
}

spec fn keeps_limit(starts: [Size], stage: Int, limit: Limit, cycle: Int) -> Bool {
  seconds = limit else return true
  elapsed(starts, cycle, stage, stage + 1) <= seconds
}

// From the start of one stage to the start of a later one, or to the end of the cycle.
internal spec fn elapsed(starts: [Size], cycle: Int, from: Int, until: Int) -> Int {
  (starts.get(until) else cycle) - (starts.get(from) else cycle)
}

internal spec fn fits(starts: [Size], needs: [Need], limits: [Limit], cycle: Int) -> Bool {
  meets(starts, needs, limits.size, cycle) and keeps_limits(starts, limits, cycle)
}

// Returns the earliest start for each stage, or none if the needs can't be met in this cycle.
internal fn place(needs: [Need], stage_count: Size, cycle: Size) -> List<Size>? {
  require stage_count > 0
  claim terminates
  claim if result is some(starts) { meets(starts, needs, stage_count, cycle) }
  claim if result is none {
    every other: [Size] { not meets(other, needs, stage_count, cycle) }
  }

  var starts = List<Size>.filled(stage_count, 0)
  var at: Size = 0
  loop {
    invariant every start in starts { start <= cycle }

    // A stage is only ever delayed as far as every solution has to delay it.
    invariant every other: [Size] {
      if meets(other, needs, stage_count, cycle) {
        every stage in 0..stage_count { starts[stage] <= other[stage] }
      }
    }

    decreases starts.sum(start => cycle - start)

    at = find_unmet(needs, at, starts, cycle) else return starts
    unmet = needs[at]
    delayed = starts[unmet.span.until] + unmet.seconds - unmet.span.green(starts, cycle)
    if unmet.span.until == 0 or delayed > cycle { return none }
    starts[unmet.span.until] = delayed
  }
}

// Carries on from `from`, so that the needs are swept in turn and not rescanned after each delay.
fn find_unmet(needs: [Need], from: Size, starts: [Size], cycle: Size) -> Size? {
  if needs[from..].find_where(need => need.is_unmet(starts, cycle)) is some(skipped) {
    return from + skipped
  }

  needs.find_where(need => need.is_unmet(starts, cycle))
}

fn Need.is_unmet(self, starts: [Size], cycle: Size) -> Bool {
  @span.green(starts, cycle) < @seconds
}

// In a given cycle, a limit on one stage is a need for the others to fill the rest.
internal fn with_limits(needs: [Need], limits: [Limit], cycle: Size) -> List<Need> {
  claim every starts: [Size] {
    meets(starts, result, limits.size, cycle) == fits(starts, needs, limits, cycle)
  }

  var all = copy needs

  // A limit delays the start of its own stage, which may break the limit of the one before. In this
  // order, `place` passes that back in one sweep.
  for stage in reverse 0..limits.size {
    invariant every starts: [Size] {
      meets(starts, all, limits.size, cycle)
        == (meets(starts, needs, limits.size, cycle)
          and every done in stage..limits.size { keeps_limit(starts, done, limits[done], cycle) })
    }

    limit = limits[stage] else continue
    all.push(Need { span: all_but(stage, limits.size, cycle), seconds: cycle - limit })
  }

  all
}

// For a lone stage the span would go all the way around, so that lap is taken off.
fn all_but(stage: Size, stage_count: Size, cycle: Size) -> Span {
  clearance = if stage_count == 1 { cycle } else { 0 }
  Span { from: next_stage(stage, stage_count), until: stage, clearance }
}

// Returns the starts and the cycle with every stage at its limit. A stage that has none is made
// long enough to meet any need, or to fill `cycle`, by itself.
internal fn stretch(needs: [Need], limits: [Limit], cycle: Size) -> (List<Size>, Size) {
  require limits.size > 0
  claim fits(result.0, [], limits, result.1)

  // If this timing doesn't meet a need, then none does.
  claim every other: [Size], other_cycle: Int {
    if fits(other, needs, limits, other_cycle) {
      every need in needs {
        if need.span.from < limits.size and need.span.until < limits.size {
          need.span.length(result.0, result.1) >= need.seconds
        }
      }
    }
  }

  // If it doesn't fill the cycle, then none is longer.
  claim every other: [Size], other_cycle: Int {
    if fits(other, needs, limits, other_cycle) { result.1 >= min(cycle, other_cycle) }
  }

  var plenty = cycle
  for need in needs { plenty = max(plenty, need.seconds + need.span.clearance) }

  var starts = List<Size>(), end: Size = 0
  for stage, limit in limits {
    invariant starts.size == stage and (starts.get(0) else end) == 0
    invariant every start in starts { start <= end }
    invariant every other: [Size], other_cycle: Int {
      if keeps_limits(other, limits, other_cycle) {
        outlasts(starts, end, other, other_cycle, plenty)
      }
    }

    starts.push(end)
    end += limit else plenty
  }

  prove every need in needs { need.seconds + need.span.clearance <= plenty }
  prove every other: [Size], other_cycle: Int, span: Span {
    if fits(other, needs, limits, other_cycle)
        and span.from < limits.size
        and span.until < limits.size {
      span.length(starts, end) >= min(plenty - span.clearance, span.length(other, other_cycle))
    }
  } by {
    outlasts_in_span(starts, end, other, other_cycle, plenty, span)
  }

  (starts, end)
}

// `ample` is any cycle that works.
internal fn shortest_cycle(needs: [Need], limits: [Limit], ample: Size) -> Size {
  require limits.size > 0
  proved require any starts: [Size] { fits(starts, needs, limits, ample) }
  claim any starts: [Size] { fits(starts, needs, limits, result) }
  claim every other: [Size], shorter: Int {
    if shorter < result { not fits(other, needs, limits, shorter) }
  }

  var enough = ample, too_short = -1
  while too_short + 1 < enough {
    // The needs always fit in the longer of the two.
    invariant any starts: [Size] { fits(starts, needs, limits, enough) }

    // Every cycle between two that work also works, so this rules out shorter cycles too.
    invariant every other: [Size] { not fits(other, needs, limits, too_short) }

    middle = (too_short + enough) / 2
    placed = place(with_limits(needs, limits, middle), limits.size, middle)
    if placed is none { too_short = middle } else { enough = middle }
  }

  proof no_shorter_cycle_works(needs, limits, too_short, enough)
  enough
}
