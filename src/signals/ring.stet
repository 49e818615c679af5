// Places stages around a cycle so that given spans of them are long enough.
//
// Spans overlap and wrap around the end of the cycle, so their needs can't just be added up, or
// met one stage at a time. But each need only says that one stage starts at least so long after
// another, and such difference constraints can be solved exactly.

internal fn next_stage(stage: Size, stage_count: Size) -> Size {
  if stage + 1 < stage_count { stage + 1 } else { 0 }
}

internal fn previous_stage(stage: Size, stage_count: Size) -> Int {
  if stage > 0 { stage - 1 } else { stage_count - 1 }
}

// From the start of stage `from` to the next start of stage `until`, less a closing clearance. If
// the two are the same stage, the span goes all the way around.
internal data Span { from: Size, until: Size, clearance: Size }

internal data Need { span: Span, seconds: Int }

// The longest that a stage may last, green and clearance together, if it has a limit.
internal type Limit = Size?

// `starts` has the second of the cycle at which each stage starts.
internal fn Span.green(self, starts: [Size], cycle: Size) -> Int {
  claim result == @length(starts, cycle)

  lap = if @until <= @from { cycle } else { 0 }
  starts[@until] + lap - @clearance - starts[@from]
}

internal spec fn Span.length(self, starts: [Size], cycle: Int) -> Int {
  opens = starts.get(@from) else 0
  closes = (starts.get(@until) else 0) - @clearance
  if @from < @until { closes - opens } else { (cycle - opens) + closes }
}

internal fn Span.has(self, stage: Int) -> Bool {
  if @from < @until { @from <= stage < @until } else { stage >= @from or stage < @until }
}

internal spec fn meets(starts: [Size], needs: [Need], stage_count: Int, cycle: Int) -> Bool {
  starts.size == stage_count > 0
    and starts[0] == 0
    and (every start in starts { start <= cycle })
    and every need in needs { need.span.length(starts, cycle) >= need.seconds }
}

// Returns the earliest start for each stage, or none if the needs can't be met in this cycle.
internal fn place(needs: [Need], stage_count: Size, cycle: Size) -> List<Size>? {
  require stage_count > 0
  claim terminates
  claim if result is some(starts) { meets(starts, needs, stage_count, cycle) }
  claim if result is none {
    every other: [Size] { not meets(other, needs, stage_count, cycle) }
  }

  var starts = List<Size>.filled(stage_count, 0)
  var at: Size = 0
  loop {
    invariant every start in starts { start <= cycle }

    // A stage is only ever delayed as far as every solution has to delay it.
    invariant every other: [Size] {
      if meets(other, needs, stage_count, cycle) {
        every stage in 0..stage_count { starts[stage] <= other[stage] }
      }
    }

    decreases starts.sum(start => cycle - start)

    at = find_unmet(needs, at, starts, cycle) else return starts
    unmet = needs[at]
    delayed = starts[unmet.span.until] + unmet.seconds - unmet.span.green(starts, cycle)
    if unmet.span.until == 0 or delayed > cycle { return none }
    starts[unmet.span.until] = delayed
  }
}

// Carries on from `from`, so that the needs are swept in turn and not rescanned after each delay.
fn find_unmet(needs: [Need], from: Size, starts: [Size], cycle: Size) -> Size? {
  if needs[from..].find_where(need => need.is_unmet(starts, cycle)) is some(skipped) {
    return from + skipped
  }

  needs.find_where(need => need.is_unmet(starts, cycle))
}

fn Need.is_unmet(self, starts: [Size], cycle: Size) -> Bool {
  @span.green(starts, cycle) < @seconds
}

// Returns the starts and the cycle with every stage at its limit. A stage that has none is made
// long enough to meet any need, or to fill `cycle`, by itself.
internal fn stretch(needs: [Need], limits: [Limit], cycle: Size) -> (List<Size>, Size) {
  var plenty = cycle
  for need in needs { plenty = max(plenty, need.seconds + need.span.clearance) }

  var starts = List<Size>(), end: Size = 0
  for limit in limits {
    starts.push(end)
    end += limit else plenty
  }

  (starts, end)
}

internal fn shortest_cycle(needs: [Need], stage_count: Size) -> Size {
  require stage_count > 0
  claim any starts: [Size] { meets(starts, needs, stage_count, result) }
  claim every other: [Size], shorter: Int {
    if shorter < result { not meets(other, needs, stage_count, shorter) }
  }

  var enough: Size = 1
  while place(needs, stage_count, enough) is none { enough *= 2 }

  var too_short = -1
  while too_short + 1 < enough {
    // The needs always fit in the longer of the two.
    invariant any starts: [Size] { meets(starts, needs, stage_count, enough) }

    // Starts that work in one cycle work in any longer one, so this rules out shorter cycles too.
    invariant every other: [Size] { not meets(other, needs, stage_count, too_short) }

    middle = (too_short + enough) / 2
    if place(needs, stage_count, middle) is none { too_short = middle } else { enough = middle }
  }

  enough
}
