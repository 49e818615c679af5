// Works out from the sequence of stages when each movement turns green and red.
//
// A run is one unbroken green of a movement. It lasts through consecutive stages and the clearances
// between them, and may wrap from the last stage to the first.

import ./intersection { Intersection, Movement, Seconds }
import ./ring { Need, Span, next_stage, previous_stage }

// The movement is in every stage of the span, and stops for the last one's clearance unless it
// never stops at all.
internal spec fn is_run(site: Intersection, name: Str, span: Span) -> Bool {
  stages = site.stages
  span.from < stages.size
    and span.until < stages.size
    and (every at, stage in stages {
      if span.has(at) { stage.serves(name) }
    })
    and if span.from == span.until {
      span.from == 0 and span.clearance == 0
    } else {
      not stages[previous_stage(span.from, stages.size)].serves(name)
        and not stages[span.until].serves(name)
        and span.clearance == site.clearance(previous_stage(span.until, stages.size))
    }
}

// Some movement turns green at two different stages.
internal spec fn has_split_green(site: Intersection) -> Bool {
  any movement in site.movements {
    any one: Span, other: Span {
      is_run(site, movement.name(), one)
        and is_run(site, movement.name(), other)
        and one.from != other.from
    }
  }
}

// The run that a movement's stage is part of.
internal spec fn run_through(site: Intersection, name: Str, at: Size) -> Span {
  require at < site.stages.size and site.stages[at].serves(name)
  claim is_run(site, name, result) and result.has(at)

  stages = site.stages
  first_red = stages.find_where(stage => not stage.serves(name))
    else return Span { from: 0, until: 0, clearance: 0 }
  last_red = stages.find_last_where(stage => not stage.serves(name)) else first_red
  red_before = stages[..at].find_last_where(stage => not stage.serves(name)) else last_red
  until = if stages[at..].find_where(stage => not stage.serves(name)) is some(count) {
    at + count
  } else {
    first_red
  }

  Span {
    from: next_stage(red_before, stages.size),
    until,
    clearance: site.clearance(previous_stage(until, stages.size)),
  }
}

internal fn spans_of(site: Intersection, clearances: [Seconds], name: Str) -> List<Span> {
  require site.stages.size > 0
  proved require site.has_clearances(clearances)
  claim every span in result { is_run(site, name, span) }
  claim if site.stages.any(stage => stage.serves(name)) { result.size > 0 }
  claim every span: Span {
    if is_run(site, name, span) { result.has(span) }
  }

  claim every later in 0..result.size {
    every earlier in 0..later { result[earlier].from < result[later].from }
  }

  stages = site.stages
  first_red = stages.find_where(stage => not stage.serves(name))
    else return [Span { from: 0, until: 0, clearance: 0 }]

  var spans = List<Span>()
  for from, stage in stages {
    // Until a run begins, the only green is one that's carried over from the last stage.
    invariant if spans.size == 0 {
      every at in 0..from {
        if stages[at].serves(name) { at < first_red and stages[stages.size - 1].serves(name) }
      }
    }

    invariant every span: Span {
      if is_run(site, name, span) and span.from < from { spans.has(span) }
    }

    invariant every span in spans { span.from < from }

    if not stage.serves(name) or stages[previous_stage(from, stages.size)].serves(name) { continue }
    until = if stages[from..].find_where(later => not later.serves(name)) is some(count) {
      from + count
    } else {
      first_red
    }

    spans.push(Span { from, until, clearance: clearances[previous_stage(until, stages.size)] })
  }

  spans
}

internal fn stage_span(at: Size, stage_count: Size, clearance: Seconds) -> Span {
  Span { from: at, until: next_stage(at, stage_count), clearance }
}

// Starting the stages at these seconds shows each of them, and gives every green its minimum.
internal spec fn keeps_minimums(site: Intersection, starts: [Size], cycle: Int) -> Bool {
  starts.size == site.stages.size > 0
    and starts[0] == 0
    and (every start in starts { start <= cycle })
    and (every at in 0..site.stages.size {
      stage_span(at, site.stages.size, site.clearance(at)).length(starts, cycle) >= 1
    })
    and every movement in site.movements {
      every span: Span {
        if is_run(site, movement.name(), span) { span.length(starts, cycle) >= movement.minimum() }
      }
    }
}

// Returns the needs that a timing meets just when it keeps the minimums.
internal fn minimum_needs(site: Intersection, clearances: [Seconds]) -> List<Need> {
  require site.stages.size > 0
  proved require site.has_clearances(clearances)
  claim every need in result { need.span.until < site.stages.size }
  claim every starts: [Size], cycle: Int {
    ring.meets(starts, result, site.stages.size, cycle) == keeps_minimums(site, starts, cycle)
  }

  for_stages = List.filled_by(site.stages.size, at => Need {
    span: stage_span(at, site.stages.size, clearances[at]),
    seconds: 1,
  })

  for_movements = site.movements.flat_map(movement => needs_of(site, clearances, movement))
  prove every need in for_movements {
    any movement in site.movements {
      is_run(site, movement.name(), need.span) and need.seconds == movement.minimum()
    }
  }

  prove every movement in site.movements {
    every span: Span {
      if is_run(site, movement.name(), span) {
        for_movements.has(Need { span, seconds: movement.minimum() })
      }
    }
  }

  for_stages + for_movements
}

internal fn needs_of(site: Intersection, clearances: [Seconds], movement: Movement) -> List<Need> {
  require site.stages.size > 0
  proved require site.has_clearances(clearances)
  claim every need in result {
    is_run(site, movement.name(), need.span) and need.seconds == movement.minimum()
  }

  claim every span: Span {
    if is_run(site, movement.name(), span) {
      result.has(Need { span, seconds: movement.minimum() })
    }
  }

  seconds = movement.minimum()
  spans_of(site, clearances, movement.name()).map(span => Need { span, seconds })
}
