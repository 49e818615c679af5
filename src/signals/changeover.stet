// Keeps the minimums and intergreens as a controller changes from one table to another.
//
// It changes at second 0. A span that's under way then has opened by the old table, and closes by
// the new one, so it can be shorter than it is in either.

import ./ring { Need, Span }

internal fn is_under_way(span: Span) -> Bool { 0 < span.until <= span.from }

internal spec fn length(span: Span, before: [Size], after: [Size], cycle: Int) -> Int {
  (cycle - (before.get(span.from) else 0)) + (after.get(span.until) else 0) - span.clearance
}

internal spec fn meets(before: [Size], after: [Size], needs: [Need], cycle: Int) -> Bool {
  every need in needs {
    if is_under_way(need.span) { length(need.span, before, after, cycle) >= need.seconds }
  }
}

// Adds what another timing needs, if the controller is to change to it from `starts` and back.
internal fn with_changes(needs: [Need], starts: [Size], cycle: Size) -> List<Need> {
  proved require ring.meets(starts, needs, starts.size, cycle)
  claim every other: [Size] {
    ring.meets(other, result, starts.size, cycle)
      == (ring.meets(other, needs, starts.size, cycle)
        and meets(starts, other, needs, cycle)
        and meets(other, starts, needs, cycle))
  }

  var all = copy needs
  for at, need in needs {
    invariant every other: [Size] {
      ring.meets(other, all, starts.size, cycle)
        == (ring.meets(other, needs, starts.size, cycle)
          and meets(starts, other, needs[..at], cycle)
          and meets(other, starts, needs[..at], cycle))
    }

    if not is_under_way(need.span) { continue }
    opening = Span { ..need.span, until: 0, clearance: 0 }
    closing = Span { ..need.span, from: 0 }
    all.push(Need { span: closing, seconds: need.seconds - opening.green(starts, cycle) })
    all.push(Need { span: opening, seconds: need.seconds - closing.green(starts, cycle) })
  }

  all
}
