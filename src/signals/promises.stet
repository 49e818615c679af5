// Decides how a movement's green is split, if it has more than one run in a cycle.

import ./inequalities { Inequality }
import ./ring { Need, Span }

// The spans are to have this many seconds of green between them.
internal data Promise { spans: List<Span>, seconds: Int }

internal fn Promise.green(self, starts: [Size], cycle: Size) -> Int {
  @spans.sum(span => span.green(starts, cycle))
}

// From the end of each span to the start of the next. A span that goes all the way around has no
// gap, and is given as its own, which no timing can change.
internal fn Promise.gaps(self) -> List<Span> {
  List.filled_by(@spans.size, at => Span {
    from: @spans[at].until,
    until: @spans[(at + 1) % @spans.size].from,
    clearance: 0,
  })
}

// Returns needs of single spans that add up to the promises, or none if the promises can't be kept.
// If any split fits beside the minimums, this one does.
internal fn split(
  promises: [Promise],
  minimums: [Need],
  stage_count: Size,
  cycle: Size,
) -> List<Need>? {
  if promises.all(promise => promise.spans.size == 1) {
    return promises.map(promise => Need { span: promise.spans[0], seconds: promise.seconds })
  }

  all = minimums.map(need => Promise { spans: [need.span], seconds: need.seconds }) + promises
  var rules = all.map(promise => promise.on_lengths(stage_count))
  rules.push(Inequality { weights: List.filled(stage_count, -1), least: -cycle })
  lengths = try inequalities.solve(rules, stage_count)

  // If the stages don't fill the cycle, this leaves the rest to the last of them.
  starts = List<Size>.filled_by(stage_count, stage => lengths[..stage].sum())
  promises.flat_map(promise => promise.spans.map(span => Need {
    span,
    seconds: span.green(starts, cycle),
  }))
}

// Restates the promise with each stage's length, green and clearance together, as an unknown.
fn Promise.on_lengths(self, stage_count: Size) -> Inequality {
  Inequality {
    weights: List.filled_by(stage_count, stage => @spans.count(span => span.has(stage))),
    least: @seconds + @spans.sum(span => span.clearance),
  }
}
