// Decides how a movement's green is split, if it has more than one run in a cycle.

import ./effort { Effort }
import ./inequalities { Inequality }
import ./ring { Limit, Need, Span }

// The spans are to have this many seconds of green between them.
internal data Promise { spans: List<Span>, seconds: Int }

internal fn Promise.green(self, starts: [Size], cycle: Size) -> Int {
  @spans.sum(span => span.green(starts, cycle))
}

// From the end of each span to the start of the next. A span that goes all the way around has no
// red, and is given as its own, which no timing can change.
internal fn Promise.reds(self) -> List<Span> {
  List.filled_by(@spans.size, at => Span {
    from: @spans[at].until,
    until: @spans[(at + 1) % @spans.size].from,
    clearance: 0,
  })
}

// Returns needs of single spans that add up to the promises, or none if the promises can't be kept.
// If any split fits beside the given needs and limits, this one does.
internal fn split(
  promises: [Promise],
  needs: [Need],
  limits: [Limit],
  cycle: Size,
  edit left: Effort,
) -> List<Need>? {
  claim if fails {
    any promise in promises { promise.spans.size != 1 }
  }

  if promises.all(promise => promise.spans.size == 1) {
    return promises.map(promise => Need { span: promise.spans[0], seconds: promise.seconds })
  }

  stage_count = limits.size
  effort.check_room(needs.size + promises.size, stage_count)
  all = needs.map(need => Promise { spans: [need.span], seconds: need.seconds }) + promises
  var rules = all.map(promise => promise.on_lengths(stage_count))
  rules.push(Inequality { weights: List.filled(stage_count, -1), least: -cycle })

  // The limits come last, so the search only turns to one when it has a timing that passes it.
  for stage, limit in limits {
    longest = limit else continue
    rules.push(Inequality {
      weights: List.filled_by(stage_count, at => if at == stage { -1 } else { 0 }),
      least: -longest,
    })
  }

  lengths = try inequalities.solve(rules, stage_count, edit left)

  // The stages may not fill the cycle. Any that has room can take the rest, as that breaks no need.
  starts = List<Size>.filled_by(stage_count, stage => lengths[..stage].sum())
  end = lengths.sum()
  promises.flat_map(promise => promise.spans.map(span => Need {
    span,
    seconds: span.green(starts, end),
  }))
}

// Restates the promise with each stage's length, green and clearance together, as an unknown.
fn Promise.on_lengths(self, stage_count: Size) -> Inequality {
  Inequality {
    weights: List.filled_by(stage_count, stage => @spans.count(span => span.has(stage))),
    least: @seconds + @spans.sum(span => span.clearance),
  }
}
