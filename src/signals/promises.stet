// Decides how a movement's green is split, if it has more than one run in a cycle.

import ./inequalities { Bounds, Inequality }
import ./ring { Need, Span }

// The spans are to have this many seconds of green between them.
internal data Promise { spans: List<Span>, seconds: Int }

internal fn Promise.green(self, starts: [Size], cycle: Size) -> Int {
  @spans.sum(span => span.green(starts, cycle))
}

// Returns needs of single spans that add up to the promises, or none if the promises can't be kept.
// If any split fits beside the minimums, this one does.
internal fn split(
  promises: [Promise],
  minimums: [Need],
  stage_count: Size,
  cycle: Size,
) -> List<Need>? {
  if promises.all(promise => promise.spans.size == 1) {
    return promises.map(promise => Need { span: promise.spans[0], seconds: promise.seconds })
  }

  all = minimums.map(need => Promise { spans: [need.span], seconds: need.seconds }) + promises
  bounds = List.filled_by(stage_count, stage => Bounds {
    low: 0,
    high: if stage == 0 { 0 } else { cycle },
  })

  starts = try inequalities.solve(all.map(promise => promise.on_starts(stage_count, cycle)), bounds)
  promises.flat_map(promise => promise.spans.map(span => Need {
    span,
    seconds: span.green(starts, cycle),
  }))
}

// Restates the promise with the stages' starts as the unknowns.
fn Promise.on_starts(self, stage_count: Size, cycle: Size) -> Inequality {
  var weights = List.filled(stage_count, 0)
  for span in @spans {
    weights[span.until] += 1
    weights[span.from] -= 1
  }

  Inequality { weights, least: @seconds - @green(List<Size>.filled(stage_count, 0), cycle) }
}
