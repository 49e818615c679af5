import ./model
import ./samples { car, crossing, site }

fn green(start: Int, seconds: Int) -> Green { Green { start, seconds } }

test "minimums that don't fit are refused with the cycle that they require" {
  movements = [car("road", 500), crossing("walk", 24)]
  expect draft(site(43, movements, "road | walk")) fails CycleTooShort { cycle: 43, required: 44 }
  expect draft(site(44, movements, "road | walk")).stages() == [
    StageTiming { name: "1", start: 0, green: 7, clearance: 5 },
    StageTiming { name: "2", start: 12, green: 27, clearance: 5 },
  ]
}

test "a conflict is refused however long the cycle is" {
  together = site(3600, [car("road", 500), crossing("walk", 24)], "road walk")
  expect draft(Intersection { ..together, conflicts: [("road", "walk")] }) fails Mistake.conflict(
    "1",
    "road",
    "walk",
  )
}

test "a movement stays green through the clearance between its stages" {
  movements = [crossing("walk", 14.4), car("a", 1), car("b", 1), car("c", 1)]
  expect draft(site(36, movements, "a walk | b walk | c")).greens(0) == [green(0, 19)]
  expect draft(site(36, movements, "a walk | b | c walk")).greens(0) == [green(24, 19)]
  expect draft(site(36, movements, "a walk | b walk | c walk")).greens(0) == [green(0, 36)]
}

test "a crossing that's green twice gets its whole minimum both times" {
  movements = [crossing("walk", 12), car("a", 1), car("b", 1)]
  expect draft(site(67, movements, "walk | a | walk | b")) fails CycleTooShort { required: 68, .. }
  expect draft(site(68, movements, "walk | a | walk | b")).greens(0)
    == [green(0, 17), green(34, 17)]
}

fn compare_with_model(seed: u64) {
  small = model.small_site(seed)
  safe = model.safe_timings(small, small.cycle)
  plan = draft(small) catch CycleTooShort(refusal) {
    expect safe.is_empty()
    expect model.safe_timings(small, refusal.required - 1).is_empty()
    expect not model.safe_timings(small, refusal.required).is_empty()
    return
  }

  timing = plan.stages().map(stage => stage.green)
  expect safe.has(timing)

  greens = model.totals(small, timing)
  others = safe.map(other => model.totals(small, other))
  for movement in 0..small.movements.size {
    var reported = List.filled(small.cycle, false)
    for run in plan.greens(movement) {
      for second in run.start..run.start + run.seconds { reported[second % small.cycle] = true }
    }

    expect reported == model.lights(small, timing, movement)
    expect plan.total_green(movement) == greens[movement]
    expect not others.any(other => model.is_fairer_to(small, movement, greens, other))
  }
}

test "no timing that keeps the minimums is fairer than the plan" (seed: u64) {
  compare_with_model(seed)
}

test "a case that was unfair when seconds couldn't move between a movement's greens" {
  compare_with_model(19)
}

test "the model agrees on thousands of intersections" {
  set_time_limit(120s)
  for seed in 0..3000 { compare_with_model(u64(seed)) }
}
