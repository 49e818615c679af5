import ./drawn
import ./intersection { Crossing, Movement, Traffic }
import ./model
import ./samples { car, crossing, intergreen, site, stage_greens }

fn green(start: Int, seconds: Int) -> Green { Green { start, seconds } }

test "minimums that don't fit are refused with the cycle that they require" {
  movements = [car("road", 500), crossing("walk", 24)]
  expect draft(site(43, movements, "road | walk")) fails CycleTooShort { cycle: 43, required: 44 }
  expect draft(site(44, movements, "road | walk")).stages() == [
    StageTiming { name: "1", start: 0, green: 7, clearance: 5 },
    StageTiming { name: "2", start: 12, green: 27, clearance: 5 },
  ]
}

test "the required cycle is given even if it's longer than any that can be set" {
  slow = Crossing { name: "walk", length: 1000, walking_speed: 0.1, step_off: 3600 }
  expect draft(
    site(3600, [car("road", 500), :pedestrian(slow)], "road | walk")
  ) fails CycleTooShort { required: 13_617, .. }
}

test "a conflict is refused however long the cycle is" {
  together = site(3600, [car("road", 500), crossing("walk", 24)], "road walk")
  expect draft(Intersection { ..together, conflicts: [("road", "walk")] }) fails Mistake.conflict(
    "1",
    "road",
    "walk",
  )
}

test "a movement stays green through the clearance between its stages" {
  movements = [crossing("walk", 14.4), car("a", 1), car("b", 1), car("c", 1)]
  expect draft(site(36, movements, "a walk | b walk | c")).greens(0) == [green(0, 19)]
  expect draft(site(36, movements, "a walk | b | c walk")).greens(0) == [green(24, 19)]
  expect draft(site(36, movements, "a walk | b walk | c walk")).greens(0) == [green(0, 36)]
}

test "a crossing that's green twice gets its whole minimum both times" {
  movements = [crossing("walk", 12), car("a", 1), car("b", 1)]
  expect draft(site(67, movements, "walk | a | walk | b")) fails CycleTooShort { required: 68, .. }
  expect draft(site(68, movements, "walk | a | walk | b")).greens(0)
    == [green(0, 17), green(34, 17)]
}

test "the stages between two movements get the green that their intergreen needs" {
  (sequence, greens) = each<(Str, List<Int>)>(
    ("walk | | road", [17, 16, 51]),
    ("| road | walk", [16, 51, 17]),
    ("road | walk |", [51, 17, 16]),
    ("| road | walk |", [7, 51, 17, 7]),
    ("walk | | road | walk | | road", [17, 16, 6, 17, 16, 6]),
  )
  movements = [car("road", 900, minimum: 1), crossing("walk", 12)]
  corner = site(90, movements, sequence, 2, [intergreen("walk", "road", 20)])
  expect stage_greens(draft(corner)) == greens
}

test "the required cycle counts the intergreens, however long they are" {
  (seconds, required) = each((0, 31), (5, 31), (6, 32), (3600, 3626))
  entries = [intergreen("walk", "road", seconds)]
  tight = site(30, [car("road", 900), crossing("walk", 12)], "walk | | road", 2, entries)
  asked = draft(tight).site.cycle catch CycleTooShort(refusal) { refusal.required }
  expect asked == required
}

test "a conflict is refused just when the two would be green together" (seed: u64) {
  small = Intersection { ..drawn.small_site(:plain, seed), cycle: 60 }
  timing = List.filled(small.stages.size, 1)
  for one, first in small.movements {
    for other, second in small.movements {
      var listed = copy small
      listed.conflicts.insert(small.conflicts.size / 2, (first.name(), second.name()))
      if model.are_green_together(small, timing, one, other) {
        expect draft(listed) fails Mistake.conflict(_, _, _) | Mistake.conflicts_with_itself(_)
      } else {
        expect draft(listed).stages() == draft(small).stages()
      }
    }
  }
}

// With the named stages at their maximums, the purpose gets just what's said, however long the
// other stages are.
fn check_blame(small: Intersection, refusal: MaximumTooShort) {
  timing = small.stages.map(stage => {
    if not refusal.stages.has(stage.name) { return 30 }
    stage.maximum else panic("only a stage with a maximum is named")
  })

  match refusal.purpose {
    :minimum(name, seconds) => {
      movement = model.position(small, name)
      expect model.green_times(small, timing, movement).min() == refusal.allowed
      expect refusal.allowed < seconds == small.movements[movement].minimum()
    }
    :intergreen(entry) => {
      expect small.intergreens.has(entry)
      expect model.gets(small, timing, entry) == refusal.allowed < entry.seconds
    }
  }
}

fn compare_with_model(small: Intersection) {
  timings = model.allowed_timings(small, small.cycle)
  plan = draft(small) catch failure {
    expect timings.is_empty()
    match failure {
      CycleTooShort(refusal) => {
        expect model.allowed_timings(small, refusal.required - 1).is_empty()
        expect not model.allowed_timings(small, refusal.required).is_empty()
      }
      CycleTooLong(refusal) => {
        expect model.allowed_timings(small, refusal.longest + 1).is_empty()
        expect not model.allowed_timings(small, refusal.longest).is_empty()
      }
      MaximumTooShort(refusal) => check_blame(small, refusal)
      Mistake(mistake) => fail mistake
      SearchTooLarge(refusal) => fail refusal
    }

    return
  }

  timing = stage_greens(plan)
  expect timings.has(timing)

  shares = timings.map(other => model.shares(small, other))
  expect model.stages_bid(small, model.movements_bid(small, shares))
    == [model.shares(small, timing)]

  greens = model.totals(small, timing)
  others = timings.map(other => model.totals(small, other))
  for movement in 0..small.movements.size {
    var reported = List.filled(small.cycle, false)
    for run in plan.greens(movement) {
      for second in run.start..run.start + run.seconds { reported[second % small.cycle] = true }
    }

    expect reported == model.lights(small, timing, movement)
    expect plan.total_green(movement) == greens[movement]
    expect plan.load_percent(movement) == model.load_percent(small, movement, greens[movement])
    expect not others.any(other => model.is_fairer_to(small, movement, greens, other))
  }
}

test "no timing that keeps the minimums is fairer than the plan" (seed: u64) {
  compare_with_model(drawn.small_site(:plain, seed))
}

test "no timing that keeps the minimums and intergreens is fairer than the plan" (seed: u64) {
  compare_with_model(drawn.small_site(:with_intergreens, seed))
}

test "no timing that also keeps the maximums is fairer than the plan" (seed: u64) {
  compare_with_model(drawn.small_site(:with_maximums, seed))
}

test "a case that was unfair when seconds couldn't move between a movement's greens" {
  movements: List<Movement> = [
    :car(Traffic { name: "a", count: 500, lane_capacity: 900, minimum: 3 }),
    :bus(Traffic { name: "b", count: 300, lane_capacity: 900, lanes: 2, minimum: 2 }),
    :car(Traffic { name: "c", count: 600, lane_capacity: 900, minimum: 1 }),
    :car(Traffic { name: "d", count: 600, lane_capacity: 900, lanes: 2, minimum: 4 }),
  ]
  var small = site(16, movements, "c | a b c | b d | a b c d")
  for at, clearance in [1, 0, 1, 2] { small.stages[at].clearance = clearance }
  compare_with_model(small)
}

test "the model agrees on thousands of plans of each kind" {
  set_time_limit(120s)
  kind = each(drawn.Kind.all)
  for seed in 0..3000 { compare_with_model(drawn.small_site(kind, u64(seed))) }
}

// Minimums decide most of a small intersection's timing, and loads decide most of these.
test "the model agrees at real cycle lengths" {
  set_time_limit(120s)
  for seed in 0..150 {
    small = drawn.small_site(:plain, u64(seed))
    if small.stages.size <= 3 {
      compare_with_model(Intersection { ..small, cycle: 45 + seed % 46 })
    }
  }
}
