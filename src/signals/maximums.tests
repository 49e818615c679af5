import random
import ./drawn
import ./intersection { PositiveSeconds }
import ./plan { CycleTooLong, CycleTooShort, Plan, draft }
import ./priority { extend }
import ./samples { bus, car, crossing, intergreen, site, stage_greens, with_maximums }

test "the seconds that a stage can't take go to the others by load" {
  roads = site(105, [car("a", 1200), car("b", 400), car("c", 200)], "a | b | c")
  expect stage_greens(draft(roads)) == [60, 20, 10]
  expect stage_greens(draft(with_maximums(roads, [30, none, none]))) == [30, 40, 20]
  expect stage_greens(draft(with_maximums(roads, [30, none, 15]))) == [30, 45, 15]
}

test "an all-red stage gets the seconds that no other can take" {
  expect stage_greens(draft(with_maximums(site(90, [car("a", 900)], "a |"), [30, none])))
    == [30, 50]
}

test "a movement that's green twice makes up in one stage what it can't have in the other" {
  roads = site(100, [car("a", 900), car("b", 300)], "b | a | b | a")
  expect stage_greens(draft(with_maximums(roads, [none, none, none, 8]))) == [10, 52, 10, 8]
}

test "an extension stops when all of the bus's stages are at their maximums" {
  roads = site(90, [bus("bus", 10), car("side", 700)], "bus | bus | side")
  extension = extend(draft(with_maximums(roads, [4, 6, none])), "bus", 30)
  expect stage_greens(extension.plan) == [4, 6, 65] and extension.bus.after == 15
}

test "the required cycle is one that keeps the maximums" {
  crossings = site(45, [crossing("p", 27.6), crossing("q", 27.6)], "p | p q | q")
  expect draft(crossings) succeeds

  limited = with_maximums(crossings, [none, 10, none])
  expect draft(limited) fails CycleTooShort { cycle: 45, required: 55 }
  expect stage_greens(draft(Intersection { ..limited, cycle: 55 })) == [15, 10, 15]
}

// Gives each stage a maximum that both plans reach, or all but reach.
fn just_above(one: Plan, other: Plan, edit rng: random.Rng) -> Intersection {
  var limited = copy one.site
  for at, green in stage_greens(one) {
    limited.stages[at].maximum = max(green, stage_greens(other)[at]) + rng.below(2)
  }

  limited
}

test "maximums that the timings stay within change none of them" {
  set_time_limit(120s)
  var rng = random.new(0)
  for seed in u64(0)..2000 {
    small = if seed < 20 {
      drawn.tangled_site(seed)
    } else {
      drawn.small_site(:with_intergreens, seed)
    }

    base = draft(small) catch CycleTooShort(_) { continue }
    expect draft(just_above(base, base, edit rng)).stages() == base.stages()

    for movement in small.movements {
      if movement is not :bus(_) { continue }
      extended = extend(base, movement.name(), 3).plan
      limited = draft(just_above(base, extended, edit rng))
      expect extend(limited, movement.name(), 3).plan.stages() == extended.stages()
    }
  }
}

// Nine equally busy cars, in nine stages that run three times a cycle.
fn three_rounds(cycle: PositiveSeconds, maximum: PositiveSeconds?) -> Intersection {
  movements = "a b c d e f g h i".words().map(name => car(name, 500))
  round = "a c d h | b d f g | b d e i | b c g i | c e g h | d f h i | a c e f | a e g i | a b f h"
  roads = site(cycle, movements, "{round} | {round} | {round}", clearance: 3)
  with_maximums(roads, List.filled(27, maximum))
}

test "maximums that aren't reached don't stall a sequence that repeats" {
  expect stage_greens(draft(three_rounds(360, 25))).map(green => "{green}").join(" ")
    == "8 11 10 12 12 13 12 9 9 8 10 10 11 12 12 12 9 8 7 10 10 11 12 12 12 9 8"
  expect stage_greens(draft(three_rounds(369, 25))).map(green => "{green}").join(" ")
    == "8 11 11 12 13 13 13 10 9 8 11 10 12 12 13 12 9 9 8 10 10 11 12 12 12 9 8"
  for cycle in [378, 387] {
    expect stage_greens(draft(three_rounds(cycle, 25)))
      == stage_greens(draft(three_rounds(cycle, none)))
  }
}

test "a maximum that would cut a crossing short is refused, whatever the cycle" {
  corner = site(each(1, 90, 3600), [car("road", 500), crossing("walk", 12)], "road | walk")
  expect draft(with_maximums(corner, [each(none, 40), 16])) fails MaximumTooShort {
    stages: ["2"],
    purpose: :minimum("walk", 17),
    allowed: 16,
  }
}

test "a green has the maximums of all its stages, and the clearances between them" {
  corner = site(90, [car("road", 500), crossing("walk", 12)], "walk | road | walk")
  expect stage_greens(draft(with_maximums(corner, [6, none, 6]))) == [6, 63, 6]
  expect stage_greens(draft(with_maximums(corner, [1, none, none]))) == [1, 63, 11]
  expect draft(with_maximums(corner, [6, none, 5])) fails MaximumTooShort {
    stages: ["3", "1"],
    purpose: :minimum("walk", 17),
    allowed: 16,
  }
}

test "a refusal names each of the stages" {
  refusal = MaximumTooShort { stages: ["3", "1"], purpose: :minimum("walk", 17), allowed: 16 }
  expect "{refusal}"
    == `"walk" needs 17 s of green, but the maximums of stages "3", "1" allow only 16 s`
}

test "maximums have to cover the minimum of a movement that's never stopped" {
  lone = site(15, [crossing("walk", 12)], "walk")
  expect draft(with_maximums(lone, [10])) fails MaximumTooShort { allowed: 15, .. }
}

test "a maximum that would cut an intergreen short is refused, with just the stages between" {
  movements = [car("road", 500), car("turn", 100)]
  corner = site(90, movements, "turn | turn | | road", 2, [intergreen("turn", "road", 20)])
  expect draft(with_maximums(corner, [none, 1, 16, none])) succeeds
  expect draft(with_maximums(corner, [none, 1, 5, none])) fails MaximumTooShort {
    stages: ["3"],
    purpose: :intergreen(Intergreen { from: "turn", to: "road", seconds: 20 }),
    allowed: 9,
  }
}

test "a cycle that the maximums can't fill is refused with the longest that they can" {
  roads = with_maximums(site(71, [car("a", 900), car("b", 300)], "a | b"), [40, 20])
  expect draft(roads) fails CycleTooLong { cycle: 71, longest: 70 }
  expect stage_greens(draft(Intersection { ..roads, cycle: 70 })) == [40, 20]
  expect draft(with_maximums(site(46, [car("a", 900)], "a"), [40])) fails CycleTooLong {
    cycle: 46,
    longest: 45,
  }
}
