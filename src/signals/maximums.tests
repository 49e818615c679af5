import ./plan { CycleTooLong, draft }
import ./samples { car, crossing, intergreen, site, with_maximums }

test "a maximum that would cut a crossing short is refused, whatever the cycle" {
  corner = site(each(1, 90, 3600), [car("road", 500), crossing("walk", 12)], "road | walk")
  expect draft(with_maximums(corner, [each(none, 40), 16])) fails MaximumTooShort {
    stages: ["2"],
    purpose: :minimum("walk", 17),
    allowed: 16,
  }
}

test "a green has the maximums of all its stages, and the clearances between them" {
  corner = site(90, [car("road", 500), crossing("walk", 12)], "walk | road | walk")
  expect draft(with_maximums(corner, [6, none, 6])) succeeds
  expect draft(with_maximums(corner, [1, none, none])) succeeds
  expect draft(with_maximums(corner, [6, none, 5])) fails MaximumTooShort {
    stages: ["3", "1"],
    purpose: :minimum("walk", 17),
    allowed: 16,
  }
}

test "a refusal names each of the stages" {
  refusal = MaximumTooShort { stages: ["3", "1"], purpose: :minimum("walk", 17), allowed: 16 }
  expect "{refusal}"
    == `"walk" needs 17 s of green, but the maximums of stages "3", "1" allow only 16 s`
}

test "maximums have to cover the minimum of a movement that's never stopped" {
  lone = site(15, [crossing("walk", 12)], "walk")
  expect draft(with_maximums(lone, [10])) fails MaximumTooShort { allowed: 15, .. }
}

test "a maximum that would cut an intergreen short is refused, with just the stages between" {
  movements = [car("road", 500), car("turn", 100)]
  corner = site(90, movements, "turn | turn | | road", 2, [intergreen("turn", "road", 20)])
  expect draft(with_maximums(corner, [none, 1, 16, none])) succeeds
  expect draft(with_maximums(corner, [none, 1, 5, none])) fails MaximumTooShort {
    stages: ["3"],
    purpose: :intergreen(Intergreen { from: "turn", to: "road", seconds: 20 }),
    allowed: 9,
  }
}

test "a cycle that the maximums can't fill is refused with the longest that they can" {
  roads = with_maximums(site(71, [car("a", 900), car("b", 300)], "a | b"), [40, 20])
  expect draft(roads) fails CycleTooLong { cycle: 71, longest: 70 }
  expect draft(Intersection { ..roads, cycle: 70 }) succeeds
  expect draft(with_maximums(site(46, [car("a", 900)], "a"), [40])) fails CycleTooLong {
    cycle: 46,
    longest: 45,
  }
}
