import ./samples { car, crossing, site }

test "a crossing's time is rounded up to a whole second" {
  expect crossing("walk", 12).minimum() == 17
  expect crossing("walk", 12.01).minimum() == 18
  slow = Crossing { name: "walk", length: 12, walking_speed: 0.8, step_off: 4 }
  expect Movement.pedestrian(slow).minimum() == 19
}

fn check_pair(sequence: Str, conflicts: [(Text, Text)] = []) {
  Intersection { ..site(90, [car("a", 100), crossing("b", 12)], sequence), conflicts }.check()
}

test "conflicting movements can't share a stage" {
  check_pair("a | b", [("a", "b")])
  expect check_pair("a | a b", [("a", "b")]) fails :conflict("2", "a", "b")
  expect check_pair("a | a b", [("b", "a")]) fails :conflict("2", "b", "a")
  expect check_pair("a | b", [("a", "a")]) fails :conflicts_with_itself("a")
}

test "every movement needs a stage, but a stage may be all red" {
  check_pair("a | | b")
  expect check_pair("a | a") fails :never_served("b")
  expect Intersection { ..site(90, [], ""), stages: [] }.check() fails :no_stages
}

test "a name has to mean exactly one thing" {
  expect check_pair("a | b c") fails :unknown_movement("c")
  expect check_pair("a b", [("a", "B")]) fails :unknown_movement("B")
  expect check_pair("a b", [("A", "b")]) fails :unknown_movement("A")
  expect site(90, [car("a", 1), crossing("a", 9)], "a").check() fails :repeated_movement("a")

  var twins = site(90, [car("a", 1)], "a | a")
  twins.stages[1].name = "1"
  expect twins.check() fails :repeated_stage("1")
}
