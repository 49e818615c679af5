import ./samples { car, crossing, intergreen, site }

test "a crossing's time is rounded up to a whole second" {
  expect crossing("walk", 12).minimum() == 17
  expect crossing("walk", 12.01).minimum() == 18
  slow = Crossing { name: "walk", length: 12, walking_speed: 0.8, step_off: 4 }
  expect Movement.pedestrian(slow).minimum() == 19
}

fn check_pair(sequence: Str, conflicts: [(Text, Text)] = []) {
  Intersection { ..site(90, [car("a", 100), crossing("b", 12)], sequence), conflicts }.check()
}

test "conflicting movements can't share a stage" {
  check_pair("a | b", [("a", "b")])
  expect check_pair("a | a b", [("a", "b")]) fails :conflict("2", "a", "b")
  expect check_pair("a | a b", [("b", "a")]) fails :conflict("2", "b", "a")
  expect check_pair("a | b", [("a", "a")]) fails :conflicts_with_itself("a")
}

test "every movement needs a stage, but a stage may be all red" {
  check_pair("a | | b")
  expect check_pair("a | a") fails :never_served("b")
  expect Intersection { ..site(90, [], ""), stages: [] }.check() fails :no_stages
}

test "a name has to mean exactly one thing" {
  expect check_pair("a | b c") fails :unknown_movement("c")
  expect check_pair("a b", [("a", "B")]) fails :unknown_movement("B")
  expect check_pair("a b", [("A", "b")]) fails :unknown_movement("A")
  expect site(90, [car("a", 1), crossing("a", 9)], "a").check() fails :repeated_movement("a")

  var twins = site(90, [car("a", 1)], "a | a")
  twins.stages[1].name = "1"
  expect twins.check() fails :repeated_stage("1")
}

fn three_roads(sequence: Str, intergreens: [Intergreen], clearance: Seconds = 5) -> Intersection {
  site(90, ["a", "b", "c"].map(name => car(name, 100)), sequence, clearance, intergreens)
}

fn check_intergreen(from: Str, to: Str) {
  three_roads("a | b c", [intergreen(from, to, 0)]).check()
}

test "an intergreen is between two movements that share no stage, even if it's 0 s" {
  expect check_intergreen("x", "a") fails :unknown_movement("x")
  expect check_intergreen("a", "x") fails :unknown_movement("x")
  expect check_intergreen("a", "a") fails :conflicts_with_itself("a")
  expect check_intergreen("c", "b") fails :conflict("2", "c", "b")
}

test "each direction may be given once" {
  both: List<Intergreen> = [intergreen("a", "b", 5), intergreen("b", "a", 4)]
  three_roads("a | b c", both).check()
  repeated = three_roads("a | b c", both + [intergreen("a", "b", each(3, 5))])
  expect repeated.check() fails :repeated_intergreen("a", "b")
}

test "a clearance that's too short is refused with the longest intergreen across it" {
  entries = [intergreen("a", "b", 6), intergreen("a", "c", 7)]
  three_roads("a | b c", entries, clearance: 7).check()
  expect three_roads("a | b c", entries, clearance: each(5, 6)).check() fails :short_clearance(
    "1",
    Intergreen { from: "a", to: "c", seconds: 7 },
  )
  expect three_roads("b c | a", entries).check() fails :short_clearance("2", _)

  tied = three_roads("a | b c", [intergreen("a", "c", 7), intergreen("a", "b", 7)])
  expect tied.check() fails :short_clearance("1", Intergreen { to: "c", .. })
}

test "an intergreen asks nothing of a clearance if there's a stage in between" {
  expect three_roads("a | b | c", [intergreen("a", "c", 30)], clearance: 0).check() succeeds
}

fn leaving_out(stage: Size, take roads: Intersection) -> Intersection {
  roads.stages[stage].clearance = none
  roads
}

test "a clearance that's left out is what its stage needs, and one that's given stays" {
  entries = [
    intergreen("a", "b", 6),
    intergreen("a", "c", 7),
    intergreen("b", "a", 30),
    intergreen("c", "a", 4),
  ]
  roads = three_roads("a | b c | c", entries, clearance: 9)
  expect leaving_out(0, roads).clearances() == [7, 9, 9]
  expect leaving_out(1, roads).clearances() == [9, 0, 9]
  expect leaving_out(2, roads).clearances() == [9, 9, 4]
}

test "a clearance may only be left out if every conflict has an intergreen in both directions" {
  var roads = leaving_out(1, three_roads("a | b | c", []))
  expect roads.check() fails :missing_clearance("2")
  roads.intergreens.push(intergreen("a", "b", 0))
  expect roads.check() fails :missing_intergreen("b", "a")
  roads.intergreens.push(intergreen("b", "a", 0))
  expect roads.check() succeeds

  roads.conflicts.push(("a", "c"))
  expect roads.check() fails :missing_intergreen("a", "c")
  roads.intergreens.push(intergreen("a", "c", 0))
  expect roads.check() fails :missing_intergreen("c", "a")
  roads.intergreens.push(intergreen("c", "a", 0))
  expect roads.check() succeeds
}
