import ./intersection { Traffic }
import ./plan { draft }
import ./samples { car, crossing, site, stage_greens }

test "green goes in proportion to traffic per lane" {
  expect stage_greens(draft(site(90, [car("a", 900), car("b", 300)], "a | b"))) == [60, 20]

  wide = Movement.car(Traffic { name: "a", count: 900, lane_capacity: 1800, lanes: 3 })
  expect stage_greens(draft(site(90, [wide, car("b", 300)], "a | b"))) == [40, 40]
}

test "a crossing keeps its minimum against any traffic" {
  expect stage_greens(draft(site(90, [car("a", 1_000_000), crossing("walk", 24)], "a | walk")))
    == [53, 27]
}

test "a spanning movement takes its seconds in the stage where they also help another" {
  movements = [car("through", 1200), car("quiet", 10), car("busy", 600), car("side", 300)]
  expect stage_greens(draft(site(90, movements, "through quiet | through busy | side")))
    == [7, 52, 16]
  expect stage_greens(draft(site(90, movements, "through busy | side | through quiet")))
    == [52, 16, 7]
}

test "both greens of a movement count toward its load" {
  movements = [car("twice", 500), car("a", 400), car("b", 100), car("c", 100), car("d", 100)]
  expect stage_greens(draft(site(90, movements, "twice a | b | twice c | d"))) == [40, 10, 10, 10]
  expect draft(site(90, movements, "twice a | b | twice c | d")).load_percent(0) == 50
}

test "a tie goes to the shorter green, and then to the movement that's listed first" {
  expect stage_greens(draft(site(91, [car("b", 500), car("a", 500)], "a | b"))) == [40, 41]
  expect stage_greens(draft(site(90, [car("a", 0), crossing("walk", 24)], "a | walk"))) == [40, 40]
}

test "a load is over 100% as soon as more arrives than can leave" {
  expect draft(site(80, [car("a", 900), crossing("b", 27.6)], "a | b")).load_percent(0) == 100
  overloaded = draft(site(80, [car("a", 901), crossing("b", 27.6)], "a | b"))
  expect overloaded.load_percent(0) == 101
  expect overloaded.load_percent(1) is none
}

test "a movement's seconds move to whichever of its greens helps another" {
  movements = [car("twice", 900), car("quiet", 10), car("side", 300)]
  expect stage_greens(draft(site(100, movements, "twice | side | twice quiet | side")))
    == [7, 10, 53, 10]
}

test "stages are as even as they can be where it makes no difference to any movement" {
  expect stage_greens(draft(site(100, [car("a", 900), car("b", 300)], "a | b | a | b")))
    == [30, 10, 30, 10]
  expect stage_greens(draft(site(90, [], "|"))) == [40, 40]
}

test "loads are compared exactly at the ends of every range" {
  (lanes, lane_capacity, percent) = each((100, 1_000_000, 2), (1, 1, 200_000_000))
  one = Traffic { name: "a", count: 999_999, lane_capacity, lanes }
  other = Traffic { ..one, name: "b", count: 1_000_000 }
  base = draft(site(3600, [:car(one), :car(other)], "a | b", clearance: 0))
  expect stage_greens(base) == [1800, 1800]
  expect base.load_percent(1) == percent

  odd = draft(site(3599, [:car(one), :car(other)], "a | b", clearance: 0))
  expect stage_greens(odd) == [1799, 1800]
}

// Some of the offers here could be met in half seconds, in many ways, but never in whole ones.
test "a sequence that runs three times a cycle is shared out" {
  movements = ["a", "b", "c", "d", "e", "f"].map(name => car(name, 500))
  sequence = List<Text>.filled(3, "a b c | a d e | b d f | c e f").join("|")
  base = draft(site(238, movements, sequence, clearance: 3))
  expect List.filled_by(6, at => base.total_green(at)) == [111, 101, 110, 110, 101, 109]
}
