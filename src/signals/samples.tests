// Short ways for tests to describe an intersection.

import ./intersection {
  Count, Crossing, Intergreen, Intersection, Meters, Movement, PositiveSeconds, Seconds, Stage,
  Traffic,
}

pub fn car(name: Str, count: Count, minimum: PositiveSeconds = 7) -> Movement {
  :car(Traffic { name, count, lane_capacity: 1800, minimum })
}

pub fn bus(name: Str, count: Count) -> Movement {
  :bus(Traffic { name, count, lane_capacity: 900 })
}

pub fn crossing(name: Str, length: Meters) -> Movement { :pedestrian(Crossing { name, length }) }

pub fn intergreen(from: Str, to: Str, seconds: Seconds) -> Intergreen {
  Intergreen { from, to, seconds }
}

// `sequence` lists each stage's movements, as in "east west | north". Stages are named from "1".
pub fn site(
  cycle: PositiveSeconds,
  movements: [Movement],
  sequence: Str,
  clearance: Seconds = 5,
  intergreens: [Intergreen] = [],
) -> Intersection {
  var stages = List<Stage>()
  for names in sequence.split('|') {
    stages.push(Stage {
      name: "{stages.size + 1}",
      movements: names.words().map(name => "{name}"),
      clearance,
    })
  }

  Intersection { cycle, movements, conflicts: [], stages, intergreens }
}

pub fn with_maximums(take base: Intersection, maximums: [PositiveSeconds?]) -> Intersection {
  for at, maximum in maximums { base.stages[at].maximum = maximum }
  base
}

// Each crossing is at its minimum, so the bus's two greens can only grow together.
pub fn bus_between_crossings() -> Intersection {
  movements =
    [bus("bus", 10), car("side", 300)] + ["p", "q", "r", "s"].map(name => crossing(name, 21.6))
  site(60, movements, "bus s p | side p q | bus q r | side r s")
}
