// Short ways for tests to describe an intersection, and to read its plan.

import ./intersection {
  Count, Crossing, Intergreen, Intersection, Meters, Movement, PositiveSeconds, Seconds, Stage,
  Traffic,
}
import ./plan { Plan }

pub fn car(name: Str, count: Count, minimum: PositiveSeconds = 7) -> Movement {
  :car(Traffic { name, count, lane_capacity: 1800, minimum })
}

pub fn bus(name: Str, count: Count) -> Movement {
  :bus(Traffic { name, count, lane_capacity: 900 })
}

pub fn crossing(name: Str, length: Meters) -> Movement { :pedestrian(Crossing { name, length }) }

pub fn intergreen(from: Str, to: Str, seconds: Seconds) -> Intergreen {
  Intergreen { from, to, seconds }
}

// `sequence` lists each stage's movements, as in "east west | north". Stages are named from "1".
pub fn site(
  cycle: PositiveSeconds,
  movements: [Movement],
  sequence: Str,
  clearance: Seconds = 5,
  intergreens: [Intergreen] = [],
) -> Intersection {
  var stages = List<Stage>()
  for names in sequence.split('|') {
    stages.push(Stage {
      name: "{stages.size + 1}",
      movements: names.words().map(name => "{name}"),
      clearance,
    })
  }

  Intersection { cycle, movements, conflicts: [], stages, intergreens }
}

pub fn with_maximums(take base: Intersection, maximums: [PositiveSeconds?]) -> Intersection {
  for at, maximum in maximums { base.stages[at].maximum = maximum }
  base
}

// Extending the bus by 4 s costs less here than extending it by 3 s.
pub fn bus_that_gains_extra() -> Intersection {
  movements: List<Movement> = [
    :car(Traffic { name: "a", count: 600, lane_capacity: 1800, minimum: 2 }),
    :car(Traffic { name: "b", count: 257, lane_capacity: 1651, lanes: 2, minimum: 2 }),
    :bus(Traffic { name: "bus", count: 300, lane_capacity: 1200, lanes: 3, minimum: 3 }),
    :pedestrian(Crossing { name: "walk", length: 3.52, walking_speed: 1.76, step_off: 4 }),
    :bus(Traffic { name: "c", count: 1824, lane_capacity: 1255, lanes: 3, minimum: 2 }),
    :bus(Traffic { name: "d", count: 1833, lane_capacity: 815, minimum: 1 }),
  ]
  var small = site(22, movements, "a bus d | b bus walk | a walk | b c d")
  for at, clearance in [0, 0, 1, 1] { small.stages[at].clearance = clearance }
  small
}

pub fn stage_greens(timed: Plan) -> List<Int> { timed.stages().map(stage => stage.green) }
