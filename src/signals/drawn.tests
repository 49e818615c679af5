// Draws intersections from seeds, small enough for the model to try every timing.

import random
import ./intersection {
  Crossing, Intergreen, Intersection, Meters, MetersPerSecond, Movement, Stage, Traffic,
}
import ./model

pub type Kind = plain | with_intergreens | with_maximums

pub fn small_site(kind: Kind, seed: u64) -> Intersection {
  match kind {
    :plain => plain_site(seed)
    :with_intergreens => site_with_intergreens(seed)
    :with_maximums => site_with_maximums(seed)
  }
}

// Its movements may be in any set of stages.
fn plain_site(seed: u64) -> Intersection {
  var rng = random.new(seed)
  var stages = List.filled_by(1 + rng.below(5), at => Stage {
    name: "s{at}",
    movements: [],
    clearance: rng.below(3),
  })

  var movements = List<Movement>()
  for at in 0..1 + rng.below(6) {
    name = "m{at}"
    home = rng.below(stages.size)
    for stage in 0..stages.size {
      if stage == home or rng.below(4) == 0 { stages[stage].movements.push(name) }
    }

    movements.push(match rng.below(3) {
      0 => :car(draw_traffic(edit rng, name))
      1 => :bus(draw_traffic(edit rng, name))
      else => :pedestrian(draw_crossing(edit rng, name))
    })
  }

  var conflicts = List<(Text, Text)>()
  for one in movements.map(movement => "{movement.name()}") {
    for other in movements.map(movement => "{movement.name()}") {
      are_apart = not stages.any(stage => stage.movements.has(one) and stage.movements.has(other))
      if are_apart and rng.below(2) == 0 { conflicts.push((one, other)) }
    }
  }

  var site = Intersection { cycle: 1, movements, conflicts, stages }
  site.cycle = model.clearances(site).sum() + stages.size + rng.below(13)
  site
}

// The intergreens are long where a stage lies between the two movements. Half of these have one for
// every pair that's never green together, and some of their stages leave out the clearance.
fn site_with_intergreens(seed: u64) -> Intersection {
  var site = plain_site(seed), rng = random.new(~seed)
  shortest = List.filled(site.stages.size, 1)
  has_every_pair = rng.below(2) == 0
  var stages = copy site.stages, intergreens = List<Intergreen>()
  for edit stage in stages {
    if has_every_pair and rng.below(3) > 0 { stage.clearance = none }
  }

  for one, from in site.movements {
    for other, to in site.movements {
      if model.are_green_together(site, shortest, one, other) { continue }
      if not has_every_pair and rng.below(4) == 0 { continue }
      var entry = Intergreen { from: from.name(), to: to.name(), seconds: rng.below(12) }
      for at, clearance in model.clearances(site) {
        if model.is_across(site, at, entry) and entry.seconds > clearance {
          entry.seconds = rng.below(clearance + 1)
        }
      }

      intergreens.push(entry)
    }
  }

  if intergreens.is_empty() { return site }
  rng.shuffle(edit intergreens)
  Intersection { ..site, cycle: site.cycle + rng.below(5), stages, intergreens }
}

// Most of the stages have a maximum. Half of these have intergreens too.
fn site_with_maximums(seed: u64) -> Intersection {
  var rng = random.new(seed ^ 0x5555)
  var site = if rng.below(2) == 0 { plain_site(seed) } else { site_with_intergreens(seed) }
  for edit stage in site.stages {
    if rng.below(5) < 3 { stage.maximum = 1 + rng.below(9) }
  }

  site
}

// Equally busy buses that are each in three of seven stages. They overlap so much that whole
// seconds often don't work out, which a small site seldom shows.
pub fn tangled_site(seed: u64) -> Intersection {
  var rng = random.new(seed)
  var stages = List.filled_by(7, at => Stage { name: "s{at}", movements: [], clearance: 0 })
  var movements = List<Movement>()
  for at in 0..12 {
    name = "m{at}"
    var order = List<Size>.filled_by(stages.size, stage => stage)
    rng.shuffle(edit order)
    for stage in order[..3] { stages[stage].movements.push(name) }
    movements.push(:bus(Traffic { name, count: 500, lane_capacity: 900, minimum: 1 }))
  }

  Intersection { cycle: 13 + rng.below(2), movements, conflicts: [], stages }
}

// Most of the numbers are round, so that loads often tie or come to exactly 100%.
fn draw_traffic(edit rng: random.Rng, name: Str) -> Traffic {
  is_round = rng.below(4) > 0
  Traffic {
    name,
    count: if is_round { 100 * rng.below(9) } else { rng.below(2000) },
    lane_capacity: if is_round { 300 * (1 + rng.below(6)) } else { 1 + rng.below(2000) },
    lanes: 1 + rng.below(3),
    minimum: 1 + rng.below(4),
  }
}

// The walk takes up to 3 seconds, and often a whole number of them.
fn draw_crossing(edit rng: random.Rng, name: Str) -> Crossing {
  speed = 10 + rng.below(191)
  length = if rng.below(3) == 0 { speed * (1 + rng.below(3)) } else { 1 + rng.below(3 * speed) }
  Crossing {
    name,
    length: Meters.units(length),
    walking_speed: MetersPerSecond.units(speed),
    step_off: rng.below(5),
  }
}
