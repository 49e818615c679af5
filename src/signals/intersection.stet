// What the technician supplies, and the check that it makes sense.

part clearances

import json { Json }
import ./ring { next_stage }

// Traffic is counted by the hour, so a longer cycle would have no meaning.
pub type Seconds = Int where 0 <= it <= 3600
pub type PositiveSeconds = Int where 1 <= it <= 3600

// These ranges are far beyond any road's. They let loads be compared exactly, with no overflow.
pub type Count = Int where 0 <= it <= 1_000_000
pub type LaneCapacity = Int where 1 <= it <= 1_000_000
pub type Lanes = Int where 1 <= it <= 100
pub type Meters = Decimal(2) where 0.01 <= it <= 1000
pub type MetersPerSecond = Decimal(2) where 0.1 <= it <= 10

pub type Name = Text where not it.is_blank(), "can't be blank"

pub data Traffic {
  name: Name,
  count: Count,                 // vehicles per hour
  lane_capacity: LaneCapacity,  // vehicles that one lane passes in an hour of green
  lanes: Lanes = 1,
  minimum: PositiveSeconds = 7,
}

pub data Crossing {
  name: Name,
  length: Meters,
  walking_speed: MetersPerSecond = 1.2,
  step_off: Seconds = 7,  // how far into the green someone may still start to cross
}

pub type Movement = car(Traffic) | bus(Traffic) | pedestrian(Crossing)

// The clearance follows the stage's green. If it's left out, the intergreens decide it.
pub data Stage {
  name: Name,
  movements: List<Text>,
  clearance: Seconds? = none,
  maximum: PositiveSeconds? = none,  // the longest that the stage's own green may be
}

// At least this long passes from the end of every green of `from` to the next start of `to`'s.
pub data Intergreen { from: Text, to: Text, seconds: Seconds }

pub data Intersection {
  cycle: PositiveSeconds,
  movements: List<Movement>,
  conflicts: List<(Text, Text)>,  // With no default, this can't be forgotten.
  stages: List<Stage>,            // The first stage follows the last.
  intergreens: List<Intergreen> = [],
}

pub Movement is Json { tag = :member("type") }
pub Stage is Json { null_is_none = false }
pub Intersection is Json

pub fn Movement.name(self) -> Str {
  match self {
    :car(traffic) | :bus(traffic) => traffic.name
    :pedestrian(crossing) => crossing.name
  }
}

pub fn Traffic.capacity(self) -> Int { @lanes * @lane_capacity }

// The shortest green that the movement may be shown.
pub fn Movement.minimum(self) -> Int {
  claim result >= 1
  claim match self {
    :car(traffic) | :bus(traffic) => result == traffic.minimum
    :pedestrian(crossing) =>
      crossing.is_crossed_in(result) and not crossing.is_crossed_in(result - 1)
  }

  match self {
    :car(traffic) | :bus(traffic) => traffic.minimum
    :pedestrian(crossing) =>
      crossing.step_off + crossing.length.units.ceil_div(crossing.walking_speed.units)
  }
}

// Whether the last person to step off reaches the far curb within a green of this length.
pub spec fn Crossing.is_crossed_in(self, seconds: Int) -> Bool {
  (seconds - @step_off) * @walking_speed.units >= @length.units
}

pub fn Stage.serves(self, movement: Str) -> Bool { @movements.any(name => name == movement) }

pub type Mistake =
  | no_stages
  | repeated_movement(Text)
  | repeated_stage(Text)
  | unknown_movement(Text)
  | never_served(Text)
  | conflicts_with_itself(Text)
  | conflict(stage: Text, one: Text, other: Text)
  | repeated_intergreen(from: Text, to: Text)
  | short_clearance(stage: Text, needed: Intergreen)
  | missing_clearance(stage: Text)
  | missing_intergreen(from: Text, to: Text)

pub Mistake is Shown {
  fn text(self) -> Text {
    match self {
      :no_stages => "there are no stages"
      :repeated_movement(name) => "two movements are named \"{name}\""
      :repeated_stage(name) => "two stages are named \"{name}\""
      :unknown_movement(name) => "there is no movement named \"{name}\""
      :never_served(name) => "\"{name}\" isn't in any stage"
      :conflicts_with_itself(name) => "\"{name}\" is said to conflict with itself"
      :conflict(stage, one, other) =>
        "\"{one}\" and \"{other}\" conflict, but both run in stage \"{stage}\""
      :repeated_intergreen(from, to) => "the intergreen from \"{from}\" to \"{to}\" is given twice"
      :short_clearance(stage, needed) =>
        "stage \"{stage}\" needs a clearance of {needed.seconds} s, "
          + "for the intergreen from \"{needed.from}\" to \"{needed.to}\""
      :missing_clearance(stage) =>
        "stage \"{stage}\" has no clearance, and there are no intergreens to work it out from"
      :missing_intergreen(from, to) =>
        "a clearance is left out, but there is no intergreen from \"{from}\" to \"{to}\""
    }
  }
}

// The names are clear, every movement has a stage, no stage has two that conflict, and the
// intergreens and clearances agree.
pub spec fn Intersection.is_sound(self) -> Bool {
  @stages.size > 0
    and @has_clear_names()
    and (every movement in @movements {
      any stage in @stages { stage.serves(movement.name()) }
    })
    and (every pair in @conflicts {
      every stage in @stages { not (stage.serves(pair.0) and stage.serves(pair.1)) }
    })
    and @has_sound_intergreens()
    and @has_sound_clearances()
}

// Each is between two movements that share no stage, and no direction is given twice.
pub spec fn Intersection.has_sound_intergreens(self) -> Bool {
  every later, entry in @intergreens {
    @has_movement(entry.from)
      and @has_movement(entry.to)
      and entry.from != entry.to
      and (every stage in @stages { not (stage.serves(entry.from) and stage.serves(entry.to)) })
      and every earlier in 0..later { not @intergreens[earlier].is_for(entry.from, entry.to) }
  }
}

pub spec fn Intergreen.is_for(self, from: Str, to: Str) -> Bool { @from == from and @to == to }

// No name is given twice, and every one that's used is a movement's.
pub spec fn Intersection.has_clear_names(self) -> Bool {
  (every later, movement in @movements {
    every earlier in 0..later { @movements[earlier].name() != movement.name() }
  })
    and (every later, stage in @stages {
      every earlier in 0..later { @stages[earlier].name != stage.name }
    })
    and (every stage in @stages {
      every name in stage.movements { @has_movement(name) }
    })
    and every pair in @conflicts { @has_movement(pair.0) and @has_movement(pair.1) }
}

pub spec fn Intersection.has_movement(self, name: Str) -> Bool {
  any movement in @movements { movement.name() == name }
}

// Fails with the first mistake that it finds.
pub fn Intersection.check(self) fails Mistake {
  claim succeeds == @is_sound()

  if @stages.is_empty() { fail :no_stages }
  @check_names()

  for movement in @movements {
    if not @stages.any(stage => stage.serves(movement.name())) {
      fail :never_served(movement.name())
    }
  }

  for (one, other) in @conflicts { @check_apart(one, other) }
  @check_intergreens()
  @check_clearances()
}

fn Intersection.check_apart(self, one: Str, other: Str) fails Mistake {
  if one == other { fail :conflicts_with_itself(one) }
  if @stages.first_where(each => each.serves(one) and each.serves(other)) is some(stage) {
    fail :conflict(stage.name, one, other)
  }
}

fn Intersection.check_intergreens(self) fails Mistake {
  claim succeeds == @has_sound_intergreens()

  var directions = Set<(Text, Text)>()
  for at, entry in @intergreens {
    invariant every from: Text, to: Text {
      directions.has((from, to)) == any earlier in 0..at { @intergreens[earlier].is_for(from, to) }
    }

    @check_known(entry.from)
    @check_known(entry.to)
    @check_apart(entry.from, entry.to)
    if directions.has((entry.from, entry.to)) { fail :repeated_intergreen(entry.from, entry.to) }
    directions.add((entry.from, entry.to))
  }
}

fn Intersection.check_known(self, name: Str) fails Mistake {
  if not @movements.any(movement => movement.name() == name) { fail :unknown_movement(name) }
}

// A misspelled name could otherwise hide a conflict.
fn Intersection.check_names(self) fails Mistake {
  claim succeeds == @has_clear_names()

  var movements = Set<Text>(), stages = Set<Text>()
  for at, movement in @movements {
    invariant every name: Text {
      movements.has(name) == any earlier in 0..at { @movements[earlier].name() == name }
    }

    if movements.has(movement.name()) { fail :repeated_movement(movement.name()) }
    movements.add(movement.name())
  }

  for at, stage in @stages {
    invariant every name: Text {
      stages.has(name) == any earlier in 0..at { @stages[earlier].name == name }
    }

    if stages.has(stage.name) { fail :repeated_stage(stage.name) }
    stages.add(stage.name)
    for name in stage.movements {
      if not movements.has(name) { fail :unknown_movement(name) }
    }
  }

  for (one, other) in @conflicts {
    if not movements.has(one) { fail :unknown_movement(one) }
    if not movements.has(other) { fail :unknown_movement(other) }
  }
}
