// A slow and obvious model for the tests. It tries every timing, and watches each light second by
// second. A timing is a green time for each stage.

import ./intersection { Intergreen, Intersection, Movement }

// Each is as it's given, or else the least that keeps the intergreens to the next stage.
pub fn clearances(site: Intersection) -> List<Int> {
  List.filled_by(site.stages.size, at => {
    if site.stages[at].clearance is some(given) { return given }
    var seconds = 0
    while site.intergreens.any(entry => entry.seconds > seconds and is_across(site, at, entry)) {
      seconds += 1
    }

    seconds
  })
}

// Whether the intergreen runs from this stage to the next.
pub fn is_across(site: Intersection, stage: Size, entry: Intergreen) -> Bool {
  site.stages[stage].movements.has(entry.from)
    and site.stages[(stage + 1) % site.stages.size].movements.has(entry.to)
}

// Whether the movement is green, for each second of the cycle.
pub fn lights(site: Intersection, timing: [Int], movement: Size) -> List<Bool> {
  is_in = site.stages.map(stage => stage.movements.has(site.movements[movement].name()))
  var seconds = List<Bool>()
  for at, clearance in clearances(site) {
    seconds.grow_by(timing[at], is_in[at])
    seconds.grow_by(clearance, is_in[at] and is_in[(at + 1) % is_in.size])
  }

  seconds
}

pub fn are_green_together(site: Intersection, timing: [Int], one: Size, other: Size) -> Bool {
  others = lights(site, timing, other)
  for second, is_green in lights(site, timing, one) {
    if is_green and others[second] { return true }
  }

  false
}

// Each movement's seconds of green.
pub fn totals(site: Intersection, timing: [Int]) -> List<Int> {
  List.filled_by(
    site.movements.size,
    movement => lights(site, timing, movement).count(is_green => is_green),
  )
}

// The fewest seconds that ever lie between a green second of `from` and a later one of `to`.
pub fn gets(site: Intersection, timing: [Int], entry: Intergreen) -> Int {
  from = lights(site, timing, position(site, entry.from))
  to = lights(site, timing, position(site, entry.to))
  var fewest = from.size
  for second, is_green in from {
    if not is_green { continue }
    var waited = 0
    while not to[(second + 1 + waited) % to.size] { waited += 1 }
    fewest = min(fewest, waited)
  }

  fewest
}

pub fn position(site: Intersection, name: Str) -> Size {
  site.movements.find_where(movement => movement.name() == name) else panic("the name is known")
}

fn is_long_enough(movement: Movement, seconds: Int) -> Bool {
  match movement {
    :car(traffic) | :bus(traffic) => seconds >= traffic.minimum
    :pedestrian(crossing) =>
      crossing.walking_speed.units * (seconds - crossing.step_off) >= crossing.length.units
  }
}

// How long each of the movement's greens lasts.
pub fn green_times(site: Intersection, timing: [Int], movement: Size) -> List<Int> {
  seconds = lights(site, timing, movement)
  red = seconds.find(false) else 0
  from_red = seconds[red..] + seconds[..red]
  from_red.split_where(is_green => not is_green).map(green => green.size).filter(size => size > 0)
}

fn keeps_every_rule(site: Intersection, timing: [Int]) -> Bool {
  for at, stage in site.stages {
    if stage.maximum is some(maximum) and timing[at] > maximum { return false }
  }

  for at, movement in site.movements {
    for green in green_times(site, timing, at) {
      if not is_long_enough(movement, green) { return false }
    }
  }

  site.intergreens.all(entry => gets(site, timing, entry) >= entry.seconds)
}

// Runs the plan, the other timing for one cycle, and the plan again. Returns whether every green
// that starts and ends in that time is long enough, and every intergreen is kept.
pub fn can_interrupt(site: Intersection, plan: [Int], other: [Int]) -> Bool {
  shown = List.filled_by(
    site.movements.size,
    at => lights(site, plan, at) + lights(site, other, at) + lights(site, plan, at),
  )
  for at, movement in site.movements {
    first_red = shown[at].find(false) else continue
    var green = 0
    for is_green in shown[at][first_red..] {
      if not is_green and green > 0 and not is_long_enough(movement, green) { return false }
      green = if is_green { green + 1 } else { 0 }
    }
  }

  for entry in site.intergreens {
    to = shown[position(site, entry.to)]
    for second, is_green in shown[position(site, entry.from)] {
      if is_green and to[second..].first_items(entry.seconds + 1).has(true) { return false }
    }
  }

  true
}

fn splits(seconds: Int, parts: Int) -> List<List<Int>> {
  if parts == 1 {
    return if seconds >= 1 { [[seconds]] } else { [] }
  }

  var all = List<List<Int>>()
  for last in 1..seconds {
    for rest in splits(seconds - last, parts - 1) { all.push(rest + [last]) }
  }

  all
}

pub fn allowed_timings(site: Intersection, cycle: Int) -> List<List<Int>> {
  splits(cycle - clearances(site).sum(), site.stages.size)
    .filter(timing => keeps_every_rule(site, timing))
}

pub fn load(site: Intersection, movement: Size, green: Int) -> F64 {
  match site.movements[movement] {
    :car(traffic) | :bus(traffic) =>
      F64(traffic.count * site.cycle) / F64(traffic.lanes * traffic.lane_capacity * green)
    :pedestrian(_) => 0.0
  }
}

// The least whole percentage of what the green can pass that covers the arrivals.
pub fn load_percent(site: Intersection, movement: Size, green: Int) -> Int? {
  match site.movements[movement] {
    :car(traffic) | :bus(traffic) => {
      var percent = 0
      while percent * traffic.lanes * traffic.lane_capacity * green
          < 100 * traffic.count * site.cycle {
        percent += 1
      }

      percent
    }
    :pedestrian(_) => none
  }
}

// Whether `other` gives the movement more green, and all who pay are still less loaded than it was.
pub fn is_fairer_to(site: Intersection, movement: Size, greens: [Int], other: [Int]) -> Bool {
  for payer, green in other {
    if green < greens[payer]
        and load(site, payer, green) >= load(site, movement, greens[movement]) {
      return false
    }
  }

  other[movement] > greens[movement]
}

// Each movement's seconds of green, and then each stage's.
pub fn shares(site: Intersection, timing: [Int]) -> List<Int> { totals(site, timing) + timing }

// Returns those of the `allowed` shares that are left once the movements have bid. Each may bid
// up to its share in `ceilings`, if there are any.
pub fn movements_bid(
  site: Intersection,
  allowed: [List<Int>],
  ceilings: [Int] = [],
) -> List<List<Int>> {
  bid(site, allowed, ceilings, 0, site.movements.size)
}

pub fn stages_bid(
  site: Intersection,
  allowed: [List<Int>],
  ceilings: [Int] = [],
) -> List<List<Int>> {
  bid(site, allowed, ceilings, site.movements.size, site.stages.size)
}

// Follows the rule to the letter. Each second is offered to the most loaded bidder that's under its
// ceiling, and is granted if any of the `allowed` shares has room for it beside those already
// granted.
fn bid(
  site: Intersection,
  allowed: [List<Int>],
  ceilings: [Int],
  first: Size,
  count: Size,
) -> List<List<Int>> {
  var possible = copy allowed
  var granted = List.filled_by(site.movements.size, movement => total_minimum(site, movement))
    + List.filled(site.stages.size, 1)

  var bidders = List<Size>.filled_by(count, at => first + at)
  while bidders.min_by(at => rank(site, at, granted[at])) is some(winner) {
    if granted[winner] < (ceilings.get(winner) else site.cycle)
        and possible.any(each => each[winner] > granted[winner]) {
      granted[winner] += 1
      possible.retain(each => each[winner] >= granted[winner])
    } else {
      bidders.retain(at => at != winner)
    }
  }

  possible
}

// The highest load comes first, then the shortest green, and then the first that's listed.
fn rank(site: Intersection, bidder: Size, green: Int) -> (F64, Int, Size) {
  (if bidder < site.movements.size { -load(site, bidder, green) } else { 0.0 }, green, bidder)
}

// A movement's minimum, for each time that it turns green.
fn total_minimum(site: Intersection, movement: Size) -> Int {
  var minimum = 1
  while not is_long_enough(site.movements[movement], minimum) { minimum += 1 }

  minimum * green_times(site, List.filled(site.stages.size, 1), movement).size
}
