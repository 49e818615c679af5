import ./drawn
import ./intersection { Intersection }
import ./maximums { MaximumTooShort }
import ./model
import ./plan { CycleTooLong, CycleTooShort, draft }
import ./samples { bus, car, crossing, intergreen, site, stage_greens }

fn change(movement: Size, before: Int, after: Int) -> Change { Change { movement, before, after } }

// The stages' greens are 14, 28, 14 and 17 seconds.
fn busy_corner() -> Plan {
  movements = [
    bus("bus", 10),
    car("along", 200),
    car("main", 400),
    car("side", 200),
    crossing("walk", 12),
  ]
  draft(site(93, movements, "bus along | main | side | walk"))
}

test "payers share the cost so that their loads stay level" {
  extension = extend(busy_corner(), "bus", 9)
  expect extension.bus == change(0, 14, 23)
  expect extension.payers == [change(2, 28, 22), change(3, 14, 11)]
  expect extension.gainers == [change(1, 14, 23)]
}

test "a gainer is reported wherever it's listed" {
  movements = [car("before", 200), bus("bus", 10), car("after", 100), car("side", 200)]
  extension = extend(draft(site(60, movements, "before bus after | side")), "bus", 5)
  expect extension.bus == change(1, 25, 30)
  expect extension.gainers == [change(0, 25, 30), change(2, 25, 30)]
  expect extension.payers == [change(3, 25, 20)]
}

test "an extension's seconds go in the stage where they also help the most loaded" {
  movements = [bus("bus", 20), car("busy", 1000), car("quiet", 10), car("side", 700)]
  extension = extend(draft(site(90, movements, "bus busy | bus quiet | side")), "bus", 10)
  expect extension.gainers == [change(1, 40, 50)]
}

test "an extension's seconds even out the stages where it makes no difference to any movement" {
  base = draft(site(100, [bus("bus", 10), car("side", 700)], "bus | side | bus | side"))
  expect stage_greens(extend(base, "bus", 10).plan) == [12, 28, 12, 28]
}

test "an extension stops at the others' minimums" {
  extension = extend(busy_corner(), "bus", 3600)
  expect stage_greens(extension.plan) == [42, 7, 7, 17]

  again = extend(extension.plan, "bus", 1)
  expect again.bus == change(0, 42, 42)
  expect again.payers.is_empty() and again.plan.stages() == extension.plan.stages()
}

test "a crossing can pay what it has above its minimum, and no more" {
  movements = [bus("bus", 10), car("side", 900), crossing("walk", 24)]
  extension = extend(draft(site(60, movements, "bus | side walk")), "bus", 30)
  expect extension.payers == [change(1, 43, 27), change(2, 43, 27)]
}

test "an extension can't take the green that an intergreen needs" {
  movements = [bus("bus", 10), crossing("walk", 12), car("side", 900)]
  base = draft(site(90, movements, "bus | walk | side", 2, [intergreen("walk", "bus", 24)]))
  expect stage_greens(extend(base, "bus", 3600).plan) == [47, 17, 20]
}

// The stages' greens in the plan, and with the bus extended by 10 s.
fn both_tables(corner: Intersection) -> (List<Int>, List<Int>) {
  base = draft(corner)
  extended = extend(base, "bus", 10).plan
  (stage_greens(base), stage_greens(extended))
}

test "a crossing that's green as the tables change keeps its minimum" {
  (sequence, plain, extended) = each<(Str, List<Int>, List<Int>)>(
    ("bus walk | main | side walk", [9, 51, 15], [19, 41, 15]),  // going back to the plan
    ("side walk | main | bus walk", [15, 51, 9], [15, 41, 19]),  // going into the extension
    ("side walk | bus walk | main", [15, 9, 51], [7, 19, 49]),   // Here no green spans the change.
  )
  movements = [bus("bus", 30), car("main", 900), car("side", 100), crossing("walk", 26)]
  expect both_tables(site(90, movements, sequence)) == (plain, extended)
}

test "an intergreen that's running as the tables change is kept" {
  movements = [bus("bus", 30), car("main", 900), car("side", 100), crossing("walk", 12)]
  corner = site(90, movements, "bus | main | walk | side", 2, [intergreen("walk", "main", 24)])
  expect both_tables(corner) == ([7, 47, 17, 11], [17, 37, 17, 11])
}

test "the bus gets less if a change of tables leaves no room for more" {
  movements = [
    bus("bus", 30),
    car("main", 900, minimum: 47),
    car("side", 100),
    crossing("walk", 26),
  ]
  expect both_tables(site(90, movements, "bus walk | main | side walk"))
    == ([9, 51, 15], [13, 47, 15])
}

test "a change of tables may take what a crossing has above its minimum" {
  movements = [bus("bus", 30), car("main", 600), car("side", 300), crossing("walk", 32)]
  expect both_tables(site(90, movements, "bus walk | main | side walk"))
    == ([7, 45, 23], [17, 36, 22])
}

test "only a bus can have priority" {
  name = each("main", "walk", "tram")
  expect extend(busy_corner(), name, 5) fails NoSuchBus { .. }
  expect "{NoSuchBus { name }}" == "there is no bus movement named \"{name}\""
}

// One bus's extension, as the model sees it.
type Trial {
  site: Intersection,
  bus: Size,
  due: Int,                   // the green that the bus asked for, or all that there's room for
  planned: List<Int>,         // each stage's green in the plan
  extended: List<Int>,        // and in the extension
  before: List<Int>,          // each movement's green in the plan
  after: List<Int>,           // and in the extension
  timings: [List<Int>],       // every timing that the extension could have had
  alternatives: [List<Int>],  // each movement's green in each of those
}

fn compare_with_model(small: Intersection, seconds: PositiveSeconds) {
  base = draft(small) catch CycleTooShort(_) | CycleTooLong(_) | MaximumTooShort(_) { return }
  planned = stage_greens(base)
  before = model.totals(small, planned)
  timings = model.allowed_timings(small, small.cycle)
    .filter(timing => model.can_interrupt(small, planned, timing))
  alternatives = timings.map(timing => model.totals(small, timing))

  for at, movement in small.movements {
    if movement is not :bus(_) { continue }
    extension = extend(base, movement.name(), seconds)
    extended = stage_greens(extension.plan)
    expect timings.has(extended)

    after = model.totals(small, extended)
    most = alternatives.map(other => other[at]).max() else panic("the plan itself is one of them")
    due = min(before[at] + seconds, most)
    trial = Trial {
      site: small,
      bus: at,
      due,
      planned,
      extended,
      before,
      after,
      timings,
      alternatives,
    }

    trial.expect_reported_by(extension)
    trial.expect_bus_gets_its_due()
    trial.expect_outcome_of_bidding()
    trial.expect_fair_payments()
    trial.expect_fair_gains()
    trial.expect_even_stages()
  }
}

fn Trial.expect_reported_by(self, extension: Extension) {
  changes = List.filled_by(@after.size, at => change(at, @before[at], @after[at]))
  expect extension.bus == changes[@bus]
  expect extension.payers == changes.filter(each => each.after < each.before)
  expect extension.gainers
    == changes.filter(each => each.after > each.before and each.movement != @bus)
  expect extension.plan.intergreens().map(entry => entry.gets)
    == @site.intergreens.map(entry => model.gets(@site, @extended, entry))
}

// It only gets more if less would be impossible, or cost someone more.
fn Trial.expect_bus_gets_its_due(self) {
  expect @after[@bus] >= @due
  for other in @alternatives {
    if @due <= other[@bus] < @after[@bus] { expect @costs_someone_more(other) }
  }
}

// Once the bus is served, the movements bid to keep what they had. The bus gets the least that's
// then possible, and the movements bid to gain. Then the stages do both.
fn Trial.expect_outcome_of_bidding(self) {
  had = model.shares(@site, @planned)
  var left = @timings.map(other => model.shares(@site, other)).filter(other => other[@bus] >= @due)
  left = model.movements_bid(@site, left, ceilings: had)
  least = left.map(other => other[@bus]).min() else panic("bidding always leaves a timing")
  left.retain(other => other[@bus] == least)
  left = model.movements_bid(@site, left)
  left = model.stages_bid(@site, left, ceilings: had)
  expect model.stages_bid(@site, left) == [model.shares(@site, @extended)]
}

// No payer could be let off, except at the cost of one that would then be at least as loaded.
fn Trial.expect_fair_payments(self) {
  kept = List.filled_by(@after.size, at => @kept_by(at))
  for payer in 0..@after.size {
    if @after[payer] >= @before[payer] { continue }
    expect not @alternatives.any(
      other => other[@bus] >= @due and model.is_fairer_to(@site, payer, kept, other)
    )
  }
}

// At the same cost, no movement could gain more, unless one that's as loaded gained less.
fn Trial.expect_fair_gains(self) {
  for other in @alternatives {
    if other[@bus] != @after[@bus] or @costs_someone_more(other) { continue }
    expect every at in 0..@after.size { not model.is_fairer_to(@site, at, @after, other) }
  }
}

// No stage has gained a second that a shorter one could have, with no movement noticing.
fn Trial.expect_even_stages(self) {
  for giver, green in @extended {
    for taker in 0..@extended.size {
      if green <= max(@planned[giver], @extended[taker] + 1) { continue }
      var moved = copy @extended
      moved[giver] -= 1
      moved[taker] += 1
      expect not @timings.has(moved) or model.totals(@site, moved) != @after
    }
  }
}

// How much of its green in the plan a movement still has in the extension.
fn Trial.kept_by(self, movement: Size) -> Int { min(@before[movement], @after[movement]) }

fn Trial.costs_someone_more(self, other: [Int]) -> Bool {
  any at, green in other { green < @kept_by(at) }
}

test "the bus gets all that it can, at the fairest cost" (seed: u64, seconds: PositiveSeconds) {
  compare_with_model(drawn.small_site(:plain, seed), seconds)
}

// Each crossing is at its minimum, so the bus could only gain by moving the one that wraps.
test "a crossing with nothing to spare can't be moved across a change of tables" {
  movements =
    [bus("bus", 10), car("side", 300)] + ["p", "q", "r", "s"].map(name => crossing(name, 21.6))
  small = site(60, movements, "bus s p | side p q | bus q r | side r s")
  expect extend(draft(small), "bus", 5).bus == change(0, 14, 14)
  compare_with_model(small, 5)
}

test "the bus gets a second more than was asked if that spares a payer" {
  small = samples.bus_that_gains_extra()
  extension = extend(draft(small), "bus", 3)
  expect extension.bus == change(2, 5, 9) and extension.payers == [change(4, 11, 9)]
  compare_with_model(small, 3)
}

test "the bus gets just what was asked if more would spare no movement" {
  movements = [
    bus("bus", 300),
    car("a", 600),
    car("b", 400),
    car("c", 600),
    car("d", 400),
    car("e", 600),
  ]
  base = draft(site(90, movements, "a b d | c e | bus d e | bus a c | bus b", clearance: 3))
  extension = extend(base, "bus", 1)
  expect extension.bus == change(0, 39, 40)
  expect extension.payers == [change(2, 26, 25)]
}

test "the model agrees on thousands of extensions of each kind" {
  set_time_limit(120s)
  (kind, seed_count, most_asked) = each<(drawn.Kind, Int, Int)>(
    (:plain, 5000, 4),
    (:with_intergreens, 3000, 6),
    (:with_maximums, 5000, 6),
  )
  for seed in 0..seed_count {
    compare_with_model(drawn.small_site(kind, u64(seed)), 1 + seed % most_asked)
  }
}

// The model is slow on these, so it's only asked about those on which some bus gains extra.
test "the model agrees wherever a bus gains more than was asked" {
  set_time_limit(120s)
  var compared = 0
  for seed in 0..150 {
    tangled = drawn.tangled_site(u64(seed))
    base = draft(tangled)
    changes = tangled.movements.map(movement => extend(base, movement.name(), 1).bus)
    if changes.all(each => each.after <= each.before + 1) { continue }

    compare_with_model(tangled, 1)
    compared += 1
  }

  expect compared >= 20
}
