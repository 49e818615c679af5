import ./signals/drawn
import ./signals/intersection { Intersection, PositiveSeconds }
import ./signals/maximums { MaximumTooShort }
import ./signals/model
import ./signals/plan { CycleTooLong, CycleTooShort, draft }
import ./signals/priority { extend }
import ./signals/samples { bus, car, crossing, intergreen, site, stage_greens }

// The report's lines, with one space between words.
fn lines_of(report: Str) -> List<Text> { report.lines().map(line => line.words().list().join(" ")) }

test "a movement that's green twice shows both greens, and the load on both" {
  movements = [car("twice", 900), car("side", 300)]
  expect lines_of(timings(draft(site(100, movements, "twice | side | twice | side"))))
    .has("twice car 0-30, 50-80 60 7 84%")
}

test "a load of exactly 100% isn't overloaded, and one more vehicle is" {
  (count, cells) = each((900, "100%"), (901, "101% overloaded"))
  base = draft(site(80, [car("a", count), crossing("b", 27.6)], "a | b"))
  expect lines_of(timings(base)).has("a car 0-40 40 7 {cells}")
}

test "a payer is overloaded only once its load passes 100%" {
  (seconds, row) = each(
    (23, "a pays 23 s 63 -> 40 64% -> 100%"),
    (24, "a pays 24 s 63 -> 39 64% -> 103% overloaded"),
  )
  base = draft(site(80, [car("a", 900), bus("b", 1)], "a | b"))
  expect lines_of(cost(base, extend(base, "b", seconds))).has(row)
}

test "the heading says so if the bus gets more than was asked" {
  base = draft(samples.bus_that_gains_extra())
  expect cost(base, extend(base, "bus", 3))
    .starts_with("Extending bus by 3 s: in whole seconds it comes to 4 s\n")
  expect cost(base, extend(base, "bus", 4)).starts_with("Extending bus by 4 s\n")
}

test "a name can't add a line to the report, or send the terminal a command" {
  name = "b\n\u{1b}[2J"
  var odd = site(80, [car("a", 900), bus(name, 1)], "a |")
  odd.stages[1].name = name
  odd.stages[1].movements = [name]
  odd.intergreens = [intergreen(name, "a", 5), intergreen("a", name, 5)]
  base = draft(odd)
  report = timings(base) + cost(base, extend(base, name, 5))
  expect not report.contains("b\n") and not report.contains("\u{1b}")
}

// The rest of this file writes out the whole report again, from the model's lights.

fn expected_stages(small: Intersection, timing: [Int]) -> List<Text> {
  var lines: List<Text> = ["Stage Start Green Clearance"], now = 0
  for at, clearance in model.clearances(small) {
    is_full = small.stages[at].maximum is some(maximum) and timing[at] >= maximum
    remark = if is_full { " at maximum" } else { "" }
    lines.push("{small.stages[at].name} {now} {timing[at]} {clearance}{remark}")
    now += timing[at] + clearance
  }

  lines
}

fn expected_intervals(lights: [Bool]) -> Text {
  if not lights.has(false) { return "0-{lights.size}" }

  var intervals = List<Text>()
  for start, is_green in lights {
    if not is_green or lights[(start + lights.size - 1) % lights.size] { continue }
    var last = start
    while lights[(last + 1) % lights.size] { last = (last + 1) % lights.size }
    intervals.push("{start}-{last + 1}")
  }

  intervals.join(", ")
}

fn expected_load(small: Intersection, movement: Size, greens: [Int]) -> Text {
  percents = greens.filter_map(green => model.load_percent(small, movement, green))
  if percents.is_empty() { return "" }

  warning = if model.load(small, movement, greens[greens.size - 1]) > 1.0 {
    " overloaded"
  } else {
    ""
  }

  " " + percents.map(percent => "{percent}%").join(" -> ") + warning
}

fn expected_timings(small: Intersection, timing: [Int]) -> List<Text> {
  var lines: List<Text> = [
    "Cycle {small.cycle} s: {timing.sum()} s of green and {small.cycle - timing.sum()} s of clearance",
    "",
  ]
  lines += expected_stages(small, timing)
  lines += ["", "Movement Type When Green Minimum Load"]
  for at, green in model.totals(small, timing) {
    movement = small.movements[at]
    word = match movement {
      :car(_) => "car"
      :bus(_) => "bus"
      :pedestrian(_) => "pedestrian"
    }

    intervals = expected_intervals(model.lights(small, timing, at))
    load = expected_load(small, at, [green])
    lines.push("{movement.name()} {word} {intervals} {green} {movement.minimum()}{load}")
  }

  if not small.intergreens.is_empty() { lines += ["", "From To Needs Gets"] }
  for entry in small.intergreens {
    gets = model.gets(small, timing, entry)
    remark = if gets == entry.seconds { " tight" } else { "" }
    lines.push("{entry.from} {entry.to} {entry.seconds} {gets}{remark}")
  }

  lines
}

fn expected_cost(
  small: Intersection,
  favored: Size,
  asked: Int,
  base: [Int],
  extended: [Int],
) -> List<Text> {
  (before, after) = (model.totals(small, base), model.totals(small, extended))
  granted = after[favored] - before[favored]
  heading = "Extending {small.movements[favored].name()} by {asked} s"
  if granted == 0 { return ["{heading}: there is no room"] }

  remark = match (granted - asked).sign() {
    -1 => ": there is only room for {granted} s"
    1 => ": in whole seconds it comes to {granted} s"
    else => ""
  }

  var gains = List<Text>(), payments = List<Text>()
  for at, movement in small.movements {
    gain = after[at] - before[at]
    rest = "{gain.abs()} s {before[at]} -> {after[at]}"
      + expected_load(small, at, [before[at], after[at]])
    if gain > 0 {
      gains.insert(if at == favored { 0 } else { gains.size }, "{movement.name()} gains {rest}")
    }

    if gain < 0 { payments.push("{movement.name()} pays {rest}") }
  }

  var lines: List<Text> = ["{heading}{remark}", "", "Movement Change Green Load"]
  lines += gains + payments
  lines.push("")
  lines + expected_stages(small, extended)
}

fn compare_with_model(small: Intersection, seconds: PositiveSeconds) {
  base = draft(small) catch CycleTooShort(_) | CycleTooLong(_) | MaximumTooShort(_) { return }
  timing = stage_greens(base)
  expect lines_of(timings(base)) == expected_timings(small, timing)

  for at, movement in small.movements {
    if movement is not :bus(_) { continue }
    extension = extend(base, movement.name(), seconds)
    extended = stage_greens(extension.plan)
    expect lines_of(cost(base, extension)) == expected_cost(small, at, seconds, timing, extended)
  }
}

test "the report says what the lights do" (seed: u64, seconds: PositiveSeconds) {
  for kind in drawn.Kind.all { compare_with_model(drawn.small_site(kind, seed), seconds) }
}

test "the model agrees on thousands of reports of each kind" {
  set_time_limit(120s)
  kind = each(drawn.Kind.all)
  for seed in 0..3000 {
    compare_with_model(drawn.small_site(kind, u64(seed)), 1 + seed % 4)
  }
}
