// Lays out plans and extensions for a technician to read.

import printf
import unicode
import ./signals/intersection { Movement }
import ./signals/plan { Green, Plan }
import ./signals/priority { Change, Extension }

pub fn timings(plan: Plan) -> Text {
  green = plan.stages().sum(stage => stage.green)
  clearance = plan.stages().sum(stage => stage.clearance)
  heading = "Cycle {plan.site.cycle} s: {green} s of green and {clearance} s of clearance\n"
  var sections: List<Text> = [heading, stage_table(plan), movement_table(plan)]
  if not plan.site.intergreens.is_empty() { sections.push(intergreen_table(plan)) }
  sections.join("\n")
}

fn stage_table(plan: Plan) -> Text {
  var rows: List<List<Text>> = [["Stage", "Start", "Green", "Clearance"]]
  for at, stage in plan.stages() {
    var row: List<Text> = [stage.name, "{stage.start}", "{stage.green}", "{stage.clearance}"]
    if plan.site.stages[at].maximum is some(maximum) and stage.green == maximum {
      row.push("at maximum")
    }

    rows.push(row)
  }

  unicode.format_table(rows, [:left, :right, :right, :right])
}

fn movement_table(plan: Plan) -> Text {
  var rows: List<List<Text>> = [["Movement", "Type", "When", "Green", "Minimum", "Load"]]
  for at, movement in plan.site.movements {
    var row: List<Text> = [
      movement.name(),
      kind(movement),
      plan.greens(at).map(green => interval(green, plan.site.cycle)).join(", "),
      "{plan.total_green(at)}",
      "{movement.minimum()}",
    ]
    if plan.load_percent(at) is some(load) { row += load_cells("{load}%", load) }
    rows.push(row)
  }

  unicode.format_table(rows, [:left, :left, :left, :right, :right, :right])
}

fn intergreen_table(plan: Plan) -> Text {
  var rows: List<List<Text>> = [["From", "To", "Needs", "Gets"]]
  for entry in plan.intergreens() {
    var row: List<Text> = [entry.from, entry.to, "{entry.needs}", "{entry.gets}"]
    if entry.gets == entry.needs { row.push("tight") }
    rows.push(row)
  }

  unicode.format_table(rows, [:left, :left, :right, :right])
}

table kind(movement: Movement) -> Str {
  :car(_)        => "car"
  :bus(_)        => "bus"
  :pedestrian(_) => "pedestrian"
}

fn interval(green: Green, cycle: Int) -> Text {
  end = green.start + green.seconds
  "{green.start}-{if end > cycle { end - cycle } else { end }}"
}

fn load_cells(shown: Str, percent: Int) -> List<Text> {
  if percent > 100 { [shown, "overloaded"] } else { [shown] }
}

pub fn cost(base: Plan, extension: Extension) -> Text {
  bus = printf.replace_control_chars(base.site.movements[extension.bus.movement].name())
  granted = extension.bus.after - extension.bus.before
  var heading = "Extending {bus} by {extension.asked} s"
  if granted == 0 { return "{heading}: there is no room\n" }
  if granted < extension.asked { heading += ": there is only room for {granted} s" }
  if granted > extension.asked { heading += ": in whole seconds it comes to {granted} s" }

  var rows: List<List<Text>> = [["Movement", "Change", "Green", "Load"]]
  for change in [extension.bus] + extension.gainers + extension.payers {
    rows.push(change_row(change, base, extension.plan))
  }

  changes = unicode.format_table(rows, [:left, :left, :right, :left])
  ["{heading}\n", changes, stage_table(extension.plan)].join("\n")
}

fn change_row(change: Change, base: Plan, extended: Plan) -> List<Text> {
  gain = change.after - change.before
  var row: List<Text> = [
    base.site.movements[change.movement].name(),
    if gain < 0 { "pays {-gain} s" } else { "gains {gain} s" },
    "{change.before} -> {change.after}",
  ]
  if base.load_percent(change.movement) is some(before)
      and extended.load_percent(change.movement) is some(after) {
    row += load_cells("{before}% -> {after}%", after)
  }

  row
}
