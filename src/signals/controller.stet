// What the lights do once a controller is set from a plan's table of stages.

part of plan

// Whether the controller shows a movement green in a given second of the cycle. The movement has
// its stages' greens, and their clearances only where it carries on into the next stage.
// The rules below rest on this, so it calls none of the code that they check.
pub spec fn shows_green(site: Intersection, rows: [StageTiming], name: Str, second: Int) -> Bool {
  any at, row in rows {
    row.holds(second)
      and is_in(site, at, name)
      and (second < row.start + row.green
        or is_in(site, if at + 1 < rows.size { at + 1 } else { 0 }, name))
  }
}

pub spec fn StageTiming.holds(self, second: Int) -> Bool {
  @start <= second < @start + @green + @clearance
}

pub spec fn is_in(site: Intersection, stage: Int, name: Str) -> Bool {
  0 <= stage < site.stages.size and any listed in site.stages[stage].movements { listed == name }
}

pub spec fn Green.covers(self, second: Int, cycle: Int) -> Bool {
  @start <= second < @start + @seconds or second + cycle < @start + @seconds
}

pub proof fn conflicting_movements_are_never_green_together(
  plan: Plan,
  one: Size,
  other: Size,
  second: Int,
) {
  require one < plan.site.movements.size, other < plan.site.movements.size
  require plan.site.conflicts.any(
    pair => pair.0 == plan.site.movements[one].name()
      and pair.1 == plan.site.movements[other].name()
  )
  require 0 <= second < plan.site.cycle
  claim not (plan.greens(one).any(green => green.covers(second, plan.site.cycle))
    and plan.greens(other).any(green => green.covers(second, plan.site.cycle)))

  stages = plan.site.stages
  (name, other_name) = (plan.site.movements[one].name(), plan.site.movements[other].name())
  stages_are_in_order(plan)

  // If two runs overlapped, one would hold the stage in which the other begins.
  prove every a: Span, b: Span {
    if runs.is_run(stages, name, a) and runs.is_run(stages, other_name, b) {
      not a.has(b.from) and not b.has(a.from)
    }
  }
}

// A movement's reported greens are just the seconds in which the controller shows it green.
pub proof fn greens_match_the_table(plan: Plan, movement: Size, second: Int) {
  require movement < plan.site.movements.size, 0 <= second < plan.site.cycle
  claim plan.greens(movement).any(green => green.covers(second, plan.site.cycle))
    == shows_green(plan.site, plan.stages(), plan.site.movements[movement].name(), second)

  (stages, name) = (plan.site.stages, plan.site.movements[movement].name())
  at = plan.stage_at(second)
  one_row_holds(plan, second)
  prove shows_green(plan.site, plan.stages(), name, second)
    == (stages[at].serves(name) and plan.stays_green(at, name, second))
  prove every span: Span {
    if runs.is_run(stages, name, span) {
      plan.green_of(span).covers(second, plan.site.cycle)
        == (span.has(at) and plan.stays_green(at, name, second))
    }
  } by {
    run_covers(plan, name, span, second)
  }

  if stages[at].serves(name) {
    prove runs.spans_of(stages, name).has(runs.run_through(stages, name, at))
  }
}
