// What the lights do once a controller is set from a plan's table of stages, and repeats it.

part of plan

// First, the terms in which the rules are stated.

// Whether the controller shows a movement green in a given second of the cycle. The movement has
// its stages' greens, and their clearances only where it carries on into the next stage.
// The rules below rest on this, so it calls none of the code that they check.
pub spec fn shows_green(site: Intersection, rows: [StageTiming], name: Str, second: Int) -> Bool {
  any at, row in rows {
    row.holds(second)
      and is_in(site, at, name)
      and (second < row.start + row.green
        or is_in(site, if at + 1 < rows.size { at + 1 } else { 0 }, name))
  }
}

pub spec fn StageTiming.holds(self, second: Int) -> Bool {
  @start <= second < @start + @green + @clearance
}

pub spec fn is_in(site: Intersection, stage: Int, name: Str) -> Bool {
  0 <= stage < site.stages.size and any listed in site.stages[stage].movements { listed == name }
}

// Whether the controller shows `from` green in this second, and `to` green so many seconds later.
pub spec fn follows(
  site: Intersection,
  rows: [StageTiming],
  entry: Intergreen,
  second: Int,
  later: Int,
) -> Bool {
  shows_green(site, rows, entry.from, second)
    and shows_green(site, rows, entry.to, within_cycle(second + later, site.cycle))
}

// For a second that may be in the cycle before, or the one after.
pub spec fn within_cycle(second: Int, cycle: Int) -> Int {
  if second < 0 { second + cycle } else if second >= cycle { second - cycle } else { second }
}

pub spec fn Green.covers(self, second: Int, cycle: Int) -> Bool {
  @start <= second < @start + @seconds or second + cycle < @start + @seconds
}

// Second, the rules that the lights keep.

// The controller never shows two conflicting movements green in the same second.
pub proof fn the_table_never_shows_a_conflict(plan: Plan, one: Text, other: Text, second: Int) {
  require plan.site.conflicts.has((one, other)), 0 <= second < plan.site.cycle
  claim not (shows_green(plan.site, plan.stages(), one, second)
    and shows_green(plan.site, plan.stages(), other, second))

  one_row_holds(plan, second)
}

// Once the controller turns a movement green, it keeps it green for the whole of its minimum.
pub proof fn the_table_keeps_every_minimum(plan: Plan, movement: Size, second: Int, later: Int) {
  spec (site, rows) = (plan.site, plan.stages())

  require movement < site.movements.size, 0 <= second < site.cycle

  spec name = site.movements[movement].name()

  require shows_green(site, rows, name, second)
  require not shows_green(site, rows, name, within_cycle(second - 1, site.cycle))
  require 0 <= later < site.movements[movement].minimum()

  claim shows_green(site, rows, name, within_cycle(second + later, site.cycle))

  // A reported green covers this second and not the one before, so it starts here.
  greens_match_the_table(plan, movement, second)
  greens_match_the_table(plan, movement, within_cycle(second - 1, site.cycle))

  // It lasts the minimum, so it covers the later second too.
  greens_match_the_table(plan, movement, within_cycle(second + later, site.cycle))
}

// While `from` is green, and until its intergreen has run out, the controller shows `to` red.
pub proof fn the_table_keeps_every_intergreen(plan: Plan, at: Size, second: Int, later: Int) {
  require at < plan.site.intergreens.size, 0 <= second < plan.site.cycle
  require 0 <= later <= plan.site.intergreens[at].seconds
  claim later < plan.site.cycle
  claim not follows(plan.site, plan.stages(), plan.site.intergreens[at], second, later)

  nothing_follows_within(plan, at, second, later)
}

// Third, the rules that what a plan reads out is what the lights show. So all of the above hold of
// the reported greens too.

// A movement's reported greens are just the seconds in which the controller shows it green.
pub proof fn greens_match_the_table(plan: Plan, movement: Size, second: Int) {
  require movement < plan.site.movements.size, 0 <= second < plan.site.cycle
  claim plan.greens(movement).any(green => green.covers(second, plan.site.cycle))
    == shows_green(plan.site, plan.stages(), plan.site.movements[movement].name(), second)

  (stages, name) = (plan.site.stages, plan.site.movements[movement].name())
  at = plan.stage_at(second)
  one_row_holds(plan, second)
  prove shows_green(plan.site, plan.stages(), name, second)
    == (stages[at].serves(name) and plan.stays_green(at, name, second))
  prove every span: Span {
    if runs.is_run(plan.site, name, span) {
      plan.green_of(span).covers(second, plan.site.cycle)
        == (span.has(at) and plan.stays_green(at, name, second))
    }
  } by {
    run_covers(plan, name, span, second)
  }

  if stages[at].serves(name) {
    prove runs.spans_of(plan.site, plan.clearances, name).has(runs.run_through(plan.site, name, at))
  }
}

// The total, from which loads and payments are worked out, counts each green second once.
pub proof fn total_green_matches_the_table(plan: Plan, movement: Size) {
  require movement < plan.site.movements.size

  spec (site, rows, name) = (plan.site, plan.stages(), plan.site.movements[movement].name())
  claim if plan.total_green(movement) returns total {
    total == range_list(0, site.cycle).count(second => shows_green(site, rows, name, second))
  }

  greens = plan.greens(movement)
  greens_are_apart(plan, movement)
  count_covered(greens, site.cycle)
  prove every second in 0..site.cycle {
    greens.any(green => green.covers(second, site.cycle)) == shows_green(site, rows, name, second)
  } by {
    greens_match_the_table(plan, movement, second)
  }
}

// No gap in the table is shorter than an intergreen is said to get.
pub proof fn no_gap_is_shorter_than_reported(plan: Plan, at: Size, second: Int, later: Int) {
  require at < plan.site.intergreens.size, 0 <= second < plan.site.cycle
  require 0 <= later <= plan.intergreens()[at].gets
  claim not follows(plan.site, plan.stages(), plan.site.intergreens[at], second, later)

  nothing_follows_within(plan, at, second, later)
}

// The table has a gap of just that length.
pub proof fn some_gap_is_as_short_as_reported(plan: Plan, at: Size, gets: Int) {
  require at < plan.site.intergreens.size, gets == plan.intergreens()[at].gets

  spec (site, entry) = (plan.site, plan.site.intergreens[at])
  claim any second in 0..site.cycle { follows(site, plan.stages(), entry, second, gets + 1) }

  prove every ending in 0..site.stages.size {
    every starting in 0..site.stages.size {
      if site.stages[ending].serves(entry.from)
          and site.stages[starting].serves(entry.to)
          and gaps.gap(site, plan.starts, site.cycle, ending, starting) == gets {
        any second in 0..site.cycle { follows(site, plan.stages(), entry, second, gets + 1) }
      }
    }
  } by {
    gap_is_shown(plan, at, ending, starting, gets)
  }
}
