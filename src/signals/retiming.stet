// Retimes a plan for a bus, so that a controller can safely change between the two tables.

part of plan

// Retimes the same cycle, to give a movement as many of the extra seconds as there's room for.
internal fn Plan.with_priority(self, movement: Size, extra: Size, max_steps: Size) -> Plan {
  claim if fails { runs.has_split_green(@site) }
  claim if succeeds { result.site == @site }
  claim if succeeds { is_safe_change(@site, @stages(), result.stages()) }
  claim if succeeds { is_safe_change(@site, result.stages(), @stages()) }

  needs = all_needs(@site, @clearances)
  limits = maximums.limits_of(@site, @clearances)
  with_changes = changeover.with_changes(needs, @starts, @site.cycle)
  var budget = Budget(@site, @clearances, with_changes, limits, @starts, max_steps)
  budget.give_priority(movement, extra)
  extended = Plan { site: @site, clearances: @clearances, starts: budget.starts }
  proof change_is_safe(needs, self, extended)
  proof change_is_safe(needs, extended, self)
  extended
}

// The controller runs one table until second 0, and another from then on. In the cycles on either
// side of that, the lights keep every minimum and every intergreen.
pub spec fn is_safe_change(
  site: Intersection,
  before: [StageTiming],
  after: [StageTiming],
) -> Bool {
  every second in -site.cycle..site.cycle {
    every later in second..site.cycle {
      (every movement in site.movements {
        change_keeps_minimum(site, before, after, movement, second, later)
      })
        and every entry in site.intergreens {
          change_keeps_intergreen(site, before, after, entry, second, later)
        }
    }
  }
}

// If the movement turns green after `second`, it's still green at any `later` within its minimum.
pub spec fn change_keeps_minimum(
  site: Intersection,
  before: [StageTiming],
  after: [StageTiming],
  movement: Movement,
  second: Int,
  later: Int,
) -> Bool {
  if not shows_across(site, before, after, movement.name(), second)
      and shows_across(site, before, after, movement.name(), second + 1)
      and second < later <= second + movement.minimum() {
    shows_across(site, before, after, movement.name(), later)
  }
}

// If `from` is green at `second`, then `to` is red at any `later` within the intergreen.
pub spec fn change_keeps_intergreen(
  site: Intersection,
  before: [StageTiming],
  after: [StageTiming],
  entry: Intergreen,
  second: Int,
  later: Int,
) -> Bool {
  if shows_across(site, before, after, entry.from, second) and later <= second + entry.seconds {
    not shows_across(site, before, after, entry.to, later)
  }
}

// The seconds before 0 are shown by the one table, and the rest by the other.
pub spec fn shows_across(
  site: Intersection,
  before: [StageTiming],
  after: [StageTiming],
  name: Str,
  second: Int,
) -> Bool {
  if second < 0 {
    shows_green(site, before, name, second + site.cycle)
  } else {
    shows_green(site, after, name, second)
  }
}
