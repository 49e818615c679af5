// Terms and lemmas for the proof in retiming.stet, that a change of tables is safe.

part of plan

// Each green and gap that's under way as the tables change, and lasts until the given stage, is
// long enough.
spec fn is_kept_until(before: Plan, after: Plan, until: Size) -> Bool {
  site = before.site
  (every movement in site.movements {
    every span: Span {
      if runs.is_run(site, movement.name(), span)
          and changeover.is_under_way(span)
          and span.until == until {
        changeover.length(span, before.starts, after.starts, site.cycle) >= movement.minimum()
      }
    }
  })
    and every ending in until + 1..site.stages.size {
      waited = site.cycle - (before.end_of(ending) - site.clearance(ending))
      site.is_enough_between(ending, until, waited + (after.starts.get(until) else 0))
    }
}

// The needs stand for the minimums and intergreens, and are met in each of these two tables and
// across the change.
spec fn are_met_throughout(needs: [Need], before: Plan, after: Plan) -> Bool {
  site = before.site
  after.site == site
    and (every starts: [Size], cycle: Int {
      ring.meets(starts, needs, site.stages.size, cycle)
        == keeps_minimums_and_intergreens(site, starts, cycle)
    })
    and (every need in needs { need.span.until < site.stages.size })
    and changeover.meets(before.starts, after.starts, needs, site.cycle)
}

proof fn change_is_safe(needs: [Need], before: Plan, after: Plan) {
  require are_met_throughout(needs, before, after)
  claim is_safe_change(before.site, before.stages(), after.stages())

  (site, leaving, entering) = (before.site, before.stages(), after.stages())
  prove every until in 0..site.stages.size { is_kept_until(before, after, until) } by {
    splice(needs, before, after, until)
  }

  prove every second in -site.cycle..site.cycle {
    every later in second..site.cycle {
      every at, movement in site.movements {
        change_keeps_minimum(site, leaving, entering, movement, second, later)
      }
    }
  } by {
    minimum_is_kept(before, after, at, second, later)
  }

  prove every second in -site.cycle..site.cycle {
    every later in second..site.cycle {
      every at, entry in site.intergreens {
        change_keeps_intergreen(site, leaving, entering, entry, second, later)
      }
    }
  } by {
    intergreen_is_kept(before, after, at, second, later)
  }
}

// What's known of the needs is about a single table. So this joins the two into one that's twice as
// long, with the new one's stages up to `until` and the old one's after that.
proof fn splice(needs: [Need], before: Plan, after: Plan, until: Size) {
  require are_met_throughout(needs, before, after), until < before.site.stages.size
  claim is_kept_until(before, after, until)

  site = before.site
  joined = List<Size>.filled_by(site.stages.size, at => if at <= until {
    after.starts[at]
  } else {
    before.starts[at] + site.cycle
  })

  prove ring.meets(before.starts, needs, site.stages.size, site.cycle)
  prove ring.meets(after.starts, needs, site.stages.size, site.cycle)
  prove ring.meets(joined, needs, site.stages.size, 2 * site.cycle)
  prove keeps_minimums_and_intergreens(site, joined, 2 * site.cycle)
}

proof fn minimum_is_kept(before: Plan, after: Plan, at: Size, second: Int, later: Int) {
  spec site = before.site

  require after.site == site,
    every until in 0..site.stages.size { is_kept_until(before, after, until) }
  require at < site.movements.size, -site.cycle <= second <= later < site.cycle

  claim change_keeps_minimum(
    site,
    before.stages(),
    after.stages(),
    site.movements[at],
    second,
    later,
  )

  (name, first) = (site.movements[at].name(), second + 1)
  if shows_across(site, before.stages(), after.stages(), name, second)
      or not shows_across(site, before.stages(), after.stages(), name, first)
      or not first <= later < first + site.movements[at].minimum() {
    return
  }

  if later < 0 {
    the_table_keeps_every_minimum(before, at, first + site.cycle, later - first)
  } else if first >= 0 {
    // Every table shows the same lights in its last second.
    shown_in_stage(before, name, site.cycle - 1)
    shown_in_stage(after, name, site.cycle - 1)
    stages_are_in_order(before)
    stages_are_in_order(after)
    the_table_keeps_every_minimum(after, at, first, later - first)
  } else {
    // The run starts at `first`, so it's under way at the change, and goes on until after `later`.
    shown_in_stage(before, name, first + site.cycle)
    span = runs.run_through(site, name, before.stage_at(first + site.cycle))
    run_covers(before, name, span, first + site.cycle)
    shown_in_stage(before, name, second + site.cycle)
    run_covers(before, name, span, second + site.cycle)
    prove before.starts[span.from] == first + site.cycle
    prove changeover.is_under_way(span)
    prove is_kept_until(before, after, span.until)
    run_covers(after, name, span, later)
    shown_in_stage(after, name, later)
  }
}

proof fn intergreen_is_kept(before: Plan, after: Plan, at: Size, second: Int, later: Int) {
  spec site = before.site

  require after.site == site,
    every until in 0..site.stages.size { is_kept_until(before, after, until) }
  require at < site.intergreens.size, -site.cycle <= second <= later < site.cycle

  claim change_keeps_intergreen(
    site,
    before.stages(),
    after.stages(),
    site.intergreens[at],
    second,
    later,
  )

  entry = site.intergreens[at]
  if later > second + entry.seconds { return }

  if later < 0 {
    the_table_keeps_every_intergreen(before, at, second + site.cycle, later - second)
  } else if second >= 0 {
    the_table_keeps_every_intergreen(after, at, second, later - second)
  } else {
    shown_in_stage(before, entry.from, second + site.cycle)
    shown_in_stage(after, entry.to, later)
    stages_are_in_order(before)
    stages_are_in_order(after)
    prove is_kept_until(before, after, after.stage_at(later))
    prove after.has_no_gap_under(entry, entry.seconds)
  }
}
