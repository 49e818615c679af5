// Terms and lemmas for the proofs in controller.stet.

part of plan

spec fn Plan.end_of(self, stage: Int) -> Int { @starts.get(stage + 1) else @site.cycle }

spec fn Plan.stage_at(self, second: Int) -> Size {
  claim result < @starts.size
  claim if 0 <= second < @site.cycle { @starts[result] <= second < @end_of(result) }

  @starts.find_last_where(start => start <= second) else 0
}

spec fn Plan.stays_green(self, at: Size, name: Str, second: Int) -> Bool {
  at < @site.stages.size
    and (second < @end_of(at) - @site.clearance(at)
      or @site.stages[if at + 1 < @site.stages.size { at + 1 } else { 0 }].serves(name))
}

proof fn stages_are_in_order(plan: Plan) {
  claim plan.starts.is_sorted()
  claim every at, start in plan.starts { start + plan.site.clearance(at) < plan.end_of(at) }
}

proof fn one_row_holds(plan: Plan, second: Int) {
  require 0 <= second < plan.site.cycle
  claim every at, row in plan.stages() { row.holds(second) == (at == plan.stage_at(second)) }
}

proof fn run_covers(plan: Plan, name: Str, span: Span, second: Int) {
  require runs.is_run(plan.site, name, span), 0 <= second < plan.site.cycle
  claim plan.green_of(span).covers(second, plan.site.cycle)
    == (span.has(plan.stage_at(second)) and plan.stays_green(plan.stage_at(second), name, second))

  stages_are_in_order(plan)
}

proof fn shown_in_stage(plan: Plan, name: Str, second: Int) {
  require 0 <= second < plan.site.cycle

  spec at = plan.stage_at(second)
  claim shows_green(plan.site, plan.stages(), name, second)
    == (plan.site.stages[at].serves(name) and plan.stays_green(at, name, second))

  one_row_holds(plan, second)
}

proof fn nothing_follows_within(plan: Plan, at: Size, second: Int, later: Int) {
  require at < plan.site.intergreens.size, 0 <= second < plan.site.cycle

  spec (site, entry) = (plan.site, plan.site.intergreens[at])

  require later >= 0, plan.has_no_gap_under(entry, later)

  claim later < site.cycle
  claim not follows(site, plan.stages(), entry, second, later)

  stages_are_in_order(plan)
  prove later < site.cycle
  shown_in_stage(plan, entry.from, second)
  shown_in_stage(plan, entry.to, within_cycle(second + later, site.cycle))
}

proof fn gap_is_shown(plan: Plan, at: Size, ending: Size, starting: Size, gap: Int) {
  require at < plan.site.intergreens.size

  spec (site, entry) = (plan.site, plan.site.intergreens[at])

  require ending < site.stages.size, site.stages[ending].serves(entry.from)
  require starting < site.stages.size, site.stages[starting].serves(entry.to)
  require gap == gaps.gap(site, plan.starts, site.cycle, ending, starting)

  claim any second in 0..site.cycle { follows(site, plan.stages(), entry, second, gap + 1) }

  // The gap follows the last second of the stage's green.
  last_green = plan.end_of(ending) - site.clearance(ending) - 1
  prove follows(site, plan.stages(), entry, last_green, gap + 1)
}

spec fn are_apart(greens: [Green], cycle: Int) -> Bool {
  every later in 0..greens.size {
    every earlier in 0..later {
      greens[earlier].start + greens[earlier].seconds <= greens[later].start
        and greens[later].start + greens[later].seconds <= greens[earlier].start + cycle
    }
  }
}

proof fn greens_are_apart(plan: Plan, movement: Size) {
  require movement < plan.site.movements.size
  claim are_apart(plan.greens(movement), plan.site.cycle)

  stages_are_in_order(plan)
  (stages, name) = (plan.site.stages, plan.site.movements[movement].name())
  prove every a: Span, b: Span {
    if runs.is_run(plan.site, name, a) and runs.is_run(plan.site, name, b) and a.from < b.from {
      plan.green_of(a).start + plan.green_of(a).seconds <= plan.green_of(b).start
        and plan.green_of(b).start + plan.green_of(b).seconds
          <= plan.green_of(a).start + plan.site.cycle
    }
  } by {
    prove not b.has(if a.from > 0 { a.from - 1 } else { stages.size - 1 })
  }
}

proof fn count_one(green: Green, cycle: Int, until: Int) {
  require green.fits_in(cycle), 0 <= until <= cycle
  claim range_list(0, until).count(second => green.covers(second, cycle))
    == max(min(until, green.start + green.seconds) - green.start, 0)
      + max(min(until, green.start + green.seconds - cycle), 0)

  if until > 0 { count_one(green, cycle, until - 1) }
}

proof fn count_covered(greens: [Green], cycle: Int) {
  require cycle > 0, are_apart(greens, cycle), every green in greens { green.fits_in(cycle) }
  claim range_list(0, cycle).count(second => greens.any(green => green.covers(second, cycle)))
    == greens.sum(green => green.seconds)

  if greens.last() is some(last) {
    rest = greens[..greens.size - 1]
    count_covered(rest, cycle)
    count_one(last, cycle, cycle)
  }
}
