// Terms and lemmas for the proofs in controller.stet.

part of plan

spec fn Plan.end_of(self, stage: Int) -> Int { @starts.get(stage + 1) else @site.cycle }

spec fn Plan.stage_at(self, second: Int) -> Size {
  claim result < @starts.size
  claim if 0 <= second < @site.cycle { @starts[result] <= second < @end_of(result) }

  @starts.find_last_where(start => start <= second) else 0
}

spec fn Plan.stays_green(self, at: Size, name: Str, second: Int) -> Bool {
  at < @site.stages.size
    and (second < @end_of(at) - @site.stages[at].clearance
      or @site.stages[if at + 1 < @site.stages.size { at + 1 } else { 0 }].serves(name))
}

proof fn stages_are_in_order(plan: Plan) {
  claim plan.starts.is_sorted()
  claim every at, stage in plan.site.stages { plan.starts[at] + stage.clearance < plan.end_of(at) }

  stages = plan.site.stages
  prove every at, stage in stages { plan.starts[at] + stage.clearance < plan.end_of(at) } by {
    prove runs.stage_span(stages, at).length(plan.starts, plan.site.cycle) >= 1
  }

  prove every at in 1..stages.size { plan.starts[at - 1] <= plan.starts[at] } by {
    prove plan.starts[at - 1] + stages[at - 1].clearance < plan.end_of(at - 1)
  }
}

proof fn one_row_holds(plan: Plan, second: Int) {
  require 0 <= second < plan.site.cycle
  claim every at, row in plan.stages() { row.holds(second) == (at == plan.stage_at(second)) }

  stages_are_in_order(plan)
}

proof fn run_covers(plan: Plan, name: Str, span: Span, second: Int) {
  require runs.is_run(plan.site.stages, name, span), 0 <= second < plan.site.cycle
  claim plan.green_of(span).covers(second, plan.site.cycle)
    == (span.has(plan.stage_at(second)) and plan.stays_green(plan.stage_at(second), name, second))

  stages_are_in_order(plan)
}
