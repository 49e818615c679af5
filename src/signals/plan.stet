// What a timing plan is, and how one is drafted or refused. The parts do the rest:
//
// - readout and intergreens give a plan's timings to a caller.
// - controller says what the lights show by those timings, and states the rules that they keep.
// - retiming makes a plan that favors a bus, and states the rule for changing to it and back.
//
// The two parts of lemmas only help the prover. No rule, and no term of one, is stated there.

part readout, intergreens, controller, retiming, controller_lemmas, retiming_lemmas

import ./changeover
import ./effort { SearchTooLarge, step_limit }
import ./gaps { keeps_intergreens }
import ./sharing { Budget }
import ./intersection { Intergreen, Intersection, Mistake, Movement, Seconds, Traffic }
import ./maximums { MaximumTooShort, keeps_maximums }
import ./ring { Need, Span }
import ./runs { keeps_minimums }

// Only this module can make a Plan, and it has to prove these claims of each.
pub type Plan { pub readonly site: Intersection, clearances: List<Seconds>, starts: List<Size> }
  claim @site.is_sound()
  claim @site.has_clearances(@clearances)
  claim keeps_every_rule(@site, @starts, @site.cycle)

spec fn keeps_every_rule(site: Intersection, starts: [Size], cycle: Int) -> Bool {
  keeps_minimums_and_intergreens(site, starts, cycle) and keeps_maximums(site, starts, cycle)
}

spec fn keeps_minimums_and_intergreens(site: Intersection, starts: [Size], cycle: Int) -> Bool {
  keeps_minimums(site, starts, cycle) and keeps_intergreens(site, starts, cycle)
}

pub data CycleTooShort { cycle: Int, required: Int }

pub CycleTooShort is Shown {
  fn text(self) -> Text {
    "the minimums don't fit in {@cycle} s: they require a cycle of {@required} s"
  }
}

pub data CycleTooLong { cycle: Int, longest: Int }

pub CycleTooLong is Shown {
  fn text(self) -> Text {
    "the maximums don't fill {@cycle} s: they allow a cycle of at most {@longest} s"
  }
}

// Reserves the minimums, and gives the spare seconds to the most overloaded movements, as far as
// the maximums allow. If that takes a search, it gives up after `max_steps`.
pub fn draft(site: Intersection, max_steps: Size = step_limit) -> Plan
    fails Mistake | MaximumTooShort | CycleTooShort | CycleTooLong | SearchTooLarge {
  claim terminates
  claim if succeeds { result.site == site }
  claim (fails Mistake) == not site.is_sound()

  // The required cycle is longer than the one that was given. It works, and no shorter one does.
  claim if fails CycleTooShort(refusal) {
    refusal.required > refusal.cycle == site.cycle
      and (any starts: [Size] { keeps_every_rule(site, starts, refusal.required) })
      and every starts: [Size], shorter: Int {
        if shorter < refusal.required { not keeps_every_rule(site, starts, shorter) }
      }
  }

  // The longest cycle is shorter than the one that was given. It works, and no longer one does.
  claim if fails CycleTooLong(refusal) {
    refusal.longest < refusal.cycle == site.cycle
      and (any starts: [Size] { keeps_every_rule(site, starts, refusal.longest) })
      and every starts: [Size], longer: Int {
        if longer > refusal.longest { not keeps_every_rule(site, starts, longer) }
      }
  }

  // A maximum is only blamed if no cycle at all would work.
  claim if fails MaximumTooShort(_) {
    every starts: [Size], cycle: Int { not keeps_every_rule(site, starts, cycle) }
  }

  // It only gives up if there's no other reason to refuse, and some movement is green twice.
  claim if fails SearchTooLarge(_) {
    (any starts: [Size] { keeps_every_rule(site, starts, site.cycle) })
      and runs.has_split_green(site)
  }

  site.check()
  clearances = site.clearances()
  needs = all_needs(site, clearances)
  limits = maximums.limits_of(site, clearances)
  ample = maximums.ample_cycle(site, clearances, needs, limits)
  if ample < site.cycle { fail CycleTooLong { cycle: site.cycle, longest: ample } }

  with_limits = ring.with_limits(needs, limits, site.cycle)
  starts = ring.place(with_limits, site.stages.size, site.cycle) else {
    proof ring.no_shorter_cycle_works(needs, limits, site.cycle, ample)
    fail CycleTooShort { cycle: site.cycle, required: ring.shortest_cycle(needs, limits, ample) }
  }

  var budget = Budget(site, clearances, needs, limits, starts, max_steps)
  budget.share_out()
  Plan { site, clearances, starts: budget.starts }
}

// Returns the needs that a timing meets just when it keeps the minimums and the intergreens.
fn all_needs(site: Intersection, clearances: [Seconds]) -> List<Need> {
  proved require site.is_sound() and site.has_clearances(clearances)
  claim every need in result { need.span.until < site.stages.size }
  claim every starts: [Size], cycle: Int {
    ring.meets(starts, result, site.stages.size, cycle)
      == keeps_minimums_and_intergreens(site, starts, cycle)
  }

  var needs = runs.minimum_needs(site, clearances)
  for ending in 0..site.stages.size {
    invariant every starts: [Size], cycle: Int {
      ring.meets(starts, needs, site.stages.size, cycle)
        == (keeps_minimums(site, starts, cycle)
          and every done in 0..ending { gaps.keeps_after(site, starts, cycle, done) })
    }

    needs += gaps.needs_after(site, clearances, ending)
  }

  needs
}
