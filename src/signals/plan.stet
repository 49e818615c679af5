// Drafts a timing plan for an intersection.

part controller, controller_lemmas, changeover_lemmas

import ./changeover
import ./effort { SearchTooLarge, step_limit }
import ./gaps { keeps_intergreens }
import ./sharing { Budget }
import ./intersection { Intergreen, Intersection, Mistake, Movement, Seconds, Traffic }
import ./maximums { MaximumTooShort, keeps_maximums }
import ./ring { Need, Span }
import ./runs { keeps_minimums }

// Only this module can make a Plan, and it has to prove these claims of each.
pub type Plan { pub readonly site: Intersection, clearances: List<Seconds>, starts: List<Size> }
  claim @site.is_sound()
  claim @site.has_clearances(@clearances)
  claim keeps_every_rule(@site, @starts, @site.cycle)

spec fn keeps_every_rule(site: Intersection, starts: [Size], cycle: Int) -> Bool {
  keeps_minimums_and_intergreens(site, starts, cycle) and keeps_maximums(site, starts, cycle)
}

spec fn keeps_minimums_and_intergreens(site: Intersection, starts: [Size], cycle: Int) -> Bool {
  keeps_minimums(site, starts, cycle) and keeps_intergreens(site, starts, cycle)
}

pub data CycleTooShort { cycle: Int, required: Int }

pub CycleTooShort is Shown {
  fn text(self) -> Text {
    "the minimums don't fit in {@cycle} s: they require a cycle of {@required} s"
  }
}

pub data CycleTooLong { cycle: Int, longest: Int }

pub CycleTooLong is Shown {
  fn text(self) -> Text {
    "the maximums don't fill {@cycle} s: they allow a cycle of at most {@longest} s"
  }
}

// Reserves the minimums, and gives the spare seconds to the most overloaded movements, as far as
// the maximums allow. If that takes a search, it gives up after `max_steps`.
pub fn draft(site: Intersection, max_steps: Size = step_limit) -> Plan
    fails Mistake | MaximumTooShort | CycleTooShort | CycleTooLong | SearchTooLarge {
  claim terminates
  claim if succeeds { result.site == site }
  claim (fails Mistake) == not site.is_sound()

  // The required cycle is longer than the one that was given. It works, and no shorter one does.
  claim if fails CycleTooShort(refusal) {
    refusal.required > refusal.cycle == site.cycle
      and (any starts: [Size] { keeps_every_rule(site, starts, refusal.required) })
      and every starts: [Size], shorter: Int {
        if shorter < refusal.required { not keeps_every_rule(site, starts, shorter) }
      }
  }

  // The longest cycle is shorter than the one that was given. It works, and no longer one does.
  claim if fails CycleTooLong(refusal) {
    refusal.longest < refusal.cycle == site.cycle
      and (any starts: [Size] { keeps_every_rule(site, starts, refusal.longest) })
      and every starts: [Size], longer: Int {
        if longer > refusal.longest { not keeps_every_rule(site, starts, longer) }
      }
  }

  // A maximum is only blamed if no cycle at all would work.
  claim if fails MaximumTooShort(_) {
    every starts: [Size], cycle: Int { not keeps_every_rule(site, starts, cycle) }
  }

  // It only gives up if there's no other reason to refuse, and some movement is green twice.
  claim if fails SearchTooLarge(_) {
    (any starts: [Size] { keeps_every_rule(site, starts, site.cycle) })
      and runs.has_split_green(site)
  }

  site.check()
  clearances = site.clearances()
  needs = all_needs(site, clearances)
  limits = maximums.limits_of(site, clearances)
  ample = maximums.ample_cycle(site, clearances, needs, limits)
  if ample < site.cycle { fail CycleTooLong { cycle: site.cycle, longest: ample } }

  starts = ring.place(
    ring.with_limits(needs, limits, site.cycle),
    site.stages.size,
    site.cycle,
  ) else {
    proof ring.no_shorter_cycle_works(needs, limits, site.cycle, ample)
    fail CycleTooShort { cycle: site.cycle, required: ring.shortest_cycle(needs, limits, ample) }
  }

  var budget = Budget(site, clearances, needs, limits, starts, max_steps)
  budget.share_out()
  Plan { site, clearances, starts: budget.starts }
}

// Returns the needs that a timing meets just when it keeps the minimums and the intergreens.
fn all_needs(site: Intersection, clearances: [Seconds]) -> List<Need> {
  proved require site.is_sound() and site.has_clearances(clearances)
  claim every need in result { need.span.until < site.stages.size }
  claim every starts: [Size], cycle: Int {
    ring.meets(starts, result, site.stages.size, cycle)
      == keeps_minimums_and_intergreens(site, starts, cycle)
  }

  var needs = runs.minimum_needs(site, clearances)
  for ending in 0..site.stages.size {
    invariant every starts: [Size], cycle: Int {
      ring.meets(starts, needs, site.stages.size, cycle)
        == (keeps_minimums(site, starts, cycle)
          and every done in 0..ending { gaps.keeps_after(site, starts, cycle, done) })
    }

    needs += gaps.needs_after(site, clearances, ending)
  }

  needs
}

// Retimes the same cycle, to give a movement as many of the extra seconds as there's room for.
internal fn Plan.with_priority(self, movement: Size, extra: Size, max_steps: Size) -> Plan {
  claim if fails { runs.has_split_green(@site) }
  claim if succeeds { result.site == @site }
  claim if succeeds { is_safe_change(@site, @stages(), result.stages()) }
  claim if succeeds { is_safe_change(@site, result.stages(), @stages()) }

  needs = all_needs(@site, @clearances)
  limits = maximums.limits_of(@site, @clearances)
  with_changes = changeover.with_changes(needs, @starts, @site.cycle)
  var budget = Budget(@site, @clearances, with_changes, limits, @starts, max_steps)
  budget.give_priority(movement, extra)
  extended = Plan { site: @site, clearances: @clearances, starts: budget.starts }
  proof change_is_safe(needs, self, extended)
  proof change_is_safe(needs, extended, self)
  extended
}

pub data StageTiming { name: Text, start: Int, green: Int, clearance: Int }

pub fn Plan.stages(self) -> List<StageTiming> {
  claim result.sum(stage => stage.green + stage.clearance) == @site.cycle
  claim result.size == @site.stages.size
  claim every at, stage in result {
    stage.name == @site.stages[at].name
      and stage.green >= 1
      and stage.clearance == @site.clearance(at)
  }

  claim every at, stage in result {
    if @site.stages[at].maximum is some(maximum) { stage.green <= maximum }
  }

  // Each stage starts as the clearance before it ends, and the last one ends with the cycle.
  claim result[0].start == 0
  claim every at, stage in result { stage.start == @starts[at] }
  claim every at, stage in result {
    stage.start + stage.green + stage.clearance == (result.get(at + 1)?.start else @site.cycle)
  }

  var timings = List<StageTiming>()
  for at, stage in @site.stages {
    invariant timings.sum(each => each.green + each.clearance) == (@starts.get(at) else @site.cycle)

    green = runs.stage_span(at, @site.stages.size, @clearances[at]).green(@starts, @site.cycle)
    timings.push(StageTiming {
      name: stage.name,
      start: @starts[at],
      green,
      clearance: @clearances[at],
    })
  }

  timings
}

// One unbroken green. It may run past the end of the cycle, into the start of the next.
pub data Green { start: Int, seconds: Int }

// `movement` is a position in the intersection's list of movements.
pub fn Plan.greens(self, movement: Size) -> List<Green> {
  require movement < @site.movements.size
  claim result.size > 0
  claim every green in result { green.seconds >= @site.movements[movement].minimum() }
  claim every green in result { green.fits_in(@site.cycle) } by { stages_are_in_order(self) }

  runs.spans_of(@site, @clearances, @site.movements[movement].name()).map(span => @green_of(span))
}

fn Plan.green_of(self, span: Span) -> Green {
  Green { start: @starts[span.from], seconds: span.green(@starts, @site.cycle) }
}

pub fn Plan.total_green(self, movement: Size) -> Int {
  @greens(movement).sum(green => green.seconds)
}

// Arrivals as a percentage of what the green can pass, or none for a crossing. It's rounded up, so
// that it's over 100 just when the queue keeps growing.
pub fn Plan.load_percent(self, movement: Size) -> Int? {
  claim match @site.movements[movement] {
    :car(traffic) | :bus(traffic) =>
      result is some(percent) and is_load(percent, traffic, @total_green(movement), @site.cycle)
    :pedestrian(_) => result is none
  }

  match @site.movements[movement] {
    :car(traffic) | :bus(traffic) =>
      (100 * traffic.count * @site.cycle).ceil_div(traffic.capacity() * @total_green(movement))
    :pedestrian(_) => none
  }
}

// `percent` is rounded up, so a queue that keeps growing is never shown as 100% or less.
pub spec fn is_load(percent: Int, traffic: Traffic, green: Int, cycle: Int) -> Bool {
  arriving = traffic.count * cycle
  leaving = traffic.lanes * traffic.lane_capacity * green
  (percent - 1) * leaving < 100 * arriving <= percent * leaving
    and (percent > 100) == (arriving > leaving)
}

// `gets` is the shortest time from the end of a green of `from` to the next green of `to`.
pub data IntergreenTiming { from: Text, to: Text, needs: Int, gets: Int }

// These are in the order in which they were given.
pub fn Plan.intergreens(self) -> List<IntergreenTiming> {
  claim result.size == @site.intergreens.size
  claim every at, entry in @site.intergreens {
    entry.is_for(result[at].from, result[at].to)
      and entry.seconds == result[at].needs <= result[at].gets
      and @is_shortest_gap(entry, result[at].gets)
  }

  @site.intergreens.map(entry => IntergreenTiming {
    from: entry.from,
    to: entry.to,
    needs: entry.seconds,
    gets: @shortest_gap(entry),
  })
}

fn Plan.shortest_gap(self, entry: Intergreen) -> Int {
  claim @is_shortest_gap(entry, result)

  @stages_of(entry.from).map(ending => @gap_until(ending, entry.to)).min()
    else panic("every movement has a stage")
}

// From the end of a stage's green to the next stage that a movement is in.
fn Plan.gap_until(self, ending: Size, name: Str) -> Int {
  claim every at, stage in @site.stages {
    if stage.serves(name) { result <= gaps.gap(@site, @starts, @site.cycle, ending, at) }
  }

  claim any at, stage in @site.stages {
    stage.serves(name) and result == gaps.gap(@site, @starts, @site.cycle, ending, at)
  }

  @stages_of(name).map(starting => @gap(ending, starting)).min()
    else panic("every movement has a stage")
}

fn Plan.stages_of(self, name: Str) -> List<Size> {
  claim every at in result { at < @site.stages.size and @site.stages[at].serves(name) }
  claim every at, stage in @site.stages {
    if stage.serves(name) { result.has(at) }
  }

  List<Size>.filled_by(@site.stages.size, at => at).filter(at => @site.stages[at].serves(name))
}

fn Plan.gap(self, ending: Size, starting: Size) -> Int {
  claim result == gaps.gap(@site, @starts, @site.cycle, ending, starting)

  green_ends = (@starts.get(ending + 1) else @site.cycle) - @clearances[ending]
  lap = if starting <= ending { @site.cycle } else { 0 }
  @starts[starting] + lap - green_ends
}
