// Reads out a plan: its table of stages, and each movement's greens and load.

part of plan

pub data StageTiming { name: Text, start: Int, green: Int, clearance: Int }

pub fn Plan.stages(self) -> List<StageTiming> {
  claim result.sum(stage => stage.green + stage.clearance) == @site.cycle
  claim result.size == @site.stages.size
  claim every at, stage in result {
    stage.name == @site.stages[at].name
      and stage.green >= 1
      and stage.clearance == @site.clearance(at)
  }

  claim every at, stage in result {
    if @site.stages[at].maximum is some(maximum) { stage.green <= maximum }
  }

  // Each stage starts as the clearance before it ends, and the last one ends with the cycle.
  claim result[0].start == 0
  claim every at, stage in result { stage.start == @starts[at] }
  claim every at, stage in result {
    stage.start + stage.green + stage.clearance == (result.get(at + 1)?.start else @site.cycle)
  }

  var timings = List<StageTiming>()
  for at, stage in @site.stages {
    invariant timings.sum(each => each.green + each.clearance) == (@starts.get(at) else @site.cycle)

    green = runs.stage_span(at, @site.stages.size, @clearances[at]).green(@starts, @site.cycle)
    timings.push(StageTiming {
      name: stage.name,
      start: @starts[at],
      green,
      clearance: @clearances[at],
    })
  }

  timings
}

// One unbroken green. It may run past the end of the cycle, into the start of the next.
pub data Green { start: Int, seconds: Int }

pub spec fn Green.fits_in(self, cycle: Int) -> Bool {
  0 <= @start < cycle and 0 < @seconds <= cycle
}

// `movement` is a position in the intersection's list of movements.
pub fn Plan.greens(self, movement: Size) -> List<Green> {
  require movement < @site.movements.size
  claim result.size > 0
  claim every green in result { green.seconds >= @site.movements[movement].minimum() }
  claim every green in result { green.fits_in(@site.cycle) } by { stages_are_in_order(self) }

  runs.spans_of(@site, @clearances, @site.movements[movement].name()).map(span => @green_of(span))
}

fn Plan.green_of(self, span: Span) -> Green {
  Green { start: @starts[span.from], seconds: span.green(@starts, @site.cycle) }
}

pub fn Plan.total_green(self, movement: Size) -> Int {
  @greens(movement).sum(green => green.seconds)
}

// Arrivals as a percentage of what the green can pass, or none for a crossing. It's rounded up, so
// that it's over 100 just when the queue keeps growing.
pub fn Plan.load_percent(self, movement: Size) -> Int? {
  claim match @site.movements[movement] {
    :car(traffic) | :bus(traffic) =>
      result is some(percent) and is_load(percent, traffic, @total_green(movement), @site.cycle)
    :pedestrian(_) => result is none
  }

  match @site.movements[movement] {
    :car(traffic) | :bus(traffic) =>
      (100 * traffic.count * @site.cycle).ceil_div(traffic.capacity() * @total_green(movement))
    :pedestrian(_) => none
  }
}

// `percent` is rounded up, so a queue that keeps growing is never shown as 100% or less.
pub spec fn is_load(percent: Int, traffic: Traffic, green: Int, cycle: Int) -> Bool {
  arriving = traffic.count * cycle
  leaving = traffic.lanes * traffic.lane_capacity * green
  (percent - 1) * leaving < 100 * arriving <= percent * leaving
    and (percent > 100) == (arriving > leaving)
}
