// Reads out how long each intergreen gets in a plan.

part of plan

// `gets` is the shortest time from the end of a green of `from` to the next green of `to`.
pub data IntergreenTiming { from: Text, to: Text, needs: Int, gets: Int }

// These are in the order in which they were given.
pub fn Plan.intergreens(self) -> List<IntergreenTiming> {
  claim result.size == @site.intergreens.size
  claim every at, entry in @site.intergreens {
    entry.is_for(result[at].from, result[at].to)
      and entry.seconds == result[at].needs <= result[at].gets
      and @is_shortest_gap(entry, result[at].gets)
  }

  @site.intergreens.map(entry => IntergreenTiming {
    from: entry.from,
    to: entry.to,
    needs: entry.seconds,
    gets: @shortest_gap(entry),
  })
}

// Some gap from a stage of `from` to a stage of `to` is just this long, and none is shorter.
spec fn Plan.is_shortest_gap(self, entry: Intergreen, seconds: Int) -> Bool {
  @has_no_gap_under(entry, seconds) and any ending, earlier in @site.stages {
    any starting, later in @site.stages {
      earlier.serves(entry.from)
        and later.serves(entry.to)
        and gaps.gap(@site, @starts, @site.cycle, ending, starting) == seconds
    }
  }
}

spec fn Plan.has_no_gap_under(self, entry: Intergreen, seconds: Int) -> Bool {
  every ending, earlier in @site.stages {
    every starting, later in @site.stages {
      if earlier.serves(entry.from) and later.serves(entry.to) {
        gaps.gap(@site, @starts, @site.cycle, ending, starting) >= seconds
      }
    }
  }
}

fn Plan.shortest_gap(self, entry: Intergreen) -> Int {
  claim @is_shortest_gap(entry, result)

  @stages_of(entry.from).map(ending => @gap_until(ending, entry.to)).min()
    else panic("every movement has a stage")
}

// From the end of a stage's green to the next stage that a movement is in.
fn Plan.gap_until(self, ending: Size, name: Str) -> Int {
  claim every at, stage in @site.stages {
    if stage.serves(name) { result <= gaps.gap(@site, @starts, @site.cycle, ending, at) }
  }

  claim any at, stage in @site.stages {
    stage.serves(name) and result == gaps.gap(@site, @starts, @site.cycle, ending, at)
  }

  @stages_of(name).map(starting => @gap(ending, starting)).min()
    else panic("every movement has a stage")
}

fn Plan.stages_of(self, name: Str) -> List<Size> {
  claim every at in result { at < @site.stages.size and @site.stages[at].serves(name) }
  claim every at, stage in @site.stages {
    if stage.serves(name) { result.has(at) }
  }

  List<Size>.filled_by(@site.stages.size, at => at).filter(at => @site.stages[at].serves(name))
}

fn Plan.gap(self, ending: Size, starting: Size) -> Int {
  claim result == gaps.gap(@site, @starts, @site.cycle, ending, starting)

  green_ends = (@starts.get(ending + 1) else @site.cycle) - @clearances[ending]
  lap = if starting <= ending { @site.cycle } else { 0 }
  @starts[starting] + lap - green_ends
}
