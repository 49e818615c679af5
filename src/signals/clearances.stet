// What the intergreens ask of the clearance after each stage.

part of intersection

// The longest of the intergreens from any movement of one stage to any of the other.
internal fn longest(entries: [Intergreen], ending: Stage, starting: Stage) -> Intergreen? {
  entries
    .filter(entry => ending.serves(entry.from) and starting.serves(entry.to))
    .max_by(entry => entry.seconds)
}

fn Intersection.longest_after(self, at: Size) -> Intergreen? {
  longest(@intergreens, @stages[at], @stages[next_stage(at, @stages.size)])
}

// Whether this many seconds keep every intergreen from one stage to another.
pub spec fn Intersection.is_enough_between(
  self,
  ending: Size,
  starting: Size,
  seconds: Int,
) -> Bool {
  ending < @stages.size and starting < @stages.size and every entry in @intergreens {
    if @stages[ending].serves(entry.from) and @stages[starting].serves(entry.to) {
      entry.seconds <= seconds
    }
  }
}

pub spec fn Intersection.is_cleared_in(self, at: Size, seconds: Int) -> Bool {
  @is_enough_between(at, next_stage(at, @stages.size), seconds)
}

// The clearance that's in use after a stage.
pub spec fn Intersection.clearance(self, at: Int) -> Seconds {
  // One that's given stays as it is, and one that's left out is the least that will do.
  claim if 0 <= at < @stages.size {
    if @stages[at].clearance is some(given) {
      result == given
    } else {
      @is_cleared_in(at, result) and (result == 0 or not @is_cleared_in(at, result - 1))
    }
  }

  if not 0 <= at < @stages.size { return 0 }
  @stages[at].clearance else @longest_after(at)?.seconds else 0
}

internal spec fn Intersection.has_clearances(self, clearances: [Seconds]) -> Bool {
  clearances.size == @stages.size and every at, seconds in clearances { seconds == @clearance(at) }
}

internal fn Intersection.clearances(self) -> List<Seconds> {
  claim @has_clearances(result)

  List.filled_by(@stages.size, at => @stages[at].clearance else @longest_after(at)?.seconds else 0)
}

// Each one that's given is long enough, and one is only left out if no intergreen is missing.
pub spec fn Intersection.has_sound_clearances(self) -> Bool {
  every at, stage in @stages {
    if stage.clearance is some(given) {
      @is_cleared_in(at, given)
    } else {
      @has_intergreens_both_ways()
    }
  }
}

// There are intergreens, and every conflicting pair has one in both directions.
pub spec fn Intersection.has_intergreens_both_ways(self) -> Bool {
  @intergreens.size > 0
    and (every entry in @intergreens { @has_intergreen(entry.to, entry.from) })
    and every pair in @conflicts {
      @has_intergreen(pair.0, pair.1) and @has_intergreen(pair.1, pair.0)
    }
}

pub spec fn Intersection.has_intergreen(self, from: Str, to: Str) -> Bool {
  any entry in @intergreens { entry.is_for(from, to) }
}

fn Intersection.check_clearances(self) fails Mistake {
  claim succeeds == @has_sound_clearances()

  for at, stage in @stages {
    given = stage.clearance else continue
    if @longest_after(at) is some(needed) and given < needed.seconds {
      fail :short_clearance(stage.name, needed)
    }
  }

  if @stages.first_where(each => each.clearance is none) is some(stage) {
    if @intergreens.is_empty() { fail :missing_clearance(stage.name) }
    @check_both_directions()
  }
}

// A direction that's missing would otherwise be worked out as needing no clearance at all.
fn Intersection.check_both_directions(self) fails Mistake {
  require @intergreens.size > 0
  claim succeeds == @has_intergreens_both_ways()

  pairs: List<(Text, Text)> = @intergreens.map(entry => (entry.from, entry.to))
  directions = Set.of(pairs)
  for (one, other) in @conflicts + pairs {
    if not directions.has((one, other)) { fail :missing_intergreen(one, other) }
    if not directions.has((other, one)) { fail :missing_intergreen(other, one) }
  }
}
