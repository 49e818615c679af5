// What the intergreens ask of the clearance after each stage.

part of intersection

// Whether it's from a movement of the first stage to a movement of the second.
pub fn Intergreen.separates(self, ending: Stage, starting: Stage) -> Bool {
  ending.serves(@from) and starting.serves(@to)
}

internal fn longest(entries: [Intergreen], ending: Stage, starting: Stage) -> Intergreen? {
  entries.filter(entry => entry.separates(ending, starting)).max_by(entry => entry.seconds)
}

fn Intersection.longest_after(self, at: Size) -> Intergreen? {
  longest(@intergreens, @stages[at], @stages[next_stage(at, @stages.size)])
}

// Whether a clearance of this length keeps every intergreen from a stage to the next.
pub spec fn Intersection.is_cleared_in(self, at: Size, seconds: Int) -> Bool {
  at < @stages.size and every entry in @intergreens {
    if entry.separates(@stages[at], @stages[next_stage(at, @stages.size)]) {
      entry.seconds <= seconds
    }
  }
}

pub spec fn Intersection.has_sound_clearances(self) -> Bool {
  every at, stage in @stages { @is_cleared_in(at, stage.clearance) }
}

fn Intersection.check_clearances(self) fails Mistake {
  claim succeeds == @has_sound_clearances()

  for at, stage in @stages {
    if @longest_after(at) is some(needed) and stage.clearance < needed.seconds {
      fail :short_clearance(stage.name, needed)
    }
  }
}
