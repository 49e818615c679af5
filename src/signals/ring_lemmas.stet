// Terms and lemmas for the proofs about limits in ring.stet.

part of ring

// Any consecutive stages last as long as they do in the other timing, or else they have plenty.
spec fn outlasts(starts: [Size], cycle: Int, other: [Size], other_cycle: Int, plenty: Int) -> Bool {
  every until in 0..=starts.size {
    every from in 0..=until {
      elapsed(starts, cycle, from, until) >= min(plenty, elapsed(other, other_cycle, from, until))
    }
  }
}

// That holds of a span that wraps too, since it does of both its halves.
proof fn outlasts_in_span(
  starts: [Size],
  cycle: Int,
  other: [Size],
  other_cycle: Int,
  plenty: Size,
  span: Span,
) {
  require meets(starts, [], starts.size, cycle), meets(other, [], starts.size, other_cycle)
  require span.from < starts.size, span.until < starts.size
  require outlasts(starts, cycle, other, other_cycle, plenty)
  claim span.length(starts, cycle) >= min(plenty - span.clearance, span.length(other, other_cycle))
}

// If a cycle doesn't work and a longer one does, then no shorter one does.
internal proof fn no_shorter_cycle_works(needs: [Need], limits: [Limit], cycle: Int, longer: Size) {
  require cycle <= longer, any starts: [Size] { fits(starts, needs, limits, longer) }
  require every starts: [Size] { not fits(starts, needs, limits, cycle) }
  claim every starts: [Size], shorter: Int {
    if shorter <= cycle { not fits(starts, needs, limits, shorter) }
  }

  prove every early: [Size], late: [Size], shorter: Int {
    if shorter <= cycle
        and fits(early, needs, limits, shorter)
        and fits(late, needs, limits, longer) {
      any starts: [Size] { fits(starts, needs, limits, cycle) }
    }
  } by {
    blend(needs, limits, early, late, shorter, cycle, longer)
  }
}

// Each stage moves from its early start toward its late one, by no more than the cycle has grown.
proof fn blend(
  needs: [Need],
  limits: [Limit],
  early: [Size],
  late: [Size],
  shorter: Int,
  cycle: Int,
  longer: Size,
) {
  require shorter <= cycle <= longer
  require fits(early, needs, limits, shorter), fits(late, needs, limits, longer)
  claim any starts: [Size] { fits(starts, needs, limits, cycle) }

  starts = List<Size>.filled_by(
    limits.size,
    at => max(early[at], min(late[at], early[at] + cycle - shorter)),
  )
  prove meets(starts, needs, limits.size, cycle)
  prove keeps_limits(starts, limits, cycle)
  prove fits(starts, needs, limits, cycle)
}
