// How far a search may go before it gives up. The limits are on work, and not on the clock, so the
// same input always gets the same answer.

must only panic explicitly

// A step is one number that the search works out or copies. This many take up to about a minute.
pub const step_limit = 15_000_000_000

// That many steps could fill any machine's memory, so it may only hold this many numbers at once.
const held_limit = 25_000_000

pub data SearchTooLarge {}

pub SearchTooLarge is Shown {
  fn text(self) -> Text {
    "the search for the fairest timing is too large: use fewer stages"
  }
}

// What's left for all the searches of one plan, or of one extension.
internal data Effort { steps: Size }

internal fn Effort.spend(edit self, steps: i128) fails SearchTooLarge {
  proved require steps >= 0

  if steps > @steps { fail SearchTooLarge {} }
  @steps -= Int(steps)
}

internal fn check_room(copies: Int, numbers: i128) fails SearchTooLarge {
  proved require copies > 0

  if numbers > held_limit / copies { fail SearchTooLarge {} }
}
