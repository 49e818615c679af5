// How far a search may go before it gives up.

pub data SearchTooLarge {}

pub SearchTooLarge is Shown {
  fn text(self) -> Text {
    "the search for the fairest timing is too large: use fewer stages"
  }
}
