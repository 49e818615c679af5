fn need(from: Size, until: Size, seconds: Int, clearance: Size = 0) -> Need {
  Need { span: Span { from, until, clearance }, seconds }
}

test "needs that don't overlap add up, with their clearances" {
  needs = [need(0, 1, 20, 4), need(1, 0, 10, 6)]
  expect shortest_cycle(needs, 2) == 40
  expect place(needs, 2, 40) == [0, 24]
  expect place(needs, 2, 39) is none
}

test "seconds go to the stage that two spans have in common" {
  needs = [need(0, 1, 1), need(1, 2, 1), need(2, 0, 1), need(0, 2, 30), need(1, 0, 30)]
  expect shortest_cycle(needs, 3) == 31
  expect place(needs, 3, 31) == [0, 1, 30]
}

test "three spans that cover the cycle twice need half their total, rounded up" {
  expect shortest_cycle([need(0, 2, 21), need(1, 0, 21), need(2, 1, 21)], 3) == 32
}

test "a span may go all the way around" {
  expect shortest_cycle([need(0, 0, 12)], 1) == 12
  expect shortest_cycle([need(1, 1, 12)], 2) == 12
}
