fn need(from: Size, until: Size, seconds: Int, clearance: Size = 0) -> Need {
  Need { span: Span { from, until, clearance }, seconds }
}

fn shortest(needs: [Need], limits: [Limit]) -> Size {
  shortest_cycle(needs, limits, stretch(needs, limits, 1).1)
}

test "needs that don't overlap add up, with their clearances" {
  needs = [need(0, 1, 20, 4), need(1, 0, 10, 6)]
  expect shortest(needs, [none, none]) == 40
  expect place(needs, 2, 40) == [0, 24]
  expect place(needs, 2, 39) is none
}

test "seconds go to the stage that two spans have in common" {
  needs = [need(0, 1, 1), need(1, 2, 1), need(2, 0, 1), need(0, 2, 30), need(1, 0, 30)]
  expect shortest(needs, [none, none, none]) == 31
  expect place(needs, 3, 31) == [0, 1, 30]
}

test "a limit on the stage that two spans have in common lengthens the cycle" {
  needs = [need(0, 2, 30), need(1, 0, 30)]
  expect shortest(needs, [none, 10, none]) == 50
  expect place(with_limits(needs, [none, 10, none], 50), 3, 50) == [0, 20, 30]
}

test "a lone stage's limit is a limit on the cycle" {
  expect place(with_limits([], [12], 12), 1, 12) == [0]
  expect place(with_limits([], [12], 13), 1, 13) is none
}

test "three spans that cover the cycle twice need half their total, rounded up" {
  expect shortest([need(0, 2, 21), need(1, 0, 21), need(2, 1, 21)], [none, none, none]) == 32
}

test "a span may go all the way around" {
  expect shortest([need(0, 0, 12)], [none]) == 12
  expect shortest([need(1, 1, 12)], [none, none]) == 12
}
