fn solution(inequalities: [Inequality], unknown_count: Size) -> List<Int>? {
  var left = Effort { steps: effort.step_limit }
  solve(inequalities, unknown_count, edit left)
}

test "a solution in fractions isn't enough" {
  at_least_half = Inequality { weights: [2], least: 1 }
  expect solution([at_least_half], 1) == [1]
  expect solution([at_least_half, Inequality { weights: [-2], least: -1 }], 1) is none
}

type Small = Int where -5 <= it <= 5

fn satisfies(inequalities: [Inequality], x: Int, y: Int, z: Int) -> Bool {
  inequalities.all(
    each => each.weights[0] * x + each.weights[1] * y + each.weights[2] * z >= each.least
  )
}

fn compare_with_trying(inequalities: [Inequality]) {
  var solutions = List<List<Int>>()
  for x in 0..=6 {
    for y in 0..=6 {
      for z in 1..=3 {
        if satisfies(inequalities, x, y, z) { solutions.push([x, y, z]) }
      }
    }
  }

  bounds = [
    Inequality { weights: [-1, 0, 0], least: -6 },
    Inequality { weights: [0, -1, 0], least: -6 },
    Inequality { weights: [0, 0, 1], least: 1 },
    Inequality { weights: [0, 0, -1], least: -3 },
  ]
  match solution(inequalities + bounds, 3) {
    some(found) => expect solutions.has(found)
    none => expect solutions.is_empty()
  }
}

test "it finds a solution just when trying every value does" (
  rows: [(Small, Small, Small, Small); 4],
) {
  compare_with_trying(rows.map(row => Inequality { weights: [row.0, row.1, row.2], least: row.3 }))
}

test "with large weights, it's exact or else it gives up" (rows: [(i32, i32, i32, i32); 4]) {
  inequalities = rows.map(row => Inequality { weights: [row.0, row.1, row.2], least: row.3 })
  compare_with_trying(inequalities) catch SearchTooLarge(_) {}
}

test "it gives up on a number that doesn't fit in 64 bits" {
  large = Entry(1 << 40)
  expect solution(
    [Inequality { weights: [large, 0], least: 1 }, Inequality { weights: [0, large], least: 1 }],
    2,
  ) fails SearchTooLarge {}
}
