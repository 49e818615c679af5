// Finds whole numbers that satisfy linear inequalities, by the simplex method with branching.

must only panic explicitly

import ./effort { Effort, SearchTooLarge }

// Any Int that can be negated.
internal type Entry = Int where it > Int.min_value()
type Denominator = Int where it > 0

// The sum of each unknown times its weight is at least `least`.
internal data Inequality { weights: List<Entry>, least: Entry }

// Returns a value of 0 or more for each unknown, or none if there's no solution.
internal fn solve(inequalities: [Inequality], unknown_count: Size, edit left: Effort) -> List<Int>?
    fails SearchTooLarge {
  require every each in inequalities { each.weights.size == unknown_count }

  var untried: List<Tableau> = [Tableau.new(inequalities, unknown_count)]
  loop {
    decreases left.steps

    var tableau = try untried.pop()
    left.spend(tableau.size())

    // None of those that are waiting is larger than this one.
    effort.check_room(untried.size + 1, tableau.size())
    if not tableau.make_feasible(edit left) { continue }

    fraction = tableau.steadiest_fraction() else return tableau.solution()
    for branch in fraction.branches(tableau.denominator) {
      var narrowed = copy tableau
      narrowed.rows.push(branch)
      untried.push(narrowed)
    }
  }
}

// The variables are the unknowns, followed by the slack in each constraint. None may be negative.
// Those in `columns` are at 0, and each row gives another in terms of them. All entries are over
// one denominator, so nothing is rounded.
type Tableau { columns: List<Size>, rows: List<Row>, denominator: Denominator }
  claim every row in @rows { row.weights.size == @columns.size }

type Row { variable: Size, weights: List<Entry>, value: Entry }

fn Tableau.new(inequalities: [Inequality], unknown_count: Size) -> Tableau {
  proved require every each in inequalities { each.weights.size == unknown_count }

  columns = List<Size>.filled_by(unknown_count, unknown => unknown)
  rows = List.filled_by(inequalities.size, at => Row {
    variable: columns.size + at,
    weights: inequalities[at].weights,
    value: -inequalities[at].least,
  })

  Tableau { columns, rows, denominator: 1 }
}

// How many numbers it holds, with the rows' values, the columns' variables and the denominator.
fn Tableau.size(self) -> i128 { i128(@rows.size + 1) * (@columns.size + 1) }

fn Tableau.solution(self) -> List<Int> {
  var values = List.filled(@columns.size, 0)
  for row in @rows {
    if row.variable < values.size { values[row.variable] = row.value / @denominator }
  }

  values
}

// Of the unknowns that aren't whole, returns the fraction that the columns move least. They have to
// go furthest to round that one, so it leaves the least to search.
fn Tableau.steadiest_fraction(self) -> Row? {
  @rows
    .filter(row => row.variable < @columns.size and row.value % @denominator != 0)
    .map(row => @fraction_of(row))
    .min_by(fraction => fraction.weights.sum(weight => i128(weight).abs()))
}

// Takes the whole numbers out of a row. What's left is between 0 and 1 now, but is whole in any
// solution.
//
// Branching on the unknown itself would stall where others can stand in for it, as when a stage
// runs several times a cycle: the fraction would just pass from one to the next. Trading whole
// seconds between them doesn't move this.
fn Tableau.fraction_of(self, row: Row) -> Row {
  weights: List<Entry> = row.weights.map(weight => {
    above = weight.floor_mod(@denominator)
    if above > @denominator / 2 { above - @denominator } else { above }
  })

  Row { variable: @columns.size + @rows.size, weights, value: row.value.floor_mod(@denominator) }
}

// A fraction has to fall to 0 or less, or else rise to 1 or more. The nearer comes last, so that
// it's tried first.
fn Row.branches(self, denominator: Denominator) -> [Row; 2] {
  proved require @value >= 0

  down = Row { variable: @variable, weights: @weights.map(weight => -weight), value: -@value }
  up = Row { ..self, value: @value - denominator }
  if down.value > up.value { [up, down] } else { [down, up] }
}

// Returns false if not even fractions would do. Always choosing the lowest variable (Bland's rule)
// keeps it from going in circles.
fn Tableau.make_feasible(edit self, edit left: Effort) -> Bool {
  claim left.steps <= old left.steps

  loop {
    decreases left.steps

    row = @rows.find_min_by(each => (each.value >= 0, each.variable)) else return true
    if @rows[row].value >= 0 { return true }

    column = List<Size>
        .filled_by(@columns.size, at => at)
        .filter(at => @rows[row].weights[at] > 0)
        .min_by(at => @columns[at])
      else return false
    @pivot(row, column, edit left)
  }
}

// Exchanges a row's variable with a column's.
fn Tableau.pivot(edit self, row: Size, column: Size, edit left: Effort) {
  proved require row < @rows.size and column < @columns.size and @rows[row].weights[column] > 0
  claim left.steps <= old left.steps
  claim if succeeds { left.steps < old left.steps }

  left.spend(@rows.size)
  chosen = copy @rows[row]
  pivot = chosen.weights[column]
  denominator = replace(edit @denominator, pivot)

  // These divisions leave no remainder, as in Bareiss's elimination.
  for edit other in @rows {
    factor = other.weights[column]
    if factor == 0 and pivot == denominator { continue }

    left.spend(chosen.weights.size)
    for at in 0..chosen.weights.size {
      other.weights[at] =
        quotient(i128(other.weights[at]) * pivot - i128(factor) * chosen.weights[at], denominator)
    }

    other.weights[column] = factor
    other.value = quotient(i128(other.value) * pivot - i128(factor) * chosen.value, denominator)
  }

  var weights: List<Entry> = chosen.weights.map(weight => -weight)
  weights[column] = denominator
  @rows[row] = Row { variable: @columns[column], weights, value: -chosen.value }
  @columns[column] = chosen.variable
}

fn quotient(dividend: i128, divisor: Denominator) -> Entry fails SearchTooLarge {
  // Nearly all fit in 64 bits, where dividing is quicker.
  if Entry.of(dividend) is some(small) { return small / divisor }
  Entry.of(dividend / divisor) else fail SearchTooLarge {}
}
