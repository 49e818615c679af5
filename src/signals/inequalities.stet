// Finds whole numbers that satisfy linear inequalities, by the simplex method with cuts and
// branching.

// The sum of each unknown times its weight is at least `least`.
internal data Inequality { weights: List<Int>, least: Int }

internal data Bounds { low: Size, high: Size }

// Returns a value for each unknown within its bounds, or none if there's no solution.
internal fn solve(inequalities: [Inequality], bounds: [Bounds]) -> List<Size>? {
  var untried: List<List<Bounds>> = [copy bounds]
  while untried.pop() is some(region) {
    var tableau = Tableau.new(inequalities, region)
    if not tableau.tighten() { continue }

    numerators = List.filled_by(region.size, unknown => tableau.numerator(unknown))
    floors = List<Size>.filled_by(
      region.size,
      unknown => region[unknown].low + numerators[unknown] / tableau.denominator,
    )

    // Splitting the widest range keeps the search from creeping along one unknown a step at a time.
    fractional = List<Size>
        .filled_by(region.size, unknown => unknown)
        .filter(unknown => numerators[unknown] % tableau.denominator != 0)
        .max_by(unknown => region[unknown].high - region[unknown].low)
      else return floors

    var below = copy region, above = copy region
    below[fractional].high = floors[fractional]
    above[fractional].low = floors[fractional] + 1
    untried.push(below)
    untried.push(above)
  }

  none
}

// The variables are how far each unknown is above its low bound, followed by the slack in each
// constraint. None may be negative. Those in `columns` are at 0, and each row gives another in
// terms of them. All entries are over one denominator, so nothing is rounded.
type Tableau { columns: List<Size>, rows: List<Row>, denominator: Int }
type Row { variable: Size, weights: List<Int>, value: Int }

fn Tableau.new(inequalities: [Inequality], region: [Bounds]) -> Tableau {
  columns = List<Size>.filled_by(region.size, unknown => unknown)
  var rows = List<Row>()
  for inequality in inequalities {
    value =
      columns.sum(unknown => inequality.weights[unknown] * region[unknown].low) - inequality.least
    rows.push(Row { variable: columns.size + rows.size, weights: inequality.weights, value })
  }

  for unknown, bounds in region {
    weights = columns.map(column => if column == unknown { -1 } else { 0 })
    rows.push(Row { variable: columns.size + rows.size, weights, value: bounds.high - bounds.low })
  }

  Tableau { columns, rows, denominator: 1 }
}

fn Tableau.numerator(self, variable: Size) -> Int {
  if @rows.first_where(each => each.variable == variable) is some(row) { row.value } else { 0 }
}

// Cuts alone can be slow to finish, and each makes the tableau larger, so branching takes over.
const cuts_per_region = 8

// Looks for a solution, and cuts it off if it has fractions. Returns false if none is left.
//
// Where half seconds would fit in many ways and whole ones in none, a cut shows that at once.
// Branching would have to try every way.
fn Tableau.tighten(edit self) -> Bool {
  for _ in 0..cuts_per_region {
    if not @make_feasible() { return false }
    row = @rows.find_where(each => each.value % @denominator != 0) else return true
    @add_cut(row)
  }

  @make_feasible()
}

// Gomory's cut. The row's variable is only whole if the columns make up its fraction, so every
// solution in whole numbers meets the new constraint, and the present one doesn't.
fn Tableau.add_cut(edit self, row: Size) {
  weights = @rows[row].weights.map(weight => (-weight).floor_mod(@denominator))
  value = -@rows[row].value.floor_mod(@denominator)
  @rows.push(Row { variable: @columns.size + @rows.size, weights, value })
}

// Returns false if not even fractions would do. Always choosing the lowest variable (Bland's rule)
// keeps it from going in circles.
fn Tableau.make_feasible(edit self) -> Bool {
  loop {
    row = @rows.find_min_by(each => (each.value >= 0, each.variable)) else return true
    if @rows[row].value >= 0 { return true }

    column = List<Size>
        .filled_by(@columns.size, at => at)
        .filter(at => @rows[row].weights[at] > 0)
        .min_by(at => @columns[at])
      else return false
    @pivot(row, column)
  }
}

// Exchanges a row's variable with a column's.
fn Tableau.pivot(edit self, row: Size, column: Size) {
  chosen = copy @rows[row]
  pivot = chosen.weights[column]
  denominator = replace(edit @denominator, pivot)

  // These divisions leave no remainder, as in Bareiss's elimination.
  for edit other in @rows {
    factor = other.weights[column]
    if factor == 0 and pivot == denominator { continue }

    for at in 0..chosen.weights.size {
      other.weights[at] =
        Int((i128(other.weights[at]) * pivot - i128(factor) * chosen.weights[at]) / denominator)
    }

    other.weights[column] = factor
    other.value = Int((i128(other.value) * pivot - i128(factor) * chosen.value) / denominator)
  }

  var weights = chosen.weights.map(weight => -weight)
  weights[column] = denominator
  @rows[row] = Row { variable: @columns[column], weights, value: -chosen.value }
  @columns[column] = chosen.variable
}
