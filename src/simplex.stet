// Finds the cheapest real values for some variables, given a range for each and for some weighted
// sums of them. This is the dual simplex method, which can go on from its last answer when a range
// changes, as a search for whole numbers needs.
//
// The sums are numbered after the variables, and are treated as variables too.

pub data Range { least: F64, most: F64 }

pub type Tableau {
  costs: List<F64>,
  sums: List<List<F64>>,
  pub readonly ranges: List<Range>,
  pub readonly values: List<F64> = [],

  // The variables in `pinned` are each at one end of their range, and fix those in `basic`:
  // basic[row] is the sum of rows[row][column] * pinned[column].
  pinned: List<Size> = [],
  basic: List<Size> = [],
  rows: List<List<F64>> = [],
  slopes: List<F64> = [],  // what the cost gains as each pinned variable rises by one
}

pub type Outcome = solved | impossible | out_of_steps

// These allow for rounding, and assume that no weight is much over 1.
const range_tolerance = 1e-7
const smallest_pivot = 1e-7
const smallest_slope = 1e-13

// `sums` has a weight for each variable. `ranges` has the variables' and then the sums'.
pub fn Tableau.new(
  take costs: List<F64>,
  take sums: List<List<F64>>,
  take ranges: List<Range>,
) -> Tableau {
  require ranges.size == costs.size + sums.size

  var tableau = Tableau { costs, sums, ranges }
  tableau.start_afresh()
  tableau
}

fn Tableau.start_afresh(edit self) {
  @values = List.filled(@ranges.size, 0.0)
  @pinned = List.filled_by(@costs.size, column => column)
  @basic = List.filled_by(@sums.size, row => @costs.size + row)
  @rows = @sums
  @slopes = @costs
  @pin_to_cheaper_ends()
}

pub fn Tableau.set_range(edit self, variable: Size, range: Range) { @ranges[variable] = range }

// Each step mends one range that's broken, at the least cost. Rounding errors build up over
// thousands of steps, so each verdict is checked against the sums as they were given.
pub fn Tableau.solve(edit self, edit steps_left: Size) -> Outcome {
  @pin_to_cheaper_ends()
  while steps_left > 0 {
    steps_left -= 1
    row = @worst_row() else {
      if @sums_agree() { return :solved }
      @start_afresh()
      continue
    }

    (value, range) = (@values[@basic[row]], @ranges[@basic[row]])
    target = if value < range.least { range.least } else { range.most }
    column = @cheapest_column(row, must_rise: value < target) else {
      if @rules_out_every_point(row) { return :impossible }
      @start_afresh()
      continue
    }

    @shift(column, (target - value) / @rows[row][column])
    @values[@basic[row]] = target
    @pivot(row, column)
  }

  :out_of_steps
}

fn Tableau.sums_agree(self) -> Bool {
  for at, weights in @sums {
    var total = 0.0
    for variable, weight in weights { total += weight * @values[variable] }
    if not ((total - @values[@costs.size + at]).abs() < range_tolerance) { return false }
  }

  true
}

// Any multiple of a sum, less the same multiple of its terms, is nothing. The row suggests a
// multiple for each sum, and this tests that no values in the ranges make their total nothing.
fn Tableau.rules_out_every_point(self, row: Size) -> Bool {
  count = @costs.size
  var weights = List.filled(@ranges.size, 0.0)
  if @basic[row] >= count { weights[@basic[row]] = -1.0 }
  for column, variable in @pinned {
    if variable >= count { weights[variable] = @rows[row][column] }
  }

  for at, terms in @sums {
    multiple = weights[count + at]
    add_multiple(edit weights[..count], -multiple, terms)
  }

  var lowest = 0.0, highest = 0.0, rounding = 0.0
  for variable, weight in weights {
    (one_end, other_end) = (weight * @ranges[variable].least, weight * @ranges[variable].most)
    lowest += min(one_end, other_end)
    highest += max(one_end, other_end)
    rounding += 1e-13 * (one_end.abs() + other_end.abs())
  }

  lowest > rounding or highest < -rounding
}

fn Tableau.pin_to_cheaper_ends(edit self) {
  for column in 0..@pinned.size {
    (variable, slope) = (@pinned[column], @slopes[column])
    is_high = if slope.abs() < smallest_slope { @is_at_most(variable) } else { slope < 0.0 }
    end = if is_high { @ranges[variable].most } else { @ranges[variable].least }
    if end == @values[variable] { continue }

    @shift(column, end - @values[variable])
    @values[variable] = end
  }
}

fn Tableau.is_at_most(self, variable: Size) -> Bool { @values[variable] >= @ranges[variable].most }

// The row whose variable is furthest outside its range.
fn Tableau.worst_row(self) -> Size? {
  var worst: Size? = none, furthest = range_tolerance
  for row, variable in @basic {
    (value, range) = (@values[variable], @ranges[variable])
    distance = max(range.least - value, value - range.most)
    if distance > furthest { (worst, furthest) = (row, distance) }
  }

  worst
}

// Of the pinned variables that can move the row the right way, the one that costs least for it.
fn Tableau.cheapest_column(self, row: Size, must_rise: Bool) -> Size? {
  var cheapest: Size? = none, lowest_price = F64.infinity()
  for column, weight in @rows[row] {
    variable = @pinned[column]
    is_fixed = @ranges[variable].least == @ranges[variable].most
    if is_fixed or weight.abs() < smallest_pivot { continue }

    raises_row = (weight > 0.0) != @is_at_most(variable)
    if raises_row != must_rise { continue }

    // Among slopes of nothing, this prefers a large weight, which rounds less.
    price = (@slopes[column].abs() + smallest_slope) / weight.abs()
    if price < lowest_price { (cheapest, lowest_price) = (column, price) }
  }

  cheapest
}

fn Tableau.shift(edit self, column: Size, amount: F64) {
  @values[@pinned[column]] += amount
  for row, weights in @rows { @values[@basic[row]] += weights[column] * amount }
}

// The row's variable and the column's change places.
fn Tableau.pivot(edit self, row: Size, column: Size) {
  weight = @rows[row][column]
  var solved = @rows[row].map(each => -each / weight)
  solved[column] = 1.0 / weight

  for edit other in @rows { substitute(edit other, column, solved) }
  substitute(edit @slopes, column, solved)
  @rows[row] = solved
  swap(edit @basic[row], edit @pinned[column])
}

fn substitute(edit weights: [F64], column: Size, solved: [F64]) {
  factor = replace(edit weights[column], 0.0)
  add_multiple(edit weights, factor, solved)
}

fn add_multiple(edit weights: [F64], factor: F64, terms: [F64]) {
  require weights.size == terms.size

  if factor.abs() < smallest_slope { return }
  for at in 0..weights.size { weights[at] += factor * terms[at] }
}
