// Finds cheap whole-number values for some variables, within limits on their weighted sums. It
// solves for real values, splits a range at one that isn't whole, and tries each half (branch and
// bound).
import ./simplex { Range, Tableau }

// A variable runs from 0 to `most`.
pub data Variable { most: Size, cost: F64 }

// `weights` has one for each variable.
pub data Limit { weights: List<Size>, least: Size = 0, most: Size }

// `is_final` is false if the search gave up, so that there may be values that it didn't find.
pub data Answer { values: List<Size>?, is_final: Bool }

// One solution only replaces another if it costs at least `least_saving` less. So with an infinite
// saving, the search ends at the first.
pub fn search(variables: [Variable], limits: [Limit], least_saving: F64, steps: Size) -> Answer {
  claim if result.values is some(values) { keeps_to(limits, values) }

  reduced = limits.map(limit => limit.in_lowest_terms())
  if reduced.any(limit => limit.least > limit.most) {
    return Answer { values: none, is_final: true }
  }

  var tree = Tree.new(variables, reduced), steps_left = steps
  var best = Answer { values: none, is_final: true }, cost_to_beat = F64.infinity()
  loop {
    outcome = tree.tableau.solve(edit steps_left)
    if outcome is :out_of_steps { return Answer { ..best, is_final: false } }

    if outcome is :solved and tree.cost(variables) < cost_to_beat {
      if tree.split() { continue }

      values = tree.tableau.values[..variables.size].map(nearest_size)
      if keeps_to(limits, values) {
        best.values = values
        cost_to_beat = tree.cost(variables) - least_saving
        if least_saving == F64.infinity() { return best }
      } else {
        best.is_final = false  // Rounding hid a broken limit, and may hide a solution beside it.
      }
    }

    if not tree.go_back() { return best }
  }
}

fn keeps_to(limits: [Limit], values: [Size]) -> Bool {
  for limit in limits {
    var total = 0
    for at, weight in limit.weights { total += weight * values[at] }
    if total < limit.least or total > limit.most { return false }
  }

  true
}

fn nearest_size(value: F64) -> Size {
  value.round().to_int() else panic("values keep to their ranges")
}

// 300x + 600y <= 1000 is x + 2y <= 3 in whole numbers, which leaves fewer fractions to rule out.
fn Limit.in_lowest_terms(self) -> Limit {
  var divisor = 0
  for weight in @weights { divisor = divisor.gcd(weight) }
  if divisor == 0 { return self }

  Limit {
    weights: @weights.map(weight => weight / divisor),
    least: @least.ceil_div(divisor),
    most: @most / divisor,
  }
}

// The search's place among the halves that it has to try.
type Tree {
  tableau: Tableau,
  // the tableau's variables that have to be whole, in the order to split them
  splittable: List<Size>,
  path: List<Split> = [],
}

data Split { variable: Size, whole: Range, untried: Range? }

fn Tree.new(variables: [Variable], limits: [Limit]) -> Tree {
  var ranges = variables.map(variable => Range { least: 0.0, most: F64(variable.most) })
  var sums = List<List<F64>>(), splittable = List<Size>()
  for limit in limits {
    largest = F64(max(limit.weights.max() else 0, 1))

    // Splitting a plain count first saves trying each way to share it among its variables.
    if largest == 1.0 { splittable.push(ranges.size) }
    sums.push(limit.weights.map(weight => F64(weight) / largest))
    ranges.push(Range { least: F64(limit.least) / largest, most: F64(limit.most) / largest })
  }

  for variable in 0..variables.size { splittable.push(variable) }
  Tree { tableau: Tableau.new(variables.map(variable => variable.cost), sums, ranges), splittable }
}

fn Tree.cost(self, variables: [Variable]) -> F64 {
  var total = 0.0
  for at, variable in variables { total += variable.cost * @tableau.values[at] }
  total
}

// Goes into the nearer half of a range whose value isn't whole. Returns false if they all are.
fn Tree.split(edit self) -> Bool {
  variable =
    copy (@splittable.first_where(at => is_fraction(@tableau.values[at])) else return false)
  (value, whole) = (@tableau.values[variable], @tableau.ranges[variable])
  (low, high) = (Range { ..whole, most: value.floor() }, Range { ..whole, least: value.ceil() })
  (nearer, further) = if value.round() < value { (low, high) } else { (high, low) }
  @path.push(Split { variable, whole, untried: further })
  @tableau.set_range(variable, nearer)
  true
}

fn is_fraction(value: F64) -> Bool { (value - value.round()).abs() > 1e-6 }

// Goes into the last half that was left untried. Returns false if there's none.
fn Tree.go_back(edit self) -> Bool {
  while @path.pop() is some(split) {
    @tableau.set_range(split.variable, split.untried else split.whole)
    if split.untried is not none {
      @path.push(Split { ..split, untried: none })
      return true
    }
  }

  false
}
