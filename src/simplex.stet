// Finds the cheapest order if packs could be split, by the dual simplex method. No order of whole
// packs costs less, so the search uses this as a bound, and as a hint of where to look.

// `units` has an entry for each pack, and the order has to hold `at_least` units in all.
pub data Requirement { units: List<F64>, at_least: F64 }

// The counts of one pack that may be ordered.
pub data Range { low: Int, high: Int }

// No order within the ranges costs less than `bound`. That holds even where the method has stalled
// or lost its precision, and `counts` is then a poor hint.
pub data Solution { bound: F64, counts: List<F64> }

const tolerance = 1e-7
const smallest_pivot = 1e-9
const pivots_per_variable = 10

// A pack's count, or the surplus over a requirement.
type Measure = count(pack: Size) | surplus(requirement: Size)

// How far its measure is above the low end of its range, or below the high end if it's flipped.
data Variable { measure: Measure, limit: F64, is_flipped: Bool = false }

// `variable` equals `value`, plus each column's variable times its slope.
data Row { variable: Variable, value: F64, slopes: List<F64> }

// The columns' variables are all zero, and `costs` says what raising each one would cost.
data Tableau { rows: List<Row>, columns: List<Variable>, costs: List<F64> }

// Returns none if the most that the ranges allow doesn't meet the requirements.
pub fn solve(costs: [F64], requirements: [Requirement], ranges: [Range]) -> Solution? {
  require costs.size == ranges.size and costs.all(cost => cost >= 0.0)

  // These are whole numbers, and the sums are exact until they pass any requirement.
  highs = ranges.map(range => F64(range.high))
  if requirements.any(requirement => requirement.surplus(highs) < 0.0) { return none }

  var tableau = Tableau(costs, requirements, ranges)
  for _ in 0..=pivots_per_variable * (costs.size + requirements.size) {
    leaving = tableau.worst_row() else break
    if tableau.rows[leaving].value > 0.0 { tableau.rows[leaving].flip() }
    entering = tableau.cheapest_column(leaving) else break
    tableau.pivot(leaving, entering)
  }

  Solution {
    bound: least_cost(costs, requirements, ranges, tableau.prices()),
    counts: tableau.counts(ranges),
  }
}

fn Requirement.surplus(self, counts: [F64]) -> F64 { dot(@units, counts) - @at_least }

// Suppose that each missing unit cost its price, and each surplus unit earned it. An order that
// meets the requirements would cost no more than it does now, and the cheapest would have each
// count at one end of its range. So any prices give a bound, and the better they are, the closer it
// is.
fn least_cost(costs: [F64], requirements: [Requirement], ranges: [Range], prices: [F64]) -> F64 {
  counts = List.filled_by(ranges.size, at => {
    worth = dot(prices, requirements.map(requirement => requirement.units[at]))
    F64(if worth > costs[at] { ranges[at].high } else { ranges[at].low })
  })

  dot(costs, counts) - dot(prices, requirements.map(requirement => requirement.surplus(counts)))
}

fn Tableau.new(costs: [F64], requirements: [Requirement], ranges: [Range]) -> Tableau {
  lows = ranges.map(range => F64(range.low))
  rows = List.filled_by(requirements.size, at => Row {
    variable: Variable { measure: :surplus(at), limit: F64.infinity() },
    value: requirements[at].surplus(lows),
    slopes: requirements[at].units,
  })

  columns = List.filled_by(ranges.size, at => Variable {
    measure: :count(at),
    limit: F64(ranges[at].high - ranges[at].low),
  })

  Tableau { rows, columns, costs }
}

fn dot(left: [F64], right: [F64]) -> F64 {
  var sum = 0.0
  for at, value in left { sum += value * right[at] }
  sum
}

// Returns the row that's furthest outside its limits, if any is.
fn Tableau.worst_row(self) -> Size? {
  worst = try @rows.find_max_by(row => row.violation())
  if @rows[worst].violation() > tolerance { worst } else { none }
}

fn Row.violation(self) -> F64 { max(-@value, @value - @variable.limit) }

// Measures the variable from its other end, so that one above its limit becomes one below zero.
fn Row.flip(edit self) {
  @variable.is_flipped = not @variable.is_flipped
  @value = @variable.limit - @value
  for edit slope in @slopes { slope = -slope }
}

// Returns the column that raises the row at the least cost, or none if nothing raises it.
fn Tableau.cheapest_column(self, row: Size) -> Size? {
  var cheapest: Size? = none, least = F64.infinity()
  for column, slope in @rows[row].slopes {
    if slope > smallest_pivot and @costs[column] / slope < least {
      cheapest = column
      least = @costs[column] / slope
    }
  }

  cheapest
}

// Solves the leaving row for the entering column's variable, and substitutes that everywhere.
fn Tableau.pivot(edit self, leaving: Size, entering: Size) {
  slope = @rows[leaving].slopes[entering]
  var solved = Row {
    variable: replace(edit @columns[entering], @rows[leaving].variable),
    value: -@rows[leaving].value / slope,
    slopes: @rows[leaving].slopes.map(other => -other / slope),
  }

  solved.slopes[entering] = 1.0 / slope

  for edit row in @rows {
    row.value += row.slopes[entering] * solved.value
    substitute(edit row.slopes, entering, solved.slopes)
  }

  substitute(edit @costs, entering, solved.slopes)
  @rows[leaving] = solved
}

fn substitute(edit slopes: [F64], column: Size, replacement: [F64]) {
  factor = replace(edit slopes[column], 0.0)
  if factor == 0.0 { return }
  for at, slope in replacement { slopes[at] += factor * slope }
}

// What one more unit of each requirement would cost.
fn Tableau.prices(self) -> List<F64> {
  var prices = List.filled(@rows.size, 0.0)
  for column, variable in @columns {
    :surplus(requirement) = variable.measure else continue
    prices[requirement] = max(@costs[column], 0.0)
  }

  prices
}

fn Tableau.counts(self, ranges: [Range]) -> List<F64> {
  var counts = List.filled(ranges.size, 0.0)
  values = @columns.map(variable => (variable, 0.0)) + @rows.map(row => (row.variable, row.value))
  for (variable, value) in values {
    :count(pack) = variable.measure else continue
    range = ranges[pack]
    counts[pack] = if variable.is_flipped {
      F64(range.high) - value
    } else {
      F64(range.low) + value
    }
  }

  counts
}
