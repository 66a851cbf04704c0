// Finds the cheapest order if packs could be split, by the dual simplex method. No order of whole
// packs costs less, so the search uses this as a bound, and as a hint of where to look.

// `units` has an entry for each pack, and the order has to hold `at_least` units in all.
pub data Requirement { units: List<F64>, at_least: F64 }

// The counts of one pack that may be ordered.
pub data Range { low: Int, high: Int }

pub data Solution { cost: F64, counts: List<F64> }

// The method can go around in circles when costs tie, and then it has stalled.
pub type Outcome = solved(Solution) | impossible | stalled

const tolerance = 1e-7
const smallest_pivot = 1e-9
const pivots_per_variable = 10

// How far a pack's count is above the low end of its range, or below the high end if it's flipped.
// With no pack, it's the surplus over a requirement.
data Variable { pack: Size?, limit: F64, is_flipped: Bool = false }

// `variable` equals `value`, plus each column's variable times its slope.
data Row { variable: Variable, value: F64, slopes: List<F64> }

// The columns' variables are all zero, and `costs` says what raising each one would cost.
data Tableau { rows: List<Row>, columns: List<Variable>, costs: List<F64> }

pub fn solve(costs: [F64], requirements: [Requirement], ranges: [Range]) -> Outcome {
  require costs.size == ranges.size and costs.all(cost => cost >= 0.0)

  var tableau = Tableau(costs, requirements, ranges)
  for _ in 0..=pivots_per_variable * (costs.size + requirements.size) {
    leaving = tableau.worst_row() else return :solved(tableau.solution(costs, ranges))
    if tableau.rows[leaving].value > 0.0 { tableau.rows[leaving].flip() }
    entering = tableau.cheapest_column(leaving) else return :impossible
    tableau.pivot(leaving, entering)
  }

  :stalled
}

fn Tableau.new(costs: [F64], requirements: [Requirement], ranges: [Range]) -> Tableau {
  lows = ranges.map(range => F64(range.low))
  rows = requirements.map(requirement => Row {
    variable: Variable { pack: none, limit: F64.infinity() },
    value: dot(requirement.units, lows) - requirement.at_least,
    slopes: requirement.units,
  })

  columns = List.filled_by(ranges.size, at => Variable {
    pack: at,
    limit: F64(ranges[at].high - ranges[at].low),
  })

  Tableau { rows, columns, costs }
}

fn dot(left: [F64], right: [F64]) -> F64 {
  var sum = 0.0
  for at, value in left { sum += value * right[at] }
  sum
}

// Returns the row that's furthest outside its limits, if any is.
fn Tableau.worst_row(self) -> Size? {
  worst = try @rows.find_max_by(row => row.violation())
  if @rows[worst].violation() > tolerance { worst } else { none }
}

fn Row.violation(self) -> F64 { max(-@value, @value - @variable.limit) }

// Measures the variable from its other end, so that one above its limit becomes one below zero.
fn Row.flip(edit self) {
  @variable.is_flipped = not @variable.is_flipped
  @value = @variable.limit - @value
  for edit slope in @slopes { slope = -slope }
}

// Returns the column that raises the row at the least cost, or none if nothing raises it.
fn Tableau.cheapest_column(self, row: Size) -> Size? {
  var cheapest: Size? = none, least = F64.infinity()
  for column, slope in @rows[row].slopes {
    if slope > smallest_pivot and @costs[column] / slope < least {
      cheapest = column
      least = @costs[column] / slope
    }
  }

  cheapest
}

// Solves the leaving row for the entering column's variable, and substitutes that everywhere.
fn Tableau.pivot(edit self, leaving: Size, entering: Size) {
  slope = @rows[leaving].slopes[entering]
  var solved = Row {
    variable: replace(edit @columns[entering], @rows[leaving].variable),
    value: -@rows[leaving].value / slope,
    slopes: @rows[leaving].slopes.map(other => -other / slope),
  }

  solved.slopes[entering] = 1.0 / slope

  for edit row in @rows {
    row.value += row.slopes[entering] * solved.value
    substitute(edit row.slopes, entering, solved.slopes)
  }

  substitute(edit @costs, entering, solved.slopes)
  @rows[leaving] = solved
}

fn substitute(edit slopes: [F64], column: Size, replacement: [F64]) {
  factor = replace(edit slopes[column], 0.0)
  if factor == 0.0 { return }
  for at, slope in replacement { slopes[at] += factor * slope }
}

fn Tableau.solution(self, costs: [F64], ranges: [Range]) -> Solution {
  var counts = List.filled(ranges.size, 0.0)
  values = @columns.map(variable => (variable, 0.0)) + @rows.map(row => (row.variable, row.value))
  for (variable, value) in values {
    pack = variable.pack else continue
    range = ranges[pack]
    counts[pack] = if variable.is_flipped {
      F64(range.high) - value
    } else {
      F64(range.low) + value
    }
  }

  Solution { cost: dot(costs, counts), counts }
}
