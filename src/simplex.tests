// A kit costs 3 and holds two of each item. Each item also comes alone, at a cost of 1.
fn solve_with(kits: Range, singles: Range) -> Solution? {
  requirements = [
    Requirement { units: [2.0, 1.0, 0.0], at_least: 5.0 },
    Requirement { units: [2.0, 0.0, 1.0], at_least: 8.0 },
  ]
  solve([3.0, 1.0, 1.0], requirements, [kits, singles, singles])
}

const plenty = Range { low: 0, high: 100 }

test "kits are used, in part, for as long as all their contents are wanted" {
  expect solve_with(plenty, plenty) == Solution { bound: 10.5, counts: [2.5, 0.0, 3.0] }
}

test "both ends of a range are respected" {
  expect solve_with(Range { low: 0, high: 1 }, plenty)
    == Solution { bound: 12.0, counts: [1.0, 3.0, 6.0] }
  expect solve_with(Range { low: 3, high: 9 }, plenty)
    == Solution { bound: 11.0, counts: [3.0, 0.0, 2.0] }
}

test "ranges that can't meet a requirement are impossible" {
  expect solve_with(Range { low: 0, high: 1 }, Range { low: 0, high: 5 }) is none
}

expect solve([], [], []) == Solution { bound: 0.0, counts: [] }
