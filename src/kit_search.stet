// Finds the cheapest order for one cluster that has kits, by branch and bound over all of its
// packs. Every order that it keeps has been through `orders.settle`, so a rounding error here can
// cost weight, but can't break a rule.
import ./catalog { Pack, PackCount }
import ./orders { Demand, Found, total_cost }
import ./simplex { Range, Requirement, Solution }

// The form searches again after each entry, so a cluster's search stops after about this many
// arithmetic operations. It doesn't go by the clock, so that a request always gets the same order.
pub const default_max_operations = 100_000_000

// Orders that are still to be searched, none of which costs less than `bound`.
data Branch { ranges: List<Range>, bound: F64, depth: Int }

// Of two branches that promise the same, the deeper is nearer to an order of whole packs.
fn is_more_promising(a: Branch, b: Branch) -> Bool {
  a.bound < b.bound or (a.bound == b.bound and a.depth > b.depth)
}

// `costs` has the cost of one of each pack.
pub fn cheapest(
  packs: [Pack],
  costs: [Size],
  demands: [Demand],
  max_operations: Int = default_max_operations,
) -> Found {
  require costs.size == packs.size

  claim orders.is_settled(packs, result.counts, demands)

  float_costs = costs.map(cost => F64(cost))
  (ranges, requirements) = starting_point(packs, demands)
  var best = orders.settle(packs, all_stock(packs), demands)
  var branches = Heap<Branch>()
  branches.push(Branch { ranges, bound: 0.0, depth: 0 }, is_more_promising)

  for _ in 0..max_branches(packs.size, demands.size, max_operations) {
    branch = branches.pop(is_more_promising) else return Found { counts: best, is_exhaustive: true }
    if branch.bound >= F64(total_cost(costs, best)) {
      return Found { counts: best, is_exhaustive: true }
    }

    solution = simplex.solve(float_costs, requirements, branch.ranges) else continue
    rounded = orders.settle(packs, rounded_up(solution, packs), demands)
    if total_cost(costs, rounded) < total_cost(costs, best) { best = rounded }
    for half in branch.split(solution, float_costs) { branches.push(half, is_more_promising) }
  }

  Found { counts: best, is_exhaustive: false }
}

// A branch takes about one pivot for each demand, and a pivot visits the whole tableau.
fn max_branches(packs: Size, demands: Size, max_operations: Int) -> Int {
  1 + max_operations / ((packs + 10) * (demands + 10) * (demands + 10))
}

fn all_stock(packs: [Pack]) -> List<PackCount> { packs.map(pack => pack.stock) }

// An item that's scarce takes every pack that holds it, so those counts are fixed here. As a
// requirement it would leave no room for a rounding error, and could seem impossible to meet.
fn starting_point(packs: [Pack], demands: [Demand]) -> (List<Range>, List<Requirement>) {
  var ranges = packs.map(pack => Range { low: 0, high: pack.stock })
  var requirements = List<Requirement>()
  for demand in demands {
    if demand.units < orders.shipped(packs, all_stock(packs), demand.item) {
      units = packs.map(pack => F64(pack.units_of(demand.item)))
      requirements.push(Requirement { units, at_least: F64(demand.units) })
    } else {
      for at, pack in packs {
        if pack.units_of(demand.item) > 0 { ranges[at].low = pack.stock }
      }
    }
  }

  (ranges, requirements)
}

// A count this close to a whole number is taken for one.
const tolerance = 1e-7

fn rounded_up(solution: Solution, packs: [Pack]) -> List<PackCount> {
  List.filled_by(
    packs.size,
    at => (solution.counts[at] - tolerance).ceil().to_int_clamped(0, packs[at].stock),
  )
}

// Splits the branch at the count whose fraction costs the most. Counts that look whole may not be,
// so any branch of more than one order is split, and it's the bound that rules the halves out.
fn Branch.split(self, solution: Solution, costs: [F64]) -> List<Branch> {
  undecided = List.filled_by(costs.size, at => at).filter(at => @ranges[at].low < @ranges[at].high)
  pack = undecided.max_by(at => costs[at] * fraction(solution.counts[at])) else return []
  Range { low, high } = @ranges[pack]
  below = solution.counts[pack].floor().to_int_clamped(low, high - 1)
  [Range { low, high: below }, Range { low: below + 1, high }].map(range => {
    var ranges = @ranges
    ranges[pack] = range

    // Costs are whole numbers, so rounding the bound loses no order.
    Branch { ranges, bound: solution.bound.round(), depth: @depth + 1 }
  })
}

fn fraction(count: F64) -> F64 { (count - count.round()).abs() }
