// Finds the cheapest cartons to go with an order's kits. A carton holds just one item, so each item
// has a search of its own, in whole numbers.
import ./catalog { Pack, PackCount }
import ./orders { Demand, Found }

// One item's search stops once it has tried this many counts of a carton. README.md says what
// that's always enough for.
const max_tries = 50_000

// Returns the order with each item's cartons replaced, if there are cheaper ones, and without any
// kits that it can then spare. `costs` has the cost of one of each pack.
pub fn refill(packs: [Pack], costs: [Size], demands: [Demand], proposal: [PackCount]) -> Found {
  var counts = orders.settle(packs, proposal, demands), is_exhaustive = true
  for demand in demands {
    cartons = cartons_of(demand.item, packs, costs)
    in_cartons = cartons.sum(carton => counts[carton.row] * carton.units)
    in_kits = orders.shipped(packs, counts, demand.item) - in_cartons
    var finder = Finder(cartons, counts)
    finder.visit(0, demand.units - in_kits, 0)
    for at, carton in cartons { counts[carton.row] = finder.best[at] }
    if finder.tries > max_tries { is_exhaustive = false }
  }

  Found { counts: orders.settle(packs, counts, demands), is_exhaustive }
}

data Carton {
  // Its position among the packs.
  row: Size,
  units: Size,
  cost: Size,
  stock: PackCount,
  // This carton and the dearer ones can only make up multiples of this many units.
  divisor: Size = 1,
  // The most units that a dearer carton holds.
  largest_dearer: Size = 0,
}

// The cheapest for each unit come first, and of those the largest.
fn cartons_of(item: Str, packs: [Pack], costs: [Size]) -> List<Carton> {
  var cartons = List<Carton>()
  for row, pack in packs {
    if pack.is_kit() or pack.stock == 0 or pack.units_of(item) == 0 { continue }
    cartons.push(Carton { row, units: pack.units_of(item), cost: costs[row], stock: pack.stock })
  }

  cartons.sort_with((a, b) => (i128(a.cost) * b.units, b.units) < (i128(b.cost) * a.units, a.units))
  var divisor = 0, largest = 0
  for edit carton in reverse cartons {
    divisor = divisor.gcd(carton.units)
    (carton.divisor, carton.largest_dearer) = (divisor, largest)
    largest = max(largest, carton.units)
  }

  cartons
}

// The search for one item. `trial` and `best` have a count for each of `cartons`.
type Finder {
  cartons: [Carton],
  trial: List<PackCount>,
  best: List<PackCount>,
  best_cost: i128,
  tries: Int = 0,
}

fn Finder.new(cartons: [Carton], counts: [PackCount]) -> Finder {
  Finder {
    cartons,
    trial: cartons.map(_ => 0),
    best: cartons.map(carton => counts[carton.row]),
    best_cost: cartons.sum(carton => i128(counts[carton.row]) * carton.cost),
  }
}

// Tries the ways to cover `missing` units with the cartons from `at` on, when those before it cost
// `spent`.
fn Finder.visit(edit self, at: Size, missing: Int, spent: i128) {
  if missing <= 0 {
    if spent < @best_cost { (@best, @best_cost) = (@trial, spent) }
    return
  }

  carton = @cartons.get(at) else return
  dearer = @cartons[at + 1..]
  wanted = missing.round_up(carton.divisor)
  most = min(wanted.ceil_div(carton.units), carton.stock)

  // Fewer than this would take so many dearer cartons that some of them would hold exactly as much
  // as a whole number of this one, and could be exchanged for those.
  fewest = max(most - carton.largest_dearer / carton.divisor, 0)
  for count in reverse fewest..=most {
    @tries += 1
    (left, cost) = (wanted - count * carton.units, spent + i128(count) * carton.cost)

    // If this count can't beat the best, then nor can a lower one.
    if @tries > max_tries or (left > 0 and not may_cost_under(dearer, left, @best_cost - cost)) {
      break
    }

    @trial[at] = count
    @visit(at + 1, left, cost)
  }

  @trial[at] = 0
}

// Whether the units would cost less than `limit` if cartons could be split.
fn may_cost_under(cartons: [Carton], units: Int, limit: i128) -> Bool {
  var left = units, room = limit
  for carton in cartons {
    if left <= carton.stock * carton.units { return i128(left) * carton.cost < room * carton.units }
    left -= carton.stock * carton.units
    room -= i128(carton.stock) * carton.cost
  }

  false
}
