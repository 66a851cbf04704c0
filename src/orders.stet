// The rules for an order, which is a count for each of the warehouse's packs. The searches propose
// counts, and `settle` turns any proposal into an order that keeps the rules.
import ./catalog { Pack, PackCount }

pub data Demand { item: Text, units: Size }

// What a search proposes. `is_exhaustive` is false if it stopped before it had ruled out a cheaper
// order.
pub data Found { counts: List<PackCount>, is_exhaustive: Bool }

pub spec fn units_in(packs: [Pack], counts: [PackCount], item: Str) -> Int {
  range_list(0, min(packs.size, counts.size)).sum(at => counts[at] * packs[at].units_of(item))
}

pub spec fn weight(packs: [Pack], counts: [PackCount]) -> Int {
  range_list(0, min(packs.size, counts.size)).sum(at => counts[at] * packs[at].grams)
}

pub spec fn is_within_stock(packs: [Pack], counts: [PackCount]) -> Bool {
  counts.size == packs.size and every at, pack in packs { counts[at] <= pack.stock }
}

// The demand is met, or else the order takes every pack that holds the item.
pub spec fn does_all_it_can(packs: [Pack], counts: [PackCount], demand: Demand) -> Bool {
  units_in(packs, counts, demand.item) >= demand.units
    or every at, pack in packs { pack.units_of(demand.item) == 0 or counts[at] == pack.stock }
}

// With one fewer of this pack, some item would be short, or shorter.
pub spec fn is_needed(packs: [Pack], counts: [PackCount], demands: [Demand], pack: Pack) -> Bool {
  any demand in demands {
    pack.units_of(demand.item) > 0
      and units_in(packs, counts, demand.item) - pack.units_of(demand.item) < demand.units
  }
}

pub spec fn is_settled(packs: [Pack], counts: [PackCount], demands: [Demand]) -> Bool {
  is_within_stock(packs, counts)
    and (every demand in demands { does_all_it_can(packs, counts, demand) })
    and every at, pack in packs { counts[at] == 0 or is_needed(packs, counts, demands, pack) }
}

pub fn shipped(packs: [Pack], counts: [PackCount], item: Str) -> Size {
  require counts.size == packs.size

  claim result == units_in(packs, counts, item)

  var units = 0
  for at, pack in packs { units += counts[at] * pack.units_of(item) }
  units
}

pub data OrderLine { pack: Pack, count: Size }

// A line for each pack that the order has any of.
pub fn lines(packs: [Pack], counts: [PackCount]) -> List<OrderLine> {
  List
    .filled_by(packs.size, at => OrderLine { pack: packs[at], count: counts[at] })
    .filter(line => line.count > 0)
}

pub fn kits_and_cartons(packs: [Pack], counts: [PackCount]) -> (Int, Int) {
  var kits = 0, cartons = 0
  for at, pack in packs {
    if pack.is_kit() { kits += counts[at] } else { cartons += counts[at] }
  }

  (kits, cartons)
}

pub fn total_grams(packs: [Pack], counts: [PackCount]) -> i128 {
  require counts.size == packs.size

  claim result == weight(packs, counts)

  var grams: i128 = 0
  for at, pack in packs { grams += counts[at] * pack.grams }
  grams
}

// `costs` has the cost of one of each pack.
pub fn total_cost(costs: [Size], counts: [PackCount]) -> i128 {
  require counts.size == costs.size

  claim result == range_list(0, costs.size).sum(at => counts[at] * costs[at])

  var total: i128 = 0
  for at, count in counts { total += count * costs[at] }
  total
}

pub fn settle(packs: [Pack], proposal: [PackCount], demands: [Demand]) -> List<PackCount> {
  require proposal.size == packs.size

  claim is_settled(packs, result, demands)

  // So settling never spoils a good order that the search found.
  claim if is_settled(packs, proposal, demands) { result == proposal }

  var counts: List<PackCount> = List.filled_by(packs.size, at => min(proposal[at], packs[at].stock))
  for at, demand in demands {
    invariant every done in demands[..at] { does_all_it_can(packs, counts, done) }
    invariant if is_settled(packs, proposal, demands) { counts == proposal }

    top_up(packs, edit counts, demand)
  }

  for at in 0..packs.size {
    // Only spare packs are dropped, so no demand loses its cover.
    invariant every demand in demands { does_all_it_can(packs, counts, demand) }

    // Dropping a later pack only lowers the surplus, so an earlier one that's needed stays needed.
    invariant every done in 0..at {
      counts[done] == 0 or is_needed(packs, counts, demands, packs[done])
    }

    drop_spare(packs, edit counts, demands, at)
  }

  counts
}

fn top_up(packs: [Pack], edit counts: List<PackCount>, demand: Demand) {
  proved require is_within_stock(packs, counts)

  claim is_within_stock(packs, counts) and does_all_it_can(packs, counts, demand)
  claim every at in 0..packs.size { counts[at] >= (old counts)[at] }
  claim if does_all_it_can(packs, old counts, demand) { counts == old counts }

  var missing = demand.units - shipped(packs, counts, demand.item)
  for at, pack in packs {
    invariant missing == demand.units - units_in(packs, counts, demand.item)
    invariant missing <= 0 or every done in 0..at {
      packs[done].units_of(demand.item) == 0 or counts[done] == packs[done].stock
    }

    if missing <= 0 { return }
    units = pack.units_of(demand.item)
    if units == 0 { continue }
    added = min(missing.ceil_div(units), pack.stock - counts[at])
    add_packs(packs, edit counts, at, added)
    missing -= added * units
  }
}

// Drops as many of one pack as can go with nothing falling short, or shorter.
fn drop_spare(packs: [Pack], edit counts: List<PackCount>, demands: [Demand], at: Size) {
  require at < packs.size and counts.size == packs.size

  claim counts.size == packs.size
    and every other in 0..packs.size { counts[other] <= (old counts)[other] }
  claim counts[at] == 0 or is_needed(packs, counts, demands, packs[at])
  claim if (old counts)[at] == 0 or is_needed(packs, old counts, demands, packs[at]) {
    counts == old counts
  }

  claim every demand in demands {
    units_in(packs, counts, demand.item) <= units_in(packs, old counts, demand.item)
  }

  claim every demand in demands {
    if does_all_it_can(packs, old counts, demand) { does_all_it_can(packs, counts, demand) }
  }

  var spare: Size = counts[at]
  for seen, demand in demands {
    invariant every done in demands[..seen] { can_spare(packs, counts, done, packs[at], spare) }
    invariant spare == counts[at]
      or any done in demands { not can_spare(packs, counts, done, packs[at], spare + 1) }

    if spare == 0 { return }
    units = packs[at].units_of(demand.item)
    if units == 0 { continue }
    surplus = max(shipped(packs, counts, demand.item) - demand.units, 0)
    spare = min(spare, surplus / units)
  }

  add_packs(packs, edit counts, at, -spare)
}

spec fn can_spare(
  packs: [Pack],
  counts: [PackCount],
  demand: Demand,
  pack: Pack,
  spare: Int,
) -> Bool {
  spare * pack.units_of(demand.item) <= max(units_in(packs, counts, demand.item) - demand.units, 0)
}

fn add_packs(packs: [Pack], edit counts: List<PackCount>, at: Size, added: Int) {
  require at < packs.size and counts.size == packs.size

  claim counts.size == packs.size and every other in 0..packs.size {
    counts[other] == (old counts)[other] + if other == at { added } else { 0 }
  }

  claim every item: Text {
    units_in(packs, counts, item)
      == units_in(packs, old counts, item) + added * packs[at].units_of(item)
  }

  counts[at] += added

  // Without this step, the proof is only just within the prover's limit.
  prove every item: Text {
    units_in(packs, counts, item) - counts[at] * packs[at].units_of(item)
      == units_in(packs, old counts, item) - (old counts)[at] * packs[at].units_of(item)
  } by {
    sum_differs_at(
      range_list(0, packs.size),
      at,
      row => counts[row] * packs[row].units_of(item),
      row => (old counts)[row] * packs[row].units_of(item),
    )
  }
}
