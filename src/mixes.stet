// The mixes of kits and cartons that the form compares, and how each one meets the needs.
import time { Date }
import ./catalog { Catalog, Pack, PackCount }
import ./clusters
import ./kit_search
import ./needs { Need }
import ./orders { Demand }
import ./proposals { Goal }

pub table Aim   | title: Str      | summary: Str {
  lightest      | "Lightest"      | "The least weight to ship."
  least_surplus | "Least surplus" | "The least weight of goods beyond the need."
  kits_first    | "Kits first"    | "Less to sort on site: a carton's weight counts twice."
  cartons_only  | "Cartons only"  | "No kits, even if that leaves items short."
}

// Loose goods have to be sorted on site, so for `kits_first` their weight counts this many times.
const sorting_factor = 2

// Many orders have the same surplus, so `least_surplus` looks at weight too, with a gram of surplus
// counting as much as this many grams of weight.
const surplus_factor = 1000

fn Aim.cost(self, catalog: Catalog, pack: Pack) -> Size {
  match self {
    :lightest | :cartons_only => pack.grams
    :least_surplus => Size(catalog.contents_grams(pack)) * surplus_factor + pack.grams
    :kits_first => if pack.is_kit() { pack.grams } else { pack.grams * sorting_factor }
  }
}

fn Aim.costs(self, catalog: Catalog) -> List<Size> {
  catalog.packs.map(pack => @cost(catalog, pack))
}

fn Aim.allows(self, pack: Pack) -> Bool { self is not :cartons_only or not pack.is_kit() }

fn Aim.usable(self, packs: [Pack]) -> List<Pack> {
  packs.map(pack => Pack { ..pack, stock: if @allows(pack) { pack.stock } else { 0 } })
}

// Of two orders that suit the aim equally, the lighter is better, and then the one with less
// surplus.
fn Aim.goal(self, catalog: Catalog) -> Goal {
  priorities = [self, :lightest, :least_surplus].map(priority => priority.costs(catalog))
  Goal { packs: @usable(catalog.packs), priorities }
}

// How one item's need is met. The order ships `ordered + surplus` units of it.
pub type Balance {
  pub readonly need: Need,
  pub readonly ordered: Size,
  pub readonly short: Size,
  pub readonly surplus: Size,
}
  claim @need.units == @need.on_hand + @need.incoming + @ordered + @short
  claim @short == 0 or @surplus == 0

fn Balance.new(need: Need, shipped: Size) -> Balance {
  claim result.need == need and result.ordered + result.surplus == shipped

  ordered = min(shipped, need.to_request)
  Balance { need, ordered, short: need.to_request - ordered, surplus: shipped - ordered }
}

pub fn Balance.short_from(self) -> Date? {
  claim (result is none) == (@short == 0)

  @need.short_from(@ordered + @surplus)
}

// `counts` follows the catalog's packs, and `balances` its items.
pub type Mix {
  pub readonly aim: Aim,
  pub readonly counts: List<PackCount>,
  pub readonly balances: List<Balance>,
  pub readonly grams: i128,
  // False if the search stopped before it had ruled out a better mix for this aim.
  pub readonly is_exhaustive: Bool,
}

pub fn Mix.surplus_grams(self) -> i128 {
  @balances.sum(balance => i128(balance.surplus) * balance.need.item.grams)
}

pub fn Mix.items_short(self) -> Size { @balances.count(balance => balance.short > 0) }

spec fn Mix.rules_out(self, pack: Pack) -> Bool { @aim is :cartons_only and pack.contents.size > 1 }

pub spec fn Mix.keeps_the_rules(self, packs: [Pack]) -> Bool {
  orders.is_within_stock(packs, @counts)
    and @grams == orders.weight(packs, @counts)
    and (every at, pack in packs { @counts[at] == 0 or not @rules_out(pack) })
    and (every balance in @balances {
      balance.ordered + balance.surplus == orders.units_in(packs, @counts, balance.need.item.name)
    })
    // An item is short only if every pack that holds it is taken, or is a kit that was ruled out.
    and (every balance in @balances {
      balance.short == 0 or every at, pack in packs {
        pack.units_of(balance.need.item.name) == 0 or @counts[at] == pack.stock or @rules_out(pack)
      }
    })
    // Each pack that's ordered holds more of some item than that item's surplus.
    and every at, pack in packs {
      @counts[at] == 0
        or any balance in @balances { pack.units_of(balance.need.item.name) > balance.surplus }
    }
}

fn demands_of(needs: [Need]) -> List<Demand> {
  needs.map(need => Demand { item: need.item.name, units: need.to_request })
}

// Nothing is short that the warehouse has more of, in a kit or a carton.
spec fn Mix.does_all_it_can(self, packs: [Pack]) -> Bool {
  every balance in @balances {
    balance.short == 0 or every at, pack in packs {
      pack.units_of(balance.need.item.name) == 0 or @counts[at] == pack.stock
    }
  }
}

// This holds even if a search stopped early. "Cartons only" can weigh less, but only by leaving an
// item short that's in a kit.
pub spec fn lightest_is_lightest(mixes: [Mix], packs: [Pack]) -> Bool {
  every mix in mixes {
    every other in mixes {
      if mix.aim is :lightest and (other.aim is not :cartons_only or other.does_all_it_can(packs)) {
        mix.grams <= other.grams
      }
    }
  }
}

pub fn compare(
  catalog: Catalog,
  needs: [Need],
  max_operations: Int = kit_search.default_max_operations,
) -> List<Mix> {
  claim result.size == Aim.all.size and every at, mix in result { mix.aim == Aim.all[at] }
  claim every mix in result { mix.keeps_the_rules(catalog.packs) and mix.is_for(needs) }
  claim lightest_is_lightest(result, catalog.packs)

  // These go by the warehouse's whole stock, even for an aim that uses no kits.
  parts = clusters.of(catalog.packs, demands_of(needs))
  finds = proposals.for_goals(Aim.all.map(aim => aim.goal(catalog)), parts, max_operations)
  var mixes = Aim.all.map(
    aim => Mix(aim, catalog, needs, finds[Int(aim)].counts, finds[Int(aim)].is_exhaustive)
  )

  // The search only proposes, so this makes sure that "Lightest" is the lightest of them.
  lightest = Int(Aim.lightest)
  candidates =
    mixes.map(mix => Mix(:lightest, catalog, needs, mix.counts, finds[lightest].is_exhaustive))
  prove every at, mix in mixes {
    if mix.does_all_it_can(catalog.packs) { candidates[at].grams == mix.grams }
  } by {
    needs_no_settling(mix, catalog.packs, needs)
  }

  mixes[lightest] = candidates.min_by(mix => mix.grams) else panic("there's a mix for each aim")
  mixes
}

proof fn needs_no_settling(mix: Mix, packs: [Pack], needs: [Need]) {
  require mix.keeps_the_rules(packs) and mix.is_for(needs)

  claim if mix.does_all_it_can(packs) { orders.is_settled(packs, mix.counts, demands_of(needs)) }
}

pub spec fn Mix.is_for(self, needs: [Need]) -> Bool {
  @balances.size == needs.size and every at, need in needs { @balances[at].need == need }
}

fn Mix.new(
  aim: Aim,
  catalog: Catalog,
  needs: [Need],
  proposal: [PackCount],
  is_exhaustive: Bool,
) -> Mix {
  claim result.aim == aim and result.keeps_the_rules(catalog.packs) and result.is_for(needs)
  claim if orders.is_settled(aim.usable(catalog.packs), proposal, demands_of(needs)) {
    result.counts == proposal
  }

  packs = aim.usable(catalog.packs)
  counts = orders.settle(packs, proposal, demands_of(needs))
  balances = needs.map(need => Balance(need, orders.shipped(packs, counts, need.item.name)))
  grams = orders.total_grams(catalog.packs, counts)
  Mix { aim, counts, balances, grams, is_exhaustive }
}
