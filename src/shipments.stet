// How a mix gets to the site.
import time { Date }
import ./catalog { Pack }
import ./delays { Arrival, Delay }
import ./due
import ./loading { Load, Loading }
import ./handouts { due_by }
import ./mixes { Balance, Mix }
import ./orders
import ./request { Truck }

pub type Shipment {
  pub readonly loading: Loading,
  // This follows the planning table's items.
  pub readonly delays: List<Delay?>,
}

pub spec fn Shipment.keeps_the_rules(self, packs: [Pack], mix: Mix, trucks: [Truck]) -> Bool {
  @loading.keeps_the_rules(packs, trucks)
    and (every pack, count in mix.counts { @loading.count_of(pack) == count })
    and @delays.size == mix.balances.size
    and every at, balance in mix.balances {
      is_delayed_from(@delays[at]?.from, balance, packs, @loading.loads)
    }
}

// The units of an item in the packs on the trucks that have arrived by this day.
pub spec fn brought_by(packs: [Pack], loads: [Load], item: Str, day: Int) -> Int {
  loads.sum(load => if load.truck.arrives.day_number() <= day {
    orders.units_in(packs, load.counts, item)
  } else {
    0
  })
}

// The trucks keep up with the handouts that the order serves until this date, and not on it.
pub spec fn is_delayed_from(from: Date?, balance: Balance, packs: [Pack], loads: [Load]) -> Bool {
  unmet = balance.need.unmet.value
  item = balance.need.item.name
  (every day: Int {
    if delays.is_before(day, from) {
      min(due_by(unmet, day), balance.ordered) <= brought_by(packs, loads, item, day)
    }
  })
    and if from is some(date) {
      (any left in unmet { left.day == date.day_number() and left.units > 0 })
        and due_by(unmet, date.day_number()) > brought_by(packs, loads, item, date.day_number())
    }
}

pub fn Shipment.new(packs: [Pack], mix: Mix, trucks: [Truck]) -> Shipment {
  proved require request.are_by_date(trucks)

  claim result.keeps_the_rules(packs, mix, trucks)

  loaded = Loading(packs, due.batches(packs, mix), trucks)
  found = mix.balances.map(balance => delay_of(balance, packs, loaded.loads))
  Shipment { loading: loaded, delays: found }
}

fn delay_of(balance: Balance, packs: [Pack], loads: [Load]) -> Delay? {
  proved require request.are_by_date(loads.map(load => load.truck))

  claim is_delayed_from(result?.from, balance, packs, loads)

  // Looking the item up again for each truck would be slow.
  item = balance.need.item.name
  in_each = packs.map(pack => pack.units_of(item))
  arrivals =
    loads.map(load => Arrival { date: load.truck.arrives, units: units_aboard(load, in_each) })
  prove every at, load in loads {
    arrivals[at].units == orders.units_in(packs, load.counts, item)
  }

  prove every day: Int {
    delays.arrived_by(arrivals, day) == brought_by(packs, loads, item, day)
  }

  delays.find(balance, arrivals)
}

fn units_aboard(load: Load, in_each: [Size]) -> Size {
  require in_each.size == load.counts.size

  claim result == range_list(0, in_each.size).sum(at => load.counts[at] * in_each[at])

  var units = 0
  for at, count in load.counts { units += count * in_each[at] }
  units
}

pub fn Shipment.items_delayed(self) -> Size { @delays.count(delay => delay is not none) }
