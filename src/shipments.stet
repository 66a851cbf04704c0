// How a mix gets to the site.
import ./catalog { Pack }
import ./delays { Arrival, Delay }
import ./due
import ./loading { Load, Loading }
import ./mixes { Mix }
import ./request { Truck }

pub type Shipment {
  pub readonly loading: Loading,
  // This follows the planning table's items.
  pub readonly delays: List<Delay?>,
}

pub spec fn Shipment.keeps_the_rules(self, packs: [Pack], mix: Mix, trucks: [Truck]) -> Bool {
  @loading.keeps_the_rules(packs, trucks)
    and every pack, count in mix.counts { @loading.count_of(pack) == count }
}

pub fn Shipment.new(packs: [Pack], mix: Mix, trucks: [Truck]) -> Shipment {
  claim result.keeps_the_rules(packs, mix, trucks)

  loaded = Loading(packs, due.batches(packs, mix), trucks)
  found = mix.balances.map(
    balance => delays.find(balance, arrivals(packs, loaded.loads, balance.need.item.name))
  )
  Shipment { loading: loaded, delays: found }
}

fn arrivals(packs: [Pack], loads: [Load], item: Str) -> List<Arrival> {
  // Looking the item up again for each truck would be slow.
  in_each = packs.map(pack => pack.units_of(item))
  loads.map(load => {
    var units = 0
    for at, count in load.counts { units += count * in_each[at] }
    Arrival { date: load.truck.arrives, units }
  })
}

pub fn Shipment.items_delayed(self) -> Size { @delays.count(delay => delay is not none) }
