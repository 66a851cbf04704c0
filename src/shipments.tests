// These tests compare the tables with a plain model, which takes one pack and one unit at a time.
import random
import time { Date }
import ./catalog { Catalog, Item }
import ./fixtures { date }
import ./mixes { Aim }
import ./plan { Plan }
import ./request { Group, Request, Supply, Truck }
import ./tables/truck_tables
import ./text_table { Table }
import ./wording { kilograms }

// The ranges are narrow, so that dates and weights often tie.
fn drawn_plan(seed: u64) -> Plan {
  var rng = random.new(seed)
  items = List.filled_by(1 + rng.below(4), at => Item {
    name: "Item {at}",
    unit: "unit {at}",
    grams: 10,
    allowance: 1 + rng.below(3),
    per: :household,
    every_days: if rng.below(4) == 0 { none } else { 1 + rng.below(5) },
  })

  packs = List.filled_by(1 + rng.below(6), at => {
    var pack = Pack {
      name: "Pack {at}",
      grams: [250, 500, 501, 1000, 3000][rng.below(5)],
      stock: rng.below(16),
      contents: Map(),
    }

    for _ in 0..=rng.below(3) {
      pack.contents[items[rng.below(items.size)].name] = 1 + rng.below(6)
    }

    pack
  })

  request = Request {
    first_day: date("2027-03-01"),
    days: 1 + rng.below(12),
    groups: [Group { name: "", households: 1 + rng.below(5), people_each: 1 }],
    supplies: List.filled_by(rng.below(5), _ => Supply {
      item: items[rng.below(items.size)].name,
      units: 1 + rng.below(12),
      arrives: if rng.below(4) == 0 { none } else { drawn_date(edit rng) },
    }),
    trucks: List.filled_by(rng.below(6), _ => Truck {
      arrives: drawn_date(edit rng),
      kilograms: 1 + rng.below(8),
    }),
    mix: Aim.all[rng.below(Aim.all.size)],
  }

  Plan(Catalog { agency: "Test", items, packs }, request)
}

fn drawn_date(edit rng: random.Rng) -> Date {
  date("2027-02-27").plus_days(rng.below(16)) else panic("it's in 2027")
}

// The day of each unit of an item that's handed out.
fn handed_out(request: Request, item: Item) -> List<Date> {
  interval = item.every_days else request.days
  var days = List<Date>()
  for elapsed in 0..request.days {
    if elapsed % interval != 0 { continue }
    share = request.groups[0].households * item.allowance * min(interval, request.days - elapsed)
    today = request.first_day.plus_days(elapsed) else panic("it's in 2027")
    days.grow_by(share.ceil_div(interval), today)
  }

  days
}

fn supplied_by(request: Request, item: Item, today: Date) -> Int {
  request.supplies
    .filter(supply => supply.item == item.name and (supply.arrives else today) <= today)
    .sum(supply => Int(supply.units))
}

// The day of each unit that the stock and the deliveries leave uncovered.
fn uncovered(request: Request, item: Item) -> List<Date> {
  var days = List<Date>(), used = 0
  for today in handed_out(request, item) {
    if used < supplied_by(request, item, today) { used += 1 } else { days.push(today) }
  }

  days
}

data Single { due: Date, grams: Int, pack: Int }

fn singles(plan: Plan) -> List<Single> {
  packs = plan.catalog.packs
  var line = List<Int>()
  for kits in [true, false] {
    for at, pack in packs {
      if (pack.contents.size > 1) == kits { line.grow_by(plan.chosen().counts[at], at) }
    }
  }

  var draws = line.map(_ => List<Date>())
  for item in plan.catalog.items {
    var holders = List<Int>()
    for place, at in line { holders.grow_by(packs[at].units_of(item.name), place) }
    for unit, day in uncovered(plan.request, item) {
      if holders.get(unit) is some(place) { draws[place].push(day) }
    }
  }

  List.filled_by(line.size, place => Single {
    due: draws[place].min() else panic("no handout draws on a pack"),
    grams: packs[line[place]].grams,
    pack: line[place],
  })
}

fn weight_of(packs: [Single]) -> Text { kilograms(packs.sum(single => single.grams)) }

fn joined(contents: Table) -> List<Text> { contents.rows.map(row => row.join("|")) }

test "the weight that's due on each day is the model's" (seed: u64) {
  plan = drawn_plan(seed)
  packs = singles(plan)
  days = Set.of(packs.map(single => single.due)).keys().sorted()
  expect joined(truck_tables.weights_due(plan))
    == days.map(day => "{day}|{weight_of(packs.filter(single => single.due == day))}")
}

data Trip { truck: Truck, packs: List<Single> = [] }

// Returns the loaded trucks, and the packs that remain.
fn load_singly(plan: Plan) -> (List<Trip>, List<Single>) {
  var queue = singles(plan).sorted_by(single => (single.due, single.grams, single.pack))
  var trips = plan.request.trucks.sorted_by(truck => truck.arrives).map(truck => Trip { truck })
  for edit trip in trips {
    for single in replace(edit queue, []) {
      fits = trip.packs.sum(aboard => aboard.grams) + single.grams <= trip.truck.kilograms * 1000
      if fits { trip.packs.push(single) } else { queue.push(single) }
    }
  }

  (trips, queue)
}

fn by_kind(packs: [Single]) -> List<List<Single>> {
  packs.sorted_by(single => single.pack).group_by(single => single.pack).values()
}

fn pack_row(kind: [Single]) -> Text { "Pack {kind[0].pack}|{kind.size}|{weight_of(kind)}" }

test "each truck's load is the model's" (seed: u64) {
  plan = drawn_plan(seed)
  (trips, remaining) = load_singly(plan)
  var listed = List<Text>(), carried = List<Text>()
  for at, trip in trips {
    listed.push("{at + 1}|{trip.truck.arrives}|{trip.truck.kilograms} kg|{weight_of(trip.packs)}")
    for kind in by_kind(trip.packs) { carried.push("{at + 1}|{pack_row(kind)}") }
  }

  expect joined(truck_tables.trucks(plan)) == listed
  expect plan.grams_with_no_truck() == remaining.sum(single => single.grams)
  expect (plan.chosen_shipment() is none) == trips.is_empty()
  if plan.chosen_shipment() is some(shipment) {
    expect shipment.loading.loads.map(load => joined(truck_tables.truck_load(plan.catalog, load)))
      == trips.map(trip => by_kind(trip.packs).map(kind => pack_row(kind)))
    expect joined(truck_tables.loads(plan.catalog, shipment)) == carried
    expect joined(truck_tables.no_truck_yet(plan.catalog, shipment))
      == by_kind(remaining).map(kind => "{pack_row(kind)}|{kind[0].due}")
  }
}

fn units_on(plan: Plan, packs: [Single], item: Item) -> Int {
  packs.sum(single => plan.catalog.packs[single.pack].units_of(item.name))
}

fn delay_row(plan: Plan, item: Item) -> Text? {
  (trips, remaining) = load_singly(plan)
  if trips.is_empty() { return none }
  var coming = List<Date?>(), late = List<(Date, Text)>()
  for trip in trips {
    coming.grow_by(units_on(plan, trip.packs, item), trip.truck.arrives)
  }

  coming.grow_by(units_on(plan, remaining, item), none)
  for unit, day in uncovered(plan.request, item).first_items(coming.size) {
    if coming[unit] is some(arrives) {
      if arrives > day { late.push((day, "{arrives}")) }
    } else {
      late.push((day, "no truck"))
    }
  }

  "{item.name}|{item.unit}|{late.size}|{(try late.first()).0}|{(try late.last()).1}"
}

test "each mix's delays are the model's" (seed: u64) {
  var plan = drawn_plan(seed)
  column = plan.items_delayed().map(counts => joined(truck_tables.items_delayed(counts)))
  for at, aim in Aim.all {
    plan.choose(aim)
    rows = plan.catalog.items.filter_map(item => delay_row(plan, item))
    expect (plan.chosen_shipment() is none) == plan.request.trucks.is_empty()
    if plan.chosen_shipment() is some(shipment) {
      expect joined(truck_tables.delayed(plan.catalog, shipment)) == rows
      expect column is some(cells) and cells[at] == "{rows.size}"
    } else {
      expect column is none
    }
  }
}

test "trucks change no need, order, shortfall or surplus" (seed: u64) {
  plan = drawn_plan(seed)
  without = Plan(plan.catalog, Request { ..plan.request, trucks: [] })
  expect plan.needs == without.needs and plan.mixes == without.mixes
}
