// The tables of a plan, as text. The screen and the written requisition both use these, so their
// figures agree.
import time { Date }
import ./catalog { Pack }
import ./due
import ./orders { OrderLine }
import ./plan { Plan }
import ./request { Request }
import ./text_table { Column, Table, number, tabulate, words }
import ./wording { kilograms }

pub fn households(request: Request) -> Table {
  columns: List<Column> = [
    words("Group"),
    number("Households"),
    number("People each"),
    number("People"),
  ]
  tabulate(request.groups, columns, group => [
    group.name,
    group.households.with_commas(),
    group.people_each.with_commas(),
    group.people().with_commas(),
  ])
}

pub fn needs(plan: Plan) -> Table {
  columns: List<Column> = [words("Item"), words("Planning table", share: 2), number("Need")]
  tabulate(plan.needs, columns, need => [
    need.item.name,
    wording.allowance(need.item),
    need.units.with_commas(),
  ])
}

pub fn supplies(plan: Plan) -> Table {
  columns: List<Column> = [
    words("Item"),
    words("Arrives"),
    words("Note", share: 2),
    number("Quantity"),
  ]
  noted = tabulate(plan.request.supplies, columns, supply => [
    supply.item,
    if supply.arrives is some(date) and not supply.received { "{date}" } else { "on hand" },
    if plan.unknown_items.has(supply.item) { "not in the planning table" } else { "" },
    supply.units.with_commas(),
  ])
  if plan.unknown_items.is_empty() { noted.only(["Item", "Arrives", "Quantity"]) } else { noted }
}

pub fn netting(plan: Plan) -> Table {
  columns: List<Column> = [
    words("Item"),
    number("Need"),
    number("On hand"),
    number("Incoming"),
    number("To request"),
    number("Too late"),
    number("Spare"),
  ]
  tabulate(plan.needs, columns, need => [
    need.item.name,
    need.units.with_commas(),
    need.on_hand.with_commas(),
    need.incoming.with_commas(),
    need.to_request.with_commas(),
    need.too_late().with_commas(),
    need.spare().with_commas(),
  ])
}

pub fn comparison(plan: Plan) -> Table {
  columns: List<Column> = [
    words("Mix"),
    number("Kits"),
    number("Cartons"),
    number("Weight"),
    number("Surplus"),
    number("Items short"),
  ]
  tabulate(plan.mixes, columns, mix => {
    (kits, cartons) = orders.kits_and_cartons(plan.catalog.packs, mix.counts)
    [
      mix.aim.title,
      kits.with_commas(),
      cartons.with_commas(),
      kilograms(mix.grams),
      kilograms(mix.surplus_grams()),
      mix.items_short().with_commas(),
    ]
  })
}

// This has no rows if there are no trucks.
pub fn items_delayed(plan: Plan) -> Table {
  tabulate(plan.shipments.value, [number("Items delayed")], shipment => [
    shipment.items_delayed().with_commas(),
  ])
}

pub fn outcome(plan: Plan) -> Table {
  tabulate(plan.chosen().balances, [words("Item"), number("Short"), number("Surplus")], balance => [
    balance.need.item.name,
    balance.short.with_commas(),
    balance.surplus.with_commas(),
  ])
}

pub fn order(plan: Plan) -> Table {
  columns: List<Column> = [
    words("Pack"),
    words("Kind"),
    number("Order"),
    number("In stock"),
    number("Weight"),
  ]
  tabulate(orders.lines(plan.catalog.packs, plan.chosen().counts), columns, line => [
    line.pack.name,
    if line.pack.is_kit() { "kit" } else { "carton" },
    line.count.with_commas(),
    line.pack.stock.with_commas(),
    kilograms(line.count * line.pack.grams),
  ])
}

pub fn balances(plan: Plan) -> Table {
  columns: List<Column> = [
    words("Item"),
    words("Unit"),
    number("Need"),
    number("On hand"),
    number("Incoming"),
    number("Ordered"),
    number("Short"),
  ]
  tabulate(plan.chosen().balances, columns, balance => [
    balance.need.item.name,
    balance.need.item.unit,
    balance.need.units.with_commas(),
    balance.need.on_hand.with_commas(),
    balance.need.incoming.with_commas(),
    balance.ordered.with_commas(),
    balance.short.with_commas(),
  ])
}

// Which packs each item comes in.
pub fn sources(plan: Plan) -> Table {
  lines = orders.lines(plan.catalog.packs, plan.chosen().counts)
  var rows = List<List<Text>>()
  for need in plan.needs {
    needed_by = if need.needed_by is some(date) { "{date}" } else { "not needed" }
    for at, line in lines.filter(line => line.pack.units_of(need.item.name) > 0) {
      units = line.pack.units_of(need.item.name)
      rows.push([
        if at == 0 { need.item.name } else { "" },
        if at == 0 { needed_by } else { "" },
        line.pack.name,
        "{line.count.with_commas()} x {units.with_commas()}",
        (line.count * units).with_commas(),
      ])
    }
  }

  Table {
    columns: [
      words("Item"),
      words("Needed by"),
      words("Comes in"),
      number("Packs x each"),
      number("Units"),
    ],
    rows,
  }
}

pub fn shortfalls(plan: Plan) -> Table {
  short = plan.chosen().balances.filter(balance => balance.short > 0)
  columns: List<Column> = [
    words("Item"),
    words("Unit"),
    number("Short"),
    words("Short from"),
    words("Why"),
  ]
  tabulate(short, columns, balance => [
    balance.need.item.name,
    balance.need.item.unit,
    balance.short.with_commas(),
    "{balance.short_from() else panic("a shortfall has a date")}",
    wording.why_short(plan, balance.need.item),
  ])
}

pub fn surplus(plan: Plan) -> Table {
  over = plan.chosen().balances.filter(balance => balance.surplus > 0 or balance.need.spare() > 0)
  columns: List<Column> = [
    words("Item"),
    words("Unit"),
    number("From this order"),
    number("On hand or incoming"),
  ]
  tabulate(over, columns, balance => [
    balance.need.item.name,
    balance.need.item.unit,
    balance.surplus.with_commas(),
    balance.need.spare().with_commas(),
  ])
}

pub fn too_late(plan: Plan) -> Table {
  late = plan.needs.filter(need => need.too_late() > 0)
  tabulate(late, [words("Item"), words("Unit"), number("Too late")], need => [
    need.item.name,
    need.item.unit,
    need.too_late().with_commas(),
  ])
}

pub fn weights_due(plan: Plan) -> Table {
  weights = due.weights_by_day(plan.catalog.packs, plan.chosen())
  tabulate(weights, [words("Due"), number("Weight")], weight => [
    "{Date.from_day_number(weight.day)}",
    kilograms(weight.grams),
  ])
}

pub fn trucks(plan: Plan) -> Table {
  var rows = List<List<Text>>()
  for at, load in plan.loads() {
    rows.push([
      wording.truck_number(at),
      "{load.truck.arrives}",
      "{load.truck.kilograms.with_commas()} kg",
      kilograms(load.grams),
    ])
  }

  Table { columns: [number("Truck"), words("Arrives"), number("Carries"), number("Load")], rows }
}

// The packs on the truck at this position in the list by date.
pub fn truck_load(plan: Plan, at: Size) -> Table {
  lines = orders.lines(plan.catalog.packs, plan.loads()[at].counts)
  tabulate(lines, pack_columns(), pack_cells)
}

pub fn loads(plan: Plan) -> Table {
  var rows = List<List<Text>>()
  for at in 0..plan.request.trucks.size {
    for cells in truck_load(plan, at).rows { rows.push([wording.truck_number(at)] + cells) }
  }

  Table { columns: [number("Truck")] + pack_columns(), rows }
}

pub fn no_truck(plan: Plan) -> Table {
  var rows = List<List<Text>>()
  for at, left in plan.shipment().loading.leftovers {
    day = left.due else continue
    line = OrderLine { pack: plan.catalog.packs[at], count: left.count }
    rows.push(pack_cells(line) + ["{Date.from_day_number(day)}"])
  }

  Table { columns: pack_columns() + [words("Due")], rows }
}

fn pack_columns() -> List<Column> { [words("Pack"), number("Count"), number("Weight")] }

fn pack_cells(line: OrderLine) -> List<Text> {
  [line.pack.name, line.count.with_commas(), kilograms(line.count * line.pack.grams)]
}

pub fn delayed(plan: Plan) -> Table {
  var rows = List<List<Text>>()
  for at, found in plan.delays() {
    delay = found else continue
    item = plan.catalog.items[at]
    until = if delay.until is some(date) { "{date}" } else { "no truck" }
    rows.push([item.name, item.unit, delay.units.with_commas(), "{delay.from}", until])
  }

  Table {
    columns: [words("Item"), words("Unit"), number("Delayed"), words("From"), words("Until")],
    rows,
  }
}

pub fn warehouse(plan: Plan) -> Table {
  tabulate(plan.catalog.packs, [words("Pack"), number("In stock"), number("Weight each")], pack => [
    pack.name,
    pack.stock.with_commas(),
    kilograms(pack.grams),
  ])
}

pub fn contents(plan: Plan, pack: Pack) -> Table {
  held = plan.catalog.items.filter(item => pack.units_of(item.name) > 0)
  tabulate(held, [words("Item"), words("Unit"), number("Quantity")], item => [
    item.name,
    item.unit,
    pack.units_of(item.name).with_commas(),
  ])
}
