// The tables that compare the mixes, and those that show the chosen one.
import ../orders
import ../plan { Plan }
import ../text_table { Column, Table, number, tabulate, words }
import ../wording { kilograms }

pub fn comparison(plan: Plan) -> Table {
  columns: List<Column> = [
    words("Mix"),
    number("Kits"),
    number("Cartons"),
    number("Weight"),
    number("Surplus"),
    number("Items short"),
  ]
  tabulate(plan.mixes, columns, mix => {
    (kits, cartons) = orders.kits_and_cartons(plan.catalog.packs, mix.counts)
    [
      mix.aim.title,
      kits.with_commas(),
      cartons.with_commas(),
      kilograms(mix.grams),
      kilograms(mix.surplus_grams()),
      mix.items_short().with_commas(),
    ]
  })
}

pub fn outcome(plan: Plan) -> Table {
  tabulate(plan.chosen().balances, [words("Item"), number("Short"), number("Surplus")], balance => [
    balance.need.item.name,
    balance.short.with_commas(),
    balance.surplus.with_commas(),
  ])
}

pub fn order(plan: Plan) -> Table {
  columns: List<Column> = [
    words("Pack"),
    words("Kind"),
    number("Order"),
    number("In stock"),
    number("Weight"),
  ]
  tabulate(orders.lines(plan.catalog.packs, plan.chosen().counts), columns, line => [
    line.pack.name,
    if line.pack.is_kit() { "kit" } else { "carton" },
    line.count.with_commas(),
    line.pack.stock.with_commas(),
    kilograms(line.count * line.pack.grams),
  ])
}

pub fn how_each_need_is_met(plan: Plan) -> Table {
  columns: List<Column> = [
    words("Item"),
    words("Unit"),
    number("Need"),
    number("On hand"),
    number("Incoming"),
    number("Ordered"),
    number("Short"),
  ]
  tabulate(plan.chosen().balances, columns, balance => [
    balance.need.item.name,
    balance.need.item.unit,
    balance.need.units.with_commas(),
    balance.need.on_hand.with_commas(),
    balance.need.incoming.with_commas(),
    balance.ordered.with_commas(),
    balance.short.with_commas(),
  ])
}

pub fn still_short(plan: Plan) -> Table {
  short = plan.chosen().balances.filter(balance => balance.short > 0)
  columns: List<Column> = [
    words("Item"),
    words("Unit"),
    number("Short"),
    words("Short from"),
    words("Why"),
  ]
  tabulate(short, columns, balance => [
    balance.need.item.name,
    balance.need.item.unit,
    balance.short.with_commas(),
    "{balance.short_from() else panic("a shortfall has a date")}",
    wording.why_short(plan, balance.need.item),
  ])
}

pub fn surplus(plan: Plan) -> Table {
  over = plan.chosen().balances.filter(balance => balance.surplus > 0 or balance.need.spare() > 0)
  columns: List<Column> = [
    words("Item"),
    words("Unit"),
    number("From this order"),
    number("On hand or incoming"),
  ]
  tabulate(over, columns, balance => [
    balance.need.item.name,
    balance.need.item.unit,
    balance.surplus.with_commas(),
    balance.need.spare().with_commas(),
  ])
}

pub fn what_the_order_holds(plan: Plan) -> Table {
  lines = orders.lines(plan.catalog.packs, plan.chosen().counts)
  var rows = List<List<Text>>()
  for need in plan.needs {
    needed_by = if need.needed_by is some(date) { "{date}" } else { "not needed" }
    for at, line in lines.filter(line => line.pack.units_of(need.item.name) > 0) {
      units = line.pack.units_of(need.item.name)
      rows.push([
        if at == 0 { need.item.name } else { "" },
        if at == 0 { needed_by } else { "" },
        line.pack.name,
        "{line.count.with_commas()} x {units.with_commas()}",
        (line.count * units).with_commas(),
      ])
    }
  }

  Table {
    columns: [
      words("Item"),
      words("Needed by"),
      words("Comes in"),
      number("Packs x each"),
      number("Units"),
    ],
    rows,
  }
}
