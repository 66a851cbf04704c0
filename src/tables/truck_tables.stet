// The tables of what's due, what each truck carries, and what's delayed.
import time { Date }
import ../catalog { Catalog }
import ../due
import ../loading { Load }
import ../orders { OrderLine }
import ../plan { Plan }
import ../shipments { Shipment }
import ../text_table { Column, Table, number, tabulate, words }
import ../wording { kilograms }

pub fn weights_due(plan: Plan) -> Table {
  weights = due.weights_by_day(plan.catalog.packs, plan.chosen())
  tabulate(weights, [words("Due"), number("Weight")], weight => [
    "{Date.from_day_number(weight.day)}",
    kilograms(weight.grams),
  ])
}

pub fn trucks(plan: Plan) -> Table {
  var rows = List<List<Text>>()
  if plan.chosen_shipment() is some(shipment) {
    for row, load in shipment.loading.loads {
      rows.push([
        wording.truck_number(row),
        "{load.truck.arrives}",
        "{load.truck.kilograms.with_commas()} kg",
        kilograms(load.grams),
      ])
    }
  }

  Table { columns: [number("Truck"), words("Arrives"), number("Carries"), number("Load")], rows }
}

pub fn truck_load(catalog: Catalog, load: Load) -> Table {
  tabulate(orders.lines(catalog.packs, load.counts), pack_columns(), pack_cells)
}

pub fn loads(catalog: Catalog, shipment: Shipment) -> Table {
  var rows = List<List<Text>>()
  for row, load in shipment.loading.loads {
    for cells in truck_load(catalog, load).rows { rows.push([wording.truck_number(row)] + cells) }
  }

  Table { columns: [number("Truck")] + pack_columns(), rows }
}

pub fn no_truck_yet(catalog: Catalog, shipment: Shipment) -> Table {
  var rows = List<List<Text>>()
  for at, left in shipment.loading.leftovers {
    day = left.due else continue
    line = OrderLine { pack: catalog.packs[at], count: left.count }
    rows.push(pack_cells(line) + ["{Date.from_day_number(day)}"])
  }

  Table { columns: pack_columns() + [words("Due")], rows }
}

fn pack_columns() -> List<Column> { [words("Pack"), number("Count"), number("Weight")] }

fn pack_cells(line: OrderLine) -> List<Text> {
  [line.pack.name, line.count.with_commas(), kilograms(line.count * line.pack.grams)]
}

pub fn delayed(catalog: Catalog, shipment: Shipment) -> Table {
  var rows = List<List<Text>>()
  for at, found in shipment.delays {
    delay = found else continue
    item = catalog.items[at]
    until = if delay.until is some(date) { "{date}" } else { "no truck" }
    rows.push([item.name, item.unit, delay.units.with_commas(), "{delay.from}", until])
  }

  Table {
    columns: [words("Item"), words("Unit"), number("Delayed"), words("From"), words("Until")],
    rows,
  }
}

// This goes beside the comparison of the mixes, and has a row for each.
pub fn items_delayed(counts: [Size]) -> Table {
  tabulate(counts, [number("Items delayed")], count => [count.with_commas()])
}
