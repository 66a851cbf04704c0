// The tables of the warehouse's packs.
import ../catalog { Pack }
import ../plan { Plan }
import ../text_table { Table, number, tabulate, words }
import ../wording { kilograms }

pub fn warehouse(plan: Plan) -> Table {
  tabulate(plan.catalog.packs, [words("Pack"), number("In stock"), number("Weight each")], pack => [
    pack.name,
    pack.stock.with_commas(),
    kilograms(pack.grams),
  ])
}

pub fn contents(plan: Plan, pack: Pack) -> Table {
  held = plan.catalog.items.filter(item => pack.units_of(item.name) > 0)
  tabulate(held, [words("Item"), words("Unit"), number("Quantity")], item => [
    item.name,
    item.unit,
    pack.units_of(item.name).with_commas(),
  ])
}
