// The tables of households, their needs, and the stock that covers those.
import ../plan { Plan }
import ../request { Request }
import ../text_table { Column, Table, number, tabulate, words }
import ../wording

pub fn households(request: Request) -> Table {
  columns: List<Column> = [
    words("Group"),
    number("Households"),
    number("People each"),
    number("People"),
  ]
  tabulate(request.groups, columns, group => [
    group.name,
    group.households.with_commas(),
    group.people_each.with_commas(),
    group.people().with_commas(),
  ])
}

pub fn needs(plan: Plan) -> Table {
  columns: List<Column> = [words("Item"), words("Planning table", share: 2), number("Need")]
  tabulate(plan.needs, columns, need => [
    need.item.name,
    wording.allowance(need.item),
    need.units.with_commas(),
  ])
}

pub fn supplies(plan: Plan) -> Table {
  columns: List<Column> = [
    words("Item"),
    words("Arrives"),
    words("Note", share: 2),
    number("Quantity"),
  ]
  noted = tabulate(plan.request.supplies, columns, supply => [
    supply.item,
    if supply.arrives is some(date) and not supply.received { "{date}" } else { "on hand" },
    if plan.unknown_items.has(supply.item) { "not in the planning table" } else { "" },
    supply.units.with_commas(),
  ])
  if plan.unknown_items.is_empty() { noted.only(["Item", "Arrives", "Quantity"]) } else { noted }
}

pub fn left_to_request(plan: Plan) -> Table {
  columns: List<Column> = [
    words("Item"),
    number("Need"),
    number("On hand"),
    number("Incoming"),
    number("To request"),
    number("Too late"),
    number("Spare"),
  ]
  tabulate(plan.needs, columns, need => [
    need.item.name,
    need.units.with_commas(),
    need.on_hand.with_commas(),
    need.incoming.with_commas(),
    need.to_request.with_commas(),
    need.too_late().with_commas(),
    need.spare().with_commas(),
  ])
}

pub fn too_late(plan: Plan) -> Table {
  late = plan.needs.filter(need => need.too_late() > 0)
  tabulate(late, [words("Item"), words("Unit"), number("Too late")], need => [
    need.item.name,
    need.item.unit,
    need.too_late().with_commas(),
  ])
}
