// The requisition that goes to the warehouse, as plain text.
import ./orders
import ./plan { Plan }
import ./tables/mix_tables
import ./tables/need_tables
import ./tables/truck_tables
import ./text_table { Table }
import ./wording

pub fn text(plan: Plan) -> Text {
  (order_sections(plan) + truck_sections(plan) + item_sections(plan)).join("\n")
}

fn order_sections(plan: Plan) -> List<Text> {
  [
    heading(plan),
    section("HOUSEHOLDS", need_tables.households(plan.request)),
    section("ORDER", mix_tables.order(plan)),
  ]
}

fn truck_sections(plan: Plan) -> List<Text> {
  shipment = plan.chosen_shipment() else return []
  [
    section("TRUCKS", truck_tables.trucks(plan)),
    section("LOADS", truck_tables.loads(plan.catalog, shipment)),
    section("NO TRUCK YET", truck_tables.no_truck_yet(plan.catalog, shipment)),
    section("DELAYED", truck_tables.delayed(plan.catalog, shipment)),
  ]
}

fn item_sections(plan: Plan) -> List<Text> {
  [
    section(
      "HOW EACH NEED IS MET (need = on hand + incoming + ordered + short)",
      mix_tables.how_each_need_is_met(plan),
    ),
    section("STILL SHORT", mix_tables.still_short(plan)),
    section("SURPLUS (beyond the need, and not counted above)", mix_tables.surplus(plan)),
    section("ARRIVING TOO LATE (not counted above)", need_tables.too_late(plan)),
    section("WHAT THE ORDER HOLDS (with its surplus)", mix_tables.what_the_order_holds(plan)),
  ]
}

fn heading(plan: Plan) -> Text {
  request = plan.request
  mix = plan.chosen()
  (kits, cartons) = orders.kits_and_cartons(plan.catalog.packs, mix.counts)
  packs = "{kits.with_noun("kit", "kits")} and {cartons.with_noun("carton", "cartons")}"
  var lines: List<Text> = [
    "Agency   {plan.catalog.agency}",
    "Site     {request.site}",
    "Officer  {request.officer}",
    "Period   {wording.period(plan)}",
    "Serves   {wording.served(plan)}",
    "Mix      {mix.aim.title}{wording.caveat(mix)}: {packs}",
    "Weight   {wording.kilograms(mix.grams)}",
  ]

  if plan.chosen_shipment() is some(shipment) {
    delayed = shipment.items_delayed().with_noun("item", "items")
    lines.push("Trucks   {request.trucks.size.with_noun("truck", "trucks")}, {delayed} delayed")
  }

  under("RELIEF SUPPLY REQUISITION", lines)
}

fn section(title: Str, contents: Table) -> Text {
  if contents.rows.is_empty() { under(title, ["None."]) } else { under(title, contents.lines()) }
}

fn under(title: Str, lines: [Text]) -> Text {
  "{title}\n" + lines.map(line => "  {line.trim_end()}\n").join("")
}
