// The requisition that goes to the warehouse, as plain text.
import ./plan { Plan }
import ./tables { Table }

pub fn text(plan: Plan) -> Text {
  [
    heading(plan),
    section("HOUSEHOLDS", tables.households(plan.request)),
    section("ORDER", tables.order(plan)) + transport(plan),
    section(
      "HOW EACH NEED IS MET (need = on hand + incoming + ordered + short)",
      tables.balances(plan),
    ),
    section("STILL SHORT", tables.shortfalls(plan)),
    section("SURPLUS (beyond the need, and not counted above)", tables.surplus(plan)),
    section("ARRIVING TOO LATE (not counted above)", tables.too_late(plan)),
    section("WHAT THE ORDER HOLDS (with its surplus)", tables.sources(plan)),
  ].join("\n")
}

// Each section comes after a blank line.
fn transport(plan: Plan) -> Text {
  if plan.request.trucks.is_empty() { return "" }
  "\n"
    + [
      section("TRUCKS", tables.trucks(plan)),
      section("LOADS", tables.loads(plan)),
      section("NO TRUCK YET", tables.no_truck(plan)),
      section("DELAYED", tables.delayed(plan)),
    ].join("\n")
}

fn heading(plan: Plan) -> Text {
  request = plan.request
  mix = plan.chosen()
  (kits, cartons) = tables.kits_and_cartons(plan.catalog.packs, mix)
  packs = "{kits.with_noun("kit", "kits")} and {cartons.with_noun("carton", "cartons")}"
  var lines: List<Text> = [
    "Agency   {plan.catalog.agency}",
    "Site     {request.site}",
    "Officer  {request.officer}",
    "Period   {period(plan)}",
    "Serves   {served(plan)}",
    "Mix      {mix.aim.title}{tables.caveat(mix)}: {packs}",
    "Weight   {tables.kilograms(mix.grams)}",
  ]

  if not request.trucks.is_empty() {
    delayed = plan.shipment().items_delayed().with_noun("item", "items")
    lines.push("Trucks   {request.trucks.size.with_noun("truck", "trucks")}, {delayed} delayed")
  }

  under("RELIEF SUPPLY REQUISITION", lines)
}

pub fn period(plan: Plan) -> Text {
  "{plan.request.first_day} to {plan.last_day} ({plan.request.days.with_noun("day", "days")})"
}

pub fn served(plan: Plan) -> Text {
  households = plan.population.households.with_noun("household", "households")
  "{households}, {plan.population.people.with_noun("person", "people")}"
}

fn section(title: Str, contents: Table) -> Text {
  if contents.rows.is_empty() { under(title, ["None."]) } else { under(title, contents.lines()) }
}

fn under(title: Str, lines: [Text]) -> Text {
  "{title}\n" + lines.map(line => "  {line.trim_end()}\n").join("")
}
