// How figures and short phrases are worded, on the screen and in the requisition.
import ./catalog { Item }
import ./mixes { Aim, Mix }
import ./plan { Plan }

// Rounds up to a tenth, so that a load is never understated and a small surplus isn't shown as
// none.
pub fn kilograms(grams: i128) -> Text {
  tenths = Int((grams + 99) / 100)
  "{(tenths / 10).with_commas()}.{tenths % 10} kg"
}

pub fn period(plan: Plan) -> Text {
  "{plan.request.first_day} to {plan.last_day} ({plan.request.days.with_noun("day", "days")})"
}

pub fn served(plan: Plan) -> Text {
  households = plan.population.households.with_noun("household", "households")
  "{households}, {plan.population.people.with_noun("person", "people")}"
}

pub fn allowance(item: Item) -> Text {
  often = if item.every_days is some(days) {
    "every {days.with_noun("day", "days")}"
  } else {
    "once"
  }

  "{item.unit}: {item.allowance.with_commas()} per {item.per.name}, {often}"
}

// This follows whatever calls a mix the best for its aim.
pub fn caveat(mix: Mix) -> Text {
  if mix.is_exhaustive { "" } else { " (best found)" }
}

pub fn why_short(plan: Plan, item: Item) -> Text {
  for at, pack in plan.catalog.packs {
    if pack.units_of(item.name) > 0 and plan.chosen().counts[at] < pack.stock {
      return "The warehouse has more only in kits."
    }
  }

  "The warehouse has no more."
}

// `counts` follows the mixes.
pub fn items_delayed(counts: [Size]) -> Text {
  listed = Aim.all.map(aim => "{aim.title} {counts[Int(aim)].with_commas()}")
  "Items delayed: {listed.join(", ")}"
}

pub fn truck_number(row: Size) -> Text { (row + 1).with_commas() }
