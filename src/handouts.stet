// Turns a row of the planning table into the units that have to be handed out, and when.
import time { Date }
import ./catalog { Days, Item }
import ./request { Headcount }

// `day` is a date's `day_number`.
pub data Handout { day: Int, units: Size }

pub spec fn total(handouts: [Handout]) -> Int { handouts.sum(handout => handout.units) }

pub spec fn due_by(handouts: [Handout], day: Int) -> Int {
  handouts.sum(handout => if handout.day <= day { handout.units } else { 0 })
}

pub spec fn are_in_order(handouts: [Handout]) -> Bool {
  every later in 0..handouts.size {
    every earlier in 0..later { handouts[earlier].day <= handouts[later].day }
  }
}

// These units give the recipients all that the planning table allows them for this many days.
pub spec fn is_enough(units: Int, item: Item, recipients: Int, days: Int) -> Bool {
  if item.every_days is some(interval) {
    units * interval >= recipients * item.allowance * days
  } else {
    units >= recipients * item.allowance
  }
}

// An item that lasts is handed out on the first day. One that's used up is handed out at the start
// of each interval, and the last handout covers only the days that are left.
pub fn schedule(item: Item, recipients: Headcount, first_day: Date, days: Days) -> List<Handout> {
  claim if item.every_days is some(interval) {
    // Rounding never takes from the allowance, and adds less than one unit in all.
    (total(result) - 1) * interval < recipients * item.allowance * days <= total(result) * interval
  } else {
    total(result) == recipients * item.allowance
  }

  claim are_in_order(result)
  claim every handout in result { 0 <= handout.day - first_day.day_number() < days }
  claim every at, handout in result {
    handout.day == first_day.day_number() + at * (item.every_days else 0)
  }

  // Each handout has the allowance for its own days, rounded up.
  claim if item.every_days is some(interval) {
    every at, handout in result {
      (handout.units - 1) * interval
        < recipients * item.allowance * min(interval, days - at * interval)
        <= handout.units * interval
    }
  }

  // Nobody runs out while they wait for the next handout.
  claim every elapsed in 0..days {
    is_enough(due_by(result, first_day.day_number() + elapsed), item, recipients, elapsed + 1)
  }

  start: Int = first_day.day_number()
  units = recipients * item.allowance
  interval = item.every_days else return [Handout { day: start, units }]

  var handouts = List<Handout>(), served = 0
  while served + interval <= days {
    invariant 0 <= served <= days and total(handouts) * interval == units * served
    invariant served == handouts.size * interval
    invariant every at, handout in handouts { handout.day == start + at * interval }
    invariant every handout in handouts { handout.units == units }
    invariant every elapsed in 0..served {
      due_by(handouts, start + elapsed) * interval >= units * (elapsed + 1)
    }

    handouts.push(Handout { day: start + served, units })
    served += interval
  }

  if served < days {
    rest = (units * (days - served)).ceil_div(interval)
    handouts.push(Handout { day: start + served, units: rest })
  }

  handouts
}
