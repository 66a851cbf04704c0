// Finds the units of an item that reach the site after their handout.
import time { Date }
import ./handouts { Handout }
import ./mixes { Balance }

// A truck brings this many units of the item.
pub data Arrival { date: Date, units: Size }

// `until` is none if the last delayed unit has no truck.
pub data Delay { units: Size, from: Date, until: Date? }

// Number the units as they arrive, and the uncovered handouts take them in that order. So a truck's
// delayed units are those whose numbers the handouts before its day have already called for.
// Numbers from `balance.ordered` on are surplus or shortfall.
pub fn find(balance: Balance, arrivals: [Arrival]) -> Delay? {
  called_for = due_before_each(arrivals, balance.need.unmet.value)
  var delay: Delay? = none, arrived: Size = 0
  for at, arrival in arrivals {
    late = min(min(arrived + arrival.units, called_for[at]), balance.ordered) - arrived
    if late > 0 {
      delay = extended(delay, balance, arrived, late, arrival.date)
    }

    arrived += arrival.units
  }

  if arrived >= balance.ordered { return delay }
  extended(delay, balance, arrived, balance.ordered - arrived, none)
}

// Adds `units` more delayed units, which are numbered from `first`.
fn extended(delay: Delay?, balance: Balance, first: Size, units: Size, until: Date?) -> Delay {
  if delay is some(earlier) {
    return Delay { ..earlier, units: earlier.units + units, until }
  }

  from = balance.need.short_from(first) else panic("a unit that isn't surplus has a handout")
  Delay { units, from, until }
}

// The units that are to be handed out before each arrival's day. Both lists are in order of date.
fn due_before_each(arrivals: [Arrival], unmet: [Handout]) -> List<Size> {
  var totals = List<Size>(), next: Size = 0, units: Size = 0
  for arrival in arrivals {
    day = arrival.date.day_number()
    while next < unmet.size and unmet[next].day < day {
      units += unmet[next].units
      next += 1
    }

    totals.push(units)
  }

  totals
}
