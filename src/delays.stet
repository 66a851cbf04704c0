// Finds the units of an item that reach the site after their handout.
import time { Date }
import ./handouts { Handout, are_in_order, due_by, total }
import ./mixes { Balance }

// A truck brings this many units of the item.
pub data Arrival { date: Date, units: Size }

// `until` is none if the last delayed unit has no truck.
pub data Delay { units: Size, from: Date, until: Date? }

pub spec fn are_by_date(arrivals: [Arrival]) -> Bool {
  every later in 0..arrivals.size {
    every earlier in 0..later {
      arrivals[earlier].date.day_number() <= arrivals[later].date.day_number()
    }
  }
}

pub spec fn arrived_by(arrivals: [Arrival], day: Int) -> Int {
  arrivals.sum(arrival => if arrival.date.day_number() <= day { arrival.units } else { 0 })
}

spec fn units_in(arrivals: [Arrival]) -> Int { arrivals.sum(arrival => arrival.units) }

// Every day is before a date that never comes.
pub spec fn is_before(day: Int, date: Date?) -> Bool {
  if date is some(limit) { day < limit.day_number() } else { true }
}

// Until `from`, none of the first `units` units is called for before it has arrived.
spec fn are_in_time(units: Int, from: Date?, unmet: [Handout], arrivals: [Arrival]) -> Bool {
  every day: Int {
    if is_before(day, from) { min(due_by(unmet, day), units) <= arrived_by(arrivals, day) }
  }
}

spec fn falls_behind_on(day: Int, unmet: [Handout], arrivals: [Arrival]) -> Bool {
  (any left in unmet { left.day == day and left.units > 0 })
    and due_by(unmet, day) > arrived_by(arrivals, day)
}

pub spec fn starts_on(from: Date?, balance: Balance, arrivals: [Arrival]) -> Bool {
  are_in_time(balance.ordered, from, balance.need.unmet.value, arrivals)
    and if from is some(date) {
      falls_behind_on(date.day_number(), balance.need.unmet.value, arrivals)
    }
}

// Number the units as they arrive, and the uncovered handouts take them in that order. So a truck's
// delayed units are those whose numbers the handouts before its day have already called for.
// Numbers from `balance.ordered` on are surplus or shortfall.
pub fn find(balance: Balance, arrivals: [Arrival]) -> Delay? {
  proved require are_by_date(arrivals)

  claim starts_on(result?.from, balance, arrivals)

  spec unmet = balance.need.unmet.value
  called_for = due_before_each(arrivals, balance.need.unmet.value)
  var delay: Delay? = none, arrived: Size = 0
  for at, arrival in arrivals {
    invariant arrived == units_in(arrivals[..at])
    invariant if delay is some(found) {
      starts_on(found.from, balance, arrivals)
    } else {
      are_in_time(min(arrived, balance.ordered), none, unmet, arrivals)
    }

    proof arrives_in_turn(arrivals, at)
    late = min(min(arrived + arrival.units, called_for[at]), balance.ordered) - arrived
    if late > 0 {
      delay = extended(delay, balance, arrived, late, arrival.date)
    }

    arrived += arrival.units
  }

  if arrived >= balance.ordered { return delay }
  extended(delay, balance, arrived, balance.ordered - arrived, none)
}

// Adds `units` more delayed units, which are numbered from `first`.
fn extended(delay: Delay?, balance: Balance, first: Size, units: Size, until: Date?) -> Delay {
  if delay is some(earlier) {
    return Delay { ..earlier, units: earlier.units + units, until }
  }

  from = balance.need.short_from(first) else panic("a unit that isn't surplus has a handout")
  Delay { units, from, until }
}

// The units that are to be handed out before each arrival's day. Both lists are in order of date.
fn due_before_each(arrivals: [Arrival], unmet: [Handout]) -> List<Size> {
  proved require are_by_date(arrivals) and are_in_order(unmet)

  claim result.size == arrivals.size
  claim every at, arrival in arrivals { result[at] == due_by(unmet, arrival.date.day_number() - 1) }

  var totals = List<Size>(), next: Size = 0, units: Size = 0
  for done, arrival in arrivals {
    invariant totals.size == done and next <= unmet.size and units == total(unmet[..next])
    invariant next == 0 or (done > 0 and unmet[next - 1].day < arrivals[done - 1].date.day_number())

    day = arrival.date.day_number()
    while next < unmet.size and unmet[next].day < day {
      invariant next <= unmet.size and units == total(unmet[..next])

      units += unmet[next].units
      next += 1
    }

    proof only_the_first_are_due(unmet, next, day - 1)
    totals.push(units)
  }

  totals
}

proof fn arrives_in_turn(arrivals: [Arrival], at: Int) {
  require are_by_date(arrivals) and 0 <= at < arrivals.size

  claim every day: Int {
    if day < arrivals[at].date.day_number() {
      arrived_by(arrivals, day) <= units_in(arrivals[..at])
    } else {
      arrived_by(arrivals, day) >= units_in(arrivals[..at]) + arrivals[at].units
    }
  }
}

proof fn only_the_first_are_due(unmet: [Handout], count: Int, day: Int) {
  require are_in_order(unmet) and 0 <= count <= unmet.size
  require count == 0 or unmet[count - 1].day <= day
  require count == unmet.size or day < unmet[count].day

  claim due_by(unmet, day) == total(unmet[..count])
}
