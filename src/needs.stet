// Sets the stock that's on hand or on its way against an item's handouts, to find what's left to
// request.
import time { Date }
import ./catalog { Item }
import ./handouts { Handout, are_in_order, due_by, total }
import ./request { Supply }

pub type Need {
  pub readonly item: Item,
  pub readonly units: Size,
  // What the stock on hand covers, and then what the deliveries that are on their way add.
  pub readonly on_hand: Size,
  pub readonly incoming: Size,
  pub readonly to_request: Size,
  // Supplies that cover nothing, because they come too late or there's enough without them.
  pub readonly unused: Size,
  // The first handout that the supplies don't cover.
  pub readonly needed_by: Date?,
  // What the supplies leave of each handout. Every mix has a copy of the need, so this is shared.
  pub readonly unmet: Frozen<List<Handout>>,
}
  claim are_in_order(@unmet.value) and total(@unmet.value) == @to_request
  claim @units == @on_hand + @incoming + @to_request
  claim (@needed_by is none) == (@to_request == 0)

// A supply is only left unused once every handout from its arrival on is covered. So if anything is
// still to request, it's for a handout that the unused supplies missed.
pub fn Need.too_late(self) -> Size {
  claim result == if @needed_by is none { 0 } else { @unused }

  if @to_request > 0 { @unused } else { 0 }
}

pub fn Need.spare(self) -> Size {
  // Nothing is called spare while more of it is requested.
  claim result == if @to_request == 0 { @unused } else { 0 }

  @unused - @too_late()
}

// The day of the first handout that can't be given in full, if `shipped` more units are there from
// the start.
pub fn Need.short_from(self, shipped: Size) -> Date? {
  claim (result is none) == (shipped >= @to_request)
  claim if result is some(date) {
    (any left in @unmet.value { left.day == date.day_number() and left.units > 0 })
      and due_by(@unmet.value, date.day_number()) > shipped
      and every day: Int {
        if day < date.day_number() { due_by(@unmet.value, day) <= shipped }
      }
  }

  var missing = 0
  for at, handout in @unmet.value {
    invariant missing == total(@unmet.value[..at]) and missing <= shipped

    missing += handout.units
    if missing > shipped { return Date.from_day_number(handout.day) }
  }

  none
}

// `unmet` is what's left of `handouts` once some supplies have been used.
spec fn is_part_of(unmet: [Handout], handouts: [Handout]) -> Bool {
  unmet.size == handouts.size and every at, left in unmet {
    left.day == handouts[at].day and left.units <= handouts[at].units
  }
}

spec fn covered_by(handouts: [Handout], unmet: [Handout], day: Int) -> Int {
  due_by(handouts, day) - due_by(unmet, day)
}

pub spec fn is_there_by(arrives: Date?, day: Int) -> Bool {
  if arrives is some(date) { date.day_number() <= day } else { true }
}

pub spec fn there_by(supplies: [Supply], item: Str, day: Int) -> Int {
  supplies.sum(supply => {
    if supply.item == item and is_there_by(supply.arrives, day) { supply.units } else { 0 }
  })
}

// The same, without the deliveries that are still on their way.
spec fn on_hand_by(supplies: [Supply], item: Str, day: Int) -> Int {
  supplies.sum(supply => {
    has_come = supply.arrives is none or (supply.received and is_there_by(supply.arrives, day))
    if supply.item == item and has_come { supply.units } else { 0 }
  })
}

spec fn all_supplied(supplies: [Supply], item: Str) -> Int {
  supplies.sum(supply => if supply.item == item { supply.units } else { 0 })
}

spec fn already_there(supplies: [Supply], item: Str) -> Int {
  supplies.sum(supply => if supply.item == item and supply.arrives is none {
    supply.units
  } else {
    0
  })
}

// How far the supplies that have arrived by this day fall behind the handouts so far.
spec fn deficit(handouts: [Handout], supplies: [Supply], item: Str, day: Int) -> Int {
  due_by(handouts, day) - there_by(supplies, item, day)
}

// This settles every figure of a need.
pub spec fn Need.follows_from(self, handouts: [Handout], supplies: [Supply]) -> Bool {
  @units == total(handouts)
    and @requests_the_worst_deficit(handouts, supplies)
    and @is_needed_at_the_first_deficit(handouts, supplies)
    and @leaves_the_deficits_unmet(handouts, supplies)
    and is_all_that_is_on_hand(@on_hand, handouts, supplies, @item.name)
    // Every unit of the item's supplies is accounted for, once.
    and @on_hand + @incoming + @unused == all_supplied(supplies, @item.name)
    // What's left unused while something is requested does arrive after the day that it's needed.
    and if @needed_by is some(date) {
      @unused
        <= all_supplied(supplies, @item.name) - there_by(supplies, @item.name, date.day_number())
    }
}

spec fn Need.requests_the_worst_deficit(self, handouts: [Handout], supplies: [Supply]) -> Bool {
  // Nobody waits for a late delivery: on every day, what has arrived and what's requested are
  // enough for all the handouts so far.
  (every day: Int { @to_request >= deficit(handouts, supplies, @item.name, day) })
    // No smaller request would do, so supplies that are in time count in full.
    and (@to_request == 0 or any handout in handouts {
      @to_request == deficit(handouts, supplies, @item.name, handout.day)
    })
}

// Stock on hand counts before any delivery that's on its way, and no such delivery is passed off as
// on hand. It covers all of the need but its own worst deficit.
spec fn is_all_that_is_on_hand(
  units: Int,
  handouts: [Handout],
  supplies: [Supply],
  item: Str,
) -> Bool {
  rest = total(handouts) - units
  rest >= 0
    and (every day: Int {
      rest >= due_by(handouts, day) - on_hand_by(supplies, item, day)
    })
    and (rest == 0 or any handout in handouts {
      rest == due_by(handouts, handout.day) - on_hand_by(supplies, item, handout.day)
    })
    // Until a delivery is received, that's the stock without a date, up to the need.
    and (supplies.any(supply => supply.received)
      or units == min(already_there(supplies, item), total(handouts)))
}

spec fn Need.is_needed_at_the_first_deficit(self, handouts: [Handout], supplies: [Supply]) -> Bool {
  date = @needed_by else return @to_request == 0
  deficit(handouts, supplies, @item.name, date.day_number()) > 0 and every day: Int {
    if day < date.day_number() { deficit(handouts, supplies, @item.name, day) <= 0 }
  }
}

spec fn Need.leaves_the_deficits_unmet(self, handouts: [Handout], supplies: [Supply]) -> Bool {
  is_part_of(@unmet.value, handouts)
    and (every day: Int {
      due_by(@unmet.value, day) >= deficit(handouts, supplies, @item.name, day)
    })
    and every left in @unmet.value {
      left.units == 0
        or due_by(@unmet.value, left.day) == deficit(handouts, supplies, @item.name, left.day)
    }
}

// With `shipped` more units, every handout before this day can be given in full, and that day's
// can't.
pub spec fn runs_out_on(
  day: Int,
  handouts: [Handout],
  supplies: [Supply],
  item: Str,
  shipped: Int,
) -> Bool {
  (any handout in handouts { handout.day == day })
    and due_by(handouts, day) > there_by(supplies, item, day) + shipped
    and every earlier: Int {
      if earlier < day {
        due_by(handouts, earlier) <= there_by(supplies, item, earlier) + shipped
      }
    }
}

pub fn Need.new(item: Item, handouts: [Handout], supplies: [Supply]) -> Need {
  proved require are_in_order(handouts)

  claim result.item == item and result.follows_from(handouts, supplies)

  own = supplies.filter(supply => supply.item == item.name)
  present = own.filter(supply => supply.is_on_hand())
  promised = own.filter(supply => not supply.is_on_hand())
  supplied = own.sum(supply => Int(supply.units))

  proof each_is_present_or_promised(supplies, item.name)

  var unmet = copy handouts
  on_hand = hand_out_each(edit unmet, present, item.name)
  proof on_hand_comes_first(handouts, unmet, present, supplies, item.name, on_hand)

  incoming = hand_out_each(edit unmet, promised, item.name)
  prove has_used_each(handouts, unmet, supplies, item.name, on_hand + incoming)
  need = Need {
    item,
    units: handouts.sum(handout => handout.units),
    on_hand,
    incoming,
    to_request: unmet.sum(handout => handout.units),
    unused: supplied - on_hand - incoming,
    needed_by: unmet
      .first_where(handout => handout.units > 0)
      .map(handout => Date.from_day_number(handout.day)),
    unmet: Frozen.of(unmet),
  }

  proof the_deficits_are_left(need, handouts, supplies)
  need
}

// Uses the item's supplies in turn, and returns how much was used.
fn hand_out_each(edit unmet: List<Handout>, supplies: [Supply], item: Str) -> Size {
  proved require are_in_order(unmet)

  claim has_used_each(old unmet, unmet, supplies, item, result)

  var used = 0
  for at, supply in supplies {
    invariant has_used_each(old unmet, unmet, supplies[..at], item, used)

    if supply.item == item { used += hand_out(edit unmet, supply) }
  }

  used
}

// This many of the item's units were used, and none before it arrived. A handout is only left short
// once all that has arrived by its day is used up.
spec fn has_used_each(
  before: [Handout],
  after: [Handout],
  supplies: [Supply],
  item: Str,
  used: Int,
) -> Bool {
  total(after) + used == total(before)
    and is_part_of(after, before)
    and (every day: Int {
      covered_by(before, after, day) <= there_by(supplies, item, day)
    })
    and every left in after {
      left.units == 0 or there_by(supplies, item, left.day) == covered_by(before, after, left.day)
    }
}

// Uses the supply for the earliest handouts that it's in time for, and returns how much was used.
// That leaves the later handouts to later deliveries, so the supplies' order doesn't matter.
fn hand_out(edit unmet: List<Handout>, supply: Supply) -> Size {
  proved require are_in_order(unmet)

  claim has_used(old unmet, unmet, supply, result)
  claim every left in unmet { has_nothing_for(old unmet, unmet, supply, left) }

  var used = 0
  for at in 0..unmet.size {
    invariant has_used(old unmet, unmet, supply, used)

    if supply.arrives is some(date) and date.day_number() > unmet[at].day { continue }
    share = min(unmet[at].units, supply.units - used)
    unmet[at].units -= share
    used += share
  }

  used
}

// This many of the supply's units were used, and none before it arrived.
spec fn has_used(before: [Handout], after: [Handout], supply: Supply, used: Int) -> Bool {
  0 <= used <= supply.units
    and total(after) + used == total(before)
    and is_part_of(after, before)
    and every day: Int {
      0 <= covered_by(before, after, day) <= if is_there_by(supply.arrives, day) { used } else { 0 }
    }
}

// The handout is covered, or the supply is too late for it, or is used up by then.
spec fn has_nothing_for(
  before: [Handout],
  after: [Handout],
  supply: Supply,
  left: Handout,
) -> Bool {
  left.units == 0
    or not is_there_by(supply.arrives, left.day)
    or covered_by(before, after, left.day) == supply.units
}

proof fn each_is_present_or_promised(supplies: [Supply], item: Str) {
  spec own = supplies.filter(supply => supply.item == item)
  spec present = own.filter(supply => supply.is_on_hand())
  spec promised = own.filter(supply => not supply.is_on_hand())
  claim all_supplied(supplies, item) == own.sum(supply => Int(supply.units))
  claim every day: Int {
    there_by(present, item, day) == on_hand_by(supplies, item, day)
  }

  claim every day: Int {
    there_by(present, item, day) + there_by(promised, item, day) == there_by(supplies, item, day)
  }
}

proof fn on_hand_comes_first(
  handouts: [Handout],
  unmet: [Handout],
  present: [Supply],
  supplies: [Supply],
  item: Str,
  used: Int,
) {
  require are_in_order(handouts) and has_used_each(handouts, unmet, present, item, used)
  require every day: Int {
    there_by(present, item, day) == on_hand_by(supplies, item, day)
  }

  claim is_all_that_is_on_hand(used, handouts, supplies, item)

  prove every day: Int { due_by(unmet, day) <= total(unmet) }

  all_due_by_the_last(unmet)
  all_due_by_the_last(handouts)
  if not supplies.any(supply => supply.received) {
    prove every day: Int {
      on_hand_by(supplies, item, day) == already_there(supplies, item)
    }
  }
}

proof fn the_deficits_are_left(need: Need, handouts: [Handout], supplies: [Supply]) {
  spec unmet = need.unmet.value
  spec item = need.item.name
  spec used = need.on_hand + need.incoming

  require has_used_each(handouts, unmet, supplies, item, used)
  require if need.needed_by is some(date) {
    (any left in unmet { left.units > 0 and left.day == date.day_number() })
      and every left in unmet { left.units == 0 or left.day >= date.day_number() }
  }

  claim need.requests_the_worst_deficit(handouts, supplies)
  claim need.is_needed_at_the_first_deficit(handouts, supplies)
  claim need.leaves_the_deficits_unmet(handouts, supplies)
  claim if need.needed_by is some(date) { there_by(supplies, item, date.day_number()) <= used }

  prove every day: Int { due_by(unmet, day) <= total(unmet) }
  prove every day: Int {
    covered_by(handouts, unmet, day) <= total(handouts) - total(unmet)
  }

  all_due_by_the_last(unmet)
}

proof fn all_due_by_the_last(unmet: [Handout]) {
  require are_in_order(unmet)

  claim total(unmet) == 0
    or any left in unmet { left.units > 0 and due_by(unmet, left.day) == total(unmet) }

  if unmet.last() is some(last) {
    if last.units == 0 { all_due_by_the_last(unmet[..unmet.size - 1]) }
  }
}

// What one more supply does to the request, if it misses every handout or is in time for them all.
pub proof fn one_more_supply(
  before: Need,
  after: Need,
  handouts: [Handout],
  supplies: [Supply],
  added: Supply,
) {
  require after.item == before.item and before.follows_from(handouts, supplies)
  require after.follows_from(handouts, supplies + [added])

  claim if every handout in handouts { not is_there_by(added.arrives, handout.day) } {
    after.to_request == before.to_request
  }

  claim if added.item == before.item.name
      and every handout in handouts { is_there_by(added.arrives, handout.day) } {
    after.to_request == max(before.to_request - added.units, 0)
  }

  prove every day: Int {
    there_by(supplies + [added], before.item.name, day)
      == there_by(supplies, before.item.name, day)
        + if added.item == before.item.name and is_there_by(added.arrives, day) {
          added.units
        } else {
          0
        }
  }
}

pub spec fn only_moves_cover(before: Need, after: Need, received: Supply) -> Bool {
  moved = after.on_hand - before.on_hand
  0 <= moved <= (if received.item == before.item.name { received.units } else { 0 })
    and after.incoming == before.incoming - moved
    and after.to_request == before.to_request
    and after.unused == before.unused
}

pub proof fn one_receipt(
  before: Need,
  after: Need,
  handouts: [Handout],
  supplies: [Supply],
  marked: [Supply],
  row: Size,
) {
  require after.item == before.item and before.follows_from(handouts, supplies)
  require after.follows_from(handouts, marked)
  require row < supplies.size and request.receives_only(supplies, marked, row)

  claim only_moves_cover(before, after, supplies[row])

  item = before.item.name
  prove all_supplied(marked, item) == all_supplied(supplies, item)
  prove every day: Int { there_by(marked, item, day) == there_by(supplies, item, day) }
  prove every day: Int {
    0
      <= on_hand_by(marked, item, day) - on_hand_by(supplies, item, day)
      <= if supplies[row].item == item { supplies[row].units } else { 0 }
  }
}
