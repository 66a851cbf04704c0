// Sets the stock that's on hand or on its way against an item's handouts, to find what's left to
// request.
import time { Date }
import ./catalog { Item }
import ./handouts { Handout, are_in_order, due_by, total }
import ./request { Supply }

pub type Need {
  pub readonly item: Item,
  pub readonly units: Size,
  // What the stock on hand covers, and then what the deliveries that are on their way add.
  pub readonly on_hand: Size,
  pub readonly incoming: Size,
  pub readonly to_request: Size,
  // Supplies that cover nothing, because they come too late or there's enough without them.
  pub readonly unused: Size,
  // The first handout that the supplies don't cover.
  pub readonly needed_by: Date?,
  // What the supplies leave of each handout. Every mix has a copy of the need, so this is shared.
  pub readonly unmet: Frozen<List<Handout>>,
}
  claim are_in_order(@unmet.value) and total(@unmet.value) == @to_request
  claim @units == @on_hand + @incoming + @to_request
  claim (@needed_by is none) == (@to_request == 0)

// A supply is only left unused once every handout from its arrival on is covered. So if anything is
// still to request, it's for a handout that the unused supplies missed.
pub fn Need.too_late(self) -> Size {
  claim result == if @needed_by is none { 0 } else { @unused }

  if @to_request > 0 { @unused } else { 0 }
}

pub fn Need.spare(self) -> Size {
  // Nothing is called spare while more of it is requested.
  claim result == if @to_request == 0 { @unused } else { 0 }

  @unused - @too_late()
}

// The day of the first handout that can't be given in full, if `shipped` more units are there from
// the start.
pub fn Need.short_from(self, shipped: Size) -> Date? {
  claim (result is none) == (shipped >= @to_request)
  claim if result is some(date) {
    (any left in @unmet.value { left.day == date.day_number() and left.units > 0 })
      and due_by(@unmet.value, date.day_number()) > shipped
      and every day: Int {
        if day < date.day_number() { due_by(@unmet.value, day) <= shipped }
      }
  }

  var missing = 0
  for at, handout in @unmet.value {
    invariant missing == total(@unmet.value[..at]) and missing <= shipped

    missing += handout.units
    if missing > shipped { return Date.from_day_number(handout.day) }
  }

  none
}

// `unmet` is what's left of `handouts` once some supplies have been used.
spec fn is_part_of(unmet: [Handout], handouts: [Handout]) -> Bool {
  unmet.size == handouts.size and every at, left in unmet {
    left.day == handouts[at].day and left.units <= handouts[at].units
  }
}

spec fn covered_by(handouts: [Handout], unmet: [Handout], day: Int) -> Int {
  due_by(handouts, day) - due_by(unmet, day)
}

pub spec fn is_there_by(arrives: Date?, day: Int) -> Bool {
  if arrives is some(date) { date.day_number() <= day } else { true }
}

pub spec fn there_by(supplies: [Supply], item: Str, day: Int) -> Int {
  supplies.sum(supply => {
    if supply.item == item and is_there_by(supply.arrives, day) { supply.units } else { 0 }
  })
}

// The same, without the deliveries that are still on their way.
spec fn on_hand_by(supplies: [Supply], item: Str, day: Int) -> Int {
  supplies.sum(supply => {
    has_come = supply.arrives is none or (supply.received and is_there_by(supply.arrives, day))
    if supply.item == item and has_come { supply.units } else { 0 }
  })
}

spec fn all_supplied(supplies: [Supply], item: Str) -> Int {
  supplies.sum(supply => if supply.item == item { supply.units } else { 0 })
}

spec fn already_there(supplies: [Supply], item: Str) -> Int {
  supplies.sum(supply => if supply.item == item and supply.arrives is none {
    supply.units
  } else {
    0
  })
}

// How far the supplies that have arrived by this day fall behind the handouts so far.
spec fn deficit(handouts: [Handout], supplies: [Supply], item: Str, day: Int) -> Int {
  due_by(handouts, day) - there_by(supplies, item, day)
}

// This settles every figure of a need.
pub spec fn Need.follows_from(self, handouts: [Handout], supplies: [Supply]) -> Bool {
  @units == total(handouts)
    and @requests_the_worst_deficit(handouts, supplies)
    and @is_needed_at_the_first_deficit(handouts, supplies)
    and @leaves_the_deficits_unmet(handouts, supplies)
    and @counts_what_is_on_hand_first(handouts, supplies)
    // Every unit of the item's supplies is accounted for, once.
    and @on_hand + @incoming + @unused == all_supplied(supplies, @item.name)
    // What's left unused while something is requested does arrive after the day that it's needed.
    and if @needed_by is some(date) {
      @unused
        <= all_supplied(supplies, @item.name) - there_by(supplies, @item.name, date.day_number())
    }
}

spec fn Need.requests_the_worst_deficit(self, handouts: [Handout], supplies: [Supply]) -> Bool {
  // Nobody waits for a late delivery: on every day, what has arrived and what's requested are
  // enough for all the handouts so far.
  (every day: Int { @to_request >= deficit(handouts, supplies, @item.name, day) })
    // No smaller request would do, so supplies that are in time count in full.
    and (@to_request == 0 or any handout in handouts {
      @to_request == deficit(handouts, supplies, @item.name, handout.day)
    })
}

// Stock on hand counts before any delivery that's on its way, and no such delivery is passed off as
// on hand. It covers all of the need but its own worst deficit.
spec fn Need.counts_what_is_on_hand_first(self, handouts: [Handout], supplies: [Supply]) -> Bool {
  rest = @units - @on_hand
  (every day: Int {
    rest >= due_by(handouts, day) - on_hand_by(supplies, @item.name, day)
  })
    and (rest == 0 or any handout in handouts {
      rest == due_by(handouts, handout.day) - on_hand_by(supplies, @item.name, handout.day)
    })
    and if every supply in supplies { not supply.received } {
      @on_hand == min(already_there(supplies, @item.name), @units)
    }
}

spec fn Need.is_needed_at_the_first_deficit(self, handouts: [Handout], supplies: [Supply]) -> Bool {
  date = @needed_by else return @to_request == 0
  deficit(handouts, supplies, @item.name, date.day_number()) > 0 and every day: Int {
    if day < date.day_number() { deficit(handouts, supplies, @item.name, day) <= 0 }
  }
}

spec fn Need.leaves_the_deficits_unmet(self, handouts: [Handout], supplies: [Supply]) -> Bool {
  is_part_of(@unmet.value, handouts)
    and (every day: Int {
      due_by(@unmet.value, day) >= deficit(handouts, supplies, @item.name, day)
    })
    and every left in @unmet.value {
      left.units == 0
        or due_by(@unmet.value, left.day) == deficit(handouts, supplies, @item.name, left.day)
    }
}

// With `shipped` more units, every handout before this day can be given in full, and that day's
// can't.
pub spec fn runs_out_on(
  day: Int,
  handouts: [Handout],
  supplies: [Supply],
  item: Str,
  shipped: Int,
) -> Bool {
  (any handout in handouts { handout.day == day })
    and due_by(handouts, day) > there_by(supplies, item, day) + shipped
    and every earlier: Int {
      if earlier < day {
        due_by(handouts, earlier) <= there_by(supplies, item, earlier) + shipped
      }
    }
}

pub fn Need.new(item: Item, handouts: [Handout], supplies: [Supply]) -> Need {
  proved require are_in_order(handouts)

  claim result.item == item and result.follows_from(handouts, supplies)

  present = supplies.filter(supply => supply.item == item.name and supply.is_on_hand())
  promised = supplies.filter(supply => supply.item == item.name and not supply.is_on_hand())
  supplied = present.sum(supply => Int(supply.units)) + promised.sum(supply => Int(supply.units))

  var unmet = copy handouts
  on_hand = hand_out_each(edit unmet, present, item.name)
  incoming = hand_out_each(edit unmet, promised, item.name)

  proof all_due_by_the_last(unmet)
  Need {
    item,
    units: handouts.sum(handout => handout.units),
    on_hand,
    incoming,
    to_request: unmet.sum(handout => handout.units),
    unused: supplied - on_hand - incoming,
    needed_by: unmet
      .first_where(handout => handout.units > 0)
      .map(handout => Date.from_day_number(handout.day)),
    unmet: Frozen.of(unmet),
  }
}

// Returns how much of these supplies was used.
fn hand_out_each(edit unmet: List<Handout>, supplies: [Supply], item: Str) -> Size {
  proved require are_in_order(unmet)

  claim has_used_each(old unmet, unmet, supplies, item, result)

  var used = 0
  for at, supply in supplies {
    invariant has_used_each(old unmet, unmet, supplies[..at], item, used)

    if supply.item == item { used += hand_out(edit unmet, supply) }
  }

  used
}

// This many of the item's units were used, and none before it arrived. A handout is only left short
// once all that has arrived by its day is used up.
spec fn has_used_each(
  before: [Handout],
  after: [Handout],
  supplies: [Supply],
  item: Str,
  used: Int,
) -> Bool {
  total(after) + used == total(before)
    and is_part_of(after, before)
    and (every day: Int {
      covered_by(before, after, day) <= there_by(supplies, item, day)
    })
    and every left in after {
      left.units == 0 or there_by(supplies, item, left.day) == covered_by(before, after, left.day)
    }
}

// Uses the supply for the earliest handouts that it's in time for, and returns how much was used.
// That leaves the later handouts to later deliveries, so the supplies' order doesn't matter.
fn hand_out(edit unmet: List<Handout>, supply: Supply) -> Size {
  proved require are_in_order(unmet)

  claim has_used(old unmet, unmet, supply, result)
  claim every left in unmet { has_nothing_for(old unmet, unmet, supply, left) }

  var used = 0
  for at in 0..unmet.size {
    invariant has_used(old unmet, unmet, supply, used)

    if supply.arrives is some(date) and date.day_number() > unmet[at].day { continue }
    share = min(unmet[at].units, supply.units - used)
    unmet[at].units -= share
    used += share
  }

  used
}

// This many of the supply's units were used, and none before it arrived.
spec fn has_used(before: [Handout], after: [Handout], supply: Supply, used: Int) -> Bool {
  0 <= used <= supply.units
    and total(after) + used == total(before)
    and is_part_of(after, before)
    and every day: Int {
      0 <= covered_by(before, after, day) <= if is_there_by(supply.arrives, day) { used } else { 0 }
    }
}

// The handout is covered, or the supply is too late for it, or is used up by then.
spec fn has_nothing_for(
  before: [Handout],
  after: [Handout],
  supply: Supply,
  left: Handout,
) -> Bool {
  left.units == 0
    or not is_there_by(supply.arrives, left.day)
    or covered_by(before, after, left.day) == supply.units
}

proof fn all_due_by_the_last(unmet: [Handout]) {
  require are_in_order(unmet)

  claim total(unmet) == 0
    or any left in unmet { left.units > 0 and due_by(unmet, left.day) == total(unmet) }

  if unmet.last() is some(last) {
    if last.units == 0 { all_due_by_the_last(unmet[..unmet.size - 1]) }
  }
}

// What one more supply does to the request, if it misses every handout or is in time for them all.
pub proof fn one_more_supply(
  before: Need,
  after: Need,
  handouts: [Handout],
  supplies: [Supply],
  added: Supply,
) {
  require after.item == before.item and before.follows_from(handouts, supplies)
  require after.follows_from(handouts, supplies + [added])

  claim if every handout in handouts { not is_there_by(added.arrives, handout.day) } {
    after.to_request == before.to_request
  }

  claim if added.item == before.item.name
      and every handout in handouts { is_there_by(added.arrives, handout.day) } {
    after.to_request == max(before.to_request - added.units, 0)
  }

  prove every day: Int {
    there_by(supplies + [added], before.item.name, day)
      == there_by(supplies, before.item.name, day)
        + if added.item == before.item.name and is_there_by(added.arrives, day) {
          added.units
        } else {
          0
        }
  }
}
