// Works out the day on which each pack of an order is due.
import time { DayNumber }
import ./catalog { Pack, PackCount }
import ./handouts { Handout }
import ./mixes { Mix }

// Packs of one kind that are due on one day. They're handled together, since an order can have
// millions. `pack` is a position in the catalog.
pub data Batch { pack: Size, due: DayNumber, count: PackCount }

pub spec fn count_in(batches: [Batch], pack: Int) -> Int {
  batches.sum(batch => if batch.pack == pack { batch.count } else { 0 })
}

// An item's uncovered handouts, as they draw on the line of packs. Those before `next` have all
// their units, and that one has `drawn` of them.
type Backlog { handouts: [Handout], next: Size = 0, drawn: Size = 0 }

fn Backlog.new(handouts: [Handout]) -> Backlog {
  var backlog = Backlog { handouts }
  backlog.draw(0)  // This passes the handouts that need nothing.
  backlog
}

fn Backlog.draw(edit self, units: Size) {
  @drawn += units
  while @next < @handouts.size and @handouts[@next].units <= @drawn {
    @drawn -= @handouts[@next].units
    @next += 1
  }
}

// What's left of the earliest handout that still needs something.
fn Backlog.first(self) -> Handout? {
  handout = try @handouts.get(@next)
  Handout { day: handout.day, units: handout.units - @drawn }
}

// A pack holds this many units of the item at this position in the planning table.
data Share { item: Size, units: Size }

fn shares_in(pack: Pack, mix: Mix) -> List<Share> {
  var shares = List<Share>()
  for item, balance in mix.balances {
    units = pack.units_of(balance.need.item.name)
    if units > 0 { shares.push(Share { item, units }) }
  }

  shares
}

// The first day on which a handout draws on the next pack of this kind, and how many such packs
// that day's handouts could draw on.
fn next_due(shares: [Share], backlogs: [Backlog]) -> (Int, Size) {
  var day = Int.max_value(), count: Size = 0
  for share in shares {
    handout = backlogs[share.item].first() else continue
    if handout.day < day { (day, count) = (handout.day, 0) }
    if handout.day == day { count = max(count, handout.units.ceil_div(share.units)) }
  }

  if count == 0 { panic("an order has no pack that it could do without") }
  (day, count)
}

// The positions of the catalog's packs, with kits before cartons.
fn line_up(packs: [Pack]) -> List<Size> {
  claim every at in 0..packs.size { result.count_of(at) == 1 }

  positions: List<Size> = List.filled_by(packs.size, at => at)
  positions.sorted_by(at => not packs[at].is_kit())
}

pub fn batches(packs: [Pack], mix: Mix) -> List<Batch> {
  require mix.counts.size == packs.size

  claim every pack in 0..packs.size { count_in(result, pack) == mix.counts[pack] }

  var backlogs = mix.balances.map(balance => Backlog(balance.need.unmet.value))
  var found = List<Batch>()
  line = line_up(packs)
  for place, pack in line {
    invariant every at in 0..packs.size {
      count_in(found, at) == if line[..place].has(at) { mix.counts[at] } else { 0 }
    }

    var left = mix.counts[pack]
    if left == 0 { continue }
    shares = shares_in(packs[pack], mix)
    spec before = found
    while left > 0 {
      invariant every at in 0..packs.size {
        count_in(found, at)
          == count_in(before, at) + if at == pack { mix.counts[pack] - left } else { 0 }
      }

      (due, wanted) = next_due(shares, backlogs)
      count = min(wanted, left)
      found.push(Batch { pack, due, count })
      left -= count
      for share in shares { backlogs[share.item].draw(count * share.units) }
    }
  }

  found
}

pub data DayWeight { day: DayNumber, grams: i128 }

// The weight that's due on each day that has any, earliest first.
pub fn weights_by_day(packs: [Pack], mix: Mix) -> List<DayWeight> {
  var totals = Map<DayNumber, i128>()
  for batch in batches(packs, mix) {
    totals.get_or_insert(batch.due, 0) += batch.count * packs[batch.pack].grams
  }

  totals.map((day, grams) => DayWeight { day, grams }).sorted_by(weight => weight.day)
}
