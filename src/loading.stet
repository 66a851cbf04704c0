// Puts an order's packs on the trucks.
import time { DayNumber }
import ./catalog { Pack, PackCount }
import ./due { Batch, count_in }
import ./orders
import ./request { Truck }

// `counts` follows the catalog's packs.
pub data Load { truck: Truck, counts: List<PackCount>, grams: Size }

// The packs of one kind that have no truck, and the earliest day that any of them is due.
pub data Leftover { count: PackCount = 0, due: DayNumber? = none }

// `loads` follows the trucks, and `leftovers` the catalog's packs.
pub data Loading { loads: List<Load>, leftovers: List<Leftover> }

// The truck carries what its packs weigh, and isn't overloaded.
pub spec fn Load.is_sound(self, packs: [Pack]) -> Bool {
  @counts.size == packs.size
    and @grams == orders.weight(packs, @counts)
    and @grams <= @truck.kilograms * 1000
}

spec fn Load.has_room_for(self, pack: Pack) -> Bool {
  @grams + pack.grams <= @truck.kilograms * 1000
}

spec fn aboard(loads: [Load], pack: Int) -> Int { loads.sum(load => load.counts.get(pack) else 0) }

// How many of a pack are on a truck, or are listed as having none.
pub spec fn Loading.count_of(self, pack: Int) -> Int {
  aboard(@loads, pack) + (@leftovers.get(pack)?.count else 0)
}

pub spec fn Loading.keeps_the_rules(self, packs: [Pack], trucks: [Truck]) -> Bool {
  @loads.size == trucks.size
    and @leftovers.size == packs.size
    and (every at, load in @loads { load.truck == trucks[at] and load.is_sound(packs) })
    and (every left in @leftovers { left.count == 0 or left.due is not none })
    // No pack goes on a later truck, or on none, while an earlier truck has room for it.
    and every at, load in @loads {
      every pack in 0..packs.size {
        if load.has_room_for(packs[pack]) {
          @leftovers[pack].count == 0
            and every later in at + 1..@loads.size { @loads[later].counts[pack] == 0 }
        }
      }
    }
}

pub fn Loading.new(packs: [Pack], take batches: List<Batch>, trucks: [Truck]) -> Loading {
  claim result.keeps_the_rules(packs, trucks)
  claim every pack in 0..packs.size { result.count_of(pack) == count_in(old batches, pack) }

  var queue = batches, loads = List<Load>()

  // Each sort keeps ties in order, so the last key counts most. One sort by all three is slower.
  queue.sort_by_int(batch => batch.pack)
  queue.sort_by_int(batch => packs[batch.pack].grams)
  queue.sort_by_int(batch => batch.due)
  for truck in trucks {
    invariant every at, load in loads { load.truck == trucks[at] and load.is_sound(packs) }

    // Each pack is either on a truck or still in the queue.
    invariant every pack in 0..packs.size {
      aboard(loads, pack) + count_in(queue, pack) == count_in(old batches, pack)
    }

    invariant every at, load in loads {
      every pack in 0..packs.size {
        if load.has_room_for(packs[pack]) {
          count_in(queue, pack) == 0
            and every later in at + 1..loads.size { loads[later].counts[pack] == 0 }
        }
      }
    }

    loads.push(fill(truck, packs, edit queue))
  }

  Loading { loads, leftovers: leftovers(packs, queue) }
}

// Goes down the whole queue, and takes every pack that still fits.
fn fill(truck: Truck, packs: [Pack], edit queue: List<Batch>) -> Load {
  claim result.truck == truck and result.is_sound(packs)
  claim every pack in 0..packs.size {
    result.counts[pack] + count_in(queue, pack) == count_in(old queue, pack)
  }

  claim every pack in 0..packs.size {
    if result.has_room_for(packs[pack]) { count_in(queue, pack) == 0 }
  }

  limit = truck.kilograms * 1000
  var counts: List<PackCount> = List.filled(packs.size, 0), room = limit
  for at in 0..queue.size {
    invariant counts.size == packs.size and room >= 0
    invariant orders.weight(packs, counts) + room == limit
    invariant every kind in 0..packs.size {
      counts[kind] + count_in(queue, kind) == count_in(old queue, kind)
    }

    invariant every passed in queue[..at] {
      passed.count == 0 or (passed.pack < packs.size and packs[passed.pack].grams > room)
    }

    pack = queue[at].pack
    if packs[pack].grams > room { continue }
    taken = min(queue[at].count, room / packs[pack].grams)
    queue[at].count -= taken
    put_aboard(packs, edit counts, pack, taken)
    room -= taken * packs[pack].grams
  }

  queue.retain(batch => batch.count > 0)
  Load { truck, counts, grams: limit - room }
}

fn put_aboard(packs: [Pack], edit counts: List<PackCount>, pack: Size, added: Size) {
  require pack < packs.size and counts.size == packs.size

  claim orders.weight(packs, counts) == orders.weight(packs, old counts) + added * packs[pack].grams

  counts[pack] += added
  proof sum_differs_at(
    range_list(0, packs.size),
    pack,
    at => counts[at] * packs[at].grams,
    at => (old counts)[at] * packs[at].grams,
  )
}

fn leftovers(packs: [Pack], queue: [Batch]) -> List<Leftover> {
  claim result.size == packs.size
  claim every pack, left in result { left.count == count_in(queue, pack) }
  claim every left in result { left.count == 0 or left.due is not none }

  var left = List.filled(packs.size, Leftover {})
  for batch in queue {
    left[batch.pack].count += batch.count
    left[batch.pack].due = min(batch.due, left[batch.pack].due else batch.due)
  }

  left
}
