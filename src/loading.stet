// Puts an order's packs on the trucks.
import time { DayNumber }
import ./catalog { Pack, PackCount }
import ./due { Batch }
import ./request { Truck }

// `counts` follows the catalog's packs.
pub data Load { truck: Truck, counts: List<PackCount>, grams: Size }

// The packs of one kind that have no truck, and the earliest day that any of them is due.
pub data Leftover { count: PackCount = 0, due: DayNumber? = none }

// `loads` follows the trucks, and `leftovers` the catalog's packs.
pub data Loading { loads: List<Load>, leftovers: List<Leftover> }

pub fn Loading.new(packs: [Pack], take batches: List<Batch>, trucks: [Truck]) -> Loading {
  var queue = batches, loads = List<Load>()

  // Each sort keeps ties in order, so the last key counts most. One sort by all three is slower.
  queue.sort_by_int(batch => batch.pack)
  queue.sort_by_int(batch => packs[batch.pack].grams)
  queue.sort_by_int(batch => batch.due)
  for truck in trucks { loads.push(fill(truck, packs, edit queue)) }
  Loading { loads, leftovers: leftovers(packs, queue) }
}

// Goes down the whole queue, and takes every pack that still fits.
fn fill(truck: Truck, packs: [Pack], edit queue: List<Batch>) -> Load {
  limit = truck.kilograms * 1000
  var counts: List<PackCount> = List.filled(packs.size, 0), room = limit
  for at in 0..queue.size {
    pack = queue[at].pack
    if packs[pack].grams > room { continue }
    taken = min(queue[at].count, room / packs[pack].grams)
    queue[at].count -= taken
    counts[pack] += taken
    room -= taken * packs[pack].grams
  }

  queue.retain(batch => batch.count > 0)
  Load { truck, counts, grams: limit - room }
}

fn leftovers(packs: [Pack], queue: [Batch]) -> List<Leftover> {
  var left = List.filled(packs.size, Leftover {})
  for batch in queue {
    left[batch.pack].count += batch.count
    left[batch.pack].due = min(batch.due, left[batch.pack].due else batch.due)
  }

  left
}
