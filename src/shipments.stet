// How a mix gets to the site.
import ./catalog { Pack }
import ./due { DayWeight }
import ./loading { Loading }
import ./mixes { Mix }
import ./request { Truck }

pub type Shipment { pub readonly weights_due: List<DayWeight>, pub readonly loading: Loading }

pub fn Shipment.new(packs: [Pack], mix: Mix, trucks: [Truck]) -> Shipment {
  batches = due.batches(packs, mix)
  weights_due = due.weights_by_day(packs, batches)
  Shipment { weights_due, loading: Loading(packs, batches, trucks) }
}
