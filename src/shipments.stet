// How a mix gets to the site.
import ./catalog { Pack }
import ./due { DayWeight }
import ./mixes { Mix }

pub type Shipment { pub readonly weights_due: List<DayWeight> }

pub fn Shipment.new(packs: [Pack], mix: Mix) -> Shipment {
  Shipment { weights_due: due.weights_by_day(packs, due.batches(packs, mix)) }
}
