// Divides a request into clusters of items that can be ordered without regard to each other.
import graph
import ./catalog { Pack }
import ./orders { Demand }

// Items that kits link together, or one that's in no kit. `rows` has the positions of their packs.
pub data Cluster { demands: List<Demand> = [], rows: List<Size> = [] }

// An item that isn't wanted and a pack that's out of stock link nothing, and are left out.
pub fn of(packs: [Pack], demands: [Demand]) -> List<Cluster> {
  wanted = demands.filter(demand => demand.units > 0)
  var positions = Map<Text, Size>()
  for at, demand in wanted { positions[demand.item] = at }
  held = packs.map(pack => pack.contents.filter_map((item, _) => if pack.stock > 0 {
    positions.get(item)
  } else {
    none
  }))

  var links = graph.UnionFind()
  for items in held {
    for item in items { _ = links.union(items[0], item) }
  }

  var clusters = Map<Int, Cluster>()
  for at, demand in wanted {
    clusters.get_or_insert(links.find(at), Cluster {}).demands.push(demand)
  }

  for row, items in held {
    if items.first() is some(item) { clusters[links.find(item)].rows.push(row) }
  }

  clusters.values()
}

// Returns this cluster's part of a list that follows the catalog's packs.
pub fn Cluster.part_of<T: Copy>(self, all: [T]) -> List<T> { @rows.map(row => all[row]) }
