// Proposes an order for each of several goals. Every cluster is searched just as it would be in a
// catalog of its own, so other items can't make its order worse.
import parallel
import ./carton_search
import ./catalog { Pack, PackCount }
import ./clusters { Cluster }
import ./kit_search
import ./orders { Demand, Found }

// `packs` has the stock that may be used. Each of `priorities` has the cost of one of each pack:
// the first is to be least, and the others settle ties.
pub data Goal { packs: List<Pack>, priorities: List<List<Size>> }

fn Goal.costs(self) -> [Size] { @priorities[0] }

fn Goal.ranking(self, counts: [PackCount]) -> List<i128> {
  @priorities.map(costs => orders.total_cost(costs, counts))
}

fn Goal.within(self, cluster: Cluster) -> Goal {
  Goal {
    packs: cluster.part_of(@packs),
    priorities: @priorities.map(costs => cluster.part_of(costs)),
  }
}

// The goals all share one set of clusters, so that they can offer each other their orders.
// `max_operations` limits the search among one cluster's kits, for one goal.
pub fn for_goals(goals: [Goal], parts: [Cluster], max_operations: Int) -> List<Found> {
  solved = parallel.map(parts, cluster => {
    for_cluster(goals.map(goal => goal.within(cluster)), cluster.demands, max_operations)
  })

  var finds = goals.map(goal => Found { counts: goal.packs.map(_ => 0), is_exhaustive: true })
  for goal, edit found in finds {
    for at, cluster in parts {
      part = solved[at][goal]
      for position, row in cluster.rows { found.counts[row] = part.counts[position] }
      if not part.is_exhaustive { found.is_exhaustive = false }
    }
  }

  finds
}

// One goal's search can come upon kits that suit another better. So each goal is offered every
// order that any of them has held, with the cartons that are best for itself.
fn for_cluster(goals: [Goal], demands: [Demand], max_operations: Int) -> List<Found> {
  var finds = goals.map(goal => goal.search(demands, max_operations))
  var offers = List<List<PackCount>>(), offered = 0
  for found in finds { offers.push_unique(found.counts) }

  while offered < offers.size {
    for at, goal in goals {
      counts = carton_search.refill(goal.packs, goal.costs(), demands, offers[offered]).counts
      if goal.ranking(counts) < goal.ranking(finds[at].counts) {
        finds[at].counts = counts
        offers.push_unique(counts)
      }
    }

    offered += 1
  }

  finds
}

fn Goal.search(self, demands: [Demand], max_operations: Int) -> Found {
  if @packs.any(pack => pack.is_kit() and pack.stock > 0) {
    kit_search.cheapest(@packs, @costs(), demands, max_operations)
  } else {
    carton_search.refill(@packs, @costs(), demands, @packs.map(_ => 0))
  }
}
