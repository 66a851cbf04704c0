// A request together with all that follows from it.
import time { Date }
import ./catalog { Catalog, Item }
import ./handouts
import ./mixes { Aim, Mix }
import ./needs { Need }
import ./request { Population, Request }

pub type Plan {
  pub readonly catalog: Catalog,
  pub readonly request: Request,
  pub readonly population: Population,
  pub readonly last_day: Date,
  pub readonly needs: List<Need>,
  pub readonly mixes: List<Mix>,
}
  // No item of the planning table is left out of any mix.
  claim @needs.size == @catalog.items.size
    and every at, need in @needs { need.item == @catalog.items[at] }
  claim every mix in @mixes { mix.is_for(@needs) and mix.keeps_the_rules(@catalog.packs) }
  claim @mixes.size == Aim.all.size

pub fn Plan.new(catalog: Catalog, request: Request) -> Plan {
  request.check_items(catalog)
  population = request.population()
  last_day = request.last_day()
  needs = catalog.items.map(item => need_for(item, request, population))
  Plan { catalog, request, population, last_day, needs, mixes: mixes.compare(catalog, needs) }
}

fn need_for(item: Item, request: Request, population: Population) -> Need {
  schedule = handouts.schedule(item, population.count(item.per), request.first_day, request.days)
  Need(item, schedule, request.supplies)
}

pub fn Plan.choose(edit self, aim: Aim) { @request.mix = aim }

pub fn Plan.chosen(self) -> read Mix {
  claim result.is_for(@needs) and result.keeps_the_rules(@catalog.packs)

  @mixes[Int(@request.mix)]
}
