// A request together with all that follows from it.
import time { Date, DayNumber }
import ./catalog { Catalog, Item, Name, Pack }
import ./delays { Delay, is_before }
import ./handouts
import ./loading { Load }
import ./mixes { Aim, Balance, Mix }
import ./needs { Need }
import ./orders
import ./request { Headcount, Population, Request, Supply, Truck }
import ./shipments { Shipment }

pub type Plan {
  pub readonly catalog: Catalog,
  pub readonly request: Request,
  pub readonly population: Population,
  pub readonly last_day: Date,
  pub readonly needs: List<Need>,
  pub readonly mixes: List<Mix>,
  // With trucks, these follow `mixes`. They can be large, and the plan is copied at each key, so
  // they're shared.
  pub readonly shipments: Frozen<List<Shipment>>,
  // Items that the request has stock of and the planning table lacks, as after one is renamed.
  pub readonly unknown_items: List<Name>,
}
  // No item of the planning table is left out of any mix.
  claim @needs.size == @catalog.items.size
    and every at, need in @needs { need.item == @catalog.items[at] }
  claim @request.has_population(@population)
  claim @last_day.day_number() == @request.first_day.day_number() + @request.days - 1
  claim every need in @needs { follows_from_request(need, @request, @population) }
  claim every mix in @mixes { mix.is_for(@needs) and mix.keeps_the_rules(@catalog.packs) }
  claim @mixes.size == Aim.all.size and every at, mix in @mixes { mix.aim == Aim.all[at] }
  claim mixes.lightest_is_lightest(@mixes, @catalog.packs)
  claim are_shipped(@shipments.value, @catalog.packs, @mixes, @request.trucks_by_date())
  claim every supply in @request.supplies {
    @unknown_items.has(supply.item) == every item in @catalog.items { item.name != supply.item }
  }
  claim every name in @unknown_items {
    any supply in @request.supplies { supply.item == name }
  }

// The need is worked out from this request's own headcount, period and supplies.
spec fn follows_from_request(need: Need, request: Request, population: Population) -> Bool {
  schedule =
    handouts.schedule(need.item, recipients(need.item, population), request.first_day, request.days)
  need.follows_from(schedule, request.supplies)
}

spec fn are_shipped(
  shipments: [Shipment],
  packs: [Pack],
  compared: [Mix],
  trucks: [Truck],
) -> Bool {
  shipments.size == (if trucks.is_empty() { 0 } else { compared.size })
    and every at, shipment in shipments { shipment.keeps_the_rules(packs, compared[at], trucks) }
}

spec fn recipients(item: Item, population: Population) -> Headcount {
  if item.per is :person { population.people } else { population.households }
}

pub fn Plan.new(take catalog: Catalog, request: Request) -> Plan {
  claim if succeeds {
    identical(result.catalog, catalog) and result.request == request
  }

  // A request is refused for these two reasons, and no other. Neither depends on the catalog, so no
  // change to that can lock the officer out.
  claim succeeds
    == (request.groups.sum(group => group.households * group.people_each) <= 100_000_000
      and request.first_day.plus_days(request.days - 1) is not none)

  unknown_items = request.unknown_items(catalog)
  population = request.population()
  last_day = request.last_day()
  needs = needs_for(catalog.items, request, population)
  compared = mixes.compare(catalog, needs)
  shipments = Frozen.of(ship_each(catalog.packs, compared, request.trucks_by_date()))
  Plan { catalog, request, population, last_day, needs, mixes: compared, shipments, unknown_items }
}

fn ship_each(packs: [Pack], compared: [Mix], trucks: [Truck]) -> List<Shipment> {
  proved require request.are_by_date(trucks)

  claim are_shipped(result, packs, compared, trucks)

  if trucks.is_empty() { return [] }
  compared.map(mix => Shipment(packs, mix, trucks))
}

fn needs_for(items: [Item], request: Request, population: Population) -> List<Need> {
  claim result.size == items.size and every at, need in result { need.item == items[at] }
  claim every need in result { follows_from_request(need, request, population) }

  items.map(item => need_for(item, request, population))
}

fn need_for(item: Item, request: Request, population: Population) -> Need {
  claim result.item == item and follows_from_request(result, request, population)

  schedule = handouts.schedule(item, population.count(item.per), request.first_day, request.days)
  Need(item, schedule, request.supplies)
}

pub spec fn Plan.has_the_catalog_of(self, other: Plan) -> Bool {
  identical(@catalog, other.catalog) and @request.agency == other.request.agency
}

pub fn Plan.choose(edit self, aim: Aim) {
  claim identical(self, Plan { ..old self, request: Request { ..old @request, mix: aim } })

  @request.mix = aim
}

pub fn Plan.chosen(self) -> read Mix {
  claim result.aim == @request.mix and @mixes.has(result)
  claim result.is_for(@needs) and result.keeps_the_rules(@catalog.packs)

  @mixes[Int(@request.mix)]
}

// With no trucks there's no shipment, so nothing is loaded, left behind or delayed.
pub fn Plan.chosen_shipment(self) -> read Shipment? { @shipments.value.get(Int(@request.mix)) }

// How many items each of the mixes would delay, or none with no trucks.
pub fn Plan.items_delayed(self) -> List<Size>? {
  if @shipments.value.is_empty() { return none }
  @shipments.value.map(shipment => shipment.items_delayed())
}

pub fn Plan.grams_with_no_truck(self) -> i128 {
  shipment = @chosen_shipment() else return @chosen().grams
  @chosen().grams - shipment.loading.loads.sum(load => load.grams)
}

// On each day of the period, what's requested and what has arrived by then give everyone their
// allowance for the days so far.
pub proof fn nobody_waits_for_a_delivery(plan: Plan, need: Need, elapsed: Int) {
  require plan.needs.has(need) and 0 <= elapsed < plan.request.days

  spec day = plan.request.first_day.day_number() + elapsed
  claim handouts.is_enough(
    need.to_request + needs.there_by(plan.request.supplies, need.item.name, day),
    need.item,
    recipients(need.item, plan.population),
    elapsed + 1,
  )
}

// Given the stock on hand, the deliveries so far and all that the mix's packs hold, every handout
// before an item's "Short from" day can be given in full, and that day's can't.
pub proof fn short_from_is_the_first_handout_that_fails(plan: Plan, mix: Mix, balance: Balance) {
  require plan.mixes.has(mix) and mix.balances.has(balance)

  spec item = balance.need.item
  spec request = plan.request
  claim if balance.short_from() is some(date) {
    needs.runs_out_on(
      date.day_number(),
      handouts.schedule(item, recipients(item, plan.population), request.first_day, request.days),
      request.supplies,
      item.name,
      orders.units_in(plan.catalog.packs, mix.counts, item.name),
    )
  }
}

// With trucks, every handout before both an item's "From" and "Short from" days can be given in
// full from the stock, deliveries and trucks that have arrived by then, and that of its "From" day
// can't. `mix` and `item` are positions in the plan's lists.
pub proof fn from_is_the_first_handout_that_waits(
  plan: Plan,
  mix: Size,
  item: Size,
  day: DayNumber,
) {
  require plan.request.trucks.size > 0 and mix < plan.mixes.size and item < plan.needs.size

  spec request = plan.request
  spec row = plan.catalog.items[item]
  spec schedule =
    handouts.schedule(row, recipients(row, plan.population), request.first_day, request.days)
  spec shipment = plan.shipments.value[mix]
  spec from = shipment.delays[item]?.from
  spec arrived = needs.there_by(request.supplies, row.name, day)
    + shipments.brought_by(plan.catalog.packs, shipment.loading.loads, row.name, day)

  claim if plan.mixes[mix].balances[item].short_from() returns short_from {
    if is_before(day, from) and is_before(day, short_from) {
      handouts.due_by(schedule, day) <= arrived
    }
  }

  claim if from is some(date) and date.day_number() == day {
    handouts.due_by(schedule, day) > arrived and any handout in schedule { handout.day == day }
  }

  balance = plan.mixes[mix].balances[item]
  prove balance.need == plan.needs[item] and balance.need.item == row
  prove balance.need.follows_from(schedule, request.supplies)
  prove shipments.is_delayed_from(from, balance, plan.catalog.packs, shipment.loading.loads)
  prove handouts.due_by(balance.need.unmet.value, day) <= balance.need.to_request
  prove if is_before(day, from)
      and handouts.due_by(balance.need.unmet.value, day) <= balance.ordered + balance.surplus {
    handouts.due_by(schedule, day) <= arrived
  }
}

spec fn adds_supply(before: Plan, after: Plan, supply: Supply) -> Bool {
  after.catalog.items == before.catalog.items
    and after.request.groups == before.request.groups
    and after.request.first_day == before.request.first_day
    and after.request.days == before.request.days
    and after.request.supplies == before.request.supplies + [supply]
}

pub proof fn a_supply_counts_only_in_time(before: Plan, after: Plan, supply: Supply, at: Size) {
  require adds_supply(before, after, supply) and at < before.needs.size

  spec need = before.needs[at]
  spec request = before.request

  // A delivery after the period is no help, and nor is one of lasting goods after the first day.
  spec deadline = if need.item.every_days is none { request.first_day } else { before.last_day }
  claim if not needs.is_there_by(supply.arrives, deadline.day_number()) {
    after.needs[at].to_request == need.to_request
  }

  // What's there by the first day counts in full.
  claim if supply.item == need.item.name
      and needs.is_there_by(supply.arrives, request.first_day.day_number()) {
    after.needs[at].to_request == max(need.to_request - supply.units, 0)
  }

  schedule = handouts.schedule(
    need.item,
    recipients(need.item, before.population),
    request.first_day,
    request.days,
  )
  needs.one_more_supply(need, after.needs[at], schedule, request.supplies, supply)
}

// Receiving the delivery in `row` only moves some of its units from "Incoming" to "On hand". So
// none is lost or counted twice, and one that came too late still doesn't reduce the request.
pub proof fn a_receipt_only_moves_cover(before: Plan, after: Plan, row: Size, at: Size) {
  require after.has_the_catalog_of(before) and after.request.follows_receipt(before.request, row)
  require row < before.request.supplies.size and at < before.needs.size

  spec request = before.request
  spec need = before.needs[at]
  claim needs.only_moves_cover(need, after.needs[at], request.supplies[row])

  schedule = handouts.schedule(
    need.item,
    recipients(need.item, before.population),
    request.first_day,
    request.days,
  )
  needs.one_receipt(need, after.needs[at], schedule, request.supplies, after.request.supplies, row)
}
