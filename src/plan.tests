import ./catalog { Pack }
import ./fixtures { date, households_of_five, riverside, two_sizes_of }
import ./request { Group, Supply, max_people }

test "the planning table turns households and days into needs" {
  plan = Plan(Catalog.sample(), riverside())
  expect plan.needs.map(need => "{need.item.name} {need.units} {need.to_request}") == [
    "Soap 3120 2080",
    "Water tablets 1800 1800",
    "Sanitary pads 900 900",
    "Blankets 1040 900",
    "Sleeping mats 400 400",
    "Tarpaulins 200 200",
    "Jerrycans 400 0",
    "Buckets 200 200",
  ]
}

test "a delivery that misses every handout changes no order" {
  var late = riverside()
  late.supplies.push(Supply { item: "Tarpaulins", units: 200, arrives: date("2027-02-02") })
  late.supplies.push(Supply { item: "Sanitary pads", units: 900, arrives: date("9999-12-31") })
  expect Plan(Catalog.sample(), late).mixes.map(mix => mix.counts)
    == Plan(Catalog.sample(), riverside()).mixes.map(mix => mix.counts)
}

test "nothing is ordered for no households" {
  plan = Plan(Catalog.sample(), Request { ..riverside(), groups: [] })
  expect plan.mixes.all(mix => mix.grams == 0 and mix.items_short() == 0)
}

test "the chosen mix is the one that was asked for" {
  var plan = Plan(Catalog.sample(), riverside())
  for aim in Aim.all {
    plan.choose(aim)
    expect plan.chosen().aim == aim
  }
}

test "the largest numbers don't overflow" {
  item = Item { name: "Salt", unit: "g", grams: 10, allowance: 10_000, per: :person, every_days: 1 }
  contents: Map<Text, catalog.UnitsInPack> = Map.of_pairs([("Salt", 1_000_000)])
  pack = Pack { name: "Silo", grams: 10_000_000, stock: 1_000_000, contents }
  everyone = Group { name: "", households: max_people, people_each: 1 }
  plan = Plan(
    Catalog { agency: "Test", items: [item], packs: [pack] },
    Request { first_day: date("2027-02-01"), days: 3650, groups: [everyone] },
  )
  expect plan.chosen().balances[0].short == 3_649_000_000_000_000
}

test "every one of many items gets its best cartons" {
  plan = Plan(two_sizes_of(30), households_of_five(100, 60))
  for mix in plan.mixes {
    expect mix.grams == 3_285_000 and mix.surplus_grams() == 240_000 and mix.is_exhaustive
    expect mix.counts.chunks(2).all(counts => counts == [1, 2])
  }

  expect Plan(two_sizes_of(30), households_of_five(50, 60)).chosen().grams == 1_830_000
  expect Plan(two_sizes_of(200), households_of_five(100, 60)).chosen().grams == 21_900_000
}

// The kit has one each of the first `held` of thirty items, and is the last pack.
fn lightest_with_kit(held: Size, stock: Int) -> Mix {
  var thirty = two_sizes_of(30)
  thirty.packs.push(Pack {
    name: "Kit",
    grams: held * 1100,
    stock,
    contents: Map.of(thirty.items[..held], item => (Text(item.name), 1)),
  })

  Plan(thirty, households_of_five(100, 60)).chosen()
}

test "a kit of five items is put to use among thirty" {
  mix = lightest_with_kit(5, 100)
  expect mix.grams == 3_244_500 and mix.counts.last() == 4
  expect mix.counts[..10].chunks(2).all(counts => counts == [0, 2])
  expect mix.counts[10..60].chunks(2).all(counts => counts == [1, 2])
}

test "a kit of all thirty items doesn't spoil their cartons" {
  mix = lightest_with_kit(30, 2)
  expect mix.grams == 3_285_000 and mix.counts.last() == 0
}
