import random

fn pack(grams: Int, stock: Int, units: [Int]) -> Pack {
  var made = Pack { name: "Pack", grams, stock, contents: Map() }
  for item, count in units {
    if count > 0 { made.contents["{item}"] = count }
  }

  made
}

fn lightest(packs: [Pack], wanted: [Int]) -> Found {
  demands = List.filled_by(wanted.size, item => Demand { item: "{item}", units: wanted[item] })
  cheapest(packs, packs.map(each_pack => Size(each_pack.grams)), demands)
}

test "two small cartons beat the large one that's lighter for each unit" {
  expect lightest([pack(100, 9, [10]), pack(35, 9, [3])], [16])
    == Found { counts: [1, 2], is_exhaustive: true }
}

test "overlapping kits are combined" {
  kits = [pack(20, 99, [1, 1, 0]), pack(20, 99, [0, 1, 1]), pack(20, 99, [1, 0, 1])]
  expect lightest(kits, [30, 40, 50]).counts == [10, 30, 20]
}

test "nothing is ordered from an empty warehouse, or when nothing is wanted" {
  expect lightest([], [5]) == Found { counts: [], is_exhaustive: true }
  expect lightest([pack(10, 9, [1])], [0]) == Found { counts: [0], is_exhaustive: true }
}

// Tries every order, and returns the least shortfall, and then the least weight that it allows.
fn by_trying_all(packs: [Pack], wanted: [Int], chosen: List<PackCount>) -> (Int, Int) {
  next = packs.get(chosen.size) else return shortfall_and_weight(packs, wanted, chosen)
  List
      .filled_by(next.stock + 1, count => by_trying_all(packs, wanted, chosen + [PackCount(count)]))
      .min()
    else panic("zero is always tried")
}

fn shortfall_and_weight(packs: [Pack], wanted: [Int], counts: [PackCount]) -> (Int, Int) {
  var missing = copy wanted, grams = 0
  for at, count in counts {
    grams += count * packs[at].grams
    for item in 0..wanted.size {
      missing[item] -= count * (packs[at].contents.get("{item}") else 0)
    }
  }

  (missing.sum(units => max(units, 0)), grams)
}

test "the search finds as good an order as trying them all" (seed: u64) {
  var rng = random.new(seed)
  for _ in 0..10 {
    packs = List.filled_by(4, _ => {
      units = List.filled_by(3, _ => Int(rng.below(3) * rng.below(5)))
      pack(1 + rng.below(60), rng.below(6), units)
    })

    wanted = List.filled_by(3, _ => Int(rng.below(20)))
    found = lightest(packs, wanted)
    expect shortfall_and_weight(packs, wanted, found.counts) == by_trying_all(packs, wanted, [])
    expect found.is_exhaustive
  }
}

// A problem that's many times larger should be solved as well, give or take one of each pack.
fn check_scaled_up(seed: u64) {
  scale = 199_999
  var rng = random.new(seed)
  packs = List.filled_by(4, _ => {
    units = List.filled_by(3, _ => Int(rng.below(3) * rng.below(50_000)))
    pack(1 + rng.below(60), rng.below(6), units)
  })

  wanted = List.filled_by(3, _ => Int(rng.below(200_000)))
  (shortfall, grams) = by_trying_all(packs, wanted, [])

  many_packs = packs.map(small => Pack { ..small, stock: small.stock * scale })
  much_wanted = wanted.map(units => units * scale)
  found = shortfall_and_weight(many_packs, much_wanted, lightest(many_packs, much_wanted).counts)
  expect found.0 == shortfall * scale
  expect found.1 <= grams * scale + packs.sum(small => small.grams)
}

test "large numbers don't make the order worse" (seed: u64) {
  for offset in 0..10 { check_scaled_up(seed +% u64(offset)) }
}

test "a scarce item isn't made impossible by a rounding error" {
  check_scaled_up(8884712361806516124)
}

test "a few units still count beside a million" {
  packs = [
    pack(34_527, 5, [0, 0, 2]),
    pack(1_000_002, 5, [0, 0, 1_000_000]),
    pack(2_005_174, 2, [2, 500_000, 1_000_000]),
    pack(4801, 1, [4414, 168, 51]),
  ]
  expect lightest(packs, [4415, 170, 4_000_008])
    == Found { counts: [0, 3, 1, 1], is_exhaustive: true }
}

// Counts are drawn from every order of magnitude, and each need is within a unit or two of what
// some order holds, since that's where floating point can mislead the search.
test "counts of very different sizes don't make the order worse" (seed: u64) {
  var rng = random.new(seed)
  for _ in 0..100 {
    packs = List.filled_by(4, _ => {
      units = List.filled_by(
        3,
        _ => [0, 0, 1, 2, 1 + rng.below(10.pow(rng.below(7))), 1_000_000][rng.below(6)],
      )
      pack(units.sum() + 1 + rng.below(10.pow(rng.below(7))), rng.below(4), units)
    })

    wanted = List.filled_by(3, item => {
      held = packs.sum(drawn => rng.below(drawn.stock + 1) * drawn.units_of("{item}"))
      max(held + rng.below(4) - 1, 0)
    })

    found = lightest(packs, wanted)
    expect shortfall_and_weight(packs, wanted, found.counts) == by_trying_all(packs, wanted, [])
    expect found.is_exhaustive
  }
}
