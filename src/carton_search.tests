import random

fn carton(units: Int, grams: Int, stock: Int) -> Pack {
  Pack { name: "Carton", grams, stock, contents: Map.of_pairs([("Soap", units)]) }
}

fn lightest(packs: [Pack], soap: Size, proposal: [PackCount]) -> Found {
  refill(
    packs,
    packs.map(pack => Size(pack.grams)),
    [Demand { item: "Soap", units: soap }],
    proposal,
  )
}

test "the kits stay, unless the new cartons make them spare" {
  kit = Pack { ..carton(1, 900, 9), contents: Map.of_pairs([("Soap", 3), ("Pails", 1)]) }
  packs = [kit, carton(1, 200, 99), carton(10, 1000, 99)]
  expect lightest(packs, 17, [2, 11, 0]).counts == [2, 1, 1]
  expect lightest(packs, 13, [2, 7, 0]).counts == [1, 0, 1]
}

// Works out the least weight for every amount up to `wanted`, adding one carton at a time.
fn least_grams(packs: [Pack], wanted: Size) -> Int {
  everything = packs.sum(pack => pack.stock * pack.grams)
  var least = List.filled_by(wanted + 1, units => if units == 0 { 0 } else { everything })
  for pack in packs {
    held = pack.contents["Soap"]
    for _ in 0..pack.stock {
      for units in reverse 1..=wanted {
        least[units] = min(least[units], least[max(units - held, 0)] + pack.grams)
      }
    }
  }

  least[wanted]
}

// The sizes often share a factor, and weigh nearly the same for each unit, since that's where the
// search takes its shortcuts.
test "an item gets the lightest cartons that there are" (seed: u64) {
  var rng = random.new(seed)
  for _ in 0..20 {
    (factor, packaging) = (1 + rng.below(4), [1, 3, 200][rng.below(3)])
    packs = List.filled_by(1 + rng.below(5), _ => {
      units = (1 + rng.below(12)) * if rng.below(4) == 0 { 1 } else { factor }
      carton(units, units * 20 + rng.below(packaging), rng.below([4, 60][rng.below(2)]))
    })

    wanted = rng.below(600)
    found = lightest(packs, wanted, packs.map(_ => rng.below(9)))
    expect found.is_exhaustive
    expect orders.total_cost(packs.map(pack => Size(pack.grams)), found.counts)
      == least_grams(packs, wanted)
  }
}

test "the search finishes for the sizes that README.md names, whatever is wanted" (seed: u64) {
  (sizes, most_units) = each((2, 20_000), (3, 150))
  var rng = random.new(seed)
  packs = List.filled_by(sizes, _ => {
    units = most_units - rng.below([9, most_units][rng.below(2)])
    carton(units, units * 100 + rng.below(2), [1, 1_000_000][rng.below(2)])
  })

  expect lightest(packs, rng.below(most_units * 1_000_000), packs.map(_ => 0)).is_exhaustive
}

test "a search that stops early says so, and still covers the need" {
  packs = List.filled_by(30, at => carton(50_000 + 2 * at * at, 50_000 + 2 * at * at, 3))
    + [carton(1, 9000, 1)]
  found = lightest(packs, 1_020_001, packs.map(_ => 0))
  expect not found.is_exhaustive and orders.shipped(packs, found.counts, "Soap") >= 1_020_001
}
