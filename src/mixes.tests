import random
import ./catalog { Item, UnitsInPack }
import ./handouts { Handout }

const soap = Item { name: "Soap", unit: "bars", grams: 100, allowance: 1, per: :person }
const pails = Item { name: "Pails", unit: "pieces", grams: 300, allowance: 1, per: :household }

fn warehouse(kits: PackCount, cartons: PackCount) -> Catalog {
  packs = [
    Pack {
      name: "Kit",
      grams: 950,
      stock: kits,
      contents: Map.of_pairs([("Soap", 4), ("Pails", 1)]),
    },
    Pack { name: "Soap", grams: 1050, stock: cartons, contents: Map.of_pairs([("Soap", 10)]) },
    Pack { name: "Pails", grams: 1550, stock: cartons, contents: Map.of_pairs([("Pails", 5)]) },
  ]
  Catalog { agency: "Test", items: [soap, pails], packs }
}

// `wanted` follows the catalog's items.
fn needs_for(catalog: Catalog, wanted: [Size]) -> List<Need> {
  List.filled_by(
    wanted.size,
    at => Need(catalog.items[at], [Handout { day: 0, units: wanted[at] }], []),
  )
}

fn mixes_for(catalog: Catalog, wanted: [Size]) -> List<Mix> {
  compare(catalog, needs_for(catalog, wanted))
}

fn mix_for(aim: Aim, catalog: Catalog, bars: Size, pieces: Size) -> Mix {
  mixes_for(catalog, [bars, pieces])[Int(aim)]
}

test "each aim gets its own mix" {
  (aim, counts, grams, surplus_grams) = each(
    (Aim.lightest, [1, 4, 2], 8250, 200),
    (Aim.least_surplus, [1, 4, 2], 8250, 200),
    (Aim.kits_first, [11, 0, 0], 10450, 200),
    (Aim.cartons_only, [0, 5, 3], 9900, 2000),
  )
  mix = mix_for(aim, warehouse(99, 99), 42, 11)
  expect mix.aim == aim and mix.counts.map(count => Int(count)) == counts
  expect mix.grams == grams and mix.surplus_grams() == surplus_grams and mix.items_short() == 0
}

test "less surplus can mean more weight" {
  lightest = mix_for(:lightest, warehouse(99, 99), 36, 9)
  exact = mix_for(:least_surplus, warehouse(99, 99), 36, 9)
  expect lightest.grams == 7300 and lightest.surplus_grams() == 700
  expect exact.grams == 7450 and exact.surplus_grams() == 0
}

test "kits make up for cartons that have run out, unless they're ruled out" {
  expect mix_for(:lightest, warehouse(99, 1), 42, 11).items_short() == 0
  loose = mix_for(:cartons_only, warehouse(99, 1), 42, 11)
  expect loose.balances.map(balance => (balance.ordered, balance.short)) == [(10, 32), (5, 6)]
}

test "one item's surplus doesn't hide another's shortfall" {
  mix = mix_for(:lightest, warehouse(5, 0), 42, 1)
  expect mix.balances[0] is Balance { ordered: 20, short: 22, surplus: 0, .. }
  expect mix.balances[1] is Balance { ordered: 1, short: 0, surplus: 4, .. }
}

// Every order that the warehouse could fill, and that the aim allows.
fn all_orders(aim: Aim, packs: [Pack]) -> List<List<PackCount>> {
  var found: List<List<PackCount>> = [[]]
  for pack in packs {
    most = if aim is :cartons_only and pack.contents.size > 1 { 0 } else { pack.stock }
    found = found.flat_map(counts => List.filled_by(most + 1, count => counts + [PackCount(count)]))
  }

  found
}

// Ranks an order as README.md and NOTES.md do, with none of the program's helpers: first by the
// units that are short, and then by the aim. Less is better.
fn rank(aim: Aim, catalog: Catalog, wanted: [Size], counts: [PackCount]) -> (Int, Int) {
  var kit_grams = 0, carton_grams = 0, short = 0, surplus_grams = 0
  for at, pack in catalog.packs {
    grams = counts[at] * pack.grams
    if pack.contents.size > 1 { kit_grams += grams } else { carton_grams += grams }
  }

  for row, item in catalog.items {
    var over = -wanted[row]
    for at, pack in catalog.packs { over += counts[at] * (pack.contents.get(item.name) else 0) }
    if over < 0 { short -= over } else { surplus_grams += over * item.grams }
  }

  (
    short,
    match aim {
      :lightest | :cartons_only => kit_grams + carton_grams
      :least_surplus => 1000 * surplus_grams + kit_grams + carton_grams
      :kits_first => kit_grams + 2 * carton_grams
    },
  )
}

fn best_rank(aim: Aim, catalog: Catalog, wanted: [Size]) -> (Int, Int) {
  all_orders(aim, catalog.packs).map(counts => rank(aim, catalog, wanted, counts)).min()
    else panic("ordering nothing is always possible")
}

// Light items in heavy packaging are drawn too, since only there can weight outrank surplus.
fn random_catalog(edit rng: random.Rng) -> Catalog {
  heaviest_item = [3, 1000][rng.below(2)]
  heaviest_packaging = [3, 500, 9000][rng.below(3)]
  items = List.filled_by(3, row => Item {
    ..soap,
    name: "Item {row}",
    grams: 1 + rng.below(heaviest_item),
  })

  packs = List.filled_by(4, at => {
    var pack = Pack {
      name: "Pack {at}",
      grams: 1 + rng.below(heaviest_packaging),
      stock: rng.below(6),
      contents: Map(),
    }

    main_item = rng.below(items.size)
    for row, item in items {
      if row != main_item and rng.below(3) > 0 { continue }
      units = 1 + rng.below(7)
      pack.contents[item.name] = units
      pack.grams += units * item.grams
    }

    pack
  })

  Catalog { agency: "Test", items, packs }
}

test "each mix is as good for its aim as the best of all orders" (seed: u64) {
  var rng = random.new(seed)
  for _ in 0..10 {
    catalog = random_catalog(edit rng)
    wanted = catalog.items.map(_ => Size(rng.below(12)))
    mixes = mixes_for(catalog, wanted)
    for at, aim in Aim.all {
      expect rank(aim, catalog, wanted, mixes[at].counts) == best_rank(aim, catalog, wanted)
      expect mixes[at].is_exhaustive
    }
  }
}

// Items with one to three sizes of carton each, and kits that hold some of them. Every name begins
// with `tag`.
fn random_family(edit rng: random.Rng, tag: Str, size: Size, kits: Size) -> Catalog {
  items =
    List.filled_by(size, row => Item { ..soap, name: "{tag}{row}", grams: 1 + rng.below(2000) })
  var family = Catalog { agency: "Test", items, packs: [] }
  var contents = List<Map<Text, UnitsInPack>>()
  for item in items {
    for _ in 0..=rng.below(3) {
      contents.push(Map.of_pairs([("{item.name}", 1 + rng.below(50))]))
    }
  }

  for _ in 0..kits {
    held = items.filter(item => item == items[0] or rng.below(4) > 0)
    contents.push(Map.of(held, item => ("{item.name}", 1 + rng.below(4))))
  }

  for at, held in contents {
    var pack = Pack { name: "{tag} pack {at}", grams: 1, stock: rng.below(9), contents: held }
    pack.grams = Int(family.contents_grams(pack)) + rng.below(900)
    family.packs.push(pack)
  }

  family
}

// Compares one item's cartons with every choice of them, for what the mix's kits leave.
fn expect_best_cartons(mix: Mix, catalog: Catalog, item: Item, wanted: Size) {
  var alone = Catalog { ..catalog, items: [item], packs: [] }
  var taken = List<PackCount>(), left: Int = wanted
  for at, pack in catalog.packs {
    units = pack.contents.get(item.name) else continue
    if pack.contents.size > 1 {
      left -= mix.counts[at] * units
    } else {
      alone.packs.push(pack)
      taken.push(mix.counts[at])
    }
  }

  rest = [Size(max(left, 0))]
  expect rank(mix.aim, alone, rest, taken) == best_rank(mix.aim, alone, rest)
}

test "given its kits, a mix has each item's best cartons, however many items there are" (
  seed: u64,
) {
  var rng = random.new(seed)
  (size, kits) = (1 + rng.below(60), rng.below(3))
  catalog = random_family(edit rng, "Item ", size, kits)
  wanted = catalog.items.map(_ => Size(rng.below(100)))
  for mix in mixes_for(catalog, wanted) + hurried_mixes_for(catalog, wanted) {
    for row, item in catalog.items { expect_best_cartons(mix, catalog, item, wanted[row]) }
    if kits == 0 or mix.aim is :cartons_only { expect mix.is_exhaustive }
  }
}

test "items that share no pack with the rest are ordered as in a catalog of their own" (seed: u64) {
  var rng = random.new(seed)
  var whole = Catalog { agency: "Test", items: [], packs: [] }
  var wanted = Map<Text, Size>(), expected = Map<Text, List<PackCount>>()
  var unfinished = Set<Aim>()
  for number in 0..2 + rng.below(8) {
    (size, kits) = (1 + rng.below(if number == 0 { 30 } else { 5 }), rng.below(4))
    family = random_family(edit rng, "Family {number} ", size, kits)
    for item in family.items { wanted[item.name] = rng.below(100) }
    alone = mixes_for(family, family.items.map(item => wanted[item.name]))
    for at, pack in family.packs { expected[pack.name] = alone.map(mix => mix.counts[at]) }
    unfinished.extend(alone.filter(mix => not mix.is_exhaustive).map(mix => mix.aim))
    whole.items = interleaved(edit rng, whole.items, family.items)
    whole.packs = interleaved(edit rng, whole.packs, family.packs)
  }

  together = mixes_for(whole, whole.items.map(item => wanted[item.name]))
  for at, pack in whole.packs {
    expect together.map(mix => mix.counts[at]) == expected[pack.name]
  }

  for mix in together { expect mix.is_exhaustive == not unfinished.has(mix.aim) }
}

// Each of the two lists keeps its own order.
fn interleaved<T: Copy>(edit rng: random.Rng, first: [T], second: [T]) -> List<T> {
  var both = copy first
  gaps = second.map(_ => rng.below(first.size + 1)).sorted()
  for at, added in second { both.insert(gaps[at] + at, added) }
  both
}

test "Least surplus ships up to a kilogram more to save a gram, and no more" {
  (crate_grams, counts) = each((1019, [0, 1]), (1021, [1, 0]))
  tablets = Item { ..soap, name: "Tablets", grams: 1 }
  strips = Item { ..soap, name: "Strips", grams: 1 }
  packs = [
    Pack {
      name: "Kit",
      grams: 20,
      stock: 1,
      contents: Map.of_pairs([("Tablets", 10), ("Strips", 1)]),
    },
    Pack { name: "Crate", grams: crate_grams, stock: 1, contents: Map.of_pairs([("Tablets", 10)]) },
  ]
  mix = mix_for(:least_surplus, Catalog { agency: "Test", items: [tablets, strips], packs }, 10, 0)
  expect mix.counts.map(count => Int(count)) == counts
}

// This leaves the search only two or three branches.
fn hurried_mixes_for(catalog: Catalog, wanted: [Size]) -> List<Mix> {
  compare(catalog, needs_for(catalog, wanted), max_operations: 3000)
}

test "a mix whose search was cut short isn't called the best" {
  var beaten = 0

  // It takes this many to reach a mix that's beaten though the search for "Lightest" finished.
  for seed in 0..200 {
    var rng = random.new(u64(seed))
    small = random_catalog(edit rng)
    wanted = small.items.map(_ => Size(rng.below(12)))
    for mix in hurried_mixes_for(small, wanted) {
      if rank(mix.aim, small, wanted, mix.counts) == best_rank(mix.aim, small, wanted) { continue }
      expect not mix.is_exhaustive
      beaten += 1
    }
  }

  expect beaten > 0
}

test "no mix is worse for its aim than Cartons only, even if the searches were cut short" {
  items = [
    Item { ..soap, name: "Cups", grams: 320 },
    Item { ..soap, name: "Pans", grams: 375 },
    Item { ..soap, name: "Pots", grams: 639 },
  ]
  kit_contents: Map<Text, UnitsInPack> = Map.of_pairs([("Cups", 4), ("Pans", 1), ("Pots", 2)])
  packs = [
    Pack { name: "Kit", grams: 2935, stock: 5, contents: kit_contents },
    Pack { name: "Four pots", grams: 2559, stock: 4, contents: Map.of_pairs([("Pots", 4)]) },
    Pack { name: "Six pots", grams: 3835, stock: 3, contents: Map.of_pairs([("Pots", 6)]) },
    Pack { name: "Two pans", grams: 751, stock: 5, contents: Map.of_pairs([("Pans", 2)]) },
  ]
  small = Catalog { agency: "Test", items, packs }
  wanted: List<Size> = [0, 3, 7]
  mixes = hurried_mixes_for(small, wanted)
  loose = mixes[Int(Aim.cartons_only)]
  expect loose.items_short() == 0
  for mix in mixes {
    expect rank(mix.aim, small, wanted, mix.counts) <= rank(mix.aim, small, wanted, loose.counts)
  }
}

test "Kits first goes by weight, and not by how much of a kit is needed" {
  // Four sevenths of each kit's contents are needed, in either case.
  (kit_grams, counts) = each((830, [5, 0, 0]), (850, [0, 2, 0]))
  var catalog = warehouse(99, 99)
  catalog.packs[0].grams = kit_grams
  expect mix_for(:kits_first, catalog, 20, 0).counts.map(count => Int(count)) == counts
}

test "of two orders that tie for Kits first, it takes the lighter" {
  (kit_grams, counts, grams) = each((2000, [0, 100, 100], 100_000), (1999, [100, 0, 0], 199_900))
  items = ["Cups", "Pans"].map(name => Item { ..pails, name, grams: 500 })
  packs = [
    Pack {
      name: "Kit",
      grams: kit_grams,
      stock: 100,
      contents: Map.of_pairs([("Cups", 1), ("Pans", 1)]),
    },
    Pack { name: "Cup", grams: 500, stock: 100, contents: Map.of_pairs([("Cups", 1)]) },
    Pack { name: "Pan", grams: 500, stock: 100, contents: Map.of_pairs([("Pans", 1)]) },
  ]
  for mix in mixes_for(Catalog { agency: "Test", items, packs }, [100, 100]) {
    taken = mix.counts.map(count => Int(count))
    if mix.aim is :kits_first {
      expect taken == counts and mix.grams == grams
    } else {
      expect taken == [0, 100, 100] and mix.grams == 100_000
    }
  }
}
