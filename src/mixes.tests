import ./catalog { Item }
import ./handouts { Handout }

const soap = Item { name: "Soap", unit: "bars", grams: 100, allowance: 1, per: :person }
const pails = Item { name: "Pails", unit: "pieces", grams: 300, allowance: 1, per: :household }

fn warehouse(kits: PackCount, cartons: PackCount) -> Catalog {
  packs = [
    Pack {
      name: "Kit",
      grams: 950,
      stock: kits,
      contents: Map.of_pairs([("Soap", 4), ("Pails", 1)]),
    },
    Pack { name: "Soap", grams: 1050, stock: cartons, contents: Map.of_pairs([("Soap", 10)]) },
    Pack { name: "Pails", grams: 1550, stock: cartons, contents: Map.of_pairs([("Pails", 5)]) },
  ]
  Catalog { agency: "Test", items: [soap, pails], packs }
}

fn mix_for(aim: Aim, catalog: Catalog, bars: Size, pieces: Size) -> Mix {
  needs = [(soap, bars), (pails, pieces)].map(
    ((item, units)) => Need(item, [Handout { day: 0, units }], [])
  )
  compare(catalog, needs)[Int(aim)]
}

test "each aim gets its own mix" {
  (aim, counts, grams, surplus_grams) = each(
    (Aim.lightest, [1, 4, 2], 8250, 200),
    (Aim.least_surplus, [1, 4, 2], 8250, 200),
    (Aim.kits_first, [11, 0, 0], 10450, 200),
    (Aim.cartons_only, [0, 5, 3], 9900, 2000),
  )
  mix = mix_for(aim, warehouse(99, 99), 42, 11)
  expect mix.aim == aim and mix.counts.map(count => Int(count)) == counts
  expect mix.grams == grams and mix.surplus_grams() == surplus_grams and mix.items_short() == 0
}

test "less surplus can mean more weight" {
  lightest = mix_for(:lightest, warehouse(99, 99), 36, 9)
  exact = mix_for(:least_surplus, warehouse(99, 99), 36, 9)
  expect lightest.grams == 7300 and lightest.surplus_grams() == 700
  expect exact.grams == 7450 and exact.surplus_grams() == 0
}

test "kits make up for cartons that have run out, unless they're ruled out" {
  expect mix_for(:lightest, warehouse(99, 1), 42, 11).items_short() == 0
  loose = mix_for(:cartons_only, warehouse(99, 1), 42, 11)
  expect loose.balances.map(balance => (balance.ordered, balance.short)) == [(10, 32), (5, 6)]
}

test "one item's surplus doesn't hide another's shortfall" {
  mix = mix_for(:lightest, warehouse(5, 0), 42, 1)
  expect mix.balances[0] is Balance { ordered: 20, short: 22, surplus: 0, .. }
  expect mix.balances[1] is Balance { ordered: 1, short: 0, surplus: 4, .. }
}
