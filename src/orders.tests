const packs: List<Pack> = [
  Pack { name: "Kit", grams: 900, stock: 5, contents: Map.of_pairs([("Soap", 2), ("Pails", 1)]) },
  Pack { name: "Carton", grams: 1000, stock: 3, contents: Map.of_pairs([("Soap", 10)]) },
]

fn settled(proposal: [PackCount], soap: Size, pails: Size) -> List<PackCount> {
  settle(packs, proposal, [
    Demand { item: "Soap", units: soap },
    Demand { item: "Pails", units: pails },
  ])
}

expect shipped(packs, [2, 3], "Soap") == 34

test "a proposal that keeps the rules is left alone" { expect settled([2, 2], 24, 2) == [2, 2] }

test "a proposal that falls short is topped up with whole packs" {
  expect settled([0, 0], 21, 0) == [1, 2]
}

test "packs that aren't needed are dropped" {
  expect settled([5, 3], 12, 1) == [1, 1]
  expect settled([5, 3], 0, 0) == [0, 0]
}

test "an order stops at the warehouse's stock" {
  expect settled([each(0, 99), each(0, 99)], 1000, 0) == [5, 3]
}

test "a shortage of one item doesn't keep packs of another" {
  expect settled([5, 3], 10, 1000) == [5, 0]
}
