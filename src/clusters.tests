fn pack(items: [Str], stock: Int = 1) -> Pack {
  Pack { name: "Pack", grams: 1, stock, contents: Map.of(items, item => ("{item}", 1)) }
}

// Lists each cluster's items and packs. There are five items, and nobody wants e.
fn clusters_of(packs: [Pack]) -> List<Text> {
  demands =
    ["a", "b", "c", "d", "e"].map(item => Demand { item, units: if item == "e" { 0 } else { 1 } })
  of(packs, demands)
    .map(cluster => "{cluster.demands.map(demand => demand.item).join("")} {cluster.rows}")
}

test "a chain of kits links all of its items, with their cartons" {
  expect clusters_of([pack(["a", "d"]), pack(["b"]), pack(["c", "d"]), pack(["c"])])
    == ["acd [0, 2, 3]", "b [1]"]
}

test "a kit that's out of stock links nothing, and nor does an item that isn't wanted" {
  expect clusters_of([
    pack(["a", "b", "e"]),
    pack(["c", "d", "e"]),
    pack(["b", "c"], 0),
    pack(["e"]),
  ]) == ["ab [0]", "cd [1]"]
}
