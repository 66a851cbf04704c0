fn sample_with(original: Str, replacement: Str) -> Catalog {
  Catalog.from_json(sample_json.replace(original, replacement))
}

test "a pack with several items is a kit, and any other is a carton" {
  packs = Catalog.sample().packs
  expect packs.count(pack => pack.is_kit()) == 4 and packs.size == 13
  expect packs[0].units_of("Blankets") == 4 and packs[0].units_of("Water tablets") == 0
}

test "a catalog that contradicts itself is refused" {
  expect sample_with(`"name": "Buckets"`, `"name": "soap"`) fails Mistake.repeated_name("soap")
  expect sample_with("Water kit", "Family kit") fails Mistake.repeated_name("Family kit")
  expect sample_with(`{ "Buckets": 20 }`, `{}`) fails Mistake.empty_pack("Bucket carton")
  expect sample_with(`"Soap": 12`, `"Sop": 12`) fails Mistake.unknown_item("Hygiene kit", "Sop")
  expect sample_with("14700", "14") fails Mistake.too_light("Family kit")
}

test "a bad number, name or field is refused" {
  (original, replacement) = each(
    (`"stock": 150`, `"stock": -1`),
    (`"stock": 150`, `"stock": 1.5`),
    (`"every_days": 5`, `"every_days": 0`),
    (`"every_days": 5`, `"every_day": 5`),
    ("Family kit", " "),
    ("Family kit", `Family\nkit`),
    ("Family kit", `\u001b[2J`),
  )
  expect sample_with(original, replacement) fails json.Error { .. }
}
