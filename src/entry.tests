import ./fixtures { date, riverside }

fn entered(subject: Subject, texts: [Str], catalog: Catalog = Catalog.sample()) -> Request {
  var entry = Entry(subject, riverside())
  for at, field in entry.typed.keys() { entry.typed[field] = texts[at] }
  entry.applied_to(riverside(), catalog)
}

test "an entry that's left as it was changes nothing" {
  subject: Subject = each(:details, :group(1), :supply(0), :supply(2))
  expect Entry(subject, riverside()).applied_to(riverside(), Catalog.sample()) == riverside()
}

test "the details are trimmed and stored" {
  expect entered(:details, [" Hill ", "", "2028-02-29", "7"])
    == Request { ..riverside(), site: "Hill", officer: "", first_day: date("2028-02-29"), days: 7 }
}

test "a row is replaced, or added at the end" {
  camp = Group { name: "Camp", households: 1500, people_each: 5 }
  expect entered(:group(0), ["Camp", "1,500", "5"]).groups == [camp, riverside().groups[1]]
  expect entered(:group(2), ["Camp", "1500", "5"]).groups == riverside().groups + [camp]
}

test "a count has to be a whole number in its range" {
  typed = each("", "0", "-3", "1.5", "1,5", "ten", "100000001", "99999999999999999999")
  expect entered(:group(0), ["", typed, "5"]) fails Invalid { field: :households, .. }
  expect entered(:details, ["", "", "2027-02-01", "3651"]) fails Invalid { field: :days, .. }
}

test "a supply is on hand if its date is blank, and never because its date is wrong" {
  expect entered(:supply(4), ["Soap", "5", " "]).supplies[4] == Supply { item: "Soap", units: 5 }
  expect entered(:supply(4), ["Soap", "5", each("2027-02-29", "3/2/27", "soon")]) fails Invalid {
    field: :arrives,
    ..,
  }
}

test "an item is picked by the start of a word, if that leaves only one" {
  expect entered(:supply(0), ["MAT", "5", ""]).supplies[0].item == "Sleeping mats"
  expect entered(:supply(0), [each("", "s", "tents"), "5", ""]) fails Invalid { field: :item, .. }
}

test "an item can be picked when its name begins another's" {
  var catalog = Catalog.sample()
  catalog.items[1].name = "Soap dishes"
  expect entered(:supply(0), ["soap", "5", ""], catalog).supplies[0].item == "Soap"
}

test "a name can't hold control characters" {
  expect entered(:group(0), ["a\x1b[2J", "1", "1"]) fails Invalid { field: :group, .. }
}

// The claim on `applied_to` says nothing of the row that was typed, or of when it's accepted.
test "any group that's typed is the one that's stored" (group: Group) {
  typed = [group.name, group.households.with_commas(), "{group.people_each}"]
  expect entered(:group(0), typed.map(text => text[..])).groups[0]
    == Group { ..group, name: unicode.trim(group.name) }
}

test "any supply that's typed is the one that's stored" (drawn: Supply) {
  item = each(Catalog.sample().items.map(listed => listed.name))
  supply = Supply { item, units: drawn.units, arrives: drawn.arrives }
  arrives = if supply.arrives is some(day) { "{day}" } else { "" }
  expect entered(:supply(0), [supply.item, "{supply.units}", arrives]).supplies[0] == supply
}

test "any details that are typed are the ones that are stored" (drawn: Request) {
  stored = entered(:details, [drawn.site, drawn.officer, "{drawn.first_day}", "{drawn.days}"])
  expect stored.site == unicode.trim(drawn.site) and stored.officer == unicode.trim(drawn.officer)
  expect stored.first_day == drawn.first_day and stored.days == drawn.days
}

test "a truck needs a real date, and whole kilograms from 1 to 1,000,000" {
  expect entered(:truck(0), ["2027-03-01", each("", "0", "2.5", "1,000,001")]) fails Invalid {
    field: :carries,
    ..,
  }

  expect entered(:truck(0), [each("", "2027-02-30"), "360"]) fails Invalid {
    field: :truck_arrives,
    ..,
  }

  expect entered(:truck(0), ["2027-03-01", each("1", "1,000,000")]).trucks.size == 1
}

test "any truck that's typed is the one that's stored" (truck: Truck) {
  expect entered(:truck(0), ["{truck.arrives}", "{truck.kilograms}"]).trucks == [truck]
}
