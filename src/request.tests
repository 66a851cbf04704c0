import ./fixtures { date, riverside, single_spaced }

expect riverside().population() == Population { households: 200, people: 1040 }

test "the period includes its first day" {
  expect riverside().last_day() == date("2027-03-17")
  expect Request { first_day: date("9999-12-31"), days: 1 }.last_day() == date("9999-12-31")
  expect Request { first_day: date("9999-12-31"), days: 2 }.last_day() fails :ends_too_late
}

test "groups can't add up to more than the most people" {
  var request = riverside()
  request.groups.push(Group { name: "", households: max_people - 1040, people_each: 1 })
  expect request.population().people == max_people
  request.groups.push(Group {
    name: "",
    households: each(1, max_people),
    people_each: each(1, max_people),
  })

  expect request.population() fails :too_many_people
}

test "each item that the planning table lacks is named once" {
  var request = riverside()
  expect request.unknown_items(Catalog.sample()).is_empty()
  for item in ["Tents", "soap", "Tents"] { request.supplies.push(Supply { item, units: 1 }) }
  expect request.unknown_items(Catalog.sample()) == ["Tents", "soap"]
}

test "a request is the same after it's saved and read back" (request: Request) {
  expect Request.from_json(request.to_json()) == request
}

test "a misspelled date field doesn't turn a delivery into stock on hand" {
  expect Request.from_json(riverside().to_json().replace("arrives", "arives")) fails json.Error {
    ..,
  }
}

test "a request that was saved earlier is read, and saved again the same but for its trucks" {
  saved = """
    \{
      "site": "Río \\"Alto\\"",
      "officer": "نور",
      "first_day": "2028-02-29",
      "days": 45,
      "groups": [
        \{
          "name": "School",
          "households": 120,
          "people_each": 4
        }
      ],
      "supplies": [
        \{
          "item": "Blankets",
          "units": 140
        },
        \{
          "item": "Soap",
          "units": 1500,
          "arrives": "2028-03-20"
        }
      ],
      "mix": "least_surplus"
    }
    """
  request = Request {
    site: `Río "Alto"`,
    officer: "نور",
    first_day: date("2028-02-29"),
    days: 45,
    groups: [Group { name: "School", households: 120, people_each: 4 }],
    supplies: [
      Supply { item: "Blankets", units: 140 },
      Supply { item: "Soap", units: 1500, arrives: date("2028-03-20") },
    ],
    mix: :least_surplus,
  }

  expect Request.from_json(saved) == request and request.trucks.is_empty()
  expect request.to_json() == saved.replace(`"mix"`, "\"trucks\": [],\n  \"mix\"") + "\n"
}

test "a received delivery is saved with its date, and no other row gains a field" {
  var request = riverside()
  request.supplies[2].received = true
  saved = single_spaced(request.to_json())
  expect saved.contains(`"arrives": "2027-02-20", "received": true`)
    and saved.count("received") == 1
}
