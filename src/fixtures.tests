// Values and helpers that several modules' tests share.
import time { Date }
import ./catalog { Catalog, Item, Pack }
import ./request { Group, Request, Supply, Truck }

pub fn date(text: Str) -> Date { Date.parse(text) else panic("{text} isn't a date") }

// The text's words, with one space between them.
pub fn single_spaced(text: Str) -> Text { text.words().list().join(" ") }

// 200 households, with 1,040 people, for 45 days.
pub fn riverside() -> Request {
  Request {
    site: "Riverside",
    officer: "A. Okafor",
    first_day: date("2027-02-01"),
    days: 45,
    groups: [
      Group { name: "School", households: 120, people_each: 4 },
      Group { name: "East bank", households: 80, people_each: 7 },
    ],
    supplies: [
      Supply { item: "Blankets", units: 140 },
      Supply { item: "Blankets", units: 300, arrives: date("2027-02-05") },
      Supply { item: "Soap", units: 1500, arrives: date("2027-02-20") },
      Supply { item: "Jerrycans", units: 450 },
    ],
  }
}

// The catalog in README.md.
pub const delta_json = """
  \{
    "agency": "Delta Aid",
    "items": [
      \{ "name": "Soap", "unit": "bars", "grams": 225, "allowance": 2, "per": "person", "every_days": 30 },
      \{ "name": "Buckets", "unit": "pieces", "grams": 750, "allowance": 1, "per": "household" }
    ],
    "packs": [
      \{ "name": "Hygiene kit", "grams": 3600, "stock": 300, "contents": \{ "Soap": 12, "Buckets": 1 } },
      \{ "name": "Soap carton", "grams": 5900, "stock": 30, "contents": \{ "Soap": 24 } }
    ]
  }
  """

pub fn delta() -> Catalog {
  Catalog.from_json(delta_json) catch _ { panic("it's valid") }
}

pub fn households_of_five(households: Int, days: Int, supplies: List<Supply> = []) -> Request {
  group = Group { name: "", households, people_each: 5 }
  Request { first_day: date("2027-03-01"), days, groups: [group], supplies }
}

// `day` is a month and a day of 2027.
pub fn truck(day: Str, kilograms: Int) -> Truck { Truck { arrives: date("2027-{day}"), kilograms } }

// 100 households of 5, for 60 days. With Delta's catalog, this orders 107 kits and 30 cartons.
pub fn hundred_households(trucks: List<Truck> = []) -> Request {
  Request { ..households_of_five(100, 60), trucks }
}

pub fn group_of_hundred(name: Str) -> Group { Group { name, households: 100, people_each: 5 } }

// Delta Aid's request for 60 days, with a group of 100 households for each name.
pub fn request_for(names: [Str]) -> Request {
  Request {
    ..hundred_households(),
    agency: "Delta Aid",
    groups: names.map(name => group_of_hundred(name)),
  }
}

// `day` is a month and a day of 2027.
pub fn delivery(units: Int, item: Str, day: Str) -> Supply {
  Supply { item, units, arrives: date("2027-{day}") }
}

// Items of a kilogram, each in cartons of 12 and of 48, with no kits.
pub fn two_sizes_of(count: Size) -> Catalog {
  items = List.filled_by(count, at => Item {
    name: "Item {at + 1}",
    unit: "units",
    grams: 1000,
    allowance: 1,
    per: :household,
  })

  packs = items.flat_map(item => [12, 48].map(units => Pack {
    name: "{item.name} x {units}",
    grams: units * 1000 + 500,
    stock: 100,
    contents: Map.of_pairs([("{item.name}", units)]),
  }))

  Catalog { agency: "Test", items, packs }
}
