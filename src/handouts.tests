import ./fixtures { date }

// Returns each handout's day, counted from 0, and its units, at two units a person.
fn handouts_for(people: Headcount, days: Days, every_days: Days?) -> List<(Int, Int)> {
  item = Item { name: "Soap", unit: "bars", grams: 225, allowance: 2, per: :person, every_days }
  first_day = date("2027-02-01")
  schedule(item, people, first_day, days)
    .map(handout => (handout.day - first_day.day_number(), Int(handout.units)))
}

test "an item that lasts is handed out once, however long the period" {
  expect handouts_for(10, each(1, 3650), none) == [(0, 20)]
}

test "an item that's used up is handed out at each interval" {
  expect handouts_for(10, 30, 30) == [(0, 20)]
  expect handouts_for(10, 60, 30) == [(0, 20), (30, 20)]
}

test "part of an interval gets its share, rounded up" {
  expect handouts_for(10, 45, 30) == [(0, 20), (30, 10)]
  expect handouts_for(10, 31, 30) == [(0, 20), (30, 1)]
  expect handouts_for(10, 2, 30) == [(0, 2)]
}
