const soap = Item { name: "Soap", unit: "bars", grams: 225, allowance: 1, per: :person }

fn on_hand(units: Int) -> Supply { Supply { item: "Soap", units } }

fn delivery(units: Int, day: Int) -> Supply {
  Supply { item: "Soap", units, arrives: Date.from_day_number(day) }
}

fn received(units: Int, day: Int) -> Supply { Supply { ..delivery(units, day), received: true } }

// 100 bars are handed out on day 10, and 100 more on day 40.
fn need_with(supplies: [Supply]) -> Need {
  Need(soap, [Handout { day: 10, units: 100 }, Handout { day: 40, units: 100 }], supplies)
}

test "stock on hand reduces the request, and any beyond the need is spare" {
  expect need_with([on_hand(30)]) is Need { on_hand: 30, to_request: 170, unused: 0, .. }
  plenty = need_with([on_hand(250)])
  expect plenty is Need { on_hand: 200, to_request: 0, needed_by: none, .. }
  expect plenty.spare() == 50 and plenty.too_late() == 0
}

test "a delivery counts on the day of a handout, and not on the day after" {
  expect need_with([delivery(200, 10)]).to_request == 0
  expect need_with([delivery(200, each(11, 40))]).to_request == 100
  expect need_with([delivery(200, 41)]).to_request == 200
}

test "the part of a delivery that misses its handout is too late, and not spare" {
  need = need_with([delivery(150, 20)])
  expect need.incoming == 100 and need.too_late() == 50 and need.spare() == 0
}

test "stock on hand is kept for the handout that a delivery misses" {
  expect need_with([delivery(150, 20), on_hand(100)])
    is Need { on_hand: 100, incoming: 100, to_request: 0, unused: 50, .. }
}

test "a received delivery is on hand, but only for the handouts that it was in time for" {
  (day, covered) = each((10, 200), (11, 100), (40, 100), (41, 0))
  need = need_with([received(200, day)])
  expect need.on_hand == covered and need.incoming == 0
  expect need.to_request == 200 - covered and need.too_late() == 200 - covered
}

test "a received delivery counts before one that's on its way, even an earlier one" {
  expect need_with([delivery(200, 5), received(150, 20)])
    is Need { on_hand: 100, incoming: 100, to_request: 0, unused: 150, .. }
}

test "the request is needed by the first handout that isn't covered" {
  expect need_with([on_hand(99)]).needed_by == Date.from_day_number(10)
  expect need_with([on_hand(100)]).needed_by == Date.from_day_number(40)
}

test "another item's stock doesn't count" {
  expect need_with([Supply { item: "Blankets", units: 50 }]) == need_with([])
}

type Few = Int where 1 <= it <= 9

test "the request is the largest deficit on any day, whatever the supplies' order" (
  daily: [Few; 6],
  entries: List<(Few, Few?)>,
) {
  handouts = List.filled_by(6, at => Handout { day: at + 2, units: daily[at] })
  supplies = entries.map(((units, day)) => {
    if day is some(arrival) { delivery(units, arrival) } else { on_hand(units) }
  })

  var balance = 0, deficit = 0
  for today in 0..=9 {
    balance += entries.sum(((units, day)) => if (day else 1) == today { units } else { 0 })
    balance -= handouts.sum(handout => if handout.day == today { handout.units } else { 0 })
    deficit = max(deficit, -balance)
  }

  need = Need(soap, handouts, supplies)
  expect need.to_request == deficit
  expect need == Need(soap, handouts, supplies.reversed())
}
