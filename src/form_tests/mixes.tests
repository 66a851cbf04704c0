// Comparing the mixes and choosing one, and when one is only the "best found".
import server/scenarios { read_file }
import ../catalog { Catalog, Item, Pack }
import ../fixtures { households_of_five, riverside }
import ../main { on_machine, open_saved, press, saved_request, with_sample }
import ../mixes { Aim }
import ../plan { Plan }
import ../request { Request }
import ../requisition
import ../view { desk_after, down, screen_after }

type RingSize = Int where 3 <= it <= 24
type Households = Int where 1 <= it <= 500

// Each kit holds its own item and the next two, which makes the search long.
fn ring_of_kits(size: Size) -> Catalog {
  items = List.filled_by(size, at => Item {
    name: "Item {at + 1}",
    unit: "units",
    grams: 100,
    allowance: 1,
    per: :person,
  })

  packs = List.filled_by(size, at => Pack {
    name: "Kit {at + 1}",
    grams: 2000 + 10 * (at + 1),
    stock: 1000,
    contents: Map.of_pairs([
      ("Item {at + 1}", 7),
      ("Item {(at + 1) % size + 1}", 5),
      ("Item {(at + 2) % size + 1}", 3),
    ]),
  })

  Catalog { agency: "Test", items, packs }
}

test "the mixes are compared, and the selected one is shown in full" {
  lightest = screen_after("3")
  expect lightest.contains("Lightest 257 24 3,375.3 kg 12.9 kg 0")
  expect lightest.contains("Family kit 23 150") and lightest.contains("Jerrycans 0 46")

  loose = screen_after("3{down}{down}{down}")
  expect loose.contains("Blankets 300 0") and not loose.contains("Family kit")
}

test "the screen says when the search stopped early" {
  expect not screen_after("3").contains("best found")
  desk = desk_after("3", households_of_five(100, 30), ring_of_kits(20))
  expect desk.screen.contains("The least weight to ship. (best found)")
}

test "the requisition says when the search stopped early" {
  var desk = desk_after("3", households_of_five(100, 30), ring_of_kits(20))
  expect desk.screen.contains("(best found)")
  expect requisition.text(desk.app.plan).contains("\n  Mix      Lightest (best found): ")
}

test "the requisition and the page of mixes agree on \"best found\" for every mix" (
  size: RingSize,
  households: Households,
) {
  set_time_limit(120s)
  var desk = desk_after("3", households_of_five(households, 30), ring_of_kits(size))
  for at, aim in Aim.all {
    is_cut_short = not desk.app.plan.mixes[at].is_exhaustive
    expect desk.screen.contains("(best found)") == is_cut_short
    name = if is_cut_short { "{aim.title} (best found)" } else { "{aim.title}" }
    expect requisition.text(desk.app.plan).contains("\n  Mix      {name}: ")
    desk.press(down)
  }
}

test "the mix that's chosen on the screen is saved, and is the one that's written" with scenarios {
  aim = each(Aim.all)
  on_machine(() => {
    form = open_saved(riverside(), with_sample)
    press(form, "3{"\x1b[B".repeat(Int(aim))}w", "Written to requisition.txt")
    chosen = Request { ..riverside(), mix: aim }
    expect saved_request() == chosen
    expect read_file("camp/requisition.txt") == requisition.text(Plan(Catalog.sample(), chosen))
  })
}
