// Names that are too long for their table, and requisitions that are too wide for the screen.
import random
import extra/tui
import ../app { Page }
import ../catalog { Catalog, Item, Pack }
import ../fixtures { date, households_of_five, truck }
import ../plan { Plan }
import ../request { Group, Request, Supply, Truck }
import ../requisition
import ../view { Desk, desk_after, down, up }

const long_kit = "Blankets, synthetic, high thermal, with mats"
const long_carton = "Blankets, synthetic, high thermal, bale of 12"

fn desk_with_long_packs(keys: Str) -> Desk {
  var catalog = Catalog.sample()
  for edit pack in catalog.packs {
    if pack.name == "Shelter kit" { pack.name = long_kit }
    if pack.name == "Blanket carton" { pack.name = long_carton }
  }

  desk_after(keys, households_of_five(275, 30), catalog)
}

// A name of up to 120 words, each of which is in no other name. Some have a wide character.
fn drawn_name(edit rng: random.Rng, tag: Str) -> Text {
  size = 1 + rng.below(if rng.below(4) == 0 { 120 } else { 8 })
  List.filled_by(size, at => "{if rng.below(4) == 0 { "毛" } else { "" }}{tag}{at}x").join(" ")
}

// Two items that are short, two kits, and a row of each kind, all with drawn names. The largest
// figures leave a table no room for its names.
fn desk_with_drawn_names(seed: u64, keys: Str, trucks: List<Truck>) -> Desk {
  var rng = random.new(seed)
  is_huge = rng.below(3) == 0
  items = ["a", "b"].map(tag => Item {
    name: drawn_name(edit rng, "i{tag}"),
    unit: drawn_name(edit rng, "u{tag}"),
    grams: 1,
    allowance: if is_huge { 10_000 } else { 1 },
    per: :person,
    every_days: 1,
  })

  packs = ["a", "b"].map(tag => Pack {
    name: drawn_name(edit rng, "p{tag}"),
    grams: 10,
    stock: 5,
    contents: Map.of(items[..], item => (Text(item.name), 1)),
  })

  request = Request {
    first_day: date("2027-03-01"),
    days: 3650,
    groups: [
      Group {
        name: drawn_name(edit rng, "g"),
        households: if is_huge { 100_000_000 } else { 1 },
        people_each: 1,
      },
    ],
    supplies: [Supply { item: drawn_name(edit rng, "s"), units: 1 }],
    trucks,
  }

  var desk = desk_after(keys, request, Catalog { agency: "Test", items, packs })
  desk.session.resize((80 + rng.below(3) * rng.below(40), 24))
  desk.draw()
  desk
}

// The names that a page's tables hold.
fn names_on(page: Page, plan: Plan) -> List<Text> {
  items: List<Text> = plan.catalog.items.map(item => "{item.name}")
  units: List<Text> = plan.catalog.items.map(item => "{item.unit}")
  packs: List<Text> = plan.catalog.packs.map(pack => "{pack.name}")
  match page {
    :households => items + units + plan.request.groups.map(group => "{group.name}")
    :stock => items + plan.request.supplies.map(supply => "{supply.item}")
    :mixes => items + packs
    :warehouse => items + units + packs
    :trucks => packs
    :requisition => []
  }
}

// The screen's first line that has this text, up to the end of the text.
fn Desk.line_up_to(self, text: Str) -> Str {
  line = @screen.lines().first_where(shown => shown.contains(text)) else panic("no {text}")
  line[..line.cut_text(text).0.size + text.size]
}

// The character in each column of a line. A wide one is in two.
fn cells(line: Str) -> List<Char> {
  line.char_list().flat_map(char => List.filled(tui.display_width("{char}"), char))
}

test "packs whose names begin alike can be told apart in the order" {
  var desk = desk_with_long_packs("3\t"), seen = ""
  for _ in desk.app.plan.catalog.packs {
    seen.add(desk.words())
    desk.press(down)
  }

  expect seen.contains("{long_kit} Order: 72 ") and seen.contains("{long_carton} Order: 11 ")
}

test "every name in a page's tables can be read whole on that page" (seed: u64) {
  page = each(Page.households, Page.stock, Page.mixes, Page.warehouse, Page.trucks)
  has_truck = page is :trucks or (page is :mixes and each(false, true))
  trucks: List<Truck> = if has_truck { [truck("03-02", 1)] } else { [] }
  var desk = desk_with_drawn_names(seed, "{page.key}", trucks), seen = ""
  for key in ["", down, up, "\t", down, "\t", down] {
    desk.press(key)
    seen.add(desk.screen)
    while desk.screen.contains("> more") {
      desk.press(">")
      seen.add(desk.screen)
    }
  }

  for name in names_on(page, desk.app.plan) {
    for word in name.words() { expect seen.contains(word.trim_prefix("毛")) }
  }

  expect desk.app.page == page
}

test "a long row of the requisition takes one line, and its figures stay under their headings" {
  var desk = desk_with_long_packs("4{down.repeat(9)}")
  lines = desk.screen.lines()
  at = lines.find_where(line => line.contains(long_kit)) else panic("the row isn't shown")
  expect lines[at + 1].contains("carton") and desk.words().contains("> right")

  desk.press(">")
  expect desk.line_up_to("1,972.8 kg").char_count() == desk.line_up_to("Weight").char_count()
  expect desk.app.page == :requisition and desk.words().contains("< left")
}

test "the requisition's lines stay one to a row and in line, and all of each can be reached" (
  seed: u64,
) {
  var desk = desk_with_drawn_names(seed, "4", [])
  desk.session.resize((80, 60))
  desk.draw()
  lines = requisition.text(desk.app.plan).lines().map(line => cells(line))
  widest = lines.map(line => line.size).max() else 0

  var first = 0
  loop {
    shown = desk.screen.lines()[3..].map(line => cells(line))
    is_last = not desk.screen.contains("> right")

    // At either edge there can be an ellipsis, or half of a wide character.
    columns = List.filled_by(if is_last { 77 } else { 74 }, at => at + 2)
    for row, line in lines {
      expect columns.map(at => shown[row].get(at) else ' ')
        == columns.map(at => line.get(first + at) else ' ')
    }

    if is_last { break }
    desk.press(">")
    first = min(first + 16, widest - 79)
  }

  expect first + 79 >= widest
  desk.press("<".repeat(widest.ceil_div(16)))
  expect desk.screen.lines()[3].starts_with("RELIEF SUPPLY REQUISITION")
}
