// A Session runs the view with no terminal.
import random
import extra/tui
import ./catalog { Catalog, Item, Pack }
import ./fixtures {
  date, delivery, delta, households_of_five, hundred_households, request_for, riverside,
  single_spaced, truck,
}
import ./plan { Plan }
import ./request { Group, Request, Supply, Truck }

const up = "\x1b[A"
const down = "\x1b[B"
const escape = "\x1b"
const clear = "\x15"

type Desk { app: App, session: ui.Session, screen: Text = "" }

fn Desk.draw(edit self) {
  frame = @session.render((edit provider) => with ui.View = edit provider { show(edit @app) })
  @screen = frame.text()
}

// Opens the request on a screen of 80 by 24, and presses the keys.
fn desk_after(
  keys: Str,
  request: Request = riverside(),
  catalog: Catalog = Catalog.sample(),
) -> Desk {
  app = App { plan: Plan(catalog, request) }
  var desk = Desk { app, session: ui.Session.new((80, 24), theme) }
  desk.press(keys)
  desk
}

fn Desk.words(self) -> Text { single_spaced(@screen) }

fn screen_after(keys: Str) -> Text { desk_after(keys).words() }

test "the first page shows the households and every need" {
  screen = screen_after("")
  expect screen.contains("200 households, 1,040 people") and screen.contains("East bank 80 7 560")
  expect screen.contains("Soap bars: 2 per person, every 30 days 3,120")
  expect screen.contains("Buckets pieces: 1 per household, once 200")
}

test "the needs follow the households and the days" {
  expect screen_after("aquad\r10\r6\r").contains("every 30 days 3,300")
  expect screen_after("{down}\r\r{clear}10\r\r").contains("130 households, 550 people")
  expect screen_after("s{down}{down}{up}{down}{down}{clear}30\r").contains("every 30 days 2,080")
}

test "a refused entry stays open at its faulty field" {
  expect screen_after("a\rten\r6\r").contains("Households must be a whole number")
  expect screen_after("a\rten\r6\r{clear}10\r\r").contains("210 households")
  expect screen_after("a\r100000000\r6\r").contains("at most 100,000,000 people")
  expect desk_after("a\r100000000\r6\r").app.plan.request == riverside()
}

test "Esc leaves the request as it was" {
  app = desk_after("\rxyz\r9{escape}").app
  expect app.entry is none and app.plan.request == riverside()
}

test "rows are deleted, and come back by undo" {
  expect screen_after("{down}ddd").contains("Press a to add")
  expect screen_after("{down}ddu").contains("120 households")
  expect desk_after("dduuu").app.plan.request == riverside()
}

test "digits and arrows turn the pages, except while an entry is open" {
  expect desk_after("2").app.page == :stock and desk_after("\x1b[C").app.page == :stock
  expect desk_after("2\x1b[D\x1b[D").app.page == :households
  typing = desk_after("a2q")
  expect typing.app.page == :households and not typing.session.has_quit()
}

test "stock reduces the request only if it's in time" {
  expect screen_after("2atarp\r50\r\r").contains("Tarpaulins 200 50 0 150 0 0")
  expect screen_after("2atarp\r50\r2027-02-01\r").contains("Tarpaulins 200 0 50 150 0 0")
  expect screen_after("2atarp\r50\r2027-02-02\r").contains("Tarpaulins 200 0 0 200 50 0")
  expect screen_after("2d").contains("Blankets 1,040 0 0 1,040 300 0")
}

test "the items that match are listed with their units as the name is typed" {
  expect screen_after("2ab").contains("Blankets (pieces), Buckets (pieces)")
}

test "the mixes are compared, and the selected one is shown in full" {
  lightest = screen_after("3")
  expect lightest.contains("Lightest 257 24 3,375.3 kg 12.9 kg 0")
  expect lightest.contains("Family kit 23 150") and lightest.contains("Jerrycans 0 46")

  loose = screen_after("3{down}{down}{down}")
  expect loose.contains("Blankets 300 0") and not loose.contains("Family kit")
}

test "the choice of mix outlasts a change and its undo" {
  expect desk_after("d3{down}{down}1u3").app.plan.request.mix == :kits_first
}

test "the whole requisition can be read before it's written" {
  expect screen_after("4").contains("Site Riverside") and screen_after("4").contains("Press w")
  expect screen_after("4\x1b[F").contains("Bucket carton 1 x 20 20")
}

test "with no households, the requisition's page asks for them and doesn't advise w" {
  var desk = desk_after("dd4")
  desk.app.written = each(:nothing, :known("earlier"), :unknown)
  desk.draw()
  expect desk.screen.contains("This can't be written yet: add the households first.")
  expect not desk.screen.contains("Press w") and not desk.screen.contains("w write")
  expect desk.screen.contains("out of date") == (desk.app.written is not :nothing)

  desk.press("u")
  expect desk.screen.contains("Press w") and desk.screen.contains("w write")
}

test "the warehouse's page shows what the selected pack holds" {
  screen = screen_after("5{down}")
  expect screen.contains("Hygiene kit 300 4.1 kg") and screen.contains("Soap bars 12")
}

test "any keys, on a screen of any size, can all be undone" (
  choices: List<u8>,
  columns: u8,
  rows: u8,
) {
  set_time_limit(120s)
  original = Request { ..riverside(), groups: [Group { name: "", households: 2, people_each: 3 }] }
  app = App { plan: Plan(Catalog.sample(), original) }
  var desk = Desk { app, session: ui.Session.new((Int(columns), Int(rows))) }
  desk.draw()
  for choice in choices {
    events = desk.session.active_events()
    if choice % 4 == 0 {
      desk.session.send_keys("2\r")
    } else {
      desk.session.send_event(events[choice / 4 % events.size])
    }

    desk.draw()
  }

  for _ in choices { desk.app.undo() }
  desk.app.plan.choose(original.mix)
  expect desk.app.plan.request == original
}

test "a long list of items doesn't hide why an entry was refused" {
  var catalog = Catalog.sample()
  for n in 0..200 {
    catalog.items.push(Item { ..catalog.items[0], name: "Item {n}" })
  }

  desk = desk_after("2a\r5\r\r", riverside(), catalog)
  expect desk.screen.contains("Type enough of the name")
}

test "the screen says when the search stopped early" {
  expect not screen_after("3").contains("best found")
  desk = desk_after("3", households_of_five(100, 30), ring_of_kits(20))
  expect desk.screen.contains("The least weight to ship. (best found)")
}

test "a adds the households, as the screen says, after Tab too" {
  expect screen_after("dd\t").contains("Press a to add the households")
  expect screen_after("dd\taCamp\r10\r6\r").contains("10 households, 60 people")
}

test "a key that needs no selected row does the same whichever table has the focus" {
  page = each(Page.all)
  key = each("asuwq123456".char_list())
  tabs = "\t".repeat(each(1..=2))
  (plain, tabbed) = (desk_after("d{page.key}{key}"), desk_after("d{page.key}{tabs}{key}"))
  expect tabbed.app.page == plain.app.page and tabbed.app.entry == plain.app.entry
  expect tabbed.app.plan.request == plain.app.plan.request
  expect tabbed.app.writing == plain.app.writing
  expect tabbed.session.has_quit() == plain.session.has_quit()
}

// The first row of stock is of an item that the sample lacks.
fn riverside_with_tents() -> Request {
  var request = riverside()
  request.supplies[0].item = "Tents"
  request
}

test "only stock of an unknown item is marked, and it counts toward nothing" {
  marked = desk_after("2", riverside_with_tents())
  expect marked.words().contains("Tents on hand not in the planning table 140")
  expect marked.screen.count("not in the planning table") == 1

  deleted = desk_after("2d", riverside_with_tents())
  expect not deleted.screen.contains("planning table") and deleted.screen.contains("w write")
  expect marked.app.plan.mixes == deleted.app.plan.mixes
  expect writing.refusal(deleted.app, has_catalog_changed: false) is none
  expect desk_after("2du", riverside_with_tents()).screen.contains("not in the planning table")
}

test "beside stock of an unknown item, entries work, and an unknown item is still refused" {
  expect desk_after("aCamp\r10\r6\r", riverside_with_tents()).words().contains("210 households")
  expect desk_after("2atarp\r50\r\r", riverside_with_tents())
    .words()
    .contains("Tarpaulins 200 50 0 150 0 0")
  refused = desk_after(each("2\r\r\r\r", "2aTents\r5\r\r"), riverside_with_tents())
  expect refused.screen.contains("That item isn't in the planning table")
  expect refused.app.plan.request == riverside_with_tents()
}

test "every unknown item is named, and many of them don't hide the requisition" {
  var request = riverside_with_tents()
  request.supplies[1].item = "Stoves"
  expect desk_after("4", request).words().contains("stock of Tents, Stoves, which aren't")
  for n in 0..500 { request.supplies.push(Supply { item: "Item {n}", units: 1 }) }
  screen = desk_after("4", request).words()
  expect screen.contains("Site Riverside") and screen.contains("stock of Tents, Stoves, Item 0")
  expect screen.contains("q quit")
}

fn Desk.press(edit self, keys: Str) {
  @session.send_keys(keys)
  @draw()
}

const long_kit = "Blankets, synthetic, high thermal, with mats"
const long_carton = "Blankets, synthetic, high thermal, bale of 12"

fn desk_with_long_packs(keys: Str) -> Desk {
  var catalog = Catalog.sample()
  for edit pack in catalog.packs {
    if pack.name == "Shelter kit" { pack.name = long_kit }
    if pack.name == "Blanket carton" { pack.name = long_carton }
  }

  desk_after(keys, households_of_five(275, 30), catalog)
}

test "packs whose names begin alike can be told apart in the order" {
  var desk = desk_with_long_packs("3\t"), seen = ""
  for _ in desk.app.plan.catalog.packs {
    seen.add(desk.words())
    desk.press(down)
  }

  expect seen.contains("{long_kit} Order: 72 ") and seen.contains("{long_carton} Order: 11 ")
}

// The screen's first line that has this text, up to the end of the text.
fn Desk.line_up_to(self, text: Str) -> Str {
  line = @screen.lines().first_where(shown => shown.contains(text)) else panic("no {text}")
  line[..line.cut_text(text).0.size + text.size]
}

test "a long row of the requisition takes one line, and its figures stay under their headings" {
  var desk = desk_with_long_packs("4{down.repeat(9)}")
  lines = desk.screen.lines()
  at = lines.find_where(line => line.contains(long_kit)) else panic("the row isn't shown")
  expect lines[at + 1].contains("carton") and desk.words().contains("> right")

  desk.press(">")
  expect desk.line_up_to("1,972.8 kg").char_count() == desk.line_up_to("Weight").char_count()
  expect desk.app.page == :requisition and desk.words().contains("< left")
}

// A name of up to 120 words, each of which is in no other name. Some have a wide character.
fn drawn_name(edit rng: random.Rng, tag: Str) -> Text {
  size = 1 + rng.below(if rng.below(4) == 0 { 120 } else { 8 })
  List.filled_by(size, at => "{if rng.below(4) == 0 { "毛" } else { "" }}{tag}{at}x").join(" ")
}

// Two items that are short, two kits, and a row of each kind, all with drawn names. The largest
// figures leave a table no room for its names.
fn desk_with_drawn_names(seed: u64, keys: Str, trucks: List<Truck>) -> Desk {
  var rng = random.new(seed)
  is_huge = rng.below(3) == 0
  items = ["a", "b"].map(tag => Item {
    name: drawn_name(edit rng, "i{tag}"),
    unit: drawn_name(edit rng, "u{tag}"),
    grams: 1,
    allowance: if is_huge { 10_000 } else { 1 },
    per: :person,
    every_days: 1,
  })

  packs = ["a", "b"].map(tag => Pack {
    name: drawn_name(edit rng, "p{tag}"),
    grams: 10,
    stock: 5,
    contents: Map.of(items[..], item => (Text(item.name), 1)),
  })

  request = Request {
    first_day: date("2027-03-01"),
    days: 3650,
    groups: [
      Group {
        name: drawn_name(edit rng, "g"),
        households: if is_huge { 100_000_000 } else { 1 },
        people_each: 1,
      },
    ],
    supplies: [Supply { item: drawn_name(edit rng, "s"), units: 1 }],
    trucks,
  }

  var desk = desk_after(keys, request, Catalog { agency: "Test", items, packs })
  desk.session.resize((80 + rng.below(3) * rng.below(40), 24))
  desk.draw()
  desk
}

// The names that a page's tables hold.
fn names_on(page: Page, plan: Plan) -> List<Text> {
  items: List<Text> = plan.catalog.items.map(item => "{item.name}")
  units: List<Text> = plan.catalog.items.map(item => "{item.unit}")
  packs: List<Text> = plan.catalog.packs.map(pack => "{pack.name}")
  match page {
    :households => items + units + plan.request.groups.map(group => "{group.name}")
    :stock => items + plan.request.supplies.map(supply => "{supply.item}")
    :mixes => items + packs
    :warehouse => items + units + packs
    :trucks => packs
    :requisition => []
  }
}

test "every name in a page's tables can be read whole on that page" (seed: u64) {
  page = each(Page.households, Page.stock, Page.mixes, Page.warehouse, Page.trucks)
  has_truck = page is :trucks or (page is :mixes and each(false, true))
  trucks: List<Truck> = if has_truck { [truck("03-02", 1)] } else { [] }
  var desk = desk_with_drawn_names(seed, "{page.key}", trucks), seen = ""
  for key in ["", down, up, "\t", down, "\t", down] {
    desk.press(key)
    seen.add(desk.screen)
    while desk.screen.contains("> more") {
      desk.press(">")
      seen.add(desk.screen)
    }
  }

  for name in names_on(page, desk.app.plan) {
    for word in name.words() { expect seen.contains(word.trim_prefix("毛")) }
  }

  expect desk.app.page == page
}

// The character in each column of a line. A wide one is in two.
fn cells(line: Str) -> List<Char> {
  line.char_list().flat_map(char => List.filled(tui.display_width("{char}"), char))
}

test "the requisition's lines stay one to a row and in line, and all of each can be reached" (
  seed: u64,
) {
  var desk = desk_with_drawn_names(seed, "4", [])
  desk.session.resize((80, 60))
  desk.draw()
  lines = requisition.text(desk.app.plan).lines().map(line => cells(line))
  widest = lines.map(line => line.size).max() else 0

  var first = 0
  loop {
    shown = desk.screen.lines()[3..].map(line => cells(line))
    is_last = not desk.screen.contains("> right")

    // At either edge there can be an ellipsis, or half of a wide character.
    columns = List.filled_by(if is_last { 77 } else { 74 }, at => at + 2)
    for row, line in lines {
      expect columns.map(at => shown[row].get(at) else ' ')
        == columns.map(at => line.get(first + at) else ' ')
    }

    if is_last { break }
    desk.press(">")
    first = min(first + 16, widest - 79)
  }

  expect first + 79 >= widest
  desk.press("<".repeat(widest.ceil_div(16)))
  expect desk.screen.lines()[3].starts_with("RELIEF SUPPLY REQUISITION")
}

// Each kit holds its own item and the next two, which makes the search long.
fn ring_of_kits(size: Size) -> Catalog {
  items = List.filled_by(size, at => Item {
    name: "Item {at + 1}",
    unit: "units",
    grams: 100,
    allowance: 1,
    per: :person,
  })

  packs = List.filled_by(size, at => Pack {
    name: "Kit {at + 1}",
    grams: 2000 + 10 * (at + 1),
    stock: 1000,
    contents: Map.of_pairs([
      ("Item {at + 1}", 7),
      ("Item {(at + 1) % size + 1}", 5),
      ("Item {(at + 2) % size + 1}", 3),
    ]),
  })

  Catalog { agency: "Test", items, packs }
}

test "the requisition says when the search stopped early" {
  var desk = desk_after("3", households_of_five(100, 30), ring_of_kits(20))
  expect desk.screen.contains("(best found)")
  expect requisition.text(desk.app.plan).contains("\n  Mix      Lightest (best found): ")
}

type RingSize = Int where 3 <= it <= 24
type Households = Int where 1 <= it <= 500

test "the requisition and the page of mixes agree on \"best found\" for every mix" (
  size: RingSize,
  households: Households,
) {
  set_time_limit(120s)
  var desk = desk_after("3", households_of_five(households, 30), ring_of_kits(size))
  for at, aim in Aim.all {
    is_cut_short = not desk.app.plan.mixes[at].is_exhaustive
    expect desk.screen.contains("(best found)") == is_cut_short
    name = if is_cut_short { "{aim.title} (best found)" } else { "{aim.title}" }
    expect requisition.text(desk.app.plan).contains("\n  Mix      {name}: ")
    desk.press(down)
  }
}

test "every page is named at 80 columns, beside the hint" {
  expect screen_after("").contains("4 Requisition 5 Warehouse 6 Trucks tab next table")
  expect desk_after("5\x1b[C").app.page == :trucks
}

test "trucks are numbered by date, and the keys act on the one that's selected" {
  var desk = desk_after("6a2027-03-31\r250\ra2027-03-01\r360\r", hundred_households(), delta())
  expect desk.words().contains("1 2027-03-01 360 kg")
    and desk.words().contains("2 2027-03-31 250 kg")

  // The selection follows a truck that moves down the list.
  desk.press("\r{clear}2027-04-01\r\r")
  expect desk.words().contains("1 2027-03-31 250 kg")
    and desk.words().contains("2 2027-04-01 360 kg")
  desk.press("d")
  expect desk.app.plan.request.trucks == [truck("03-31", 250)]
  desk.press("d")
  expect desk.screen.contains("Press a to add a truck.")
  desk.press("uuu")
  expect desk.app.plan.request.trucks == [truck("03-31", 250), truck("03-01", 360)]
}

test "trucks of one day are in the order entered, even if an edit brought them together" {
  trucks: List<Truck> = [truck("03-05", 20), truck("03-01", 30), truck("03-01", 10)]
  screen =
    desk_after("6{down}{down}\r{clear}2027-03-01\r\r", hundred_households(trucks), delta()).words()
  for at, entered in trucks {
    expect screen.contains("{at + 1} 2027-03-01 {entered.kilograms} kg")
  }
}

test "with no trucks, their page shows the chosen mix's weight that's due on each day" {
  var desk = desk_after("6", hundred_households(), delta())
  expect desk.words().contains("2027-03-01 360.0 kg") and desk.screen.count("2027-") == 2
  expect desk.words().contains("2027-03-31 202.2 kg")

  desk.press("3{down.repeat(3)}6")
  expect desk.words().contains("2027-03-01 177.0 kg") and desk.screen.count("2027-") == 1
}

test "the page of trucks shows each load, the selected truck's packs and what has no truck" {
  var desk =
    desk_after("6", hundred_households([truck("03-31", 250), truck("03-01", 360)]), delta())
  expect desk.words().contains("1 2027-03-01 360 kg 360.0 kg")
  expect desk.words().contains("2 2027-03-31 250 kg 202.2 kg")
  expect desk.words().contains("Hygiene kit 100 360.0 kg") and not desk.screen.contains("carton")
  expect desk.screen.contains("No truck yet: 0.0 kg")

  desk.press(down)
  expect desk.screen.contains("On truck 2") and desk.words().contains("Hygiene kit 7 25.2 kg")
  expect desk.words().contains("Soap carton 30 177.0 kg")

  desk.press("d")
  expect desk.screen.contains("On truck 1") and desk.screen.contains("No truck yet: 202.2 kg")
  desk.press("d")
  expect not desk.screen.contains("On truck") and desk.screen.contains("No truck yet: 562.2 kg")
}

test "the largest truck's row is whole at 80 columns" {
  var catalog = delta()
  catalog.packs[0] = Pack { ..catalog.packs[0], grams: 10_000_000, stock: 1_000_000 }
  trucks = List.filled(50, truck("03-02", 1_000_000))
  screen = desk_after("6", Request { ..households_of_five(1_000_000, 30), trucks }, catalog).words()
  expect screen.contains("1 2027-03-02 1,000,000 kg 1,000,000.0 kg")
  expect screen.contains("No truck yet: 9,950,000,000.0 kg")
}

test "with trucks, the page of mixes counts each mix's delayed items" {
  expect not desk_after("3", hundred_households(), delta()).screen.contains("delayed")

  var desk =
    desk_after("3", hundred_households([truck("03-31", 250), truck("03-01", 360)]), delta())
  expect desk.words().contains("Items short Items delayed")
  expect desk.words().contains("Lightest 107 30 562.2 kg 6.2 kg 0 0")

  desk.press("6\r\r{clear}359\r3")
  expect desk.words().contains("Lightest 107 30 562.2 kg 6.2 kg 0 1")
  expect desk.words().contains("Cartons only 0 30 177.0 kg 0.0 kg 2 0")
}

test "the sample's mixes have room for the column of delayed items" {
  request = Request {
    ..households_of_five(180, 90),
    trucks: [truck("03-01", 2000), truck("03-04", 2500)],
  }

  screen = desk_after("3", request).words()
  expect screen.contains("Lightest 315 87 4,245.2 kg 48.4 kg 0 3")
  expect screen.contains("Least surplus 308 97")
}

test "at any size of order, the delayed items cut no mix's name or figures" {
  var catalog = delta()
  for edit pack in catalog.packs { pack.stock = 1_000_000 }
  request = Request { ..households_of_five(1 << each(0..=20), 90), trucks: [truck("03-01", 900)] }
  desk = desk_after("3{down}", request, catalog)
  screen = desk.words()
  expect desk.app.plan.request.mix == :least_surplus
  expect screen.count("Items delayed") == 1 and not screen.contains("…")
  for at, row in tables.comparison(desk.app.plan).rows {
    count = desk.app.plan.shipments.value[at].items_delayed()
    if screen.cut_text("Items delayed:").1 is some(below) {
      expect screen.contains(row.join(" ")) and below.contains("{row[0]} {count}")
    } else {
      expect screen.contains("{row.join(" ")} {count} ")
    }
  }
}

// The Stock page, for 100 households and 60 days.
fn stock_page_with(supplies: List<Supply>, keys: Str = "") -> Desk {
  desk_after("2{keys}", households_of_five(100, 60, supplies), delta())
}

fn received(supply: Supply) -> Supply { Supply { ..supply, received: true } }

test "editing a received delivery doesn't make it count toward a handout that it missed" {
  var desk = stock_page_with([received(delivery(1500, "Soap", "03-20"))], "\r")
  expect desk.screen.contains("Received on 2027-03-20. A date puts it on its way again.")
  desk.press("\r\r\r")
  expect desk.app.entry is none and desk.app.earlier.is_empty()

  desk.press("\r\r{clear}1400\r\r")
  expect desk.words().contains("Soap on hand 1,400")
  expect desk.words().contains("Soap 2,000 1,000 0 1,000 400 0")
}

test "typing a date puts a received delivery on its way again" {
  day = each("03-20", "02-25")
  desk = stock_page_with([received(delivery(600, "Soap", "03-20"))], "\r\r\r2027-{day}\r")
  expect desk.app.plan.request.supplies == [delivery(600, "Soap", day)]
}

test "r receives only the selected delivery, which keeps its place and can be edited or deleted" {
  rows: List<Supply> = [
    Supply { item: "Soap", units: 200 },
    delivery(300, "Soap", "02-20"),
    delivery(400, "Soap", "02-27"),
  ]
  for row in 0..3 {
    expect stock_page_with(rows, down.repeat(row)).screen.contains("r received") == (row > 0)
  }

  var desk = stock_page_with(rows, "{down}r")
  expect desk.app.plan.request.supplies == [rows[0], received(rows[1]), rows[2]]
  expect desk.app.supply_row == 1 and desk.app.entry is none
  expect desk.words().contains("Soap on hand 300") and not desk.screen.contains("r received")
  expect desk.words().contains("Soap 2,000 500 400 1,100 0 0")

  desk.press("\r\r{clear}280\r\r")
  expect desk.words().contains("Soap on hand 280")
  expect desk.words().contains("Soap 2,000 480 400 1,120 0 0")
  desk.press("d")
  expect desk.app.plan.request.supplies == [rows[0], rows[2]]
}

test "what a received delivery has beyond the need is spare" {
  screen = stock_page_with([delivery(130, "Buckets", "03-01")], "r").words()
  expect screen.contains("Buckets on hand 130") and screen.contains("Buckets 100 100 0 0 0 30")
}

test "a delivery that came too late is still too late once it's received" {
  late: List<Supply> = [delivery(130, "Buckets", each("03-02", "12-31"))]
  desk = stock_page_with(late, "r")
  expect desk.words().contains("Buckets on hand 130")
  expect desk.words().contains("Buckets 100 0 0 100 130 0")
  expect requisition.text(desk.app.plan) == requisition.text(stock_page_with(late).app.plan)
}

test "a delivery that's received between handouts leaves the truck its load" {
  supplies: List<Supply> = [
    Supply { item: "Buckets", units: 100 },
    Supply { item: "Soap", units: 1000 },
    delivery(520, "Soap", "03-20"),
  ]
  request = Request { ..hundred_households([truck("03-31", 200)]), supplies }
  var desk = desk_after("2{down}{down}r", request, delta())
  expect desk.words().contains("Soap 2,000 1,520 0 480 0 0")
  desk.press("6")
  expect desk.words().contains("Soap carton 20 118.0 kg")
  expect requisition.text(desk.app.plan).contains("DELAYED\n  None.")
}

test "r does nothing unless a delivery that's on its way is selected" {
  soap = delivery(600, "Soap", "02-25")
  var desk = each(
    stock_page_with([soap], each("1", "3", "4", "5", "6", "\t")),
    stock_page_with([]),
    stock_page_with([Supply { item: "Soap", units: 600 }]),
    stock_page_with([received(soap)]),
  )
  (request, screen) = (desk.app.plan.request, desk.screen)
  desk.press("r")
  expect desk.app.plan.request == request and desk.screen == screen
  expect not screen.contains("r received") and not screen.contains("u undo")
}

test "in an entry, r is just a letter" {
  rows: List<Supply> = [delivery(600, "Soap", "02-25")]
  expect stock_page_with(rows, "1ariver road\r10\r6\r").words().contains("river road 10 6 60")
  typing = stock_page_with(rows, "\rr")
  expect typing.screen.contains("Soapr") and typing.app.plan.request.supplies == rows
}

test "the most keys that the Stock page can list all fit at 80 columns" {
  var catalog = delta()
  catalog.items[1].name = "Buckets{" with lids".repeat(90)}"
  long = delivery(5, catalog.items[1].name, "02-25")
  desk = desk_after("2r{down}>", households_of_five(100, 60, [long, long]), catalog)
  expect desk.screen.lines().last()
    == "enter edit  d delete  r received  a add  < back  > more  u undo  w write  q quit"
}

fn Desk.undone_line(self) -> Str? {
  @screen.lines().first_where(line => line.starts_with("Undone:"))
}

test "u on the page of mixes says that it took back a group, until the next key" {
  var desk = desk_after("aSchool\r50\r5\r3{down}u", hundred_households(), delta())
  expect desk.undone_line() == "Undone: added the group School."
  expect desk.screen.lines().last() == "w write  q quit"
  expect desk.app.plan.request == Request { ..hundred_households(), mix: :least_surplus }

  // There's nothing more to undo, and x does nothing.
  desk.press(each("u", "x", "3", "1", "\t", down))
  expect desk.undone_line() is none
}

test "u says that it took back a receipt" {
  desk = stock_page_with([delivery(600, "Soap", "02-25")], "ru")
  expect desk.undone_line() == "Undone: received the stock of Soap."
}

// Picks a change to one of the request's rows, or to its details. Returns the keys that make it,
// and the words that have to describe it, with its verb first. `number` makes each change a real
// one.
fn drawn_change(edit rng: random.Rng, request: Request, number: Int) -> (Text, List<Text>) {
  var page = "1", names = request.groups.map(group => "{group.name}")
  var name = "Camp {number}", fields = "{name}\r{clear}10\r{clear}6"
  match rng.below(4) {
    0 => return ("1s\r\r\r{clear}{number}\r", ["edited", "site and days"])
    1 => {
      (page, names) = ("2", request.supplies.map(supply => "{supply.item}"))
      name = ["Soap", "Buckets"][rng.below(2)]
      fields = "{name}\r{clear}{number}\r{clear}2027-03-09"
    }
    2 => {
      (page, names) = ("6", request.trucks.map(entered => "{entered.arrives}").sorted())
      name = "2027-0{1 + rng.below(9)}-15"
      fields = "{name}\r{clear}{number}"
    }
    else => {}
  }

  row = rng.below(names.size + 1)
  if row == names.size { return ("{page}a{fields}\r", ["added", name]) }
  select = "{page}{up.repeat(names.size)}{down.repeat(row)}"
  match rng.below(3) {
    0 => ("{select}d", ["deleted", names[row]])
    1 if page == "2" and not request.supplies[row].received =>
      ("{select}r", ["received", names[row]])
    else => ("{select}\r{clear}{fields}\r", ["edited", names[row], name])
  }
}

test "every undo says what it took back, on any page" (seed: u64) {
  var rng = random.new(seed)
  request = Request {
    ..hundred_households([truck("03-31", 250), truck("03-01", 360)]),
    groups: riverside().groups,
    supplies: [delivery(600, "Soap", "02-25"), delivery(50, "Buckets", "02-26")],
  }

  var desk = desk_after("", request, delta()), described = List<List<Text>>()
  for number in 1..=6 {
    (keys, words) = drawn_change(edit rng, desk.app.plan.request, number)
    desk.press(keys)
    described.push(words)
  }

  for words in reverse described {
    desk.press("{1 + rng.below(6)}")
    expect desk.undone_line() is none
    desk.press("u")
    expect desk.undone_line() is some(line)
      and line.starts_with("Undone: {words[0]} ")
      and words.all(word => line.contains(word))
    expect desk.screen.contains("q quit")
  }
}

test "a group with no name is known by its households" {
  desk = desk_after("du", hundred_households(), delta())
  expect desk.undone_line() == "Undone: deleted a group of 100 households."
}

test "what was undone never hides a failed save, however long the name or low the screen" {
  (page, rows) = (each(Page.all), each(1..=24))
  var request = hundred_households()
  request.groups[0].name = "School ".repeat(each(1, 400))
  var desk = desk_after("d{page.key}u", request, delta())
  desk.app.save_failure = :changed_outside
  desk.session.resize((80, rows))
  desk.draw()
  with_line = desk.screen
  desk.press("x")
  expect with_line.contains("Not saved") == desk.screen.contains("Not saved")
  if rows == 24 {
    expect ["Undone: deleted the group School", "Not saved", "q quit"].all(
      text => with_line.contains(text)
    )
  }
}

test "undo names a renamed group by both names, the details as one, and a truck by its date" {
  (keys, line) = each(
    ("\r{clear}New\r\r\r", "Undone: edited the group Old into the group New."),
    ("a\r1\r5\r", "Undone: added a group of 1 household."),
    ("s\rA. Okafor\r\r\r", "Undone: edited the site and days."),
    ("6d", "Undone: deleted the truck of 2027-03-01."),
  )
  request = Request { ..request_for(["Old"]), trucks: [truck("03-01", 360)] }
  expect desk_after("{keys}u", request, delta()).undone_line() == line
}

test "the selected group stays selected while the pages are turned" {
  var desk = desk_after(down, request_for(["Old", "Second", "Third"]), delta())
  for key in "234561d".chars { desk.press("{key}") }
  expect desk.app.plan.request == request_for(["Old", "Third"])
}

test "entries that can't be accepted say why, and canceling them leaves nothing to undo" {
  var desk = desk_after("s\r\r{clear}9999-12-31\r\r", hundred_households(), delta())
  expect desk.app.entry is not none
  expect desk.screen.contains("The last day would be after the year 9999.")

  desk.press(escape)
  desk.press("2aTents")
  expect desk.screen.contains("No item matches.")

  desk.press(escape)
  expect desk.app.entry is none and desk.app.plan.request == hundred_households()
  expect desk.app.earlier.is_empty() and not desk.screen.contains("u undo")
}
