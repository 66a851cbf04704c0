// Entering trucks, and what the pages and the requisition then show.
import server/scenarios { read_file, write_file }
import ../catalog { Pack }
import ../fixtures { delta, delta_json, households_of_five, hundred_households, request_for, truck }
import ../main {
  on_machine, open_form, open_saved, press, quit, requisition_words, screen_words, with_delta,
}
import ../request { Request, Truck }
import ../tables/mix_tables
import ../view { clear, desk_after, down }

test "trucks are numbered by date, and the keys act on the one that's selected" {
  var desk = desk_after("6a2027-03-31\r250\ra2027-03-01\r360\r", hundred_households(), delta())
  expect desk.words().contains("1 2027-03-01 360 kg")
    and desk.words().contains("2 2027-03-31 250 kg")

  // The selection follows a truck that moves down the list.
  desk.press("\r{clear}2027-04-01\r\r")
  expect desk.words().contains("1 2027-03-31 250 kg")
    and desk.words().contains("2 2027-04-01 360 kg")
  desk.press("d")
  expect desk.app.plan.request.trucks == [truck("03-31", 250)]
  desk.press("d")
  expect desk.screen.contains("Press a to add a truck.")
  desk.press("uuu")
  expect desk.app.plan.request.trucks == [truck("03-31", 250), truck("03-01", 360)]
}

test "trucks of one day are in the order entered, even if an edit brought them together" {
  trucks: List<Truck> = [truck("03-05", 20), truck("03-01", 30), truck("03-01", 10)]
  screen =
    desk_after("6{down}{down}\r{clear}2027-03-01\r\r", hundred_households(trucks), delta()).words()
  for at, entered in trucks {
    expect screen.contains("{at + 1} 2027-03-01 {entered.kilograms} kg")
  }
}

test "with no trucks, their page shows the chosen mix's weight that's due on each day" {
  var desk = desk_after("6", hundred_households(), delta())
  expect desk.words().contains("2027-03-01 360.0 kg") and desk.screen.count("2027-") == 2
  expect desk.words().contains("2027-03-31 202.2 kg")

  desk.press("3{down.repeat(3)}6")
  expect desk.words().contains("2027-03-01 177.0 kg") and desk.screen.count("2027-") == 1
}

test "the page of trucks shows each load, the selected truck's packs and what has no truck" {
  var desk =
    desk_after("6", hundred_households([truck("03-31", 250), truck("03-01", 360)]), delta())
  expect desk.words().contains("1 2027-03-01 360 kg 360.0 kg")
  expect desk.words().contains("2 2027-03-31 250 kg 202.2 kg")
  expect desk.words().contains("Hygiene kit 100 360.0 kg") and not desk.screen.contains("carton")
  expect desk.screen.contains("No truck yet: 0.0 kg")

  desk.press(down)
  expect desk.screen.contains("On truck 2") and desk.words().contains("Hygiene kit 7 25.2 kg")
  expect desk.words().contains("Soap carton 30 177.0 kg")

  desk.press("d")
  expect desk.screen.contains("On truck 1") and desk.screen.contains("No truck yet: 202.2 kg")
  desk.press("d")
  expect not desk.screen.contains("On truck") and desk.screen.contains("No truck yet: 562.2 kg")
}

test "the largest truck's row is whole at 80 columns" {
  var catalog = delta()
  catalog.packs[0] = Pack { ..catalog.packs[0], grams: 10_000_000, stock: 1_000_000 }
  trucks = List.filled(50, truck("03-02", 1_000_000))
  screen = desk_after("6", Request { ..households_of_five(1_000_000, 30), trucks }, catalog).words()
  expect screen.contains("1 2027-03-02 1,000,000 kg 1,000,000.0 kg")
  expect screen.contains("No truck yet: 9,950,000,000.0 kg")
}

test "with trucks, the page of mixes counts each mix's delayed items" {
  expect not desk_after("3", hundred_households(), delta()).screen.contains("delayed")

  var desk =
    desk_after("3", hundred_households([truck("03-31", 250), truck("03-01", 360)]), delta())
  expect desk.words().contains("Items short Items delayed")
  expect desk.words().contains("Lightest 107 30 562.2 kg 6.2 kg 0 0")

  desk.press("6\r\r{clear}359\r3")
  expect desk.words().contains("Lightest 107 30 562.2 kg 6.2 kg 0 1")
  expect desk.words().contains("Cartons only 0 30 177.0 kg 0.0 kg 2 0")
}

test "the sample's mixes have room for the column of delayed items" {
  request = Request {
    ..households_of_five(180, 90),
    trucks: [truck("03-01", 2000), truck("03-04", 2500)],
  }

  screen = desk_after("3", request).words()
  expect screen.contains("Lightest 315 87 4,245.2 kg 48.4 kg 0 3")
  expect screen.contains("Least surplus 308 97")
}

test "at any size of order, the delayed items cut no mix's name or figures" {
  var catalog = delta()
  for edit pack in catalog.packs { pack.stock = 1_000_000 }
  request = Request { ..households_of_five(1 << each(0..=20), 90), trucks: [truck("03-01", 900)] }
  desk = desk_after("3{down}", request, catalog)
  screen = desk.words()
  expect desk.app.plan.request.mix == :least_surplus
  expect screen.count("Items delayed") == 1 and not screen.contains("…")
  for at, row in mix_tables.comparison(desk.app.plan).rows {
    count = desk.app.plan.shipments.value[at].items_delayed()
    if screen.cut_text("Items delayed:").1 is some(below) {
      expect screen.contains(row.join(" ")) and below.contains("{row[0]} {count}")
    } else {
      expect screen.contains("{row.join(" ")} {count} ")
    }
  }
}

test "trucks make the requisition out of date, and are undone and saved like stock" with scenarios {
  on_machine(() => {
    form = open_saved(hundred_households())
    press(form, "w", "Written to requisition.txt")
    press(form, "6a2027-03-31\r250\ra2027-03-01\r360\r4", "is out of date")
    press(form, "6dd4", "Written to requisition.txt")
    press(form, "uu", "is out of date")
    quit(form)

    reopened = open_form(with_delta)
    press(reopened, "6", "Weight due")
    expect screen_words(reopened).contains("1 2027-03-01 360 kg 360.0 kg")
    expect screen_words(reopened).contains("2 2027-03-31 250 kg 202.2 kg")
  })
}

test "delays and packs with no truck don't stop w" with scenarios {
  on_machine(() => {
    form = open_saved(hundred_households())
    press(form, "6a2027-02-27\r400\rw", "Written to requisition.txt")
    expect read_file("camp/requisition.txt") is some(text)
      and text.contains("668  2027-03-31  no truck")
  })
}

test "with no packs in the catalog, a truck goes empty and every need is short" with scenarios {
  on_machine(() => {
    write_file("delta.json", delta_json.cut_text(`"packs"`).0 + `"packs": [] }`)
    write_file("camp/request.json", request_for(["Old"]).to_json())
    form = open_form(with_delta)
    press(form, "5", "The catalog has none.")
    press(form, "6a2027-03-01\r360\rw", "Written to requisition.txt.")
    words = requisition_words()
    expect words.contains("Lightest: 0 kits and 0 cartons")
    expect words.contains("1 truck, 0 items delayed")
      and words.contains("1 2027-03-01 360 kg 0.0 kg")
    short = words.cut_text("STILL SHORT").1 else panic("no such section")
    expect short.contains("Soap bars 2,000 2027-03-01")
      and short.contains("Buckets pieces 100 2027-03-01")
  })
}
