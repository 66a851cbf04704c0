// Stock, and receiving a delivery.
import server/scenarios { read_file }
import ../fixtures { delivery, delta, households_of_five, hundred_households, single_spaced, truck }
import ../main {
  on_machine, open_form, open_saved, press, quit, saved_request, screen_words, with_delta,
}
import ../request { Request, Supply }
import ../requisition
import ../view { clear, desk_after, down, screen_after, stock_page_with }

fn received(supply: Supply) -> Supply { Supply { ..supply, received: true } }

fn soap_on_its_way() -> Request {
  households_of_five(100, 60, [delivery(600, "Soap", "02-25")])
}

test "stock reduces the request only if it's in time" {
  expect screen_after("2atarp\r50\r\r").contains("Tarpaulins 200 50 0 150 0 0")
  expect screen_after("2atarp\r50\r2027-02-01\r").contains("Tarpaulins 200 0 50 150 0 0")
  expect screen_after("2atarp\r50\r2027-02-02\r").contains("Tarpaulins 200 0 0 200 50 0")
  expect screen_after("2d").contains("Blankets 1,040 0 0 1,040 300 0")
}

test "r receives only the selected delivery, which keeps its place and can be edited or deleted" {
  rows: List<Supply> = [
    Supply { item: "Soap", units: 200 },
    delivery(300, "Soap", "02-20"),
    delivery(400, "Soap", "02-27"),
  ]
  for row in 0..3 {
    expect stock_page_with(rows, down.repeat(row)).screen.contains("r received") == (row > 0)
  }

  var desk = stock_page_with(rows, "{down}r")
  expect desk.app.plan.request.supplies == [rows[0], received(rows[1]), rows[2]]
  expect desk.app.supply_row == 1 and desk.app.entry is none
  expect desk.words().contains("Soap on hand 300") and not desk.screen.contains("r received")
  expect desk.words().contains("Soap 2,000 500 400 1,100 0 0")

  desk.press("\r\r{clear}280\r\r")
  expect desk.words().contains("Soap on hand 280")
  expect desk.words().contains("Soap 2,000 480 400 1,120 0 0")
  desk.press("d")
  expect desk.app.plan.request.supplies == [rows[0], rows[2]]
}

test "r does nothing unless a delivery that's on its way is selected" {
  soap = delivery(600, "Soap", "02-25")
  var desk = each(
    stock_page_with([soap], each("1", "3", "4", "5", "6", "\t")),
    stock_page_with([]),
    stock_page_with([Supply { item: "Soap", units: 600 }]),
    stock_page_with([received(soap)]),
  )
  (request, screen) = (desk.app.plan.request, desk.screen)
  desk.press("r")
  expect desk.app.plan.request == request and desk.screen == screen
  expect not screen.contains("r received") and not screen.contains("u undo")
}

test "in an entry, r is just a letter" {
  rows: List<Supply> = [delivery(600, "Soap", "02-25")]
  expect stock_page_with(rows, "1ariver road\r10\r6\r").words().contains("river road 10 6 60")
  typing = stock_page_with(rows, "\rr")
  expect typing.screen.contains("Soapr") and typing.app.plan.request.supplies == rows
}

test "what a received delivery has beyond the need is spare" {
  screen = stock_page_with([delivery(130, "Buckets", "03-01")], "r").words()
  expect screen.contains("Buckets on hand 130") and screen.contains("Buckets 100 100 0 0 0 30")
}

test "a delivery that came too late is still too late once it's received" {
  late: List<Supply> = [delivery(130, "Buckets", each("03-02", "12-31"))]
  desk = stock_page_with(late, "r")
  expect desk.words().contains("Buckets on hand 130")
  expect desk.words().contains("Buckets 100 0 0 100 130 0")
  expect requisition.text(desk.app.plan) == requisition.text(stock_page_with(late).app.plan)
}

test "a delivery that's received between handouts leaves the truck its load" {
  supplies: List<Supply> = [
    Supply { item: "Buckets", units: 100 },
    Supply { item: "Soap", units: 1000 },
    delivery(520, "Soap", "03-20"),
  ]
  request = Request { ..hundred_households([truck("03-31", 200)]), supplies }
  var desk = desk_after("2{down}{down}r", request, delta())
  expect desk.words().contains("Soap 2,000 1,520 0 480 0 0")
  desk.press("6")
  expect desk.words().contains("Soap carton 20 118.0 kg")
  expect requisition.text(desk.app.plan).contains("DELAYED\n  None.")
}

test "editing a received delivery doesn't make it count toward a handout that it missed" {
  var desk = stock_page_with([received(delivery(1500, "Soap", "03-20"))], "\r")
  expect desk.screen.contains("Received on 2027-03-20. A date puts it on its way again.")
  desk.press("\r\r\r")
  expect desk.app.entry is none and desk.app.earlier.is_empty()

  desk.press("\r\r{clear}1400\r\r")
  expect desk.words().contains("Soap on hand 1,400")
  expect desk.words().contains("Soap 2,000 1,000 0 1,000 400 0")
}

test "typing a date puts a received delivery on its way again" {
  day = each("03-20", "02-25")
  desk = stock_page_with([received(delivery(600, "Soap", "03-20"))], "\r\r\r2027-{day}\r")
  expect desk.app.plan.request.supplies == [delivery(600, "Soap", day)]
}

test "the most keys that the Stock page can list all fit at 80 columns" {
  var catalog = delta()
  catalog.items[1].name = "Buckets{" with lids".repeat(90)}"
  long = delivery(5, catalog.items[1].name, "02-25")
  desk = desk_after("2r{down}>", households_of_five(100, 60, [long, long]), catalog)
  expect desk.screen.lines().last()
    == "enter edit  d delete  r received  a add  < back  > more  u undo  w write  q quit"
}

test "a received delivery is saved at once, and is on hand in the next requisition" with scenarios {
  on_machine(() => {
    form = open_saved(soap_on_its_way())
    press(form, "2", "To request")
    expect screen_words(form).contains("Soap 2,000 0 600 1,400")
    press(form, "w", "Written to requisition.txt")
    press(form, "2r", "u undo")
    expect screen_words(form).contains("Soap on hand 600")
    expect screen_words(form).contains("Soap 2,000 600 0 1,400")
    expect saved_request().supplies[0].received
    press(form, "4", "is out of date")
    press(form, "w", "Written to requisition.txt")
    expect read_file("camp/requisition.txt") is some(text)
      and single_spaced(text).contains("Soap bars 2,000 600 0 1,400 0")
      and text.contains("101 kits and 8 cartons\n  Weight   410.8 kg")

    quit(form)
    reopened = open_form(with_delta)
    press(reopened, "2", "To request")
    expect screen_words(reopened).contains("Soap on hand 600")
  })
}

test "one u takes back a receipt, even if r was pressed twice" with scenarios {
  on_machine(() => {
    form = open_saved(soap_on_its_way())
    press(form, "2", "To request")
    expect screen_words(form).contains("Soap 2,000 0 600 1,400")
    press(form, "w", "Written to requisition.txt")
    before = read_file("camp/request.json")
    press(form, "2rr", "u undo")
    expect screen_words(form).contains("Soap on hand 600")
    press(form, "u", "Undone:")
    expect screen_words(form).contains("Soap 2027-02-25 600")
    expect screen_words(form).contains("Soap 2,000 0 600 1,400")
    press(form, "4", "Written to requisition.txt")
    expect read_file("camp/request.json") == before
  })
}
