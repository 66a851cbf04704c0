// Reading the pages, and moving between them and their tables.
import ../app { Page }
import ../fixtures { delta, request_for }
import ../view { clear, desk_after, down, screen_after, up }

test "the first page shows the households and every need" {
  screen = screen_after("")
  expect screen.contains("200 households, 1,040 people") and screen.contains("East bank 80 7 560")
  expect screen.contains("Soap bars: 2 per person, every 30 days 3,120")
  expect screen.contains("Buckets pieces: 1 per household, once 200")
}

test "the needs follow the households and the days" {
  expect screen_after("aquad\r10\r6\r").contains("every 30 days 3,300")
  expect screen_after("{down}\r\r{clear}10\r\r").contains("130 households, 550 people")
  expect screen_after("s{down}{down}{up}{down}{down}{clear}30\r").contains("every 30 days 2,080")
}

test "the whole requisition can be read before it's written" {
  expect screen_after("4").contains("Site Riverside") and screen_after("4").contains("Press w")
  expect screen_after("4\x1b[F").contains("Bucket carton 1 x 20 20")
}

test "the warehouse's page shows what the selected pack holds" {
  screen = screen_after("5{down}")
  expect screen.contains("Hygiene kit 300 4.1 kg") and screen.contains("Soap bars 12")
}

test "every page is named at 80 columns, beside the hint" {
  expect screen_after("").contains("4 Requisition 5 Warehouse 6 Trucks tab next table")
  expect desk_after("5\x1b[C").app.page == :trucks
}

test "digits and arrows turn the pages, except while an entry is open" {
  expect desk_after("2").app.page == :stock and desk_after("\x1b[C").app.page == :stock
  expect desk_after("2\x1b[D\x1b[D").app.page == :households
  typing = desk_after("a2q")
  expect typing.app.page == :households and not typing.session.has_quit()
}

test "the selected group stays selected while the pages are turned" {
  var desk = desk_after(down, request_for(["Old", "Second", "Third"]), delta())
  for key in "234561d".chars { desk.press("{key}") }
  expect desk.app.plan.request == request_for(["Old", "Third"])
}

test "a adds the households, as the screen says, after Tab too" {
  expect screen_after("dd\t").contains("Press a to add the households")
  expect screen_after("dd\taCamp\r10\r6\r").contains("10 households, 60 people")
}

test "a key that needs no selected row does the same whichever table has the focus" {
  page = each(Page.all)
  key = each("asuwq123456".char_list())
  tabs = "\t".repeat(each(1..=2))
  (plain, tabbed) = (desk_after("d{page.key}{key}"), desk_after("d{page.key}{tabs}{key}"))
  expect tabbed.app.page == plain.app.page and tabbed.app.entry == plain.app.entry
  expect tabbed.app.plan.request == plain.app.plan.request
  expect tabbed.app.writing == plain.app.writing
  expect tabbed.session.has_quit() == plain.session.has_quit()
}
