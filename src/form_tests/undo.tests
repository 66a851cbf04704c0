// Undo, and the line that says what it took back.
import random
import extra/term_ui as ui
import server/scenarios { write_file }
import ../app { App, Page }
import ../catalog { Catalog }
import ../fixtures { delivery, delta, hundred_households, request_for, riverside, truck }
import ../main {
  add_group, changed_outside, on_machine, open_saved, press, screen, wait_for_retries,
}
import ../plan { Plan }
import ../request { Group, Request }
import ../view { Desk, clear, desk_after, down, screen_after, stock_page_with, up }

fn Desk.undone_line(self) -> Str? {
  @screen.lines().first_where(line => line.starts_with("Undone:"))
}

// Picks a change to one of the request's rows, or to its details. Returns the keys that make it,
// and the words that have to describe it, with its verb first. `number` makes each change a real
// one.
fn drawn_change(edit rng: random.Rng, request: Request, number: Int) -> (Text, List<Text>) {
  var page = "1", names = request.groups.map(group => "{group.name}")
  var name = "Camp {number}", fields = "{name}\r{clear}10\r{clear}6"
  match rng.below(4) {
    0 => return ("1s\r\r\r{clear}{number}\r", ["edited", "site and days"])
    1 => {
      (page, names) = ("2", request.supplies.map(supply => "{supply.item}"))
      name = ["Soap", "Buckets"][rng.below(2)]
      fields = "{name}\r{clear}{number}\r{clear}2027-03-09"
    }
    2 => {
      (page, names) = ("6", request.trucks.map(entered => "{entered.arrives}").sorted())
      name = "2027-0{1 + rng.below(9)}-15"
      fields = "{name}\r{clear}{number}"
    }
    else => {}
  }

  row = rng.below(names.size + 1)
  if row == names.size { return ("{page}a{fields}\r", ["added", name]) }
  select = "{page}{up.repeat(names.size)}{down.repeat(row)}"
  match rng.below(3) {
    0 => ("{select}d", ["deleted", names[row]])
    1 if page == "2" and not request.supplies[row].received =>
      ("{select}r", ["received", names[row]])
    else => ("{select}\r{clear}{fields}\r", ["edited", names[row], name])
  }
}

test "rows are deleted, and come back by undo" {
  expect screen_after("{down}ddd").contains("Press a to add")
  expect screen_after("{down}ddu").contains("120 households")
  expect desk_after("dduuu").app.plan.request == riverside()
}

test "the choice of mix outlasts a change and its undo" {
  expect desk_after("d3{down}{down}1u3").app.plan.request.mix == :kits_first
}

test "any keys, on a screen of any size, can all be undone" (
  choices: List<u8>,
  columns: u8,
  rows: u8,
) {
  set_time_limit(120s)
  original = Request { ..riverside(), groups: [Group { name: "", households: 2, people_each: 3 }] }
  app = App { plan: Plan(Catalog.sample(), original) }
  var desk = Desk { app, session: ui.Session.new((Int(columns), Int(rows))) }
  desk.draw()
  for choice in choices {
    events = desk.session.active_events()
    if choice % 4 == 0 {
      desk.session.send_keys("2\r")
    } else {
      desk.session.send_event(events[choice / 4 % events.size])
    }

    desk.draw()
  }

  for _ in choices { desk.app.undo() }
  desk.app.plan.choose(original.mix)
  expect desk.app.plan.request == original
}

test "u on the page of mixes says that it took back a group, until the next key" {
  var desk = desk_after("aSchool\r50\r5\r3{down}u", hundred_households(), delta())
  expect desk.undone_line() == "Undone: added the group School."
  expect desk.screen.lines().last() == "w write  q quit"
  expect desk.app.plan.request == Request { ..hundred_households(), mix: :least_surplus }

  // There's nothing more to undo, and x does nothing.
  desk.press(each("u", "x", "3", "1", "\t", down))
  expect desk.undone_line() is none
}

test "u says that it took back a receipt" {
  desk = stock_page_with([delivery(600, "Soap", "02-25")], "ru")
  expect desk.undone_line() == "Undone: received the stock of Soap."
}

test "a group with no name is known by its households" {
  desk = desk_after("du", hundred_households(), delta())
  expect desk.undone_line() == "Undone: deleted a group of 100 households."
}

test "undo names a renamed group by both names, the details as one, and a truck by its date" {
  (keys, line) = each(
    ("\r{clear}New\r\r\r", "Undone: edited the group Old into the group New."),
    ("a\r1\r5\r", "Undone: added a group of 1 household."),
    ("s\rA. Okafor\r\r\r", "Undone: edited the site and days."),
    ("6d", "Undone: deleted the truck of 2027-03-01."),
  )
  request = Request { ..request_for(["Old"]), trucks: [truck("03-01", 360)] }
  expect desk_after("{keys}u", request, delta()).undone_line() == line
}

test "every undo says what it took back, on any page" (seed: u64) {
  var rng = random.new(seed)
  request = Request {
    ..hundred_households([truck("03-31", 250), truck("03-01", 360)]),
    groups: riverside().groups,
    supplies: [delivery(600, "Soap", "02-25"), delivery(50, "Buckets", "02-26")],
  }

  var desk = desk_after("", request, delta()), described = List<List<Text>>()
  for number in 1..=6 {
    (keys, words) = drawn_change(edit rng, desk.app.plan.request, number)
    desk.press(keys)
    described.push(words)
  }

  for words in reverse described {
    desk.press("{1 + rng.below(6)}")
    expect desk.undone_line() is none
    desk.press("u")
    expect desk.undone_line() is some(line)
      and line.starts_with("Undone: {words[0]} ")
      and words.all(word => line.contains(word))
    expect desk.screen.contains("q quit")
  }
}

test "what was undone never hides a failed save, however long the name or low the screen" {
  (page, rows) = (each(Page.all), each(1..=24))
  var request = hundred_households()
  request.groups[0].name = "School ".repeat(each(1, 400))
  var desk = desk_after("d{page.key}u", request, delta())
  desk.app.save_failure = :changed_outside
  desk.session.resize((80, rows))
  desk.draw()
  with_line = desk.screen
  desk.press("x")
  expect with_line.contains("Not saved") == desk.screen.contains("Not saved")
  if rows == 24 {
    expect ["Undone: deleted the group School", "Not saved", "q quit"].all(
      text => with_line.contains(text)
    )
  }
}

test "the line that says what was undone outlasts the retries of a save" with scenarios {
  on_machine(() => {
    form = open_saved(request_for(["Old"]))
    write_file("camp/request.json", request_for(["Theirs"]).to_json())
    press(form, "{add_group("School")}u", "Undone: added the group School.")
    wait_for_retries(3)
    expect screen(form).contains("Undone:") and screen(form).contains(changed_outside)
  })
}
