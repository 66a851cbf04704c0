// Typing, accepting and canceling an entry.
import server/scenarios { read_file }
import ../catalog { Catalog, Item }
import ../fixtures { delta, group_of_hundred, hundred_households, riverside }
import ../main { add_group, on_machine, open_form, open_saved, press, saved_request, with_sample }
import ../view { clear, desk_after, escape, screen_after }

test "a refused entry stays open at its faulty field" {
  expect screen_after("a\rten\r6\r").contains("Households must be a whole number")
  expect screen_after("a\rten\r6\r{clear}10\r\r").contains("210 households")
  expect screen_after("a\r100000000\r6\r").contains("at most 100,000,000 people")
  expect desk_after("a\r100000000\r6\r").app.plan.request == riverside()
}

test "the items that match are listed with their units as the name is typed" {
  expect screen_after("2ab").contains("Blankets (pieces), Buckets (pieces)")
}

test "a long list of items doesn't hide why an entry was refused" {
  var catalog = Catalog.sample()
  for n in 0..200 {
    catalog.items.push(Item { ..catalog.items[0], name: "Item {n}" })
  }

  desk = desk_after("2a\r5\r\r", riverside(), catalog)
  expect desk.screen.contains("Type enough of the name")
}

test "entries that can't be accepted say why, and canceling them leaves nothing to undo" {
  var desk = desk_after("s\r\r{clear}9999-12-31\r\r", hundred_households(), delta())
  expect desk.app.entry is not none
  expect desk.screen.contains("The last day would be after the year 9999.")

  desk.press(escape)
  desk.press("2aTents")
  expect desk.screen.contains("No item matches.")

  desk.press(escape)
  expect desk.app.entry is none and desk.app.plan.request == hundred_households()
  expect desk.app.earlier.is_empty() and not desk.screen.contains("u undo")
}

test "Esc leaves the request as it was" {
  app = desk_after("\rxyz\r9{escape}").app
  expect app.entry is none and app.plan.request == riverside()
}

test "Esc on its own cancels an entry" with scenarios {
  on_machine(() => {
    form = open_form()
    press(form, "aSchool", "Esc cancel")
    press(form, "\x1b", "a add")
    expect saved_request().groups.is_empty()
  })
}

test "Alt-D in an entry doesn't delete the row that's being edited" with scenarios {
  on_machine(() => {
    form = open_form()
    press(form, add_group("School"), "100 households")
    form.type_text("\r\x1bd\x03")
    _ = form.wait_for_exit(5s)
    expect saved_request().groups == [group_of_hundred("School")]
  })
}

test "no key that's pressed with Alt closes an entry, or acts as a command" with scenarios {
  key = each("abcdefghijklmnopqrstuvwxyz123456\x7f".char_list())
  on_machine(() => {
    form = open_saved(riverside(), with_sample)
    press(form, add_group("School"), "300 households")
    before = saved_request()
    press(form, "\r\r\x1b{key}\x1b[Bmark", "5mark")
    expect saved_request() == before and read_file("camp/requisition.txt") is none
  })
}
