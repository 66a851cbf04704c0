// Stock of an item that the planning table lacks.
import server/scenarios { read_file, write_file }
import ../fixtures { delta_json, riverside }
import ../main {
  add_group, on_machine, open_form, open_saved, press, printed, quit, screen, screen_words,
  with_delta, with_sample, write_catalogs,
}
import ../request { Request, Supply }
import ../view { desk_after }
import ../writing

// The first row of stock is of an item that the sample lacks.
fn riverside_with_tents() -> Request {
  var request = riverside()
  request.supplies[0].item = "Tents"
  request
}

test "only stock of an unknown item is marked, and it counts toward nothing" {
  marked = desk_after("2", riverside_with_tents())
  expect marked.words().contains("Tents on hand not in the planning table 140")
  expect marked.screen.count("not in the planning table") == 1

  deleted = desk_after("2d", riverside_with_tents())
  expect not deleted.screen.contains("planning table") and deleted.screen.contains("w write")
  expect marked.app.plan.mixes == deleted.app.plan.mixes
  expect writing.refusal(deleted.app, has_catalog_changed: false) is none
  expect desk_after("2du", riverside_with_tents()).screen.contains("not in the planning table")
}

test "beside stock of an unknown item, entries work, and an unknown item is still refused" {
  expect desk_after("aCamp\r10\r6\r", riverside_with_tents()).words().contains("210 households")
  expect desk_after("2atarp\r50\r\r", riverside_with_tents())
    .words()
    .contains("Tarpaulins 200 50 0 150 0 0")
  refused = desk_after(each("2\r\r\r\r", "2aTents\r5\r\r"), riverside_with_tents())
  expect refused.screen.contains("That item isn't in the planning table")
  expect refused.app.plan.request == riverside_with_tents()
}

test "every unknown item is named, and many of them don't hide the requisition" {
  var request = riverside_with_tents()
  request.supplies[1].item = "Stoves"
  expect desk_after("4", request).words().contains("stock of Tents, Stoves, which aren't")
  for n in 0..500 { request.supplies.push(Supply { item: "Item {n}", units: 1 }) }
  screen = desk_after("4", request).words()
  expect screen.contains("Site Riverside") and screen.contains("stock of Tents, Stoves, Item 0")
  expect screen.contains("q quit")
}

test "stock of an item that was renamed is kept, and can be mended in the form" with scenarios {
  marked = "Soap on hand not in the planning table 400"
  refusal = "Not written: there's stock of Soap,"
  on_machine(() => {
    write_catalogs()
    first = open_form(with_delta)
    press(first, "{add_group("")}2aSoap\r400\r\r", "600")
    expect screen_words(first).contains("Soap 1,000 400 0 600")
    quit(first)
    write_file("delta.json", delta_json.replace(`"Soap"`, `"Bath soap"`))

    second = open_form(with_delta)
    press(second, "2", "To request")
    expect screen_words(second).contains(marked)
    expect screen_words(second).contains("Bath soap 1,000 0 0 1,000")
    press(second, "w", refusal)
    quit(second)
    expect read_file("camp/requisition.txt") is none

    third = open_form(with_delta)
    press(third, "2", "To request")
    expect screen_words(third).contains(marked)
    press(third, "\r\x15Bath soap\r\r\r", "600")
    expect screen_words(third).contains("Bath soap 1,000 400 0 600")
    press(third, "w", "Written to requisition.txt")
    written = read_file("camp/requisition.txt")
    press(third, "u2", "To request")
    expect screen_words(third).contains(marked)
    press(third, "w", refusal)
    expect read_file("camp/requisition.txt") == written
  })
}

test "nothing advises w while there's stock of an unknown item" with scenarios {
  (is_written, keys) = (each(false, true), each("", "dd"))
  on_machine(() => {
    var request = riverside()
    request.supplies[0].item = "Tents"
    if is_written { write_file("camp/requisition.txt", "earlier") }
    form = open_saved(request, with_sample)
    press(form, "{keys}4", "This can't be written yet: there's stock of Tents,")
    expect not screen(form).contains("w write")
    expect screen(form).contains("requisition.txt is out of date") == is_written
    quit(form)
    expect not form.terminal_output().lower_ascii().contains("press w")
    expect printed(form, "can't be replaced yet: there's stock of Tents") == is_written
  })
}
