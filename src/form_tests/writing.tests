// When `w` is offered and works, and what the form says about the folder's requisition.
import server/scenarios { main_host, read_file, write_file }
import ../fixtures { delivery, delta, delta_json, request_for }
import ../main {
  add_group, catalog_changed, changed_outside, on_machine, open_form, open_saved,
  pages_that_offer_w, press, printed, quit, requisition_words, saved_request, screen, with_delta,
}
import ../plan { Plan }
import ../request { Request, Supply }
import ../requisition
import ../view { desk_after }

// The first three are the officer's doing, and the rest are done to requisition.txt from outside.
type Paperwork = write | delete | undo | replace | put_right | remove

fn right_requisition() -> Text { requisition.text(Plan(delta(), saved_request())) }

test "with no households, the requisition's page asks for them and doesn't advise w" {
  var desk = desk_after("dd4")
  desk.app.written = each(:nothing, :known("earlier"), :unknown)
  desk.draw()
  expect desk.screen.contains("This can't be written yet: add the households first.")
  expect not desk.screen.contains("Press w") and not desk.screen.contains("w write")
  expect desk.screen.contains("out of date") == (desk.app.written is not :nothing)

  desk.press("u")
  expect desk.screen.contains("Press w") and desk.screen.contains("w write")
}

test "with no households, nothing lists or advises w" with scenarios {
  on_machine(() => {
    form = open_saved(request_for(["Old"]))
    press(form, "w", "Written to requisition.txt.")
    written = read_file("camp/requisition.txt")
    press(form, "1d", "Press a to add")
    expect pages_that_offer_w(form) == 0
    quit(form)
    expect printed(
      form,
      "requisition.txt is out of date. It can't be replaced yet: add the households first.",
    )
    expect read_file("camp/requisition.txt") == written

    reopened = open_form(with_delta)
    press(reopened, add_group("School"), "100 households")
    expect pages_that_offer_w(reopened) == 6
  })
}

test "w is offered on every page and on quitting, or on none, as it works or not" with scenarios {
  (names, item) = (each(List<Str>(), ["Old"]), each("Soap", "Tents"))
  keys = each("", "1d", "1du", "2d", "2du", add_group("School"))
  on_machine(() => {
    request = Request { ..request_for(names), supplies: [delivery(5, item, "03-01")] }
    write_file("camp/requisition.txt", "earlier")
    form = open_saved(request)
    form.type_text(keys)
    offers = pages_that_offer_w(form)
    quit(form)

    reopened = open_form(with_delta)
    reopened.type_text("w")
    quit(reopened)
    works = read_file("camp/requisition.txt") != "earlier"
    expect offers == if works { 6 } else { 0 }
    expect printed(form, "Open the form and press w") == works
    expect printed(form, "It can't be replaced yet") == not works
  })
}

test "w gives the first of its reasons: the catalog, request.json, the stock, the households"
    with scenarios {
  on_machine(() => {
    request = Request { ..request_for([]), supplies: [Supply { item: "Tents", units: 5 }] }
    form = open_saved(request)
    write_file("delta.json", "{delta_json}\n\n")
    write_file("camp/request.json", "x")
    press(form, "w", catalog_changed)
    expect screen(form).contains(changed_outside)

    write_file("delta.json", delta_json)
    press(form, "w", "Not written: request.json was changed outside this form.")
    expect screen(form).contains(changed_outside)

    scenarios.remove_file("camp/request.json")
    press(form, "w", "Not written: there's stock of Tents,")
    expect not screen(form).contains("Not saved")

    press(form, "2dw", "Not written: add the households first.")
    expect read_file("camp/requisition.txt") is none
    press(form, "{add_group("Old")}w", "Written to requisition.txt.")
    expect requisition_words().contains("Weight 562.2 kg")
  })
}

test "w writes the requisition, and a later change shows that it's out of date" with scenarios {
  on_machine(() => {
    form = open_form()
    press(form, "w", "Not written: add the households first")
    expect read_file("camp/requisition.txt") is none
    press(form, "{add_group("School")}w", "Written to requisition.txt")
    expect read_file("camp/requisition.txt") is some(text)
      and text.contains("100 households, 500 people")

    form.type_text("{add_group("School")}q")
    expect form.wait_for_exit(5s) == 0 and printed(form, "is out of date")
    reopened = open_form()
    press(reopened, "4", "is out of date")
    press(reopened, "w", "Written to requisition.txt")
  })
}

test "a write that fails says so, and keeps the earlier requisition" with scenarios {
  on_machine(() => {
    write_file("camp/requisition.txt", "earlier")
    form = open_form()
    press(form, add_group("School"), "100 households")
    main_host().edit_disk(disk => disk.free_bytes = 0)
    press(form, "w", "Not written")
    expect read_file("camp/requisition.txt") == "earlier"
  })
}

test "a write that fails after it replaced the file isn't forgotten" with scenarios {
  on_machine(() => {
    form = open_form()
    press(form, "{add_group("School")}w", "Written to requisition.txt")
    press(form, add_group("School"), "200 households")

    // The second sync is the folder's, once the new file is in place.
    simulate(replay: "error(Disk.sync_yielding, 2, failed(other))", () => {
      press(form, "w", "Not written")
      press(form, "u", "100 households")
      expect read_file("camp/requisition.txt") is some(text) and text.contains("200 households")
      expect not screen(form).contains("Written to")
      expect screen(form).contains("requisition.txt may be out of date")
      press(form, "q", "requisition.txt is out of date. Open the form")
    })
  })
}

test "page 4 and quitting notice a requisition that was removed or replaced" with scenarios {
  on_machine(() => {
    form = open_saved(request_for(["Old"]))
    press(form, "w", "Written to requisition.txt.")
    scenarios.remove_file("camp/requisition.txt")
    press(form, "14", "Press w to write this to requisition.txt.")
    press(form, "w", "Written to requisition.txt.")
    write_file("camp/requisition.txt", "x")
    press(form, "14", "requisition.txt is out of date.")
    quit(form)
    expect printed(form, "requisition: requisition.txt is out of date.")
  })
}

test "a refused w doesn't hide that the requisition is out of date" with scenarios {
  on_machine(() => {
    form = open_saved(request_for(["Old"]))
    press(form, "w1dw", "Not written: add the households first.")
    expect screen(form).contains("requisition.txt is out of date.")
    quit(form)
    expect printed(form, "requisition: not written: add the households first")
    expect printed(form, "requisition: requisition.txt is out of date.")
  })
}

test "a requisition that can no longer be read may be out of date" with scenarios {
  on_machine(() => {
    form = open_saved(request_for(["Old"]))
    press(form, "w", "Written to requisition.txt.")
    main_host().edit_disk(disk => disk.denied = ["camp/requisition.txt"])
    press(form, "14", "requisition.txt may be out of date.")
    quit(form)
    expect printed(form, "requisition: requisition.txt may be out of date.")
  })
}

test "whatever came before, page 4 and quitting say what the folder's requisition is" (
  steps: [Paperwork; 5],
) with scenarios {
  set_time_limit(120s)
  last_keys = each("14", "3\x1b[C", "5\x1b[D", "q")
  on_machine(() => {
    form = open_saved(request_for(["Old"]))
    for step in steps {
      match step {
        :write => form.type_text("w")
        :delete => form.type_text("1d")
        :undo => form.type_text("u")
        :replace => write_file("camp/requisition.txt", "x")
        :put_right => write_file("camp/requisition.txt", right_requisition())
        :remove => scenarios.remove_file("camp/requisition.txt")
      }

      scenarios.wait(1s)
    }

    form.type_text(last_keys)
    scenarios.wait(1s)
    found = read_file("camp/requisition.txt")
    is_right = found == right_requisition()
    is_stale = found is not none and not is_right
    if last_keys == "q" {
      expect printed(form, "requisition: requisition.txt is out of date") == is_stale
    } else {
      expect screen(form).contains("requisition.txt is out of date") == is_stale
      expect screen(form).contains("Written to") == (is_right and saved_request().groups.size > 0)
    }
  })
}
