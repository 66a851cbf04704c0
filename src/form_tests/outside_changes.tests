// Saving the request when request.json or its folder is changed from outside the form.
import io
import server/scenarios { HostProcess, main_host, read_file, write_file }
import ../fixtures { group_of_hundred, request_for }
import ../main {
  add_group, changed_outside, on_machine, open_form, open_saved, pages_that_offer_w, press, printed,
  quit, requisition_words, saved_request, screen, wait_for_retries, with_delta,
}
import ../request { Request }

// The first five are the officer's doing, and the rest are done to request.json from outside.
type Happening =
  | add
  | undo
  | choose
  | write
  | wait
  | replace
  | damage
  | reformat
  | put_back
  | remove

fn rename_folder(from: Path, to: Path) {
  main_host().run_function(() => io.rename(from, to) catch e { panic("{e}") })
}

fn quit_printing(form: HostProcess, request: Request) {
  form.type_text("q")
  expect form.wait_for_exit(5s) == 1 and printed(form, request.to_json())
}

test "a request.json that was replaced stays as it was put there" with scenarios {
  on_machine(() => {
    form = open_saved(request_for(["Old"]))
    theirs = request_for(["Old", "Theirs"]).to_json()
    write_file("camp/request.json", theirs)
    press(form, "3\x1b[B", changed_outside)
    quit_printing(form, Request { ..request_for(["Old"]), mix: :least_surplus })
    expect read_file("camp/request.json") == theirs
  })
}

test "if an earlier request.json is put back, quitting prints the entries" with scenarios {
  on_machine(() => {
    form = open_saved(request_for(["Old"]))
    press(form, add_group("Mine"), "200 households")
    write_file("camp/request.json", request_for(["Old"]).to_json())
    quit_printing(form, request_for(["Old", "Mine"]))
    expect saved_request() == request_for(["Old"])
  })
}

test "a request.json that was removed is saved again on quitting" with scenarios {
  on_machine(() => {
    form = open_saved(request_for(["Old"]))
    scenarios.remove_file("camp/request.json")
    quit(form)
    expect read_file("camp/request.json") == request_for(["Old"]).to_json()
  })
}

test "once the other request.json is moved away, quitting saves and advises w" with scenarios {
  on_machine(() => {
    form = open_saved(request_for(["Old"]))
    press(form, "w", "Written to requisition.txt.")
    write_file("camp/request.json", request_for(["Theirs"]).to_json())
    press(form, add_group("Mine"), changed_outside)
    expect pages_that_offer_w(form) == 0
    scenarios.remove_file("camp/request.json")
    quit(form)
    expect saved_request() == request_for(["Old", "Mine"])
      and printed(form, "Open the form and press w")
  })
}

test "a request.json that can't be read stops w, until it can" with scenarios {
  on_machine(() => {
    form = open_saved(request_for(["Old"]))
    main_host().edit_disk(disk => disk.denied = ["camp/request.json"])
    press(form, "w", "Not saved")
    expect read_file("camp/requisition.txt") is none and not screen(form).contains("w write")
    main_host().edit_disk(disk => disk.denied = [])
    press(form, "w", "Written to requisition.txt")
    expect not screen(form).contains("Not saved")
  })
}

test "whatever happens to request.json, nobody's entries are lost" (happenings: [Happening; 6])
    with scenarios {
  set_time_limit(120s)
  on_machine(() => {
    form = open_saved(request_for(["Old"]))
    var mine = request_for(["Old"])
    var last_saved = mine.to_json(), theirs: Text? = none
    for at, happening in happenings {
      match happening {
        :add => {
          form.type_text(add_group("Group {at}"))
          mine.groups.push(group_of_hundred("Group {at}"))
        }
        :undo => {
          form.type_text("u")
          if mine.groups.size > 1 { _ = mine.groups.pop() }
        }
        :choose => {
          form.type_text("3\x1b[F")
          mine.mix = :cartons_only
        }
        :write => {
          write_file("camp/requisition.txt", "earlier")
          form.type_text("w")
        }
        :wait => {}
        :replace => theirs = request_for(["Theirs"]).to_json()
        :damage => theirs = ""
        :reformat => theirs = "{last_saved}\n"
        :put_back => theirs = request_for(["Old"]).to_json()
        :remove => {
          scenarios.remove_file("camp/request.json")
          theirs = none
        }
      }

      if happening is :replace | :damage | :reformat | :put_back and theirs is some(text) {
        write_file("camp/request.json", text)
        if text == last_saved { theirs = none }
      }

      wait_for_retries(2)
      found = read_file("camp/request.json")
      if theirs is none { last_saved = found else last_saved } else { expect found == theirs }
      if happening is :write {
        expect (read_file("camp/requisition.txt") == "earlier") == (theirs is not none)
      }

      if happening is :add | :write {
        expect screen(form).contains(changed_outside) == (theirs is not none)
        expect found == (theirs else mine.to_json())
      }
    }

    if theirs is none { quit(form) } else { quit_printing(form, mine) }
    expect read_file("camp/request.json") == (theirs else mine.to_json())
  })
}

test "a form whose folder was renamed leaves a new request of that name alone" with scenarios {
  is_added_first = each(false, true)
  on_machine(() => {
    first = open_saved(request_for(["Old"]))
    rename_folder("camp", "march")
    if is_added_first { press(first, add_group("Late"), "Not saved") }
    second = open_form(with_delta)
    press(second, add_group("New"), "100 households")
    press(first, if is_added_first { "" } else { add_group("Late") }, changed_outside)
    press(first, "w", "Not written: request.json was changed outside this form.")
    quit_printing(first, request_for(["Old", "Late"]))
    quit(second)
    expect saved_request().groups == request_for(["New"]).groups
    expect read_file("march/request.json") == request_for(["Old"]).to_json()
    expect read_file("camp/requisition.txt") is none and read_file("march/requisition.txt") is none
  })
}

test "w fails while the folder has another name, and works once it has its own back"
    with scenarios {
  on_machine(() => {
    form = open_saved(request_for(["Old"]))
    rename_folder("camp", "march")
    press(form, add_group("Late"), "Not saved")
    expect screen(form).contains("w write")
    press(form, "w", "Not written")
    expect screen(form).contains("requisition.txt may be out of date.")

    rename_folder("march", "camp")
    press(form, "w", "Written to requisition.txt.")
    expect requisition_words().contains("Serves 200 households")
    expect saved_request() == request_for(["Old", "Late"])
    quit(form)
    expect not printed(form, "requisition: ")
  })
}
