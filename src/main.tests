// These tests run the real main on a simulated machine.
import extra/tui
import server/scenarios {
  HostProcess, becomes_true, main_host, power_loss, read_file, run_command, start_command,
  write_file,
}
import ./fixtures {
  date, delivery, delta_json, households_of_five, group_of_hundred, hundred_households, request_for,
  riverside, single_spaced,
}
import ./mixes { Aim }
import ./request { Group, Supply }

fn screen(form: HostProcess) -> Text {
  var pane = tui.Pane.new(80, 24, 0)
  _ = pane.push(form.terminal_output().bytes)
  pane.frame(0).text()
}

// Types the keys, and waits for the screen to show the text.
fn press(form: HostProcess, keys: Str, expected: Str) {
  form.type_text(keys)
  expect becomes_true(5s, () => screen(form).contains(expected))
}

fn open_form(arguments: Str = with_sample) -> HostProcess {
  form = start_command(arguments, has_terminal: true)
  press(form, "", "Relief Supply Requisition")
  form
}

test "an entry that's on the screen is kept, however the form ends" with scenarios {
  scenarios.run(main, autostart: false, () => {
    form = open_form()
    press(form, add_group("School"), "100 households")
    form.signal(each(:kill, :term))
    _ = form.wait_for_exit(10s)
    press(open_form(), "", "100 households")
  })
}

fn saved_request() -> Request {
  Request.from_json(read_file("camp/request.json") else panic("no request was saved"))
}

test "a new request starts today, and lasts 30 days" with scenarios {
  scenarios.run(main, autostart: false, () => {
    _ = open_form()
    expect saved_request() == Request { first_day: date("2027-03-01"), days: 30 }
  })
}

test "whatever fails during a save, the earlier entries are kept" with scenarios {
  scenarios.run(main, autostart: false, () => {
    form = open_saved(riverside(), with_sample)
    simulate(() => {
      form.type_text(add_group("School") + "q")
      _ = form.wait_for_exit(1m)
    })

    power_loss()
    var added = riverside()
    added.groups.push(group_of_hundred("School"))
    expect saved_request() == added or (saved_request() == riverside() and form.exit_code() != 0)
  })
}

test "an entry that's waiting for its retry is saved when a signal ends the form" with scenarios {
  scenarios.run(main, autostart: false, () => {
    form = open_form()
    main_host().edit_disk(disk => disk.free_bytes = 0)
    press(form, add_group("School"), "Not saved")
    main_host().edit_disk(disk => disk.free_bytes = 1 << 20)
    expect saved_request().groups.is_empty()
    form.signal(each(:term, :hup, :int))
    _ = form.wait_for_exit(10s)
    expect saved_request().groups == [group_of_hundred("School")]
  })
}

test "the mix that's chosen on the screen is saved, and is the one that's written" with scenarios {
  aim = each(Aim.all)
  scenarios.run(main, autostart: false, () => {
    form = open_saved(riverside(), with_sample)
    press(form, "3{"\x1b[B".repeat(Int(aim))}w", "Written to requisition.txt")
    chosen = Request { ..riverside(), mix: aim }
    expect saved_request() == chosen
    expect read_file("camp/requisition.txt") == requisition.text(Plan(Catalog.sample(), chosen))
  })
}

test "q is a success, and Ctrl-C isn't" with scenarios {
  (key, code) = each(("q", 0), ("\x03", 130))
  scenarios.run(main, autostart: false, () => {
    form = open_form()
    form.type_text(key)
    expect form.wait_for_exit(1s) == code
  })
}

test "a second form can't open the same request" with scenarios {
  scenarios.run(main, autostart: false, () => {
    first = open_form()
    second = run_command("camp")
    expect second.exit_code == 1 and second.stderr.contains("open in another form")
    press(open_form("village"), add_group("School"), "100 households")
    press(first, add_group("School"), "100 households")
  })
}

test "a request that can't be used is left alone" with scenarios {
  (contents, reason) = each(
    ("shopping list", "can't read request.json"),
    (riverside().to_json().replace("120", "100000000"), "at most 100,000,000 people"),
  )
  scenarios.run(main, autostart: false, () => {
    write_file("camp/request.json", contents)
    ended = run_command("camp")
    expect ended.exit_code == 1 and ended.stderr.contains(reason)
    expect read_file("camp/request.json") == contents
  })
}

test "the agency's catalog replaces the sample, which never stands in for a bad one"
    with scenarios {
  scenarios.run(main, autostart: false, () => {
    expect run_command("camp --catalog ours.json").stderr.contains("can't use the catalog")
    write_file("ours.json", `{"agency": "Delta Aid", "items": [], "packs": []}`)
    press(open_form("camp --catalog ours.json"), "", "Delta Aid")
  })
}

test "a failed save is shown, and tried again" with scenarios {
  scenarios.run(main, autostart: false, () => {
    form = open_form()
    main_host().edit_disk(disk => disk.free_bytes = 0)
    press(form, add_group("School"), "Not saved")
    main_host().edit_disk(disk => disk.free_bytes = 1 << 20)
    expect becomes_true(5s, () => not screen(form).contains("Not saved"))
    expect read_file("camp/request.json") is some(saved) and saved.contains("School")
  })
}

test "a request that can't be saved is printed at the end" with scenarios {
  scenarios.run(main, autostart: false, () => {
    form = open_form()
    main_host().edit_disk(disk => disk.free_bytes = 0)
    form.type_text(add_group("School") + "q")
    expect form.wait_for_exit(5s) == 1 and printed(form, `"name": "School"`)
  })
}

test "it says so if there's no terminal" with scenarios {
  scenarios.run(main, autostart: false, () => {
    ended = run_command("camp")
    expect ended.exit_code == 1 and ended.stderr.contains("can't use the terminal")
  })
}

test "w writes the requisition, and a later change shows that it's out of date" with scenarios {
  scenarios.run(main, autostart: false, () => {
    form = open_form()
    press(form, "w", "Not written: add the households first")
    expect read_file("camp/requisition.txt") is none
    press(form, "{add_group("School")}w", "Written to requisition.txt")
    expect read_file("camp/requisition.txt") is some(text)
      and text.contains("100 households, 500 people")

    form.type_text("{add_group("School")}q")
    expect form.wait_for_exit(5s) == 0 and printed(form, "is out of date")
    reopened = open_form()
    press(reopened, "4", "is out of date")
    press(reopened, "w", "Written to requisition.txt")
  })
}

test "a write that fails says so, and keeps the earlier requisition" with scenarios {
  scenarios.run(main, autostart: false, () => {
    write_file("camp/requisition.txt", "earlier")
    form = open_form()
    press(form, add_group("School"), "100 households")
    main_host().edit_disk(disk => disk.free_bytes = 0)
    press(form, "w", "Not written")
    expect read_file("camp/requisition.txt") == "earlier"
  })
}

test "Alt-D in an entry doesn't delete the row that's being edited" with scenarios {
  scenarios.run(main, autostart: false, () => {
    form = open_form()
    press(form, add_group("School"), "100 households")
    form.type_text("\r\x1bd\x03")
    _ = form.wait_for_exit(5s)
    expect saved_request().groups == [group_of_hundred("School")]
  })
}

test "no key that's pressed with Alt closes an entry, or acts as a command" with scenarios {
  key = each("abcdefghijklmnopqrstuvwxyz123456\x7f".char_list())
  scenarios.run(main, autostart: false, () => {
    form = open_saved(riverside(), with_sample)
    press(form, add_group("School"), "300 households")
    before = saved_request()
    press(form, "\r\r\x1b{key}\x1b[Bmark", "5mark")
    expect saved_request() == before and read_file("camp/requisition.txt") is none
  })
}

test "Esc on its own cancels an entry" with scenarios {
  scenarios.run(main, autostart: false, () => {
    form = open_form()
    press(form, "aSchool", "Esc cancel")
    press(form, "\x1b", "a add")
    expect saved_request().groups.is_empty()
  })
}

test "a write that fails after it replaced the file isn't forgotten" with scenarios {
  scenarios.run(main, autostart: false, () => {
    form = open_form()
    press(form, "{add_group("School")}w", "Written to requisition.txt")
    press(form, add_group("School"), "200 households")

    // The second sync is the folder's, once the new file is in place.
    simulate(replay: "error(Disk.sync_yielding, 2, failed(other))", () => {
      press(form, "w", "Not written")
      press(form, "u", "100 households")
      expect read_file("camp/requisition.txt") is some(text) and text.contains("200 households")
      expect not screen(form).contains("Written to")
      expect screen(form).contains("requisition.txt may be out of date")
      press(form, "q", "requisition.txt is out of date. Open the form")
    })
  })
}

const with_sample = "camp"
const with_delta = "camp --catalog delta.json"
const with_river = "camp --catalog river.json"

fn write_catalogs() {
  write_file("delta.json", delta_json)
  write_file("river.json", delta_json.replace("Delta Aid", "River Aid"))
}

fn quit(form: HostProcess) {
  form.type_text("q")
  expect form.wait_for_exit(5s) == 0
}

fn expect_refusal_without_catalog(agency: Str) {
  before = (read_file("camp/request.json"), read_file("camp/requisition.txt"))
  form = start_command("camp", has_terminal: true)
  expect form.wait_for_exit(5s) == 1
  expect printed(form, agency) and printed(form, "--catalog")
  expect (read_file("camp/request.json"), read_file("camp/requisition.txt")) == before
}

test "a request that was made with a catalog isn't opened without one" with scenarios {
  scenarios.run(main, autostart: false, () => {
    write_catalogs()
    form = open_form(with_delta)
    press(form, "{add_group("")}w", "Written to requisition.txt")
    quit(form)
    expect read_file("camp/requisition.txt") is some(text)
      and text.contains("Hygiene kit  kit     100       300  360.0 kg")
      and text.contains("Mix      Lightest: 100 kits and 0 cartons\n  Weight   360.0 kg")

    expect_refusal_without_catalog("Delta Aid")
    press(open_form(with_delta), "4", "Written to requisition.txt")
  })
}

test "a request remembers the last agency that was named, with nothing entered" with scenarios {
  scenarios.run(main, autostart: false, () => {
    write_catalogs()
    quit(open_form())
    quit(open_form())
    quit(open_form(with_delta))
    expect_refusal_without_catalog("Delta Aid")
    quit(open_form(with_river))
    expect_refusal_without_catalog("River Aid")
  })
}

data Sitting { catalog: CatalogChoice, keys: Keys, is_killed: Bool }
type CatalogChoice = forgotten | delta | river
type Keys = nothing | add | add_and_undo | add_and_write

test "over any sittings, the sample is used only until a catalog is named" (sittings: [Sitting; 4])
    with scenarios {
  set_time_limit(120s)
  scenarios.run(main, autostart: false, () => {
    write_catalogs()
    var remembered: Text? = none
    for sitting in sittings {
      match sitting.catalog {
        :delta => remembered = "Delta Aid"
        :river => remembered = "River Aid"
        :forgotten => if remembered is some(agency) {
          expect_refusal_without_catalog(agency)
          continue
        }
      }

      form = open_form(match sitting.catalog {
        :forgotten => "camp"
        :delta => with_delta
        :river => with_river
      })

      keys = match sitting.keys {
        :nothing => ""
        :add => add_group("School")
        :add_and_undo => "{add_group("School")}uu"
        :add_and_write => "{add_group("School")}w"
      }

      press(form, "{keys}4", "Agency   {remembered else "Sample agency"}")
      form.signal(if sitting.is_killed { :kill } else { :term })
      _ = form.wait_for_exit(10s)
    }
  })
}

test "a request that was saved with no agency opens either way, and keeps its entries"
    with scenarios {
  is_named = each(false, true)
  scenarios.run(main, autostart: false, () => {
    write_catalogs()
    write_file("camp/request.json", `{"first_day": "2027-02-01", "site": "Riverside"}`)
    quit(open_form(if is_named { with_delta } else { "camp" }))
    agency: catalog.Name? = if is_named { "Delta Aid" } else { none }
    expect saved_request() == Request { agency, first_day: date("2027-02-01"), site: "Riverside" }
  })
}

test "stock of an item that was renamed is kept, and can be mended in the form" with scenarios {
  marked = "Soap on hand not in the planning table 400"
  refusal = "Not written: there's stock of Soap,"
  scenarios.run(main, autostart: false, () => {
    write_catalogs()
    first = open_form(with_delta)
    press(first, "{add_group("")}2aSoap\r400\r\r", "600")
    expect screen_words(first).contains("Soap 1,000 400 0 600")
    quit(first)
    write_file("delta.json", delta_json.replace(`"Soap"`, `"Bath soap"`))

    second = open_form(with_delta)
    press(second, "2", "To request")
    expect screen_words(second).contains(marked)
    expect screen_words(second).contains("Bath soap 1,000 0 0 1,000")
    press(second, "w", refusal)
    quit(second)
    expect read_file("camp/requisition.txt") is none

    third = open_form(with_delta)
    press(third, "2", "To request")
    expect screen_words(third).contains(marked)
    press(third, "\r\x15Bath soap\r\r\r", "600")
    expect screen_words(third).contains("Bath soap 1,000 400 0 600")
    press(third, "w", "Written to requisition.txt")
    written = read_file("camp/requisition.txt")
    press(third, "u2", "To request")
    expect screen_words(third).contains(marked)
    press(third, "w", refusal)
    expect read_file("camp/requisition.txt") == written
  })
}

test "nothing advises w while there's stock of an unknown item" with scenarios {
  (is_written, keys) = (each(false, true), each("", "dd"))
  scenarios.run(main, autostart: false, () => {
    var request = riverside()
    request.supplies[0].item = "Tents"
    if is_written { write_file("camp/requisition.txt", "earlier") }
    form = open_saved(request, with_sample)
    press(form, "{keys}4", "This can't be written yet: there's stock of Tents,")
    expect not screen(form).contains("w write")
    expect screen(form).contains("requisition.txt is out of date") == is_written
    quit(form)
    expect not form.terminal_output().lower_ascii().contains("press w")
    expect printed(form, "can't be replaced yet: there's stock of Tents") == is_written
  })
}

test "trucks make the requisition out of date, and are undone and saved like stock" with scenarios {
  scenarios.run(main, autostart: false, () => {
    form = open_saved(hundred_households())
    press(form, "w", "Written to requisition.txt")
    press(form, "6a2027-03-31\r250\ra2027-03-01\r360\r4", "is out of date")
    press(form, "6dd4", "Written to requisition.txt")
    press(form, "uu", "is out of date")
    quit(form)

    reopened = open_form(with_delta)
    press(reopened, "6", "Weight due")
    expect screen_words(reopened).contains("1 2027-03-01 360 kg 360.0 kg")
    expect screen_words(reopened).contains("2 2027-03-31 250 kg 202.2 kg")
  })
}

test "delays and packs with no truck don't stop w" with scenarios {
  scenarios.run(main, autostart: false, () => {
    form = open_saved(hundred_households())
    press(form, "6a2027-02-27\r400\rw", "Written to requisition.txt")
    expect read_file("camp/requisition.txt") is some(text)
      and text.contains("668  2027-03-31  no truck")
  })
}

fn soap_on_its_way() -> Request {
  households_of_five(100, 60, [delivery(600, "Soap", "02-25")])
}

test "a received delivery is saved at once, and is on hand in the next requisition" with scenarios {
  scenarios.run(main, autostart: false, () => {
    form = open_saved(soap_on_its_way())
    press(form, "2", "To request")
    expect screen_words(form).contains("Soap 2,000 0 600 1,400")
    press(form, "w", "Written to requisition.txt")
    press(form, "2r", "u undo")
    expect screen_words(form).contains("Soap on hand 600")
    expect screen_words(form).contains("Soap 2,000 600 0 1,400")
    expect saved_request().supplies[0].received
    press(form, "4", "is out of date")
    press(form, "w", "Written to requisition.txt")
    expect read_file("camp/requisition.txt") is some(text)
      and single_spaced(text).contains("Soap bars 2,000 600 0 1,400 0")
      and text.contains("101 kits and 8 cartons\n  Weight   410.8 kg")

    quit(form)
    reopened = open_form(with_delta)
    press(reopened, "2", "To request")
    expect screen_words(reopened).contains("Soap on hand 600")
  })
}

test "one u takes back a receipt, even if r was pressed twice" with scenarios {
  scenarios.run(main, autostart: false, () => {
    form = open_saved(soap_on_its_way())
    press(form, "2", "To request")
    expect screen_words(form).contains("Soap 2,000 0 600 1,400")
    press(form, "w", "Written to requisition.txt")
    before = read_file("camp/request.json")
    press(form, "2rr", "u undo")
    expect screen_words(form).contains("Soap on hand 600")
    press(form, "u", "Undone:")
    expect screen_words(form).contains("Soap 2027-02-25 600")
    expect screen_words(form).contains("Soap 2,000 0 600 1,400")
    press(form, "4", "Written to requisition.txt")
    expect read_file("camp/request.json") == before
  })
}

const changed_outside = "Not saved: request.json was changed outside this form"

// The keys that add `group_of_hundred(name)`, from any page.
fn add_group(name: Str) -> Text { "1a{name}\r100\r5\r" }

// Puts the request in the folder and the catalogs beside it, and opens the form.
fn open_saved(request: Request, arguments: Str = with_delta) -> HostProcess {
  write_catalogs()
  write_file("camp/request.json", request.to_json())
  open_form(arguments)
}

fn screen_words(form: HostProcess) -> Text { single_spaced(screen(form)) }

fn rename_folder(from: Path, to: Path) {
  main_host().run_function(() => io.rename(from, to) catch e { panic("{e}") })
}

fn printed(form: HostProcess, text: Str) -> Bool {
  form.terminal_output().replace("\r\n", "\n").contains(text)
}

fn quit_printing(form: HostProcess, request: Request) {
  form.type_text("q")
  expect form.wait_for_exit(5s) == 1 and printed(form, request.to_json())
}

test "a form whose folder was renamed leaves a new request of that name alone" with scenarios {
  is_added_first = each(false, true)
  scenarios.run(main, autostart: false, () => {
    first = open_saved(request_for(["Old"]))
    rename_folder("camp", "march")
    if is_added_first { press(first, add_group("Late"), "Not saved") }
    second = open_form(with_delta)
    press(second, add_group("New"), "100 households")
    press(first, if is_added_first { "" } else { add_group("Late") }, changed_outside)
    press(first, "w", "Not written: request.json was changed outside this form.")
    quit_printing(first, request_for(["Old", "Late"]))
    quit(second)
    expect saved_request().groups == request_for(["New"]).groups
    expect read_file("march/request.json") == request_for(["Old"]).to_json()
    expect read_file("camp/requisition.txt") is none and read_file("march/requisition.txt") is none
  })
}

test "a request.json that was replaced stays as it was put there" with scenarios {
  scenarios.run(main, autostart: false, () => {
    form = open_saved(request_for(["Old"]))
    theirs = request_for(["Old", "Theirs"]).to_json()
    write_file("camp/request.json", theirs)
    press(form, "3\x1b[B", changed_outside)
    quit_printing(form, Request { ..request_for(["Old"]), mix: :least_surplus })
    expect read_file("camp/request.json") == theirs
  })
}

test "if an earlier request.json is put back, quitting prints the entries" with scenarios {
  scenarios.run(main, autostart: false, () => {
    form = open_saved(request_for(["Old"]))
    press(form, add_group("Mine"), "200 households")
    write_file("camp/request.json", request_for(["Old"]).to_json())
    quit_printing(form, request_for(["Old", "Mine"]))
    expect saved_request() == request_for(["Old"])
  })
}

test "a request.json that was removed is saved again on quitting" with scenarios {
  scenarios.run(main, autostart: false, () => {
    form = open_saved(request_for(["Old"]))
    scenarios.remove_file("camp/request.json")
    quit(form)
    expect read_file("camp/request.json") == request_for(["Old"]).to_json()
  })
}

// The first five are the officer's doing, and the rest are done to request.json from outside.
type Happening =
  | add
  | undo
  | choose
  | write
  | wait
  | replace
  | damage
  | reformat
  | put_back
  | remove

test "whatever happens to request.json, nobody's entries are lost" (happenings: [Happening; 6])
    with scenarios {
  set_time_limit(120s)
  scenarios.run(main, autostart: false, () => {
    form = open_saved(request_for(["Old"]))
    var mine = request_for(["Old"])
    var last_saved = mine.to_json(), theirs: Text? = none
    for at, happening in happenings {
      match happening {
        :add => {
          form.type_text(add_group("Group {at}"))
          mine.groups.push(group_of_hundred("Group {at}"))
        }
        :undo => {
          form.type_text("u")
          if mine.groups.size > 1 { _ = mine.groups.pop() }
        }
        :choose => {
          form.type_text("3\x1b[F")
          mine.mix = :cartons_only
        }
        :write => {
          write_file("camp/requisition.txt", "earlier")
          form.type_text("w")
        }
        :wait => {}
        :replace => theirs = request_for(["Theirs"]).to_json()
        :damage => theirs = ""
        :reformat => theirs = "{last_saved}\n"
        :put_back => theirs = request_for(["Old"]).to_json()
        :remove => {
          scenarios.remove_file("camp/request.json")
          theirs = none
        }
      }

      if happening is :replace | :damage | :reformat | :put_back and theirs is some(text) {
        write_file("camp/request.json", text)
        if text == last_saved { theirs = none }
      }

      scenarios.wait(retry_interval * 2)
      found = read_file("camp/request.json")
      if theirs is none { last_saved = found else last_saved } else { expect found == theirs }
      if happening is :write {
        expect (read_file("camp/requisition.txt") == "earlier") == (theirs is not none)
      }

      if happening is :add | :write {
        expect screen(form).contains(changed_outside) == (theirs is not none)
        expect found == (theirs else mine.to_json())
      }
    }

    if theirs is none { quit(form) } else { quit_printing(form, mine) }
    expect read_file("camp/request.json") == (theirs else mine.to_json())
  })
}

test "a request.json that can't be read stops w, until it can" with scenarios {
  scenarios.run(main, autostart: false, () => {
    form = open_saved(request_for(["Old"]))
    main_host().edit_disk(disk => disk.denied = ["camp/request.json"])
    press(form, "w", "Not saved")
    expect read_file("camp/requisition.txt") is none and not screen(form).contains("w write")
    main_host().edit_disk(disk => disk.denied = [])
    press(form, "w", "Written to requisition.txt")
    expect not screen(form).contains("Not saved")
  })
}

test "page 4 and quitting notice a requisition that was removed or replaced" with scenarios {
  scenarios.run(main, autostart: false, () => {
    form = open_saved(request_for(["Old"]))
    press(form, "w", "Written to requisition.txt.")
    scenarios.remove_file("camp/requisition.txt")
    press(form, "14", "Press w to write this to requisition.txt.")
    press(form, "w", "Written to requisition.txt.")
    write_file("camp/requisition.txt", "x")
    press(form, "14", "requisition.txt is out of date.")
    quit(form)
    expect printed(form, "requisition: requisition.txt is out of date.")
  })
}

test "a refused w doesn't hide that the requisition is out of date" with scenarios {
  scenarios.run(main, autostart: false, () => {
    form = open_saved(request_for(["Old"]))
    press(form, "w1dw", "Not written: add the households first.")
    expect screen(form).contains("requisition.txt is out of date.")
    quit(form)
    expect printed(form, "requisition: not written: add the households first")
    expect printed(form, "requisition: requisition.txt is out of date.")
  })
}

// The first three are the officer's doing, and the rest are done to requisition.txt from outside.
type Paperwork = write | delete | undo | replace | put_right | remove

test "whatever came before, page 4 and quitting say what the folder's requisition is" (
  steps: [Paperwork; 5],
) with scenarios {
  set_time_limit(120s)
  last_keys = each("14", "3\x1b[C", "5\x1b[D", "q")
  scenarios.run(main, autostart: false, () => {
    form = open_saved(request_for(["Old"]))
    for step in steps {
      match step {
        :write => form.type_text("w")
        :delete => form.type_text("1d")
        :undo => form.type_text("u")
        :replace => write_file("camp/requisition.txt", "x")
        :put_right => write_file("camp/requisition.txt", right_requisition())
        :remove => scenarios.remove_file("camp/requisition.txt")
      }

      scenarios.wait(1s)
    }

    form.type_text(last_keys)
    scenarios.wait(1s)
    found = read_file("camp/requisition.txt")
    is_right = found == right_requisition()
    is_stale = found is not none and not is_right
    if last_keys == "q" {
      expect printed(form, "requisition: requisition.txt is out of date") == is_stale
    } else {
      expect screen(form).contains("requisition.txt is out of date") == is_stale
      expect screen(form).contains("Written to") == (is_right and saved_request().groups.size > 0)
    }
  })
}

fn right_requisition() -> Text { requisition.text(Plan(fixtures.delta(), saved_request())) }

test "a requisition that can no longer be read may be out of date" with scenarios {
  scenarios.run(main, autostart: false, () => {
    form = open_saved(request_for(["Old"]))
    press(form, "w", "Written to requisition.txt.")
    main_host().edit_disk(disk => disk.denied = ["camp/requisition.txt"])
    press(form, "14", "requisition.txt may be out of date.")
    quit(form)
    expect printed(form, "requisition: requisition.txt may be out of date.")
  })
}

const catalog_changed = "Not written: the catalog has changed, so quit and reopen."

fn requisition_words() -> Text {
  single_spaced(read_file("camp/requisition.txt") else panic("none was written"))
}

test "w doesn't order kits that the catalog no longer has" with scenarios {
  scenarios.run(main, autostart: false, () => {
    form = open_saved(request_for(["Old"]))
    write_file("delta.json", delta_json.replace(`"stock": 300`, `"stock": 20`))
    press(form, "w", catalog_changed)
    quit(form)
    expect read_file("camp/requisition.txt") is none

    press(open_form(with_delta), "w", "Written to requisition.txt.")
    words = requisition_words()
    expect words.contains("20 kits and 30 cartons Weight 249.0 kg")
    expect words.contains("Soap bars 2,000 0 0 960 1,040 Buckets pieces 100 0 0 20 80")
  })
}

test "a catalog that's only saved again doesn't stop w" with scenarios {
  scenarios.run(main, autostart: false, () => {
    form = open_saved(request_for(["Old"]))
    main_host().run_function(() => io.save("delta.json", delta_json) catch e { panic("{e}") })
    press(form, "w", "Written to requisition.txt.")
    expect requisition_words().contains("107 kits and 30 cartons Weight 562.2 kg")
  })
}

type CatalogEdit = change_byte(u16) | cut_short(u16) | add_line | remove | deny | restore

test "w works just when the catalog has the text that the form opened with" (
  edits: [CatalogEdit; 3],
) with scenarios {
  set_time_limit(120s)
  scenarios.run(main, autostart: false, () => {
    form = open_saved(request_for(["Old"]))
    for at, change in edits {
      var contents = copy delta_json.bytes
      match change {
        :change_byte(place) => contents[Int(place) % contents.size] ^= 1
        :cut_short(place) => contents.truncate(Int(place) % contents.size)
        :add_line => contents.push('\n')
        :remove | :deny | :restore => {}
      }

      write_file("delta.json", contents)
      if change is :remove { scenarios.remove_file("delta.json") }
      if change is :deny { main_host().edit_disk(disk => disk.denied = ["delta.json"]) }

      before = read_file("camp/requisition.txt")
      press(form, add_group("More"), "{at + 2}00 households")
      press(form, "w", if change is :restore { "Written to" } else { catalog_changed })
      expect (read_file("camp/requisition.txt") != before) == (change is :restore)
      expect saved_request().groups.size == at + 2
      main_host().edit_disk(disk => disk.denied = [])
    }

    quit(form)
  })
}

test "the line that says what was undone outlasts the retries of a save" with scenarios {
  scenarios.run(main, autostart: false, () => {
    form = open_saved(request_for(["Old"]))
    write_file("camp/request.json", request_for(["Theirs"]).to_json())
    press(form, "{add_group("School")}u", "Undone: added the group School.")
    scenarios.wait(retry_interval * 3)
    expect screen(form).contains("Undone:") and screen(form).contains(changed_outside)
  })
}

test "with no households, nothing lists or advises w" with scenarios {
  scenarios.run(main, autostart: false, () => {
    form = open_saved(request_for(["Old"]))
    press(form, "w", "Written to requisition.txt.")
    written = read_file("camp/requisition.txt")
    press(form, "1d", "Press a to add")
    expect pages_that_offer_w(form) == 0
    quit(form)
    expect printed(
      form,
      "requisition.txt is out of date. It can't be replaced yet: add the households first.",
    )
    expect read_file("camp/requisition.txt") == written

    reopened = open_form(with_delta)
    press(reopened, add_group("School"), "100 households")
    expect pages_that_offer_w(reopened) == 6
  })
}

fn pages_that_offer_w(form: HostProcess) -> Int {
  var count = 0
  for page in app.Page.all {
    form.type_text("{page.key}")
    scenarios.wait(1s)
    if screen(form).contains("w write") or screen(form).contains("Press w") { count += 1 }
  }

  count
}

test "w is offered on every page and on quitting, or on none, as it works or not" with scenarios {
  (names, item) = (each(List<Str>(), ["Old"]), each("Soap", "Tents"))
  keys = each("", "1d", "1du", "2d", "2du", add_group("School"))
  scenarios.run(main, autostart: false, () => {
    request = Request { ..request_for(names), supplies: [delivery(5, item, "03-01")] }
    write_file("camp/requisition.txt", "earlier")
    form = open_saved(request)
    form.type_text(keys)
    offers = pages_that_offer_w(form)
    quit(form)

    reopened = open_form(with_delta)
    reopened.type_text("w")
    quit(reopened)
    works = read_file("camp/requisition.txt") != "earlier"
    expect offers == if works { 6 } else { 0 }
    expect printed(form, "Open the form and press w") == works
    expect printed(form, "It can't be replaced yet") == not works
  })
}

test "once the other request.json is moved away, quitting saves and advises w" with scenarios {
  scenarios.run(main, autostart: false, () => {
    form = open_saved(request_for(["Old"]))
    press(form, "w", "Written to requisition.txt.")
    write_file("camp/request.json", request_for(["Theirs"]).to_json())
    press(form, add_group("Mine"), changed_outside)
    expect pages_that_offer_w(form) == 0
    scenarios.remove_file("camp/request.json")
    quit(form)
    expect saved_request() == request_for(["Old", "Mine"])
      and printed(form, "Open the form and press w")
  })
}

test "w gives the first of its reasons: the catalog, request.json, the stock, the households"
    with scenarios {
  scenarios.run(main, autostart: false, () => {
    request = Request { ..request_for([]), supplies: [Supply { item: "Tents", units: 5 }] }
    form = open_saved(request)
    write_file("delta.json", "{delta_json}\n\n")
    write_file("camp/request.json", "x")
    press(form, "w", catalog_changed)
    expect screen(form).contains(changed_outside)

    write_file("delta.json", delta_json)
    press(form, "w", "Not written: request.json was changed outside this form.")
    expect screen(form).contains(changed_outside)

    scenarios.remove_file("camp/request.json")
    press(form, "w", "Not written: there's stock of Tents,")
    expect not screen(form).contains("Not saved")

    press(form, "2dw", "Not written: add the households first.")
    expect read_file("camp/requisition.txt") is none
    press(form, "{add_group("Old")}w", "Written to requisition.txt.")
    expect requisition_words().contains("Weight 562.2 kg")
  })
}

test "Ctrl-C exits with 1 if the request had to be printed" with scenarios {
  scenarios.run(main, autostart: false, () => {
    form = open_saved(request_for(["Old"]))
    write_file("camp/request.json", "x")
    form.type_text("\x03")
    expect form.wait_for_exit(5s) == 1 and printed(form, request_for(["Old"]).to_json())
    expect read_file("camp/request.json") == "x"
  })
}

test "w fails while the folder has another name, and works once it has its own back"
    with scenarios {
  scenarios.run(main, autostart: false, () => {
    form = open_saved(request_for(["Old"]))
    rename_folder("camp", "march")
    press(form, add_group("Late"), "Not saved")
    expect screen(form).contains("w write")
    press(form, "w", "Not written")
    expect screen(form).contains("requisition.txt may be out of date.")

    rename_folder("march", "camp")
    press(form, "w", "Written to requisition.txt.")
    expect requisition_words().contains("Serves 200 households")
    expect saved_request() == request_for(["Old", "Late"])
    quit(form)
    expect not printed(form, "requisition: ")
  })
}

test "with no packs in the catalog, a truck goes empty and every need is short" with scenarios {
  scenarios.run(main, autostart: false, () => {
    write_file("delta.json", delta_json.cut_text(`"packs"`).0 + `"packs": [] }`)
    write_file("camp/request.json", request_for(["Old"]).to_json())
    form = open_form(with_delta)
    press(form, "5", "The catalog has none.")
    press(form, "6a2027-03-01\r360\rw", "Written to requisition.txt.")
    words = requisition_words()
    expect words.contains("Lightest: 0 kits and 0 cartons")
    expect words.contains("1 truck, 0 items delayed")
      and words.contains("1 2027-03-01 360 kg 0.0 kg")
    short = words.cut_text("STILL SHORT").1 else panic("no such section")
    expect short.contains("Soap bars 2,000 2027-03-01")
      and short.contains("Buckets pieces 100 2027-03-01")
  })
}
