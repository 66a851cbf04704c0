// Naming a catalog, remembering its agency, and refusing `w` once it has changed.
import io
import server/scenarios { main_host, read_file, run_command, start_command, write_file }
import ../catalog { Name }
import ../fixtures { date, delta_json, request_for }
import ../main {
  add_group, catalog_changed, on_machine, open_form, open_saved, press, printed, quit,
  requisition_words, saved_request, with_delta, write_catalogs,
}
import ../request { Request }

const with_river = "camp --catalog river.json"

data Sitting { catalog: CatalogChoice, keys: Keys, is_killed: Bool }
type CatalogChoice = forgotten | delta | river
type Keys = nothing | add | add_and_undo | add_and_write
type CatalogEdit = change_byte(u16) | cut_short(u16) | add_line | remove | deny | restore

fn expect_refusal_without_catalog(agency: Str) {
  before = (read_file("camp/request.json"), read_file("camp/requisition.txt"))
  form = start_command("camp", has_terminal: true)
  expect form.wait_for_exit(5s) == 1
  expect printed(form, agency) and printed(form, "--catalog")
  expect (read_file("camp/request.json"), read_file("camp/requisition.txt")) == before
}

test "the agency's catalog replaces the sample, which never stands in for a bad one"
    with scenarios {
  on_machine(() => {
    expect run_command("camp --catalog ours.json").stderr.contains("can't use the catalog")
    write_file("ours.json", `{"agency": "Delta Aid", "items": [], "packs": []}`)
    press(open_form("camp --catalog ours.json"), "", "Delta Aid")
  })
}

test "a request that was made with a catalog isn't opened without one" with scenarios {
  on_machine(() => {
    write_catalogs()
    form = open_form(with_delta)
    press(form, "{add_group("")}w", "Written to requisition.txt")
    quit(form)
    expect read_file("camp/requisition.txt") is some(text)
      and text.contains("Hygiene kit  kit     100       300  360.0 kg")
      and text.contains("Mix      Lightest: 100 kits and 0 cartons\n  Weight   360.0 kg")

    expect_refusal_without_catalog("Delta Aid")
    press(open_form(with_delta), "4", "Written to requisition.txt")
  })
}

test "a request remembers the last agency that was named, with nothing entered" with scenarios {
  on_machine(() => {
    write_catalogs()
    quit(open_form())
    quit(open_form())
    quit(open_form(with_delta))
    expect_refusal_without_catalog("Delta Aid")
    quit(open_form(with_river))
    expect_refusal_without_catalog("River Aid")
  })
}

test "a request that was saved with no agency opens either way, and keeps its entries"
    with scenarios {
  is_named = each(false, true)
  on_machine(() => {
    write_catalogs()
    write_file("camp/request.json", `{"first_day": "2027-02-01", "site": "Riverside"}`)
    quit(open_form(if is_named { with_delta } else { "camp" }))
    agency: Name? = if is_named { "Delta Aid" } else { none }
    expect saved_request() == Request { agency, first_day: date("2027-02-01"), site: "Riverside" }
  })
}

test "over any sittings, the sample is used only until a catalog is named" (sittings: [Sitting; 4])
    with scenarios {
  set_time_limit(120s)
  on_machine(() => {
    write_catalogs()
    var remembered: Text? = none
    for sitting in sittings {
      match sitting.catalog {
        :delta => remembered = "Delta Aid"
        :river => remembered = "River Aid"
        :forgotten => if remembered is some(agency) {
          expect_refusal_without_catalog(agency)
          continue
        }
      }

      form = open_form(match sitting.catalog {
        :forgotten => "camp"
        :delta => with_delta
        :river => with_river
      })

      keys = match sitting.keys {
        :nothing => ""
        :add => add_group("School")
        :add_and_undo => "{add_group("School")}uu"
        :add_and_write => "{add_group("School")}w"
      }

      press(form, "{keys}4", "Agency   {remembered else "Sample agency"}")
      form.signal(if sitting.is_killed { :kill } else { :term })
      _ = form.wait_for_exit(10s)
    }
  })
}

test "w doesn't order kits that the catalog no longer has" with scenarios {
  on_machine(() => {
    form = open_saved(request_for(["Old"]))
    write_file("delta.json", delta_json.replace(`"stock": 300`, `"stock": 20`))
    press(form, "w", catalog_changed)
    quit(form)
    expect read_file("camp/requisition.txt") is none

    press(open_form(with_delta), "w", "Written to requisition.txt.")
    words = requisition_words()
    expect words.contains("20 kits and 30 cartons Weight 249.0 kg")
    expect words.contains("Soap bars 2,000 0 0 960 1,040 Buckets pieces 100 0 0 20 80")
  })
}

test "a catalog that's only saved again doesn't stop w" with scenarios {
  on_machine(() => {
    form = open_saved(request_for(["Old"]))
    main_host().run_function(() => io.save("delta.json", delta_json) catch e { panic("{e}") })
    press(form, "w", "Written to requisition.txt.")
    expect requisition_words().contains("107 kits and 30 cartons Weight 562.2 kg")
  })
}

test "w works just when the catalog has the text that the form opened with" (
  edits: [CatalogEdit; 3],
) with scenarios {
  set_time_limit(120s)
  on_machine(() => {
    form = open_saved(request_for(["Old"]))
    for at, change in edits {
      var contents = copy delta_json.bytes
      match change {
        :change_byte(place) => contents[Int(place) % contents.size] ^= 1
        :cut_short(place) => contents.truncate(Int(place) % contents.size)
        :add_line => contents.push('\n')
        :remove | :deny | :restore => {}
      }

      write_file("delta.json", contents)
      if change is :remove { scenarios.remove_file("delta.json") }
      if change is :deny { main_host().edit_disk(disk => disk.denied = ["delta.json"]) }

      before = read_file("camp/requisition.txt")
      press(form, add_group("More"), "{at + 2}00 households")
      press(form, "w", if change is :restore { "Written to" } else { catalog_changed })
      expect (read_file("camp/requisition.txt") != before) == (change is :restore)
      expect saved_request().groups.size == at + 2
      main_host().edit_disk(disk => disk.denied = [])
    }

    quit(form)
  })
}
