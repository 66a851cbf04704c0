// Trucks.
import server/scenarios { read_file, write_file }
import ../fixtures { delta_json, hundred_households, request_for }
import ../main {
  on_machine, open_form, open_saved, press, quit, requisition_words, screen_words, with_delta,
}

test "trucks make the requisition out of date, and are undone and saved like stock" with scenarios {
  on_machine(() => {
    form = open_saved(hundred_households())
    press(form, "w", "Written to requisition.txt")
    press(form, "6a2027-03-31\r250\ra2027-03-01\r360\r4", "is out of date")
    press(form, "6dd4", "Written to requisition.txt")
    press(form, "uu", "is out of date")
    quit(form)

    reopened = open_form(with_delta)
    press(reopened, "6", "Weight due")
    expect screen_words(reopened).contains("1 2027-03-01 360 kg 360.0 kg")
    expect screen_words(reopened).contains("2 2027-03-31 250 kg 202.2 kg")
  })
}

test "delays and packs with no truck don't stop w" with scenarios {
  on_machine(() => {
    form = open_saved(hundred_households())
    press(form, "6a2027-02-27\r400\rw", "Written to requisition.txt")
    expect read_file("camp/requisition.txt") is some(text)
      and text.contains("668  2027-03-31  no truck")
  })
}

test "with no packs in the catalog, a truck goes empty and every need is short" with scenarios {
  on_machine(() => {
    write_file("delta.json", delta_json.cut_text(`"packs"`).0 + `"packs": [] }`)
    write_file("camp/request.json", request_for(["Old"]).to_json())
    form = open_form(with_delta)
    press(form, "5", "The catalog has none.")
    press(form, "6a2027-03-01\r360\rw", "Written to requisition.txt.")
    words = requisition_words()
    expect words.contains("Lightest: 0 kits and 0 cartons")
    expect words.contains("1 truck, 0 items delayed")
      and words.contains("1 2027-03-01 360 kg 0.0 kg")
    short = words.cut_text("STILL SHORT").1 else panic("no such section")
    expect short.contains("Soap bars 2,000 2027-03-01")
      and short.contains("Buckets pieces 100 2027-03-01")
  })
}
