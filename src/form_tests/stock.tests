// Stock, and receiving a delivery.
import server/scenarios { read_file }
import ../fixtures { delivery, households_of_five, single_spaced }
import ../main {
  on_machine, open_form, open_saved, press, quit, saved_request, screen_words, with_delta,
}
import ../request { Request }

fn soap_on_its_way() -> Request {
  households_of_five(100, 60, [delivery(600, "Soap", "02-25")])
}

test "a received delivery is saved at once, and is on hand in the next requisition" with scenarios {
  on_machine(() => {
    form = open_saved(soap_on_its_way())
    press(form, "2", "To request")
    expect screen_words(form).contains("Soap 2,000 0 600 1,400")
    press(form, "w", "Written to requisition.txt")
    press(form, "2r", "u undo")
    expect screen_words(form).contains("Soap on hand 600")
    expect screen_words(form).contains("Soap 2,000 600 0 1,400")
    expect saved_request().supplies[0].received
    press(form, "4", "is out of date")
    press(form, "w", "Written to requisition.txt")
    expect read_file("camp/requisition.txt") is some(text)
      and single_spaced(text).contains("Soap bars 2,000 600 0 1,400 0")
      and text.contains("101 kits and 8 cartons\n  Weight   410.8 kg")

    quit(form)
    reopened = open_form(with_delta)
    press(reopened, "2", "To request")
    expect screen_words(reopened).contains("Soap on hand 600")
  })
}

test "one u takes back a receipt, even if r was pressed twice" with scenarios {
  on_machine(() => {
    form = open_saved(soap_on_its_way())
    press(form, "2", "To request")
    expect screen_words(form).contains("Soap 2,000 0 600 1,400")
    press(form, "w", "Written to requisition.txt")
    before = read_file("camp/request.json")
    press(form, "2rr", "u undo")
    expect screen_words(form).contains("Soap on hand 600")
    press(form, "u", "Undone:")
    expect screen_words(form).contains("Soap 2027-02-25 600")
    expect screen_words(form).contains("Soap 2,000 0 600 1,400")
    press(form, "4", "Written to requisition.txt")
    expect read_file("camp/request.json") == before
  })
}
