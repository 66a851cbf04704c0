// Typing, accepting and canceling an entry.
import server/scenarios { read_file }
import ../fixtures { group_of_hundred, riverside }
import ../main { add_group, on_machine, open_form, open_saved, press, saved_request, with_sample }

test "Esc on its own cancels an entry" with scenarios {
  on_machine(() => {
    form = open_form()
    press(form, "aSchool", "Esc cancel")
    press(form, "\x1b", "a add")
    expect saved_request().groups.is_empty()
  })
}

test "Alt-D in an entry doesn't delete the row that's being edited" with scenarios {
  on_machine(() => {
    form = open_form()
    press(form, add_group("School"), "100 households")
    form.type_text("\r\x1bd\x03")
    _ = form.wait_for_exit(5s)
    expect saved_request().groups == [group_of_hundred("School")]
  })
}

test "no key that's pressed with Alt closes an entry, or acts as a command" with scenarios {
  key = each("abcdefghijklmnopqrstuvwxyz123456\x7f".char_list())
  on_machine(() => {
    form = open_saved(riverside(), with_sample)
    press(form, add_group("School"), "300 households")
    before = saved_request()
    press(form, "\r\r\x1b{key}\x1b[Bmark", "5mark")
    expect saved_request() == before and read_file("camp/requisition.txt") is none
  })
}
