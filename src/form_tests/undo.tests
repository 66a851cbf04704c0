// Undo, and the line that says what it took back.
import server/scenarios { write_file }
import ../fixtures { request_for }
import ../main {
  add_group, changed_outside, on_machine, open_saved, press, screen, wait_for_retries,
}

test "the line that says what was undone outlasts the retries of a save" with scenarios {
  on_machine(() => {
    form = open_saved(request_for(["Old"]))
    write_file("camp/request.json", request_for(["Theirs"]).to_json())
    press(form, "{add_group("School")}u", "Undone: added the group School.")
    wait_for_retries(3)
    expect screen(form).contains("Undone:") and screen(form).contains(changed_outside)
  })
}
