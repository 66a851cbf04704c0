// Opening a request, and quitting.
import server/scenarios { read_file, run_command, write_file }
import ../fixtures { date, request_for, riverside }
import ../main { add_group, on_machine, open_form, open_saved, press, printed, saved_request }
import ../request { Request }

test "a new request starts today, and lasts 30 days" with scenarios {
  on_machine(() => {
    _ = open_form()
    expect saved_request() == Request { first_day: date("2027-03-01"), days: 30 }
  })
}

test "a second form can't open the same request" with scenarios {
  on_machine(() => {
    first = open_form()
    second = run_command("camp")
    expect second.exit_code == 1 and second.stderr.contains("open in another form")
    press(open_form("village"), add_group("School"), "100 households")
    press(first, add_group("School"), "100 households")
  })
}

test "a request that can't be used is left alone" with scenarios {
  (contents, reason) = each(
    ("shopping list", "can't read request.json"),
    (riverside().to_json().replace("120", "100000000"), "at most 100,000,000 people"),
  )
  on_machine(() => {
    write_file("camp/request.json", contents)
    ended = run_command("camp")
    expect ended.exit_code == 1 and ended.stderr.contains(reason)
    expect read_file("camp/request.json") == contents
  })
}

test "it says so if there's no terminal" with scenarios {
  on_machine(() => {
    ended = run_command("camp")
    expect ended.exit_code == 1 and ended.stderr.contains("can't use the terminal")
  })
}

test "q is a success, and Ctrl-C isn't" with scenarios {
  (key, code) = each(("q", 0), ("\x03", 130))
  on_machine(() => {
    form = open_form()
    form.type_text(key)
    expect form.wait_for_exit(1s) == code
  })
}

test "Ctrl-C exits with 1 if the request had to be printed" with scenarios {
  on_machine(() => {
    form = open_saved(request_for(["Old"]))
    write_file("camp/request.json", "x")
    form.type_text("\x03")
    expect form.wait_for_exit(5s) == 1 and printed(form, request_for(["Old"]).to_json())
    expect read_file("camp/request.json") == "x"
  })
}
