// Saving the request as it changes, even when the disk fails.
import server/scenarios { becomes_true, main_host, power_loss, read_file }
import ../fixtures { group_of_hundred, riverside }
import ../main {
  add_group, on_machine, open_form, open_saved, press, printed, saved_request, screen,
}
import ../request { Request }

test "an entry that's on the screen is kept, however the form ends" with scenarios {
  on_machine(() => {
    form = open_form()
    press(form, add_group("School"), "100 households")
    form.signal(each(:kill, :term))
    _ = form.wait_for_exit(10s)
    press(open_form(), "", "100 households")
  })
}

test "a failed save is shown, and tried again" with scenarios {
  on_machine(() => {
    form = open_form()
    main_host().edit_disk(disk => disk.free_bytes = 0)
    press(form, add_group("School"), "Not saved")
    main_host().edit_disk(disk => disk.free_bytes = 1 << 20)
    expect becomes_true(5s, () => not screen(form).contains("Not saved"))
    expect read_file("camp/request.json") is some(saved) and saved.contains("School")
  })
}

test "an entry that's waiting for its retry is saved when a signal ends the form" with scenarios {
  on_machine(() => {
    form = open_form()
    main_host().edit_disk(disk => disk.free_bytes = 0)
    press(form, add_group("School"), "Not saved")
    main_host().edit_disk(disk => disk.free_bytes = 1 << 20)
    expect saved_request().groups.is_empty()
    form.signal(each(:term, :hup, :int))
    _ = form.wait_for_exit(10s)
    expect saved_request().groups == [group_of_hundred("School")]
  })
}

test "a request that can't be saved is printed at the end" with scenarios {
  on_machine(() => {
    form = open_form()
    main_host().edit_disk(disk => disk.free_bytes = 0)
    form.type_text(add_group("School") + "q")
    expect form.wait_for_exit(5s) == 1 and printed(form, `"name": "School"`)
  })
}

test "whatever fails during a save, the earlier entries are kept" with scenarios {
  // Delta's catalog is quick to search, which leaves the simulation time for every fault.
  earlier = Request { ..riverside(), agency: "Delta Aid" }
  on_machine(() => {
    form = open_saved(earlier)
    simulate(() => {
      form.type_text(add_group("School") + "q")
      _ = form.wait_for_exit(1m)
    })

    power_loss()
    var added = copy earlier
    added.groups.push(group_of_hundred("School"))
    expect saved_request() == added or (saved_request() == earlier and form.exit_code() != 0)
  })
}
