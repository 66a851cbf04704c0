import sim
import system { FakeDisk }
import ./fixtures { riverside }

with Fs, Disk, FileInfo, FileControl = FakeDisk.new()

test "a request that's known to be saved outlasts a failing disk and a power cut" {
  io.make_folders("camp")
  var storage = Storage.open("camp")
  original = riverside()
  longer = Request { ..original, days: 60 }
  storage.save(original)

  simulate(() => {
    storage.save(longer) catch _ {}
    storage.save(original) catch _ {}
  })

  Disk.restart(Sim.below(9))
  found = Storage.open("camp").saved
  expect found == original or found == longer
  expect storage.saved is none or found == storage.saved
}

test "a save that fails halfway isn't taken for somebody else's" {
  io.make_folders("camp")
  var storage = Storage.open("camp")
  simulate(() => {
    for days in 1..=3 {
      storage.save(Request { ..riverside(), days }) catch _ {}
    }
  })

  storage.save(riverside())
  expect Storage.open("camp").saved == riverside()
}

test "a request that hasn't changed isn't written again, however its file is laid out" {
  compact = `{"first_day": "2027-02-01"}`
  Fs.files["camp/request.json"] = copy compact.bytes
  var storage = Storage.open("camp")
  storage.save(Request.from_json(compact))
  expect Fs.changes_tried == 0
}

test "saving goes on once a renamed folder has its name back" {
  io.make_folders("camp")
  var storage = Storage.open("camp")
  storage.save(riverside())
  longer = Request { ..riverside(), days: 60 }
  io.rename("camp", "march")
  expect storage.save(longer) fails :unwritable(_)
  expect not io.exists("camp")
  io.rename("march", "camp")
  storage.save(longer)
  expect Storage.open("camp").saved == longer
}
