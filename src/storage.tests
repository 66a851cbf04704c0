import sim
import system { FakeDisk }
import ./fixtures { riverside }

with Fs, Disk, FileInfo, FileControl = FakeDisk.new()

test "a request that's known to be saved outlasts a failing disk and a power cut" {
  io.make_folders("camp")
  var storage = Storage.open("camp")
  original = riverside()
  longer = Request { ..original, days: 60 }
  storage.save_changes(original)

  simulate(() => {
    storage.save_changes(longer) catch _ {}
    storage.save_changes(original) catch _ {}
  })

  Disk.restart(Sim.below(9))
  found = Storage.open("camp").saved
  expect found == original or found == longer
  expect storage.saved is none or found == storage.saved
}
