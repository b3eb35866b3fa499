import tasks
import ./harness { disk_with, write_file }

with Fs, Disk, FileInfo, FileControl = disk_with("old")

fn save_over_old(revised: Str) { save("jobs", [copy "old".bytes], revised) }

test "someone else's edit isn't overwritten" {
  write_file("theirs")
  expect save_over_old("new") fails ChangedByOthers {}
  expect Fs.files["jobs"] == "theirs"
}

test "a file that someone removed isn't brought back" {
  io.remove("jobs")
  expect save_over_old("new") fails ChangedByOthers {}
  expect not Fs.files.has("jobs")
}

test "of two saves at the same time, one wins and the other is told" {
  edits = ["first", "second"]
  saved = tasks.map(edits, edited => {
    save_over_old(edited) catch ChangedByOthers(_) { return false }
    true
  })

  expect saved.count(did_save => did_save) == 1
  expect Fs.files["jobs"] == edits[if saved[0] { 0 } else { 1 }]
}

test "a power cut leaves the old file or the new one" {
  io.save("jobs", "old")
  Disk.power_loss_after = each(0..12)
  var is_saved = true
  save_over_old("new") catch _ { is_saved = false }
  Disk.restart(each(0..10))
  expect Fs.files["jobs"] == "new" or (Fs.files["jobs"] == "old" and not is_saved)
}

test "a save that failed at any step can be tried again" {
  Fs.failing_changes = [each(0..10)]
  save_over_old("new") catch _ { save_over_old("new") }
  expect Fs.files["jobs"] == "new"
}

test "a save that worked at the second try survives a power cut" {
  io.save("jobs", "old")
  Fs.failing_changes = [each(0..10)]
  save_over_old("new") catch _ { save_over_old("new") }
  Disk.restart(each(0..10))
  expect Fs.files["jobs"] == "new"
}

test "a file that can't be read may hold anything" {
  expect may_hold("jobs", "old") and not may_hold("jobs", "new")
  Fs.denied = ["jobs"]
  expect may_hold("jobs", "new")
}
