import system { FakeDisk }
import tasks

fn disk_with(contents: Str) -> FakeDisk {
  var disk = FakeDisk.new()
  disk.files["jobs"] = copy contents.bytes
  disk
}

with Fs, Disk, FileInfo, FileControl = disk_with("old")

test "someone else's edit isn't overwritten" {
  Fs.files["jobs"] = copy "theirs".bytes
  expect save("jobs", "old", "new") fails ChangedByOthers {}
  expect Fs.files["jobs"] == "theirs"
}

test "a file that someone removed isn't brought back" {
  io.remove("jobs")
  expect save("jobs", "old", "new") fails ChangedByOthers {}
  expect not Fs.files.has("jobs")
}

test "of two saves at the same time, one wins and the other is told" {
  edits = ["first", "second"]
  saved = tasks.map(edits, edited => {
    save("jobs", "old", edited) catch ChangedByOthers(_) { return false }
    true
  })

  expect saved.count(did_save => did_save) == 1
  expect Fs.files["jobs"] == edits[if saved[0] { 0 } else { 1 }]
}

test "a power cut leaves the old file or the new one" {
  io.save("jobs", "old")
  Disk.power_loss_after = each(0..12)
  var is_saved = true
  save("jobs", "old", "new") catch _ { is_saved = false }
  Disk.restart(each(0..10))
  expect Fs.files["jobs"] == "new" or (Fs.files["jobs"] == "old" and not is_saved)
}

test "a save that failed at any step can be tried again" {
  Fs.failing_changes = [each(0..10)]
  save("jobs", "old", "new") catch _ { save("jobs", "old", "new") }
  expect Fs.files["jobs"] == "new"
}
