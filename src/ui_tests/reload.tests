// Edits the file while the view is open, and presses r.
import io
import system { FakeDisk }
import ../harness { opened, write_file }
import ../model { Key }

with Fs, Disk, FileInfo, FileControl = FakeDisk.new()

test "a line is mended in an editor, and my move is kept and can be saved" {
  var program = opened("daily 02:00 50m backup\ndaily 02:00 1h 30m index\n", "j>")
  mended = "daily 02:00 50m backup\ndaily 02:00 1h30m index\n"
  write_file(mended)
  program.expect_after("s", ["Not saved: something else has changed the file. Press r to"])
  program.expect_after("r", ["1 move kept, 0 dropped.", "No job is picked."], hidden: [
    "leaves out",
  ])
  program.expect_after("", [" 2 jobs ", "1 unsaved", "Peak 2 at Mon 03:00", "Mon 02:00–03:00"])
  expect Fs.files["jobs"] == mended

  program.expect_after("s", ["Saved"], hidden: ["unsaved"])
  expect Fs.files["jobs"] == "daily 03:00 50m backup\ndaily 02:00 1h30m index\n"
}

test "each job gets one move, in the new file's order, and undo goes no further back" {
  var program = opened("mon 02:00 1h a\nmon 02:00 1h b\n", "j<j...")
  write_file("# new\nmon 02:00 1h b\ntue 09:00 5m c\nmon 02:00 2h a\n")
  program.expect_after("r", ["2 moves kept, 0 dropped.", "Peak 2 at Mon 02:15"])
  program.expect_after("j", ["• b  mon 02:15 for 1h"])
  program.expect_after("j", ["• a  mon 01:00 for 2h"])
  program.expect_after("u", ["a is back at mon 02:00."])
  program.expect_after("u", ["b is back at mon 02:00."])
  program.expect_after("u", ["There's nothing to undo."])
}

test "the moves of a job that's gone and of one that's doubled are dropped" {
  var program = opened("mon 02:00 1h alpha\nmon 02:00 1h beta\nmon 02:00 1h gamma\n", "j.j.j.")
  write_file("mon 02:00 1h beta\ntue 02:00 1h beta\nmon 02:00 1h gamma\noops\n")
  program.expect_after("r", [
    "1 move kept, 2 dropped. First dropped: alpha",
    "1 line that can't be read",
  ])
  program.expect_after("s", ["Saved"])
  expect Fs.files["jobs"] == "mon 02:00 1h beta\ntue 02:00 1h beta\nmon 02:05 1h gamma\noops\n"
}

test "only the part of a move since the last save is made again" {
  var program = opened("mon-fri 00:00 40m export\n", "j,s,")
  expect Fs.files["jobs"] == "sun-thu 23:55 40m export\n"
  write_file("sun-thu 23:55 40m export\nsat 12:00 1h scrub @sun\n")
  program.expect_after("r", ["1 unsaved", "1 job is outside"])
  program.expect_after("j", ["• export  sun-thu 23:50"])
  program.expect_after("u", ["export is back at sun-thu 23:55."], hidden: ["unsaved"])
}

test "a file that hasn't changed leaves the week, the pick and undo alone" {
  var program = opened("mon 02:00 1h a\n".repeat(2), each("j..", "j.s."))
  program.expect_after("r", ["The file hasn't changed.", "• a  mon 02:10"])
  program.expect_after("u", ["a is back at mon 02:05."])
}

test "a file that can't be read leaves them alone too, and isn't brought back" {
  var program = opened("mon 02:00 1h a\n", "j.")
  io.remove("jobs")
  program.expect_after("r", [
    "Can't read the file: ./jobs: no such file",
    "• a  mon 02:05",
    "1 unsaved",
  ])
  expect not Fs.files.has("jobs")
  program.expect_after("u", ["a is back at mon 02:00."])
}

test "a move is judged from the job's new time, by its new limit" {
  (line, counts, time) = each(
    ("mon 02:30 1h a", "1 move kept, 0 dropped", "02:35"),
    ("mon 02:00 1h a @fixed", "0 moves kept, 1 dropped", "02:00"),
    ("mon 02:00 1h a @02:00-03:04", "0 moves kept, 1 dropped", "02:00"),
    ("mon 02:00 1h a @02:00-03:05", "1 move kept, 0 dropped", "02:05"),
    ("mon 02:00 1h a @sat", "1 move kept, 0 dropped", "02:05"),
  )
  var program = opened("mon 02:00 1h a\n", "j.")
  write_file(line)
  program.expect_after("r", [counts])
  program.expect_after("j", ["• a  mon {time}"])
}

test "a move that I made in the editor too is kept where it is, whatever the new limit" {
  var program = opened("mon,tue,wed 02:00 1h alpha\n", "j>")
  write_file("Mon-Wed 3:00 2h alpha {each("@fixed", "", "@03:00-05:00", "@sat")}\n")
  program.expect_after("r", ["1 move kept, 0 dropped.", "Peak 1 at Mon 03:00"], hidden: ["unsaved"])
  program.expect_after("u", ["There's nothing to undo."], hidden: ["dropped"])
  program.expect_after("s", ["There's nothing to save."])
}

test "a move is made again from any other days or start" {
  (edited, moved) = each(
    ("mon-wed 05:00", "mon-wed 06:00"),
    ("mon-thu 03:00", "mon-thu 04:00"),
    ("mon-wed 03:00/6h", "mon-wed 04:00/6h"),
  )
  var program = opened("mon,tue,wed 02:00 1h alpha\n", "j>")
  write_file("{edited} 1h alpha\n")
  program.expect_after("r", ["1 move kept, 0 dropped.", "1 unsaved"])
  program.expect_after("s", ["Saved"])
  expect Fs.files["jobs"] == "{moved} 1h alpha\n"
}

test "a start includes its repeat, so a line with another interval doesn't have my move" {
  var program = opened("mon 02:00/6h 10m a\n", "j>")
  write_file("mon 03:00/4h 10m a\n")
  program.expect_after("r", ["1 move kept, 0 dropped."])
  program.expect_after("s", ["Saved"])
  expect Fs.files["jobs"] == "mon 04:00/4h 10m a\n"
}

test "a line has the move if it has its runs, unless the old line had them too" {
  (key, edited, saved) = each(
    (",", "00:55/60m", "00:55/60m"),
    (">", "1:00/1h", "1:00/1h"),
    (">", "00:00/1h", "01:00/1h"),
    (">", "05:00/1h", "06:00/1h"),
  )
  var program = opened("daily 00:00/1h 5m poll\n", "j{key}")
  write_file("daily {edited} 10m poll\n")
  program.expect_after("r", ["1 move kept, 0 dropped."])
  program.expect_after("s", [], hidden: ["unsaved"])
  expect Fs.files["jobs"] == "daily {saved} 10m poll\n"
}

test "the job that's named is the first dropped in the old file, whatever the reason" {
  var program = opened("mon 02:00 1h one\nmon 02:00 1h two\nmon 02:00 1h three\n", "k.k.k.")
  write_file("mon 02:00 1h three @fixed\nmon 02:00 1h one @fixed\n")
  program.expect_after("r", ["0 moves kept, 3 dropped. First dropped: one"], hidden: ["unsaved"])
}

test "undoing a saved move is a move, but moving a job there and back isn't" {
  var program = opened("mon 02:00 1h a\nmon 02:00 1h b\n", "j.suj.,")
  write_file("mon 02:05 1h a\n")
  program.expect_after("r", ["1 move kept, 0 dropped."])
  program.expect_after("j", ["• a  mon 02:00 for 1h (5m earlier)"])
}

test "a file that has been emptied says so, beside the dropped move" {
  var program = opened("mon 02:00 1h a\n", "j.")
  write_file("")
  program.expect_after("r", ["1 dropped. First dropped: a", "This file has no jobs."])
}

test "an enormous dropped name pushes no notice off the screen" {
  var program = opened("mon 02:00 1h {each("long ", "x", "数").repeat(500)}\n", "j.")
  write_file("mon 02:00 1h b @sat\noops\n")
  program.expect_after("r", [
    "1 dropped.",
    "1 job is outside",
    "1 line that can't be read",
    "q quit",
  ])
}

test "unreadable lines stay counted beside all the rest, until they're mended" {
  contents = "mon 12:00 1h a @tue\nmon 12:00 1h 30m b\nmon 12:00 1h "
  var program = opened(contents + "c")
  program.expect_after("k.", ["1 unreadable line"])
  write_file(contents + "d")
  counts: [Str; 2] = ["1 unreadable line", "1 dropped move"]
  program.expect_after("rwb", counts)
  program.expect_after("", [
    "1 job is outside", "Peak 2", "│• a [outside]", "Better: tue 00:00", "q quit",
  ])
  program.expect_after("\rs", counts, hidden: ["outside", "unsaved"])
  write_file(Fs.files["jobs"].replace("1h 30m", "1h30m"))
  program.expect_after("s", counts)
  program.expect_after("r", ["1 dropped move"], hidden: ["unreadable", "outside"])
}

type LineCount = Int where 2 <= it <= 1200
type WordCount = Int where 1 <= it <= 300
type Keys = List<Key> where it.size <= 3

test "both counts are shown after any keys, however full the screen is, and hide nothing" (
  unreadable: LineCount,
  name_words: WordCount,
  windows: WordCount,
  keys: Keys,
) {
  set_time_limit(120s)
  job = "mon 02:00 1h {"long ".repeat(name_words)}{"@tue ".repeat(windows)}\n"
  typed = "rw{keys.map(key => key.typed).join("")}{each("", "b", ".u")}"

  var plain = opened("mon 02:00 1h gone\n")
  write_file(job)
  expected = plain.screen_after(typed)

  var program = opened("mon 02:00 1h gone\n", "j.")
  write_file(job + "junk\n".repeat(unreadable))
  screen = program.screen_after(typed)
  counts = " {unreadable.with_commas()} unreadable lines, 1 dropped move"
  expect screen.contains(counts)
  expect screen.replace(counts, "{"─".repeat(counts.size)}╯") == expected
}

test "an offer can't be accepted after r" {
  contents = "mon 02:00 1h a\nmon 02:00 1h b\n"
  var program = opened(contents, "j")
  program.expect_after("b", ["Better: "])
  write_file(contents + each("", "# edited"))
  program.expect_after("r\r", ["Peak 2"], hidden: ["unsaved"])
}

test "with nothing to save, s points to r too" {
  var program = opened("mon 02:00 1h a\n")
  write_file("mon 03:00 1h a\n")
  program.expect_after("s", ["Something else has changed the file. Press r to read it again."])
  program.expect_after("r", ["0 moves kept, 0 dropped.", "Peak 1 at Mon 03:00"])
  program.expect_after("s", ["There's nothing to save."])
}
