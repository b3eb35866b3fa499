fn names(contents: [u8]) -> List<Text> { Schedule.parse(contents).entries.map(entry => entry.name) }

test "a line gives a job its runs and its name" {
  schedule = Schedule.parse("  sat,sun\t02:00   1h30m  full backup  # to tape\n")
  expect schedule.jobs() == [Job { starts: Frozen.of([7320, 8760]), length: 90 }]
  expect schedule.entries[0].name == "full backup" and schedule.entries[0].duration_text == "1h30m"
}

test "comments and blank lines are neither jobs nor mistakes" {
  schedule = Schedule.parse("# nightly\n\n \t\r\n  #mon 02:00 5m off\n")
  expect schedule.entries.is_empty() and schedule.unreadable.is_empty()
}

test "a # inside a word isn't a comment" { expect names("mon 02:00 5m build#2") == ["build#2"] }

test "files from other systems are read" {
  expect names("\u{feff}mon 02:00 5m a\r\ntue 02:00 5m b\r\n") == ["a", "b"]
  expect names(concat(["mon 02:00 5m caf", [0xe9]])) == ["caf\u{fffd}"]
}

test "an unreadable line is noted, and the rest are still read" {
  schedule =
    Schedule.parse("mon 02:00 5m # no name\n0 2 * * * cron\nmon 02:00 soon a\nmon 02:00 5m b")
  expect schedule.entries.map(entry => entry.line) == [3]
  expect schedule.unreadable == [
    Unreadable { line: 0, problem: :too_few_words },
    Unreadable { line: 1, problem: :bad_days },
    Unreadable { line: 2, problem: :bad_duration },
  ]
}
