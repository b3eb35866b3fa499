// Asking with b for a better start for a job that has no limit, and accepting it.
import system { FakeDisk }
import ../harness { right, screen_after, up }

with Fs, Disk, FileInfo, FileControl = FakeDisk.new()

test "b offers a better time, and Enter takes it" {
  offered = screen_after("jb")
  expect offered.contains("Better: daily 01:50 (10m earlier).") and offered.contains("Peak 3 at")
  expect offered.contains("The week's peak falls from 3 to 2.")

  accepted = screen_after("jb\r")
  expect accepted.contains("backup  daily 01:50") and accepted.contains("Peak 2 at")
  expect screen_after("jb\r\r") == accepted
  expect screen_after("jb\ru").contains("backup is back at daily 02:00")
}

test "an offer that leaves the peak alone says what it does improve" {
  (contents, gain) = each(
    ("mon 00:00 5m a\nmon 00:00 5m b", "worst pileup falls from 2 to 1."),
    ("mon 00:00 15m a\ndaily 00:00/10m 5m b", "time at 2 at once falls from 10m to 5m."),
    (
      "mon 00:00 2m a\ndaily 00:00/2m 1m b\ndaily 00:00/2m 1m c\nmon 00:01 1m d",
      "overlap with others falls from 3m to 2m.",
    ),
  )

  // The cursor starts at this larger pileup, and Up takes it to the first job.
  larger = "tue 00:07 1m elsewhere\n".repeat(5)
  expect screen_after("{up}jb", larger + contents)
    .contains("The peak stays 5, but this job's {gain}")
}

test "it says so if nothing helps" {
  expect screen_after("kb").contains("No other start time helps report.")
  expect screen_after("b").contains("Pick a job first")
}

test "asking again gives the same answer, unless the week has changed" {
  expect screen_after("jbb") == screen_after("jb") and screen_after("kbb") == screen_after("kb")
  expect screen_after("jbb\r") == screen_after("jb\r")
  expect screen_after("jb\rb").contains("No other start time helps backup.")
  expect screen_after("jb\rbub").contains("Better: daily 01:50")
}

test "an offer can't be accepted after another command" {
  key = each(".", "u", "j", "w", right)
  expect screen_after("j]b{key}\r").lines()[..10] == screen_after("j]{key}").lines()[..10]
}

test "Enter doesn't take an offer that a dialog is covering" {
  key = each("?", "e", "q")
  expect screen_after("j]b{key}\r\x1b") == screen_after("j]b")
}
