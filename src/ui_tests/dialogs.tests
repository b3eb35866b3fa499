// The help, and the question before quitting. main.tests has the ways that the program ends.
import system { FakeDisk }
import ../harness { opened, screen_after }

with Fs, Disk, FileInfo, FileControl = FakeDisk.new()

test "? shows the keys, until it's closed" {
  expect screen_after("?").contains("Nudge it 1 hour") and screen_after("?").contains("close")
  expect screen_after(each("??", "?q", "?\x1b")) == screen_after("")
}

test "the help explains limits and w, and all of it is on the screen" {
  screen = screen_after("?")
  expect screen.contains("w            Pick the next job that's outside")
  expect screen.contains("@fixed") and screen.contains("@mon-fri 00:00-07:00")
  expect screen.contains("Look at another hour") and screen.contains("close")
}

test "the help explains r, and fits from its first line to its last" {
  var program = opened("mon 02:00 1h a\n")
  program.expect_after("?", ["Look at another hour", "r            Read the file again", "close"])
}

test "the grid's keys do nothing while it asks about quitting, and Esc goes back" {
  expect screen_after("j.q>\x1b") == screen_after("j.")
}
