// Nudging a job that has no limit, and undoing moves.
import system { FakeDisk }
import ../harness { background_of, frame_after, left, right, screen_after }

with Fs, Disk, FileInfo, FileControl = FakeDisk.new()

test "a nudge needs a picked job" { expect screen_after(".").contains("Pick a job first") }

test "each key nudges by its own step" {
  (key, expected) = each(
    ("[", "01:59 for 30m (1m earlier)"),
    ("]", "02:01 for 30m (1m later)"),
    (",", "01:55 for 30m (5m earlier)"),
    (".", "02:05 for 30m (5m later)"),
    ("<", "01:00 for 30m (1h earlier)"),
    (">", "03:00 for 30m (1h later)"),
  )
  expect screen_after("j{key}").contains("daily {expected}")
}

test "a nudge changes the cells of all the job's runs at once" {
  screen = screen_after("j<")
  expect screen.contains("Tue  ·  1•[2]") and screen.contains("Sun  ·  1• · ")
  expect screen.contains("Opened at peak 3") and screen.contains("Peak 2 at Tue 02:25")
  expect background_of(frame_after("j<"), "[2]") == :numbered(71)
}

test "undo takes back moves in order, whichever job is picked" {
  expect screen_after("j.j>u").contains("Undone: export is back at mon-fri 02:20.")
  expect screen_after("j.j>uu{left}{right}") == screen_after("j")
  expect screen_after("j.uu").contains("There's nothing to undo.")
}
