// Saving with s. app.tests has the saves that fail partway or meet another.
import system { FakeDisk }
import ../harness { Program, down, left, night, opened, right, screen_after, up }

with Fs, Disk, FileInfo, FileControl = FakeDisk.new()

test "nothing is written until s is pressed" {
  expect screen_after("j.j.").contains("2 unsaved") and Fs.files["jobs"] == night
  expect screen_after("j.,s").contains("There's nothing to save.")
}

test "s saves the times that moved" {
  screen = screen_after("j.j<<<s")
  expect screen.contains("Saved the new times of 2 jobs.") and not screen.contains("unsaved")
  expect Fs.files["jobs"]
    == night.replace("02:00", "02:05").replace("mon-fri  02:20", "sun-thu  23:20")
}

test "a saved move can be undone, and saved again" {
  expect screen_after("j.su").contains("1 unsaved")
  expect screen_after("j.s.suus").contains("Saved") and Fs.files["jobs"] == night
}

test "a save that fails says why, and keeps the moves" {
  Fs.free_bytes = 0
  screen = screen_after("j.s")
  expect screen.contains("Not saved: ") and screen.contains("1 unsaved")
  expect Fs.files["jobs"] == night
}

const session_keys: [Str; 14] = [
  up,
  down,
  left,
  right,
  "p",
  "j",
  "k",
  ",",
  "]",
  "<",
  "u",
  "b",
  "\r",
  "s",
]

test "after any keys, the saved file opens with the same load at every minute" (choices: List<u8>) {
  set_time_limit(120s)
  typed = choices.map(choice => session_keys[choice % session_keys.size]).join("")
  program = opened(night, "j<<{typed}s")
  expect Program.open().app.plan.load == program.app.plan.load
}
