// Types into the built program, PROGRAM, on a terminal of its own, and checks what it draws.
//
// This is for a real terminal, a real file and a large schedule. Test screens with a ui.Session.
import exec
import file_details
import io
import net
import settings
import tasks
import extra/tui

// Plays the program's output on `screen`, which is a terminal emulator, until that shows `text`.
fn wait_for(terminal: net.Conn, edit screen: tui.Pane, text: Str) {
  while not screen.frame(0).text().contains(text) {
    output = tasks.limit_waits(60s, () => terminal.next()) catch _ { none }
    _ = screen.push(output else panic("it didn't show {text}, but {screen.frame(0).text()}"))
  }
}

// Opens the file named jobs, types each step's keys and waits for its text, and then quits.
// An `edited` text replaces the file as soon as it has been opened.
fn type_into_program(steps: [(Str, Str)], edited: Str? = none) {
  program = settings.program("PROGRAM") else panic("PROGRAM isn't set")
  options = exec.Start {
    input: :terminal,
    output: :terminal,
    rows: 24,
    columns: 80,
    input_permit: exec.any_input(),
  }

  :started(child) = exec.start("{program} jobs", options) else panic("it didn't start")
  terminal = Exec.stream(child, :input) else panic("it has no terminal")
  var screen = tui.Pane.new(80, 24, 0)
  wait_for(terminal, edit screen, "q quit")
  if edited is some(contents) { io.save("jobs", contents) }

  for (keys, text) in steps {
    terminal.add(keys.bytes)
    wait_for(terminal, edit screen, text)
  }

  terminal.add("q".bytes)

  // Read to the end, since it can't end while the terminal's buffer is full.
  while tasks.limit_waits(60s, () => terminal.next()) is not none {}
  if not exec.wait_for_end(child) is :exited(0) { panic("it didn't end cleanly") }
}

// Does that to a file with these contents, and returns what it holds afterward.
fn play(contents: Str, steps: [(Str, Str)], edited: Str? = none) -> Text {
  io.save("jobs", contents)
  type_into_program(steps, edited)
  io.read_text("jobs")
}

fn flatten_a_pileup() {
  nightly = "# Nightly\ndaily 02:00 30m backup\n???\ndaily 02:00 10m logs\n"
  saved = play(nightly, [
    ("", "Mon  ·  · [2]"),
    ("\x1b[B", "Tue  ·  · [2]"),
    ("\tb", "Better: daily 02:10"),
    ("\r", "Tue  ·  · [1]"),
    ("s", "Saved"),
  ])
  if saved != nightly.replace("02:00 30m", "02:10 30m") { panic("it saved {saved}") }
}

// The first jobs have the most runs and the longest that the notation allows.
fn work_on_a_large_schedule() {
  heaviest = "daily 00:00/1m 7d heavy\n"
  rest = heaviest.repeat(99) + "daily 00:00/1h 10m hourly\n".repeat(10_000)
  saved = play(heaviest + rest, [
    ("", "Peak 1018000 at Mon 00:00"),
    ("\tb", "No other start time helps heavy."),
    (".s", "Saved"),
  ])
  if saved != "daily 00:05/1m 7d heavy\n" + rest { panic("the large file was saved wrongly") }
}

// The last two jobs are outside. One has the most runs that the notation allows.
fn work_on_many_jobs_with_windows() {
  fitting = "daily 02:00 10m nightly @22:00-06:00 @sat,sun @mon-fri 12:00-13:00\n".repeat(10_000)
  outside = "tue 11:00 1h vacuum @22:00-06:00\ndaily 00:00/1m 1m poll @00:00-23:59\n"
  saved = play(fitting + outside, [
    ("", "2 jobs are outside"),
    ("wb", "Better: tue 05:00"),
    ("\r", "1 job is outside"),
    (">", "Not moved"),
    ("wb", "No start fits"),
    ("s", "Saved"),
  ])
  if saved != fitting + outside.replace("11:00", "05:00") { panic("limits were saved wrongly") }
}

// The edit turns the file upside down, and removes the first of the 200 jobs that are moved.
fn read_a_large_schedule_again() {
  var lines = List.filled_by(10_000, number => "daily 02:00 10m job{number} @22:00-06:00\n")
  edited = lines[1..].reversed().join("")
  saved = play(
    lines.join(""),
    [
      ("{"\t.".repeat(200)}s", "Press r to read it again."),
      ("r", "199 moves kept, 1 dropped. First dropped: job0"),
      ("r", "The file hasn't changed."),
      ("s", "Saved"),
    ],
    edited,
  )
  for edit line in lines[..200] { line = line.replace("02:00", "02:05") }
  if saved != lines[1..].reversed().join("") { panic("kept moves were saved wrongly") }
}

// With CR alone, all of these jobs are in one line.
fn keep_large_unreadable_lines() {
  unreadable =
    "{"daily 00:00/1h 10m hourly\r".repeat(10_000)}\n" + "mon 02:00 1h 30m split\n".repeat(10_000)
  saved = play(unreadable + "mon 03:10 10m report\n", [
    ("", "leaves out 10,001 lines"),
    ("e", "lines must end in LF or CR LF"),
    ("e\t>s", "Saved"),
  ])
  if saved != unreadable + "mon 04:10 10m report\n" { panic("unreadable lines were saved wrongly") }
}

// The search takes longest for a job that's always running, or nearly. One has a better start.
fn hold_down_b() {
  held = "b".repeat(400)
  _ = play("daily 00:00/1m 1m poll\nmon 00:00 6d23h crawl\nsun 12:00 1h report\n", [
    ("\tb", "No other start time helps poll."),
    ("{held}\t", "• crawl"),
    ("b", "Better: "),
    ("{held}\rs", "Saved"),
  ])
}

// How long it takes to open the file, go to an hour, and hold down ], the arrows and u there.
fn time_to_hold_keys(contents: Str, to_hour: Str) -> Duration {
  began = Clock.monotonic()
  _ = play(contents, [
    ("\t{to_hour}", "• job0 "),
    ("]".repeat(60), "(1h later)"),
    ("{"\x1b[C\x1b[D".repeat(10)}{"u".repeat(61)}", "nothing to undo"),
  ])
  Clock.monotonic() - began
}

// The last of these jobs have no run in the week's last hour, and many before it.
fn hold_down_keys_late_in_the_week() {
  for (count, times) in [
    (1000, "daily 00:00/1m 10s"),
    (10_000, "daily 00:00/5m 30s"),
    (1000, "mon-sat 00:00/1m 10s"),
  ] {
    contents = List.filled_by(count, number => "{times} job{number}\n").join("")
    early = time_to_hold_keys(contents, "")
    for (hour, keys) in [("Thu 00:00", "\x1b[B\x1b[B\x1b[B"), ("Sun 23:00", "\x1b[D")] {
      late = time_to_hold_keys(contents, keys)
      if late > early * 2 + 2s {
        panic("with {times}, keys took {early} at Mon 00:00 and {late} at {hour}")
      }
    }
  }
}

// The pipe's writer has gone by the time of the save.
fn try_to_save_to_a_named_pipe() {
  io.save("source", "daily 02:00 30m backup\n")
  io.remove("jobs")
  file_details.make_pipe("jobs", 0o600)
  :started(writer) = exec.start("cp source jobs", exec.Start {}) else panic("cp didn't start")
  type_into_program([
    ("\t.s", "Not saved: jobs: it's a pipe"),
    ("r", "Can't read the file: "),
    ("u", "Undone"),
  ])
  if not exec.wait_for_end(writer) is :exited(0) { panic("cp failed") }
  io.remove("jobs")
}

fn save_through_a_symbolic_link() {
  io.save("target", "mon 02:00 1h a\n")
  file_details.chmod("target", 0o640)
  io.remove("jobs")
  file_details.make_symlink("target", "jobs")
  type_into_program([("\t.s", "Saved")])
  if file_details.link_target("jobs") != "target" { panic("the link was changed") }
  if io.read_text("target") != "mon 02:05 1h a\n" { panic("the link's file wasn't saved") }

  details = file_details.metadata("target", follow: false) else panic("the link's file is gone")
  if (details.mode & 0o777) != 0o640 { panic("the permissions were changed") }
  io.remove("jobs")
}

fn main() {
  flatten_a_pileup()
  work_on_a_large_schedule()
  work_on_many_jobs_with_windows()
  read_a_large_schedule_again()
  keep_large_unreadable_lines()
  hold_down_b()
  hold_down_keys_late_in_the_week()
  try_to_save_to_a_named_pipe()
  save_through_a_symbolic_link()
}
