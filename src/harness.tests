// Runs the program on a fake disk, with no terminal. Its schedule is in a file named jobs.
import system { FakeDisk }
import extra/term_ui as ui
import extra/tui { Frame }
import ./app { App }
import ./view

// This only tells the helpers which fake `Fs` is. Each test file provides its own disk.
with Fs, Disk, FileInfo, FileControl = FakeDisk.new()

pub const up = "\x1b[A"
pub const down = "\x1b[B"
pub const right = "\x1b[C"
pub const left = "\x1b[D"

const usual_size = (80, 24)

pub const night = """
  # Three jobs meet on Tuesday.
  daily    02:00  30m  backup
  mon-fri  02:20  20m  export
  tue      02:25  10m  vacuum
  tue      02:50  20m  report
  """

pub fn disk_with(contents: Str) -> FakeDisk {
  var disk = FakeDisk.new()
  disk.files["jobs"] = copy contents.bytes
  disk
}

// Replaces the file, as an editor would.
pub fn write_file(contents: [u8]) { Fs.files["jobs"] = copy contents }

// The view, open on the file.
pub type Program { pub readonly app: App, session: ui.Session }

// Opens the file as it is now, on a screen with this many columns and rows.
pub fn Program.open(size: (Int, Int) = usual_size) -> Program {
  Program { app: App.new("jobs", Fs.files["jobs"]), session: ui.Session.new(size) }
}

pub fn Program.frame_after(edit self, keys: Str) -> Frame {
  @session.send_keys(keys)
  @session.render((edit provider) => with ui.View = edit provider { view.show(edit @app) })
}

// Returns the text on the screen after these keys are typed.
pub fn Program.screen_after(edit self, keys: Str) -> Text { @frame_after(keys).text() }

pub fn Program.expect_after(edit self, keys: Str, shown: [Str], hidden: [Str] = []) {
  screen = @screen_after(keys)
  for text in shown { expect screen.contains(text) }
  for text in hidden { expect not screen.contains(text) }
}

// Opens a file with these contents, and types these keys. The test can then edit it and type more.
pub fn opened(contents: Str, keys: Str = "") -> Program {
  write_file(contents)
  var program = Program.open()
  _ = program.frame_after(keys)
  program
}

// These two open a file afresh, for a test that only looks at the screen once.
pub fn frame_after(keys: Str, contents: Str = night, size: (Int, Int) = usual_size) -> Frame {
  write_file(contents)
  var program = Program.open(size)
  program.frame_after(keys)
}

pub fn screen_after(keys: Str, contents: Str = night, size: (Int, Int) = usual_size) -> Text {
  frame_after(keys, contents, size).text()
}

pub fn background_of(frame: Frame, text: Str) -> tui.Color? {
  for row in frame.runs() {
    if row.first_where(run => run.text == text) is some(run) { return run.style.background }
  }

  none
}

pub fn line_with(screen: Str, text: Str) -> Str {
  screen.lines().first_where(line => line.contains(text)) else panic("no {text} in {screen}")
}

// So that it doesn't matter where a row ends.
pub fn without_blanks(text: Str) -> Text { text.replace(" ", "").replace("\n", "") }
