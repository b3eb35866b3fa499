// heatgrid FILE
//
// Shows the recurring jobs in FILE on the terminal, and saves their new times there when asked.
import cli
import io
import screen_io { ScreenIo }
import system
import terminal
import extra/term_ui as ui
import ./app { App }
import ./layout
import ./schedule { Entry }
import ./schedule_file { ScheduleFile }
import ./storage
import ./view
import ./week { Minute }

// The week is made from the file's own bytes, so the claims of App are about that file.
claim before App.new(path, contents) {
  (any io.read(from, _) returned found { from == path and found == contents })
    or any storage.read_again(from) returned found { from == path and found == contents }
}

// The screen opens on the last read of the file. App.reload claims as much of each later week.
claim before run_on_screen(app) {
  storage.read_again never called
    and last io.read(from, _) returned found
    and from == app.file.path
    and app.file.schedule.lines == layout.lines_of(found)
    and layout.describes(found, app.plan.jobs)
}

// Nothing but App.save writes a file, and it does so only by way of these functions.
claim never uses files except [files.read, storage.save]
claim never uses storage.save except [ScheduleFile.save]
claim never uses ScheduleFile.save except [App.save]

// Shows a week of recurring jobs as a heat grid, and lets you move them to flatten the pileups.
// Each line of FILE is DAYS START DURATION NAME, as in: mon-fri 02:00 45m backup
data Options { file: cli.File }

Options is cli.Cli { file as "FILE" }

// How long the program has to finish after a signal such as SIGTERM.
const time_to_stop = 5s

// Takes over the terminal, runs the view until it ends, and then puts the terminal back.
fn run_on_screen(edit app: App) -> ui.Ending {
  (ending, received) = terminal.full_screen(time_to_stop, screen => with ScreenIo = screen.io() {
    // With the mouse off, the terminal's own text selection keeps working.
    ui.run(
      edit app,
      ui.Options { uses_mouse: false },
      (edit draft, edit provider) => with ui.View = edit provider { view.show(edit draft) },
    )
  })

  // If a signal stopped the program, it exits by that signal once main has returned.
  if received is some(signal) { Signals.exit_with_signal(signal) }
  ending
}

// The job's line, if it were `shift` later, without its spacing or comment.
fn moved_line(entry: Entry, shift: Minute) -> LogLine {
  var line = "{entry.timing.text_after(shift)} {entry.duration_text} {entry.name}"
  if entry.limit is not :any_time { line.add(" {entry.limit_text}") }
  system.unquoted_line(line)
}

// The work isn't lost after a reload, a slip of the finger, a signal or a save that failed.
fn list_dropped_and_unsaved_moves(app: App) {
  for move in app.dropped {
    Log.line("heatgrid: dropped: {moved_line(move.entry, move.shift)}")
  }

  for index in app.unsaved() {
    entry = app.file.schedule.entries[index]
    line = moved_line(entry, app.plan.jobs[index].shift)
    Log.line("heatgrid: not saved: line {entry.line + 1}: {line}")
  }
}

fn main() -> u8 {
  options = cli.read<Options>("heatgrid") catch e { return cli.report(e) }
  contents = io.read(options.file.path()) catch e { return io.report(1, "heatgrid: {e}") }
  var app = App.new(options.file.path(), contents)
  ending = run_on_screen(edit app) catch e {
    list_dropped_and_unsaved_moves(app)
    return io.report(1, "heatgrid: can't use the terminal: {e}")
  }

  list_dropped_and_unsaved_moves(app)
  match ending {
    :quit => 0
    :interrupted => 130  // as a shell reports Ctrl-C
  }
}
