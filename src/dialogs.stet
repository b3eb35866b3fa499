// The boxes that open over the grid.
import extra/term_ui as ui
import ./app { App }
import ./schedule { Unreadable }
import ./styles { caution }

pub fn show(edit app: App) {
  dialog = app.dialog else return
  match dialog {
    :help => help(edit app)
    :unreadable_lines => unreadable_lines(edit app)
    :quit => confirm_quit(edit app)
  }
}

const help_text = """
  ← → ↑ ↓      Look at another hour or day
  p            Go to the next hour that's at the week's peak
  Tab, j  k    Pick the next or previous job in this hour
  w            Pick the next job that's outside its windows
  [  ]   ,  .  Nudge it 1 minute, or 5, earlier or later
  <  >         Nudge it 1 hour
  b            Ask for a better start time. Enter accepts it
  u            Undo the last move
  s            Save
  r            Read the file again, and keep unsaved moves
  e            List the lines that can't be read
  q            Quit

  A job is a line of DAYS START DURATION NAME:
    mon-fri   02:00             45m     backup
    daily     00:10/6h          90s     sync, every six hours
    sat,sun   09:00-17:00/30m   5m      poll, from nine to five
  A limit may follow NAME. @fixed keeps the job where it is, and
  one or more windows say when it may run, from start to end:
    @22:00-06:00   @sat,sun   @mon-fri 00:00-07:00
  """

fn help(edit app: App) {
  ui.dialog("help", "Help", width: :fixed(70), () => {
    ui.text(help_text)
    close_at_a_key(edit app, '?')
  })
}

fn unreadable_lines(edit app: App) {
  unreadable = copy app.file.schedule.unreadable
  ui.dialog("unreadable", "Lines that can't be read", width: :percent(90), () => {
    if unreadable.is_empty() {
      ui.label("Every line was read.")
    } else {
      ui.scroll_list("lines", unreadable.size, height: :fixed(min(unreadable.size * 2, 12)), at => {
        Unreadable { line, problem } = unreadable[at]
        ui.label("{line + 1}: {app.file.schedule.lines[line].trim().utf8_lossy()}")
        ui.label("  {problem.message}", style: caution)
      })

      ui.label("Saving keeps these as they are.")
    }

    close_at_a_key(edit app, 'e')
  })
}

// The key that opened a dialog closes it too.
fn close_at_a_key(edit app: App, opening_key: Char) {
  if ui.is_pressed(:escape, help: "close")
      or ui.is_pressed(:char('q'))
      or ui.is_pressed(:char(opening_key)) {
    app.dialog = none
  }

  ui.label("")
  ui.key_help()
}

fn confirm_quit(edit app: App) {
  ui.dialog("quit", "Save before you quit?", () => {
    ui.text("The new times of {app.unsaved().size.with_noun("job", "jobs")} aren't saved.\n")
    if ui.is_pressed(:char('s'), help: "save and quit") {
      app.dialog = none
      app.save()

      // If the save failed, the grid stays open to say why.
      if app.unsaved().is_empty() { ui.quit() }
    }

    if ui.is_pressed(:char('d'), help: "discard") { ui.quit() }
    if ui.is_pressed(:escape, help: "go back") { app.dialog = none }
    ui.key_help()
  })
}
