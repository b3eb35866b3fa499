// How the screen is laid out, and what each key does.
import extra/term_ui as ui
import extra/tui { Style }
import ./app { App, Command }
import ./cell
import ./grid
import ./heat
import ./week { days_per_week, hours_per_day, moment_text }

const muted = Style { dim: true }

// This runs again after every key, so change the state only inside a handler.
pub fn show(edit app: App) {
  header(app)
  ui.with_size((_, rows) => {
    // The grid gets about half of the rows.
    rows_per_day = max(rows / 2 / days_per_week, 1)
    ui.canvas(height: :fixed(grid.height(rows_per_day)), (edit frame) => {
      grid.draw(edit frame, app, rows_per_day)
    })

    cell.show(app)
  })

  picked_line(app)
  reply_line(app)
  ui.label("←↑↓→ look  Tab pick  , . nudge  u undo  q quit", style: muted)
  handle_keys(edit app)
}

table command_for(key: tui.Key, mods: tui.Mods) -> Command? {
  :left      | :plain => :look(-1)
  :right     | :plain => :look(1)
  :up        | :plain => :look(-hours_per_day)
  :down      | :plain => :look(hours_per_day)
  :char('p') | :plain => :look_at_peak
  :tab       | :plain => :pick_next
  :char('j') | :plain => :pick_next
  :tab       | :shift => :pick_previous
  :char('k') | :plain => :pick_previous
  :char('[') | :plain => :nudge(-1)
  :char(']') | :plain => :nudge(1)
  :char(',') | :plain => :nudge(-5)
  :char('.') | :plain => :nudge(5)
  :char('<') | :plain => :nudge(-60)
  :char('>') | :plain => :nudge(60)
  :char('u') | :plain => :undo
  _          | _      => none
}

fn handle_keys(edit app: App) {
  if ui.is_pressed(:char('q')) { ui.quit() }
  ui.on_event(event => {
    :key(key, mods) = event else return false
    command = command_for(key, mods) else return false
    app.perform(command)
    true
  })
}

fn header(app: App) {
  peak = app.plan.peak()
  ui.row(gap: 2, () => {
    ui.label(app.file_name, style: Style { bold: true }, width: :fill)
    ui.label(app.plan.jobs.size.with_noun("job", "jobs"))
    if peak != app.opening_peak { ui.label("Opened at peak {app.opening_peak}") }
    if peak > 0 {
      ui.label(
        " Peak {peak} at {moment_text(app.plan.peak_minute())} ",
        style: heat.style(peak, app.opening_peak),
      )
    }
  })
}

fn picked_line(app: App) {
  index = app.picked else return ui.label("No job is picked.", style: muted)
  entry = app.schedule.entries[index]
  shift = app.plan.jobs[index].shift
  moved = if shift == 0 { "" } else { " ({week.shift_text(shift)})" }
  ui.row(() => {
    ui.label("• {entry.name}", style: Style { bold: true }, width: :at_most(28))
    ui.label("  {app.timing_text(index)} for {entry.duration_text}{moved}")
  })
}

fn reply_line(app: App) {
  match app.reply {
    :nothing => ui.label("")
    :note(text) => ui.text(text)
    :warning(text) => ui.text(text, style: Style { color: :yellow, bold: true })
  }
}
