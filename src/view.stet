// How the screen is laid out, and what each key does.
import extra/term_ui as ui
import extra/tui { Style }
import ./app { App, Command }
import ./cell
import ./dialogs
import ./grid
import ./heat
import ./messages
import ./styles { caution, muted }
import ./week { days_per_week, hours_per_day, moment_text }

// Below the hour's list, a job's name and its limit wrap. They're cut after this many rows' worth
// of text, so that a huge one doesn't push the reply off the screen.
const name_rows = 2
const limit_rows = 3

// This runs again after every key, so change the state only inside a handler.
pub fn show(edit app: App) {
  // This measures the whole screen, so that a long reply doesn't resize the grid.
  ui.with_size((columns, rows) => {
    header(app, is_wide: columns >= 70)

    // The grid gets up to half of the rows.
    rows_per_day = max(rows / 2 / days_per_week, 1)
    ui.canvas(height: :fixed(grid.height(rows_per_day)), (edit frame) => {
      grid.draw(edit frame, app, rows_per_day)
    })

    with_footer(messages.left_out_counts(app), () => cell.show(app))
    outside_notice(app.plan.outside_count())
    picked_job(app, columns)
    show_reply(app, columns)
    ui.label(
      "←↑↓→ look  Tab pick  , . nudge  b better time  u undo  s save  ? help  q quit",
      style: muted,
    )
  })

  handle_keys(edit app)
  dialogs.show(edit app)
}

table command_for(key: tui.Key, mods: tui.Mods) -> Command? {
  :left      | :plain => :look(-1)
  :right     | :plain => :look(1)
  :up        | :plain => :look(-hours_per_day)
  :down      | :plain => :look(hours_per_day)
  :char('p') | :plain => :look_at_peak
  :tab       | :plain => :pick_next
  :char('j') | :plain => :pick_next
  :tab       | :shift => :pick_previous
  :char('k') | :plain => :pick_previous
  :char('w') | :plain => :pick_outside
  :char('[') | :plain => :nudge(-1)
  :char(']') | :plain => :nudge(1)
  :char(',') | :plain => :nudge(-5)
  :char('.') | :plain => :nudge(5)
  :char('<') | :plain => :nudge(-60)
  :char('>') | :plain => :nudge(60)
  :char('u') | :plain => :undo
  :char('b') | :plain => :suggest
  :enter     | :plain => :accept
  _          | _      => none
}

fn handle_keys(edit app: App) {
  if ui.is_pressed(:char('?')) { app.dialog = :help }
  if ui.is_pressed(:char('e')) { app.dialog = :unreadable_lines }
  if ui.is_pressed(:char('s')) { app.save() }
  if ui.is_pressed(:char('r')) { app.reload() }
  if ui.is_pressed(:char('q')) {
    if app.unsaved().is_empty() { ui.quit() } else { app.dialog = :quit }
  }

  ui.on_event(event => {
    :key(key, mods) = event else return false
    command = command_for(key, mods) else return false
    app.perform(command)
    true
  })
}

fn header(app: App, is_wide: Bool) {
  peak = app.plan.peak()
  unsaved = app.unsaved().size
  ui.row(gap: 2, () => {
    ui.label(app.file.path.display(), style: Style { bold: true }, width: :fill)
    if unsaved > 0 { ui.label("{unsaved} unsaved", style: caution) }

    if is_wide { ui.label(app.plan.jobs.size.with_noun("job", "jobs")) }
    if is_wide and peak != app.peak_as_read { ui.label("Opened at peak {app.peak_as_read}") }
    if peak > 0 {
      ui.label(
        " Peak {peak} at {moment_text(app.plan.peak_minute())} ",
        style: heat.style(peak, app.peak_as_read),
      )
    }
  })
}

// Writes these at the right end of the panel's bottom border, where they take no row from the rest.
fn with_footer(notices: [Text], panel: fn()) {
  if notices.is_empty() { return panel() }

  ui.row(height: :fill, () => {
    panel()

    // A panel has no footer, so this is an overlay, which goes just below the element before it.
    // This column gives it such an element at the panel's right edge. With no width, the column
    // takes nothing from the panel, and the overlay is pushed left until it fits on the screen.
    ui.column(width: :fixed(0), () => {
      ui.spacer()
      style = Style { ..caution, bold: true, reverse: true }
      ui.overlay(:below, () => ui.label(" {notices.join(", ")} ", style: style))

      // This takes the column's last row, so the spacer ends just above the panel's border.
      ui.label("")
    })
  })
}

// This comes before the picked job and the reply, so that long ones can't push it off the screen.
fn outside_notice(count: Int) {
  if count > 0 { ui.label(messages.outside_text(count), style: caution) }
}

// The list cuts names short, so this is where a long one can be read.
fn picked_job(app: App, columns: Size) {
  index = app.picked else return ui.label("No job is picked.", style: muted)
  entry = app.file.schedule.entries[index]
  shift = app.plan.jobs[index].shift
  moved = if shift == 0 { "" } else { " ({week.shift_text(shift)})" }
  limit = if entry.limit is :any_time {
    ""
  } else {
    "  {tui.truncate(entry.limit_text, limit_rows * columns)}"
  }

  ui.styled_text([
    tui.Run {
      text: "• {tui.truncate(entry.name, name_rows * columns)}",
      style: Style { bold: true },
    },
    tui.Run { text: "  {app.timing_text(index)} for {entry.duration_text}{moved}{limit}" },
    tui.Run { text: if app.plan.is_outside[index] { " [outside]" } else { "" }, style: caution },
  ])
}

fn show_reply(app: App, columns: Size) {
  said = messages.for_reply(app, name_width: name_rows * columns)

  // The reply keeps a row even when there's nothing to say, so that the list doesn't jump.
  if said.is_empty() { ui.label("") }
  for message in said {
    match message {
      :note(text) => ui.text(text)
      :warning(text) => ui.text(text, style: Style { ..caution, bold: true })
      :offer(text) => ui.text(text, style: Style { color: :green, bold: true })
      :effect(text) => ui.text(text, style: Style { color: :green })
    }
  }
}
