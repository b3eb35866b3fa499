// How the screen is laid out, and what each key does.
import extra/term_ui as ui
import extra/tui { Run, Style }
import ./app { App }
import ./cell
import ./grid
import ./heat
import ./week { days_per_week, hours_per_day, moment_text }

// This runs again after every key, so change the state only inside a handler.
pub fn show(edit app: App) {
  header(app)
  ui.with_size((_, rows) => {
    // The grid gets about half of the rows.
    rows_per_day = max(rows / 2 / days_per_week, 1)
    ui.canvas(height: :fixed(grid.height(rows_per_day)), (edit frame) => {
      grid.draw(edit frame, app, rows_per_day)
    })

    cell.show(app)
  })

  ui.label("←↑↓→ look  q quit", style: Style { dim: true })
  handle_keys(edit app)
}

fn handle_keys(edit app: App) {
  if ui.is_pressed(:left) { app.move_cursor(-1) }
  if ui.is_pressed(:right) { app.move_cursor(1) }
  if ui.is_pressed(:up) { app.move_cursor(-hours_per_day) }
  if ui.is_pressed(:down) { app.move_cursor(hours_per_day) }
  if ui.is_pressed(:char('q')) { ui.quit() }
}

fn header(app: App) {
  peak = app.plan.peak()
  ui.row(gap: 2, () => {
    ui.label(app.file_name, style: Style { bold: true }, width: :fill)
    ui.label(app.plan.jobs.size.with_noun("job", "jobs"))
    if peak > 0 {
      ui.label(
        " Peak {peak} at {moment_text(app.plan.peak_minute())} ",
        style: heat.style(peak, app.opening_peak),
      )
    }
  })
}
