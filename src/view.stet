// How the screen is laid out, and what each key does.
import extra/term_ui as ui
import extra/tui { Style }
import ./advice { Obstacle, Suggestion }
import ./app { App, Command, Reply, opening_reply }
import ./cell
import ./dialogs
import ./grid
import ./heat
import ./week { days_per_week, hours_per_day, minutes_text, moment_text }

const muted = Style { dim: true }

// This runs again after every key, so change the state only inside a handler.
pub fn show(edit app: App) {
  // This measures the whole screen, so that a long reply doesn't resize the grid.
  ui.with_size((columns, rows) => {
    header(app, is_wide: columns >= 70)

    // The grid gets up to half of the rows.
    rows_per_day = max(rows / 2 / days_per_week, 1)
    ui.canvas(height: :fixed(grid.height(rows_per_day)), (edit frame) => {
      grid.draw(edit frame, app, rows_per_day)
    })

    with_footer(loss_counts(app), () => cell.show(app))
    outside_notice(app.plan.outside_count())
    picked_job(app, columns)
    show_reply(app, app.reply, columns)
    ui.label(
      "←↑↓→ look  Tab pick  , . nudge  b better time  u undo  s save  ? help  q quit",
      style: muted,
    )
  })

  handle_keys(edit app)
  dialogs.show(edit app)
}

table command_for(key: tui.Key, mods: tui.Mods) -> Command? {
  :left      | :plain => :look(-1)
  :right     | :plain => :look(1)
  :up        | :plain => :look(-hours_per_day)
  :down      | :plain => :look(hours_per_day)
  :char('p') | :plain => :look_at_peak
  :tab       | :plain => :pick_next
  :char('j') | :plain => :pick_next
  :tab       | :shift => :pick_previous
  :char('k') | :plain => :pick_previous
  :char('w') | :plain => :pick_outside
  :char('[') | :plain => :nudge(-1)
  :char(']') | :plain => :nudge(1)
  :char(',') | :plain => :nudge(-5)
  :char('.') | :plain => :nudge(5)
  :char('<') | :plain => :nudge(-60)
  :char('>') | :plain => :nudge(60)
  :char('u') | :plain => :undo
  :char('b') | :plain => :suggest
  :enter     | :plain => :accept
  _          | _      => none
}

fn handle_keys(edit app: App) {
  if ui.is_pressed(:char('?')) { app.dialog = :help }
  if ui.is_pressed(:char('e')) { app.dialog = :unreadable_lines }
  if ui.is_pressed(:char('s')) { app.save() }
  if ui.is_pressed(:char('r')) { app.reload() }
  if ui.is_pressed(:char('q')) {
    if app.unsaved().is_empty() { ui.quit() } else { app.dialog = :quit }
  }

  ui.on_event(event => {
    :key(key, mods) = event else return false
    command = command_for(key, mods) else return false
    app.perform(command)
    true
  })
}

fn header(app: App, is_wide: Bool) {
  peak = app.plan.peak()
  unsaved = app.unsaved().size
  ui.row(gap: 2, () => {
    ui.label(app.path.display(), style: Style { bold: true }, width: :fill)
    if unsaved > 0 {
      ui.label("{unsaved} unsaved", style: Style { color: :yellow })
    }

    if is_wide { ui.label(app.plan.jobs.size.with_noun("job", "jobs")) }
    if is_wide and peak != app.opening_peak { ui.label("Opened at peak {app.opening_peak}") }
    if peak > 0 {
      ui.label(
        " Peak {peak} at {moment_text(app.plan.peak_minute())} ",
        style: heat.style(peak, app.opening_peak),
      )
    }
  })
}

// These aren't part of the reply, which the next key can replace before it's drawn.
fn loss_counts(app: App) -> List<Text> {
  var counts = List<Text>()
  unreadable = app.schedule.unreadable.size
  if unreadable > 0 {
    counts.push(unreadable.with_noun("unreadable line", "unreadable lines"))
  }

  dropped = app.dropped.size
  if dropped > 0 {
    counts.push(dropped.with_noun("dropped move", "dropped moves"))
  }

  counts
}

// Writes these at the right end of the panel's bottom border, where they take no row from the rest.
fn with_footer(notices: [Text], panel: fn()) {
  if notices.is_empty() { return panel() }

  ui.row(height: :fill, () => {
    panel()

    // An overlay goes below the element before it, so the spacer ends one row short of the panel.
    ui.column(width: :fixed(0), () => {
      ui.spacer()
      style = Style { color: :yellow, bold: true, reverse: true }
      ui.overlay(:below, () => ui.label(" {notices.join(", ")} ", style: style))
      ui.label("")
    })
  })
}

// This comes before the picked job and the reply, so that long ones can't push it off the screen.
fn outside_notice(count: Int) {
  if count == 0 { return }

  jobs = count.with_noun("job is outside its windows", "jobs are outside their windows")
  ui.label("{jobs}. Press w to pick the next.", style: Style { color: :yellow })
}

// The list cuts names short, so this wraps. It still cuts a huge name or limit, to leave room for
// the reply.
fn picked_job(app: App, columns: Size) {
  index = app.picked else return ui.label("No job is picked.", style: muted)
  entry = app.schedule.entries[index]
  shift = app.plan.jobs[index].shift
  moved = if shift == 0 { "" } else { " ({week.shift_text(shift)})" }
  limit = if entry.limit is :any_time {
    ""
  } else {
    "  {tui.truncate(entry.limit_text, 3 * columns)}"
  }

  ui.styled_text([
    tui.Run { text: "• {tui.truncate(entry.name, 2 * columns)}", style: Style { bold: true } },
    tui.Run { text: "  {app.timing_text(index)} for {entry.duration_text}{moved}{limit}" },
    tui.Run {
      text: if app.plan.is_outside[index] { " [outside]" } else { "" },
      style: Style { color: :yellow },
    },
  ])
}

fn show_reply(app: App, reply: Reply, columns: Size) {
  match reply {
    :nothing => ui.label("")
    :note(text) => ui.text(text)
    :warning(text) => ui.text(text, style: Style { color: :yellow, bold: true })
    :no_offer(index, obstacle) => ui.text(obstacle_text(obstacle, app.schedule.entries[index].name))
    :offer(index, suggestion) => {
      timing = app.timing_text(index, suggestion.later_by)
      style = Style { color: :green, bold: true }
      ui.text(
        "Better: {timing} ({week.shift_text(suggestion.later_by)}). Enter moves it there.",
        style: style,
      )
      inside = if app.plan.is_outside[index] { "That brings it inside its windows. " } else { "" }
      ui.text(inside + effect_text(suggestion, app.plan.peak()), style: Style { color: :green })
    }
    :reloaded(kept, dropped) => {
      show_reply(app, moves_reply(kept, dropped, columns), columns)
      notice = opening_reply(app.schedule)
      if notice is not :nothing { show_reply(app, notice, columns) }
    }
  }
}

// A huge name is cut, to leave room for the notice of unreadable lines.
fn moves_reply(kept: Size, dropped: [Text], columns: Size) -> Reply {
  counts = "Read the file again: {kept.with_noun("move", "moves")} kept, {dropped.size.with_commas()} dropped."
  first = dropped.first() else return :note(counts)
  :warning("{counts} First dropped: {tui.truncate(first, 2 * columns)}")
}

fn obstacle_text(obstacle: Obstacle, name: Str) -> Text {
  match obstacle {
    :fixed => "This job is fixed, so it has no other start time."
    :nothing_helps => "No other start time helps {name}."
    :windows_in_the_way => "This job's windows are in the way: every better start is outside them."
    :nothing_fits => "No start fits this job's windows."
    :peak_would_rise => "Every start that fits this job's windows would raise the week's peak."
  }
}

// Names the most important thing that the move would change. It's for the better, unless the move
// brings the job inside its windows.
fn effect_text(suggestion: Suggestion, peak: Int) -> Text {
  if suggestion.peak < peak {
    return "The week's peak falls from {peak} to {suggestion.peak}."
  }

  Suggestion { before, after, .. } = suggestion
  if after == before { return "The peak stays {peak}." }

  goes = if after < before { "falls" } else { "rises" }
  change = if after.worst != before.worst {
    "worst pileup {goes} from {before.worst} to {after.worst}"
  } else if after.minutes_at_worst != before.minutes_at_worst {
    "time at {after.worst} at once {goes} from {minutes_text(before.minutes_at_worst)} to {minutes_text(after.minutes_at_worst)}"
  } else {
    "overlap with others {goes} from {minutes_text(before.overlap)} to {minutes_text(after.overlap)}"
  }

  "The peak stays {peak}, but this job's {change}."
}
