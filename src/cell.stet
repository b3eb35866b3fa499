// Shows the jobs behind the cursor's cell, on a timeline of its hour.
import extra/term_ui as ui
import extra/tui { Frame, Style }
import ./app { App }
import ./grid
import ./heat
import ./styles { caution, muted }
import ./week { clock_text, minutes_per_hour, moment_text, wrap }

// The ruler, and the count of jobs at once.
const heading_rows = 2

// Such as "Tue 02:25  1h30m ×2".
const run_columns = 21

// Where the hour is drawn. On a narrow screen a column is two minutes, one in each half.
type Timeline { left: Int, minutes_per_column: Int, first_minute: Int }

pub fn show(app: App) {
  listed = app.plan.jobs_in(app.cursor)
  first_minute = app.cursor * minutes_per_hour
  hour = "{moment_text(first_minute)}–{clock_text(wrap(first_minute + minutes_per_hour))}"
  if listed.is_empty() {
    return ui.panel(
      hour,
      width: :fill,
      height: :fill,
      () => ui.label(" Nothing runs in this hour.", style: muted),
    )
  }

  jobs = listed.size.with_noun("job", "jobs")
  ui.panel("{hour} · {jobs}, at most {app.plan.hour_peak(app.cursor)} at once", () => {
    ui.canvas((edit frame) => {
      minutes_per_column = if frame.columns >= 110 { 1 } else { 2 }
      left = max(min(frame.columns - minutes_per_hour / minutes_per_column - 1, 60), 12)
      timeline = Timeline { left, minutes_per_column, first_minute }
      draw_heading(edit frame, app, timeline)
      draw_jobs(edit frame, app, listed, timeline)
    })
  })
}

fn draw_heading(edit frame: Frame, app: App, timeline: Timeline) {
  step = timeline.minutes_per_column
  for minute in 0..minutes_per_hour by 10 {
    frame.put(timeline.left + minute / step, 0, ":{minute.zero_pad(2)}", muted)
  }

  frame.put(timeline.left - 8, 1, "at once ", muted)
  for minute in timeline.first_minute..timeline.first_minute + minutes_per_hour by step {
    count = app.plan.peak_between(minute, minute + step)
    frame.append(grid.count_text(count, 1), heat.style(count, app.peak_as_read))
  }
}

// If they don't all fit, this shows the page that has the picked job.
fn draw_jobs(edit frame: Frame, app: App, listed: [Size], timeline: Timeline) {
  page_size = max(frame.rows - heading_rows, 1)
  position = listed.find_where(index => app.picked == index) else 0
  first = position / page_size * page_size
  shown = listed[first..].first_items(page_size)
  for row, index in shown {
    draw_job(edit frame, app, index, heading_rows + row, timeline)
  }

  if shown.size < listed.size {
    page = "{first + 1}–{first + shown.size} of {listed.size}, Tab for more"
    frame.put(2, 0, tui.truncate(page, timeline.left - 3), muted)
  }
}

fn draw_job(edit frame: Frame, app: App, index: Size, row: Int, timeline: Timeline) {
  entry = app.file.schedule.entries[index]
  job = app.plan.jobs[index]
  has_room_for_runs = timeline.left >= run_columns + 14
  name_end = if has_room_for_runs { timeline.left - run_columns } else { timeline.left }
  is_picked = app.picked == index
  if is_picked { frame.put(0, row, "•", Style { bold: true }) }

  // The name gives way to the mark, which has to be seen without color.
  mark = if app.plan.is_outside[index] {
    " [outside]"
  } else if job.limit is :fixed {
    " [fixed]"
  } else {
    ""
  }

  frame.put(2, row, tui.truncate(entry.name, max(name_end - 3 - mark.size, 0)), Style {
    bold: is_picked,
    reverse: is_picked,
  })

  frame.append(mark, if job.limit is :fixed { muted } else { caution })

  if has_room_for_runs {
    starts = job.starts_of_runs_in(app.cursor)
    repeats = if starts.size > 1 { " ×{starts.size}" } else { "" }
    runs = "{moment_text(starts[0])} {entry.duration_text}{repeats}"
    frame.put(name_end, row, tui.truncate(runs, run_columns - 1), muted)
  }

  frame.put(timeline.left, row, bar(job.profile(), timeline, is_picked), Style { color: :cyan })
}

fn bar(profile: [Int], timeline: Timeline, is_picked: Bool) -> Text {
  minutes = profile[timeline.first_minute..timeline.first_minute + minutes_per_hour]
  var text = ""
  for column in minutes.chunks(timeline.minutes_per_column) {
    text.add(bar_piece(column[0] > 0, column[column.size - 1] > 0, is_picked))
  }

  text
}

// Thin bars don't run together from one row to the next, and let the picked job's stand out.
table bar_piece(has_left: Bool, has_right: Bool, is_picked: Bool) -> Str {
  true  | true  | true  => "█"
  true  | false | true  => "▌"
  false | true  | true  => "▐"
  true  | true  | false => "━"
  true  | false | false => "╸"
  false | true  | false => "╺"
  false | false | _     => " "
}
