// Draws the week, with a row for each day and a column for each hour.
import extra/tui { Frame, Style }
import ./app { App }
import ./heat
import ./styles { muted }
import ./week { Hour, day_names, days_per_week, hours_per_day }

const cursor_heading = Style { bold: true }

// The hours take one row above the days, and the legend takes one below.
pub fn height(rows_per_day: Size) -> Size { days_per_week * rows_per_day + 2 }

pub fn draw(edit frame: Frame, app: App, rows_per_day: Size) {
  draw_hours(edit frame, app.cursor % hours_per_day)
  for day, name in day_names {
    top = 1 + day * rows_per_day
    style = if day == app.cursor / hours_per_day { cursor_heading } else { muted }
    frame.put(left_edge(frame, 0) - 4, top + (rows_per_day - 1) / 2, name, style)
    for hour in 0..hours_per_day {
      draw_cell(edit frame, app, day * hours_per_day + hour, top, rows_per_day)
    }
  }

  draw_legend(edit frame, app.peak_as_read, height(rows_per_day) - 1)
}

// The cells stretch to fill the width, unless they're so narrow that uneven ones would make two
// numbers look like one. The wider margin makes them all equal at 80 columns.
fn left_edge(frame: Frame, hour_of_day: Int) -> Int {
  margin = if frame.columns >= 80 { 8 } else { 4 }
  room = frame.columns - margin
  if room < 3 * hours_per_day { return margin + hour_of_day * max(room / hours_per_day, 1) }
  margin + hour_of_day * room / hours_per_day
}

fn cell_width(frame: Frame, hour_of_day: Int) -> Int {
  left_edge(frame, hour_of_day + 1) - left_edge(frame, hour_of_day)
}

fn draw_hours(edit frame: Frame, cursor_hour: Int) {
  // The first cell is the narrowest.
  step = if cell_width(frame, 0) >= 3 { 1 } else { 3 }
  for hour in 0..hours_per_day by step {
    style = if hour == cursor_hour { cursor_heading } else { muted }
    indent = max(cell_width(frame, hour) - 2, 0) / 2
    frame.put(left_edge(frame, hour) + indent, 0, hour.zero_pad(2), style)
  }
}

fn draw_cell(edit frame: Frame, app: App, hour: Hour, top: Int, rows: Size) {
  left = left_edge(frame, hour % hours_per_day)
  width = cell_width(frame, hour % hours_per_day)
  count = app.plan.hour_peak(hour)

  // Unless it's the only one, a cell's last column has no digit, so that two counts can't touch.
  room = max(width - 1, 1)

  // The number, the brackets and the dot keep the grid usable with no colors.
  var label = count_text(count, room), style = heat.style(count, app.peak_as_read)
  if hour == app.cursor {
    style.bold = true
    if label.char_count() + 2 <= width { label = "[{label}]" } else { style.reverse = true }
  } else if app.picked is some(index) and app.plan.jobs[index].runs_in(hour) {
    style.bold = true
    if label.char_count() + 2 <= width { label = " {label}•" } else { style.underline = true }
  }

  for row in 0..rows {
    frame.put(
      left,
      top + row,
      centered(if row == (rows - 1) / 2 { label } else { "" }, width),
      style,
    )
  }
}

// A number that doesn't fit is replaced, since a part of it would be misread.
pub fn count_text(count: Int, width: Int) -> Text {
  digits = "{count}"
  if count == 0 { "·" } else if digits.size <= width { digits } else { "+" }
}

// An odd blank goes on the right.
fn centered(text: Str, width: Int) -> Text {
  text.pad_start((width + text.char_count()) / 2).pad_end(width)
}

fn draw_legend(edit frame: Frame, peak_as_read: Int, row: Int) {
  frame.put(left_edge(frame, 0), row, "Most at once ", muted)
  hottest = heat.hottest_count(peak_as_read)
  var shown: Style? = none
  for count in 0..=hottest + 1 {
    style = heat.style(count, peak_as_read)
    if style != shown {
      frame.append(if count > hottest { " more " } else { " {count} " }, style)
    }

    shown = style
  }
}
