// Types keys into the view and into a plain model, and compares the screen and the file after each.
import system { FakeDisk }
import extra/tui { Color, Frame, Style }
import ../harness { Program, screen_after, write_file }
import ../model { Job, Key, Week, Window }

with Fs, Disk, FileInfo, FileControl = FakeDisk.new()

table Layout | columns: Int | rows: Int | margin: Int | rows_per_day: Int | largest_shown: Int {
  usual      | 80           | 24        | 8           | 1                 | 99
  large      | 140          | 42        | 8           | 3                 | 9999
  narrow     | 52           | 24        | 4           | 1                 | 9
}

fn Layout.size(self) -> (Int, Int) { (@columns, @rows) }

data Cell { number: Text, background: Color, color: Color, is_cursor: Bool, is_marked: Bool }

fn letters_of(row: [tui.Run]) -> List<(Char, Style)> {
  row.flat_map(run => run.text.char_list().map(letter => (letter, run.style)))
}

// The rest of the first row that has this label.
fn letters_after(frame: Frame, label: Str) -> List<(Char, Style)> {
  screen = frame.text()
  for row, line in screen.lines() {
    (before, some(_)) = line.cut_text(label) else continue
    return copy letters_of(frame.runs()[row])[before.char_count() + label.char_count()..]
  }

  panic("no {label} in {screen}")
}

// Reads the 168 cells off the screen, where they start below the header and the hours.
fn drawn_cells(frame: Frame, layout: Layout) -> List<Cell> {
  rows = frame.runs().map(row => letters_of(row))
  List.filled_by(168, hour => {
    room = layout.columns - layout.margin
    left = layout.margin + hour % 24 * room / 24
    right = layout.margin + (hour % 24 + 1) * room / 24
    top = 2 + hour / 24 * layout.rows_per_day
    read_cell(rows[top..top + layout.rows_per_day].flat_map(row => copy row[left..right]))
  })
}

fn read_cell(letters: [(Char, Style)]) -> Cell {
  style = letters[0].1
  var text = ""
  for (letter, letter_style) in letters {
    expect letter_style == style
    text.push_char(letter)
  }

  Cell {
    number: text.replace("•", "").trim_chars(decoration),
    background: style.background,
    color: style.color,
    is_cursor: text.contains("[") or style.reverse,
    is_marked: text.contains("•") or style.underline,
  }
}

const decoration = ascii_set(" []")

fn check_grid(frame: Frame, layout: Layout, week: Week) {
  counts = week.hour_counts()
  marked = if week.picked is some(index) { week.hours_of(index) } else { Set<Int>() }
  for hour, cell in drawn_cells(frame, layout) {
    (background, color) = week.colors(counts[hour])
    expected = Cell {
      number: model.count_text(counts[hour], layout.largest_shown),
      background: :numbered(background),
      color: :numbered(color),
      is_cursor: hour == week.cursor,
      is_marked: hour != week.cursor and marked.has(hour),
    }

    expect (hour, cell) == (hour, expected)
  }
}

fn check_header(header: Str, week: Week) {
  load = week.load()
  peak = model.largest(load)
  minute = load.find(peak) else panic("the peak is reached")
  expect header.contains(" Peak {peak} at {model.day_name(minute)} {model.clock(minute)}")

  unsaved = week.unsaved_count()
  expect if unsaved == 0 {
    not header.contains("unsaved")
  } else {
    header.contains(" {unsaved} unsaved")
  }
}

fn check_hour(frame: Frame, layout: Layout, week: Week) {
  screen = frame.text()
  panel = screen.lines().filter(line => line.starts_with("│"))
  listed = week.listed()
  step = if layout is :large { 1 } else { 2 }

  // A list that's longer than the panel, less its two rows of heading, shows the picked job's page.
  room = panel.size - 2
  first = (listed.find_where(index => week.picked == index) else 0) / room * room
  page = listed[first..].first_items(room)
  expect screen.contains("{first + 1}–{first + page.size} of {listed.size},")
    == (listed.size > room)

  rows = panel.filter(line => line.contains("job"))
  expect rows.size == page.size
  for position, index in page {
    text = rows[position]
    expect text.contains(week.names[index]) and text.contains(expected_bar(week, index, step))
    expect text.contains("[fixed]") == (week.jobs[index].limit is :fixed)
    expect text.contains("[outside]") == week.outside().has(index)
    if layout is not :narrow { expect text.contains(expected_runs(week, index)) }
  }

  if listed.is_empty() { return }

  load = week.load()
  minutes = load[week.cursor * 60..week.cursor * 60 + 60]
  expect screen.contains("at most {model.largest(minutes)} at once")

  timeline = letters_after(frame, "  at once ")
  for column in 0..60 / step {
    count = model.largest(minutes[column * step..(column + 1) * step])
    (letter, style) = timeline[column]
    expect "{letter}" == model.count_text(count, 9)
    expect style.background == :numbered(week.colors(count).0)
  }
}

fn expected_bar(week: Week, index: Int, step: Int) -> Text {
  busy = Set.of(week.jobs[index].minutes(week.shifts[index]))
  pieces: [Str; 4] = if week.picked == index { [" ", "▌", "▐", "█"] } else { [" ", "╸", "╺", "━"] }
  var bar = ""
  for column in 0..60 / step {
    minute = week.cursor * 60 + column * step
    bar.add(pieces[Int(busy.has(minute)) + 2 * Int(busy.has(minute + step - 1))])
  }

  bar
}

// The earliest of the job's runs in the cursor's hour, and how many it has there.
fn expected_runs(week: Week, index: Int) -> Text {
  job = week.jobs[index]
  this_week = job.starts(week.shifts[index])
  starts = (this_week.map(start => start - 10080) + this_week).filter(
    start => week.cursor * 60 - job.length < start < week.cursor * 60 + 60
  )
  first = starts.min() else panic("the job is listed")
  count = if starts.size > 1 { "×{starts.size}" } else { "" }
  "{model.day_name(first)} {model.clock(first)} {job.length}m {count} "
}

// Each shade is shown once, with the least count that has it.
fn check_legend(frame: Frame, week: Week) {
  red = max(week.peak_as_read, 4)
  var expected = List<(Char, Color)>()
  for count in 0..=red + 1 {
    if count > 0 and week.colors(count) == week.colors(count - 1) { continue }

    label = if count > red { " more " } else { " {count} " }
    for letter in label.chars { expected.push((letter, :numbered(week.colors(count).0))) }
  }

  drawn = letters_after(frame, "Most at once ").map(((letter, style)) => (letter, style.background))
  expect drawn.filter(((_, background)) => background != :usual) == expected
}

// Reads the minutes from a line such as "Better: daily 01:50 (1h10m earlier)."
fn drawn_offer(screen: Str) -> Int? {
  offer = try screen.cut_text("Better: ").1
  (amount, direction) = (try offer.cut('(').1).cut(')').0.cut(' ')
  var minutes = 0, rest = amount
  for (unit, size) in [("d", 1440), ("h", 60), ("m", 1)] {
    (number, some(after)) = rest.cut_text(unit) else continue
    minutes += size * (number.to_int() else panic("can't read {offer}"))
    rest = after
  }

  if direction == "later" { minutes } else { -minutes }
}

// The number that's shown before these words, or 0 if they aren't there.
fn count_before(screen: Str, words: Str) -> Int? {
  (before, some(_)) = screen.cut_text(words) else return 0
  before.words().last()?.to_int()
}

fn check_screen(frame: Frame, layout: Layout, week: Week) {
  screen = frame.text()
  check_grid(frame, layout, week)
  check_header(screen.lines()[0], week)
  check_hour(frame, layout, week)
  if layout is not :narrow { check_legend(frame, week) }

  notice = screen.lines().first_where(line => line.contains("Press w"))
  expect (notice?.cut(' ').0.to_int() else 0) == week.outside().size
  expect count_before(screen, "dropped move") == week.dropped_count
  expect count_before(screen, "unreadable line") == model.unreadable_lines

  index = week.picked else return
  job = week.jobs[index]
  expect screen.contains("• {week.names[index]}  {job.times(week.shifts[index])} for")
  expect job.limit_text().words().all(word => screen.contains(word))
  if drawn_offer(screen) is some(minutes) {
    expect screen.contains("Better: {job.times(week.shifts[index] + minutes)} (")
    expect job.limit is not :fixed and job.starts_outside(week.shifts[index] + minutes).is_empty()
    expect screen.contains("brings it inside") == week.outside().has(index)
  }
}

// Returns the model as it ends up.
fn play(jobs: [Job], keys: [Key], layout: Layout) -> Week {
  var week = Week.new(jobs)
  write_file(week.file())
  var program = Program.open(layout.size())
  play_on(edit program, edit week, keys, layout)
  week
}

fn play_on(edit program: Program, edit week: Week, keys: [Key], layout: Layout) {
  var frame = program.frame_after("")
  check_screen(frame, layout, week)

  for key in keys {
    week.press(key, drawn_offer(frame.text()))
    frame = program.frame_after(key.typed)
    check_screen(frame, layout, week)
    expect key is :suggest or drawn_offer(frame.text()) is none
    expect Fs.files["jobs"] == week.file()

    // Only the numbers are compared, since the colors follow the peak that a file opens with.
    if key is :save {
      var reopened = Program.open(layout.size())
      expect drawn_cells(reopened.frame_after(""), layout).map(cell => cell.number)
        == drawn_cells(frame, layout).map(cell => cell.number)
    }
  }
}

type Jobs = List<Job> where 1 <= it.size <= 5

// Drawn keys would seldom ask for an offer and then take it, so that's a step of its own.
type Step = press(Key) | take_an_offer
type Steps = List<Step> where it.size <= 16

test "after each key, all 168 cells and the file are the model's" (
  jobs: Jobs,
  steps: Steps,
  layout: Layout,
) {
  set_time_limit(120s)
  var keys: List<Key> = [:pick_next]
  for step in steps {
    match step {
      :press(key) => keys.push(key)
      :take_an_offer => keys.extend([:suggest, :accept])
    }
  }

  keys.push(:save)
  _ = play(jobs, keys, layout)
}

// With so few names, jobs often meet again in the edited file, and often share one.
type NameNumber = Int where 0 <= it < 4
type NamedJobs = List<(NameNumber, Job)> where 1 <= it.size <= 4
type Keys = List<Key> where it.size <= 4

fn named_week(jobs: NamedJobs) -> Week {
  Week { ..Week.new(jobs.map(each => each.1)), names: jobs.map(each => "job{each.0}") }
}

test "after any edit and r, the screen, undo and the next save are the model's" (
  jobs: NamedJobs,
  keys: Keys,
  edited_jobs: NamedJobs,
) {
  set_time_limit(120s)

  // These all start in one hour, so that Tab reaches each.
  var before = named_week(
    jobs.map(((name, job)) => (name, Job { ..job, first_day: 0, after_midnight: 10, repeats: 0 }))
  )
  write_file(before.file())
  var program = Program.open(Layout.large.size())
  play_on(
    edit program,
    edit before,
    jobs.flat_map(_ => [Key.pick_next, :five_later]) + keys,
    :large,
  )

  var week = named_week(edited_jobs)
  if week.file() == before.file() { return play_on(edit program, edit before, [:reload], :large) }

  write_file(week.file())
  dropped = week.take_over_from(before)
  screen = program.screen_after("r")
  kept = before.unsaved_count() - dropped.size
  expect screen.contains(": {kept.with_noun("move", "moves")} kept, {dropped.size} dropped.")
  expect screen.cut_text("First dropped: ").1?.words().first() == dropped.first()
  expect screen.contains("leaves out 3 lines") and Fs.files["jobs"] == week.file()
  play_on(edit program, edit week, [Key.save] + List.filled(week.past.size + 1, Key.undo), :large)
}

test "every key, on a week that has every shade and jobs that cross its end" {
  set_time_limit(120s)
  jobs = [
    Job { first_day: 0, more_days: 6, after_midnight: 0, length: 70 },
    Job { first_day: 0, more_days: 4, after_midnight: 10, repeats: 2, interval: 20, length: 80 },
    Job { first_day: 6, more_days: 3, after_midnight: -20, repeats: 2, interval: 15, length: 90 },
    Job { first_day: 2, more_days: 3, after_midnight: 30, repeats: 1, interval: 5, length: 25 },
  ]
  week = play(jobs, copy Key.all[..] + Key.all.reversed(), each(Layout.all))
  expect Set.of(Week.new(jobs).hour_counts().map(count => week.colors(count))).size >= 8
}

test "every key, on a job that's fixed, one that fits and one that's outside" {
  set_time_limit(120s)
  late = Job { first_day: 6, more_days: 2, after_midnight: -20, length: 40 }
  jobs = [
    Job { ..late, limit: :fixed },
    Job { ..late, limit: :window(Window { slack_before: 5, slack_after: 60 }) },
    Job { ..late, limit: :window(Window { slack_before: -1, slack_after: 70, is_daily: true }) },
  ]
  _ = play(jobs, List.filled(each(0..3), Key.pick_next) + Key.all + Key.all.reversed(), :usual)
}

test "a long offer on a narrow screen leaves room for one page of the list" {
  short = Job { first_day: 0, more_days: 0, after_midnight: 0, length: 2 }
  window = Window { slack_before: -1, slack_after: 1 }
  outside = Job { ..short, repeats: 1, length: 1, limit: :window(window) }
  _ = play([outside, short], [:pick_next, :suggest, :accept], :narrow)
}

test "a nudge that makes a pileup worse than red turns it magenta" {
  triple = Job { first_day: 0, more_days: 0, after_midnight: 0, repeats: 2, length: 10 }
  week = play([triple, Job { ..triple, after_midnight: 60 }], [:pick_next, :hour_later], :usual)
  expect week.colors(week.hour_counts()[1]).0 == 201
}

// Any narrower, and a cell is one column.
type Columns = Int where 52 <= it <= 200
type HourOfDay = Int where 0 <= it < 24
type Hours = List<HourOfDay> where it.size <= 30
type Power = Int where 0 <= it <= 4

// Reads a row as a person would, who can't see where its cells end.
fn read_counts(row: Str) -> List<Text> {
  var spaced = ""
  for letter in row.chars {
    spaced.add(match letter {
      '0'..='9' => "{letter}"
      '+' | '·' => " {letter} "
      else => " "
    })
  }

  spaced.words().map(word => "{word}")
}

test "a row reads as its 24 counts, with + for just those that leave no gap" (
  columns: Columns,
  power: Power,
  busier_hours: Hours,
  is_picked: Bool,
) {
  // Every hour starts just short of needing another digit, and the busier ones then do.
  base = Int(10).pow(power) - 1
  var contents = if base == 0 { "" } else { "daily 00:00/1m {base}m base\n" }
  for hour in busier_hours { contents.add("mon {hour}:00 5m extra\n") }

  screen = screen_after(if is_picked { "j" } else { "" }, contents, (columns, 24))
  room = columns - if columns >= 80 { 8 } else { 4 }
  expected = List.filled_by(24, hour => {
    count = base + busier_hours.count(each => each == hour)
    width = if room < 72 { 2 } else { (hour + 1) * room / 24 - hour * room / 24 }
    if count == 0 { "·" } else if "{count}".size < width { "{count}" } else { "+" }
  })

  expect read_counts(screen.lines()[2]) == expected
}
