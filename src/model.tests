// A slow, plain heatgrid, written from README.md and NOTES.md. It calls none of the program's code.

type Day = Int where 0 <= it < 7
type NightMinute = Int where -90 <= it <= 150
type Repeats = Int where 0 <= it <= 2
type Minutes = Int where 1 <= it <= 100

type Slack = Int where -6 <= it <= 70

// A window is drawn around the job's first day of runs, so that nudges often reach its edges.
pub data Window { slack_before: Slack, slack_after: Slack, is_daily: Bool = false }
pub type Limit = any_time | fixed | window(Window)

// Jobs start around midnight, so that they often meet, and cross into another day or week.
pub data Job {
  first_day: Day,
  more_days: Day,
  after_midnight: NightMinute,
  repeats: Repeats = 0,
  interval: Minutes = 1,
  length: Minutes,
  limit: Limit = :any_time,
}

const days: [Str; 7] = ["Mon", "Tue", "Wed", "Thu", "Fri", "Sat", "Sun"]

pub fn day_name(minute: Int) -> Str { days[minute.floor_mod(10080) / 1440] }

pub fn clock(minute: Int) -> Text {
  "{(minute.floor_mod(1440) / 60).zero_pad(2)}:{minute.floor_mod(60).zero_pad(2)}"
}

pub fn count_text(count: Int, largest_shown: Int) -> Text {
  if count == 0 { "·" } else if count > largest_shown { "+" } else { "{count}" }
}

pub fn Job.times(self, shift: Int) -> Text {
  first = @first_day * 1440 + @after_midnight + shift
  days_word = match @more_days {
    0 => "{day_name(first)}"
    6 => "daily"
    else => "{day_name(first)}-{day_name(first + @more_days * 1440)}"
  }

  repeat = if @repeats == 0 { "" } else { "-{clock(first + @repeats * @interval)}/{@interval}m" }
  "{days_word} {clock(first)}{repeat}"
}

// Ways to write the same days and start.
pub data Spelling { lists_days: Bool, has_short_hour: Bool, has_loose_repeat: Bool }

pub fn Job.respelled_times(self, shift: Int, spelling: Spelling) -> Text {
  first = @first_day * 1440 + @after_midnight + shift
  var words: List<Text> = @times(shift).words().map(word => "{word}")
  if spelling.lists_days {
    names = List.filled_by(@more_days + 1, day => day_name(first + day * 1440).upper_ascii())
    words[0] = names.reversed().join(",")
  }

  if spelling.has_loose_repeat {
    end = clock(first + (@repeats + 1) * @interval - 1)
    words[1] = clock(first) + if @repeats == 0 { "/24h" } else { "-{end}/{@interval * 60}s" }
  }

  "{words[0]} {words[1].trim_prefix(if spelling.has_short_hour { "0" } else { "" })}"
}

pub fn Job.starts(self, shift: Int) -> List<Int> {
  var starts = List<Int>()
  for day in @first_day..=@first_day + @more_days {
    for repeat in 0..=@repeats {
      starts.push((day * 1440 + @after_midnight + repeat * @interval + shift).floor_mod(10080))
    }
  }

  starts
}

// Each minute of each run.
pub fn Job.minutes(self, shift: Int) -> List<Int> {
  @starts(shift).flat_map(start => List.filled_by(@length, elapsed => (start + elapsed) % 10080))
}

// When the window first opens and closes, in minutes from Monday 00:00.
fn Job.window_ends(self, window: Window) -> (Int, Int) {
  first = @first_day * 1440 + @after_midnight
  opens = first - window.slack_before
  (opens, max(first + @repeats * @interval + @length + window.slack_after, opens + 1))
}

pub fn Job.limit_text(self) -> Text {
  :window(window) = @limit else return if @limit is :fixed { "@fixed" } else { "" }
  (opens, closes) = @window_ends(window)
  days_word = "{day_name(opens)}-{day_name(opens + @more_days * 1440)} "
  "@{if window.is_daily { "" } else { days_word }}{clock(opens)}-{clock(closes)}"
}

// When each run that doesn't fit starts.
pub fn Job.starts_outside(self, shift: Int) -> List<Int> {
  :window(window) = @limit else return []
  (opens, closes) = @window_ends(window)
  var open = Set<Int>()
  for day in 0..=if window.is_daily { 6 } else { @more_days } {
    for minute in opens..closes { open.add((day * 1440 + minute).floor_mod(10080)) }
  }

  @starts(shift).filter(
    start => List
      .filled_by(@length, elapsed => (start + elapsed) % 10080)
      .any(minute => not open.has(minute))
  )
}

pub table Key   | typed: Str | hours: Int | minutes: Int {
  pick_next     | "\t"       | 0          | 0
  hour_earlier  | "<"        | 0          | -60
  suggest       | "b"        | 0          | 0
  accept        | "\r"       | 0          | 0
  save          | "s"        | 0          | 0
  undo          | "u"        | 0          | 0
  pick_previous | "k"        | 0          | 0
  hour_later    | ">"        | 0          | 60
  five_earlier  | ","        | 0          | -5
  five_later    | "."        | 0          | 5
  one_earlier   | "["        | 0          | -1
  one_later     | "]"        | 0          | 1
  up            | "\x1b[A"   | -24        | 0
  down          | "\x1b[B"   | 24         | 0
  right         | "\x1b[C"   | 1          | 0
  left          | "\x1b[D"   | -1         | 0
  next_peak     | "p"        | 0          | 0
  next_outside  | "w"        | 0          | 0
  reload        | "r"        | 0          | 0
}

pub data Week {
  jobs: List<Job>,
  names: List<Text>,
  shifts: List<Int>,
  saved_shifts: List<Int>,
  // Which job each move was of, and all the shifts before it.
  past: List<(Int, List<Int>)> = [],
  dropped_count: Int = 0,
  peak_as_read: Int = 0,
  cursor: Int = 0,
  picked: Int? = none,
}

pub fn Week.new(jobs: [Job]) -> Week {
  names = List.filled_by(jobs.size, index => "job{index}")
  var week = Week { jobs, names, shifts: jobs.map(_ => 0), saved_shifts: jobs.map(_ => 0) }
  counts = week.hour_counts()
  week.peak_as_read = largest(counts)
  week.cursor = counts.find(week.peak_as_read) else panic("the peak is reached")
  week
}

pub fn largest(counts: [Int]) -> Int { counts.max() else panic("there are no counts") }

pub fn Week.load(self) -> List<Int> {
  var load = List.filled(10080, 0)
  for index, job in @jobs {
    for minute in job.minutes(@shifts[index]) { load[minute] += 1 }
  }

  load
}

pub fn Week.hour_counts(self) -> List<Int> {
  load = @load()
  List.filled_by(168, hour => largest(load[hour * 60..hour * 60 + 60]))
}

pub fn Week.hours_of(self, index: Int) -> Set<Int> {
  Set.of(@jobs[index].minutes(@shifts[index]).map(minute => minute / 60))
}

// The jobs behind the cursor's cell.
pub fn Week.listed(self) -> List<Int> {
  List.filled_by(@jobs.size, index => Int(index)).filter(index => @hours_of(index).has(@cursor))
}

pub fn Week.outside(self) -> List<Int> {
  List
    .filled_by(@jobs.size, index => Int(index))
    .filter(index => not @jobs[index].starts_outside(@shifts[index]).is_empty())
}

pub fn Week.unsaved_count(self) -> Int {
  List.filled_by(@jobs.size, at => @shifts[at] != @saved_shifts[at]).count(differs => differs)
}

// Each file ends with this many.
pub const unreadable_lines = 3

pub fn Week.file(self) -> Text {
  var text = "# Mon 00:00\n"
  for index, job in @jobs {
    text.add(" {job.times(@saved_shifts[index])}\t{job.length}m {@names[index]} {job.limit_text()}")
    text.add(" # {job.times(0)}\r\n")
  }

  text + "Mon 00:00 1h 30m split\nMon 00:00 1h first\rMon 00:00 1h second\nMon 00:00 unreadable"
}

// `offered` is the move that the screen is offering, if there is one.
pub fn Week.press(edit self, key: Key, offered: Int?) {
  @cursor = (@cursor + key.hours).floor_mod(168)
  match key {
    :pick_next => @pick(@listed())
    :pick_previous => @pick(@listed().reversed())
    :accept => if offered is some(minutes) { @move(minutes) }
    :save => @saved_shifts = @shifts
    :undo => if @past.pop() is some((index, shifts)) {
      @picked = index
      @shifts = shifts
    }
    :next_peak => {
      counts = @hour_counts()
      @cursor = (@cursor + 1) % 168
      while counts[@cursor] < largest(counts) { @cursor = (@cursor + 1) % 168 }
    }
    :next_outside => @pick_outside()
    else => if key.minutes != 0 { @nudge(key.minutes) }
  }
}

// Takes over from `before`, as `r` does when it finds this week in the file. Returns the names of
// the jobs whose moves were dropped.
pub fn Week.take_over_from(edit self, before: Week) -> List<Text> {
  var kept = List<Text>()
  for index, name in copy @names {
    was = before.names.find(name) else continue
    minutes = before.shifts[was] - before.saved_shifts[was]
    if minutes == 0 or (before.names + @names).count(each => each == name) != 2 { continue }

    @picked = index
    is_there = @jobs[index].times(0) == before.jobs[was].times(before.shifts[was])
    if is_there { kept.push(name) } else { @nudge(minutes) }
  }

  @picked = none
  @cursor = before.cursor
  kept += @past.map(((index, _)) => @names[index])
  var dropped = List<Text>()
  for was, name in before.names {
    if before.shifts[was] != before.saved_shifts[was] and not kept.has(name) { dropped.push(name) }
  }

  @dropped_count = before.dropped_count + dropped.size
  dropped
}

fn Week.pick(edit self, listed: [Int]) {
  if listed.is_empty() { return }

  position = listed.find_where(index => @picked == index) else listed.size - 1
  @picked = listed[(position + 1) % listed.size]
}

fn Week.pick_outside(edit self) {
  outside = @outside()
  later = outside.filter(index => index > (@picked else -1))
  index = (later + outside).first() else return
  @picked = index
  @cursor = (@jobs[index].starts_outside(@shifts[index]).min() else panic("it's outside")) / 60
}

fn Week.nudge(edit self, minutes: Int) {
  index = @picked else return
  if @jobs[index].limit is :fixed { return }

  would_fit = @jobs[index].starts_outside(@shifts[index] + minutes).is_empty()
  if would_fit or @outside().has(index) { @move(minutes) }
}

fn Week.move(edit self, minutes: Int) {
  index = @picked else return
  @past.push((index, @shifts))
  @shifts[index] = (@shifts[index] + minutes).floor_mod(10080)
}

// The terminal's numbers for the background and the text, from dark blue to red.
const shades: [(u8, u8); 8] = [
  (17, 110),
  (24, 231),
  (30, 231),
  (71, 16),
  (184, 16),
  (214, 16),
  (130, 16),
  (160, 231),
]

pub fn Week.colors(self, count: Int) -> (u8, u8) {
  if count == 0 { return (234, 240) }

  // The shades are spread evenly from one job to red, and a count gets the first that reaches it.
  red = max(@peak_as_read, 4)
  for step, shade in shades {
    if 7 + step * (red - 1) >= 7 * count { return shade }
  }

  (201, 16)
}
