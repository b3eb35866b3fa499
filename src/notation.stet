// The words of a job's line, which is `DAYS START DURATION NAME` and any limit. README.md describes
// them.
part proofs/notation

import ./grammar {
  Repeat, are_words_later, day_of, has_day, is_days, range_has, range_of, repeat_of, seconds_of,
  time_of, week_starts,
}
import ./job { RunLength }
import ./limit { Limit, Window }
import ./week {
  Minute, TimeOfDay, day_names, days_per_week, hours_per_day, minutes_per_day, minutes_per_hour,
  minutes_per_week, wrap,
}

// Why a line can't be read.
pub table Problem | message: Str {
  too_few_words   | "expected DAYS START DURATION NAME"
  bad_days        | "expected days such as daily, mon-fri or sat,sun"
  bad_start       | "expected a start such as 02:00, 00:10/6h or 09:00-17:00/30m"
  bad_interval    | "expected whole minutes after the slash, from 1m to 24h"
  unclear_repeat  | "a repeat can't end when it starts; 00:00/1h runs all day"
  bad_duration    | "expected a duration such as 90s, 45m or 1h30m, up to 7d"
  split_duration  | "a duration is written as one word, like 1h30m"
  bad_line_ending | "lines must end in LF or CR LF, and not in CR alone"
  no_name         | "expected a name before the limit, as in backup @fixed"
  bad_limit       | "expected @fixed, @22:00-06:00, @sat,sun or @mon-fri 00:00-07:00"
  fixed_with_more | "expected @fixed alone, or else windows such as @22:00-06:00"
}

type Interval = Int where 1 <= it <= minutes_per_day

// When a job starts: at `first` on each of its days, and then at each `interval` until `last`,
// which may be after midnight. With no `last`, that goes on for 24 hours.
pub type Timing {
  is_on_day: [Bool; 7],
  pub readonly first: TimeOfDay,
  last: TimeOfDay?,
  interval: Interval,
  // The two words as they were written, so that a move can keep their style.
  pub readonly days_word: Text,
  pub readonly start_word: Text,
}
  // The numbers are what the words say.
  claim is_days(@days_word) and every day in 0..7 { @is_on_day[day] == has_day(@days_word, day) }
  claim repeat_of(@start_word) == as_repeat(@first, @last, @interval)
  claim @last is none or @start_word.has('/')

spec fn as_repeat(first: TimeOfDay, last: TimeOfDay?, interval: Interval) -> Repeat {
  Repeat {
    first,
    interval,
    span: if last is some(time) { (time - first).floor_mod(1440) } else { 1439 },
  }
}

pub fn Timing.parse(days: [u8], start: [u8]) -> Timing {
  claim succeeds == (is_days(days) and repeat_of(start) is not none)
  claim if succeeds { result.days_word == days and result.start_word == start }

  is_on_day = parse_days(days) else fail Problem.bad_days
  (times, interval_text) = start.cut('/')
  (first_text, last_text) = times.cut('-')
  first = parse_time(first_text) else fail Problem.bad_start

  var last: TimeOfDay? = none, interval: Interval = minutes_per_day
  if last_text is some(text) {
    if interval_text is none { fail Problem.bad_start }
    last = parse_time(text) else fail Problem.bad_start
  }

  if interval_text is some(text) {
    interval = parse_interval(text) else fail Problem.bad_interval
  }

  if last == first { fail Problem.unclear_repeat }

  Timing {
    is_on_day,
    first,
    last,
    interval,
    days_word: days.utf8() else panic("days that were read are ASCII"),
    start_word: start.utf8() else panic("a start that was read is ASCII"),
  }
}

// When each of the week's runs starts.
pub fn Timing.starts(self) -> List<Minute> {
  claim repeat_of(@start_word) is some(meant) and result == week_starts(@days_word, meant, 7)

  span = if @last is some(last) {
    (last - @first).floor_mod(minutes_per_day)
  } else {
    minutes_per_day - 1
  }

  var starts = List<Minute>()
  for day, is_on in @is_on_day {
    invariant starts == week_starts(@days_word, as_repeat(@first, @last, @interval), day)

    if not is_on { continue }
    spec earlier = starts
    for repeat in 0..=span / @interval {
      invariant starts == earlier + grammar.series(day * 1440 + @first, @interval, repeat)

      starts.push(wrap(day * minutes_per_day + @first + repeat * @interval))
    }
  }

  starts
}

// The DAYS and START words for this timing once it's `shift` later.
pub fn Timing.words_after(self, shift: Minute) -> (Text, Text) {
  claim grammar.is_plain_word(result.0) and grammar.is_plain_word(result.1)
  claim every length: RunLength {
    are_words_later(@days_word, @start_word, result.0, result.1, length, shift)
  }

  // What hasn't moved is left as it was written.
  claim if wrap(@first + shift) < 1440 { result.0 == @days_word }
  claim if shift % 1440 == 0 { result.1 == @start_word }
  claim result.1.cut('/').1 == @start_word.cut('/').1

  days = @days_after(shift)
  start = @start_after(shift)
  proof days_are_plain(days)
  proof start_is_plain(start)
  prove every length: RunLength {
    are_words_later(@days_word, @start_word, days, start, length, shift)
  } by {
    moved_runs(@days_word, @start_word, days, start, length, shift)
  }

  (days, start)
}

// Those two words as they're shown, such as "mon-fri 02:05".
pub fn Timing.text_after(self, shift: Minute) -> Text {
  (days, start) = @words_after(shift)
  "{days} {start}"
}

// The DAYS word for this timing once it's `shift` later. It changes only if the first start has
// crossed midnight. Each name is replaced where it stands, so columns stay lined up.
fn Timing.days_after(self, shift: Minute) -> Text {
  claim is_days(result) and are_days_later(@days_word, result, (@first + shift) / 1440)
  claim if wrap(@first + shift) < 1440 { result == @days_word }

  if @is_on_day.all(is_on => is_on) { return @days_word }

  days_later = (@first + shift) / minutes_per_day
  ranges = @days_word.split(',').map(range => later_range(range, days_later))
  proof joined_ranges_are_later(@days_word, ranges.map(range => range.bytes), days_later)
  proof parts_rejoin(@days_word, @days_word.parts(','), ",")
  ranges.join(",")
}

// The START word for this timing once it's `shift` later.
fn Timing.start_after(self, shift: Minute) -> Text {
  claim repeat_of(result)
    == Repeat { ..as_repeat(@first, @last, @interval), first: (@first + shift) % 1440 }
  claim result.cut('/').1 == @start_word.cut('/').1

  if shift % minutes_per_day == 0 { return @start_word }

  var word = week.clock_text(wrap(@first + shift))
  proof cut_join(word, '-', "")
  if @last is some(last) {
    last_text = week.clock_text(wrap(last + shift))
    proof cut_join(word, '-', last_text)
    word.add("-{last_text}")
  }

  spec times = word
  if @start_word.find('/') is some(slash) { word.add(@start_word[slash..]) }
  proof interval_is_kept(@start_word, times, word)
  word
}

fn later_range(range: Str, days_later: Size) -> Text {
  claim if range_of(range) is not none { is_range_later(range, result, days_later) }
  claim if days_later % 7 == 0 { result == range }

  (first, last) = range.cut('-')
  var later = later_day(first, days_later)
  if last is some(name) { later.add("-{later_day(name, days_later)}") }
  later
}

// Returns the name of a later day, with capitals where `name` has them.
fn later_day(name: Str, days_later: Size) -> Text {
  claim day_of(name) is some(earlier) and day_of(result) == (earlier + days_later) % 7
  claim if days_later % 7 == 0 { result == name }

  day = parse_day(name) else panic("the name was read before")
  var later = ""
  for at, letter in day_names[(day + days_later) % days_per_week].bytes {
    invariant later.size == at
    invariant every done in 0..at {
      later[done].lower_ascii() == day_names[(day + days_later) % 7][done].lower_ascii()
        and (later[done] is 'A'..='Z') == (name[done] is 'A'..='Z')
    }

    later.push_char(
      Char(if name[at] is 'A'..='Z' { letter.upper_ascii() } else { letter.lower_ascii() })
    )
  }

  later
}

// `words` run from the first one that starts with @ to the comment. A job with no limit has none.
pub fn parse_limit(words: [[u8]]) -> Limit {
  claim succeeds == grammar.is_limit(words)
  claim if succeeds { grammar.gives_limit(words, result) }

  if words.is_empty() { return :any_time }
  if words.any(word => word.equals_no_case_ascii("@fixed")) {
    if words.size > 1 { fail Problem.fixed_with_more }
    return :fixed
  }

  var windows = List<Window>()
  for at, word in words {
    invariant every done in 0..at { grammar.is_in_window(words, done) }
    invariant every minute in 0..minutes_per_week {
      limit.is_open(windows, minute) == any done in 0..at { grammar.opens_at(words, done, minute) }
    }

    if word.starts_with("@") {
      window = parse_window(words, at) else {
        prove not grammar.is_in_window(words, at)
        fail Problem.bad_limit
      }

      windows.push(window)
    } else if at == 0 or not words[at - 1].starts_with("@") {
      prove not grammar.is_in_window(words, at)
      fail Problem.bad_limit
    }
  }

  :windows(Frozen.of(windows))
}

// Hours that close when they open last until the next day.
const all_day = "00:00-00:00"
const every_day = "daily"

// Reads the window that begins at this word. The next word is its hours, unless that has an @ too.
fn parse_window(words: [[u8]], at: Size) -> Window? {
  require at < words.size, words[at].starts_with("@")
  claim (result is none) == (grammar.window_at(words, at) is none)
  claim if result is some(window) {
    every minute in 0..minutes_per_week {
      window.is_open_at(minute) == grammar.opens_at(words, at, minute)
    }
  }

  text = words[at][1..]
  if words.get(at + 1) is some(next) and not next.starts_with("@") { return window_of(text, next) }

  // A word by itself is either days or hours, and the part that it leaves out is no restriction.
  window_of(text, all_day) else window_of(every_day, text)
}

fn window_of(days: [u8], hours: [u8]) -> Window? {
  claim (result is not none) == (is_days(days) and grammar.hours_of(hours) is not none)
  claim if result is some(window) and grammar.hours_of(hours) is some(meant) {
    every minute in 0..minutes_per_week {
      window.is_open_at(minute)
        == grammar.window_has(grammar.WrittenWindow { days, hours: meant }, minute)
    }
  }

  is_on_day = try parse_days(days)
  (opening_text, closing_text) = hours.cut('-')
  opens = try parse_time(opening_text)
  closes = try parse_time(try closing_text)
  length = if closes > opens { closes - opens } else { closes + minutes_per_day - opens }
  Window { is_on_day, opens, length }
}

// Rounding up to a whole minute doesn't change which runs overlap, since they all start on one.
pub fn parse_duration(word: [u8]) -> RunLength? {
  claim result == grammar.duration_of(word)
  claim if result is not none { grammar.has_duration_form(word) } by {
    seconds_have_the_form(word, 0)
  }

  RunLength.of((try parse_seconds(word)).ceil_div(60))
}

fn parse_interval(word: [u8]) -> Interval? {
  claim result == grammar.interval_of(word)

  seconds = try parse_seconds(word)
  if seconds % 60 == 0 { Interval.of(seconds / 60) } else { none }
}

const digits = ascii_set("0123456789")

table unit_seconds(unit: u8) -> Int? {
  's'  => 1
  'm'  => 60
  'h'  => 3600
  'd'  => 86_400
  else => none
}

// This doesn't read the numbers, so it's true of "0m" and "30d", and of those too large for an Int.
pub fn looks_like_duration(word: [u8]) -> Bool {
  claim result == grammar.has_duration_form(word)

  var at = 0
  loop {
    unit_at = word.skip(at, digits)
    if unit_at == at or unit_at == word.size or unit_seconds(word[unit_at]) is none { return false }

    at = unit_at + 1
    if at == word.size { return true }
  }
}

// Reads numbers that each have a unit, such as "1h30m".
fn parse_seconds(word: [u8]) -> Int? {
  claim if result is some(total) { seconds_of(word, 0) == total }
  claim if result is none and seconds_of(word, 0) is some(total) { total > 7 * 24 * 60 * 60 }

  var seconds = 0, at = 0
  while at < word.size {
    invariant seconds >= 0
    invariant seconds_of(word, 0)
      == if seconds_of(word, at) is some(rest) { some(seconds + rest) } else { none }

    unit_at = word.skip(at, digits)
    number = try word[at..unit_at].parse_digits(10)
    unit = try unit_seconds(try word.get(unit_at))
    seconds = try seconds.checked_add(try number.checked_mul(unit))
    at = unit_at + 1
  }

  seconds
}

fn parse_time(word: [u8]) -> TimeOfDay? {
  claim result == time_of(word)

  (hour_text, some(minute_text)) = word.cut(':') else return none
  if hour_text.size > 2 or minute_text.size != 2 { return none }

  hour = try hour_text.parse_digits(10)
  minute = try minute_text.parse_digits(10)
  if hour >= hours_per_day or minute >= minutes_per_hour { return none }
  hour * minutes_per_hour + minute
}

fn parse_days(word: [u8]) -> [Bool; 7]? {
  claim (result is not none) == is_days(word)
  claim if result is some(found) {
    every day in 0..7 { found[day] == has_day(word, day) }
  }

  if word.equals_no_case_ascii("daily") { return [true; 7] }

  var is_on_day = [false; 7]
  for range in word.split(',') {
    invariant every day in 0..7 {
      has_day(word, day)
        == (is_on_day[day] or any text in _rest.remaining() { range_has(text, day) })
    }

    (first_name, last_name) = range.cut('-')
    first = try parse_day(first_name)
    last = try parse_day(last_name else first_name)
    spec earlier = is_on_day
    for later in 0..=(last - first).floor_mod(days_per_week) {
      invariant every day in 0..7 {
        is_on_day[day] == (earlier[day] or (day - first).floor_mod(7) < later)
      }

      is_on_day[(first + later) % days_per_week] = true
    }

    prove every day in 0..7 { is_on_day[day] == (earlier[day] or range_has(range, day)) }
  }

  is_on_day
}

fn parse_day(name: [u8]) -> Int? {
  claim result == day_of(name)

  day_names.find_where(day => name.equals_no_case_ascii(day))
}
