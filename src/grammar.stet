// What README.md and NOTES.md say that a schedule's words mean. This is only for claims, and none
// of it runs. It shares no code with the reader that's proved against it.
import ./job { RunLength, going }
import ./limit { Limit }
import ./week { Minute }

// Monday is 0.
pub spec fn day_of(name: [u8]) -> Int? {
  claim if result is some(day) { 0 <= day < 7 }

  if name.size != 3 { return none }
  match (name[0].lower_ascii(), name[1].lower_ascii(), name[2].lower_ascii()) {
    ('m', 'o', 'n') => 0
    ('t', 'u', 'e') => 1
    ('w', 'e', 'd') => 2
    ('t', 'h', 'u') => 3
    ('f', 'r', 'i') => 4
    ('s', 'a', 't') => 5
    ('s', 'u', 'n') => 6
    else => none
  }
}

pub spec data DayRange { first: Int, last: Int }

// Such as "wed" or "fri-mon".
pub spec fn range_of(text: [u8]) -> DayRange? {
  (first, last) = text.cut('-')
  DayRange { first: try day_of(first), last: try day_of(last else first) }
}

pub spec fn range_has(text: [u8], day: Int) -> Bool {
  range = range_of(text) else return false
  if range.first <= range.last {
    range.first <= day <= range.last
  } else {
    range.first <= day or day <= range.last
  }
}

// Whether this is a DAYS word.
pub spec fn is_days(word: [u8]) -> Bool {
  word.equals_no_case_ascii("daily") or every text in word.parts(',') { range_of(text) is not none }
}

pub spec fn has_day(word: [u8], day: Int) -> Bool {
  word.equals_no_case_ascii("daily") or any text in word.parts(',') { range_has(text, day) }
}

// The minutes since midnight of H:MM or HH:MM.
pub spec fn time_of(text: [u8]) -> Int? {
  claim if result is some(time) { 0 <= time < 1440 }

  (hour_text, some(minute_text)) = text.cut(':') else return none
  hour = try hour_text.parse_digits(10)
  minute = try minute_text.parse_digits(10)
  if hour_text.size <= 2 and minute_text.size == 2 and hour < 24 and minute < 60 {
    hour * 60 + minute
  } else {
    none
  }
}

const digits = ascii_set("0123456789")

// Adds up numbers that each have a unit, such as "1h30m", from the position `at`.
pub spec fn seconds_of(text: [u8], at: Int) -> Int? {
  require 0 <= at <= text.size
  decreases text.size - at
  claim if result is some(seconds) { seconds >= 0 }

  if at == text.size { return 0 }

  unit_at = text.skip(at, digits)
  unit = match try text.get(unit_at) {
    's' => 1
    'm' => 60
    'h' => 60 * 60
    'd' => 24 * 60 * 60
    else => return none
  }

  (try text[at..unit_at].parse_digits(10)) * unit + (try seconds_of(text, unit_at + 1))
}

// The minutes that a DURATION word takes up, counting a part of one as a whole.
pub spec fn duration_of(word: [u8]) -> Int? {
  seconds = try seconds_of(word, 0)
  if 1 <= seconds <= 7 * 24 * 60 * 60 { (seconds + 59) / 60 } else { none }
}

// Whether this is one or more numbers that each have a unit, however small or large they are.
pub spec fn has_duration_form(word: [u8]) -> Bool {
  word.size > 0 and not digits.has(word[word.size - 1]) and every at, byte in word {
    digits.has(byte) or (byte is 's' | 'm' | 'h' | 'd' and at > 0 and digits.has(word[at - 1]))
  }
}

pub spec fn interval_of(text: [u8]) -> Int? {
  seconds = try seconds_of(text, 0)
  if 60 <= seconds <= 24 * 60 * 60 and seconds % 60 == 0 { seconds / 60 } else { none }
}

// A day's runs start at `first`, and then at each `interval` for up to `span` more minutes.
pub spec data Repeat { first: Int, span: Int, interval: Int }

// What a START word means.
pub spec fn repeat_of(word: [u8]) -> Repeat? {
  (times, interval_text) = word.cut('/')
  (first_text, last_text) = times.cut('-')
  first = try time_of(first_text)
  if last_text is none and interval_text is none {
    return Repeat { first, span: 1439, interval: 1440 }
  }

  span = if last_text is some(text) { ((try time_of(text)) - first).floor_mod(1440) } else { 1439 }

  // A repeat that ends when it starts could mean one run or a whole day of them.
  if span == 0 { return none }
  Repeat { first, span, interval: try interval_of(try interval_text) }
}

// The first `count` of the times that begin at `first` and are `interval` apart.
pub spec fn series(first: Int, interval: Int, count: Int) -> [Minute] {
  if count <= 0 { return [] }
  last: Minute = (first + (count - 1) * interval).floor_mod(10080)
  series(first, interval, count - 1) + [last]
}

// When each run starts, for the days of the week that come before `end`.
pub spec fn week_starts(days: [u8], repeat: Repeat, end: Int) -> [Minute] {
  if end <= 0 or repeat.interval <= 0 { return [] }

  day = end - 1
  if not has_day(days, day) { return week_starts(days, repeat, day) }
  week_starts(days, repeat, day)
    + series(day * 1440 + repeat.first, repeat.interval, repeat.span / repeat.interval + 1)
}

// How many runs are going at `minute`, for a job with these DAYS and START words.
pub spec fn runs_at(days: [u8], start: [u8], length: Int, minute: Minute) -> Int {
  repeat = repeat_of(start) else return 0
  going(week_starts(days, repeat, 7), length, minute)
}

// Whether this is one word, of printable ASCII, that couldn't be taken for a comment.
pub spec fn is_plain_word(word: [u8]) -> Bool {
  word.size > 0 and every byte in word { '#' < byte < 127 }
}

// Whether the new DAYS and START can be read, and give the runs of the old ones, `shift` later.
pub spec fn are_words_later(
  days: [u8],
  start: [u8],
  new_days: [u8],
  new_start: [u8],
  length: RunLength,
  shift: Minute,
) -> Bool {
  is_days(new_days) and repeat_of(new_start) is not none and every minute in 0..10080 {
    runs_at(new_days, new_start, length, minute)
      == runs_at(days, start, length, (minute - shift).floor_mod(10080))
  }
}

// Whether this word begins a limit, or another of its windows.
pub spec fn has_at_sign(word: [u8]) -> Bool { word.size > 0 and word[0] == '@' }

pub spec data Hours { opens: Int, closes: Int }

// Such as "22:00-06:00".
pub spec fn hours_of(text: [u8]) -> Hours? {
  (opens, closes) = text.cut('-')
  Hours { opens: try time_of(opens), closes: try time_of(try closes) }
}

pub spec data WrittenWindow { days: List<u8>, hours: Hours }

// The window that begins at this word of a limit: @DAYS HOURS, @HOURS or @DAYS.
pub spec fn window_at(words: [[u8]], at: Int) -> WrittenWindow? {
  word = try words.get(at)
  if not has_at_sign(word) { return none }

  text = word[1..]
  if words.get(at + 1) is some(next) and not has_at_sign(next) {
    if not is_days(text) { return none }
    return WrittenWindow { days: text, hours: try hours_of(next) }
  }

  if is_days(text) {
    return WrittenWindow { days: text, hours: Hours { opens: 0, closes: 0 } }
  }

  WrittenWindow { days: "daily".bytes, hours: try hours_of(text) }
}

// A closing time that isn't later than the opening one is on the next day.
pub spec fn window_has(window: WrittenWindow, minute: Minute) -> Bool {
  Hours { opens, closes } = window.hours
  day = minute / 1440
  time = minute % 1440
  if opens < closes { return has_day(window.days, day) and opens <= time < closes }
  (has_day(window.days, day) and time >= opens)
    or (has_day(window.days, (day + 6) % 7) and time < closes)
}

// Whether a window begins at this word, and is open at `minute`.
pub spec fn opens_at(words: [[u8]], at: Int, minute: Minute) -> Bool {
  opaque
  window_at(words, at) is some(window) and window_has(window, minute)
}

pub spec fn says_fixed(words: [[u8]]) -> Bool {
  words.size == 1 and words[0].equals_no_case_ascii("@fixed")
}

// Whether this word begins a window, or is the second word of one.
pub spec fn is_in_window(words: [[u8]], at: Int) -> Bool {
  word = words.get(at) else return false
  window_at(words, if has_at_sign(word) { at } else { at - 1 }) is not none
}

// Whether these words can be read as a job's limit. A job with no limit has none.
pub spec fn is_limit(words: [[u8]]) -> Bool {
  says_fixed(words) or every at in 0..words.size { is_in_window(words, at) }
}

// Whether `meant` is the limit that these words give.
pub spec fn gives_limit(words: [[u8]], meant: Limit) -> Bool {
  opaque
  match meant {
    :any_time => words.size == 0
    :fixed => says_fixed(words)
    :windows(windows) => words.size > 0 and not says_fixed(words) and every minute in 0..10080 {
      limit.is_open(windows, minute) == any at in 0..words.size { opens_at(words, at, minute) }
    }
  }
}
