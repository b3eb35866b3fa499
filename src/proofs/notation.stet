// Why the words that a move writes give the moved runs, and what form a readable word has.
part of notation

spec fn is_range_later(range: [u8], later: [u8], days_later: Size) -> Bool {
  before = range_of(range) else return false
  after = range_of(later) else return false
  not later.has(',')
    and after.first == (before.first + days_later) % 7
    and after.last == (before.last + days_later) % 7
}

spec fn are_days_later(word: [u8], later: [u8], days_later: Size) -> Bool {
  every day in 0..7 { has_day(later, (day + days_later) % 7) == has_day(word, day) }
}

proof fn join_splits_back(ranges: [[u8]]) {
  require ranges.size > 0, every range in ranges { not range.has(',') }
  claim ranges.join(",").parts(',') == ranges

  last = ranges.size - 1
  if last > 0 { join_splits_back(ranges[..last]) }
}

proof fn joined_ranges_are_later(word: [u8], ranges: [[u8]], days_later: Size) {
  require not word.equals_no_case_ascii("daily"), ranges.size == word.parts(',').size
  require every at, range in word.parts(',') { is_range_later(range, ranges[at], days_later) }
  claim is_days(ranges.join(",")) and are_days_later(word, ranges.join(","), days_later)

  join_splits_back(ranges)
  prove not ranges.join(",").equals_no_case_ascii("daily")

  prove every at, range in word.parts(',') {
    every day in 0..7 {
      range_has(ranges[at], (day + days_later) % 7) == range_has(range, day)
    }
  }
}

proof fn moved_series(
  first: Int,
  new_first: Int,
  interval: Int,
  count: Int,
  length: RunLength,
  shift: Minute,
  minute: Minute,
) {
  require (first + shift - new_first).floor_mod(minutes_per_week) == 0
  claim job.going(grammar.series(new_first, interval, count), length, minute)
    == job.going(grammar.series(first, interval, count), length, wrap(minute - shift))

  if count > 0 {
    moved_series(first, new_first, interval, count - 1, length, shift, minute)
  }
}

// How many of the runs that belong to one day are going at `minute`.
spec fn day_runs(days: [u8], repeat: Repeat, day: Int, length: Int, minute: Minute) -> Int {
  opaque
  if repeat.interval <= 0 or not has_day(days, day) { return 0 }
  starts =
    grammar.series(day * 1440 + repeat.first, repeat.interval, repeat.span / repeat.interval + 1)
  job.going(starts, length, minute)
}

proof fn days_add_up(days: [u8], repeat: Repeat, end: Size, length: Int, minute: Minute) {
  claim job.going(week_starts(days, repeat, end), length, minute)
    == range_list(0, end).sum(day => day_runs(days, repeat, day, length, minute))

  if end > 0 { days_add_up(days, repeat, end - 1, length, minute) }
}

proof fn rotated_week_has_the_same_sum(
  before: fn(Int) -> Int,
  after: fn(Int) -> Int,
  days_later: Size,
) {
  require days_later <= 7, every day in 0..7 { after((day + days_later) % 7) == before(day) }
  claim range_list(0, 7).sum(after) == range_list(0, 7).sum(before)

  sum_of_seven(before)
  sum_of_seven(after)
}

proof fn sum_of_seven(f: fn(Int) -> Int) {
  claim range_list(0, 7).sum(f) == f(0) + f(1) + f(2) + f(3) + f(4) + f(5) + f(6)
}

proof fn moved_week(
  days: [u8],
  repeat: Repeat,
  new_days: [u8],
  moved: Repeat,
  length: RunLength,
  shift: Minute,
  minute: Minute,
) {
  require 0 <= repeat.first < 1440, repeat.interval > 0
  require moved == Repeat { ..repeat, first: (repeat.first + shift) % 1440 }
  require are_days_later(days, new_days, (repeat.first + shift) / 1440)
  claim job.going(week_starts(new_days, moved, 7), length, minute)
    == job.going(week_starts(days, repeat, 7), length, wrap(minute - shift))

  // Each day's runs become those of a later day, so the week's are the same seven in another order.
  days_later = (repeat.first + shift) / 1440
  prove every day in 0..7 {
    day_runs(new_days, moved, (day + days_later) % 7, length, minute)
      == day_runs(days, repeat, day, length, wrap(minute - shift))
  } by {
    moved_series(
      day * 1440 + repeat.first,
      (day + days_later) % 7 * 1440 + moved.first,
      repeat.interval,
      repeat.span / repeat.interval + 1,
      length,
      shift,
      minute,
    )
  }

  rotated_week_has_the_same_sum(
    day => day_runs(days, repeat, day, length, wrap(minute - shift)),
    day => day_runs(new_days, moved, day, length, minute),
    days_later,
  )

  // In both weeks, the runs that are going are the sum of the days'.
  days_add_up(days, repeat, 7, length, wrap(minute - shift))
  days_add_up(new_days, moved, 7, length, minute)
}

proof fn moved_runs(
  days: [u8],
  start: [u8],
  new_days: [u8],
  new_start: [u8],
  length: RunLength,
  shift: Minute,
) {
  require is_days(new_days)
  require repeat_of(start) is some(meant)
    and repeat_of(new_start) == Repeat { ..meant, first: (meant.first + shift) % 1440 }
    and are_days_later(days, new_days, (meant.first + shift) / 1440)
  claim are_words_later(days, start, new_days, new_start, length, shift)

  if repeat_of(start) is some(repeat) and repeat_of(new_start) is some(moved) {
    prove every minute in 0..minutes_per_week {
      grammar.runs_at(new_days, new_start, length, minute)
        == grammar.runs_at(days, start, length, wrap(minute - shift))
    } by {
      moved_week(days, repeat, new_days, moved, length, shift, minute)
    }
  }
}

// A START word keeps its interval when the times before its slash are replaced.
proof fn interval_is_kept(word: [u8], times: [u8], new_word: [u8]) {
  require not times.has('/')
  require new_word == if word.find('/') is some(slash) { times + word[slash..] } else { times }
  claim new_word.cut('/').0 == times and new_word.cut('/').1 == word.cut('/').1
}

pub proof fn days_are_plain(word: [u8]) {
  require is_days(word)
  claim grammar.is_plain_word(word)
}

proof fn seconds_are_plain(text: [u8], at: Int) {
  require 0 <= at <= text.size, seconds_of(text, at) is not none
  decreases text.size - at
  claim every later in at..text.size { '0' <= text[later] <= 'z' }

  if at < text.size { seconds_are_plain(text, text.skip(at, digits) + 1) }
}

pub proof fn start_is_plain(word: [u8]) {
  require repeat_of(word) is not none
  claim grammar.is_plain_word(word)

  (times, interval) = word.cut('/')
  prove grammar.is_plain_word(times)

  if interval is some(text) { seconds_are_plain(text, 0) }
}

proof fn seconds_have_the_form(text: [u8], at: Int) {
  require 0 <= at < text.size, seconds_of(text, at) is not none
  decreases text.size - at
  claim grammar.has_duration_form(text[at..])

  next = text.skip(at, digits) + 1
  if next < text.size { seconds_have_the_form(text, next) }
}
