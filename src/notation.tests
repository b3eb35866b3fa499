import ./fixtures { window_on }

fn starts_of(days: Str, start: Str) -> List<Minute> { Timing.parse(days, start).starts() }

test "days are listed, or given as ranges that may pass Sunday" {
  expect starts_of("mon", "02:00") == [120]
  expect starts_of("Sun", "23:59") == [10079]
  expect starts_of("tue-wed,SAT", "0:00") == [1440, 2880, 7200]
  expect starts_of("sat-mon", "00:01") == [1, 7201, 8641]
  expect starts_of("daily", "00:00") == [0, 1440, 2880, 4320, 5760, 7200, 8640]
}

test "a day that's named twice has one run" {
  expect starts_of("mon,mon-tue", "00:00") == [0, 1440]
}

test "an interval repeats for 24 hours" {
  expect starts_of("mon", "00:00/8h") == [0, 480, 960]
  expect starts_of("mon", "00:00/7h") == [0, 420, 840, 1260]
  expect starts_of("sun", "20:00/12h") == [9840, 480]
  expect starts_of("daily", "00:00/1m").size == 10080
}

test "a repeat includes its last time, and may cross midnight" {
  expect starts_of("mon", "09:00-10:00/30m") == [540, 570, 600]
  expect starts_of("mon", "09:00-09:59/30m") == [540, 570]
  expect starts_of("mon", "09:00-09:01/30m") == [540]
  expect starts_of("sun", "23:00-01:00/1h") == [10020, 0, 60]
}

test "a repeat that ends when it starts is refused, however that's spelled" {
  start = each("09:00-09:00/30m", "9:00-09:00/1m", "00:00-0:00/24h", "23:59-23:59/1h")
  expect starts_of("mon", start) fails :unclear_repeat
}

test "wrong days are refused" {
  days = each("", "monday", "mon,", "-fri", "mon-", "mon-tue-wed", "daily,mon", "*")
  expect starts_of(days, "02:00") fails :bad_days
}

test "wrong starts are refused" {
  start =
    each("", "2", "24:00", "02:60", "2:5", ":30", "002:00", "+2:00", "09:00-17:00", "9:00-/1h")
  expect starts_of("mon", start) fails :bad_start
}

test "wrong intervals are refused" {
  interval = each("", "0m", "90s", "25h", "15", "1h/2h")
  expect starts_of("mon", "02:00/{interval}") fails :bad_interval
}

test "a duration is rounded up to a minute" {
  expect parse_duration("1s") == 1 and parse_duration("60s") == 1 and parse_duration("61s") == 2
  expect parse_duration("1h30m") == 90 and parse_duration("7d") == 10080
}

test "wrong durations are refused" {
  word = each(
    "",
    "0m",
    "45",
    "m",
    "1.5h",
    "-5m",
    "7d1s",
    "1h30",
    "9223372036854775807s",
    "9223372036854775807d",
  )
  expect parse_duration(word) is none
}

fn words_after(days: Str, start: Str, minutes: Int) -> Text {
  Timing.parse(days, start).text_after(wrap(minutes))
}

test "a move within the day changes only the times" {
  expect words_after("Mon-Fri", "2:00", 5) == "Mon-Fri 02:05"
  expect words_after("daily", "00:10/90m", -5) == "daily 00:05/90m"
  expect words_after("sat", "22:00-23:30/30m", 60) == "sat 23:00-00:30/30m"
}

test "a move across midnight takes the days with it" {
  expect words_after("mon-fri", "00:00", -5) == "sun-thu 23:55"
  expect words_after("Sat,SUN", "23:55", 5) == "Sun,MON 00:00"
  expect words_after("tue", "2:00", 2 * 1440) == "thu 2:00"
}

test "days that cover the whole week are left as they're written" {
  days = each("daily", "mon-sun")
  expect words_after(days, "00:00", -5) == "{days} 23:55"
}

type Day = Int where 0 <= it < 7

test "moved words give the same runs, all moved by the same amount" (
  ranges: List<(Day, Day?)>,
  first: TimeOfDay,
  repeat: (Interval, TimeOfDay?)?,
  shift: Minute,
) {
  names = ranges.map(((from, to)) => {
    if to is some(last) { "{day_names[from]}-{day_names[last]}" } else { "{day_names[from]}" }
  })

  var start = week.clock_text(first)
  if repeat is some((interval, until)) {
    if until is some(last) { start.add("-{week.clock_text(last)}") }
    start.add("/{interval}m")
    if until == first {
      expect starts_of("daily", start) fails :unclear_repeat
      return
    }
  }

  timing = Timing.parse(if names.is_empty() { "daily" } else { names.join(",") }, start)
  expected = timing.starts().map(minute => wrap(minute + shift))
  expect starts_of(timing.days_after(shift), timing.start_after(shift)).sorted()
    == expected.sorted()
}

test "a byte that isn't text is refused, wherever it is in the words" {
  var words = copy "mon-fri,sun 09:00-17:00/1h30m".bytes
  words[each(0..words.size)] = each(0x80, 0xe9, 0xff)
  (days, start) = words.cut(' ')
  expect Timing.parse(days, start else "") fails _
}

fn limit_of(text: Str) -> Limit { parse_limit(text.bytes.words().list()) }

test "@fixed is read in any capitals" {
  expect limit_of(each("@fixed", "@FIXED", "@Fixed")) == :fixed
}

test "a window has hours, days or both" {
  (text, window) = each(
    ("@22:00-06:00", window_on([0, 1, 2, 3, 4, 5, 6], 1320, 480)),
    ("@Sat,SUN", window_on([5, 6], 0, 1440)),
    ("@daily", window_on([0, 1, 2, 3, 4, 5, 6], 0, 1440)),
    ("@mon-fri 0:00-7:00", window_on([0, 1, 2, 3, 4], 0, 420)),
    ("@sun-mon 18:00-00:00", window_on([6, 0], 1080, 360)),
    ("@wed 02:00-02:00", window_on([2], 120, 1440)),
  )
  expect limit_of(text) == :windows(Frozen.of([window]))
}

test "hours with their own @ are another window" {
  expect limit_of("@sat @01:00-02:00 @sun 03:00-04:00 @mon") == :windows(Frozen.of([
    window_on([5], 0, 1440),
    window_on([0, 1, 2, 3, 4, 5, 6], 60, 60),
    window_on([6], 180, 60),
    window_on([0], 0, 1440),
  ]))
}

test "wrong limits are refused" {
  text = each(
    "@",
    "@ sat",
    "@@sat",
    "@ops",
    "@22:00",
    "@22:00-",
    "@22:00-24:00",
    "@22:00-06:00/1h",
    "@sat,",
    "@sat sun",
    "@sat nightly",
    "@sat 22:00",
    "@sat@sun",
    "@22:00-06:00 sat",
    "@01:00-02:00 03:00-04:00",
    "@sat 01:00-02:00 03:00-04:00",
  )
  expect limit_of("{each("", "@mon ")}{text}{each("", " @mon")}") fails :bad_limit
}

test "@fixed has to be alone" {
  text = each("@fixed @sat", "@sat @FIXED", "@fixed @fixed", "@fixed 01:00-02:00")
  expect limit_of(text) fails :fixed_with_more
}
