import ./fixtures { plain_load }

fn names(contents: [u8]) -> List<Text> { Schedule.parse(contents).entries.map(entry => entry.name) }

test "a line gives a job its runs and its name" {
  schedule = Schedule.parse("  sat,sun\t02:00   1h30m  full backup  # to tape\n")
  expect schedule.jobs() == [Job { starts: Frozen.of([7320, 8760]), length: 90 }]
  expect schedule.entries[0].name == "full backup" and schedule.entries[0].duration_text == "1h30m"
}

test "comments and blank lines are neither jobs nor mistakes" {
  schedule = Schedule.parse("# nightly\n\n \t\r\n  #mon 02:00 5m off\n")
  expect schedule.entries.is_empty() and schedule.unreadable.is_empty()
}

test "a # inside a word isn't a comment" { expect names("mon 02:00 5m build#2") == ["build#2"] }

test "files from other systems are read" {
  expect names("\u{feff}mon 02:00 5m a\r\ntue 02:00 5m b\r\n") == ["a", "b"]
  expect names(concat(["mon 02:00 5m caf", [0xe9]])) == ["caf\u{fffd}"]
}

test "a line with text after a CR is unreadable, whatever else it is" {
  line =
    each("mon 02:00 5m a\rb", "mon\r02:00 5m a", "mon 02:00 5m a\r # b", "\r#", "# a\r \tb", "a\rb")
  schedule = Schedule.parse("{line}{each("", "\r", "\r\n")}")
  expect schedule.entries.is_empty()
  expect schedule.unreadable == [Unreadable { line: 0, problem: :bad_line_ending }]
}

test "a CR with only blanks after it is harmless" {
  schedule = Schedule.parse("# a\r\r\n\r \nmon 02:00 5m a{each("\r", "\r \t\n", "\r\r\r\n")}")
  expect schedule.entries.map(entry => entry.name) == ["a"] and schedule.unreadable.is_empty()
}

test "an unreadable line is noted, and the rest are still read" {
  schedule =
    Schedule.parse("mon 02:00 5m # no name\n0 2 * * * cron\nmon 02:00 soon a\nmon 02:00 5m b")
  expect schedule.entries.map(entry => entry.line) == [3]
  expect schedule.unreadable == [
    Unreadable { line: 0, problem: :too_few_words },
    Unreadable { line: 1, problem: :bad_days },
    Unreadable { line: 2, problem: :bad_duration },
  ]
}

test "a name can't begin with a duration, whatever its size" {
  word = each("5m", "90s", "1h30m", "30m1h", "007s", "0m", "30d", "99999999999999999999999d")
  expect Schedule.parse("mon 02:00 1h {word}{each("", " backup", "\r\n")}").unreadable
    == [Unreadable { line: 0, problem: :split_duration }]
}

test "a name may begin with anything else" {
  word = each(
    "7z",
    "3d-render",
    "30",
    "30min",
    "m",
    "ms",
    "5ms",
    "5M",
    "1h30",
    "1.5h",
    "-5m",
    "5m#1",
    "５m",
  )
  expect names("mon 02:00 1h {word} 30m") == ["{word} 30m"]
}

test "a fourth word that's a duration is blamed only if the third is one too" {
  (line, problem) = each(
    ("mon 02:00 0h 30m backup", Problem.split_duration),
    ("mon 02:00 backup 30m", Problem.bad_duration),
    ("mon fri 02:00 30m backup", Problem.bad_start),
  )
  expect Schedule.parse(line).unreadable == [Unreadable { line: 0, problem }]
}

test "a word that starts with @ ends the name, and begins a limit that runs to the comment" {
  endings = [
    "mail ops@example.com",
    "a # @fixed",
    "b @FIXED",
    "@fixed",
    "c @ops",
    "d @22:00",
    "e @fixed @sat",
    "f @sat nightly",
  ]
  schedule = Schedule.parse(endings.map(ending => "mon 02:00 10m {ending}\n").join(""))
  expect schedule.entries.map(entry => entry.name) == ["mail ops@example.com", "a", "b"]
  expect schedule.jobs().map(each => each.limit) == [:any_time, :any_time, :fixed]
  expect schedule.unreadable == [
    Unreadable { line: 3, problem: :no_name },
    Unreadable { line: 4, problem: :bad_limit },
    Unreadable { line: 5, problem: :bad_limit },
    Unreadable { line: 6, problem: :fixed_with_more },
    Unreadable { line: 7, problem: :bad_limit },
  ]
}

test "a line with a bad limit and another mistake gets the other one's reason" {
  (line, problem) = each(
    ("mon 02:00 @fixed backup", Problem.bad_duration),
    ("mon 02:00 backup @fixed", Problem.bad_duration),
    ("mon 02:00 1h 30m @ops", Problem.split_duration),
    ("mon 02:00 @fixed", Problem.too_few_words),
  )
  expect Schedule.parse(line).unreadable == [Unreadable { line: 0, problem }]
}

test "a move across midnight leaves the limit as it was written" {
  rest = " 3h weekly  stats\t@Sun  @mon\t0:00-03:30  # @fixed\r\n"
  schedule = Schedule.parse("sun 23:30{rest}")
  expect schedule.entries[0].name == "weekly  stats"
  expect schedule.entries[0].limit_text == "@Sun @mon 0:00-03:30"
  expect schedule.revised([60]) == "mon 00:30{rest}".bytes
}

test "a move changes its job's times, and nothing else in the file" {
  schedule =
    Schedule.parse("\u{feff} Mon-Fri \t00:00  45m a # was 00:00\r\n00:00 what\n\ndaily 2:00 5m b")
  expect schedule.revised([10075, 0])
    == "\u{feff} Sun-Thu \t23:55  45m a # was 00:00\r\n00:00 what\n\ndaily 2:00 5m b".bytes
  expect schedule.revised([0, 60]).ends_with("\n\ndaily 03:00 5m b")
}

test "of two lines that are the same, only the moved one changes" {
  expect Schedule.parse("mon 02:00 5m a\n".repeat(2)).revised([0, 1])
    == "mon 02:00 5m a\nmon 02:01 5m a\n".bytes
}

const job_lines: [Str; 4] = [
  "daily 00:00/6h 20m a",
  "fri-sun\t23:30 2h b # c",
  " Mon,Wed 22:00-1:00/45m 90s d\r",
  "sun 9:05 7d e",
]

type Piece = job(u8, shift: Minute) | comment(List<u8>) | junk(List<u8>)

test "a revised file has the moved runs, and every other line as it was" (pieces: List<Piece>) {
  lines = pieces.map(piece => match piece {
    :job(which, _) => copy job_lines[which % 4].bytes
    :comment(text) => concat(["#", text.replace("\n", "")])
    :junk(text) => concat(["?", text.replace("\n", "")])
  })

  shifts = pieces.filter_map(piece => if piece is :job(_, shift) { shift } else { none })
  schedule = Schedule.parse(lines.join("\n"))
  revised = schedule.revised(shifts)

  for line, piece in pieces {
    if piece is not :job(_, _) { expect revised.split('\n').get(line) == lines[line][..] }
  }

  reread = Schedule.parse(revised).jobs()
  expect reread.size == shifts.size
  for index, each in schedule.jobs() {
    expect plain_load([reread[index]]) == plain_load([Job { ..each, shift: shifts[index] }])
  }
}

test "any file is written back as it was, if nothing has moved" (contents: List<u8>) {
  schedule = Schedule.parse(contents)
  expect schedule.revised(schedule.entries.map(_ => 0)) == contents
}

test "a moved line keeps its spacing, duration, name, comment and ending" {
  lead = each("", " \t", "\u{feff}")
  gap = each(" ", "\t  ")
  rest = concat([" 90s  mon 23:59 caf", [0xe9], each("", " # mon 23:59 "), each("", "\n", "\r\n")])
  expect Schedule.parse(concat(["{lead}mon{gap}23:59/60m", rest])).revised([1])
    == concat(["{lead}tue{gap}00:00/60m", rest])
}

table Unit | letter: Str | seconds: Int {
  second   | "s"         | 1
  minute   | "m"         | 60
  hour     | "h"         | 3600
  day      | "d"         | 86_400
}

// One number of a duration, and the blanks that someone may have put after its unit.
data Amount { number: u8, unit: Unit, gap: Gap }
type Amounts = List<Amount> where 1 <= it.size <= 4

table Gap | text: Str {
  joined  | ""
  space   | " "
  tab     | "\t"
}

test "however its duration is spaced, a job gets all of that time or is reported" (
  amounts: Amounts,
) {
  duration = amounts.map(each => "{each.number}{each.unit.letter}{each.gap.text}").join("")
  seconds = amounts.sum(each => each.number * each.unit.seconds)
  is_readable = duration.words().count() == 1 and 1 <= seconds <= 7 * 86_400

  schedule = Schedule.parse("mon 02:00 {duration} backup")
  expect schedule.unreadable.is_empty() == is_readable
  for each in schedule.jobs() { expect each.length == seconds.ceil_div(60) }
}

table Ending   | text: Str {
  lf           | "\n"
  cr_lf        | "\r\n"
  cr           | "\r"
  cr_cr_lf     | "\r\r\n"
  lf_cr        | "\n\r"
  cr_blanks_lf | "\r \t\n"
}

type Written = job | job_with_comment | comment | blank

test "however its lines end, each job in a file is opened or is in a line that's reported" (
  lines: List<(Written, Ending)>,
) {
  var contents = "", written = List<Text>()
  for number, (kind, ending) in lines {
    name = "<{number}>"
    if kind is :job | :job_with_comment {
      contents.add("mon 02:00 5m {name}")
      written.push(name)
    }

    if kind is :comment | :job_with_comment { contents.add(" # note") }
    contents.add(ending.text)
  }

  schedule = Schedule.parse(contents)
  reported = schedule.unreadable.map(each => copy schedule.lines[each.line]).join("")
  expect names(contents) == written.filter(name => not reported.contains(name))
  if lines.all(((_, ending)) => ending.text.ends_with("\n")) { expect reported.is_empty() }
}
