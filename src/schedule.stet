// A schedule file: its lines exactly as they were read, and the jobs that they describe.
import ./job { Job, RunLength }
import ./notation { Problem, Timing }
import ./week { Minute }

// A line that describes a job. `line` counts from 0.
pub data Entry {
  line: Size,
  name: Text,
  timing: Timing,
  length: RunLength,
  duration_text: Text,
  days_at: Span,
  start_at: Span,
}

pub data Unreadable { line: Size, problem: Problem }

pub type Schedule {
  // These are bytes, and include their line endings, so that any file can be written back.
  pub readonly lines: List<List<u8>>,
  pub readonly entries: List<Entry>,
  pub readonly unreadable: List<Unreadable>,
}

pub fn Schedule.parse(contents: [u8]) -> Schedule {
  claim result.lines.join("") == contents

  lines = split_lines(contents)
  var entries = List<Entry>(), unreadable = List<Unreadable>()
  for line, text in lines {
    words = find_words(text)
    if words.is_empty() { continue }

    entry = parse_entry(line, text, words) catch problem {
      unreadable.push(Unreadable { line, problem })
      continue
    }

    entries.push(entry)
  }

  Schedule { lines, entries, unreadable }
}

// One job for each entry, in the same order.
pub fn Schedule.jobs(self) -> List<Job> {
  @entries.map(entry => Job { starts: Frozen.of(entry.timing.starts()), length: entry.length })
}

// Returns the file's lines with each entry's times moved by its shift.
pub fn Schedule.revised_lines(self, shifts: [Minute]) -> List<List<u8>> {
  require shifts.size == @entries.size
  claim result.size == @lines.size

  // Only the line of a job that has moved can change.
  claim every line, text in @lines {
    result[line] == text
      or any index, entry in @entries { entry.line == line and shifts[index] != 0 }
  }

  var lines = copy @lines
  for index, entry in @entries {
    if shifts[index] != 0 {
      lines[entry.line] = entry.revise(@lines[entry.line], shifts[index])
    }
  }

  lines
}

// Returns the whole file, as `revised_lines` has it.
pub fn Schedule.revised(self, shifts: [Minute]) -> List<u8> {
  require shifts.size == @entries.size

  @revised_lines(shifts).join("")
}

fn Entry.revise(self, text: [u8], shift: Minute) -> List<u8> {
  (days, start) = @timing.words_after(shift)
  concat([
    text[..@days_at.start],
    days,
    text[@days_at.end..@start_at.start],
    start,
    text[@start_at.end..],
  ])
}

// Each line keeps its line ending. This is `split_inclusive`, with a claim that nothing is lost.
fn split_lines(contents: [u8]) -> List<List<u8>> {
  claim result.join("") == contents

  var lines = List<List<u8>>(), start = 0
  while start < contents.size {
    end = if contents[start..].find('\n') is some(at) { start + at + 1 } else { contents.size }
    lines.push(contents[start..end])
    start = end
  }

  lines
}

fn parse_entry(line: Size, text: [u8], words: [Span]) -> Entry {
  [days, start, duration, name, ..] = words else fail Problem.too_few_words
  Entry {
    line,
    name: text[name.start..words[words.size - 1].end].utf8_lossy(),
    timing: Timing.parse(days.of(text), start.of(text)),
    length: notation.parse_duration(duration.of(text)) else fail Problem.bad_duration,
    duration_text: duration.of(text).utf8_lossy(),
    days_at: days,
    start_at: start,
  }
}

// Where a word is in its line.
pub type Span { start: Size, end: Size }

fn Span.of(self, text: [u8]) -> [u8] { text[@start..@end] }

const blanks = ascii_set(" \t\r\n")
const byte_order_mark = "\u{feff}"

// Finds the words before the line's comment, which begins at a word that starts with #.
fn find_words(text: [u8]) -> List<Span> {
  var words = List<Span>()
  var end = if text.starts_with(byte_order_mark) { byte_order_mark.size } else { 0 }
  loop {
    start = text.skip(end, blanks)
    if start == text.size or text[start] == '#' { return words }

    end = start + text[start..].find_in_or_end(blanks)
    words.push(Span { start, end })
  }
}
