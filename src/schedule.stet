// A schedule file: its lines exactly as they were read, and the jobs that they describe.
import ./job { Job, RunLength }
import ./notation { Problem, Timing }

// A line that describes a job. `line` counts from 0.
pub data Entry { line: Size, name: Text, timing: Timing, length: RunLength, duration_text: Text }

pub data Unreadable { line: Size, problem: Problem }

pub type Schedule {
  // These are bytes, and include their line endings, so that any file can be written back.
  pub readonly lines: List<List<u8>>,
  pub readonly entries: List<Entry>,
  pub readonly unreadable: List<Unreadable>,
}

pub fn Schedule.parse(contents: [u8]) -> Schedule {
  lines = contents.split_inclusive('\n').map(text => copy text)
  var entries = List<Entry>(), unreadable = List<Unreadable>()
  for line, text in lines {
    words = find_words(text)
    if words.is_empty() { continue }

    entry = parse_entry(line, text, words) catch problem {
      unreadable.push(Unreadable { line, problem })
      continue
    }

    entries.push(entry)
  }

  Schedule { lines, entries, unreadable }
}

// One job for each entry, in the same order.
pub fn Schedule.jobs(self) -> List<Job> {
  @entries.map(entry => Job { starts: Frozen.of(entry.timing.starts()), length: entry.length })
}

fn parse_entry(line: Size, text: [u8], words: [Span]) -> Entry {
  [days, start, duration, name, ..] = words else fail Problem.too_few_words
  Entry {
    line,
    name: text[name.start..words[words.size - 1].end].utf8_lossy(),
    timing: Timing.parse(days.of(text), start.of(text)),
    length: notation.parse_duration(duration.of(text)) else fail Problem.bad_duration,
    duration_text: duration.of(text).utf8_lossy(),
  }
}

// Where a word is in its line.
type Span { start: Size, end: Size }

fn Span.of(self, text: [u8]) -> [u8] { text[@start..@end] }

const blanks = ascii_set(" \t\r\n")
const byte_order_mark = "\u{feff}"

// Finds the words before the line's comment, which begins at a word that starts with #.
fn find_words(text: [u8]) -> List<Span> {
  var words = List<Span>()
  var end = if text.starts_with(byte_order_mark) { byte_order_mark.size } else { 0 }
  loop {
    start = text.skip(end, blanks)
    if start == text.size or text[start] == '#' { return words }

    end = start + text[start..].find_in_or_end(blanks)
    words.push(Span { start, end })
  }
}
