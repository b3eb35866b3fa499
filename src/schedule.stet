// A schedule file: its lines exactly as they were read, and the jobs that they describe.
part proofs/schedule

import ./grammar
import ./job { Job, RunLength, running }
import ./layout {
  JobLine, Word, first_word, has_stray_cr, has_words, is_moved_line, with_times, job_in,
  job_positions, line_runs, lines_of, nth_word,
}
import ./limit { Limit }
import ./notation { Problem, Timing, looks_like_duration }
import ./week { Minute }

// A line that describes a job. `line` counts from 0.
pub data Entry {
  line: Size,
  name: Text,
  // The name's bytes in the file. Two names that aren't UTF-8 can differ here and be shown alike.
  exact_name: List<u8>,
  timing: Timing,
  length: RunLength,
  duration_text: Text,
  limit: Limit,
  // The limit's words with a space between them. It's empty for a job with no limit.
  limit_text: Text,
  days_at: Span,
  start_at: Span,
}

pub data Unreadable { line: Size, problem: Problem }

pub type Schedule {
  // These are bytes, and include their line endings, so that any file can be written back.
  pub readonly lines: List<List<u8>>,
  pub readonly entries: List<Entry>,
  pub readonly unreadable: List<Unreadable>,
}
  claim are_whole_lines(@lines)
  // There's an entry for each line that describes a job, and it says what that line does.
  claim @entries.map(entry => Int(entry.line)) == job_positions(@lines)
  claim every later, entry in @entries {
    every earlier in 0..later { @entries[earlier].line < entry.line }
  }
  claim every entry in @entries {
    entry.line < @lines.size and is_read_from(entry, @lines[entry.line])
  }

spec fn is_read_from(entry: Entry, text: [u8]) -> Bool {
  job_in(text) == JobLine {
    days: entry.timing.days_word,
    start: entry.timing.start_word,
    length: entry.length,
  }
    and grammar.gives_limit(layout.limit_words(text), entry.limit)
    and is_word_at(text, 0, entry.days_at)
    and is_word_at(text, 1, entry.start_at)
}

spec fn is_word_at(text: [u8], number: Int, span: Span) -> Bool {
  span.start < span.end <= text.size
    and nth_word(text, number).text == text[span.start..span.end]
    and nth_word(text, number).rest == text[span.end..]
}

pub fn Schedule.parse(contents: [u8]) -> Schedule {
  claim result.lines.join("") == contents
  claim result.lines == lines_of(contents)

  // No line is left out of the week without being reported, unless it's blank or a comment. A stray
  // CR is reported even in a comment, since what follows it may be meant as another line.
  claim every line, text in result.lines {
    result.unreadable.any(each => each.line == line)
      == (has_stray_cr(text) or (has_words(text, 1) and job_in(text) is none))
  }

  lines = split_lines(contents)
  var entries = List<Entry>(), unreadable = List<Unreadable>()
  for line, text in lines {
    invariant entries.map(each => Int(each.line))
      == range_list(0, line).filter(at => lines.get(at) is some(each) and job_in(each) is not none)
    invariant every each in entries { each.line < line and is_read_from(each, lines[each.line]) }
    invariant every at, each_text in lines {
      unreadable.any(each => each.line == at)
        == (at < line
          and (has_stray_cr(each_text) or (has_words(each_text, 1) and job_in(each_text) is none)))
    }

    if has_text_after_cr(text) {
      unreadable.push(Unreadable { line, problem: :bad_line_ending })
      continue
    }

    words = find_words(text)
    if words.is_empty() { continue }

    entry = parse_entry(line, text, words) catch problem {
      unreadable.push(Unreadable { line, problem })
      continue
    }

    entries.push(entry)
  }

  Schedule { lines, entries, unreadable }
}

// Whether this job, before any move, has the runs and the limit that the line describes.
spec fn is_job_of(text: [u8], job: Job) -> Bool {
  grammar.gives_limit(layout.limit_words(text), job.limit) and every minute in 0..10080 {
    running(Job { ..job, shift: 0 }, minute) == line_runs(text, minute)
  }
}

// One job for each entry, in the same order.
pub fn Schedule.jobs(self) -> List<Job> {
  claim @has_jobs(result) and every each in result { each.shift == 0 }

  @entries.map(entry => Job {
    starts: Frozen.of(job.in_order(entry.timing.starts())),
    length: entry.length,
    limit: entry.limit,
  })
}

// Whether `lines` are this file's, with each entry's times moved by its shift and no other change.
pub spec fn Schedule.is_revision(self, shifts: [Minute], lines: [[u8]]) -> Bool {
  lines.size == @lines.size
    and shifts.size == @entries.size
    and every line, text in @lines {
      lines[line] == text
        or any index, entry in @entries { entry.line == line and shifts[index] != 0 }
    }
    and every index, entry in @entries {
      shifts[index] == 0 or is_moved_line(@lines[entry.line], lines[entry.line], shifts[index])
    }
}

// Whether these are the file's jobs, in order, however they've been moved since.
pub spec fn Schedule.has_jobs(self, jobs: [Job]) -> Bool {
  jobs.size == @entries.size
    and every index, entry in @entries { is_job_of(@lines[entry.line], jobs[index]) }
}

// A revised file has the same jobs, and has each one whose shift it was given where that is now.
pub proof fn revision_has_the_moved_jobs(
  schedule: Schedule,
  jobs: [Job],
  shifts: [Minute],
  contents: [u8],
) {
  require schedule.has_jobs(jobs), schedule.is_revision(shifts, lines_of(contents))
  claim job_positions(lines_of(contents)).size == jobs.size
  claim every index, each in jobs {
    if each.shift == shifts[index] { layout.has_job(contents, index, each) }
  }

  revision_keeps_job_positions(schedule, shifts, lines_of(contents))
  prove every index, each in jobs {
    if each.shift == shifts[index] { layout.has_job(contents, index, each) }
  } by {
    line = schedule.entries[index].line
    prove every minute in 0..10080 {
      line_runs(lines_of(contents)[line], minute) == running(each, minute)
    } by {
      earlier = (minute - each.shift).floor_mod(10080)
      prove running(Job { ..each, shift: 0 }, earlier) == line_runs(schedule.lines[line], earlier)
    }
  }
}

// Returns the whole file, with each entry's times moved by its shift.
pub fn Schedule.revised(self, shifts: [Minute]) -> List<u8> {
  require shifts.size == @entries.size
  claim @is_revision(shifts, lines_of(result))

  lines = @revised_lines(shifts)
  proof revision_splits_back(self, shifts, lines)
  lines.join("")
}

fn Schedule.revised_lines(self, shifts: [Minute]) -> List<List<u8>> {
  require shifts.size == @entries.size
  claim @is_revision(shifts, result)

  var lines = copy @lines
  for index, entry in @entries {
    if shifts[index] != 0 {
      lines[entry.line] = entry.revise(@lines[entry.line], shifts[index])
    }
  }

  lines
}

fn Entry.revise(self, text: [u8], shift: Minute) -> List<u8> {
  proved require is_read_from(self, text)
  claim is_moved_line(text, result, shift)

  (days, start) = @timing.words_after(shift)
  proof later_words_move_the_line(text, days, start, shift)
  concat([
    text[..@days_at.start],
    days,
    text[@days_at.end..@start_at.start],
    start,
    text[@start_at.end..],
  ])
}

// Each line keeps its line ending. This is `split_inclusive`, with a claim that nothing is lost.
fn split_lines(contents: [u8]) -> List<List<u8>> {
  claim result.join("") == contents
  claim result == lines_of(contents) and are_whole_lines(result)

  proof lines_are_whole(contents)
  var lines = List<List<u8>>(), start = 0
  while start < contents.size {
    invariant lines + lines_of(contents[start..]) == lines_of(contents)

    end = if contents[start..].find('\n') is some(at) { start + at + 1 } else { contents.size }
    lines.push(contents[start..end])
    start = end
  }

  lines
}

fn parse_entry(line: Size, text: [u8], words: [Span]) -> Entry {
  proved require are_words_of(text, words), not has_stray_cr(text)
  claim succeeds == (job_in(text) is not none)
  claim if succeeds { result.line == line and is_read_from(result, text) }

  [days, start, duration, name, ..] = words else fail Problem.too_few_words
  timing = Timing.parse(days.of(text), start.of(text))
  if looks_like_duration(duration.of(text)) and looks_like_duration(name.of(text)) {
    fail Problem.split_duration
  }

  length = notation.parse_duration(duration.of(text)) else fail Problem.bad_duration
  rest = words[3..].map(word => word.of(text))
  name_words = rest.find_where(word => word.starts_with("@")) else rest.size
  proof later_words(text, words, 2)
  prove rest == layout.words_in(nth_word(text, 2).rest)
  prove rest[name_words..] == layout.limit_words(text)
  prove (name_words == 0) == grammar.has_at_sign(nth_word(text, 3).text)
  if name_words == 0 { fail Problem.no_name }

  exact_name = text[name.start..words[2 + name_words].end]
  Entry {
    line,
    name: exact_name.utf8_lossy(),
    exact_name,
    timing,
    length,
    duration_text: duration.of(text).utf8_lossy(),
    limit: notation.parse_limit(rest[name_words..]),
    limit_text: rest[name_words..].join(" ").utf8_lossy(),
    days_at: days,
    start_at: start,
  }
}

// Where a word is in its line.
pub type Span { start: Size, end: Size }

fn Span.of(self, text: [u8]) -> [u8] { text[@start..@end] }

const blanks = ascii_set(" \t\r\n")
const byte_order_mark = "\u{feff}"

fn has_text_after_cr(text: [u8]) -> Bool {
  claim result == has_stray_cr(text)

  text.skip(text.find_or_end('\r'), blanks) < text.size
}

spec fn are_words_of(text: [u8], words: [Span]) -> Bool {
  has_words(text, words.size)
    and not has_words(text, words.size + 1)
    and every number, span in words { is_word_at(text, number, span) }
}

// Finds the words before the line's comment, which begins at a word that starts with #.
fn find_words(text: [u8]) -> List<Span> {
  claim are_words_of(text, result)

  var words = List<Span>()
  var end = if text.starts_with(byte_order_mark) { byte_order_mark.size } else { 0 }
  loop {
    invariant nth_word(text, words.size) == first_word(text[end..])
    invariant has_words(text, words.size)

    proof word_from(text, end)
    start = text.skip(end, blanks)
    if start == text.size or text[start] == '#' { return words }

    end = start + text[start..].find_in_or_end(blanks)
    words.push(Span { start, end })
  }
}
