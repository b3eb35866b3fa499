// How a file is made of lines, and a line of words. This is only for claims, and none of it runs.
import ./grammar { are_words_later, duration_of, is_days, is_plain_word, repeat_of }
import ./job { Job, RunLength, running }
import ./week { Minute }

// Each line keeps its line ending.
pub spec fn lines_of(contents: [u8]) -> [[u8]] {
  decreases contents.size

  if contents.size == 0 { return [] }
  end = min(contents.find_or_end('\n') + 1, contents.size)
  [contents[..end]] + lines_of(contents[end..])
}

const blanks = ascii_set(" \t\r\n")

// Whether a CR is followed by anything but blanks and the line's end.
pub spec fn has_stray_cr(line: [u8]) -> Bool {
  any at, byte in line {
    byte == '\r' and any later in at..line.size { not blanks.has(line[later]) }
  }
}

// A word, with the blanks before it and all that follows it.
pub spec data Word { gap: List<u8>, text: List<u8>, rest: List<u8> }

pub spec fn first_word(text: [u8]) -> Word {
  claim result.gap + result.text + result.rest == text

  start = text.skip(0, blanks)
  end = start + text[start..].find_in_or_end(blanks)
  Word { gap: text[..start], text: text[start..end], rest: text[end..] }
}

// The size of the line's byte order mark, if it has one.
pub spec fn mark_size(line: [u8]) -> Int {
  if line.size >= 3 and line[0] == 0xef and line[1] == 0xbb and line[2] == 0xbf { 3 } else { 0 }
}

// This counts from 0. Past the last word, the text is empty.
pub spec fn nth_word(line: [u8], number: Int) -> Word {
  first_word(if number <= 0 { line[mark_size(line)..] } else { nth_word(line, number - 1).rest })
}

// Whether the line has this many words before its comment.
pub spec fn has_words(line: [u8], count: Int) -> Bool {
  every number in 0..count {
    nth_word(line, number).text.first() is some(byte) and byte != '#'
  }
}

// All the words of a text, up to its comment.
pub spec fn words_in(text: [u8]) -> [[u8]] {
  decreases text.size

  word = first_word(text)
  if word.text.size == 0 or word.text[0] == '#' { return [] }
  [word.text] + words_in(word.rest)
}

// After the duration, the first word that starts with @ begins the limit.
pub spec fn limit_words(line: [u8]) -> [[u8]] {
  opaque
  words = words_in(nth_word(line, 2).rest)
  words[(words.find_where(word => grammar.has_at_sign(word)) else words.size)..]
}

pub spec data JobLine { days: List<u8>, start: List<u8>, length: RunLength }

// The job that a line describes. It's none for a comment, a blank line or one that can't be read.
pub spec fn job_in(line: [u8]) -> JobLine? {
  days = nth_word(line, 0).text
  start = nth_word(line, 1).text
  if not has_words(line, 4) or not is_days(days) or repeat_of(start) is none { return none }
  if grammar.has_duration_form(nth_word(line, 3).text) or has_stray_cr(line) { return none }
  if grammar.has_at_sign(nth_word(line, 3).text) { return none }
  if not grammar.is_limit(limit_words(line)) { return none }
  JobLine { days, start, length: try duration_of(nth_word(line, 2).text) }
}

// The positions of the lines that describe jobs.
pub spec fn job_positions(lines: [[u8]]) -> [Int] {
  range_list(0, lines.size).filter(at => lines.get(at) is some(line) and job_in(line) is not none)
}

// How many runs of a line's job are going at `minute`.
pub spec fn line_runs(line: [u8], minute: Minute) -> Int {
  found = job_in(line) else return 0
  grammar.runs_at(found.days, found.start, found.length, minute)
}

// The line with other DAYS and START words, and every other byte as it was.
pub spec fn with_times(line: [u8], days: [u8], start: [u8]) -> [u8] {
  first = nth_word(line, 0)
  second = nth_word(line, 1)
  line[..mark_size(line)] + first.gap + days + second.gap + start + second.rest
}

// Whether `moved` differs from a job's line only in DAYS and START, and has its runs `shift` later
// and the same limit.
pub spec fn is_moved_line(line: [u8], moved: [u8], shift: Minute) -> Bool {
  found = job_in(moved) else return false
  moved == with_times(line, found.days, found.start)
    and limit_words(moved) == limit_words(line)
    and every minute in 0..10080 {
      line_runs(moved, minute) == line_runs(line, (minute - shift).floor_mod(10080))
    }
}

// Whether a file has just these jobs, in this order, each with its runs where it has been moved to.
pub spec fn describes(contents: [u8], jobs: [Job]) -> Bool {
  job_positions(lines_of(contents)).size == jobs.size
    and every index, each in jobs { has_job(contents, index, each) }
}

// Whether the file's job with this index has the same runs and limit as `expected`.
pub spec fn has_job(contents: [u8], index: Int, expected: Job) -> Bool {
  position = job_positions(lines_of(contents)).get(index) else return false
  line = lines_of(contents).get(position) else return false
  grammar.gives_limit(limit_words(line), expected.limit)
    and every minute in 0..10080 { line_runs(line, minute) == running(expected, minute) }
}
