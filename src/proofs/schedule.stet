// Why the lines and words that the code finds are those of layout.stet, and why a revised file
// splits into the same ones.
part of schedule

proof fn word_from(text: [u8], from: Int) {
  require 0 <= from <= text.size

  spec start = text.skip(from, blanks)
  spec end = start + text[start..].find_in_or_end(blanks)
  claim first_word(text[from..])
    == Word { gap: text[from..start], text: text[start..end], rest: text[end..] }
}

// The words after the one with this number are the rest of those that were found.
proof fn later_words(text: [u8], words: [Span], number: Int) {
  require are_words_of(text, words), 0 <= number < words.size
  decreases words.size - number
  claim layout.words_in(nth_word(text, number).rest)
    == words[number + 1..].map(word => word.of(text))

  if number + 1 < words.size { later_words(text, words, number + 1) }
}

spec fn is_set_apart(word: Word) -> Bool {
  (every byte in word.gap { blanks.has(byte) })
    and (word.rest.size == 0 or blanks.has(word.rest[0]))
}

proof fn word_reads_back(word: Word) {
  require is_set_apart(word), grammar.is_plain_word(word.text)
  claim first_word(word.gap + word.text + word.rest) == word
}

proof fn new_times_read_back(line: [u8], days: [u8], start: [u8]) {
  require has_words(line, 2), grammar.is_plain_word(days), grammar.is_plain_word(start)

  spec moved = with_times(line, days, start)
  claim nth_word(moved, 0).text == days and nth_word(moved, 1).text == start
  claim nth_word(moved, 2) == nth_word(line, 2) and nth_word(moved, 3) == nth_word(line, 3)

  mark = layout.mark_size(line)
  first = nth_word(line, 0)
  second = nth_word(line, 1)

  rest = second.gap + start + second.rest
  word_reads_back(Word { gap: first.gap, text: days, rest })
  word_reads_back(Word { ..second, text: start })
  prove layout.mark_size(moved) == mark
  prove nth_word(moved, 0) == Word { gap: first.gap, text: days, rest }
  prove nth_word(moved, 1) == Word { ..second, text: start }
}

// Any CR comes after the START word, in the part of the line that's kept.
proof fn new_times_add_no_stray_cr(line: [u8], days: [u8], start: [u8]) {
  require has_words(line, 2), grammar.is_plain_word(days), grammar.is_plain_word(start)
  require not has_stray_cr(line)
  claim not has_stray_cr(with_times(line, days, start))
}

proof fn later_words_move_the_line(line: [u8], days: [u8], start: [u8], shift: Minute) {
  require grammar.is_plain_word(days), grammar.is_plain_word(start)
  require job_in(line) is some(had)
    and grammar.are_words_later(had.days, had.start, days, start, had.length, shift)
  claim is_moved_line(line, with_times(line, days, start), shift)

  new_times_read_back(line, days, start)
  new_times_add_no_stray_cr(line, days, start)
}

spec fn is_whole_line(line: [u8], is_last: Bool) -> Bool {
  line.size > 0
    and (every at in 0..line.size - 1 { line[at] != '\n' })
    and (is_last or line[line.size - 1] == '\n')
}

spec fn are_whole_lines(lines: [[u8]]) -> Bool {
  every at, line in lines { is_whole_line(line, at == lines.size - 1) }
}

proof fn lines_are_whole(contents: [u8]) {
  decreases contents.size
  claim are_whole_lines(lines_of(contents))

  if contents.size > 0 {
    lines_are_whole(contents[min(contents.find_or_end('\n') + 1, contents.size)..])
  }
}

proof fn whole_lines_split_back(lines: [[u8]]) {
  require are_whole_lines(lines)
  decreases lines.size
  claim lines_of(lines.join("")) == lines

  if lines.size > 0 { whole_lines_split_back(lines[1..]) }
}

proof fn moved_line_is_whole(line: [u8], moved: [u8], shift: Minute, is_last: Bool) {
  require is_whole_line(line, is_last), has_words(line, 3), is_moved_line(line, moved, shift)
  claim is_whole_line(moved, is_last)

  first = nth_word(line, 0)
  second = nth_word(line, 1)
  lead = line[..layout.mark_size(line)] + first.gap
  prove nth_word(line, 2).text.size > 0
  prove line == lead + first.text + second.gap + second.text + second.rest
  if job_in(moved) is some(found) {
    notation.days_are_plain(found.days)
    notation.start_is_plain(found.start)
  }
}

proof fn revision_splits_back(schedule: Schedule, shifts: [Minute], lines: [[u8]]) {
  require schedule.is_revision(shifts, lines)
  claim lines_of(lines.join("")) == lines

  prove every index, entry in schedule.entries {
    if shifts[index] != 0 {
      is_whole_line(lines[entry.line], entry.line == lines.size - 1)
    }
  } by {
    moved_line_is_whole(
      schedule.lines[entry.line],
      lines[entry.line],
      shifts[index],
      entry.line == lines.size - 1,
    )
  }

  whole_lines_split_back(lines)
}

proof fn revision_keeps_job_positions(schedule: Schedule, shifts: [Minute], lines: [[u8]]) {
  require schedule.is_revision(shifts, lines)
  claim job_positions(lines) == job_positions(schedule.lines)

  same_filter(
    lines.size,
    at => lines.get(at) is some(line) and job_in(line) is not none,
    at => schedule.lines.get(at) is some(line) and job_in(line) is not none,
  )
}

proof fn same_filter(end: Int, f: fn(Int) -> Bool, g: fn(Int) -> Bool) {
  require every at in 0..end { f(at) == g(at) }
  claim range_list(0, end).filter(f) == range_list(0, end).filter(g)

  if end > 0 { same_filter(end - 1, f, g) }
}
