// Why the lines and words that the code finds are those of layout.stet.
part of schedule

proof fn word_from(text: [u8], from: Int) {
  require 0 <= from <= text.size

  spec start = text.skip(from, blanks)
  spec end = start + text[start..].find_in_or_end(blanks)
  claim first_word(text[from..])
    == Word { gap: text[from..start], text: text[start..end], rest: text[end..] }

  prove text[from..].skip(0, blanks) == start - from
  prove text[from..][start - from..] == text[start..]
}

proof fn spans_give_with_times(line: [u8], days_at: Span, start_at: Span, days: [u8], start: [u8]) {
  require is_word_at(line, 0, days_at), is_word_at(line, 1, start_at)
  claim days_at.end <= start_at.start
    and with_times(line, days, start)
      == line[..days_at.start]
        + days
        + line[days_at.end..start_at.start]
        + start
        + line[start_at.end..]

  first = nth_word(line, 0)
  second = nth_word(line, 1)
  word_from(line, layout.mark_size(line))
  word_from(line, days_at.end)
  prove line[..layout.mark_size(line)] + first.gap == line[..days_at.start]
  prove second.gap == line[days_at.end..start_at.start]
}

spec fn is_set_apart(word: Word) -> Bool {
  (every byte in word.gap { blanks.has(byte) })
    and (word.rest.size == 0 or blanks.has(word.rest[0]))
}

proof fn first_word_is_set_apart(text: [u8]) { claim is_set_apart(first_word(text)) }

proof fn word_reads_back(word: Word) {
  require is_set_apart(word), grammar.is_plain_word(word.text)
  claim first_word(word.gap + word.text + word.rest) == word

  text = word.gap + word.text + word.rest
  prove not blanks.has(text[word.gap.size])
  prove text.skip(0, blanks) == word.gap.size
  prove text[word.gap.size..] == word.text + word.rest
  prove (word.text + word.rest).find_in_or_end(blanks) == word.text.size
}

proof fn new_times_read_back(line: [u8], days: [u8], start: [u8]) {
  require has_words(line, 2), grammar.is_plain_word(days), grammar.is_plain_word(start)

  spec moved = with_times(line, days, start)
  claim nth_word(moved, 0).text == days and nth_word(moved, 1).text == start
  claim nth_word(moved, 2) == nth_word(line, 2) and nth_word(moved, 3) == nth_word(line, 3)

  mark = layout.mark_size(line)
  first = nth_word(line, 0)
  second = nth_word(line, 1)
  first_word_is_set_apart(line[mark..])
  first_word_is_set_apart(first.rest)
  prove second.text.size > 0
  prove second.gap.size > 0

  rest = second.gap + start + second.rest
  word_reads_back(Word { gap: first.gap, text: days, rest })
  word_reads_back(Word { ..second, text: start })
  prove moved == line[..mark] + (first.gap + days + rest)
  prove layout.mark_size(moved) == mark
  prove moved[mark..] == first.gap + days + rest
  prove nth_word(moved, 0) == Word { gap: first.gap, text: days, rest }
  prove nth_word(moved, 1) == Word { ..second, text: start }
}

proof fn later_words_move_the_line(line: [u8], days: [u8], start: [u8], shift: Minute) {
  require grammar.is_plain_word(days), grammar.is_plain_word(start)
  require job_in(line) is some(had)
    and grammar.are_words_later(had.days, had.start, days, start, had.length, shift)
  claim is_moved_line(line, with_times(line, days, start), shift)

  moved = with_times(line, days, start)
  new_times_read_back(line, days, start)
  prove has_words(moved, 4)
  if job_in(line) is some(found) {
    prove job_in(moved) == JobLine { days, start, length: found.length }
  }
}
