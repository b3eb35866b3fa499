// Why the lines and words that the code finds are those of layout.stet.
part of schedule

proof fn word_from(text: [u8], from: Int) {
  require 0 <= from <= text.size

  spec start = text.skip(from, blanks)
  spec end = start + text[start..].find_in_or_end(blanks)
  claim first_word(text[from..])
    == Word { gap: text[from..start], text: text[start..end], rest: text[end..] }

  prove text[from..].skip(0, blanks) == start - from
  prove text[from..][start - from..] == text[start..]
}
