// Shows that joining rows leaves every letter in a word.

part of spacing

// Whether `words` stand for the first `count` of the line's own.
spec fn stand_for(line: Line, words: [Word], count: Int) -> Bool {
  opaque
  if count == 0 { return words.size == 0 }
  0 < count <= line.words.size
    and words.size > 0
    and words[words.size - 1].end == line.words[count - 1].end
    and lines.are_words_up_to(line.glyphs, words, line.words[count - 1].end)
}

// Whether a gap is one space or one divider, between two words.
spec fn is_link(line: Line, gap_number: Int) -> Bool {
  0 < gap_number < line.words.size
    and line.words[gap_number].first == line.words[gap_number - 1].end + 1
    and lines.is_link(line.glyphs, line.words[gap_number - 1].end)
}

// Whether a word is one glyph, which a row on some level can have.
spec fn is_letter(line: Line, at: Int, level: Level) -> Bool {
  word = line.words.get(at) else return false
  word.end == word.first + 1
    and line.glyphs.get(word.first) is some(glyph)
    and lines.fits_row(glyph, level)
}

spec fn is_row(line: Line, first: Int, end: Int, level: Level) -> Bool {
  0 <= first < end <= line.words.size
    and (every at in first..end { is_letter(line, at, level) })
    and every at in first + 1..end { is_link(line, at) }
}

proof fn row_is_word(line: Line, first: Int, end: Int, row: Word) {
  require is_row(line, first, end, row.level)
  require row.first == line.words[first].first and row.end == line.words[end - 1].end
  require row.is_spaced
  decreases end - first

  claim lines.is_word_in(line.glyphs, row)

  if end > first + 1 {
    row_is_word(line, first, end - 1, Word { ..row, end: line.words[end - 2].end })
  }
}

proof fn add_words(line: Line, words: [Word], first: Int, end: Int) {
  require 0 <= first <= end <= line.words.size and stand_for(line, words, first)
  decreases end - first

  claim stand_for(line, words + line.words[first..end], end)

  if first < end { add_words(line, words, first, end - 1) }
}
