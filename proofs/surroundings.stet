// Finds the words and gaps that the glyphs of a promise are in.

part of surroundings

spec fn has_operator(line: Line, gap_number: Int) -> Bool {
  if not 0 <= gap_number <= line.words.size { return false }
  first = if gap_number == 0 { 0 } else { line.words[gap_number - 1].end }
  end = if gap_number == line.words.size { line.glyphs.size } else { line.words[gap_number].first }
  any at in first..end { promises.is_operator(line.glyphs, at) }
}

proof fn exponent_follows_word(line: Line, at: Int) {
  require 0 <= at < line.words.size

  claim if promises.is_exponent(line.glyphs, line.words[at].first) {
    at > 0
      and line.words[at].level is :raised
      and line.words[at - 1].level is not :raised
      and (is_power(line, at) or line.words[at - 1].end == line.words[at].first)
  }
}
