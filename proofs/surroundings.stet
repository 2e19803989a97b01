// Finds the words that the glyphs of a promise are in.

part of surroundings

proof fn exponent_follows_word(line: Line, at: Int) {
  require 0 <= at < line.words.size

  claim if promises.is_exponent(line.glyphs, line.words[at].first) {
    at > 0
      and line.words[at].level is :raised
      and line.words[at - 1].level is not :raised
      and (is_power(line, at) or line.words[at - 1].end == line.words[at].first)
  }
}
