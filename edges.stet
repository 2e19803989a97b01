// Finds what's cleaned with a phrase, in the gaps at its ends.

import ./lines { Glyph, Line }
import ./phrases { Phrase }
import ./tables { AlphabetId, Tables }

// Returns the range of a phrase's glyphs, with the fancy punctuation that clings to its ends.
pub fn extent(phrase: Phrase, line: Line, tables: Tables) -> (Size, Size) {
  proved require phrase.first < phrase.end <= line.words.size and tables.has_id(phrase.alphabet)

  claim never panics
  claim terminates
  claim border(line, phrase.first) <= result.0 < result.1 <= border(line, phrase.end)

  var first = line.words[phrase.first].first, end = line.words[phrase.end - 1].end
  alphabet = phrase.alphabet else return (first, end)

  // In a script with no spaces, a word may be kept for touching this one. Flipping mustn't bring
  // punctuation between them.
  is_touched = [first - 1, end].any(at => line.glyphs.get(at)?.role is some(:letter | :digit))
  if is_touched and tables.is_flipped(alphabet) and line.words[phrase.first].level is :unspaced {
    return (first, end)
  }

  // If a flipped phrase holds one of a pair of brackets, the other has to turn over with it.
  depth = if tables.is_flipped(alphabet) { line.glyphs[first..end].sum(depth_change) } else { 0 }

  if line.is_apart(phrase.first) {
    while first > 0 and clings(line.glyphs[first - 1], depth, alphabet, tables) { first -= 1 }
  }

  if line.is_apart(phrase.end) {
    while end < line.glyphs.size and clings(line.glyphs[end], depth, alphabet, tables) { end += 1 }
  }

  (first, end)
}

fn clings(glyph: Glyph, depth: Int, alphabet: AlphabetId, tables: Tables) -> Bool {
  is_missing_bracket = depth.sign() * depth_change(glyph) < 0
  glyph.role is :punctuation
    and glyph.is_in(alphabet, tables)
    and (glyph.is_fancy() or is_missing_bracket)
}

fn depth_change(glyph: Glyph) -> Int {
  match glyph.base {
    '(' | '[' | '{' => 1
    ')' | ']' | '}' => -1
    else => 0
  }
}

// A place in a gap that neither of the phrases next to it reaches past. It's the first space, if
// the gap is between two words and has one.
pub spec fn border(line: Line, gap_number: Int) -> Int {
  claim 0 <= result <= line.glyphs.size

  if gap_number <= 0 { return 0 }
  if gap_number >= line.words.size { return line.glyphs.size }
  first = line.words[gap_number - 1].end
  gap = line.glyphs[first..line.words[gap_number].first]
  first + (gap.find_where(glyph => glyph.role is :space | :tab) else 0)
}
