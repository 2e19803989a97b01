// Finds what's cleaned with a phrase, in the gaps at its ends.

import ./characters
import ./lines { Glyph, Line }
import ./phrases { Phrase }
import ./tables { AlphabetId, Tables }

// On which sides a phrase is next to a term that's left as it is, and has to keep its operator.
pub data Operands { before: Bool = false, after: Bool = false }

// Returns the range of a phrase's glyphs, with the fancy punctuation that clings to its ends. A
// flipped one also takes the signs of a number there.
pub fn extent(phrase: Phrase, operands: Operands, line: Line, tables: Tables) -> (Size, Size) {
  proved require phrase.first < phrase.end <= line.words.size and tables.has_id(phrase.alphabet)

  claim never panics
  claim terminates
  claim border(line, phrase.first) <= result.0 < result.1 <= border(line, phrase.end)

  var first = line.words[phrase.first].first, end = line.words[phrase.end - 1].end
  alphabet = phrase.alphabet else return (first, end)

  // In a script with no spaces, a word may be kept for touching this one. Flipping mustn't bring
  // punctuation between them.
  is_touched = [first - 1, end].any(at => line.glyphs.get(at)?.role is some(:letter | :digit))
  if is_touched and tables.is_flipped(alphabet) and line.words[phrase.first].level is :unspaced {
    return (first, end)
  }

  // If a flipped phrase holds one of a pair of brackets, the other has to turn over with it.
  depth = if tables.is_flipped(alphabet) { line.glyphs[first..end].sum(depth_change) } else { 0 }

  if tables.is_flipped(alphabet) {
    if has_number(line.glyphs_of(line.words[phrase.first])) {
      first -= signs_before(phrase.first, operands.before, line)
    }

    if line.glyphs[end - 1].role is :digit { end += signs_after(phrase.end, operands.after, line) }
  }

  if line.is_apart(phrase.first) {
    while first > 0 and clings(line.glyphs[first - 1], depth, alphabet, tables) { first -= 1 }
  }

  if line.is_apart(phrase.end) {
    while end < line.glyphs.size and clings(line.glyphs[end], depth, alphabet, tables) { end += 1 }
  }

  (first, end)
}

// A flipped number's unit comes before it, as in ʞ0ᄅ.
fn has_number(word: [Glyph]) -> Bool {
  proved require word.size > 0

  word[0].role is :digit or word[word.size - 1].role is :digit
}

// Counts the signs at the end of a gap that go with the number after it. None do if they touch
// another word too.
fn signs_before(gap_number: Size, has_operand: Bool, line: Line) -> Size {
  gap = line.gap(gap_number)
  if gap_number > 0 and gap.all(is_sign) { return 0 }
  last = gap.find_last_where(glyph => not can_move(glyph, has_operand)) else return gap.size
  gap.size - 1 - last
}

fn signs_after(gap_number: Size, has_operand: Bool, line: Line) -> Size {
  gap = line.gap(gap_number)
  if gap_number < line.words.size and gap.all(is_sign) { return 0 }
  gap.find_where(glyph => not can_move(glyph, has_operand)) else gap.size
}

fn is_sign(glyph: Glyph) -> Bool {
  characters.is_sign(glyph.base) and glyph.role is not :space | :tab
}

fn can_move(glyph: Glyph, has_operand: Bool) -> Bool {
  is_sign(glyph) and not (has_operand and glyph.role is :operator | :separator)
}

fn clings(glyph: Glyph, depth: Int, alphabet: AlphabetId, tables: Tables) -> Bool {
  is_missing_bracket = depth.sign() * depth_change(glyph) < 0
  glyph.role is :punctuation
    and glyph.is_in(alphabet, tables)
    and (glyph.is_fancy() or is_missing_bracket)
}

fn depth_change(glyph: Glyph) -> Int {
  match glyph.base {
    '(' | '[' | '{' => 1
    ')' | ']' | '}' => -1
    else => 0
  }
}

// A place in a gap that neither of the phrases next to it reaches past. In a gap between two words,
// it's the first space, or failing that the first glyph that isn't a sign.
pub spec fn border(line: Line, gap_number: Int) -> Int {
  claim 0 <= result <= line.glyphs.size

  if gap_number <= 0 { return 0 }
  if gap_number >= line.words.size { return line.glyphs.size }
  first = line.words[gap_number - 1].end
  gap = line.glyphs[first..line.words[gap_number].first]
  first
    + (gap.find_where(glyph => glyph.role is :space | :tab)
      else gap.find_where(glyph => not is_sign(glyph))
      else 0)
}
