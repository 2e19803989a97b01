// Finds what's cleaned with a phrase, in the gaps at its ends.

import ./characters
import ./exponents
import ./lines { Glyph, Line }
import ./phrases { Phrase }
import ./tables { AlphabetId, Tables }

// On which sides a phrase is next to a term that's left as it is, and has to keep its operator.
pub data Operands { before: Bool = false, after: Bool = false }

// Returns the range of a phrase's glyphs, with the fancy punctuation that clings to its ends. A
// flipped one also takes the signs of a number or an exponent there.
pub fn extent(phrase: Phrase, operands: Operands, line: Line, tables: Tables) -> (Size, Size) {
  proved require phrase.first < phrase.end <= line.words.size and tables.has_id(phrase.alphabet)

  claim never panics
  claim terminates
  claim border(line, phrase.first) <= result.0 < result.1 <= border(line, phrase.end)
  claim result.0 <= line.words[phrase.first].first and line.words[phrase.end - 1].end <= result.1

  var first = line.words[phrase.first].first, end = line.words[phrase.end - 1].end
  alphabet = phrase.alphabet else return (first, end)

  // In a script with no spaces, a word may be kept for touching this one. Flipping mustn't bring
  // punctuation between them.
  is_touched = [first - 1, end].any(at => line.glyphs.get(at)?.role is some(:letter | :digit))
  if is_touched and tables.is_flipped(alphabet) and line.words[phrase.first].level is :unspaced {
    return (first, end)
  }

  // Nor may it part the phrase from an exponent that touches the next word too, as in ǝɥʇ²ϛㄣ.
  if tables.is_flipped(alphabet) and shares_exponent(phrase.end, line) { return (first, end) }

  // If a flipped phrase holds one of a pair of brackets, the other has to turn over with it.
  depth = if tables.is_flipped(alphabet) { line.glyphs[first..end].sum(depth_change) } else { 0 }

  if tables.is_flipped(alphabet) {
    first -= signs_before(phrase, operands.before, line)
    end += signs_after(phrase, operands.after, line)
  }

  if line.is_apart(phrase.first) {
    while first > 0 and clings(line.glyphs[first - 1], depth, alphabet, tables) { first -= 1 }
  }

  if line.is_apart(phrase.end) {
    while end < line.glyphs.size and clings(line.glyphs[end], depth, alphabet, tables) { end += 1 }
  }

  (first, end)
}

// Whether an exponent comes straight after a phrase. Flipping mustn't bring another one up to it.
pub fn is_before_exponent(phrase: Phrase, line: Line) -> Bool {
  line.is_closed(phrase.end) and line.words[phrase.end].level.is_small()
}

// Whether the words after a gap start with an exponent, which has a word on each side of it.
fn shares_exponent(gap_number: Size, line: Line) -> Bool {
  if not line.is_closed(gap_number) { return false }
  size = line.words[gap_number..].find_where(word => not word.level.is_small()) else return false
  size > 0 and line.is_closed(gap_number + size)
}

// In the source, a number's exponent and unit come before it, as in ²0Ɩ and ʞ0ᄅ.
fn starts_with_number(phrase: Phrase, line: Line) -> Bool {
  words = line.words[phrase.first..phrase.end]
  word = words.first_where(each => not each.level.is_small()) else return false
  line.glyphs[word.first].role is :digit or line.glyphs[word.end - 1].role is :digit
}

// Counts the signs that go with the start of a phrase: first those of an exponent, as in ⁺ɐN, and
// then those of a number. None do if they touch another word too.
fn signs_before(phrase: Phrase, has_operand: Bool, line: Line) -> Size {
  proved require phrase.first < phrase.end <= line.words.size

  claim never panics
  claim terminates
  claim border(line, phrase.first) <= line.words[phrase.first].first - result

  gap = line.gap(phrase.first)
  var left = count_left(gap, glyph => glyph.level.is_small() and glyph.role is not :space | :tab)
  if left < gap.size
      and (has_operand
        or exponents.has_host(phrase.first, line)
        or is_before_exponent(phrase, line)) {
    return 0
  }

  if starts_with_number(phrase, line) and not (phrase.first > 0 and gap[..left].all(is_sign)) {
    left = count_left(gap[..left], glyph => can_move(glyph, has_operand))
  }

  gap.size - left
}

// How much of a gap is left when some glyphs are taken from its end.
fn count_left(gap: [Glyph], is_taken: pure fn(Glyph) -> Bool) -> Size {
  last = gap.find_last_where(glyph => not is_taken(glyph)) else return 0
  last + 1
}

fn signs_after(phrase: Phrase, has_operand: Bool, line: Line) -> Size {
  proved require phrase.first < phrase.end <= line.words.size

  claim never panics
  claim terminates
  claim line.words[phrase.end - 1].end + result <= border(line, phrase.end)

  gap = line.gap(phrase.end)
  if line.glyphs[line.words[phrase.end - 1].end - 1].role is not :digit { return 0 }
  if phrase.end < line.words.size {
    between = gap[..line.start_of_name(phrase.end) else gap.size]
    if between.all(is_sign) { return 0 }
  }

  gap.find_where(glyph => not can_move(glyph, has_operand)) else gap.size
}

fn is_sign(glyph: Glyph) -> Bool {
  characters.is_sign(glyph.base) and glyph.role is not :space | :tab and not glyph.level.is_small()
}

fn can_move(glyph: Glyph, has_operand: Bool) -> Bool {
  is_sign(glyph) and not (has_operand and glyph.role is :operator | :separator)
}

fn clings(glyph: Glyph, depth: Int, alphabet: AlphabetId, tables: Tables) -> Bool {
  is_missing_bracket = depth.sign() * depth_change(glyph) < 0
  glyph.role is :punctuation
    and glyph.is_in(alphabet, tables)
    and (glyph.is_fancy() or is_missing_bracket)
}

fn depth_change(glyph: Glyph) -> Int {
  match glyph.base {
    '(' | '[' | '{' => 1
    ')' | ']' | '}' => -1
    else => 0
  }
}

// A place in a gap that neither of the phrases next to it reaches past. In a gap between two words,
// it's the first space, or failing that the first glyph that isn't a sign.
pub spec fn border(line: Line, gap_number: Int) -> Int {
  claim 0 <= result <= line.glyphs.size

  if gap_number <= 0 { return 0 }
  if gap_number >= line.words.size { return line.glyphs.size }
  first = line.words[gap_number - 1].end
  gap = line.glyphs[first..line.words[gap_number].first]
  first
    + (gap.find_where(glyph => glyph.role is :space | :tab)
      else gap.find_where(glyph => not is_sign(glyph))
      else 0)
}
