// Finds words that are s p a c e d out, so that each is judged as one word.

part proofs/spacing

import ./lines { Glyph, Line, Word }
import ./tables { AlphabetId, Tables }

// Returns the line's words, with each row of lone letters that spells a word joined into one.
pub fn with_rows_joined(line: Line, tables: Tables) -> List<Word> {
  proved require every word in line.words { not word.is_spaced }
  proved require lines.are_read_by(line.glyphs, tables)

  claim never panics
  claim terminates
  claim lines.are_words_of(line.glyphs, result)

  var words = List<Word>(), taken: Size = 0, searched: Size = 0
  for at in 0..line.words.size {
    invariant stand_for(line, words, taken)

    if at < searched or not is_lone(line, at) { continue }
    (first, end) = row_at(at, taken, edit searched, line, tables) else continue

    row = Word { ..line.words[first], end: line.words[end - 1].end, is_spaced: true }
    proof add_words(line, words, taken, first)
    words.extend(line.words[taken..first])
    proof row_is_word(line, first, end, row)
    proof add_word(line, words, first, end, row)
    words.push(row)
    taken = end
    searched = end
  }

  words.extend(line.words[taken..])
  words
}

// Returns the range of the longest row that goes through a lone letter and spells a word, in any
// alphabet that has the letter. `searched` moves past the rows that were tried.
fn row_at(at: Size, taken: Size, edit searched: Size, line: Line, tables: Tables) -> (Size, Size)? {
  proved require taken <= searched <= at < line.words.size and is_row(line, at, at + 1)

  claim never panics
  claim terminates
  claim taken <= searched <= line.words.size
  claim if result is some((first, end)) { taken <= first and is_row(line, first, end) }

  glyph = line.glyphs[line.words[at].first]
  fancy = try glyph.fancy

  var longest: (Size, Size)? = none
  for alphabet in fancy.alphabet..tables.alphabets.size {
    if not glyph.is_in(alphabet, tables) { continue }

    var first = at, end = at + 1
    while first > taken and goes_on(first, first - 1, alphabet, line, tables) { first -= 1 }

    while end < line.words.size and goes_on(end, end, alphabet, line, tables) { end += 1 }

    searched = max(searched, end)
    if longest is some((low, high)) and high - low >= end - first { continue }
    if spells_a_word(line.glyphs[line.words[first].first..line.words[end - 1].end]) {
      longest = (first, end)
    }
  }

  longest
}

// Whether a lone letter could join a row just before a gap. If cleaning left one there, it
// might lengthen the row enough for a second cleaning to close it up. `gap` is what cleaning leaves
// of the gap.
pub fn has_row_before(gap_number: Size, gap: [Glyph], line: Line, tables: Tables) -> Bool {
  claim never panics
  claim terminates

  is_one_space(gap) and is_row_or_letter(gap_number - 1, line, tables)
}

pub fn has_row_after(gap_number: Size, gap: [Glyph], line: Line, tables: Tables) -> Bool {
  claim never panics
  claim terminates

  is_one_space(gap) and is_row_or_letter(gap_number, line, tables)
}

fn is_row_or_letter(neighbor: Int, line: Line, tables: Tables) -> Bool {
  word = line.words.get(neighbor) else return false
  base = line.glyphs[word.first].base
  word.is_spaced or (is_lone(line, neighbor) and tables.lists(base))
}

// Whether a word is one glyph that stands free, as the s of it's doesn't.
fn is_lone(line: Line, at: Size) -> Bool {
  word = line.words[at]
  word.end == word.first + 1 and is_parted(line, at) and is_parted(line, at + 1)
}

fn is_parted(line: Line, gap_number: Size) -> Bool {
  line.is_apart(gap_number)
    or (line.words[gap_number - 1].level is :unspaced)
      != (line.words[gap_number].level is :unspaced)
}

// Whether a row goes on over a gap, to the word numbered `next`.
fn goes_on(gap_number: Size, next: Size, alphabet: AlphabetId, line: Line, tables: Tables) -> Bool {
  proved require 0 < gap_number < line.words.size and next < line.words.size
  proved require alphabet < tables.alphabets.size

  claim never panics
  claim if result {
    is_link(line, gap_number) and line.words[next].end == line.words[next].first + 1
  }

  is_one_space(line.gap(gap_number))
    and line.words[gap_number - 1].level == line.words[gap_number].level
    and is_lone(line, next)
    and line.glyphs[line.words[next].first].is_in(alphabet, tables)
    and not (tables.is_flipped(alphabet) and line.is_name(next))
}

fn is_one_space(gap: [Glyph]) -> Bool { gap is [only] and only.is_blank() }

// Two letters in a row are too common, as in 𝑥 𝑦, and a row of digits is a list of numbers. An
// alphabet's ordinary letters count for less, as the three of o l l ǝ ɥ do.
fn spells_a_word(row: [Glyph]) -> Bool {
  letters = row.count(glyph => glyph.role is :letter)
  fancy =
    row.count(glyph => glyph.role is :letter and glyph.is_fancy() and glyph.origin() != :symbol)
  fancy >= 3 or (fancy == 2 and letters >= 4)
}
