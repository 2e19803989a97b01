// Keeps circled digits apart from other digits, since ①500 is item 1 of a list, and not 1500.

import ./characters
import ./lettering
import ./lines { Glyph, Line, Word }
import ./tables { Tables }

// Whether two glyphs are digits, and just one of them is circled.
fn must_stay_apart(left: Glyph, right: Glyph) -> Bool {
  left.role is :digit
    and right.role is :digit
    and left.is_circled_digit() != right.is_circled_digit()
}

// Whether closing up a gap would bring such digits together.
pub fn parts_digits(gap_number: Size, line: Line) -> Bool {
  before = line.glyphs[line.words[gap_number - 1].end - 1]
  must_stay_apart(before, line.glyphs[line.words[gap_number].first])
}

// Whether a circled digit touches one that isn't, in a word or at either end of it.
pub fn meets_other_digit(word: Word, line: Line) -> Bool {
  if not line.has_circled_digit { return false }

  for at in max(word.first, 1)..min(word.end + 1, line.glyphs.size) {
    if must_stay_apart(line.glyphs[at - 1], line.glyphs[at]) { return true }
  }

  false
}

// Whether all of such a word has to stay, and not just its list numbers.
pub fn holds_word(word: Word, line: Line, tables: Tables) -> Bool {
  proved require word.end <= line.glyphs.size

  claim never panics
  claim terminates

  // A circled digit after a number marks a footnote.
  for at in max(word.first, 1)..word.end {
    glyph = line.glyphs[at]
    if must_stay_apart(line.glyphs[at - 1], glyph)
        and glyph.is_circled_digit()
        and not glyph.is_list_number {
      return true
    }
  }

  // Flipping the word, or reading its digit as a letter, could leave ①hello, which a second
  // cleaning would change.
  letters = line.glyphs_of(word).filter(glyph => not glyph.is_list_number)
  for alphabet, table in tables.alphabets {
    if not lettering.has_fancy_letters(letters, alphabet, tables) { continue }
    if table.is_flipped { return true }
    for at in max(word.first, 1)..word.end {
      reading = table.readings.get(line.glyphs[at].base) else continue
      if line.glyphs[at - 1].is_list_number and characters.role_of(reading) is not :digit {
        return true
      }
    }
  }

  false
}
