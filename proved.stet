// A glyph's role and level come from the user's tables, so a promise in those terms might turn out
// to cover nothing. These show that no tables can switch off the commonest cases.

import unicode
import ./characters
import ./lines { Glyph, Line, are_read_by }
import ./plainly
import ./promises { is_on, is_word, must_stay }
import ./tables { Tables }

// The ² of 10² stays, and so does any other raised digit in its place.
pub proof fn powers_stay(line: Line, at: Int, is_flipped: Bool, tables: Tables) {
  require are_read_by(line.glyphs, tables) and 1 <= at < line.glyphs.size
  require is_alone(line.glyphs[at - 1]) and line.glyphs[at - 1].base is '0'..='9'
  require is_alone(line.glyphs[at]) and line.glyphs[at].base is '⁰' | '¹' | '²' | '³' | '⁴'..='⁹'

  claim must_stay(line.glyphs, at, is_flipped, tables)

  digit = line.glyphs[at].base
  raised_digits_are_numbers(digit)
  prove if tables.fancy.get(digit) is some(fancy) {
    fancy.level is :raised and fancy.role.is_in_words()
  }

  end = end_of_raised(line.glyphs, at)
  prove is_word(line.glyphs, at, end)
    and promises.word_must_stay(line.glyphs, at, end, is_flipped, tables)
}

// The 𝑥 of " 𝑥+" or "(𝑥=" stays, if the tables read it as a letter. A raised one may turn over with
// its exponent.
pub proof fn operands_stay(line: Line, at: Int, is_flipped: Bool, tables: Tables) {
  require are_read_by(line.glyphs, tables) and 1 <= at < line.glyphs.size - 1
  require line.glyphs[at].role is :letter and line.glyphs[at].origin() == :styled
  require is_alone(line.glyphs[at - 1]) and line.glyphs[at - 1].base is ' ' | '('
  require is_alone(line.glyphs[at + 1]) and not (is_flipped and line.glyphs[at].level.is_small())
  require line.glyphs[at + 1].base is '+' | '=' | '<' | '>' | '^' | '*' | '/' | '|' | '~'

  claim must_stay(line.glyphs, at, is_flipped, tables)

  prove line.glyphs[at + 1].role is :operator | :separator
  prove is_word(line.glyphs, at, at + 1)
    and promises.word_must_stay(line.glyphs, at, at + 1, is_flipped, tables)
}

// No table can have the full stops of 𝐔.𝐒.𝐀. dropped, nor any other of a sentence's plain marks.
pub proof fn sentence_marks_stay(glyphs: [Glyph], at: Int) {
  require 0 <= at < glyphs.size and lines.is_well_formed(glyphs[at]) and is_alone(glyphs[at])
  require glyphs[at].base is '.' | ',' | ':' | ';' | '?' | '!' | '\'' | '"' | '(' | ')' | '[' | ']'
    | '{' | '}'

  claim not promises.divides(glyphs, at)
}

// It's one character, with no marks.
pub spec fn is_alone(glyph: Glyph) -> Bool { glyph.text.size == glyph.base.utf8_size() }

spec fn end_of_raised(glyphs: [Glyph], at: Int) -> Int {
  require 0 <= at <= glyphs.size
  decreases glyphs.size - at

  claim at <= result <= glyphs.size and not is_on(glyphs, result, :raised)
  claim every each in at..result { is_on(glyphs, each, :raised) }

  if is_on(glyphs, at, :raised) { end_of_raised(glyphs, at + 1) } else { at }
}

proof fn raised_digits_are_numbers(c: Char) {
  require c is '⁰' | '¹' | '²' | '³' | '⁴'..='⁹'

  claim unicode.category(c) is :other_number
  claim characters.role_of(c) is :digit and characters.level_of(c) is :raised
}
