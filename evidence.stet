// Gathers what each word of a line is judged by. None of it changes while the line is judged.

import ./lettering { Lettering, alphabet_of, lettering_of }
import ./lines { Glyph, Line, Word }
import ./surroundings { Surroundings, surroundings_in }
import ./tables { AlphabetId, Tables }
import ./verdicts { letters_of }

// Each list has an item for each word.
pub data Evidence {
  alphabets: List<AlphabetId?>,
  letterings: List<Lettering>,
  surroundings: List<Surroundings>,
}

pub fn Evidence.new(line: Line, tables: Tables) -> Evidence {
  proved require lines.are_read_by(line.glyphs, tables)

  claim never panics
  claim terminates
  claim result.is_for(line)
  claim every alphabet in result.alphabets { tables.has_id(alphabet) }
  claim every at, word in line.words { tells_of(result.letterings[at], line, word) }
  claim every at, word in line.words { surroundings.tells_of(result.surroundings[at], line, word) }
  claim every at in 1..line.words.size {
    if surroundings.is_power(line, at) { result.surroundings[at].follows_number }
  }

  var alphabets = List<AlphabetId?>(), letterings = List<Lettering>(), letters = List<Glyph>()
  for at, word in line.words {
    invariant alphabets.size == at and letterings.size == at
    invariant every i in 0..at { tells_of(letterings[i], line, line.words[i]) }

    fill_with_letters(edit letters, line.glyphs_of(word))
    if word.is_spaced { letters.retain(glyph => not glyph.is_accented()) }
    prove letters == letters_of(word, line)
    if line.has_circled_digit { letters.retain(glyph => not glyph.is_list_number) }
    alphabet = alphabet_of(letters, word.is_spaced, tables)
    alphabets.push(alphabet)
    letterings.push(lettering_of(letters, alphabet, tables))
    proof lettering.list_numbers_hide_nothing(letterings[at], letters_of(word, line))
  }

  Evidence { alphabets, letterings, surroundings: surroundings_in(line, letterings, tables) }
}

fn fill_with_letters(edit letters: List<Glyph>, word: [Glyph]) {
  from word

  claim never panics
  claim letters == word.filter(glyph => glyph.role.is_in_words())

  letters.clear()
  for glyph in word {
    if glyph.role.is_in_words() { letters.push(glyph) }
  }
}

// Whether a word that's kept may be read after all, as flipped text. No table can make that of what
// may be an exponent, a footnote or a formula's letter, nor of a word that's held.
pub fn Evidence.may_be_flipped(self, at: Size, line: Line) -> Bool {
  word = line.words[at]
  glyphs = line.glyphs_of(word)
  @surroundings[at].hold is :free
    and not word.level.is_small()
    and not lettering.has_marker_after_number(glyphs)
    and not glyphs.any(glyph => glyph.role is :letter and glyph.origin() == :styled)
}

pub spec fn Evidence.is_for(self, line: Line) -> Bool {
  @alphabets.size == @letterings.size == @surroundings.size == line.words.size
}

pub spec fn tells_of(letters: Lettering, line: Line, word: Word) -> Bool {
  lettering.tells_of(letters, letters_of(word, line))
}
