// Says what may be decided of a word, and which verdicts keep the promises.

import ./lines { Glyph, Line, Word }
import ./numbers { Number }
import ./promises
import ./surroundings { is_power }
import ./tables { AlphabetId, Tables }

// - `decoration` starts a phrase, which is cleaned unless its whole line is kept for a keycap.
// - `doubtful` is cleaned only in the company of decoration in the same alphabet, as the 𝐚 of
//   𝐚 𝐜𝐚𝐭 is.
// - `neutral` shows no sign of decoration, but needn't interrupt any.
// - `numeral` could be a word of a real script, as ᄅᄅ could. It's cleaned only as a number, in a
//   flipped phrase.
// - `grouped` is one group of a flipped number, and is cleaned with another that's decoration.
// - `turnable` could be a real letter or part of a formula, as ᗡ could, but a flipped table can
//   spell it. It's cleaned only in a flipped phrase, where a word of ordinary letters would be.
// - `exponent` is raised or lowered, and leads up to a word. It's never made plain, but it moves
//   with that word in a flipped phrase.
// - `kept` is never cleaned.
pub type Verdict =
  | decoration
  | doubtful(Company)
  | neutral(Company)
  | numeral
  | grouped
  | turnable
  | exponent
  | kept

// Which phrases a word may be in. It's `flipped_only` if it may be a real word of one letter, or is
// a row that has one.
pub type Company = any_phrase | flipped_only

pub data Judged {
  verdict: Verdict,
  alphabet: AlphabetId?,
  number: Frozen<Number>? = none,  // The flipped number that the word belongs to.

  // An operator beside it protects it, and so mustn't be cleaned away or moved without it.
  is_operand: Bool = false,
}

// `at` may be past either end of the line.
pub fn is_operand(at: Int, judged: [Judged]) -> Bool { judged.get(at)?.is_operand == true }

pub fn keep(first: Size, end: Size, edit judged: [Judged], line: Line, tables: Tables) {
  proved require are_safe(judged, line, tables) and end <= judged.size

  claim never panics
  claim terminates
  claim are_safe(judged, line, tables)

  for at in first..end { judged[at].verdict = :kept }
}

pub spec fn are_safe(judged: [Judged], line: Line, tables: Tables) -> Bool {
  judged.size == line.words.size and every at, word in line.words {
    has_ids(judged[at], line, tables)
      and is_safe(judged[at], line, word, tables)
      and if is_power(line, at) { judged[at].verdict is :exponent | :kept }
  }
}

pub spec fn has_ids(judged: Judged, line: Line, tables: Tables) -> Bool {
  tables.has_id(judged.alphabet)
    and if judged.number is some(number) {
      number.first < number.end <= line.words.size
        and every alphabet in number.readers { tables.is_flipped_id(alphabet) }
    }
}

// A word that has to stay is kept, unless it may be flipped digits or an exponent. A plain one
// isn't taken for decoration or a number, and is left to the rule for phrases.
pub spec fn is_safe(judged: Judged, line: Line, word: Word, tables: Tables) -> Bool {
  if word.end > line.glyphs.size { return false }
  if judged.verdict is :kept { return true }
  if judged.verdict is :exponent {
    return not word.is_spaced and promises.leads_up_to_word(line.glyphs, word.first)
  }

  glyphs = line.glyphs[word.first..word.end]
  if judged.verdict is :decoration and not could_be_decoration(line, word) { return false }

  is_term = if word.is_spaced {
    any glyph in glyphs { glyph.role is :letter and glyph.fancy?.origin == :styled }
  } else {
    promises.is_lone_letter(glyphs)
  }

  is_operand = is_term and promises.is_beside_operator(line.glyphs, word.first, word.end)
  if is_operand or promises.is_exponent(line.glyphs, word.first) { return false }
  if word.is_spaced { return true }
  if promises.is_foreign(glyphs) {
    return is_only_flipped(judged, tables)
      and (glyphs.size == 1 or promises.may_be_digits(glyphs, line.glyphs, tables))
  }

  if promises.is_plain(glyphs, tables) { judged.verdict is :neutral(_) and judged.number is none }
}

// It's a row, and one of its letters is promised to stay as a real word.
pub spec fn is_real_row(word: Word, line: Line, tables: Tables) -> Bool {
  word.is_spaced and word.end <= line.glyphs.size and any at in word.first..word.end {
    promises.is_real(line.glyphs[at..at + 1], line.glyphs, tables)
  }
}

pub spec fn could_be_decoration(line: Line, word: Word) -> Bool {
  opaque
  promises.could_be_decoration(letters_of(word, line))
}

pub spec fn letters_of(word: Word, line: Line) -> [Glyph] {
  if word.end > line.glyphs.size { return [] }
  glyphs = line.glyphs[word.first..word.end]
  if word.is_spaced { promises.letters_of_row(glyphs) } else { glyphs }
}

// No phrase can take the word in but a flipped one.
pub spec fn is_only_flipped(judged: Judged, tables: Tables) -> Bool {
  match judged.verdict {
    :decoration => tables.is_flipped_id(judged.alphabet)
    :doubtful(company) | :neutral(company) => company is :flipped_only
    :numeral | :grouped | :turnable | :exponent | :kept => true
  }
}
