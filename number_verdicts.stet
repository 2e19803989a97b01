// Judges the groups of a flipped number together. `judge_words` says when each step is taken.

import unicode { Script }
import ./characters
import ./evidence { Evidence }
import ./lines { Line }
import ./numbers { Number }
import ./real_scripts
import ./tables { AlphabetId, Tables }
import ./verdicts { Judged, Verdict, are_safe, is_safe }

// Makes numerals of the digits that were kept, and has each number's groups agree on whether it
// stays.
pub fn judge_groups(
  found: [Number],
  edit judged: [Judged],
  scripts: Set<Script>,
  evidence: Evidence,
  line: Line,
  tables: Tables,
) {
  proved require are_safe(judged, line, tables) and evidence.is_for(line)
  proved require every number in found { numbers.is_number_of(number, line, tables) }
  proved require found.is_empty() or real_scripts.are_scripts_of(scripts, line, tables)

  claim never panics
  claim terminates
  claim are_safe(judged, line, tables)

  for number in found {
    for at in number.first..number.end {
      if judged[at].verdict is :kept and is_numeral(at, scripts, evidence, line, tables) {
        judged[at].verdict = :numeral
      }
    }

    if decorated_in(number, judged, tables) is not none {
      hold_back(number, edit judged, evidence, line, tables)
    }
  }
}

// Whether a word is only kept for looking like a real script, which it isn't in.
fn is_numeral(
  at: Size,
  scripts: Set<Script>,
  evidence: Evidence,
  line: Line,
  tables: Tables,
) -> Bool {
  proved require at < line.words.size and evidence.is_for(line)
  proved require real_scripts.are_scripts_of(scripts, line, tables)

  claim never panics
  claim terminates
  claim if result {
    not line.words[at].level.is_small()
      and is_safe(Judged { verdict: :numeral, alphabet: none }, line, line.words[at], tables)
  }

  word = line.words[at]
  glyphs = line.glyphs_of(word)
  if not numbers.is_any_digits(glyphs, tables) { return false }
  if glyphs.any(glyph => real_scripts.is_real_writing(glyph, scripts)) { return false }
  not word.is_spaced and evidence.may_be_flipped(at, line)
}

// A group that's flipped decoration is only read where the rest of its number can be.
fn hold_back(
  number: Number,
  edit judged: [Judged],
  evidence: Evidence,
  line: Line,
  tables: Tables,
) {
  proved require are_safe(judged, line, tables) and evidence.is_for(line)
  proved require numbers.is_number_of(number, line, tables)

  claim never panics
  claim terminates
  claim are_safe(judged, line, tables)

  if number.readers.is_empty() or has_lasting(:kept, number, judged, evidence, line) {
    verdicts.keep(number.first, number.end, edit judged, line, tables)
  } else if has_lasting(:turnable, number, judged, evidence, line) {
    for at in number.first..number.end {
      if judged[at].verdict is :decoration { judged[at].verdict = :turnable }
      judged[at].is_operand = true
    }
  }
}

// Whether one of a number's groups has a verdict, and would have it in a second cleaning too. A
// letter that's kept for a hyphen may not be once the word past the hyphen is cleaned.
fn has_lasting(
  verdict: Verdict,
  number: Number,
  judged: [Judged],
  evidence: Evidence,
  line: Line,
) -> Bool {
  for at in number.first..number.end {
    word = line.words[at]
    has_hyphen = [word.first - 1, word.end].any(side => {
      line.glyphs.get(side) is some(glyph) and characters.is_hyphen(glyph.reading())
    })

    if judged[at].verdict == verdict and (evidence.letterings[at] is :genuine or not has_hyphen) {
      return true
    }
  }

  false
}

// Returns the flipped alphabet in which one of a number's groups is decoration, if there is one.
fn decorated_in(number: Number, judged: [Judged], tables: Tables) -> AlphabetId? {
  for group in judged[number.first..number.end] {
    alphabet = group.alphabet else continue
    if group.verdict is :decoration and tables.is_flipped(alphabet) { return alphabet }
  }

  none
}

// Lets flipped phrases take in the numbers that nothing keeps.
pub fn admit_readable(
  found: [Number],
  edit judged: [Judged],
  scripts: Set<Script>,
  line: Line,
  tables: Tables,
) {
  proved require are_safe(judged, line, tables)
  proved require every number in found { numbers.is_number_of(number, line, tables) }

  claim never panics
  claim terminates
  claim are_safe(judged, line, tables)

  for number in found {
    if can_be_read(number, judged, scripts, line) { admit(number, edit judged, line, tables) }
  }
}

fn can_be_read(number: Number, judged: [Judged], scripts: Set<Script>, line: Line) -> Bool {
  // Everyday letters alone, such as Ɛ, may be a word of the line's own language.
  is_everyday = line.words[number.first..number.end].all(word => {
    line.glyphs_of(word).all(glyph => glyph.origin() is none | some(:everyday))
  })

  not (is_everyday and scripts.has(:latin))
    and not judged[number.first..number.end].any(group => group.verdict is :exponent | :kept)
}

// Tells each group that it's in the number. If one of them is only turnable, so are all that aren't
// decoration. Otherwise, if one of them is decoration, the rest are grouped with it.
fn admit(number: Number, edit judged: [Judged], line: Line, tables: Tables) {
  proved require are_safe(judged, line, tables) and numbers.is_number_of(number, line, tables)
  proved require every at in number.first..number.end {
    judged[at].verdict is not :exponent | :kept
  }

  claim never panics
  claim terminates
  claim are_safe(judged, line, tables)

  first_reader = number.readers.first() else return
  decorated = decorated_in(number, judged, tables)
  is_turnable_only = judged[number.first..number.end].any(group => group.verdict is :turnable)
  shared = Frozen.of(number)
  for at in number.first..number.end {
    judged[at].number = shared
    if is_turnable_only {
      if judged[at].verdict is not :decoration { judged[at].verdict = :turnable }
    } else if decorated is some(alphabet) {
      if judged[at].verdict is not :decoration { judged[at].verdict = :grouped }
      judged[at].alphabet = if number.readers.has(alphabet) { alphabet } else { first_reader }
    }
  }
}
