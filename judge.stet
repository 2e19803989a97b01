// Decides whether a word is decoration.

import unicode { Script }
import ./lettering { Lettering, Styled, alphabet_of, lettering_of }
import ./lines { Glyph, Line, Word }
import ./numbers { Number }
import ./promises
import ./surroundings { Beside, Surroundings, is_power, surroundings_in }
import ./tables { AlphabetId, Tables }

// - `decoration` is always cleaned.
// - `doubtful` is cleaned only in the company of decoration in the same alphabet, as the 𝐚 of
//   𝐚 𝐜𝐚𝐭 is.
// - `neutral` shows no sign of decoration, but needn't interrupt any.
// - `numeral` could be a word of a real script, as ᄅᄅ could. It's cleaned only as a number, in a
//   flipped phrase.
// - `kept` is never cleaned.
pub type Verdict = decoration | doubtful | neutral | numeral | kept

pub data Judged {
  verdict: Verdict,
  alphabet: AlphabetId?,
  number: Frozen<Number>? = none,  // The flipped number that the word belongs to.
}

pub fn judge_words(line: Line, tables: Tables) -> List<Judged> {
  proved require lines.are_read_by(line.glyphs, tables)

  claim never panics
  claim terminates
  claim result.size == line.words.size
  claim every each in result { tables.has_id(each.alphabet) }
  claim every at in 1..line.words.size {
    if is_power(line, at) { result[at].verdict is :kept }
  }

  claim every at, word in line.words { is_safe(result[at].verdict, line, word) }

  var alphabets = List<AlphabetId?>(), letterings = List<Lettering>(), letters = List<Glyph>()
  for at, word in line.words {
    invariant alphabets.size == at and letterings.size == at
    invariant every i in 0..at {
      line.words[i].is_spaced
        or lettering.tells_of(letterings[i], line.glyphs[line.words[i].first..line.words[i].end])
    }

    fill_with_letters(edit letters, line.glyphs_of(word))
    prove word.is_spaced or letters == line.glyphs[word.first..word.end]
    alphabet = alphabet_of(letters, tables)
    alphabets.push(alphabet)
    letterings.push(lettering_of(letters, alphabet, tables))
  }

  surroundings = surroundings_in(line, letterings)
  var judged = List.filled_by(line.words.size, at => {
    Judged { verdict: verdict_on(letterings[at], surroundings[at]), alphabet: alphabets[at] }
  })

  found = numbers.find_numbers(line, tables)
  if not found.is_empty() { admit_numbers(edit judged, found, line, tables) }

  for at, word in line.words {
    if judged[at].verdict is not :neutral | :numeral { continue }
    has_operator = line.glyphs_of(word).any(glyph => glyph.is_operator_itself())
    if has_operator and has_operand(at, judged, letterings) { judged[at].verdict = :kept }
  }

  judged
}

// Tells each word of a number that it's in one, and lets it be read if it's only been kept for
// looking like a real script.
fn admit_numbers(edit judged: [Judged], found: [Number], line: Line, tables: Tables) {
  scripts = numbers.scripts_in(line, tables)
  for number in found {
    // Everyday letters alone, such as Ɛ, may be a word of the line's own language.
    glyphs = line.glyphs[line.words[number.first].first..line.words[number.end - 1].end]
    is_everyday = glyphs.all(glyph => glyph.origin() is none | some(:everyday))
    if is_everyday and scripts.has(:latin) { continue }

    shared = Frozen.of(number)
    for at in number.first..number.end {
      judged[at].number = shared
      if judged[at].verdict is :kept and is_numeral(line.words[at], scripts, line, tables) {
        judged[at].verdict = :numeral
      }
    }
  }
}

fn is_numeral(word: Word, scripts: Set<Script>, line: Line, tables: Tables) -> Bool {
  glyphs = line.glyphs_of(word)
  if not tables.flipped.any(alphabet => numbers.is_digits(glyphs, alphabet, tables)) {
    return false
  }

  if glyphs.any(glyph => numbers.is_real_writing(glyph, scripts)) { return false }

  // A table can't make a numeral of what may be an exponent, a footnote or a formula's letter.
  not word.is_spaced
    and not word.level.is_small()
    and not lettering.has_marker_after_number(glyphs)
    and not glyphs.any(glyph => glyph.role is :letter and glyph.origin() == :styled)
}

fn fill_with_letters(edit letters: List<Glyph>, word: [Glyph]) {
  from word

  claim never panics
  claim letters == word.filter(glyph => glyph.role is not :space)

  letters.clear()
  for glyph in word {
    if glyph.role is not :space { letters.push(glyph) }
  }
}

// Whether a fancy word next to this one might stay as it is if this one were cleaned. The ∀ of ∀ 𝑥
// mustn't become an A then, or a second cleaning would find the 𝑥 unprotected.
fn has_operand(at: Size, judged: [Judged], letterings: [Lettering]) -> Bool {
  [at - 1, at + 1].any(position => {
    neighbor = judged.get(position) else return false
    letterings[position] is :styled(_) | :borrowed(_)
      and (neighbor.verdict is :kept or neighbor.alphabet != judged[at].alphabet)
  })
}

fn verdict_on(word: Lettering, around: Surroundings) -> Verdict {
  claim if word is :genuine { result is :kept }
  claim if word is :styled(Styled { is_lone: true, .. })
      and around.beside is :separator | :operator {
    result is :kept
  }

  if around.is_attached or around.follows_number { return :kept }

  // The letters of 𝑎 𝑏 𝑐 = 1 are lone ones, and not a word.
  if around.is_spaced and around.beside is not :nothing { return :kept }

  if is_lone(word) and around.beside is not :nothing {
    return if around.beside is :hyphen { :doubtful } else { :kept }
  }

  match word {
    :ordinary => :neutral
    :genuine => :kept
    :styled(styled) if styled.is_small_number => :doubtful  // It may well be a footnote.
    :styled(styled) => if is_long_enough(styled, around.beside) { :decoration } else { :doubtful }
    :borrowed(borrowed) if borrowed.is_phonetic and around.is_bracketed => :doubtful
    :borrowed(borrowed) => if borrowed.is_telling { :decoration } else { :doubtful }
  }
}

fn is_lone(word: Lettering) -> Bool {
  match word {
    :ordinary | :genuine => false
    :styled(styled) => styled.is_lone
    :borrowed(borrowed) => borrowed.is_lone
  }
}

fn is_long_enough(word: Styled, beside: Beside) -> Bool {
  if word.is_in_long_word and beside is :nothing { return true }

  // Two letters in different styles are likely a product, such as 𝐀𝑥.
  word.count >= shortest_decoration(beside) and (word.count > 2 or not word.is_mixed)
}

// The more a word's neighbors look like mathematics, the longer the terms that we allow for.
table shortest_decoration(beside: Beside) -> Int {
  :nothing              => 2  // 𝐇𝐢
  :hyphen or :separator => 3  // Not 𝑑𝑦/𝑑𝑥
  :operator             => 4  // Not 𝑃𝑉 = 𝑛𝑅𝑇
}

// A word that has to stay is kept. A plain one isn't taken for decoration, and is left to the rule
// for phrases.
pub spec fn is_safe(verdict: Verdict, line: Line, word: Word) -> Bool {
  if word.end > line.glyphs.size { return false }
  glyphs = line.glyphs[word.first..word.end]
  is_operand = (word.is_spaced or promises.is_lone_letter(glyphs))
    and promises.is_beside_operator(line.glyphs, word.first, word.end)
  if is_operand or promises.is_exponent(line.glyphs, word.first) { return verdict is :kept }
  if word.is_spaced { return true }
  if promises.is_foreign(glyphs) { return verdict is :kept }
  if every glyph in glyphs { glyph.fancy is none } { verdict is :neutral | :kept }
}
