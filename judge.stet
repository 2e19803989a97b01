// Gives each word of a line its verdict.

import unicode { Script }
import ./characters
import ./evidence { Evidence, tells_of }
import ./exponents
import ./lettering { Lettering, Styled }
import ./lines { Line }
import ./number_verdicts
import ./numbers
import ./operators { Beside }
import ./real_scripts
import ./surroundings { Surroundings, is_power, start_of_coefficient }
import ./tables { Tables }
import ./verdicts {
  Judged, Verdict, are_safe, has_ids, is_only_flipped, is_operand, is_real_row, is_safe,
}

// Judges each word by its own evidence, and then corrects that for the rules that take several
// words. Each pass relies on those before it, as its comment says.
pub fn judge_words(line: Line, tables: Tables) -> List<Judged> {
  proved require lines.are_read_by(line.glyphs, tables)

  claim never panics
  claim terminates
  claim result.size == line.words.size
  claim every each in result { has_ids(each, line, tables) }
  claim every at in 1..line.words.size {
    if is_power(line, at) { result[at].verdict is :exponent | :kept }
  }

  claim every at, word in line.words { is_safe(result[at], line, word, tables) }
  claim every at, word in line.words {
    if is_real_row(word, line, tables) { is_only_flipped(result[at], tables) }
  }

  evidence = Evidence(line, tables)
  var judged = List.filled_by(line.words.size, at => judged_alone(at, evidence))

  // This keeps more words, so it comes before the passes that look among the kept ones.
  keep_terms(edit judged, evidence, line, tables)

  // An exponent is kept until here. Whether it can move decides whether its number can.
  leading = mark_exponents(edit judged, line, tables)
  found = numbers.find_numbers(line, leading, tables)
  spelled = kept_but_spelled(judged, evidence, line, tables)

  // It takes a row to close anything up, so a real letter is safe on a line with none.
  has_foreign = line.words.any(word => word.is_spaced)
    and line.words.any(word => real_scripts.has_foreign_letter(word, _ => true, line, tables))
  scripts = if found.is_empty() and spelled.is_empty() and not has_foreign {
    Set<Script>()  // No pass will ask, so we needn't look.
  } else {
    real_scripts.scripts_in(line, tables)
  }

  // These two give kept words a second chance, as flipped text. Words go first, since a group
  // with letters, such as the 5k of 2.5k, would otherwise keep its whole number.
  for at in spelled {
    invariant are_safe(judged, line, tables)

    judge_spelled(at, edit judged, evidence, scripts, line, tables)
  }

  number_verdicts.judge_groups(found, edit judged, scripts, evidence, line, tables)

  // Only now is it known which terms stay, so this takes that chance back from their operators.
  keep_operators(edit judged, evidence, line, tables)

  // A number is read whole or not at all, so it waits for the passes that may keep one of its
  // groups.
  number_verdicts.admit_readable(found, edit judged, scripts, line, tables)

  // This goes by a word's alphabet, which admitting its number may have changed.
  if has_foreign { spare_real_letters(edit judged, scripts, line, tables) }

  judged
}

fn judged_alone(at: Size, evidence: Evidence) -> Judged {
  word = evidence.letterings[at]
  around = evidence.surroundings[at]
  verdict = verdict_on(word, around)
  Judged {
    verdict,
    alphabet: evidence.alphabets[at],
    is_operand: is_protected(word, around.beside, verdict),
  }
}

fn verdict_on(word: Lettering, around: Surroundings) -> Verdict {
  claim if word is :genuine { result is :kept }
  claim if word is :styled(Styled { has_one_letter: true, .. })
      and around.beside is :separator | :operator {
    result is :kept
  }

  if around.hold is :whole { return :kept }
  if around.is_attached or around.follows_number or around.is_differential { return :kept }

  doubtful = Verdict.doubtful(:any_phrase)

  // The letters of 𝑎 𝑏 𝑐 = 1 are lone ones, and not a word. Nor can a hyphen let a row be
  // decoration by itself, since flipping may change how long the word beyond it is.
  if around.is_spaced and around.beside is not :nothing {
    is_hyphenated = around.is_divided and around.beside is :hyphen
    return if is_hyphenated and word is :styled(_) | :borrowed(_) { doubtful } else { :kept }
  }

  if word.has_one_letter() and around.beside is not :nothing {
    return if around.beside is :hyphen { doubtful } else { :kept }
  }

  match word {
    :ordinary => :neutral(:any_phrase)
    :genuine => :kept
    :styled(styled) if styled.is_small_number => doubtful  // It may well be a footnote.
    :styled(styled) => if is_long_enough(styled, around.beside) { :decoration } else { doubtful }
    :borrowed(borrowed) if borrowed.is_phonetic and around.is_bracketed => doubtful
    :borrowed(borrowed) => if borrowed.is_telling { :decoration } else { doubtful }
  }
}

fn is_long_enough(word: Styled, beside: Beside) -> Bool {
  if word.is_in_long_word and beside is :nothing { return true }

  // Two letters in different styles are likely a product, such as 𝐀𝑥.
  word.count >= shortest_decoration(beside) and (word.count > 2 or not word.is_mixed)
}

// The more a word's neighbors look like mathematics, the longer the terms that we allow for.
table shortest_decoration(beside: Beside) -> Int {
  :nothing              => 2  // 𝐇𝐢
  :hyphen or :separator => 3  // Not 𝑑𝑦/𝑑𝑥
  :operator             => 4  // Not 𝑃𝑉 = 𝑛𝑅𝑇
}

fn is_protected(word: Lettering, beside: Beside, verdict: Verdict) -> Bool {
  beside is not :nothing and match word {
    :ordinary | :genuine => false
    :styled(_) => verdict is not :decoration
    :borrowed(_) => verdict is :kept
  }
}

// The point of = 0.5𝑏ℎ cuts it into two words, and only the first is next to the operator. If the
// last is too short to be decoration there, we keep them all, so that no cleaning can part them.
fn keep_terms(edit judged: [Judged], evidence: Evidence, line: Line, tables: Tables) {
  proved require are_safe(judged, line, tables) and evidence.is_for(line)

  claim never panics
  claim terminates
  claim are_safe(judged, line, tables)

  for last in 0..line.words.size {
    if evidence.letterings[last] is not :styled(_) { continue }
    first = start_of_coefficient(line, last) else continue
    beside = evidence.surroundings[first].beside
    if beside is :nothing { continue }

    around = Surroundings { ..evidence.surroundings[last], beside }
    if judged[last].verdict is not :decoration
        or verdict_on(evidence.letterings[last], around) is not :decoration {
      verdicts.keep(first, last + 1, edit judged, line, tables)
      judged[first].is_operand = true
    }
  }
}

// Also returns the numbers of the words that it marks.
fn mark_exponents(edit judged: [Judged], line: Line, tables: Tables) -> Set<Int> {
  proved require are_safe(judged, line, tables)

  claim never panics
  claim terminates
  claim are_safe(judged, line, tables)

  leading = exponents.leading_exponents(line, judged)
  for at in leading { judged[at].verdict = :exponent }

  leading
}

// Returns the numbers of the kept words that a flipped table can spell, apart from its digits.
fn kept_but_spelled(
  judged: [Judged],
  evidence: Evidence,
  line: Line,
  tables: Tables,
) -> List<Size> {
  proved require judged.size == line.words.size and evidence.is_for(line)

  claim never panics
  claim terminates
  claim every at in result {
    at < line.words.size and evidence.letterings[at] is not :ordinary
  }

  var spelled = List<Size>()
  for at, word in line.words {
    if judged[at].verdict is not :kept or evidence.letterings[at] is :ordinary | :styled(_) {
      continue
    }

    glyphs = line.glyphs_of(word)
    if not evidence.surroundings[at].is_attached
        and tables.flipped.any(alphabet => lettering.is_spelled_by(glyphs, alphabet, tables))
        and not numbers.is_any_digits(glyphs, tables) {
      spelled.push(at)
    }
  }

  spelled
}

// Makes a kept word turnable, unless it's real writing or a styled term. A borrowed one mixes
// scripts or is Latin, so it was only kept for an operator.
fn judge_spelled(
  at: Size,
  edit judged: [Judged],
  evidence: Evidence,
  scripts: Set<Script>,
  line: Line,
  tables: Tables,
) {
  proved require are_safe(judged, line, tables) and evidence.is_for(line) and at < judged.size
  proved require evidence.letterings[at] is not :ordinary
  proved require tells_of(evidence.letterings[at], line, line.words[at])

  claim never panics
  claim terminates
  claim are_safe(judged, line, tables)

  word = line.words[at]
  glyphs = line.glyphs_of(word)
  is_real = evidence.letterings[at] is :genuine
    and (real_scripts.is_real_word(glyphs)
      or glyphs.any(glyph => glyph.is_fancy() and real_scripts.is_real_writing(glyph, scripts)))
  if is_real or not evidence.may_be_flipped(at, line) { return }

  judged[at].verdict = :turnable

  // One letter is never decoration, even with no operator beside it.
  if word.is_single() { judged[at].is_operand = false }
  prove is_safe(judged[at], line, word, tables)
}

// A word may be an operator, as ∀ is. It's then only read together with the terms that it protects.
fn keep_operators(edit judged: [Judged], evidence: Evidence, line: Line, tables: Tables) {
  proved require are_safe(judged, line, tables) and evidence.is_for(line)

  claim never panics
  claim terminates
  claim are_safe(judged, line, tables)

  last_differential = evidence.surroundings.find_last_where(around => around.is_differential) else 0
  for at, word in line.words {
    may_be_operator = judged[at].verdict is :neutral(_) | :numeral
      or (judged[at].verdict is :turnable and evidence.letterings[at] is not :borrowed(_))
    if not may_be_operator or not line.glyphs_of(word).any(glyph => glyph.is_operator_itself()) {
      continue
    }

    is_integral = at < last_differential
      and line.glyphs_of(word).any(glyph => characters.is_integral(glyph.base))
    if is_integral or has_operand(at, judged, evidence) {
      judged[at].verdict = :kept
    } else if [at - 1, at + 1].any(side => is_operand(side, judged)) {
      judged[at].verdict = :turnable
    }
  }
}

// Whether a word next to this one is a term that mustn't be in a flipped phrase with it. The ∀ of ∀
// 𝑥 mustn't become an A then, or a second cleaning would find the 𝑥 unprotected.
fn has_operand(at: Size, judged: [Judged], evidence: Evidence) -> Bool {
  [at - 1, at + 1].any(position => {
    neighbor = judged.get(position) else return false
    match evidence.letterings[position] {
      :genuine => false
      :ordinary => neighbor.verdict is :kept  // It may be a term's coefficient.
      :styled(_) => neighbor.is_operand and neighbor.verdict is not :exponent
      :borrowed(_) => neighbor.verdict is :kept
    }
  })
}

// Any letter of a row may be a word, as the к of от α к ω is. Only a flipped table may read it
// then.
fn spare_real_letters(edit judged: [Judged], scripts: Set<Script>, line: Line, tables: Tables) {
  proved require are_safe(judged, line, tables)
    and real_scripts.are_scripts_of(scripts, line, tables)

  claim never panics
  claim terminates
  claim are_safe(judged, line, tables)
  claim every at, word in line.words {
    if is_real_row(word, line, tables) { is_only_flipped(judged[at], tables) }
  }

  for at, word in line.words {
    invariant are_safe(judged, line, tables)
    invariant every i in 0..at {
      if is_real_row(line.words[i], line, tables) { is_only_flipped(judged[i], tables) }
    }

    if not real_scripts.has_foreign_letter(word, script => scripts.has(script), line, tables) {
      continue
    }

    is_flipped = judged[at].alphabet is some(alphabet) and tables.is_flipped(alphabet)
    match judged[at].verdict {
      :decoration => if not is_flipped { judged[at].verdict = :kept }
      :doubtful(_) => judged[at].verdict = :doubtful(:flipped_only)
      :neutral(_) => judged[at].verdict = :neutral(:flipped_only)
      :numeral | :grouped | :turnable | :exponent | :kept => {}
    }
  }
}
