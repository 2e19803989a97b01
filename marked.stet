// Finds where one overlay is decoration. Each list of Bools here has one for each of a line's
// glyphs.

import ./lines { Line, Word }
import ./surroundings { Host }

// The glyphs from `first` up to but not including `end`.
pub data Phrase { first: Size, end: Size }

// Returns which glyphs count as marked, given those that are `carrying` one of the overlay's marks.
pub fn counted(line: Line, carrying: [Bool]) -> List<Bool> {
  proved require carrying.size == line.glyphs.size

  claim never panics
  claim terminates
  claim result.size == line.glyphs.size

  without_terms(line, without_partial_words(line, carrying))
}

// Some languages put the same marks on a few of their letters.
pub fn without_partial_words(line: Line, carrying: [Bool]) -> List<Bool> {
  proved require carrying.size == line.glyphs.size

  claim never panics
  claim terminates
  claim result.size == line.glyphs.size

  var marked = copy carrying
  for word in line.words {
    if not carrying[word.first..word.end].has(false) { continue }
    for at in word.first..word.end { marked[at] = false }
  }

  marked
}

// Formulas put them on vectors.
fn without_terms(line: Line, marked: [Bool]) -> List<Bool> {
  proved require marked.size == line.glyphs.size

  claim never panics
  claim terminates
  claim result.size == line.glyphs.size

  var left = copy marked, host = Host.nothing
  for number, word in line.words {
    if may_be_term(number, line, marked) and is_beside_operator(number, host, line, marked) {
      for at in word.first..word.end { left[at] = false }
    }

    host = surroundings.host_of(line, number, host)
  }

  left
}

fn may_be_term(number: Size, line: Line, marked: [Bool]) -> Bool {
  word = line.words[number]
  marked[word.first]
    and word.end - word.first <= 2
    and line.glyphs_of(word).all(glyph => glyph.role is :letter)
    and not [word.first - 1, word.end].any(side => {
      line.glyphs.get(side)?.role == :space and marked[side]
    })
}

// This is what surroundings.stet means by it, except that nothing counts if it's marked itself.
// `host` is that of the word before.
fn is_beside_operator(number: Size, host: Host, line: Line, marked: [Bool]) -> Bool {
  proved require marked.size == line.glyphs.size and number < line.words.size

  claim never panics
  claim terminates

  word = line.words[number]
  if has_operator(number, number - 1, word, line, marked)
      or has_operator(number + 1, number + 1, word, line, marked) {
    return true
  }

  if line.words.get(number - 1) is some(before) and not marked[before.end - 1] {
    if is_operator_in(before, before.end - 1, line) { return true }
    if surroundings.continues_formula(line, number, host) { return true }
  }

  after = line.words.get(number + 1) else return false
  has_exponent =
    after.level.is_small() and not word.level.is_small() and not line.is_apart(number + 1)
  not marked[after.first] and (has_exponent or is_operator_in(after, after.first, line))
}

// Whether a gap next to `word` has an unmarked operator. `neighbor` is the number that a word on
// its far side has, or would have.
fn has_operator(gap_number: Size, neighbor: Int, word: Word, line: Line, marked: [Bool]) -> Bool {
  proved require marked.size == line.glyphs.size and gap_number <= line.words.size

  claim never panics
  claim terminates

  whole = line.gap(gap_number)
  gap = if gap_number == 0 { surroundings.without_bullet(whole) } else { whole }
  if word.end == word.first + 1 and surroundings.ties_to_long_word(gap, neighbor, line) {
    return false
  }

  end = line.words.get(gap_number)?.first else line.glyphs.size
  may_apply_function = not line.is_apart(gap_number)
  for at in end - gap.size..end {
    glyph = line.glyphs[at]
    is_operator =
      glyph.role is :operator | :separator or (may_apply_function and glyph.base is '(' | ')')
    if is_operator and not marked[at] { return true }
  }

  false
}

// A table may use an operator as a letter, but it's still one unless its word has borrowed letters.
fn is_operator_in(word: Word, at: Size, line: Line) -> Bool {
  line.glyphs[at].is_operator_itself()
    and not line.glyphs_of(word).any(glyph => glyph.origin() == :borrowed)
}

// Returns which glyphs are marked, and side by side with another that is.
pub fn in_pairs(marked: [Bool]) -> List<Bool> {
  List.filled_by(
    marked.size,
    at => marked[at] and (marked.get(at - 1) == true or marked.get(at + 1) == true),
  )
}

// A phrase starts and ends with a marked glyph, and has only spaces between its marked ones.
pub fn phrases_in(line: Line, marked: [Bool]) -> List<Phrase> {
  proved require marked.size == line.glyphs.size

  claim never panics
  claim terminates
  claim every phrase in result { phrase.first < phrase.end <= line.glyphs.size }

  var phrases = List<Phrase>(), is_open = false
  for at, glyph in line.glyphs {
    if not marked[at] {
      if glyph.role is not :space { is_open = false }
    } else if is_open and edit phrases.last() is some(phrase) {
      phrase.end = at + 1
    } else {
      phrases.push(Phrase { first: at, end: at + 1 })
      is_open = true
    }
  }

  phrases
}

// Returns which glyphs are in a phrase that has one of the `seeds`. A seed counts as marked.
pub fn in_phrases_of(seeds: [Bool], line: Line, marked: [Bool]) -> List<Bool> {
  proved require seeds.size == marked.size == line.glyphs.size

  claim never panics
  claim terminates
  claim result.size == line.glyphs.size

  var chosen = List.filled_by(marked.size, at => marked[at] or seeds[at])
  for phrase in phrases_in(line, chosen) {
    if seeds[phrase.first..phrase.end].has(true) { continue }
    for at in phrase.first..phrase.end { chosen[at] = false }
  }

  chosen
}
