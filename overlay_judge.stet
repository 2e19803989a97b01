// Finds where one overlay is decoration. Each list of Bools here has one for each of a line's
// glyphs.

import ./lines { Line }
import ./operators { Host }

// The glyphs from `first` up to but not including `end`. An overlay's phrase is one of these, since
// it needn't start or end with a word.
pub data GlyphRange { first: Size, end: Size }

// Returns which glyphs count as marked, given those that are `carrying` one of the overlay's marks.
pub fn counted(line: Line, carrying: [Bool]) -> List<Bool> {
  proved require carrying.size == line.glyphs.size

  claim never panics
  claim terminates
  claim result.size == line.glyphs.size

  without_terms(line, without_partial_words(line, carrying))
}

// Some languages put the same marks on a few of their letters.
pub fn without_partial_words(line: Line, carrying: [Bool]) -> List<Bool> {
  proved require carrying.size == line.glyphs.size

  claim never panics
  claim terminates
  claim result.size == line.glyphs.size

  var marked = copy carrying
  for word in line.words {
    if not carrying[word.first..word.end].has(false) { continue }
    for at in word.first..word.end { marked[at] = false }
  }

  marked
}

// Formulas put them on vectors.
fn without_terms(line: Line, marked: [Bool]) -> List<Bool> {
  proved require marked.size == line.glyphs.size

  claim never panics
  claim terminates
  claim result.size == line.glyphs.size

  var left = copy marked, host = Host.nothing
  for number, word in line.words {
    if may_be_term(number, line, marked) and is_operand(number, host, line, marked) {
      for at in word.first..word.end { left[at] = false }
    }

    host = operators.host_of(line, number, host)
  }

  left
}

fn may_be_term(number: Size, line: Line, marked: [Bool]) -> Bool {
  word = line.words[number]
  marked[word.first]
    and word.end - word.first <= 2
    and line.glyphs_of(word).all(glyph => glyph.role is :letter)
    and not [word.first - 1, word.end].any(side => {
      line.glyphs.get(side)?.role == :space and marked[side]
    })
}

// `previous` is the host of the word before. A hyphen to a long word only lets one letter go, as in
// X-ray, since two styled ones are too few to be decoration there.
fn is_operand(number: Size, previous: Host, line: Line, marked: [Bool]) -> Bool {
  proved require marked.size == line.glyphs.size and number < line.words.size

  claim never panics
  claim terminates

  match operators.beside(line, number, previous, :overlay(marked)) {
    :nothing => false
    :hyphen => not line.words[number].is_single()
    :separator | :operator => true
  }
}

// Returns which glyphs are marked, and side by side with another that is.
pub fn in_pairs(marked: [Bool]) -> List<Bool> {
  List.filled_by(
    marked.size,
    at => marked[at] and (marked.get(at - 1) == true or marked.get(at + 1) == true),
  )
}

// A phrase starts and ends with a marked glyph, and has only spaces between its marked ones.
pub fn phrases_in(line: Line, marked: [Bool]) -> List<GlyphRange> {
  proved require marked.size == line.glyphs.size

  claim never panics
  claim terminates
  claim every phrase in result { phrase.first < phrase.end <= line.glyphs.size }

  var phrases = List<GlyphRange>(), is_open = false
  for at, glyph in line.glyphs {
    if not marked[at] {
      if glyph.role is not :space { is_open = false }
    } else if is_open and edit phrases.last() is some(phrase) {
      phrase.end = at + 1
    } else {
      phrases.push(GlyphRange { first: at, end: at + 1 })
      is_open = true
    }
  }

  phrases
}

// Returns which glyphs are in a phrase that has one of the `seeds`. A seed counts as marked.
pub fn in_phrases_of(seeds: [Bool], line: Line, marked: [Bool]) -> List<Bool> {
  proved require seeds.size == marked.size == line.glyphs.size

  claim never panics
  claim terminates
  claim result.size == line.glyphs.size

  var chosen = List.filled_by(marked.size, at => marked[at] or seeds[at])
  for phrase in phrases_in(line, chosen) {
    if seeds[phrase.first..phrase.end].has(true) { continue }
    for at in phrase.first..phrase.end { chosen[at] = false }
  }

  chosen
}
