// Finds where one overlay is decoration. Each list of Bools here has one for each of a line's
// glyphs.

import ./lines { Line }

// The glyphs from `first` up to but not including `end`.
pub data Phrase { first: Size, end: Size }

// Returns which glyphs are marked, and side by side with another that is.
pub fn in_pairs(marked: [Bool]) -> List<Bool> {
  List.filled_by(
    marked.size,
    at => marked[at] and (marked.get(at - 1) == true or marked.get(at + 1) == true),
  )
}

// A phrase starts and ends with a marked glyph, and has only spaces between its marked ones.
pub fn phrases_in(line: Line, marked: [Bool]) -> List<Phrase> {
  var phrases = List<Phrase>(), is_open = false
  for at, glyph in line.glyphs {
    if not marked[at] {
      if glyph.role is not :space { is_open = false }
    } else if is_open and edit phrases.last() is some(phrase) {
      phrase.end = at + 1
    } else {
      phrases.push(Phrase { first: at, end: at + 1 })
      is_open = true
    }
  }

  phrases
}

// Returns which glyphs are in a phrase that has one of the `seeds`. A seed counts as marked.
pub fn in_phrases_of(seeds: [Bool], line: Line, marked: [Bool]) -> List<Bool> {
  var chosen = List.filled_by(marked.size, at => marked[at] or seeds[at])
  for phrase in phrases_in(line, chosen) {
    if seeds[phrase.first..phrase.end].has(true) { continue }
    for at in phrase.first..phrase.end { chosen[at] = false }
  }

  chosen
}
