// Finds the numbers that a flipped table could have written, and tells their digits from the
// letters of real scripts that they're made of.

import unicode { Script }
import ./characters { script_of }
import ./lines { Glyph, Line }
import ./tables { AlphabetId, Tables }

// The words from `first` up to but not including `end`, and the flipped tables that can read them.
pub data Number { first: Size, end: Size, readers: List<AlphabetId> }

// Leaves out the numbers that have nothing fancy, since they could be upright.
pub fn find_numbers(line: Line, tables: Tables) -> List<Number> {
  claim never panics
  claim terminates
  claim every number in result { is_number_of(number, line, tables) }

  var numbers = List<Number>()
  for at, word in line.words {
    glyphs = line.glyphs_of(word)
    if not glyphs.any(glyph => glyph.is_fancy()) { continue }

    readers = tables.flipped.filter(alphabet => is_digits(glyphs, alphabet, tables))
    if not readers.is_empty() { numbers.push(Number { first: at, end: at + 1, readers }) }
  }

  numbers
}

// Whether a table reads a word as digits. It may have a symbol for a unit, as the ⅁ϛ of 5G does.
pub fn is_digits(word: [Glyph], alphabet: AlphabetId, tables: Tables) -> Bool {
  word.all(glyph => {
    is_digit(glyph, alphabet, tables)
      or (glyph.origin() == :symbol and glyph.is_in(alphabet, tables))
  }) and word.any(glyph => is_digit(glyph, alphabet, tables))
}

// A table that has no form for a digit leaves it plain.
pub fn is_digit(glyph: Glyph, alphabet: AlphabetId, tables: Tables) -> Bool {
  not glyph.is_compound and (tables.reading(alphabet, glyph.base) else glyph.base).is_digit()
}

// Returns the scripts that the line has real writing in, as a letter that no table lists shows.
// A to Z don't count, since they're in most posts, and English has no letter that's a flipped
// digit.
pub fn scripts_in(line: Line, tables: Tables) -> Set<Script> {
  claim never panics
  claim terminates

  var scripts = Set<Script>()
  for glyph in line.glyphs {
    for c in glyph.text.chars {
      if characters.is_ascii(c) or not unicode.is_letter(c) { continue }
      script = script_of(c)
      if script is :common or scripts.has(script) { continue }
      if not tables.lists(c) { scripts.add(script) }
    }
  }

  scripts
}

// Whether it's a script's own digit, such as ๒, or a letter of one of the line's `scripts`.
pub fn is_real_writing(glyph: Glyph, scripts: Set<Script>) -> Bool {
  script = script_of(glyph.base)
  if unicode.is_letter(glyph.base) { return scripts.has(script) }
  characters.role_of(glyph.base) is :digit and script is not :common
}

pub spec fn is_number_of(number: Number, line: Line, tables: Tables) -> Bool {
  number.first < number.end <= line.words.size
    and every alphabet in number.readers { alphabet < tables.alphabets.size }
}
