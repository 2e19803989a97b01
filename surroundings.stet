// Looks at what's around each word of a line.

part proofs/surroundings

import unicode
import ./characters
import ./circled
import ./keycaps
import ./lettering { Lettering }
import ./lines { Glyph, Line, Word }
import ./operators { Beside, Host }
import ./promises
import ./tables { Tables }

// How much of a word has to stay for a circled digit or a keycap. If it's only the `list_numbers`,
// the rest is judged as usual, but is never reconsidered as flipped text.
pub type Hold = free | list_numbers | whole

pub data Surroundings {
  beside: Beside,
  host: Host,
  hold: Hold,

  // It's raised or lowered, and no space parts it from a word on another level: 10², H₂O, ²³⁵U.
  // Or it carries on from text in a script with no spaces, as a table's 山 does in 富士山.
  is_attached: Bool,

  // It starts with a raised or lowered digit, and the word before it ends in a number, as in 10 ².
  follows_number: Bool,

  // Its line has a slash or a square bracket on each side of it, as a phonetic spelling has.
  is_bracketed: Bool,

  // It's a small d and one more styled letter, somewhere after an integral sign.
  is_differential: Bool,

  // It has a space or a divider between each letter and the next.
  is_spaced: Bool,
  is_divided: Bool,
}

pub fn surroundings_in(line: Line, letterings: [Lettering], tables: Tables) -> List<Surroundings> {
  proved require letterings.size == line.words.size

  claim never panics
  claim terminates
  claim result.size == line.words.size
  claim every at in 1..line.words.size {
    if is_power(line, at) { result[at].follows_number }
  }

  claim every at, word in line.words { tells_of(result[at], line, word) }

  brackets = gaps_with_brackets(line)
  first_integral = find_integral(line, letterings) else line.glyphs.size

  var all = List<Surroundings>()
  for at, word in line.words {
    invariant all.size == at
    invariant every i in 0..at { tells_of(all[i], line, line.words[i]) }

    previous = all.last()
    proof exponent_follows_word(line, at)
    previous_host = previous?.host else :nothing
    host = operators.host_of(line, at, previous_host)
    all.push(Surroundings {
      beside: operators.beside(line, at, previous_host, :alphabets(letterings)),
      host,
      hold: hold_on(word, line, tables),
      is_attached: host is :big_operator
        or is_attached(line, at, previous)
        or continues_unspaced_text(line, at),
      follows_number: follows_number(line, at, previous),
      is_bracketed: brackets is some((first, last)) and first <= at < last,
      is_differential: first_integral < word.first and is_differential(line.glyphs_of(word)),
      is_spaced: word.is_spaced,
      is_divided: line.is_divided(word),
    })
  }

  all
}

inline fn hold_on(word: Word, line: Line, tables: Tables) -> Hold {
  if keycaps.holds_word(word, line) { return :whole }
  if not circled.meets_other_digit(word, line) { return :free }
  if circled.holds_word(word, line, tables) { :whole } else { :list_numbers }
}

// Returns the numbers of the first and last gaps that have a phonetic bracket. A slash that's in a
// row doesn't count, since cleaning may drop it.
fn gaps_with_brackets(line: Line) -> (Size, Size)? {
  claim never panics
  claim terminates

  if not line.glyphs.any(is_bracket) { return none }

  var found: (Size, Size)? = none
  for at in 0..line.words.size + 1 {
    if line.gap(at).any(is_bracket) { found = (found?.0 else at, at) }
  }

  found
}

fn is_bracket(glyph: Glyph) -> Bool { characters.is_phonetic_bracket(glyph.base) }

// Returns the position of a line's first integral sign. One that a table has is still a sign, as an
// operator is, if it's in a word with no borrowed letter.
fn find_integral(line: Line, letterings: [Lettering]) -> Size? {
  proved require letterings.size == line.words.size

  claim never panics
  claim terminates

  for at, glyph in line.glyphs {
    if not characters.is_integral(glyph.base) { continue }
    if not glyph.is_fancy() { return at }

    number = line.words.partition_point(word => word.end <= at)
    if glyph.role.is_in_words() and letterings.get(number) is not some(:borrowed(_)) { return at }
  }

  none
}

// A table needn't have both letters, as it may lack the 𝜃 of 𝑑𝜃.
fn is_differential(word: [Glyph]) -> Bool {
  word is [first, _]
    and unicode.nfkc("{first.reading()}") == "d"
    and word.all(glyph => glyph.role is :letter and characters.origin_of(glyph.base) is :styled)
}

fn is_attached(line: Line, at: Size, previous: Surroundings?) -> Bool {
  level = line.words[at].level
  if not level.is_small() { return false }
  if not line.is_apart(at + 1) and line.words[at + 1].level != level { return true }

  // An exponent may have several parts, as in 2ⁿ⁺¹.
  not line.is_apart(at) and (line.words[at - 1].level != level or previous?.is_attached == true)
}

fn continues_unspaced_text(line: Line, at: Size) -> Bool {
  word = line.words[at]
  [(word.first, word.first - 1), (word.end - 1, word.end)].any(((inside, outside)) => {
    line.glyphs.get(outside)?.level == :unspaced
      and line.glyphs[inside].origin() == :borrowed
      and characters.level_of(line.glyphs[inside].base) is :unspaced
  })
}

fn follows_number(line: Line, at: Size, previous: Surroundings?) -> Bool {
  word = line.words[at]
  if not word.level.is_small() or line.glyphs[word.first].role is not :digit { return false }

  around_before = previous else return false
  before = line.words[at - 1]
  line.glyphs[before.end - 1].role is :digit
    and (before.level != word.level or around_before.is_attached or around_before.follows_number)
}

// If a word's letters are on a number that starts in an earlier word, as in 1,000.5𝑥, this returns
// that word's number.
pub fn start_of_coefficient(line: Line, at: Size) -> Size? {
  proved require at < line.words.size

  claim never panics
  claim terminates
  claim if result is some(first) { first < at }

  word = line.glyphs_of(line.words[at])
  if word[0].role is not :digit or word.all(glyph => glyph.role is :digit) { return none }

  var first = at
  while first > 0
      and line.gap(first) is [mark]
      and mark.reading() is '.' | ','
      and line.glyphs_of(line.words[first - 1]).all(is_upright_digit) {
    first -= 1
  }

  if first < at { first } else { none }
}

fn is_upright_digit(glyph: Glyph) -> Bool {
  fancy = glyph.fancy else return glyph.base.is_digit()
  fancy.origin is :styled and unicode.is_digit(glyph.base) and not fancy.is_in_flipped_table
}

// Whether a word is raised and starts with a digit, and the word before it ends in a digit that
// isn't raised. It makes no difference what's between them.
pub spec fn is_power(line: Line, at: Int) -> Bool {
  1 <= at < line.words.size
    and line.words[at].level is :raised
    and line.words[at - 1].level is not :raised
    and line.glyphs.get(line.words[at].first)?.role == :digit
    and line.glyphs.get(line.words[at - 1].end - 1)?.role == :digit
}

// Nothing that should protect a word has been overlooked.
pub spec fn tells_of(around: Surroundings, line: Line, word: Word) -> Bool {
  around.is_spaced == word.is_spaced
    and (if promises.is_exponent(line.glyphs, word.first) {
      around.is_attached or around.follows_number
    })
    and if promises.is_beside_operator(line.glyphs, word.first, word.end) {
      around.beside is :separator | :operator
    }
}
