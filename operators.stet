// Says what it is for a word to be beside an operator. Alphabets and overlays both go by this.

part proofs/operators

import ./characters
import ./lettering { Lettering }
import ./lines { Glyph, Line }
import ./promises
import ./sides { Side }

// The most mathematical thing in the gaps next to a word, from least to most. A `hyphen` joins the
// word to a long one, as in 𝐗-𝐫𝐚𝐲.
pub type Beside = nothing | hyphen | separator | operator

// What a raised or lowered word comes straight after, as in 𝑥² or ∫₀¹. The later parts of an
// exponent have the same host as the first.
pub type Host = nothing | word | big_operator

// What a word is being judged for. The alphabets give each word's lettering, and an overlay says
// whether each glyph has its mark. The two methods below are all that differs between them here.
pub type Purpose = alphabets([Lettering]) | overlay([Bool])

// Whether a glyph can protect a word. One that has the overlay's mark is decorated too, so it
// can't.
fn Purpose.heeds(self, position: Size) -> Bool {
  match self {
    :alphabets(_) => true
    :overlay(marked) => not marked[position]
  }
}

// Whether a word's operators are only letters, as the ∀ of ʇɹ∀ is. An overlay judges no letterings,
// so any borrowed letter will do, even in a word that the alphabets would keep.
fn Purpose.takes_for_letters(self, at: Size, line: Line) -> Bool {
  match self {
    :alphabets(letterings) => letterings[at] is :borrowed(_)
    :overlay(_) => line.glyphs_of(line.words[at]).any(glyph => glyph.origin() == :borrowed)
  }
}

// A hyphen between shorter words may be a minus sign.
const hyphenated_word = 3

// `previous` is the host of the word before. This is asked of every word, so it and its helpers are
// inline, which leaves each caller with just the code for its own purpose.
pub inline fn beside(line: Line, at: Size, previous: Host, purpose: Purpose) -> Beside {
  proved require at < line.words.size and purpose.is_for(line)

  claim never panics
  claim terminates
  claim if purpose is :alphabets(_)
      and promises.is_beside_operator(line.glyphs, line.words[at].first, line.words[at].end) {
    result is :separator | :operator
  }

  before = beside_gap(line, at, :before, purpose)
  if before is :operator { return :operator }

  after = beside_gap(line, at, :after, purpose)
  if after is :operator
      or faces_operator(line, at, purpose)
      or continues_formula(line, at, previous, purpose)
      or has_exponent(line, at, purpose) {
    return :operator
  }

  if Int(before) > Int(after) { before } else { after }
}

// `previous` is the host of the word before.
pub fn host_of(line: Line, at: Size, previous: Host) -> Host {
  if not line.words[at].level.is_small() { return :nothing }

  // A limit may start with a sign, as in ∫₋₁¹.
  if line.gap(at).last_where(glyph => not glyph.level.is_small()) is some(glyph) {
    if glyph.role is :operator and characters.is_big_operator(glyph.base) { return :big_operator }
  }

  if line.is_apart(at) { return :nothing }
  if line.words[at - 1].level.is_small() { previous } else { :word }
}

// A table may use an operator as a letter, as it uses ∀ for a flipped A. That makes it part of a
// word, but it's still an operator to its neighbors, unless the word has borrowed letters too.
inline fn faces_operator(line: Line, at: Size, purpose: Purpose) -> Bool {
  (at > 0 and is_operator_in(line, at - 1, line.words[at - 1].end - 1, purpose))
    or (at + 1 < line.words.size
      and is_operator_in(line, at + 1, line.words[at + 1].first, purpose))
}

inline fn is_operator_in(line: Line, at: Size, position: Size, purpose: Purpose) -> Bool {
  line.glyphs[position].is_operator_itself()
    and purpose.heeds(position)
    and not purpose.takes_for_letters(at, line)
}

// Whether a word carries on from an exponent, as the 𝑅𝑡 of 𝐼²𝑅𝑡 does, or from an operator's limits.
fn continues_formula(line: Line, at: Size, previous: Host, purpose: Purpose) -> Bool {
  continues = match previous {
    :nothing => false
    :word => line.is_closed(at)
    :big_operator => true
  }

  continues and at > 0 and purpose.heeds(line.words[at - 1].end - 1)
}

// An exponent or an index is as mathematical as an operator. A divider parts it from a row that has
// dividers, as a space would.
inline fn has_exponent(line: Line, at: Size, purpose: Purpose) -> Bool {
  word = line.words[at]
  next = line.words.get(at + 1) else return false
  next.level.is_small()
    and not word.level.is_small()
    and not line.is_apart(at + 1)
    and not line.is_divided(word)
    and purpose.heeds(next.first)
}

inline fn beside_gap(line: Line, at: Size, side: Side, purpose: Purpose) -> Beside {
  proved require at < line.words.size and purpose.is_for(line)

  claim never panics
  claim terminates
  claim if purpose is :alphabets(_) and has_operator(line, side.gap_of(at)) {
    result is :separator | :operator
  }

  gap_number = side.gap_of(at)
  gap = if gap_number == 0 { without_bullet(line.gap(0)) } else { line.gap(gap_number) }
  end = line.words.get(gap_number)?.first else line.glyphs.size
  var has_bracket = false, has_separator = false
  for position in end - gap.size..end {
    if not purpose.heeds(position) { continue }

    glyph = line.glyphs[position]
    if glyph.role is :operator { return :operator }
    if glyph.role is :separator { has_separator = true }
    if glyph.base is '(' | ')' { has_bracket = true }
  }

  // A bracket with no space on either side applies a function, as in 𝑓(𝑥)𝑑𝑥.
  if has_bracket and not line.is_apart(gap_number) { return :operator }
  if not has_separator { return :nothing }
  if is_hyphen_to_long_word(gap, at + side.step, line) { :hyphen } else { :separator }
}

// Whether a gap is just a hyphen, and the word numbered `neighbor` is too long for it to be a
// minus. A row with dividers never is, as in 𝑎•𝑏•𝑐-𝑑•𝑒•𝑓.
fn is_hyphen_to_long_word(gap: [Glyph], neighbor: Int, line: Line) -> Bool {
  word = line.words.get(neighbor) else return false
  gap is [only]
    and characters.is_hyphen(only.reading())
    and not line.is_divided(word)
    and line.glyphs_of(word).count(glyph => glyph.role is :letter) >= hyphenated_word
}

// A - or a * that begins a line, and has a space after it, marks an item in a list.
fn without_bullet(gap: [Glyph]) -> [Glyph] {
  claim never panics
  claim result.size <= gap.size and result == gap[gap.size - result.size..]
  claim every at in 0..gap.size - result.size {
    gap[at].role is :space | :tab or promises.is_bullet(gap, at)
  }

  at = gap.find_where(glyph => glyph.role is not :space | :tab) else return gap
  is_marker =
    (characters.is_hyphen(gap[at].base) or gap[at].base == '*') and gap.get(at + 1)?.role == :space
  if is_marker { gap[at + 1..] } else { gap }
}

pub spec fn Purpose.is_for(self, line: Line) -> Bool {
  match self {
    :alphabets(letterings) => letterings.size == line.words.size
    :overlay(marked) => marked.size == line.glyphs.size
  }
}
