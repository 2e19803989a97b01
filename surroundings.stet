// Looks at what's around a word, without regard to how the word is lettered.

import ./lines { Glyph, Line }

// The most mathematical thing in the gaps next to a word, from least to most. A `hyphen` ties the
// word to a long one, as in 𝐗-𝐫𝐚𝐲.
pub type Beside = nothing | hyphen | separator | operator

pub data Surroundings { beside: Beside }

// A hyphen between shorter words may be a minus sign.
const hyphenated_word = 3

pub fn surroundings_in(line: Line) -> List<Surroundings> {
  List.filled_by(line.words.size, at => {
    before = beside(line, at, neighbor: at - 1)
    after = beside(line, at + 1, neighbor: at + 1)
    Surroundings { beside: if Int(before) > Int(after) { before } else { after } }
  })
}

// `neighbor` is the number that a word on the far side of the gap has, or would have.
fn beside(line: Line, gap_number: Size, neighbor: Int) -> Beside {
  gap = if gap_number == 0 { without_bullet(line.gap(0)) } else { line.gap(gap_number) }
  if gap.any(glyph => glyph.role is :operator) { return :operator }
  if not gap.any(glyph => glyph.role is :separator) { return :nothing }

  word = line.words.get(neighbor) else return :separator
  is_long = line.glyphs_of(word).count(glyph => glyph.role is :letter) >= hyphenated_word
  if is_long and gap is [only] and only.reading == '-' { :hyphen } else { :separator }
}

// A - or a * that begins a line, and has a space after it, marks an item in a list.
fn without_bullet(gap: [Glyph]) -> [Glyph] {
  at = gap.find_where(glyph => glyph.role is not :space | :tab) else return gap
  is_bullet = gap[at].base is '-' | '*' and gap.get(at + 1)?.role == :space
  if is_bullet { gap[at + 1..] } else { gap }
}
