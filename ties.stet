// Tells where a mark that ties letters or digits together shows that a word ends, in a phrase
// that's all spaced out.

import ./characters { Role }
import ./lines { Line }
import ./sides { Side }
import ./spacing
import ./tables { AlphabetId, Tables }

const shortest_row = 3

// Whether a gap is beside a number such as 7.5, or between a word such as I'm and a row.
pub fn ends_tied_word(gap_number: Size, alphabet: AlphabetId, line: Line, tables: Tables) -> Bool {
  proved require 0 < gap_number < line.words.size and alphabet < tables.alphabets.size

  claim never panics
  claim terminates

  // The rules go by reading order.
  forward = if tables.is_flipped(alphabet) { Side.before } else { Side.after }
  back = forward.opposite()
  last = back.word_of(gap_number)
  next = forward.word_of(gap_number)
  if is_tied(last, back, :digit, alphabet, line, tables)
      or is_tied(next, forward, :digit, alphabet, line, tables) {
    return true
  }

  var first = last
  while is_tied(first, back, :letter, alphabet, line, tables)
      and line.words[first + back.step].is_single() {
    decreases if back is :before { first } else { line.words.size - first }

    first += back.step
  }

  // After a lone letter, they're the middle of a longer word, as in R O C K&R O L L.
  first != last
    and starts_row(next, forward, alphabet, line, tables)
    and not is_beside_lone_letter(first, back, alphabet, line, tables)
}

// Whether a word is one letter or digit, which one mark ties to another of that `role` on one
// `side`.
fn is_tied(
  at: Size,
  side: Side,
  role: Role,
  alphabet: AlphabetId,
  line: Line,
  tables: Tables,
) -> Bool {
  word = line.words[at]
  word.is_single()
    and line.words.get(at + side.step) is not none
    and line.gap(side.gap_of(at)) is [mark]
    and mark.role is not :space | :tab
    and [word.first, word.first + 2 * side.step].all(
      position => role_at(position, alphabet, line, tables) == role
    )
}

// Tables may disagree on whether a character is a letter or a digit, so the phrase's own decides.
fn role_at(at: Size, alphabet: AlphabetId, line: Line, tables: Tables) -> Role {
  glyph = line.glyphs[at]
  reading = tables.reading(alphabet, glyph.base) else return glyph.role
  characters.role_of(reading)
}

// Ordinary letters count here as fancy ones do, since the phrase is known to be spaced out.
fn starts_row(first: Size, side: Side, alphabet: AlphabetId, line: Line, tables: Tables) -> Bool {
  for count in 0..shortest_row {
    at = first + count * side.step
    word = line.words.get(at) else return false
    if count > 0 and not spacing.is_one_space(line.gap(side.opposite().gap_of(at))) { return false }
    if word.is_spaced { return not line.is_divided(word) }

    glyph = line.glyphs[word.first]
    if not spacing.is_lone(line, at) or not (glyph.is_in(alphabet, tables) or glyph.is_accented()) {
      return false
    }
  }

  true
}

// Whether a letter is one space from another, which stands free or is in a row.
fn is_beside_lone_letter(
  at: Size,
  side: Side,
  alphabet: AlphabetId,
  line: Line,
  tables: Tables,
) -> Bool {
  neighbor = line.words.get(at + side.step) else return false
  facing = if side is :after { neighbor.first } else { neighbor.end - 1 }
  spacing.is_one_space(line.gap(side.gap_of(at)))
    and (spacing.is_lone(line, at + side.step)
      or (neighbor.is_spaced and not line.is_divided(neighbor)))
    and role_at(facing, alphabet, line, tables) is :letter
}
