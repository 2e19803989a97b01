// Says which spaces and dividers are dropped from a phrase that has a row. If the phrase is all
// spaced out, a mark that ties letters or digits together may still show that a word ends.

part of spacing

const shortest_row = 3

// Returns the positions of the spaces and dividers that only spread a phrase out.
pub fn gaps_to_drop(phrase: Phrase, line: Line, tables: Tables) -> Set<Int> {
  proved require phrases.is_phrase_of(phrase, line, tables)

  claim never panics
  claim terminates
  claim are_links(result, line.glyphs)
  claim every at in result {
    line.words[phrase.first].first < at < line.words[phrase.end - 1].end - 1
  }

  var dropped = Set<Int>()
  words = line.words[phrase.first..phrase.end]
  if not words.any(word => word.is_spaced) { return dropped }

  for word in words {
    for at in word.first..word.end {
      if not line.glyphs[at].role.is_in_words() { dropped.add(at) }
    }
  }

  // If the whole phrase is spaced out, as 𝐈  𝐚 𝐦  𝐡 𝐞 𝐫 𝐞 is, then so are its short words, and it
  // takes a wider gap to part two words. Dividers say nothing about that, since any space ends
  // their row.
  if not words.all(word => word.is_spaced or is_single_but_for_list_numbers(line.glyphs_of(word))) {
    return dropped
  }

  if not words.any(word => word.is_spaced and not line.is_divided(word)) { return dropped }

  alphabet = phrase.alphabet else return dropped
  for gap_number in phrase.first + 1..phrase.end {
    if [gap_number - 1, gap_number].any(at => line.is_divided(line.words[at])) { continue }

    first = line.words[gap_number - 1].end
    gap = line.gap(gap_number)
    is_inside_word = gap.size == 1
      and [first - 1, first + 1].all(at => phrase.alphabet_of(line.glyphs[at], tables) is not none)
    if gap.all(glyph => glyph.is_blank()) {
      visible = gap.find_where(glyph => glyph.base != '\u{200b}')
      must_part =
        ends_tied_word(gap_number, alphabet, line, tables) or circled.parts_digits(gap_number, line)
      kept: Size? = if must_part { visible else 0 } else if is_inside_word { none } else { visible }

      for at in 0..gap.size {
        if kept != at { dropped.add(first + at) }
      }
    }
  }

  dropped
}

fn is_single_but_for_list_numbers(word: [Glyph]) -> Bool {
  word.count(glyph => not glyph.is_list_number) == 1
}

// Whether a gap is beside a number such as 7.5, or between a word such as I'm and a row.
fn ends_tied_word(gap_number: Size, alphabet: AlphabetId, line: Line, tables: Tables) -> Bool {
  proved require 0 < gap_number < line.words.size and alphabet < tables.alphabets.size

  claim never panics
  claim terminates

  // The rules go by reading order.
  forward = if tables.is_flipped(alphabet) { Side.before } else { Side.after }
  back = forward.opposite()
  last = back.word_of(gap_number)
  next = forward.word_of(gap_number)
  if is_tied(last, back, :digit, alphabet, line, tables)
      or is_tied(next, forward, :digit, alphabet, line, tables) {
    return true
  }

  var first = last
  while is_tied(first, back, :letter, alphabet, line, tables)
      and line.words[first + back.step].is_single() {
    decreases if back is :before { first } else { line.words.size - first }

    first += back.step
  }

  // After a lone letter, they're the middle of a longer word, as in R O C K&R O L L.
  first != last
    and starts_row(next, forward, alphabet, line, tables)
    and not is_beside_lone_letter(first, back, alphabet, line, tables)
}

// Whether a word is one letter or digit, which one mark ties to another of that `role` on one
// `side`.
fn is_tied(
  at: Size,
  side: Side,
  role: Role,
  alphabet: AlphabetId,
  line: Line,
  tables: Tables,
) -> Bool {
  word = line.words[at]
  word.is_single()
    and line.words.get(at + side.step) is not none
    and line.gap(side.gap_of(at)) is [mark]
    and mark.role is not :space | :tab
    and [word.first, word.first + 2 * side.step].all(
      position => role_at(position, alphabet, line, tables) == role
    )
}

// Tables may disagree on whether a character is a letter or a digit, so the phrase's own decides.
fn role_at(at: Size, alphabet: AlphabetId, line: Line, tables: Tables) -> Role {
  glyph = line.glyphs[at]
  reading = tables.reading(alphabet, glyph.base) else return glyph.role
  characters.role_of(reading)
}

// Ordinary letters count here as fancy ones do, since the phrase is known to be spaced out.
fn starts_row(first: Size, side: Side, alphabet: AlphabetId, line: Line, tables: Tables) -> Bool {
  for count in 0..shortest_row {
    at = first + count * side.step
    word = line.words.get(at) else return false
    if count > 0 and not is_one_space(line.gap(side.opposite().gap_of(at))) { return false }
    if word.is_spaced { return not line.is_divided(word) }

    glyph = line.glyphs[word.first]
    if not is_lone(line, at) or not (glyph.is_in(alphabet, tables) or glyph.is_accented()) {
      return false
    }
  }

  true
}

// Whether a letter is one space from another, which stands free or is in a row.
fn is_beside_lone_letter(
  at: Size,
  side: Side,
  alphabet: AlphabetId,
  line: Line,
  tables: Tables,
) -> Bool {
  neighbor = line.words.get(at + side.step) else return false
  facing = if side is :after { neighbor.first } else { neighbor.end - 1 }
  is_one_space(line.gap(side.gap_of(at)))
    and (is_lone(line, at + side.step) or (neighbor.is_spaced and not line.is_divided(neighbor)))
    and role_at(facing, alphabet, line, tables) is :letter
}

pub spec fn are_links(positions: Set<Int>, glyphs: [Glyph]) -> Bool {
  every at in 0..glyphs.size {
    if positions.has(at) { lines.is_link(glyphs, at) }
  }
}
