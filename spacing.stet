// Finds words that are s p a c e d out or d•i•v•i•d•e•d, so that each is judged as one word. Its
// part closing_up.stet has the rule for closing them up.

part closing_up, proofs/spacing

import ./characters { Level, Role }
import ./circled
import ./lines { Glyph, Line, Word }
import ./phrases { Phrase }
import ./sides { Side }
import ./tables { AlphabetId, Tables }

// The kinds of row that a phrase keeps clear of.
pub type Rows = spaced | spaced_or_divided

// What a row may be made of. If it has no `divider`, it has single spaces.
data Letters { alphabet: AlphabetId, level: Level, divider: Str?, has_accents: Bool }

// Returns the line's words, with each row of lone letters that spells a word joined into one.
pub fn with_rows_joined(line: Line, tables: Tables) -> List<Word> {
  proved require every word in line.words { not word.is_spaced }
  proved require lines.are_read_by(line.glyphs, tables)

  claim never panics
  claim terminates
  claim lines.are_words_of(line.glyphs, result)

  var words = List<Word>(), taken: Size = 0, searched: Size = 0
  for at in 0..line.words.size {
    invariant stand_for(line, words, taken)

    if at < searched or not is_fancy_single(line, at) { continue }
    (first, end) = row_at(at, taken, edit searched, line, tables) else continue

    row = Word {
      ..line.words[at],
      first: line.words[first].first,
      end: line.words[end - 1].end,
      is_spaced: true,
    }

    proof add_words(line, words, taken, first)
    words.extend(line.words[taken..first])
    proof row_is_word(line, first, end, row)
    words.push(row)
    taken = end
    searched = end
  }

  words.extend(line.words[taken..])
  words
}

// Returns the range of a row that goes through a letter and spells a word. If the letter is between
// two different dividers, the earlier row has it. `searched` moves past the rows that were tried.
fn row_at(at: Size, taken: Size, edit searched: Size, line: Line, tables: Tables) -> (Size, Size)? {
  proved require taken <= searched <= line.words.size and taken <= at
  proved require at < line.words.size and is_row(line, at, at + 1, line.words[at].level)

  claim never panics
  claim terminates
  claim taken <= searched <= line.words.size
  claim if result is some((first, end)) {
    taken <= first and is_row(line, first, end, line.words[at].level)
  }

  if is_lone(line, at) {
    return longest_row(at, none, taken, edit searched, line, tables)
  }

  for gap_number in at..at + 2 {
    divider = divider_in(gap_number, line, tables) else continue
    if not is_lone_among_dividers(at, line, tables) { break }
    if longest_row(at, divider, taken, edit searched, line, tables) is some(row) { return row }
  }

  none
}

// Tries each alphabet that has the letter.
fn longest_row(
  at: Size,
  divider: Str?,
  taken: Size,
  edit searched: Size,
  line: Line,
  tables: Tables,
) -> (Size, Size)? {
  proved require taken <= searched <= line.words.size and taken <= at
  proved require at < line.words.size and is_row(line, at, at + 1, line.words[at].level)

  claim never panics
  claim terminates
  claim taken <= searched <= line.words.size
  claim if result is some((first, end)) {
    taken <= first and is_row(line, first, end, line.words[at].level)
  }

  glyph = line.glyphs[line.words[at].first]
  fancy = try glyph.fancy

  var longest: (Size, Size)? = none
  for alphabet in fancy.alphabet..tables.alphabets.size {
    if not glyph.is_in(alphabet, tables) { continue }

    kind = Letters { alphabet, level: line.words[at].level, divider, has_accents: false }
    plain = grown((at, at + 1), taken, kind, line, tables)
    searched = max(searched, plain.1)
    (first, end) = with_accents(plain, taken, kind, line, tables) else plain
    if longest is some((low, high)) and high - low >= end - first { continue }
    if spells_a_word(glyphs_in(first, end, line)) { longest = (first, end) }
  }

  longest
}

fn glyphs_in(first: Size, end: Size, line: Line) -> [Glyph] {
  line.glyphs[line.words[first].first..line.words[end - 1].end]
}

// Grows a range of words over the lone letters on each side of it.
fn grown(
  row: (Size, Size),
  taken: Size,
  kind: Letters,
  line: Line,
  tables: Tables,
) -> (Size, Size) {
  proved require taken <= row.0 and is_row(line, row.0, row.1, kind.level)
  proved require kind.alphabet < tables.alphabets.size

  claim never panics
  claim terminates
  claim taken <= result.0 <= row.0
    and row.1 <= result.1
    and is_row(line, result.0, result.1, kind.level)

  var first = row.0, end = row.1
  while first > taken and goes_on(first, first - 1, kind, line, tables) { first -= 1 }

  while end < line.words.size and goes_on(end, end, kind, line, tables) { end += 1 }

  (first, end)
}

// Grows a row over accented letters, if it then has three fancy ones that read as Latin. An
// accented letter may be a word, as è is, so each end only takes one, and none if a longer word
// comes next.
fn with_accents(
  row: (Size, Size),
  taken: Size,
  kind: Letters,
  line: Line,
  tables: Tables,
) -> (Size, Size)? {
  proved require taken <= row.0 and is_row(line, row.0, row.1, kind.level)
  proved require kind.alphabet < tables.alphabets.size

  claim never panics
  claim terminates
  claim if result is some((first, end)) { taken <= first and is_row(line, first, end, kind.level) }

  // Without this, each digit of 𝟏 é 𝟏 é … would look at all the others.
  if not glyphs_in(row.0, row.1, line).any(is_fancy_latin) { return none }

  (low, high) = grown(row, taken, Letters { ..kind, has_accents: true }, line, tables)
  if (low, high) == row or glyphs_in(low, high, line).count(is_fancy_latin) < 3 { return none }

  var first = low, end = high
  while first < row.0 and not is_listed(first, kind, line, tables) { first += 1 }

  while end > row.1 and not is_listed(end - 1, kind, line, tables) { end -= 1 }

  if first > low and not is_longer_word(first - 1, first - 2, kind, line, tables) { first -= 1 }
  if end < high and not is_longer_word(end + 1, end + 1, kind, line, tables) { end += 1 }
  (first, end)
}

fn is_fancy_latin(glyph: Glyph) -> Bool {
  is_fancy_letter(glyph) and characters.script_of(glyph.reading()) is :latin
}

// Whether a gap is like a row's own, and the word numbered `next` beyond it is more than a lone
// letter.
fn is_longer_word(gap_number: Size, next: Int, kind: Letters, line: Line, tables: Tables) -> Bool {
  0 <= next < line.words.size
    and is_link_of(kind, gap_number, line, tables)
    and not is_lone_for(kind, next, line, tables)
}

// Whether a lone letter could join a row on the far `side` of a gap. If cleaning left one there, it
// might lengthen the row enough for a second cleaning to close it up. `gap` is what cleaning leaves
// of the gap.
pub fn has_row_past(
  gap_number: Size,
  side: Side,
  gap: [Glyph],
  wanted: Rows,
  line: Line,
  tables: Tables,
) -> Bool {
  proved require gap_number <= line.words.size
    and every glyph in gap { lines.is_well_formed(glyph) }

  claim never panics
  claim terminates

  neighbor = side.word_of(gap_number)
  (is_one_space(gap) and is_row_or_letter(neighbor, side, line, tables))
    or (wanted is :spaced_or_divided
      and is_one_divider(gap, tables)
      and is_divided_or_single(neighbor, line))
}

fn is_divided_or_single(at: Int, line: Line) -> Bool {
  line.words.get(at) is some(word) and (word.is_single() or line.is_divided(word))
}

// Whether a divider may be all that parts the words from `first` up to `end` from a lone letter or
// a row, once they're cleaned.
pub fn may_border_divided_row(first: Size, end: Size, line: Line, tables: Tables) -> Bool {
  proved require first < end <= line.words.size

  claim never panics
  claim terminates

  [(first, first - 1), (end, end)].any(((gap_number, neighbor)) => {
    is_divided_or_single(neighbor, line)
      and not line.is_apart(gap_number)
      and line.gap(gap_number).any(glyph => glyph.is_divider(tables))
  })
}

// A row may reach over accented letters, so we look on past those.
fn is_row_or_letter(neighbor: Int, side: Side, line: Line, tables: Tables) -> Bool {
  claim never panics
  claim terminates

  word = line.words.get(neighbor) else return false
  if is_lone(line, neighbor) and tables.lists(line.glyphs[word.first].base) { return true }

  var at = neighbor
  while 0 <= at < line.words.size
      and is_lone(line, at)
      and line.glyphs[line.words[at].first].is_accented()
      and is_one_space(line.gap(side.gap_of(at))) {
    decreases if side is :after { line.words.size - at } else { at + 1 }

    at += side.step
  }

  line.words.get(at) is some(row) and row.is_spaced and not line.is_divided(row)
}

fn is_fancy_single(line: Line, at: Size) -> Bool {
  word = line.words[at]
  word.is_single() and line.glyphs[word.first].is_fancy()
}

// Whether a word is one glyph that stands free, as the s of it's doesn't.
fn is_lone(line: Line, at: Size) -> Bool {
  word = line.words[at]
  word.is_single() and is_parted(line, at) and is_parted(line, at + 1)
}

fn is_parted(line: Line, gap_number: Size) -> Bool {
  line.is_apart(gap_number)
    or (line.words[gap_number - 1].level is :unspaced)
      != (line.words[gap_number].level is :unspaced)
}

fn is_lone_for(kind: Letters, at: Size, line: Line, tables: Tables) -> Bool {
  if kind.divider is none { is_lone(line, at) } else { is_lone_among_dividers(at, line, tables) }
}

// For a row with dividers, any divider parts words as a space does.
fn is_lone_among_dividers(at: Size, line: Line, tables: Tables) -> Bool {
  word = line.words[at]
  word.is_single() and [(at, word.first - 1), (at + 1, word.end)].all(((gap_number, touching)) => {
    is_parted(line, gap_number)
      or line.glyphs[touching].is_divider(tables)
      or line.gap(gap_number).any(glyph => glyph.is_divider(tables) and not may_turn(glyph, tables))
  })
}

// Whether a flipped phrase might carry a glyph into the gap at its end, or out of it. What a second
// cleaning finds mustn't depend on that.
fn may_turn(glyph: Glyph, tables: Tables) -> Bool {
  characters.is_sign(glyph.base) or glyph.level.is_small() or tables.flipped.any(alphabet => {
    glyph.is_in(alphabet, tables) or tables.alphabets[alphabet].covers.has(glyph.base)
  })
}

// Whether a row goes on over a gap, to the word numbered `next`.
fn goes_on(gap_number: Size, next: Size, kind: Letters, line: Line, tables: Tables) -> Bool {
  proved require 0 < gap_number < line.words.size and next < line.words.size
  proved require kind.alphabet < tables.alphabets.size
  proved require (next == gap_number or next == gap_number - 1)
    and is_letter(line, 2 * gap_number - 1 - next, kind.level)

  claim never panics
  claim if result {
    is_link(line, gap_number) and is_letter(line, next, kind.level)
  }

  is_link_of(kind, gap_number, line, tables)
    and is_lone_for(kind, next, line, tables)
    and (is_listed(next, kind, line, tables)
      or (kind.has_accents and line.glyphs[line.words[next].first].is_accented()))
    and not (tables.is_flipped(kind.alphabet) and line.is_name(next))
    and not circled.parts_digits(gap_number, line)
}

fn is_listed(at: Size, kind: Letters, line: Line, tables: Tables) -> Bool {
  glyph = line.glyphs[line.words[at].first]
  glyph.level == kind.level and glyph.is_in(kind.alphabet, tables)
}

// Whether a gap is what a row has between its letters.
fn is_link_of(kind: Letters, gap_number: Size, line: Line, tables: Tables) -> Bool {
  divider = kind.divider else return is_one_space(line.gap(gap_number))
  divider_in(gap_number, line, tables) == divider
}

// Returns all that's between two words, if that's a divider which a row may have. It has to come
// again a letter away. A separator can't be next to a styled letter, or 𝑎-𝑏-𝑐 would be a word.
fn divider_in(gap_number: Size, line: Line, tables: Tables) -> Str? {
  if gap_number == 0 or gap_number == line.words.size { return none }

  gap = line.gap(gap_number)
  [only] = gap else return none
  if only.role is :space { return none }

  at = line.words[gap_number - 1].end
  if line.glyphs.get(at - 2)?.base != only.base and line.glyphs.get(at + 2)?.base != only.base {
    return none
  }

  is_in_formula = only.role is :separator
    and (line.glyphs[at - 1].origin() == :styled or line.glyphs[at + 1].origin() == :styled)
  if is_in_formula or not is_one_divider(gap, tables) { none } else { only.text }
}

// An operator such as + is nearly always mathematics, whatever letters it's between.
fn is_one_divider(gap: [Glyph], tables: Tables) -> Bool {
  gap is [only] and not only.is_operator_itself() and only.is_divider(tables)
}

fn is_one_space(gap: [Glyph]) -> Bool { gap is [only] and only.is_blank() }

// Two letters in a row are too common, as in 𝑥 𝑦, and a row of digits is a list of numbers. An
// alphabet's ordinary letters count for less, as the three of o l l ǝ ɥ do.
fn spells_a_word(row: [Glyph]) -> Bool {
  letters = row.count(glyph => glyph.role is :letter)
  fancy = row.count(is_fancy_letter)
  fancy >= 3 or (fancy == 2 and letters >= 4)
}

fn is_fancy_letter(glyph: Glyph) -> Bool {
  glyph.role is :letter and glyph.is_fancy() and glyph.origin() != :symbol
}
