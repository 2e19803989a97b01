// Grows each decorated word into the phrase that will be cleaned with it.

import ./characters
import ./edges
import ./exponents
import ./lettering
import ./lines { Glyph, Line }
import ./numbers
import ./promises
import ./sides { Side }
import ./spacing { Rows }
import ./tables { AlphabetId, Tables }
import ./verdicts { Judged }

// The words from `first` up to but not including `end`. A word that mixes alphabets is a phrase by
// itself, with no alphabet.
pub data Phrase { first: Size, end: Size, alphabet: AlphabetId? }

// The alphabet that a phrase is read in, and whether the phrase is more than numbers.
data Reader { alphabet: AlphabetId, has_words: Bool, avoided: Rows }

// Each of these could be upside down, but is far likelier to be English.
const upright_words: List<Text> = [
  "do", "no", "on", "so", "up", "us", "old", "sun", "son", "box", "bus", "pop",
  "soon", "noon", "sold", "bold", "loud", "plus", "upon", "sound", "pound",
]

// No phrase leaves a lone letter where it might lengthen one of the `avoided` rows.
pub fn find_phrases(line: Line, judged: [Judged], avoided: Rows, tables: Tables) -> List<Phrase> {
  proved require judged.size == line.words.size
  proved require every each in judged { verdicts.has_ids(each, line, tables) }

  claim never panics
  claim terminates
  claim every phrase in result { phrase.first < phrase.end and tables.has_id(phrase.alphabet) }
  claim every at in 1..result.size { result[at - 1].end <= result[at].first }

  // No phrase takes in a word that's to be kept, and no decoration is left out.
  claim every phrase in result { spares_kept_words(phrase, judged) }
  claim every phrase in result { spares_plain_words(phrase, line, judged, tables) }
  claim every phrase in result { flips_numerals(phrase, judged, tables) }
  claim every phrase in result { has_decoration(phrase, judged) }
  claim every at, word in judged {
    if word.verdict is :decoration {
      any phrase in result { phrase.first <= at < phrase.end }
    }
  }

  var phrases = List<Phrase>(), taken: Size = 0, searched: Size = 0
  for at, word in judged {
    invariant taken == if phrases.is_empty() { 0 } else { phrases[phrases.size - 1].end }
    invariant every earlier in 0..judged.size {
      if (earlier < at or earlier < taken) and judged[earlier].verdict is :decoration {
        any phrase in phrases { phrase.first <= earlier < phrase.end }
      }
    }

    if at < taken or word.verdict is not :decoration { continue }

    phrase = if phrase_beside(at, taken, edit searched, avoided, line, judged, tables)
        is some(beside) {
      beside
    } else if word.alphabet is some(alphabet) {
      reader = Reader { alphabet, has_words: word.number is none, avoided }
      phrase_around(at, taken, reader, line, judged, tables)
    } else {
      Phrase { first: at, end: at + 1, alphabet: none }
    }

    phrases.push(phrase)
    taken = phrase.end
  }

  phrases
}

// A number such as ϛㄣ is decoration by itself, but numbers alone don't make a flipped phrase for
// each other. If the word is in a number that has flipped words beside it, this returns the phrase
// that they make. The numbers before `searched` are known to have none.
fn phrase_beside(
  at: Size,
  taken: Size,
  edit searched: Size,
  avoided: Rows,
  line: Line,
  judged: [Judged],
  tables: Tables,
) -> Phrase? {
  proved require taken <= at < judged.size and judged[at].verdict is :decoration
  proved require judged.size == line.words.size
  proved require every each in judged { verdicts.has_ids(each, line, tables) }

  claim never panics
  claim terminates
  claim if result is some(phrase) {
    is_grown_from(phrase, at, taken, line, judged, tables) and tables.is_flipped_id(phrase.alphabet)
  }

  number = try judged[at].number
  if at < searched { return none }

  for alphabet in number.readers {
    reader = Reader { alphabet, has_words: true, avoided }
    phrase = phrase_around(at, taken, reader, line, judged, tables)
    words = line.words[phrase.first..phrase.end]
    if not words.all(
      word => word.level.is_small() or numbers.is_digits(line.glyphs_of(word), alphabet, tables)
    ) {
      return phrase
    }

    searched = max(searched, phrase.end)
  }

  none
}

// The words before `taken` belong to earlier phrases.
fn phrase_around(
  at: Size,
  taken: Size,
  reader: Reader,
  line: Line,
  judged: [Judged],
  tables: Tables,
) -> Phrase {
  proved require taken <= at < judged.size and judged[at].verdict is :decoration
  proved require judged.size == line.words.size and reader.alphabet < tables.alphabets.size
  proved require every each in judged { verdicts.has_ids(each, line, tables) }
  proved require if verdicts.is_only_flipped(judged[at], tables) {
    tables.is_flipped(reader.alphabet)
  }

  claim never panics
  claim terminates
  claim result.alphabet == reader.alphabet
  claim is_grown_from(result, at, taken, line, judged, tables)

  alphabet = reader.alphabet
  avoided = reader.avoided
  var first = at, end = at + 1
  while first > taken
      and can_cross(first, alphabet, line, judged, tables)
      and can_join(first - 1, reader, line, judged, tables) {
    invariant is_grown_from(Phrase { first, end, alphabet }, at, taken, line, judged, tables)

    first -= 1
  }

  while end < judged.size
      and can_cross(end, alphabet, line, judged, tables)
      and can_join(end, reader, line, judged, tables) {
    invariant is_grown_from(Phrase { first, end, alphabet }, at, taken, line, judged, tables)

    end += 1
  }

  is_flipped = tables.is_flipped(alphabet)
  if is_flipped {
    first = firm_edge(at, first, :before, reader, line, judged, tables)
    end = firm_edge(at, end, :after, reader, line, judged, tables)
  }

  // Some upside-down words are all ordinary letters, as "uo" is. At the end of a phrase we can only
  // believe that if the whole clause is upside down.
  is_whole = is_flipped and ends_clause(line, first) and ends_clause(line, end)

  // Flipping takes the word at each end to the other one, so trimming one end can affect the other.
  // We look past that other end just once in each pass, since the gap there may be long.
  loop {
    invariant is_grown_from(Phrase { first, end, alphabet }, at, taken, line, judged, tables)
    decreases end - first

    size = end - first
    lands_before_row =
      is_flipped and lands_by_row(Phrase { first, end, alphabet }, :after, avoided, line, tables)
    loop {
      invariant is_grown_from(Phrase { first, end, alphabet }, at, taken, line, judged, tables)
      invariant end - first <= size

      meets_row = if is_flipped {
        lands_before_row
      } else {
        spacing.has_row_past(first, :before, line.gap(first), avoided, line, tables)
      }

      if can_be_an_end(first, :before, reader, is_whole, meets_row, line, judged, tables) { break }
      first += 1
    }

    start = exponents.start_of_exponent(first, taken, judged)
    lands_after_row = is_flipped
      and lands_by_row(Phrase { first: start, end, alphabet }, :before, avoided, line, tables)
    loop {
      invariant is_grown_from(Phrase { first, end, alphabet }, at, taken, line, judged, tables)
      invariant end - first <= size

      meets_row = if is_flipped {
        lands_after_row
      } else {
        spacing.has_row_past(end, :after, line.gap(end), avoided, line, tables)
      }

      if can_be_an_end(end - 1, :after, reader, is_whole, meets_row, line, judged, tables) { break }
      end -= 1
    }

    if end - first < size { continue }

    phrase = Phrase { first, end, alphabet }
    if not is_flipped or start == first or exponents.protects_operand(start, line, judged) {
      return phrase
    }

    if not edges.is_before_exponent(phrase, line) { return Phrase { ..phrase, first: start } }

    // The exponents of ²0Ɩ ǝɥʇ³ would run together, so one of their words has to go. The last
    // is never in a number, since its exponent would keep that.
    if size == 1 { return phrase }
    if end - 1 > at { end -= 1 } else { first = at }
  }
}

// Whether the word that flipping brings to one side of a phrase could join a row there. The
// punctuation that may turn over with the phrase is no longer between them.
fn lands_by_row(phrase: Phrase, side: Side, avoided: Rows, line: Line, tables: Tables) -> Bool {
  proved require phrase.first < phrase.end <= line.words.size and tables.has_id(phrase.alphabet)

  claim never panics
  claim terminates

  gap_number = if side is :before { phrase.first } else { phrase.end }
  if gap_number == 0 or gap_number == line.words.size { return false }

  var low = line.words[gap_number - 1].end, high = line.words[gap_number].first
  if high - low > 1 {
    (first, end) = edges.extent(phrase, edges.Operands {}, line, tables)
    if side is :before { high = first } else { low = end }
  }

  spacing.has_row_past(gap_number, side, line.glyphs[low..high], avoided, line, tables)
}

// A flipped phrase grows over turnable words, exponents, ON and NO, in case it goes on past them.
// If it doesn't, they have no say in whether its clause is whole. This returns the number of the
// gap at which the phrase stops without them, given the `edge` that it grew to from the word at
// `seed`.
fn firm_edge(
  seed: Size,
  edge: Size,
  side: Side,
  reader: Reader,
  line: Line,
  judged: [Judged],
  tables: Tables,
) -> Size {
  proved require seed < judged.size == line.words.size and edge <= judged.size
  proved require reader.alphabet < tables.alphabets.size and (side is :before) == (edge <= seed)
  proved require every each in judged { verdicts.has_ids(each, line, tables) }

  claim never panics
  claim terminates
  claim if side is :before { edge <= result <= seed } else { seed < result <= edge }

  var firm = edge, is_whole = ends_clause(line, edge)
  count = if side is :before { seed - edge } else { edge - 1 - seed }
  for step in 0..count {
    at = if side is :before { edge + step } else { edge - 1 - step }
    if can_be_an_end(at, side, reader, is_whole, false, line, judged, tables) { break }
    if judged[at].verdict is :turnable
        or (judged[at].verdict is :exponent and side is :after)
        or is_on_or_no(line.glyphs_of(line.words[at])) {
      firm = if side is :before { at + 1 } else { at }
      is_whole = ends_clause(line, firm)
    }
  }

  firm
}

fn can_join(at: Size, reader: Reader, line: Line, judged: [Judged], tables: Tables) -> Bool {
  proved require at < judged.size == line.words.size and reader.alphabet < tables.alphabets.size
  proved require verdicts.has_ids(judged[at], line, tables)

  claim never panics
  claim if result {
    judged[at].verdict is not :kept and not is_plain_word(at, line, judged, tables)
  }

  claim if result and verdicts.is_only_flipped(judged[at], tables) {
    tables.is_flipped(reader.alphabet)
  }

  alphabet = reader.alphabet
  word = line.glyphs_of(line.words[at])
  is_spaced = line.words[at].is_spaced
  match judged[at].verdict {
    :kept => false
    :doubtful(:flipped_only) | :neutral(:flipped_only) if not tables.is_flipped(alphabet) => false
    :exponent => tables.is_flipped(alphabet)
    _ if reader.takes_number(judged[at]) => true
    :numeral => false
    :turnable => tables.is_flipped(alphabet)
      and judged[at].number is none
      and lettering.is_spelled_by(word, alphabet, tables)
    :decoration => judged[at].alphabet == alphabet
    :tied => judged[at].alphabet == alphabet and tables.is_flipped(alphabet)
    :doubtful(_) =>
      judged[at].alphabet == alphabet or lettering.is_written_in(word, is_spaced, alphabet, tables)
    :neutral(_) if tables.is_flipped(alphabet) => fits(word, is_spaced, alphabet, tables)
      and (is_on_or_no(word) or not is_english(word))
      and not line.is_name(at)
    :neutral(_) =>
      fits(word, is_spaced, alphabet, tables) and not word.any(glyph => glyph.is_fancy())
  }
}

fn Reader.takes_number(self, word: Judged) -> Bool {
  @has_words and word.number is some(number) and number.readers.has(@alphabet)
}

// Many alphabets have no digits, so numbers stay plain in the middle of their text.
fn fits(word: [Glyph], is_spaced: Bool, alphabet: AlphabetId, tables: Tables) -> Bool {
  word.all(glyph => {
    not glyph.role.is_in_words()
      or glyph.base.is_digit()
      or glyph.is_in(alphabet, tables)
      or (is_spaced and glyph.is_accented())
  })
}

// A capital after a small letter isn't English, so oN is a flipped No.
fn is_english(word: [Glyph]) -> Bool {
  proved require word.size > 0

  text = word.map(glyph => glyph.text).join("")
  upright_words.has(text.lower_ascii())
    and (text == text.upper_ascii() or not word[1..].any(glyph => glyph.base is 'A'..='Z'))
}

// Each is the other upside down, so they're only taken for English at the end of a phrase.
fn is_on_or_no(word: [Glyph]) -> Bool {
  word is [first, second] and (first.text, second.text) is ("O", "N") | ("N", "O")
}

// Whether one phrase can hold the words on both sides of a gap. An upside-down phrase has to go on
// past an operator, or its two sides would come out in the wrong order. A list number that stays
// fancy starts a new phrase.
fn can_cross(
  gap_number: Size,
  alphabet: AlphabetId,
  line: Line,
  judged: [Judged],
  tables: Tables,
) -> Bool {
  gap = line.gap(gap_number)
  next = line.glyphs[line.words[gap_number].first]
  level_at(gap_number - 1, line, judged) == level_at(gap_number, line, judged)
    and not (next.is_list_number and next.is_fancy())
    and not gap.any(glyph => glyph.role is :tab)
    and (tables.is_flipped(alphabet) or not gap.any(glyph => glyph.role is :operator))
}

// An exponent counts as part of the word that it leads up to.
fn level_at(at: Size, line: Line, judged: [Judged]) -> characters.Level {
  if judged[at].verdict is :exponent { :baseline } else { line.words[at].level }
}

fn ends_clause(line: Line, gap_number: Size) -> Bool {
  if gap_number == 0 or gap_number == line.words.size { return true }
  line.is_apart(gap_number) and line.gap(gap_number).any(glyph => glyph.role is :punctuation | :tab)
}

fn can_be_an_end(
  at: Size,
  side: Side,
  reader: Reader,
  is_whole_clause: Bool,
  meets_row: Bool,
  line: Line,
  judged: [Judged],
  tables: Tables,
) -> Bool {
  proved require at < judged.size == line.words.size and reader.alphabet < tables.alphabets.size
  proved require verdicts.has_ids(judged[at], line, tables)

  claim never panics
  claim terminates
  claim if judged[at].verdict is :decoration { result }

  if judged[at].verdict is :decoration | :tied { return true }
  if judged[at].verdict is :exponent { return false }  // It's put back with its word.

  // The outermost group decides for its whole number.
  is_number = reader.takes_number(judged[at])
  (first, end) = if is_number and judged[at].number is some(number) {
    (number.first, number.end)
  } else {
    (at, at + 1)
  }

  is_outermost = if side is :before { at == first } else { at + 1 == end }
  if not is_outermost { return false }

  start = exponents.start_of_exponent(first, 0, judged)
  if side is :before and start < first and exponents.protects_operand(start, line, judged) {
    return false
  }

  word = line.glyphs_of(line.words[at])
  is_tied = tables.is_flipped(reader.alphabet)
    and [at, at + 1].any(gap => numbers.is_tie(gap, reader.alphabet, line, tables))
  may_join_row = meets_row and word.size == 1 and not is_tied and start == first
  if is_number and judged[at].verdict is not :turnable {
    // Once it's read, a digit can only join a row if some table has it in its plain form.
    digit = tables.reading(reader.alphabet, word[0].base) else word[0].base
    return not (may_join_row and tables.lists(digit))
  }

  // A number is read whole or not at all.
  if may_join_row or (is_tied and not is_number) { return false }
  if judged[at].verdict is :doubtful(_) { return true }

  // An operator can't be read without its operand.
  if verdicts.is_operand(if side is :before { start - 1 } else { end }, judged)
      and word.any(glyph => glyph.is_operator_itself()) {
    return false
  }

  // A plain number, or a formula such as n = x, is no more upside down for being next to the
  // phrase.
  is_plain_number = not is_number
    and word.any(glyph => glyph.base.is_digit())
    and not word.any(glyph => glyph.is_fancy())
  is_whole_clause
    and not is_plain_number
    and not is_on_or_no(word)
    and not is_in_formula(start, end, side, line)
}

// Whether the words at one side of a phrase have an operator beside them. The minus of one of the
// phrase's numbers, as in ϛ−, isn't one, and nor is the sign of their exponent, as in ⁺ɐN.
fn is_in_formula(first: Size, end: Size, side: Side, line: Line) -> Bool {
  [first, end].any(gap_number => {
    gap = line.gap(gap_number)
    has_sign = (gap_number == end or side is :after) and starts_with_sign(gap_number, line)
    last = gap.find_last_where(glyph => {
      glyph.role is :operator and (gap_number == end or not glyph.level.is_small())
    })

    last is some(at) and (at > 0 or not has_sign)
  })
}

fn starts_with_sign(gap_number: Size, line: Line) -> Bool {
  number = line.words.get(gap_number - 1) else return false
  line.glyphs[number.end - 1].role is :digit
    and line.gap(gap_number) is [sign, ..]
    and characters.is_minus(sign.base)
    and line.is_apart(gap_number)
}

spec fn is_grown_from(
  phrase: Phrase,
  at: Int,
  taken: Int,
  line: Line,
  judged: [Judged],
  tables: Tables,
) -> Bool {
  taken <= phrase.first <= at < phrase.end
    and spares_kept_words(phrase, judged)
    and spares_plain_words(phrase, line, judged, tables)
    and flips_numerals(phrase, judged, tables)
}

pub spec fn has_decoration(phrase: Phrase, judged: [Judged]) -> Bool {
  phrase.end <= judged.size
    and any at in phrase.first..phrase.end { judged[at].verdict is :decoration }
}

pub spec fn flips_numerals(phrase: Phrase, judged: [Judged], tables: Tables) -> Bool {
  phrase.end <= judged.size and every at in phrase.first..phrase.end {
    if verdicts.is_only_flipped(judged[at], tables) { tables.is_flipped_id(phrase.alphabet) }
  }
}

pub spec fn spares_kept_words(phrase: Phrase, judged: [Judged]) -> Bool {
  phrase.end <= judged.size
    and every at in phrase.first..phrase.end { judged[at].verdict is not :kept }
}

pub spec fn spares_plain_words(
  phrase: Phrase,
  line: Line,
  judged: [Judged],
  tables: Tables,
) -> Bool {
  every at in phrase.first..phrase.end { not is_plain_word(at, line, judged, tables) }
}

pub spec fn is_plain_word(at: Int, line: Line, judged: [Judged], tables: Tables) -> Bool {
  opaque
  word = line.words.get(at) else return false
  judged.get(at) is some(each)
    and each.verdict is :neutral(_)
    and each.number is none
    and not word.is_spaced
    and promises.is_plain(line.glyphs[word.first..word.end], tables)
}
