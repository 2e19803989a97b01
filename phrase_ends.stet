// Trims a phrase that has grown as far as it can, until each of its ends is a word that may be one.

part of phrases

// What a word would face at one end of a phrase.
data End {
  side: Side,

  // Some upside-down words are all ordinary letters, as "uo" is. At the end of a phrase we can only
  // believe that if the whole clause is upside down.
  is_whole_clause: Bool,

  // Once it's cleaned, a lone letter there could join a row outside the phrase.
  meets_row: Bool,
}

// Returns as much of a flipped phrase as can turn over, with the exponent that leads up to it.
fn Finder.part_to_turn(self, widest: Phrase, seed: Seed) -> Phrase {
  proved require @is_around(widest, seed) and @is_flipped(seed)

  claim never panics
  claim terminates
  claim @is_around(result, seed)

  var phrase = @firm_part(@firm_part(widest, :before, seed), :after, seed)
  is_whole_clause = ends_clause(@line, phrase.first) and ends_clause(@line, phrase.end)
  loop {
    decreases phrase.size()

    phrase = @trimmed(phrase, seed, is_whole_clause)
    longer = @with_exponent(phrase, seed)
    if longer == phrase or exponents.protects_operand(longer.first, @line, @judged) {
      return phrase
    }

    if not edges.is_before_exponent(phrase, @line) { return longer }

    // The exponents of ²0Ɩ ǝɥʇ³ would run together, so one of their words has to go. The last
    // is never in a number, since its exponent would keep that.
    if phrase.size() == 1 { return phrase }
    if phrase.end - 1 > seed.at { phrase.end -= 1 } else { phrase.first = seed.at }
  }
}

// A flipped phrase grows over turnable words, exponents, ON and NO, in case it goes on past them.
// If it doesn't, they have no say in whether its clause is whole. This drops them from one side.
fn Finder.firm_part(self, phrase: Phrase, side: Side, seed: Seed) -> Phrase {
  proved require @is_around(phrase, seed)

  claim never panics
  claim terminates
  claim @is_around(result, seed)

  var firm = phrase, rest = phrase, is_whole_clause = ends_clause(@line, phrase.edge(side))
  loop {
    invariant @is_around(firm, seed) and @is_around(rest, seed)
    decreases rest.size()

    at = rest.outer_word(side)
    if @can_be_an_end(at, End { side, is_whole_clause, meets_row: false }, seed) { return firm }

    rest = rest.without_outer_word(side)
    if @judged[at].verdict is :turnable
        or (@judged[at].verdict is :exponent and side is :after)
        or is_on_or_no(@line.glyphs_of(@line.words[at])) {
      firm = rest
      is_whole_clause = ends_clause(@line, firm.edge(side))
    }
  }
}

// Flipping takes the word at each end to the other one, so trimming one end can affect the other.
fn Finder.trimmed(self, phrase: Phrase, seed: Seed, is_whole_clause: Bool) -> Phrase {
  proved require @is_around(phrase, seed)

  claim never panics
  claim terminates
  claim @is_around(result, seed) and result.size() <= phrase.size()

  var rest = phrase
  loop {
    decreases rest.size()

    size = rest.size()
    rest = @trimmed_on(:before, rest, seed, is_whole_clause)
    rest = @trimmed_on(:after, rest, seed, is_whole_clause)
    if rest.size() == size { return rest }
  }
}

fn Finder.trimmed_on(
  self,
  side: Side,
  phrase: Phrase,
  seed: Seed,
  is_whole_clause: Bool,
) -> Phrase {
  proved require @is_around(phrase, seed)

  claim never panics
  claim terminates
  claim @is_around(result, seed) and result.size() <= phrase.size()

  // Most phrases end in decoration, and needn't look for rows.
  if @judged[phrase.outer_word(side)].verdict is :decoration { return phrase }

  // We look past the other end just once, since the gap there may be long.
  lands_by_row = @is_flipped(seed) and @lands_by_row(phrase, side.opposite(), seed)
  var rest = phrase
  loop {
    invariant @is_around(rest, seed) and rest.size() <= phrase.size()
    decreases rest.size()

    edge = rest.edge(side)
    meets_row = if @is_flipped(seed) {
      lands_by_row
    } else {
      spacing.has_row_past(edge, side, @line.gap(edge), @avoided, @line, @tables)
    }

    place = End { side, is_whole_clause, meets_row }
    if @can_be_an_end(rest.outer_word(side), place, seed) { return rest }
    rest = rest.without_outer_word(side)
  }
}

// Whether the word that flipping brings to one side of a phrase could join a row there. The
// exponent and the punctuation that may turn over with the phrase are no longer between them.
fn Finder.lands_by_row(self, phrase: Phrase, side: Side, seed: Seed) -> Bool {
  proved require @is_around(phrase, seed) and @is_flipped(seed)

  claim never panics
  claim terminates

  turned = if side is :before { @with_exponent(phrase, seed) } else { phrase }
  edge = turned.edge(side)
  if edge == 0 or edge == @line.words.size { return false }

  var low = @line.words[edge - 1].end, high = @line.words[edge].first
  if high - low > 1 {
    (first, end) = edges.extent(turned, edges.Operands {}, @line, @tables)
    if side is :before { high = first } else { low = end }
  }

  spacing.has_row_past(edge, side, @line.glyphs[low..high], @avoided, @line, @tables)
}

fn Finder.with_exponent(self, phrase: Phrase, seed: Seed) -> Phrase {
  proved require @is_around(phrase, seed) and @is_flipped(seed)

  claim never panics
  claim terminates
  claim @is_around(result, seed) and result.first <= phrase.first and result.end == phrase.end

  Phrase { ..phrase, first: exponents.start_of_exponent(phrase.first, seed.taken, @judged) }
}

fn Finder.can_be_an_end(self, at: Size, place: End, seed: Seed) -> Bool {
  proved require at < @judged.size and seed.alphabet < @tables.alphabets.size

  claim never panics
  claim terminates
  claim if @judged[at].verdict is :decoration { result }

  if @judged[at].verdict is :decoration | :grouped { return true }
  if @judged[at].verdict is :exponent { return false }  // It's put back with its word.

  // The outermost group decides for its whole number.
  is_number = seed.takes_number(@judged[at])
  (first, end) = if is_number and @judged[at].number is some(number) {
    (number.first, number.end)
  } else {
    (at, at + 1)
  }

  side = place.side
  is_outermost = if side is :before { at == first } else { at + 1 == end }
  if not is_outermost { return false }

  start = exponents.start_of_exponent(first, 0, @judged)
  if side is :before and start < first and exponents.protects_operand(start, @line, @judged) {
    return false
  }

  word = @line.glyphs_of(@line.words[at])
  is_group = @is_flipped(seed)
    and [at, at + 1].any(gap => numbers.joins_groups(gap, seed.alphabet, @line, @tables))
  may_join_row = place.meets_row and word.size == 1 and not is_group and start == first
  if is_number and @judged[at].verdict is not :turnable {
    // Once it's read, a digit can only join a row if some table has it in its plain form.
    digit = @tables.reading(seed.alphabet, word[0].base) else word[0].base
    return not (may_join_row and @tables.lists(digit))
  }

  // A number is read whole or not at all.
  if may_join_row or (is_group and not is_number) { return false }
  if @judged[at].verdict is :doubtful(_) { return true }

  // An operator can't be read without its operand.
  if verdicts.is_operand(if side is :before { start - 1 } else { end }, @judged)
      and word.any(glyph => glyph.is_operator_itself()) {
    return false
  }

  // A plain number, or a formula such as n = x, is no more upside down for being next to the
  // phrase.
  is_plain_number = not is_number
    and word.any(glyph => glyph.base.is_digit())
    and not word.any(glyph => glyph.is_fancy())
  place.is_whole_clause
    and not is_plain_number
    and not is_on_or_no(word)
    and not is_in_formula(start, end, side, @line)
}

fn ends_clause(line: Line, gap_number: Size) -> Bool {
  if gap_number == 0 or gap_number == line.words.size { return true }
  line.is_apart(gap_number) and line.gap(gap_number).any(glyph => glyph.role is :punctuation | :tab)
}

// Whether the words at one side of a phrase have an operator beside them. The minus of one of the
// phrase's numbers, as in ϛ−, isn't one, and nor is the sign of their exponent, as in ⁺ɐN.
fn is_in_formula(first: Size, end: Size, side: Side, line: Line) -> Bool {
  [first, end].any(gap_number => {
    gap = line.gap(gap_number)
    has_sign = (gap_number == end or side is :after) and starts_with_sign(gap_number, line)
    last = gap.find_last_where(glyph => {
      glyph.role is :operator and (gap_number == end or not glyph.level.is_small())
    })

    last is some(at) and (at > 0 or not has_sign)
  })
}

fn starts_with_sign(gap_number: Size, line: Line) -> Bool {
  number = line.words.get(gap_number - 1) else return false
  line.glyphs[number.end - 1].role is :digit
    and line.gap(gap_number) is [sign, ..]
    and characters.is_minus(sign.base)
    and line.is_apart(gap_number)
}

fn Phrase.size(self) -> Int { @end - @first }

// Returns the number of its first or its last word.
fn Phrase.outer_word(self, side: Side) -> Int { side.opposite().word_of(@edge(side)) }

fn Phrase.without_outer_word(self, side: Side) -> Phrase {
  @with_edge(side, @edge(side) - side.step)
}
