// Grows each decorated word into the phrase that will be cleaned with it.

part phrase_ends

import ./characters
import ./edges
import ./exponents
import ./lettering { is_spelled_by }
import ./lines { Glyph, Line }
import ./numbers
import ./promises
import ./sides { Side }
import ./spacing { Rows }
import ./tables { AlphabetId, Tables }
import ./verdicts { Judged }

// The words from `first` up to but not including `end`. A word that mixes alphabets is a phrase by
// itself, with no alphabet.
pub data Phrase { first: Size, end: Size, alphabet: AlphabetId? }

// Returns the alphabet that it reads one of its glyphs in, unless that glyph is left as it is.
pub fn Phrase.alphabet_of(self, glyph: Glyph, tables: Tables) -> AlphabetId? {
  if glyph.is_list_number { return none }

  alphabet = @alphabet else return glyph.fancy?.alphabet
  if glyph.is_in(alphabet, tables) { return alphabet }

  // The é of 𝐜𝐚𝐟é is only plain because the alphabet has no form for it.
  has_no_form = glyph.role is :letter and not tables.alphabets[alphabet].covers.has(glyph.base)
  if has_no_form { alphabet } else { none }
}

// A line whose words have been judged, and the rows that its phrases keep clear of.
type Finder { line: read Line, judged: [Judged], tables: read Tables, avoided: Rows }
  claim @judged.size == @line.words.size
  claim every each in @judged { verdicts.has_ids(each, @line, @tables) }

// The decorated word that a phrase grows from, and how that phrase is read.
data Seed {
  at: Size,
  taken: Size,  // The words before this belong to earlier phrases.
  alphabet: AlphabetId,
  has_words: Bool,  // The phrase is more than numbers.
}

// Each of these could be upside down, but is far likelier to be English.
const upright_words: List<Text> = [
  "do", "no", "on", "so", "up", "us", "old", "sun", "son", "box", "bus", "pop",
  "soon", "noon", "sold", "bold", "loud", "plus", "upon", "sound", "pound",
]

// No phrase leaves a lone letter where it might lengthen one of the `avoided` rows.
pub fn find_phrases(line: Line, judged: [Judged], avoided: Rows, tables: Tables) -> List<Phrase> {
  proved require judged.size == line.words.size
  proved require every each in judged { verdicts.has_ids(each, line, tables) }

  claim never panics
  claim terminates
  claim every phrase in result { phrase.first < phrase.end and tables.has_id(phrase.alphabet) }
  claim every at in 1..result.size { result[at - 1].end <= result[at].first }

  // No phrase takes in a word that's to be kept, and no decoration is left out.
  claim every phrase in result { spares_kept_words(phrase, judged) }
  claim every phrase in result { spares_plain_words(phrase, line, judged, tables) }
  claim every phrase in result { flips_numerals(phrase, judged, tables) }
  claim every phrase in result { has_decoration(phrase, judged) }
  claim every at, word in judged {
    if word.verdict is :decoration {
      any phrase in result { phrase.first <= at < phrase.end }
    }
  }

  finder = Finder { line, judged, tables, avoided }
  var phrases = List<Phrase>(), taken: Size = 0, searched: Size = 0
  for at, word in judged {
    invariant taken == if phrases.is_empty() { 0 } else { phrases[phrases.size - 1].end }
    invariant every earlier in 0..judged.size {
      if (earlier < at or earlier < taken) and judged[earlier].verdict is :decoration {
        any phrase in phrases { phrase.first <= earlier < phrase.end }
      }
    }

    if at < taken or word.verdict is not :decoration { continue }

    phrase = if finder.phrase_beside(at, taken, edit searched) is some(beside) {
      beside
    } else if word.alphabet is some(alphabet) {
      finder.phrase_around(Seed { at, taken, alphabet, has_words: word.number is none })
    } else {
      Phrase { first: at, end: at + 1, alphabet: none }
    }

    phrases.push(phrase)
    taken = phrase.end
  }

  phrases
}

// A number such as ϛㄣ is decoration by itself, but numbers alone don't make a flipped phrase for
// each other. If the word is in a number that has flipped words beside it, this returns the phrase
// that they make. The numbers before `searched` are known to have none.
fn Finder.phrase_beside(self, at: Size, taken: Size, edit searched: Size) -> Phrase? {
  proved require taken <= at < @judged.size and @judged[at].verdict is :decoration

  claim never panics
  claim terminates
  claim if result is some(phrase) {
    @is_grown_from(phrase, at, taken) and @tables.is_flipped_id(phrase.alphabet)
  }

  number = try @judged[at].number
  if at < searched { return none }

  for alphabet in number.readers {
    phrase = @phrase_around(Seed { at, taken, alphabet, has_words: true })
    words = @line.words[phrase.first..phrase.end]
    if not words.all(
      word => word.level.is_small() or numbers.is_digits(@line.glyphs_of(word), alphabet, @tables)
    ) {
      return phrase
    }

    searched = max(searched, phrase.end)
  }

  none
}

// Takes in every word that could be in the phrase, and then gives back those that can't end it.
fn Finder.phrase_around(self, seed: Seed) -> Phrase {
  proved require @is_seed(seed)
  proved require if verdicts.is_only_flipped(@judged[seed.at], @tables) { @is_flipped(seed) }

  claim never panics
  claim terminates
  claim @is_around(result, seed)

  alone = Phrase { first: seed.at, end: seed.at + 1, alphabet: seed.alphabet }
  widest = @grown(@grown(alone, :before, seed), :after, seed)
  if @is_flipped(seed) {
    @part_to_turn(widest, seed)
  } else {
    @trimmed(widest, seed, is_whole_clause: false)
  }
}

fn Finder.is_flipped(self, seed: Seed) -> Bool { @tables.is_flipped(seed.alphabet) }

// It's inline, so that each side gets a loop of its own.
inline fn Finder.grown(self, phrase: Phrase, side: Side, seed: Seed) -> Phrase {
  proved require @is_around(phrase, seed)

  claim never panics
  claim terminates
  claim @is_around(result, seed)

  limit = if side is :before { seed.taken } else { @judged.size }
  var edge = phrase.edge(side)
  while edge != limit and @can_cross(edge, seed) and @can_join(side.word_of(edge), seed) {
    invariant @is_around(phrase.with_edge(side, edge), seed)
    decreases if side is :before { edge } else { limit - edge }

    edge += side.step
  }

  phrase.with_edge(side, edge)
}

// Returns the number of the gap at which it stops on one side.
fn Phrase.edge(self, side: Side) -> Size {
  if side is :before { @first } else { @end }
}

fn Phrase.with_edge(self, side: Side, edge: Size) -> Phrase {
  if side is :before { Phrase { ..self, first: edge } } else { Phrase { ..self, end: edge } }
}

// Whether one phrase can hold the words on both sides of a gap. An upside-down phrase has to go on
// past an operator, or its two sides would come out in the wrong order. A list number that stays
// fancy starts a new phrase.
fn Finder.can_cross(self, gap_number: Size, seed: Seed) -> Bool {
  gap = @line.gap(gap_number)
  next = @line.glyphs[@line.words[gap_number].first]
  @level_at(gap_number - 1) == @level_at(gap_number)
    and not (next.is_list_number and next.is_fancy())
    and not gap.any(glyph => glyph.role is :tab)
    and (@is_flipped(seed) or not gap.any(glyph => glyph.role is :operator))
}

// An exponent counts as part of the word that it leads up to.
fn Finder.level_at(self, at: Size) -> characters.Level {
  if @judged[at].verdict is :exponent { :baseline } else { @line.words[at].level }
}

fn Finder.can_join(self, at: Size, seed: Seed) -> Bool {
  proved require at < @judged.size and seed.alphabet < @tables.alphabets.size

  claim never panics
  claim if result {
    @judged[at].verdict is not :kept and not is_plain_word(at, @line, @judged, @tables)
  }

  claim if result and verdicts.is_only_flipped(@judged[at], @tables) { @is_flipped(seed) }

  alphabet = seed.alphabet
  word = @line.glyphs_of(@line.words[at])
  is_spaced = @line.words[at].is_spaced
  match @judged[at].verdict {
    :kept => false
    :doubtful(:flipped_only) | :neutral(:flipped_only) if not @is_flipped(seed) => false
    :exponent => @is_flipped(seed)
    _ if seed.takes_number(@judged[at]) => true
    :numeral => false
    :turnable =>
      @is_flipped(seed) and @judged[at].number is none and is_spelled_by(word, alphabet, @tables)
    :decoration => @judged[at].alphabet == alphabet
    :grouped => @judged[at].alphabet == alphabet and @is_flipped(seed)
    :doubtful(_) => @judged[at].alphabet == alphabet
      or lettering.is_written_in(word, is_spaced, alphabet, @tables)
    :neutral(_) if @is_flipped(seed) => is_spelled_by(
      word,
      alphabet,
      @tables,
      allows_accents: is_spaced,
    )
      and (is_on_or_no(word) or not is_english(word))
      and not @line.is_name(at)
    :neutral(_) => is_spelled_by(word, alphabet, @tables, allows_accents: is_spaced)
      and not word.any(glyph => glyph.is_fancy())
  }
}

fn Seed.takes_number(self, word: Judged) -> Bool {
  @has_words and word.number is some(number) and number.readers.has(@alphabet)
}

// A capital after a small letter isn't English, so oN is a flipped No.
fn is_english(word: [Glyph]) -> Bool {
  proved require word.size > 0

  text = word.map(glyph => glyph.text).join("")
  upright_words.has(text.lower_ascii())
    and (text == text.upper_ascii() or not word[1..].any(glyph => glyph.base is 'A'..='Z'))
}

// Each is the other upside down, so they're only taken for English at the end of a phrase.
fn is_on_or_no(word: [Glyph]) -> Bool {
  word is [first, second] and (first.text, second.text) is ("O", "N") | ("N", "O")
}

spec fn Finder.is_seed(self, seed: Seed) -> Bool {
  seed.taken <= seed.at < @judged.size
    and @judged[seed.at].verdict is :decoration
    and seed.alphabet < @tables.alphabets.size
}

spec fn Finder.is_around(self, phrase: Phrase, seed: Seed) -> Bool {
  @is_seed(seed)
    and phrase.alphabet == seed.alphabet
    and @is_grown_from(phrase, seed.at, seed.taken)
}

spec fn Finder.is_grown_from(self, phrase: Phrase, at: Int, taken: Int) -> Bool {
  taken <= phrase.first <= at < phrase.end
    and spares_kept_words(phrase, @judged)
    and spares_plain_words(phrase, @line, @judged, @tables)
    and flips_numerals(phrase, @judged, @tables)
}

pub spec fn is_phrase_of(phrase: Phrase, line: Line, tables: Tables) -> Bool {
  phrase.first < phrase.end <= line.words.size
    and tables.has_id(phrase.alphabet)
    and lines.are_read_by(line.glyphs, tables)
}

pub spec fn has_decoration(phrase: Phrase, judged: [Judged]) -> Bool {
  phrase.end <= judged.size
    and any at in phrase.first..phrase.end { judged[at].verdict is :decoration }
}

pub spec fn flips_numerals(phrase: Phrase, judged: [Judged], tables: Tables) -> Bool {
  phrase.end <= judged.size and every at in phrase.first..phrase.end {
    if verdicts.is_only_flipped(judged[at], tables) { tables.is_flipped_id(phrase.alphabet) }
  }
}

pub spec fn spares_kept_words(phrase: Phrase, judged: [Judged]) -> Bool {
  phrase.end <= judged.size
    and every at in phrase.first..phrase.end { judged[at].verdict is not :kept }
}

pub spec fn spares_plain_words(
  phrase: Phrase,
  line: Line,
  judged: [Judged],
  tables: Tables,
) -> Bool {
  every at in phrase.first..phrase.end { not is_plain_word(at, line, judged, tables) }
}

pub spec fn is_plain_word(at: Int, line: Line, judged: [Judged], tables: Tables) -> Bool {
  opaque
  word = line.words.get(at) else return false
  judged.get(at) is some(each)
    and each.verdict is :neutral(_)
    and each.number is none
    and not word.is_spaced
    and promises.is_plain(line.glyphs[word.first..word.end], tables)
}
