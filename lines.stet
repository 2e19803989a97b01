// Cuts a line into glyphs, and groups those into words and the gaps between them.

import unicode
import ./characters { Level, Origin, Role }
import ./promises
import ./tables { AlphabetId, Fancy, Tables }

// One character as a person sees it, such as a letter with its accents, or a flag.
pub data Glyph {
  text: Str,
  start: Size,  // Its byte offset in the whole source.
  base: Char,
  is_compound: Bool,  // It's more than a base and attachments, as a flag is, so no table has it.
  role: Role,
  level: Level,
  fancy: Fancy?,

  // It's one of some circled digits that come straight before a digit that isn't circled, as in
  // ①500. It stays, and its word is judged as if it weren't there.
  is_list_number: Bool = false,
} where not is_list_number or (role is :digit and characters.is_circled_number(base))

// The glyphs from `first` up to but not including `end`. Those of a spaced word include its spaces
// or dividers, and any accented letters, which are on the baseline even if the rest of it isn't.
pub data Word { first: Size, end: Size, level: Level, is_spaced: Bool = false } where first < end

// Whether it's just one glyph.
pub fn Word.is_single(self) -> Bool { @end == @first + 1 }

pub type Line {
  pub readonly glyphs: List<Glyph>,
  pub readonly words: List<Word>,
  pub readonly has_circled_digit: Bool,  // Few lines do, so the rest needn't look for one again.
}
  claim are_in_order(@glyphs)
  claim are_words_of(@glyphs, @words)

// `offset` says where the line starts in the whole source.
pub fn Line.new(text: Str, offset: Size, tables: Tables) -> Line {
  from text
  proved require offset + text.size <= 1 << 56

  claim never panics
  claim terminates
  claim are_glyphs_of(text.bytes, offset, result.glyphs)
  claim are_read_by(result.glyphs, tables)
  claim every word in result.words { not word.is_spaced }

  var glyphs = List<Glyph>(), start = offset, rest = text, has_circled_digit = false
  while not rest.is_empty() {
    decreases rest.size
    invariant offset <= start <= offset + text.size and rest.bytes == text.bytes[start - offset..]
    invariant start == if glyphs.is_empty() { offset } else { end_of(glyphs[glyphs.size - 1]) }
    invariant glyphs.is_empty() or glyphs[0].start == offset

    cluster = first_cluster(rest)
    glyph = Glyph(cluster, start, tables)
    if glyph.is_circled_digit() { has_circled_digit = true }
    glyphs.push(glyph)
    start += cluster.size
    rest = rest[cluster.size..]
  }

  if has_circled_digit { mark_list_numbers(edit glyphs) }

  words = find_words(glyphs)
  Line { glyphs, words, has_circled_digit }
}

fn mark_list_numbers(edit glyphs: [Glyph]) {
  for at in reverse 1..glyphs.size {
    if glyphs[at - 1].is_circled_digit() {
      next = glyphs[at]
      glyphs[at - 1].is_list_number = if next.is_circled_digit() {
        next.is_list_number
      } else {
        next.role is :digit
      }
    }
  }
}

pub fn Line.set_words(edit self, take words: List<Word>) {
  proved require are_words_of(@glyphs, words)

  claim identical(@glyphs, old @glyphs) and identical(@words, old words)

  @words = words
}

pub fn Line.glyphs_of(self, word: Word) -> [Glyph] { @glyphs[word.first..word.end] }

// Whether a word is spaced out with dividers, and not with spaces.
pub fn Line.is_divided(self, word: Word) -> Bool {
  word.is_spaced and @glyphs.get(word.first + 1)?.role != :space
}

// The glyphs before word number `at`. The gap after the last word is number `words.size`.
pub fn Line.gap(self, at: Size) -> [Glyph] {
  first = if at == 0 { 0 } else { @words[at - 1].end }
  end = if at == @words.size { @glyphs.size } else { @words[at].first }
  @glyphs[first..end]
}

// Whether gap number `at` keeps words apart, by a blank or by being at an end of the line.
pub fn Line.is_apart(self, at: Size) -> Bool {
  at == 0 or at == @words.size or @gap(at).any(glyph => glyph.role is :space | :tab)
}

// Whether gap number `at` is between two words, and has nothing but an exponent's signs, as in
// 10⁻².
pub fn Line.is_closed(self, at: Size) -> Bool {
  0 < at < @words.size and @gap(at).all(glyph => glyph.level.is_small())
}

// Whether word number `at` is a mention or a tag: it has nothing fancy, and comes after an @ or a #
// that doesn't carry on from another word, as the @ of an address does. It may start with
// underscores.
pub fn Line.is_name(self, at: Size) -> Bool { @start_of_name(at) is not none }

// If a word is a name, this returns where its @ or # is in the gap before it.
pub fn Line.start_of_name(self, at: Size) -> Size? {
  gap = @gap(at)
  sign = try gap.find_last_where(glyph => glyph.text != "_")
  is_name = gap[sign].text is "@" | "#"
    and (sign > 0 or at == 0 or @words[at - 1].level is :unspaced)
    and not @glyphs_of(@words[at]).any(glyph => glyph.is_fancy())
  if is_name { sign } else { none }
}

pub fn Glyph.end(self) -> Size { @start + @text.size }

pub fn Glyph.is_fancy(self) -> Bool { @fancy is not none }

pub fn Glyph.origin(self) -> Origin? { @fancy?.origin }

pub fn Glyph.reading(self) -> Char { @fancy?.reading else @base }

pub fn Glyph.is_circled_digit(self) -> Bool {
  @role is :digit and characters.is_circled_number(@base)
}

// Whether it's a space with nothing to see on it, such as an accent, so that it can be dropped.
pub fn Glyph.is_blank(self) -> Bool {
  @role is :space and @text[@base.utf8_size()..].chars.all(unicode.is_default_ignorable)
}

// Whether it's one punctuation mark, symbol or emoji, with no accent on it, and doesn't punctuate a
// sentence. Nor may any table read it as something that isn't a divider, as one reads ˙ as a full
// stop.
pub fn Glyph.is_divider(self, tables: Tables) -> Bool {
  claim if result {
    promises.is_divider(self) and @role is :punctuation | :separator | :operator
  }

  if @role is not :punctuation | :separator | :operator { return false }

  rest = @text[@base.utf8_size()..]
  if @is_compound and is_keycap(@text) {
    return rest.chars.all(c => c == '\u{20e3}' or unicode.is_default_ignorable(c))
  }

  characters.is_divider(@base)
    and rest.chars.all(c => characters.is_divider(c) or unicode.is_default_ignorable(c))
    and (@is_compound or tables.alphabets.all(table => {
      reading = table.readings.get(@base) else return true
      characters.is_divider(reading)
    }))
}

// Whether it's a Latin letter with an accent, as one character or as several, and isn't fancy.
pub fn Glyph.is_accented(self) -> Bool {
  if @is_fancy() or @role is not :letter or @level is not :baseline { return false }
  characters.is_accented_latin(@base)
    or (@text.chars.any(c => c is '\u{300}'..='\u{36f}') and characters.script_of(@base) is :latin)
}

// Whether it's an operator, whatever the tables say that it stands for.
pub fn Glyph.is_operator_itself(self) -> Bool {
  @role is :operator or (@origin() == :symbol and characters.role_of(@base) is :operator)
}

pub fn Glyph.is_in(self, alphabet: AlphabetId, tables: Tables) -> Bool {
  not @is_compound and tables.has(alphabet, @base)
}

// Returns the text of the first glyph. With the iterator `unicode.graphemes`, a proof couldn't show
// that a line's glyphs reach its end.
fn first_cluster(text: Str) -> Str {
  from text
  proved require text.size > 0

  claim never panics
  claim terminates
  claim 0 < result.size <= text.size and result.bytes == text.bytes[..result.size]
  claim text.bytes.is_boundary(result.size)

  // Only a line break joins two ASCII characters, and a line has none.
  if text.size > 1 and text[0] < 0x80 and text[1] < 0x80 { return text[..1] }

  // Unicode joins Korean consonants that have no vowel between them, but the ᄅᄅ of an upside-down
  // 22 is two digits.
  if is_leading_consonant(text, 0) and is_leading_consonant(text, 3) { return text[..3] }
  unicode.first_graphemes(text, 1)
}

// Each of these takes three bytes.
fn is_leading_consonant(text: Str, at: Size) -> Bool {
  text.bytes.get(at) == 0xe1 and text.bytes.decode_char(at) is some(('\u{1100}'..='\u{115f}', _))
}

fn Glyph.new(text: Str, start: Size, tables: Tables) -> Glyph {
  from text
  proved require text.size > 0

  claim never panics
  claim terminates
  claim result.text == text and result.start == start
  claim is_well_formed(result) and is_read_by(result, tables)

  (base, size) = text.bytes.decode_char(0) else panic("a grapheme is never empty")
  is_emoji = size < text.size and is_keycap(text)
  is_compound = is_emoji or not text[size..].chars.all(characters.is_attachment)
  fancy: Fancy? = if is_compound or characters.is_ascii(base) {
    none
  } else {
    tables.fancy.get(base)
  }

  core = if is_compound { core_of(text) else base } else { base }
  role = if is_emoji { Role.punctuation } else { fancy?.role else characters.role_of(core) }
  level = fancy?.level else characters.level_of(core)
  Glyph { text, start, base, is_compound, role, level, fancy }
}

// It's written as a character with marks, but is an emoji like any other.
pub fn is_keycap(text: Str) -> Bool {
  core_of(text) is some('0'..='9' | '#' | '*') and text.chars.any(c => c == '\u{20e3}')
}

// The Arabic number sign comes before a digit and shares its glyph, which is a digit all the same.
fn core_of(text: Str) -> Char? {
  text.chars.first_where(c => unicode.category(c) is not :format)
}

fn find_words(glyphs: [Glyph]) -> List<Word> {
  claim never panics
  claim are_words_of(glyphs, result)
  claim every word in result { not word.is_spaced }

  var words = List<Word>()
  for at, glyph in glyphs {
    // Each letter so far is in a word, though the last word may still grow.
    invariant are_words_up_to(glyphs, words, at)
    invariant every word in words { not word.is_spaced }

    if not glyph.role.is_in_words() { continue }

    if edit words.last() is some(word) and word.end == at and word.level == glyph.level {
      word.end += 1
    } else {
      words.push(Word { first: at, end: at + 1, level: glyph.level })
    }
  }

  words
}

pub spec fn end_of(glyph: Glyph) -> Int { glyph.start + glyph.text.size }

// A glyph's base is its first character, and it takes more than that to make a compound.
pub spec fn is_well_formed(glyph: Glyph) -> Bool {
  glyph.text.bytes.decode_char(0) is some((c, size))
    and c == glyph.base
    and size == glyph.base.utf8_size()
    and glyph.text.bytes.is_boundary(size)
    and (size < glyph.text.size or not glyph.is_compound)
}

// Each glyph starts where the one before it ends.
pub spec fn are_in_order(glyphs: [Glyph]) -> Bool {
  (every glyph in glyphs { is_well_formed(glyph) and end_of(glyph) <= 1 << 56 })
    and (every at in 1..glyphs.size { end_of(glyphs[at - 1]) == glyphs[at].start })
    and every late in 0..glyphs.size {
      every early in 0..late { end_of(glyphs[early]) <= glyphs[late].start }
    }
}

// The glyphs cover a text that starts at `offset`, and each holds its own part of it.
pub spec fn are_glyphs_of(text: [u8], offset: Int, glyphs: [Glyph]) -> Bool {
  (every glyph in glyphs { is_cut_from(text, offset, glyph) })
    and if glyphs.size == 0 {
      text.size == 0
    } else {
      glyphs[0].start == offset and end_of(glyphs[glyphs.size - 1]) == offset + text.size
    }
}

pub spec fn is_cut_from(text: [u8], offset: Int, glyph: Glyph) -> Bool {
  offset <= glyph.start
    and end_of(glyph) <= offset + text.size
    and text.is_boundary(glyph.start - offset)
    and text.is_boundary(end_of(glyph) - offset)
    and glyph.text.bytes == text[glyph.start - offset..end_of(glyph) - offset]
}

pub spec fn are_read_by(glyphs: [Glyph], tables: Tables) -> Bool {
  every glyph in glyphs { is_read_by(glyph, tables) }
}

// A fancy glyph is what the tables say, and any other simple one is what Unicode says.
pub spec fn is_read_by(glyph: Glyph, tables: Tables) -> Bool {
  if glyph.is_compound { return glyph.fancy is none }
  glyph.fancy == tables.fancy.get(glyph.base)
    and if glyph.fancy is some(fancy) {
      glyph.role == fancy.role
        and glyph.level == fancy.level
        and fancy.alphabet < tables.alphabets.size
    } else {
      glyph.role == characters.role_of(glyph.base)
        and glyph.level == characters.level_of(glyph.base)
    }
}

pub spec fn are_words_of(glyphs: [Glyph], words: [Word]) -> Bool {
  are_words_up_to(glyphs, words, glyphs.size)
}

// The words are in order, and hold every letter and digit before `end`. Two of them only touch
// where the level changes.
pub spec fn are_words_up_to(glyphs: [Glyph], words: [Word], end: Int) -> Bool {
  end <= glyphs.size
    and (every word in words { word.end <= end and is_word_in(glyphs, word) })
    and (every late in 0..words.size {
      every early in 0..late { words[early].end <= words[late].first }
    })
    and (every at in 1..words.size {
      is_gap(glyphs, words[at - 1].end, words[at].first)
        and (words[at - 1].end < words[at].first
          or glyphs.get(words[at].first - 1)?.level != glyphs.get(words[at].first)?.level)
    })
    and if words.size == 0 {
      is_gap(glyphs, 0, end)
    } else {
      is_gap(glyphs, 0, words[0].first) and is_gap(glyphs, words[words.size - 1].end, end)
    }
}

// A word is letters and digits on one level. A spaced one has a space or a divider between each two
// of them.
pub spec fn is_word_in(glyphs: [Glyph], word: Word) -> Bool {
  word.end <= glyphs.size
    and glyphs[word.first].role.is_in_words()
    and glyphs[word.end - 1].role.is_in_words()
    and every at in word.first..word.end {
      if glyphs[at].role.is_in_words() {
        (if word.is_spaced {
          fits_row(glyphs[at], word.level)
        } else {
          glyphs[at].level == word.level
        }) and (not word.is_spaced or at + 1 == word.end or not glyphs[at + 1].role.is_in_words())
      } else {
        word.is_spaced and is_link(glyphs, at)
      }
    }
}

// What's at `at` may be dropped from a row.
pub spec fn is_link(glyphs: [Glyph], at: Int) -> Bool {
  glyph = glyphs.get(at) else return false
  if glyph.role is :space { promises.is_bare_space(glyph) } else { promises.divides(glyphs, at) }
}

// A row may have an accented letter that isn't raised or lowered with the rest.
pub spec fn fits_row(glyph: Glyph, level: Level) -> Bool {
  glyph.level == level or (glyph.role is :letter and glyph.level is :baseline)
}

// There's no letter or digit from `first` up to `end`.
pub spec fn is_gap(glyphs: [Glyph], first: Int, end: Int) -> Bool {
  0 <= first and end <= glyphs.size and every at in first..end { not glyphs[at].role.is_in_words() }
}
