// Cuts a line into glyphs, and groups those into words and the gaps between them.

import unicode
import ./characters { Level, Origin, Role }
import ./tables { AlphabetId, Fancy, Tables }

// One character as a person sees it, such as a letter with its accents, or a flag.
pub data Glyph {
  text: Str,
  start: Size,  // Its byte offset in the whole source.
  base: Char,
  is_compound: Bool,  // It's more than a base and attachments, as a flag is, so no table has it.
  role: Role,
  level: Level,
  fancy: Fancy?,
}

// The glyphs from `first` up to but not including `end`. Those of a spaced word include its spaces.
pub data Word { first: Size, end: Size, level: Level, is_spaced: Bool = false } where first < end

pub data Line { glyphs: List<Glyph>, words: List<Word> }

// `offset` says where the line starts in the whole source.
pub fn Line.new(text: Str, offset: Size, tables: Tables) -> Line {
  from text

  var glyphs = List<Glyph>(), start = offset
  for cluster in unicode.graphemes(text) {
    glyphs.push(Glyph(cluster, start, tables))
    start += cluster.size
  }

  words = find_words(glyphs)
  Line { glyphs, words }
}

pub fn Line.glyphs_of(self, word: Word) -> [Glyph] { @glyphs[word.first..word.end] }

// The glyphs before word number `at`. The gap after the last word is number `words.size`.
pub fn Line.gap(self, at: Size) -> [Glyph] {
  first = if at == 0 { 0 } else { @words[at - 1].end }
  end = if at == @words.size { @glyphs.size } else { @words[at].first }
  @glyphs[first..end]
}

// Whether gap number `at` keeps words apart, by a blank or by being at an end of the line.
pub fn Line.is_apart(self, at: Size) -> Bool {
  at == 0 or at == @words.size or @gap(at).any(glyph => glyph.role is :space | :tab)
}

pub fn Glyph.end(self) -> Size { @start + @text.size }

pub fn Glyph.is_fancy(self) -> Bool { @fancy is not none }

pub fn Glyph.origin(self) -> Origin? { @fancy?.origin }

pub fn Glyph.reading(self) -> Char { @fancy?.reading else @base }

// Whether it's a space with nothing to see on it, such as an accent, so that it can be dropped.
pub fn Glyph.is_blank(self) -> Bool {
  @role is :space and @text[@base.utf8_size()..].chars.all(unicode.is_default_ignorable)
}

// Whether it's an operator, whatever the tables say that it stands for.
pub fn Glyph.is_operator_itself(self) -> Bool {
  @role is :operator or (@origin() == :symbol and characters.role_of(@base) is :operator)
}

pub fn Glyph.is_in(self, alphabet: AlphabetId, tables: Tables) -> Bool {
  not @is_compound and tables.has(alphabet, @base)
}

fn Glyph.new(text: Str, start: Size, tables: Tables) -> Glyph {
  from text

  (base, size) = text.bytes.decode_char(0) else panic("a grapheme is never empty")
  is_compound = not text[size..].chars.all(characters.is_attachment)
  fancy: Fancy? = if is_compound { none } else { tables.fancy.get(base) }
  core = if is_compound { core_of(text) else base } else { base }
  role = fancy?.role else characters.role_of(core)
  level = fancy?.level else characters.level_of(core)
  Glyph { text, start, base, is_compound, role, level, fancy }
}

// The Arabic number sign comes before a digit and shares its glyph, which is a digit all the same.
fn core_of(text: Str) -> Char? {
  text.chars.first_where(c => unicode.category(c) is not :format)
}

fn find_words(glyphs: [Glyph]) -> List<Word> {
  var words = List<Word>()
  for at, glyph in glyphs {
    if not glyph.role.is_in_words() { continue }

    if edit words.last() is some(word) and word.end == at and word.level == glyph.level {
      word.end += 1
    } else {
      words.push(Word { first: at, end: at + 1, level: glyph.level })
    }
  }

  words
}
