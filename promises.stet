// Says which letters have to come through cleaning as they are. It's all in terms of glyphs, so
// that it owes nothing to the code that finds words, rows and phrases, or that judges them.

import unicode
import ./characters { script_of }
import ./lines { Glyph, is_gap }
import ./tables { Tables }

// The source's bytes from `start` up to `end` are clear of every glyph that has to stay.
pub spec fn spares(glyphs: [Glyph], start: Int, end: Int, tables: Tables) -> Bool {
  opaque
  every at, glyph in glyphs {
    if must_stay(glyphs, at, tables) { lines.end_of(glyph) <= start or end <= glyph.start }
  }
}

pub spec fn must_stay(glyphs: [Glyph], at: Int, tables: Tables) -> Bool {
  opaque
  any first in 0..=at {
    any end in at + 1..=glyphs.size {
      is_word(glyphs, first, end) and word_must_stay(glyphs, first, end, tables)
    }
  }
}

pub spec fn word_must_stay(glyphs: [Glyph], first: Int, end: Int, tables: Tables) -> Bool {
  if not 0 <= first < end <= glyphs.size { return false }

  // A word of one letter may be part of a row that's spaced out.
  word = glyphs[first..end]
  (is_lone_letter(word) and is_beside_operator(glyphs, first, end))
    or is_exponent(glyphs, first)
    or (word.size > 1 and (is_foreign(word) or is_plain(word, tables)))
}

// The glyphs from `first` up to `end` are letters and digits on one level, and no others join them.
pub spec fn is_line(source: [u8], start: Int, end: Int) -> Bool {
  0 <= start <= end <= source.size
    and source.is_boundary(start)
    and source.is_boundary(end)
    and starts_line(source, start)
    and (end == source.size or line_break_size(source, end) > 0)
}

pub spec fn starts_line(source: [u8], start: Int) -> Bool {
  start == 0 or any at in 0..start { line_break_size(source, at) == start - at }
}

pub spec fn line_break_size(source: [u8], at: Int) -> Int {
  if not 0 <= at < source.size or not utf8_whole(source, at) { return 0 }
  is_break = utf8_point(source, at) is 0xa..=0xd | 0x85 | 0x2028 | 0x2029
  if is_break { utf8_width(source[at]) } else { 0 }
}

pub spec fn is_word(glyphs: [Glyph], first: Int, end: Int) -> Bool {
  0 <= first < end <= glyphs.size
    and (every at in first..end { is_on(glyphs, at, glyphs[first].level) })
    and not is_on(glyphs, first - 1, glyphs[first].level)
    and not is_on(glyphs, end, glyphs[first].level)
}

pub spec fn is_on(glyphs: [Glyph], at: Int, level: characters.Level) -> Bool {
  0 <= at < glyphs.size and glyphs[at].role is :letter | :digit and glyphs[at].level == level
}

// It has one letter, which is styled. It may have digits too, as 2𝑥 does.
pub spec fn is_lone_letter(word: [Glyph]) -> Bool {
  any at in 0..word.size {
    word[at].role is :letter
      and word[at].fancy?.origin == :styled
      and every other in 0..word.size { other == at or word[other].role is :digit }
  }
}

// Spaces, brackets and other punctuation may come between them.
pub spec fn is_beside_operator(glyphs: [Glyph], first: Int, end: Int) -> Bool {
  any at in 0..glyphs.size {
    is_operator(glyphs, at)
      and ((at < first and is_gap(glyphs, at, first)) or (at >= end and is_gap(glyphs, end, at)))
  }
}

pub spec fn is_operator(glyphs: [Glyph], at: Int) -> Bool {
  glyph = glyphs.get(at) else return false
  if is_bullet(glyphs, at) { return false }
  glyph.role is :operator or (glyph.role is :separator and not is_hyphen(glyphs, at))
}

pub spec fn is_hyphen(glyphs: [Glyph], at: Int) -> Bool {
  glyph = glyphs.get(at) else return false
  (glyph.fancy?.reading else glyph.base) == '-'
    and glyphs.get(at - 1)?.role is some(:letter | :digit)
    and glyphs.get(at + 1)?.role is some(:letter | :digit)
}

pub spec fn is_bullet(glyphs: [Glyph], at: Int) -> Bool {
  0 <= at < glyphs.size - 1
    and glyphs[at].base is '-' | '*'
    and glyphs[at + 1].role is :space
    and every before in 0..at { glyphs[before].role is :space | :tab }
}

// What starts at `first` is raised, and follows a digit that isn't. If it starts with a digit
// itself, spaces and punctuation may come between them.
pub spec fn is_exponent(glyphs: [Glyph], first: Int) -> Bool {
  is_on(glyphs, first, :raised) and any before in 0..first {
    glyphs[before].role is :digit
      and glyphs[before].level is not :raised
      and (before == first - 1
        or (glyphs[first].role is :digit and is_gap(glyphs, before + 1, first)))
  }
}

// All its letters are from one script other than Latin, and a table has borrowed some of them.
// characters.tests shows that every such letter counts as `borrowed`, unless it's raised or
// lowered.
pub spec fn is_foreign(word: [Glyph]) -> Bool {
  (any glyph in word { glyph.fancy is not none }) and every glyph in word {
    unicode.is_letter(glyph.base)
      and glyph.fancy?.origin is none | some(:borrowed)
      and script_of(glyph.base) is not :latin | :common
      and script_of(glyph.base) == script_of(word[0].base)
  }
}

// It has nothing fancy, and has a letter that no table lists.
pub spec fn is_plain(word: [Glyph], tables: Tables) -> Bool {
  (every glyph in word { glyph.fancy is none }) and any glyph in word {
    unicode.is_letter(glyph.base)
      and every table in tables.alphabets { not table.readings.has(glyph.base) }
  }
}
