// Says what a replacement may be, and which letters have to come through cleaning as they are. It's
// all in terms of glyphs, so that it owes nothing to the code that finds words, rows and phrases,
// or that judges them.

import unicode
import ./characters { script_of }
import ./lines { Glyph, Line, is_gap }
import ./spans { Replacement }
import ./tables { Table, Tables }

// It replaces part of a line with what that reads as, and spares what has to stay in that line.
pub spec fn is_sound(source: Str, each: Replacement, tables: Tables) -> Bool {
  opaque
  any start in 0..=each.start {
    any end in each.end..=source.size {
      is_line(source.bytes, start, end)
        and Line(source[start..end], start, tables) returns _
        and is_reading(each, Line(source[start..end], start, tables).glyphs, tables)
        and spares(Line(source[start..end], start, tables).glyphs, each, tables)
    }
  }
}

// It replaces whole glyphs with what one of the tables says, and has that table's style.
pub spec fn is_reading(each: Replacement, glyphs: [Glyph], tables: Tables) -> Bool {
  opaque
  any first in 0..glyphs.size {
    any end in first + 1..=glyphs.size {
      any table in tables.alphabets {
        any dropped: Set<Int> { is_reading_of(each, glyphs, first, end, table, dropped) }
      }
    }
  }
}

pub spec fn is_reading_of(
  each: Replacement,
  glyphs: [Glyph],
  first: Int,
  end: Int,
  table: Table,
  dropped: Set<Int>,
) -> Bool {
  0 <= first < end <= glyphs.size
    and each.start == glyphs[first].start
    and each.end == lines.end_of(glyphs[end - 1])
    and each.style == table.style
    and each.was_flipped == table.is_flipped
    and each.was_spaced == (any at in first..end { dropped.has(at) })
    and (every at in first..end {
      if dropped.has(at) {
        is_bare_space(glyphs[at]) or (first < at < end - 1 and divides(glyphs, at))
      }
    })
    and utf8_chars(each.plain.bytes) == spelled(glyphs, first, end, table, dropped)
}

pub spec fn is_bare_space(glyph: Glyph) -> Bool {
  opaque
  rest = glyph.text.slice(glyph.base.utf8_size(), glyph.text.size) else return false
  glyph.role is :space and every c in rest.chars { unicode.is_default_ignorable(c) }
}

// It's a divider that's all there is between two lone letters or digits, and it comes again on the
// far side of one of them. It's no operator such as +, nor one such as - next to a styled letter.
pub spec fn divides(glyphs: [Glyph], at: Int) -> Bool {
  0 < at < glyphs.size - 1
    and is_divider(glyphs[at])
    and is_word(glyphs, at - 1, at)
    and is_word(glyphs, at + 1, at + 2)
    and (glyphs.get(at - 2)?.base == glyphs[at].base or glyphs.get(at + 2)?.base == glyphs[at].base)
    and (glyphs[at].role is :punctuation
      or (glyphs[at].role is :separator
        and glyphs[at - 1].fancy?.origin != :styled
        and glyphs[at + 1].fancy?.origin != :styled))
}

// It's a symbol or a keycap, and none of the marks that punctuate a sentence.
pub spec fn is_divider(glyph: Glyph) -> Bool {
  opaque
  characters.is_divider(glyph.base) or lines.is_keycap(glyph.text)
}

// The code points that the glyphs from `first` up to `end` read as, apart from those that are
// dropped.
pub spec fn spelled(
  glyphs: [Glyph],
  first: Int,
  end: Int,
  table: Table,
  dropped: Set<Int>,
) -> [Int] {
  decreases end - first

  if not 0 <= first < end <= glyphs.size { return [] }
  if table.is_flipped {
    spelled(glyphs, first + 1, end, table, dropped)
      + if dropped.has(first) { [] } else { reading_of(glyphs[first], table) }
  } else {
    spelled(glyphs, first, end - 1, table, dropped)
      + if dropped.has(end - 1) { [] } else { reading_of(glyphs[end - 1], table) }
  }
}

// A letter keeps all its marks, and only loses an emoji selector. In flipped text, what's raised or
// lowered stays as it is.
pub spec fn reading_of(glyph: Glyph, table: Table) -> [Int] {
  opaque
  chars = utf8_chars(glyph.text.bytes)
  if glyph.is_compound or chars.size == 0 { return chars }
  if table.is_flipped and glyph.level is :raised | :lowered { return chars }
  reading = table.readings.get(glyph.base) else return chars
  [Int(reading)] + without_selectors(chars[1..])
}

pub spec fn without_selectors(chars: [Int]) -> [Int] {
  chars.filter(c => c != 0xfe0e and c != 0xfe0f)
}

// It's clear of every glyph that has to stay.
pub spec fn spares(glyphs: [Glyph], each: Replacement, tables: Tables) -> Bool {
  opaque
  every at, glyph in glyphs {
    if must_stay(glyphs, at, is_flipped_phrase(each, glyphs), tables) {
      lines.end_of(glyph) <= each.start or each.end <= glyph.start
    }
  }
}

// It's flipped, and holds a whole word or row that shows it. Letters of one real script never do,
// so they can't be taken for flipped digits unless there's something else beside them.
pub spec fn is_flipped_phrase(each: Replacement, glyphs: [Glyph]) -> Bool {
  opaque
  each.was_flipped and any first in 0..glyphs.size {
    any end in first + 1..=glyphs.size {
      each.start <= glyphs[first].start
        and lines.end_of(glyphs[end - 1]) <= each.end
        and shows_decoration(glyphs, first, end)
    }
  }
}

pub spec fn shows_decoration(glyphs: [Glyph], first: Int, end: Int) -> Bool {
  opaque
  if not 0 <= first < end <= glyphs.size { return false }
  (is_word(glyphs, first, end) and could_be_decoration(glyphs[first..end]))
    or (is_row(glyphs, first, end) and could_be_decoration(letters_of_row(glyphs[first..end])))
}

// It has a styled or borrowed letter or digit, and isn't all from one real script.
pub spec fn could_be_decoration(word: [Glyph]) -> Bool {
  (any glyph in word { glyph.fancy?.origin is some(:styled | :borrowed) }) and not is_foreign(word)
}

// It's all spaces, dividers and words of one letter or digit.
pub spec fn is_row(glyphs: [Glyph], first: Int, end: Int) -> Bool {
  0 <= first and end <= glyphs.size and every at in first..end {
    glyphs[at].role is :space or divides(glyphs, at) or is_word(glyphs, at, at + 1)
  }
}

pub spec fn letters_of_row(row: [Glyph]) -> [Glyph] {
  row.filter(glyph => glyph.role.is_in_words()).filter(glyph => not glyph.is_accented())
}

// `is_flipped` says whether the span that the glyph has to stay out of is a flipped phrase.
pub spec fn must_stay(glyphs: [Glyph], at: Int, is_flipped: Bool, tables: Tables) -> Bool {
  opaque
  any first in 0..=at {
    any end in at + 1..=glyphs.size {
      is_word(glyphs, first, end) and word_must_stay(glyphs, first, end, is_flipped, tables)
    }
  }
}

pub spec fn word_must_stay(
  glyphs: [Glyph],
  first: Int,
  end: Int,
  is_flipped: Bool,
  tables: Tables,
) -> Bool {
  if not 0 <= first < end <= glyphs.size { return false }

  // A flipped span may carry an exponent along, but `reading_of` doesn't let it change one.
  if is_flipped and leads_up_to_word(glyphs, first) { return false }

  // A word of one letter may be part of a row that's spaced out, unless it's plainly a real one.
  word = glyphs[first..end]
  (is_lone_letter(word) and is_beside_operator(glyphs, first, end))
    or is_exponent(glyphs, first)
    or (word.size > 1 and is_plain(word, tables))
    or (not is_flipped and is_real(word, glyphs, tables))
    or (word.size > 1
      and is_foreign(word)
      and not (is_flipped and may_be_digits(word, glyphs, tables)))
}

// The bytes from `start` up to `end` have a line break, or an end of the source, on each side.
pub spec fn is_line(source: [u8], start: Int, end: Int) -> Bool {
  0 <= start <= end <= source.size
    and source.is_boundary(start)
    and source.is_boundary(end)
    and starts_line(source, start)
    and (end == source.size or line_break_size(source, end) > 0)
}

pub spec fn starts_line(source: [u8], start: Int) -> Bool {
  start == 0 or any at in 0..start { line_break_size(source, at) == start - at }
}

pub spec fn line_break_size(source: [u8], at: Int) -> Int {
  if not 0 <= at < source.size or not utf8_whole(source, at) { return 0 }
  is_break = utf8_point(source, at) is 0xa..=0xd | 0x85 | 0x2028 | 0x2029
  if is_break { utf8_width(source[at]) } else { 0 }
}

// The glyphs from `first` up to `end` are letters and digits on one level, and no others join them.
pub spec fn is_word(glyphs: [Glyph], first: Int, end: Int) -> Bool {
  0 <= first < end <= glyphs.size
    and (every at in first..end { is_on(glyphs, at, glyphs[first].level) })
    and not is_on(glyphs, first - 1, glyphs[first].level)
    and not is_on(glyphs, end, glyphs[first].level)
}

pub spec fn is_on(glyphs: [Glyph], at: Int, level: characters.Level) -> Bool {
  0 <= at < glyphs.size and glyphs[at].role is :letter | :digit and glyphs[at].level == level
}

// It has one letter, which is styled. It may have digits too, as 2𝑥 does.
pub spec fn is_lone_letter(word: [Glyph]) -> Bool {
  any at in 0..word.size {
    word[at].role is :letter
      and word[at].fancy?.origin == :styled
      and every other in 0..word.size { other == at or word[other].role is :digit }
  }
}

// Spaces, brackets and other punctuation may come between them.
pub spec fn is_beside_operator(glyphs: [Glyph], first: Int, end: Int) -> Bool {
  any at in 0..glyphs.size {
    is_operator(glyphs, at)
      and ((at < first and is_gap(glyphs, at, first)) or (at >= end and is_gap(glyphs, end, at)))
  }
}

pub spec fn is_operator(glyphs: [Glyph], at: Int) -> Bool {
  glyph = glyphs.get(at) else return false
  if is_bullet(glyphs, at) { return false }
  glyph.role is :operator or (glyph.role is :separator and not is_hyphen(glyphs, at))
}

// One that ties two words together may be a minus sign, but that's only tested.
pub spec fn is_hyphen(glyphs: [Glyph], at: Int) -> Bool {
  glyph = glyphs.get(at) else return false
  (glyph.fancy?.reading else glyph.base) is '-' | '\u{2010}' | '\u{2011}'
    and glyphs.get(at - 1)?.role is some(:letter | :digit)
    and glyphs.get(at + 1)?.role is some(:letter | :digit)
}

pub spec fn is_bullet(glyphs: [Glyph], at: Int) -> Bool {
  0 <= at < glyphs.size - 1
    and glyphs[at].base is '-' | '\u{2010}' | '\u{2011}' | '*'
    and glyphs[at + 1].role is :space
    and every before in 0..at { glyphs[before].role is :space | :tab }
}

// What starts at `first` is raised, and follows a digit that isn't. If it starts with a digit
// itself, spaces and punctuation may come between them.
pub spec fn is_exponent(glyphs: [Glyph], first: Int) -> Bool {
  is_on(glyphs, first, :raised) and any before in 0..first {
    glyphs[before].role is :digit
      and glyphs[before].level is not :raised
      and (before == first - 1
        or (glyphs[first].role is :digit and is_gap(glyphs, before + 1, first)))
  }
}

// What's at `at` is in an exponent or an index that touches the start of a word, and no other.
pub spec fn leads_up_to_word(glyphs: [Glyph], at: Int) -> Bool {
  opaque
  any first in 0..=at {
    any end in at + 1..glyphs.size { is_leading_exponent(glyphs, first, end) }
  }
}

// From `first` up to `end` there's no blank, and every letter and digit is raised or lowered. A
// word on the baseline touches that at `end`. Before it is just punctuation, an operator or a
// blank.
pub spec fn is_leading_exponent(glyphs: [Glyph], first: Int, end: Int) -> Bool {
  0 <= first < end
    and is_on(glyphs, end, :baseline)
    and glyphs[end - 1].level.is_small()
    and (first == 0
      or not (glyphs[first - 1].role.is_in_words() or glyphs[first - 1].level.is_small()))
    and has_only_small_words(glyphs, first, end)
}

pub spec fn has_only_small_words(glyphs: [Glyph], first: Int, end: Int) -> Bool {
  0 <= first and end <= glyphs.size and every at in first..end {
    glyphs[at].level.is_small() or glyphs[at].role is :operator | :separator | :punctuation
  }
}

// It's all letters and digits of one script other than Latin, and a table has borrowed some of
// them. characters.tests shows that each of those counts as `borrowed`, unless it's raised or
// lowered.
pub spec fn is_foreign(word: [Glyph]) -> Bool {
  (any glyph in word { glyph.fancy is not none }) and every glyph in word {
    (unicode.is_letter(glyph.base) or unicode.is_digit(glyph.base))
      and glyph.fancy?.origin is none | some(:borrowed)
      and script_of(glyph.base) is not :latin | :common
      and script_of(glyph.base) == script_of(word[0].base)
  }
}

// It's foreign, and its line has a letter of the same script that no table lists.
pub spec fn is_real(word: [Glyph], glyphs: [Glyph], tables: Tables) -> Bool {
  is_foreign(word) and has_writing_in(script_of(word[0].base), glyphs, tables)
}

// The one exception for a foreign word, in a flipped phrase. It's all letters that a flipped table
// reads as digits, and the tables list every letter of its script that's on the line.
pub spec fn may_be_digits(word: [Glyph], glyphs: [Glyph], tables: Tables) -> Bool {
  reads_as_digits(word, tables) and every glyph in word {
    unicode.is_letter(glyph.base) and not has_writing_in(script_of(glyph.base), glyphs, tables)
  }
}

pub spec fn reads_as_digits(word: [Glyph], tables: Tables) -> Bool {
  any table in tables.alphabets {
    table.is_flipped and every glyph in word { table.readings.get(glyph.base) is some('0'..='9') }
  }
}

pub spec fn has_writing_in(script: unicode.Script, glyphs: [Glyph], tables: Tables) -> Bool {
  any glyph in glyphs {
    any c in glyph.text.chars {
      unicode.is_letter(c)
        and script_of(c) == script
        and every table in tables.alphabets { not table.readings.has(c) }
    }
  }
}

// It has nothing fancy, and has a letter that no table lists.
pub spec fn is_plain(word: [Glyph], tables: Tables) -> Bool {
  (every glyph in word { glyph.fancy is none }) and any glyph in word {
    unicode.is_letter(glyph.base)
      and every table in tables.alphabets { not table.readings.has(glyph.base) }
  }
}
