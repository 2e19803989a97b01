// A fancy digit with a keycap's mark is a digit until it's cleaned, and an emoji after that. It
// then no longer keeps the words beside it as a digit does, so a second cleaning might change them.

import ./lines { Glyph, Line, Word }

const mark = "\u{20e3}"

// Searching the line's `text` first is much faster than asking each glyph.
pub fn may_make_keycap(text: Str, line: Line) -> Bool {
  text.contains(mark) and line.glyphs.any(may_become_keycap)
}

// Whether it has a keycap's mark, but isn't a keycap yet.
fn may_become_keycap(glyph: Glyph) -> Bool {
  not glyph.is_compound and glyph.text.size > glyph.base.utf8_size() and glyph.text.contains(mark)
}

// Whether a word has to stay, because it has such a digit at one end, and no space parts that from
// a raised or lowered letter.
pub fn holds_word(word: Word, line: Line) -> Bool {
  if word.level.is_small() { return false }

  if may_become_keycap(line.glyphs[word.first]) {
    if is_small_letter(line.glyphs[..word.first].last_where(is_word_or_blank)) { return true }
  }

  may_become_keycap(line.glyphs[word.end - 1])
    and is_small_letter(line.glyphs[word.end..].first_where(is_word_or_blank))
}

fn is_word_or_blank(glyph: Glyph) -> Bool { glyph.role is :letter | :digit | :space | :tab }

fn is_small_letter(glyph: Glyph?) -> Bool {
  glyph is some(each) and each.role is :letter and each.level.is_small()
}
