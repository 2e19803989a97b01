// Ties the promises' lone letters to what the code counts.

part of lettering

proof fn lone_letter_is_counted(word: [Glyph]) {
  claim if promises.is_lone_letter(word) {
    word.count(glyph => glyph.role is :letter) == 1
      and word.count(glyph => glyph.is_fancy() and glyph.role is :letter) == 1
  }
}

// A word has what protects it, even if it's judged without its list numbers.
pub proof fn list_numbers_hide_nothing(lettering: Lettering, word: [Glyph]) {
  claim if tells_of(lettering, word.filter(glyph => not glyph.is_list_number)) {
    tells_of(lettering, word)
  }

  rest = word.filter(glyph => not glyph.is_list_number)
  prove every c: Char {
    if characters.is_circled_number(c) { not unicode.is_letter(c) and not unicode.is_digit(c) }
  }

  prove if promises.is_foreign(word) { rest == word }
  prove if promises.is_lone_letter(word) { promises.is_lone_letter(rest) }
}
