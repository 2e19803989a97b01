// Ties the promises' lone letters to what the code counts.

part of lettering

proof fn lone_letter_is_counted(word: [Glyph]) {
  claim if promises.is_lone_letter(word) {
    word.count(glyph => glyph.role is :letter) == 1
      and word.count(glyph => glyph.is_fancy() and glyph.role is :letter) == 1
  }
}
