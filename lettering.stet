// Looks at a word's own letters, without regard to what's around it.

import ./lines { Glyph }
import ./tables { AlphabetId, Tables }

// A `genuine` word has fancy letters, but they mean what they are.
pub type Lettering = ordinary | genuine | styled(Styled)

pub data Styled {
  count: Size,            // Of styled letters and digits.
  is_lone: Bool,          // Just one of them is a letter.
  is_mixed: Bool,         // No one alphabet has them all.
  is_in_long_word: Bool,  // As the 𝓗 of 𝓗ello is.
  is_small_number: Bool,  // It starts with a raised or lowered digit.
}

// Shorter words with one styled letter, such as 𝑛th, are likelier to be mathematics.
const long_word = 4

// Returns the first alphabet that has all of a word's fancy letters, if it has any.
pub fn alphabet_of(word: [Glyph], tables: Tables) -> AlphabetId? {
  first = try (try word.first_where(glyph => glyph.is_fancy())).alphabet
  for alphabet in first..tables.alphabets.size {
    if word.all(glyph => not glyph.is_fancy() or glyph.is_in(alphabet, tables)) { return alphabet }
  }

  none
}

pub fn lettering_of(word: [Glyph], alphabet: AlphabetId?) -> Lettering {
  count = word.count(glyph => glyph.is_fancy())
  if count == 0 { return :ordinary }

  // Cleaning just a part of ²³ would turn a number into a power.
  is_small = word[0].level.is_small()
  if is_small and count < word.size { return :genuine }

  // A styled letter at the very end is likelier to be an argument, as in cos𝜃.
  is_in_long_word =
    word.count(glyph => glyph.role is :letter) >= long_word and not word[word.size - 1].is_fancy()
  is_lone = word.count(glyph => glyph.is_fancy() and glyph.role is :letter) == 1
  is_small_number = is_small and word[0].role is :digit
  :styled(Styled { count, is_lone, is_mixed: alphabet is none, is_in_long_word, is_small_number })
}
