// Looks at a word's own letters, without regard to what's around it.

part proofs/lettering

import unicode
import ./characters
import ./lines { Glyph }
import ./promises
import ./real_scripts { is_in_a_real_script, reads_in_one_script }
import ./tables { AlphabetId, Tables }

// An `ordinary` word has no letters but everyday ones and symbols. A `genuine` one has unusual
// letters, but they mean what they are.
pub type Lettering = ordinary | genuine | styled(Styled) | borrowed(Borrowed)

pub data Styled {
  count: Size,            // Of styled letters and digits.
  has_one_letter: Bool,   // Just one of them is a letter.
  is_mixed: Bool,         // No one alphabet has them all.
  is_in_long_word: Bool,  // As the 𝓗 of 𝓗ello is.
  is_small_number: Bool,  // It starts with a raised or lowered digit.
}

// A word that's spelled with real letters or symbols, chosen for their looks.
pub data Borrowed {
  has_one_letter: Bool,  // Fancy or not.
  is_telling: Bool,      // It has two different fancy letters, and not both are everyday ones.
  is_phonetic: Bool,     // Its fancy letters are all from the phonetic alphabet.
}

pub fn Lettering.has_one_letter(self) -> Bool {
  match self {
    :ordinary | :genuine => false
    :styled(styled) => styled.has_one_letter
    :borrowed(borrowed) => borrowed.has_one_letter
  }
}

// Shorter words with one styled letter, such as 𝑛th, are likelier to be mathematics.
const long_word = 4

// Returns the first alphabet that could have written a word, if the word has any fancy letters.
// Failing that, it's the first that has all of those.
pub fn alphabet_of(word: [Glyph], is_spaced: Bool, tables: Tables) -> AlphabetId? {
  proved require every glyph in word { glyph.role.is_in_words() }

  claim never panics
  claim tables.has_id(result)
  claim if result is some(id) {
    any glyph in word { is_listed(glyph, id, tables) }
  }

  first = try word.first_where(glyph => glyph.is_fancy())?.fancy?.alphabet
  for alphabet in first..tables.alphabets.size {
    if is_written_in(word, is_spaced, alphabet, tables) { return alphabet }
  }

  for alphabet in first..tables.alphabets.size {
    if has_fancy_letters(word, alphabet, tables) { return alphabet }
  }

  none
}

// Whether an alphabet could have written a word. Styled letters may be just a part of their word,
// as in un𝐛𝐞𝐥𝐢𝐞𝐯able, but a row has to be all the alphabet's, or only a part would be closed up.
// Few alphabets have accented letters, so those don't count.
pub fn is_written_in(word: [Glyph], is_spaced: Bool, alphabet: AlphabetId, tables: Tables) -> Bool {
  if is_spaced {
    return word.all(
      glyph => not glyph.role.is_in_words() or glyph.is_in(alphabet, tables) or glyph.is_accented()
    )
  }

  has_fancy_letters(word, alphabet, tables)
    and (is_styled(word, alphabet, tables) or can_spell(word, alphabet, tables))
}

pub fn has_fancy_letters(word: [Glyph], alphabet: AlphabetId, tables: Tables) -> Bool {
  word.all(glyph => not glyph.is_fancy() or glyph.is_in(alphabet, tables))
}

fn is_styled(word: [Glyph], alphabet: AlphabetId?, tables: Tables) -> Bool {
  word.all(glyph => {
    fancy = glyph.fancy else return true
    fancy.origin is :styled and not tables.is_flipped(alphabet else fancy.alphabet)
  })
}

fn can_spell(word: [Glyph], alphabet: AlphabetId, tables: Tables) -> Bool {
  word.all(glyph => glyph.is_in(alphabet, tables) or may_be_left_plain(glyph))
}

// Whether an alphabet has all of a word's letters, apart from accented ones if it `allows_accents`.
// Many alphabets have no digits, so numbers stay plain in the middle of their text.
pub fn is_spelled_by(
  word: [Glyph],
  alphabet: AlphabetId,
  tables: Tables,
  allows_accents: Bool = true,
) -> Bool {
  word.all(glyph => {
    not glyph.role.is_in_words()
      or glyph.base.is_digit()
      or glyph.is_in(alphabet, tables)
      or (allows_accents and glyph.is_accented())
  })
}

pub fn lettering_of(word: [Glyph], alphabet: AlphabetId?, tables: Tables) -> Lettering {
  proved require lines.are_read_by(word, tables) and tables.has_id(alphabet)
  proved require if alphabet is some(id) {
    any glyph in word { is_listed(glyph, id, tables) }
  }

  claim never panics
  claim terminates
  claim tells_of(result, word)

  proof lone_letter_is_counted(word)

  if not word.any(is_unusual) { return :ordinary }

  // Cleaning just a part of ²³ would turn a number into a power.
  if word[0].level.is_small() and not word.all(glyph => glyph.is_fancy()) { return :genuine }

  if has_marker_after_number(word) { return :genuine }

  if is_styled(word, alphabet, tables) {
    return if reads_in_one_script(word) { :styled(styled(word, alphabet)) } else { :genuine }
  }

  borrower = alphabet else return :genuine
  is_genuine = word[0].level.is_small()
    or is_in_a_real_script(word, borrower, tables)
    or not can_spell(word, borrower, tables)
  if is_genuine { :genuine } else { :borrowed(borrowed(word)) }
}

fn styled(word: [Glyph], alphabet: AlphabetId?) -> Styled {
  Styled {
    count: word.count(glyph => glyph.is_fancy()),
    has_one_letter: word.count(glyph => glyph.is_fancy() and glyph.role is :letter) == 1,
    is_mixed: alphabet is none,

    // A styled letter at the very end is likelier to be an argument, as in cos𝜃.
    is_in_long_word: letter_count(word) >= long_word and not word[word.size - 1].is_fancy(),
    is_small_number: word[0].level.is_small() and word[0].role is :digit,
  }
}

fn borrowed(word: [Glyph]) -> Borrowed {
  unusual = word.first_where(is_unusual) else panic("a borrowed word has an unusual letter")
  Borrowed {
    has_one_letter: letter_count(word) == 1,
    is_telling: word.any(glyph => {
      glyph.origin() is some(:styled | :borrowed | :everyday) and glyph.base != unusual.base
    }),
    is_phonetic: word.all(
      glyph => not glyph.is_fancy() or characters.is_phonetic_letter(glyph.base)
    ),
  }
}

fn letter_count(word: [Glyph]) -> Int { word.count(glyph => glyph.role is :letter) }

fn is_unusual(glyph: Glyph) -> Bool { glyph.origin() is some(:styled | :borrowed) }

// A circled digit after a number marks a footnote, as a raised one does, so 5①② isn't 512.
pub fn has_marker_after_number(word: [Glyph]) -> Bool {
  for at in 1..word.size {
    if word[at].role is :digit and word[at - 1].role is :digit {
      is_marker = unicode.category(word[at].base) is :other_number
      if is_marker and unicode.is_digit(word[at - 1].base) { return true }
    }
  }

  false
}

// Alphabets often lack digits, capitals and accented letters, as in Cᴀғé. Any other letter that
// isn't the alphabet's shows that the word was never written in it, as the ŋ of ɹɪŋ does.
fn may_be_left_plain(glyph: Glyph) -> Bool {
  glyph.base is '0'..='9' | 'A'..='Z' or characters.is_accented_latin(glyph.base)
}

// Nothing that should protect a word has been overlooked.
pub spec fn tells_of(lettering: Lettering, word: [Glyph]) -> Bool {
  (if promises.is_foreign(word) { lettering is :genuine })
    and (if every glyph in word { glyph.fancy is none } { lettering is :ordinary })
    and (if lettering is :styled(_) | :borrowed(_) { promises.could_be_decoration(word) })
    and if promises.is_lone_letter(word) {
      lettering is :genuine
        | :styled(Styled { has_one_letter: true, .. })
        | :borrowed(Borrowed { has_one_letter: true, .. })
    }
}

pub spec fn is_listed(glyph: Glyph, alphabet: AlphabetId, tables: Tables) -> Bool {
  table = tables.alphabets.get(alphabet) else return false
  not glyph.is_compound and table.readings.has(glyph.base)
}
