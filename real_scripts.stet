// Tells the letters of real scripts from the lookalikes that decoration borrows from them. Some
// words show it by themselves, and for the rest it takes other writing on their line.

import unicode { Script }
import ./characters { script_of }
import ./lettering
import ./lines { Glyph, Line, Word }
import ./promises
import ./tables { AlphabetId, Tables }

// This is false for Δ𝑥, and for a Russian word that has a styled Latin letter in it.
pub fn reads_in_one_script(word: [Glyph]) -> Bool {
  scripts = word.filter_map(glyph => {
    script = script_of(glyph.reading())
    if glyph.role is :letter and script is not :common { script } else { none }
  })

  scripts.all(script => script == scripts[0])
}

// Whether the letters that the alphabet could claim are all from one script, other than Latin.
// Decoration gives itself away by mixing scripts, as нєℓℓσ does.
pub fn is_in_a_real_script(word: [Glyph], alphabet: AlphabetId, tables: Tables) -> Bool {
  proved require alphabet < tables.alphabets.size

  claim never panics
  claim if promises.is_foreign(word)
      and any glyph in word { lettering.is_listed(glyph, alphabet, tables) } {
    result
  }

  scripts = word.filter_map(glyph => {
    is_claimed = shows_its_script(glyph.base) and glyph.is_in(alphabet, tables)
    if is_claimed { script_of(glyph.base) } else { none }
  })

  scripts.all(script => script is not :latin | :common and script == scripts[0])
    and not scripts.is_empty()
}

// Whether a word has two or more letters, and all are from one script other than Latin. A symbol
// that stands for a letter, as the ∀ of ᗡ∀ᗡ does, is from no script. Accented letters don't count.
pub fn is_real_word(word: [Glyph]) -> Bool {
  claim never panics
  claim if promises.is_foreign(word)
      and word.size > 1
      and every glyph in word { glyph.role.is_in_words() } {
    result
  }

  scripts = word.filter_map(glyph => {
    is_plain = not glyph.role.is_in_words() or glyph.base.is_digit() or glyph.is_accented()
    if is_plain { none } else { script_of(glyph.base) }
  })

  scripts.size > 1
    and scripts.all(script => script is not :latin | :common and script == scripts[0])
}

// Most scripts share their digits, but some have their own, as Thai has ๒ and ๓.
fn shows_its_script(c: Char) -> Bool {
  unicode.is_letter(c) or (unicode.is_digit(c) and script_of(c) is not :common)
}

// Returns the scripts that the line has real writing in, as a letter that no table lists shows.
// A to Z don't count, since they're in most posts, and English has no letter that's a flipped
// digit.
pub fn scripts_in(line: Line, tables: Tables) -> Set<Script> {
  claim never panics
  claim terminates
  claim are_scripts_of(result, line, tables)

  var scripts = Set<Script>()
  for glyph in line.glyphs { add_scripts(edit scripts, glyph.text, tables) }

  scripts
}

fn add_scripts(edit scripts: Set<Script>, text: Str, tables: Tables) {
  claim never panics
  claim terminates
  claim every script in old scripts { scripts.has(script) }
  claim every c in text.chars { is_noted(c, scripts, tables) }

  for c in text.chars {
    invariant every each in text.chars {
      is_noted(each, scripts, tables) or any later in _rest.chars { later == each }
    }

    if characters.is_ascii(c) or not unicode.is_letter(c) { continue }
    if script_of(c) is not :common and not tables.lists(c) { scripts.add(script_of(c)) }
  }
}

// Whether it's a script's own digit, such as ๒, or a letter of one of the line's `scripts`.
pub fn is_real_writing(glyph: Glyph, scripts: Set<Script>) -> Bool {
  script = script_of(glyph.base)
  if unicode.is_letter(glyph.base) { return scripts.has(script) }
  is_number =
    unicode.is_digit(glyph.base) or unicode.category(glyph.base) is :letter_number | :other_number
  is_number and script is not :common
}

// Whether it's a row or a lone letter, and has a foreign letter of a script that `is_wanted`.
pub fn has_foreign_letter(
  word: Word,
  is_wanted: pure fn(Script) -> Bool,
  line: Line,
  tables: Tables,
) -> Bool {
  (word.is_spaced or word.is_single()) and line.glyphs_of(word).any(glyph => {
    is_foreign_letter(glyph, tables) and is_wanted(script_of(glyph.base))
  })
}

// Whether a table lists it, and it's from a script other than Latin. A styled form, such as the
// raised ᵠ, is from none.
fn is_foreign_letter(glyph: Glyph, tables: Tables) -> Bool {
  has_table = glyph.is_fancy() or (not characters.is_ascii(glyph.base) and tables.lists(glyph.base))
  has_table
    and glyph.origin() != :styled
    and script_of(glyph.base) is not :latin | :common
    and shows_its_script(glyph.base)
}

spec fn is_noted(c: Char, scripts: Set<Script>, tables: Tables) -> Bool {
  script_of(c) is :latin | :common
    or not unicode.is_letter(c)
    or scripts.has(script_of(c))
    or any table in tables.alphabets { table.readings.has(c) }
}

// It has every script but Latin that the line has real writing in.
pub spec fn are_scripts_of(scripts: Set<Script>, line: Line, tables: Tables) -> Bool {
  every script: Script {
    if script is not :latin | :common and promises.has_writing_in(script, line.glyphs, tables) {
      scripts.has(script)
    }
  }
}
