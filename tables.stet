// Checks the user's alphabets, and looks characters up in them.

import unicode
import ./characters { Level, Origin, Role, is_ascii, level_of, role_of }

// A decorative alphabet. Each character of `fancy` stands for the one at the same position in
// `plain`, and several may stand for the same one. List the ordinary letters that the alphabet
// uses too, such as the s of small capitals, or the u that's an upside-down n.
pub data Alphabet {
  style: Text,  // What the spans call it.
  fancy: Text,
  plain: Text,
  is_flipped: Bool = false,  // Its text runs backwards, as upside-down text does.
}

pub data TableError { style: Text, problem: TableProblem }

pub type TableProblem =
  | different_lengths(Size, Size)
  | two_readings(Char)
  | different_kinds(Char, Char)
  | not_plain(Char)

TableError is Shown {
  fn text(self) -> Text {
    reason = match @problem {
      :different_lengths(fancy, plain) => "it has {fancy} fancy characters and {plain} plain ones"
      :two_readings(c) => "{named(c)} has two readings that conflict"
      :different_kinds(fancy, plain) => "{named(fancy)} can't stand for {named(plain)}"
      :not_plain(c) => "{named(c)} is given as plain, but is itself fancy"
    }

    "the alphabet \"{@style}\" can't be used: {reason}"
  }
}

pub fn named(c: Char) -> Text {
  code = "U+{Int(c).hex(4).upper_ascii()}"
  if unicode.is_printable(c) { "{c} ({code})" } else { code }
}

// A position in the user's list of alphabets.
pub type AlphabetId = Size

pub data Table {
  style: Text,
  is_flipped: Bool,
  readings: Map<Char, Char>,
  covers: Set<Char>,  // The plain characters that it has a form for.
}

// What the tables make of a fancy character, which is one outside ASCII that stands for another.
// Its alphabet and reading are from the first table that has it.
pub data Fancy {
  alphabet: AlphabetId,
  reading: Char,
  role: Role,
  level: Level,
  origin: Origin,
  is_in_flipped_table: Bool = false,  // In any of them, and not just the first.
}

pub type Tables {
  pub readonly alphabets: List<Table>,
  pub readonly flipped: List<AlphabetId>,
  pub readonly fancy: Map<Char, Fancy>,
}
  claim every id in @flipped { id < @alphabets.size and @alphabets[id].is_flipped }
  claim every c, each in @fancy { each.alphabet < @alphabets.size and describes(each, c) }

pub fn Tables.new(alphabets: [Alphabet]) -> Tables fails TableError {
  claim never panics
  claim terminates
  claim if succeeds { result.are_from(alphabets) }

  var tables = List<Table>(), flipped = List<AlphabetId>(), fancy = Map<Char, Fancy>()
  for id, alphabet in alphabets {
    table = table_of(alphabet, id, edit fancy) catch problem {
      fail TableError { style: alphabet.style, problem }
    }

    if table.is_flipped { flipped.push(id) }
    tables.push(table)
  }

  // If a reading were fancy, a second cleaning would change it again.
  for each in tables {
    for _, plain in each.readings {
      if fancy.has(plain) {
        fail TableError { style: each.style, problem: :not_plain(plain) }
      }
    }
  }

  Tables { alphabets: tables, flipped, fancy }
}

pub fn Tables.reading(self, alphabet: AlphabetId, c: Char) -> Char? {
  @alphabets[alphabet].readings.get(c)
}

pub fn Tables.is_flipped(self, alphabet: AlphabetId) -> Bool { @alphabets[alphabet].is_flipped }

pub fn Tables.has(self, alphabet: AlphabetId, c: Char) -> Bool {
  @alphabets[alphabet].readings.has(c)
}

pub fn Tables.lists(self, c: Char) -> Bool { @alphabets.any(table => table.readings.has(c)) }

// Also adds the alphabet's fancy characters to those that are `known`.
fn table_of(alphabet: Alphabet, id: AlphabetId, edit known: Map<Char, Fancy>) -> Table
    fails TableProblem {
  proved require every c, each in known { each.alphabet <= id and describes(each, c) }

  claim every c, each in known { each.alphabet <= id and describes(each, c) }
  claim if succeeds { is_table_of(result, alphabet) }

  fancy = alphabet.fancy.char_list().filter(c => not characters.is_presentation_selector(c))
  plain = alphabet.plain.char_list()
  if fancy.size != plain.size { fail :different_lengths(fancy.size, plain.size) }

  var readings = Map<Char, Char>()
  for at, c in fancy {
    invariant every key, each in known { each.alphabet <= id and describes(each, key) }
    invariant every i in 0..at { readings.get(fancy[i]) == plain[i] }
    invariant every key, _ in readings { fancy.has(key) }

    reading = plain[at]
    if not can_stand_for(c, reading) { fail :different_kinds(c, reading) }
    if readings.get_or_insert(c, reading) != reading { fail :two_readings(c) }
    if is_ascii(c) or c == reading { continue }

    // Words are found before their alphabet is known, so tables have to agree on where they end.
    edit first = known.get_or_insert(c, describe(c, reading, id))
    if not is_same_kind(first.reading, reading) { fail :two_readings(c) }
    if alphabet.is_flipped { first.is_in_flipped_table = true }
  }

  Table { style: alphabet.style, is_flipped: alphabet.is_flipped, readings, covers: Set.of(plain) }
}

fn describe(c: Char, reading: Char, alphabet: AlphabetId) -> Fancy {
  stays_an_operator = role_of(c) is :operator and role_of(reading) is :punctuation
  role = role_of(if stays_an_operator { c } else { reading })
  level = level_of(if level_of(c).is_small() { c } else { reading })
  Fancy { alphabet, reading, role, level, origin: characters.origin_of(c) }
}

fn is_same_kind(a: Char, b: Char) -> Bool {
  role_of(a).is_in_words() == role_of(b).is_in_words() and level_of(a) == level_of(b)
}

// Words are judged by their neighbors. If cleaning could turn a letter into a full stop, or a space
// into a letter, a second cleaning would see other neighbors and might judge otherwise.
fn can_stand_for(fancy: Char, plain: Char) -> Bool {
  if not stands_alone(fancy) or not stands_alone(plain) { return false }
  if fancy == plain { return true }
  if level_of(plain).is_small() { return false }
  if is_ascii(fancy) and not is_ascii(plain) { return false }
  if characters.is_phonetic_bracket(fancy) { return characters.is_phonetic_bracket(plain) }
  if role_of(fancy) is :space or role_of(plain) is :space {
    return role_of(fancy) == role_of(plain)
  }

  // A modifier letter can look like punctuation, as ʻ looks like a turned comma.
  if unicode.category(fancy) is :modifier_letter { return true }
  role_of(plain).is_in_words() or not role_of(fancy).is_in_words()
}

fn stands_alone(c: Char) -> Bool {
  not (unicode.category(c) is :control | :format)
    and not characters.is_line_break(c)
    and not characters.is_attachment(c)
}

pub spec fn Tables.has_id(self, alphabet: AlphabetId?) -> Bool {
  if alphabet is some(id) { id < @alphabets.size }
}

pub spec fn Tables.is_flipped_id(self, alphabet: AlphabetId?) -> Bool {
  alphabet is some(id) and id < @alphabets.size and @alphabets[id].is_flipped
}

// The tables hold just what the user gave.
pub spec fn Tables.are_from(self, alphabets: [Alphabet]) -> Bool {
  @alphabets.size == alphabets.size
    and every at, alphabet in alphabets { is_table_of(@alphabets[at], alphabet) }
}

// A table reads each of an alphabet's characters as the one at the same position, and no others.
pub spec fn is_table_of(table: Table, alphabet: Alphabet) -> Bool {
  fancy = alphabet.fancy.char_list().filter(c => c is not '\u{fe0e}' | '\u{fe0f}')
  plain = alphabet.plain.char_list()
  table.style == alphabet.style
    and table.is_flipped == alphabet.is_flipped
    and fancy.size == plain.size
    and (every at, c in fancy { table.readings.get(c) == plain[at] })
    and every c, _ in table.readings { fancy.has(c) }
}

// What no table can change about a character: ASCII is never fancy, what's raised stays raised, and
// a digit is still part of a word.
pub spec fn describes(fancy: Fancy, c: Char) -> Bool {
  not is_ascii(c)
    and fancy.origin == characters.origin_of(c)
    and (if level_of(c) is :raised { fancy.level is :raised })
    and if unicode.category(c) is :other_number and role_of(c) is :digit {
      fancy.role.is_in_words()
    }
}
