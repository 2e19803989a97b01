// Finds the numbers that a flipped table could have written.

import ./characters { script_of }
import ./lines { Glyph, Line }
import ./promises
import ./tables { AlphabetId, Tables }

// The words from `first` up to but not including `end`, which are the number's groups of digits.
// `readers` are the flipped tables that can read all of them.
pub data Number { first: Size, end: Size, readers: List<AlphabetId> }

// Leaves out the numbers that have nothing fancy from a flipped table, since they could be upright.
// `leading` has the words of the exponents that can turn over with the word after them.
pub fn find_numbers(line: Line, leading: Set<Int>, tables: Tables) -> List<Number> {
  claim never panics
  claim terminates
  claim every number in result { is_number_of(number, line, tables) }

  if not line.glyphs.any(is_flipped_form) { return [] }

  var numbers = List<Number>(), first: Size = 0
  for at in 0..line.words.size {
    invariant first <= at
    invariant every number in numbers { is_number_of(number, line, tables) }

    end = at + 1
    if tables.flipped.any(alphabet => joins_groups(end, alphabet, line, tables)) { continue }

    words = line.words[first..end]
    if words.any(word => line.glyphs_of(word).any(is_flipped_form))
        and (words.size > 1 or is_any_digits(line.glyphs_of(words[0]), tables)) {
      numbers.push(Number(first, end, leading, line, tables))
    }

    first = end
  }

  numbers
}

fn Number.new(first: Size, end: Size, leading: Set<Int>, line: Line, tables: Tables) -> Number {
  proved require first < end <= line.words.size

  claim never panics
  claim terminates
  claim is_number_of(result, line, tables)

  // Any other exponent is kept, so turning the number over would part the two. A name stays too.
  has_exponent = (line.is_closed(first)
      and line.words[first - 1].level.is_small()
      and not leading.has(first - 1))
    or (line.is_closed(end) and line.words[end].level.is_small())
  if has_exponent or line.is_name(first) { return Number { first, end, readers: [] } }

  var readers = List<AlphabetId>()
  for alphabet in tables.flipped {
    invariant is_number_of(Number { first, end, readers }, line, tables)

    if line.words[first..end].all(word => can_read(line.glyphs_of(word), alphabet, tables)) {
      readers.push(alphabet)
    }
  }

  Number { first, end, readers }
}

// Whether a gap is just a colon, or the table's point or comma, with a digit on each side.
pub fn joins_groups(gap_number: Size, alphabet: AlphabetId, line: Line, tables: Tables) -> Bool {
  if gap_number == 0 or gap_number == line.words.size { return false }
  [mark] = line.gap(gap_number) else return false
  if mark.role is not :punctuation { return false }

  // A table that has no form for a point or a comma leaves it plain.
  can_join = match tables.reading(alphabet, mark.base) {
    _ if mark.base == ':' => true
    some(reading) => reading is ':' | '.' | ','
    none => mark.base is '.' | ',' and not tables.alphabets[alphabet].covers.has(mark.base)
  }

  before = line.glyphs[line.words[gap_number - 1].end - 1]
  after = line.glyphs[line.words[gap_number].first]
  can_join
    and before.level == after.level
    and is_digit(before, alphabet, tables)
    and is_digit(after, alphabet, tables)
}

fn is_flipped_form(glyph: Glyph) -> Bool { glyph.fancy?.is_in_flipped_table == true }

// A group may have letters on it, as the 30pm of 7:30pm does.
fn can_read(group: [Glyph], alphabet: AlphabetId, tables: Tables) -> Bool {
  proved require alphabet < tables.alphabets.size

  claim never panics
  claim if result { not promises.is_plain(group, tables) }

  if is_any_digits(group, tables) { return is_digits(group, alphabet, tables) }
  group.all(glyph => glyph.is_in(alphabet, tables) or is_digit(glyph, alphabet, tables))
}

pub fn is_any_digits(word: [Glyph], tables: Tables) -> Bool {
  claim if result and promises.is_foreign(word) { promises.reads_as_digits(word, tables) }

  prove every c: Char {
    if c is '0'..='9' { script_of(c) is :common }
  }

  tables.flipped.any(alphabet => is_digits(word, alphabet, tables))
}

// Whether a table reads a word as digits. If one of them is fancy, the word may have a symbol for a
// unit too, as the ⅁ϛ of 5G does.
pub fn is_digits(word: [Glyph], alphabet: AlphabetId, tables: Tables) -> Bool {
  word.all(glyph => {
    is_digit(glyph, alphabet, tables)
      or (glyph.origin() == :symbol and glyph.role.is_in_words() and glyph.is_in(alphabet, tables))
  })
    and (word.any(glyph => glyph.is_fancy() and is_digit(glyph, alphabet, tables))
      or not word.any(glyph => glyph.is_fancy()))
}

// A table that has no form for a digit leaves it plain.
fn is_digit(glyph: Glyph, alphabet: AlphabetId, tables: Tables) -> Bool {
  not glyph.is_compound and (tables.reading(alphabet, glyph.base) else glyph.base).is_digit()
}

// A number that can be read has no word that's promised to stay plain.
pub spec fn is_number_of(number: Number, line: Line, tables: Tables) -> Bool {
  number.first < number.end <= line.words.size
    and (every alphabet in number.readers { tables.is_flipped_id(alphabet) })
    and every at in number.first..number.end {
      number.readers.is_empty() or not promises.is_plain(line.glyphs_of(line.words[at]), tables)
    }
}
