// Finds the exponents and indexes that come before their words, as they do in upside-down text.

part proofs/exponents

import ./characters
import ./lines { Line }
import ./promises
import ./verdicts { Judged }

// Returns the numbers of the raised and lowered words that lead up to a full-size one, and don't
// belong to what's before them.
pub fn leading_exponents(line: Line, judged: [Judged]) -> Set<Int> {
  proved require judged.size == line.words.size

  claim never panics
  claim terminates
  claim every at in result { is_leading(at, line) }

  var found = Set<Int>()
  for base in 1..line.words.size {
    invariant every at in found { is_leading(at, line) }

    if line.words[base].level is not :baseline
        or not follows_part(base, line)
        or not line.is_closed(base) {
      continue
    }

    var first = base - 1
    while first > 0 and is_joined(first, line, judged) {
      invariant first < base and are_parts(line, first, base)

      first -= 1
    }

    if has_host(first, line) { continue }
    proof parts_lead(line, first, base)
    for at in first..base {
      invariant every each in found { is_leading(each, line) }

      found.add(at)
    }
  }

  found
}

// Whether the word before a gap is another part of the exponent after it, as in ¹⁺ⁿ or ⁵˙².
fn is_joined(gap_number: Size, line: Line, judged: [Judged]) -> Bool {
  follows_part(gap_number, line)
    and (line.is_closed(gap_number) or judged[gap_number - 1].verdict is not :decoration)
}

// Whether a gap has no blank, and the word before it could be part of an exponent.
fn follows_part(gap_number: Size, line: Line) -> Bool {
  word = line.words[gap_number - 1]
  word.level.is_small() and not word.is_spaced and not line.is_apart(gap_number)
}

// Whether an exponent that starts at the end of a gap belongs to what's before it, as it does in
// x², (a + b)² and ∫₀¹.
pub fn has_host(gap_number: Size, line: Line) -> Bool {
  host =
    line.gap(gap_number).last_where(glyph => not glyph.level.is_small()) else return gap_number > 0
  characters.is_big_operator(host.base)
    or (host.reading() is ')' | ']' | '}' and not line.is_apart(gap_number))
}

// Returns the number of the first word of the exponent that leads up to a word, or of that word if
// it has none. The words before `taken` are out of reach.
pub fn start_of_exponent(at: Size, taken: Size, judged: [Judged]) -> Size {
  proved require taken <= at <= judged.size

  claim never panics
  claim terminates
  claim taken <= result <= at
  claim every part in result..at { judged[part].verdict is :exponent }

  var first = at
  while first > taken and judged[first - 1].verdict is :exponent { first -= 1 }

  first
}

// Whether the exponent that starts at a word helps to protect the term before it, as in 𝑥𝑦,²0Ɩ. It
// may itself start with the operator, if a table reads that as a letter or a digit.
pub fn protects_operand(first: Size, line: Line, judged: [Judged]) -> Bool {
  verdicts.is_operand(first - 1, judged)
    and (not line.is_apart(first)
      or line.gap(first).any(glyph => glyph.level.is_small())
      or line.glyphs[line.words[first].first].is_operator_itself())
}

pub spec fn is_leading(at: Int, line: Line) -> Bool {
  line.words.get(at) is some(word)
    and not word.is_spaced
    and promises.leads_up_to_word(line.glyphs, word.first)
}
