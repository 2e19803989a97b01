// What most of the tests use to clean a text and look at the result.

import ../alphabets
import ../plainly { Alphabet, Cleaner, Span }

pub const cleaner = cleaner_of(alphabets.all)

// This reads some of the sample's flipped digits as letters.
pub const digits_as_letters = Alphabet {
  style: "digits as letters",
  fancy: "卂乃ㄥㄣϛ",
  plain: "ABLHS",
}

// Makes a cleaner from tables that are known to be good.
pub fn cleaner_of(set: [Alphabet]) -> Cleaner {
  Cleaner(set) catch e { panic("{e}") }
}

// If a rule doesn't hold, the failure shows the text that broke it.
pub fn check(holds: Bool, source: Str) {
  counterexample: Str? = if holds { none } else { source }
  expect counterexample is none
}

// Cleans a text, and checks on the way that a second cleaning would change nothing.
pub fn cleaned(source: Str, by: Cleaner = cleaner) -> Text {
  text = by.clean(source).text
  expect by.clean(text).spans == []
  text
}

pub fn is_kept(source: Str, by: Cleaner = cleaner) -> Bool { by.clean(source).spans.is_empty() }

// Describes each span as "style: source > plain".
pub fn spans_of(source: Str, by: Cleaner = cleaner) -> List<Text> {
  result = by.clean(source)
  result.spans.map(span => {
    original = source[span.source_start..span.source_end]
    "{span.style}: {original} > {result.text[span.start..span.end]}"
  })
}

// Writes each character in the first form that the alphabet has for it.
pub fn decorated(text: Str, alphabet: Alphabet) -> Text {
  fancy = alphabet.fancy.char_list()
  plain = alphabet.plain.char_list()
  forms = text.char_list()
    .map(c => if plain.find(c) is some(at) and c != ' ' { "{fancy[at]}" } else { "{c}" })
  (if alphabet.is_flipped { forms.reversed() } else { forms }).join("")
}

// Whether a text is all one upside-down span, which reads as `plain`.
pub fn turns_into(source: Str, plain: Str) -> Bool {
  cleaned(source) == plain and spans_of(source) == ["upside down: {source} > {plain}"]
}

// Puts a quantity at each place in a flipped sentence, with upright text around that.
pub fn expect_back(quantity: Str) {
  for (before, after) in [("the ", " that"), ("", " that"), ("the ", ""), ("the (", ")!")] {
    plain = before + quantity + after
    flipped = decorated(plain, alphabets.upside_down)
    for (lead, tail) in [("", ""), ("well, ", ", then"), ("𝐰𝐞𝐥𝐥: ", "\tthen")] {
      expect cleaned(lead + flipped + tail) == cleaned(lead) + plain + tail
      span = cleaner.clean(lead + flipped + tail).spans.last() else panic("it has a span")
      expect (span.source_start, span.source_end) == (lead.size, lead.size + flipped.size)
    }
  }
}

// Whether a span's source has any of the `size` bytes from `start`.
pub fn overlaps(span: Span, start: Int, size: Int) -> Bool {
  span.source_start < start + size and start < span.source_end
}
