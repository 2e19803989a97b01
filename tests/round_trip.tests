// The proofs would hold of a cleaner that changed nothing. These decorate plain words as a
// generator would, and expect to get them back.

import ../alphabets
import ../plainly { Alphabet, Cleaner, Span }
import ./helpers { cleaned, cleaner, cleaner_of, decorated, digits_as_letters }

// Each word starts with "the", which is telling in every alphabet.
fn word_from(picks: [u8], alphabet: Alphabet) -> Text {
  letters = alphabet.plain.char_list().filter(c => c is 'a'..='z' | 'A'..='Z' | '0'..='9')
  "the" + picks.map(pick => "{letters[Int(pick) % letters.size]}").join("")
}

fn expect_round_trip(plain: Str, fancy: Str, alphabet: Alphabet, was_spaced: Bool) {
  result = cleaner.clean("We say: {fancy}\nnow")
  expect result.text == "We say: {plain}\nnow"
  expect result.spans == [
    Span {
      style: alphabet.style,
      start: 8,
      end: 8 + plain.size,
      source_start: 8,
      source_end: 8 + fancy.size,
      was_flipped: alphabet.is_flipped,
      was_spaced,
    },
  ]
}

test "a decorated phrase comes back, with one span" (first: List<u8>, second: List<u8>) {
  for alphabet in alphabets.all {
    plain = "{word_from(first, alphabet)} {word_from(second, alphabet)}"
    expect_round_trip(plain, decorated(plain, alphabet), alphabet, was_spaced: false)
  }
}

test "so does a word that's spaced out" (picks: List<u8>) {
  for alphabet in alphabets.all {
    plain = word_from(picks, alphabet)
    spaced = plain.char_list().map(c => "{c}").join(" ")
    expect_round_trip(plain, decorated(spaced, alphabet), alphabet, was_spaced: true)
  }
}

test "so does a word with dividers" (picks: List<u8>) {
  for alphabet in alphabets.all {
    plain = word_from(picks, alphabet)
    for divider in ["•", "_", "—", "❤\u{fe0f}"] {
      letters = decorated(plain, alphabet).char_list().map(c => "{c}")
      expect_round_trip(plain, letters.join(divider), alphabet, was_spaced: true)
    }
  }
}

test "so does one with accented letters, wherever they are" {
  alphabet = alphabets.all[each(0..alphabets.all.size)]
  for accent in ["é", "Ñ", "ệ", "e\u{301}"] {
    for pattern in ["_the", "t_he", "th_e", "the_", "_t_h_e_", "t__he", "_these_"] {
      plain = pattern.replace("_", accent)
      spaced = pattern.char_list().map(c => "{c}").join(" ")
      fancy = decorated(spaced, alphabet).replace("‾", "_").replace("_", accent)
      expect_round_trip(plain, fancy, alphabet, was_spaced: true)
    }
  }
}

test "every short flipped word comes back, unless it turns into an English one as that's written" {
  letters = "abcdefghijklmnopqrstuvwxyz".char_list().map(c => "{c}")
  pairs = letters.flat_map(first => letters.map(second => first + second))
  words = pairs + pairs.flat_map(pair => letters.map(third => pair + third))

  var lost = List<Text>()
  for word in words + words.map(word => word[..1].upper_ascii() + word[1..]) {
    plain = "the {word} that"
    if cleaned(decorated(plain, alphabets.upside_down)) != plain { lost.push(word) }
  }

  // These turn into us, so, do, up, no, on, bus, pop, old, son, sun and box.
  expect lost.sorted()
    == ["dn", "dod", "op", "os", "ou", "plo", "sn", "snq", "uns", "uo", "uos", "xoq"]
}

test "every letter and digit of every alphabet comes back" {
  alphabet = alphabets.all[each(0..alphabets.all.size)]
  plain = word_from(List.filled_by(100, at => u8(at)), alphabet)
  expect_round_trip(plain, decorated(plain, alphabet), alphabet, was_spaced: false)
}

// Other generators turn digits into symbols, styled letters and letters of other scripts.
const other_digits = Alphabet {
  style: "other digits",
  fancy: "ɐqɔpǝɟƃɥᴉɾʞlɯuodbɹsʇnʌʍxʎz" + "0⇂ᘔ↋ᔭϛ9𝘓86" + "˙'",
  plain: "abcdefghijklmnopqrstuvwxyz" + "0123456789" + ".,",
  is_flipped: true,
}

// This has the sample's flipped digits, and letters of its own.
const same_digits = Alphabet {
  style: "same digits",
  fancy: "ƚʜɘ" + "0ƖᄅƐㄣϛ9ㄥ86" + "˙'",
  plain: "the" + "0123456789" + ".,",
  is_flipped: true,
}

// Each is a flipped alphabet, and a cleaner that has it.
const flippers: List<(Alphabet, Cleaner)> = [
  (alphabets.upside_down, cleaner),
  (alphabets.upside_down, cleaner_of([digits_as_letters, alphabets.upside_down])),
  (other_digits, cleaner_of([other_digits])),
  (same_digits, cleaner_of([alphabets.upside_down, same_digits])),
]

// Puts a number at each place in a flipped phrase, with and without upright words around that.
fn expect_number_back(number: Str) {
  for (alphabet, by) in flippers {
    is_ordinary = decorated(number, alphabet).chars.all(c => c is '0'..='9' | ':' | '\'' | '˙')
    for (before, after) in [("the ", " the"), ("", " the"), ("the ", "")] {
      plain = before + number + after
      expected = if is_ordinary and before == "" {
        "the {decorated(number, alphabet)}"
      } else if is_ordinary and after == "" {
        "{decorated(number, alphabet)} the"
      } else {
        plain
      }

      for (lead, tail) in [("", ""), ("well ", " then"), ("8 ", " 8")] {
        result = by.clean(lead + decorated(plain, alphabet) + tail)
        expect result.text == lead + expected + tail
        expect result.spans.map(span => span.style) == [alphabet.style]
      }
    }
  }
}

test "every number up to 999 comes back, with its value and in its place" {
  set_time_limit(120s)
  for number in 0..1000 { expect_number_back("{number}") }
}

test "so does a longer one" (number: u64) { expect_number_back("{number}") }

// These are ordinary digits, Latin ones, those of one other script, and a mix of scripts.
const groups: List<Text> = ["0", "000", "96", "1", "30", "7", "22", "5", "45", "17"]

fn tied(first: u8, rest: [(u8, u8)]) -> Text {
  tail = rest.map(((tie, group)) => "{Char(":.,"[Int(tie) % 3])}{groups[Int(group) % groups.size]}")
  groups[Int(first) % groups.size] + tail.join("")
}

test "so does a number of two groups" {
  for first in groups {
    for second in groups {
      for tie in ":.,".chars { expect_number_back("{first}{tie}{second}") }
    }
  }
}

test "so does a number of any groups" (first: u8, rest: List<(u8, u8)>) {
  expect_number_back(tied(first, rest))
}

test "whatever is around a number, it's read whole or not at all" (
  first: u8,
  rest: List<(u8, u8)>,
) {
  around = ["", "ǝɥʇ", "uo", "ϛㄣ", "the", "𝐛𝐨𝐥𝐝", "ᴀ ʙ", "𝑥 +", "+ 𝑥", "注", "λ ǝɥʇ", "ǝɥʇ é"]
  number = decorated(tied(first, rest), alphabets.upside_down)
  for before in around {
    for after in around {
      start = before.size + 1
      end = start + number.size
      for span in cleaner.clean("{before} {number} {after}").spans {
        expect not (start < span.source_start < end) and not (start < span.source_end < end)
      }
    }
  }
}

test "whatever is around a number, it isn't parted from an exponent or an index" (
  first: u8,
  rest: List<(u8, u8)>,
) {
  number = decorated(tied(first, rest), alphabets.upside_down)
  around = ["", "ǝɥʇ", "uo ǝɥʇ", "ǝɥʇ ϛㄣ", "the", "𝐛𝐨𝐥𝐝"]

  // A generator puts it on the left, and a person may add one on the right.
  for (left, right) in [("²", ""), ("³²⁻", ""), ("ⁿ", ""), ("₂", ""), ("", "²"), ("", "⁻²")] {
    power = left + number + right
    turned = tied(first, rest) + decorated(left, alphabets.upside_down)
    for before in around {
      for after in around {
        text = " {cleaned("{before} {power} {after}")} "
        expect text.contains(" {power} ") or (left != "" and text.contains(" {turned} "))
      }
    }
  }
}
