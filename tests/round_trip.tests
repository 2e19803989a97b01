// The proofs would hold of a cleaner that changed nothing. These decorate plain words as a
// generator would, and expect to get them back.

import ../alphabets
import ../plainly { Alphabet, Span }
import ./helpers { cleaner }

// Writes each character in the first form that the alphabet has for it.
fn decorated(text: Str, alphabet: Alphabet) -> Text {
  fancy = alphabet.fancy.char_list()
  plain = alphabet.plain.char_list()
  forms = text.char_list()
    .map(c => if plain.find(c) is some(at) and c != ' ' { "{fancy[at]}" } else { "{c}" })
  (if alphabet.is_flipped { forms.reversed() } else { forms }).join("")
}

// Each word starts with "the", which is telling in every alphabet.
fn word_from(picks: [u8], alphabet: Alphabet) -> Text {
  letters = alphabet.plain.char_list().filter(c => c is 'a'..='z' | 'A'..='Z' | '0'..='9')
  "the" + picks.map(pick => "{letters[Int(pick) % letters.size]}").join("")
}

fn expect_round_trip(plain: Str, fancy: Str, alphabet: Alphabet, was_spaced: Bool) {
  result = cleaner.clean("We say: {fancy}\nnow")
  expect result.text == "We say: {plain}\nnow"
  expect result.spans == [
    Span {
      style: alphabet.style,
      start: 8,
      end: 8 + plain.size,
      source_start: 8,
      source_end: 8 + fancy.size,
      was_flipped: alphabet.is_flipped,
      was_spaced,
    },
  ]
}

test "a decorated phrase comes back, with one span" (first: List<u8>, second: List<u8>) {
  for alphabet in alphabets.all {
    plain = "{word_from(first, alphabet)} {word_from(second, alphabet)}"
    expect_round_trip(plain, decorated(plain, alphabet), alphabet, was_spaced: false)
  }
}

test "so does a word that's spaced out" (picks: List<u8>) {
  for alphabet in alphabets.all {
    plain = word_from(picks, alphabet)
    spaced = plain.char_list().map(c => "{c}").join(" ")
    expect_round_trip(plain, decorated(spaced, alphabet), alphabet, was_spaced: true)
  }
}

test "every letter and digit of every alphabet comes back" {
  alphabet = alphabets.all[each(0..alphabets.all.size)]
  plain = word_from(List.filled_by(100, at => u8(at)), alphabet)
  expect_round_trip(plain, decorated(plain, alphabet), alphabet, was_spaced: false)
}
