// Tables that have some of the same letters.

import ../alphabets
import ../plainly { Alphabet, Cleaner }
import ./helpers { cleaned }

// Its ʇ, ɔ and ʞ are upside-down letters too, and its ʜ and ʏ are small capitals.
const mirrored = Alphabet {
  style: "mirrored",
  fancy: "ɒdɔbɘʇǫʜiᒐʞlmnoqpɿꙅƚuvwxʏz",
  plain: "abcdefghijklmnopqrstuvwxyz",
  is_flipped: true,
}

const mirrored_first = Cleaner([mirrored] + alphabets.all) catch e { panic("{e}") }
const mirrored_last = Cleaner(alphabets.all + [mirrored]) catch e { panic("{e}") }

test "a word is read by a later table, if the first lacks one of its ordinary letters" {
  expect cleaned("ǝɔᴉu sᴉ ʞɔos ǝɥʇ", mirrored_first) == "the sock is nice"
  expect cleaned("sʜʏ", mirrored_first) == "shy"
}

test "a short word goes with its phrase, though an earlier table could have written it" {
  expect cleaned("ǝɔᴉu ʇou sᴉ ǝɥs", mirrored_first) == "she is not nice"
  expect cleaned("ɒɘƚ ʇo qoɿb ɒ", mirrored_last) == "a drop of tea"
}

test "a spaced-out word is closed up, though an earlier table has some of its letters" {
  expect cleaned("ᴛ ʜ ᴇ", mirrored_first) == "the"
  expect cleaned("ʞ ɔ ɐ q", mirrored_first) == "back"
}
