// Tables that have some of the same letters.

import random
import ../alphabets
import ../plainly { Alphabet, Cleaner }
import ./generators { pick }
import ./helpers { cleaned, cleaner_of, decorated }

// Its ʇ, ɔ and ʞ are upside-down letters too, and its ʜ and ʏ are small capitals.
const mirrored = Alphabet {
  style: "mirrored",
  fancy: "ɒdɔbɘʇǫʜiᒐʞlmnoqpɿꙅƚuvwxʏz",
  plain: "abcdefghijklmnopqrstuvwxyz",
  is_flipped: true,
}

const mirrored_first = cleaner_of([mirrored] + alphabets.all)
const mirrored_last = cleaner_of(alphabets.all + [mirrored])

test "a word is read by a later table, if the first lacks one of its ordinary letters" {
  expect cleaned("ǝɔᴉu sᴉ ʞɔos ǝɥʇ", mirrored_first) == "the sock is nice"
  expect cleaned("sʜʏ", mirrored_first) == "shy"
}

test "a short word goes with its phrase, though an earlier table could have written it" {
  expect cleaned("ǝɔᴉu ʇou sᴉ ǝɥs", mirrored_first) == "she is not nice"
  expect cleaned("ɒɘƚ ʇo qoɿb ɒ", mirrored_last) == "a drop of tea"
}

test "a spaced-out word is closed up, though an earlier table has some of its letters" {
  expect cleaned("ᴛ ʜ ᴇ", mirrored_first) == "the"
  expect cleaned("ʞ ɔ ɐ q", mirrored_first) == "back"
}

test "a row is read by a table that has all of its letters, so that none is left for another row" {
  table = Cleaner([
    Alphabet { style: "first", fancy: "𝑥", plain: "o" },
    Alphabet { style: "second", fancy: "𝑥x", plain: "yx" },
    Alphabet { style: "third", fancy: "𝐛x", plain: "bx" },
  ])
  expect cleaned("𝑥 𝑥 x x 𝐛 𝐛 x", table) == "yyxx 𝐛 𝐛 x"
}

// Takes about half of an alphabet's letters, and reads them all as an o.
fn rival_of(alphabet: Alphabet, edit rng: random.Rng) -> Alphabet {
  letters = decorated("abcdefghijklmnopqrstuvwxyz", alphabet).char_list()
  shared = letters.filter(_ => rng.below(2) == 0)
  Alphabet {
    style: "rival",
    fancy: shared.map(c => "{c}").join(""),
    plain: "o".repeat(shared.size),
    is_flipped: rng.below(2) == 0,
  }
}

const words: List<Str> = [
  "a", "it", "is", "of", "not", "but", "the", "sock", "shy", "just", "hello",
  "h e l l o ,", "t h e s e ,",
]

test "an earlier table that finds no decoration in a phrase doesn't change how it's read" {
  set_time_limit(120s)
  alphabet = each(alphabets.small_capitals, alphabets.upside_down)
  alone = Cleaner([alphabet])
  var rng = random.new(5), compared = 0
  for _ in 0..2000 {
    rival = rival_of(alphabet, edit rng)
    phrase = List.filled_by(1 + rng.below(5), _ => pick(words, edit rng)).join(" ")
    source = decorated(phrase, alphabet)
    if not Cleaner([rival]).clean(source).spans.is_empty() { continue }

    expect Cleaner([rival, alphabet]).clean(source) == alone.clean(source)
    compared += 1
  }

  expect compared > 500
}
