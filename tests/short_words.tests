// Words of an upside-down sentence that would be kept if they stood alone.

import unicode
import ../alphabets { upside_down }
import ./helpers { cleaned, decorated, turns_into }

test "a short word turns over with its sentence" {
  expect turns_into("uoʍ ɯɐǝʇ ꓘ∩ ǝɥʇ", "the UK team won")
  expect turns_into("ʎɐp ʎɹǝʌǝ ᗡ uᴉɯɐʇᴉʌ ǝʞɐʇ", "take vitamin D every day")
  expect turns_into("˙SNOI⊥∀ᴚƎԀO ⅂∀IƆƎԀS ON S⊥ᴚOԀԀ∩S ⊥I", "IT SUPPORTS NO SPECIAL OPERATIONS.")
  expect turns_into("ʇɐɥʇ ɹoɟ ɹɐǝʎ/ʞ0ᄅ ʎɐd ʎǝɥʇ", "they pay 20k/year for that")
  expect turns_into("ʎɐp ʇɐǝɹƃ - ɐ ʇɐɥʍ", "what a - great day")
}

test "a real word, a formula and an upright word still cut a sentence" {
  expect cleaned("ǝɹǝɥʇ ΛΌ ollǝɥ") == "there ΛΌ hello"
  expect cleaned("το ǝɹǝɥʇ Λ ollǝɥ") == "το there Λ hello"
  expect cleaned("ǝɹǝɥʇ 𝐴 ∩ 𝐵 ollǝɥ") == "there 𝐴 ∩ 𝐵 hello"
  expect cleaned("ʎuunɟ so ʇɐɥʇ") == "funny so that"
  expect cleaned("ON ʎuunɟ") == "ON funny"
}

fn is_real_word(word: Str) -> Bool {
  scripts = word.char_list().filter(c => not c.is_digit()).map(unicode.script)
  scripts.size > 1
    and scripts.all(script => script is not :latin | :common and script == scripts[0])
}

fn words_of_up_to_two(letters: Str) -> List<Text> {
  singles = letters.char_list().map(c => "{c}")
  singles + singles.flat_map(first => singles.map(second => first + second))
}

const capitals = "ABCDEFGHIJKLMNOPQRSTUVWXYZ"

test "every short word of capitals comes back, unless it looks like a real word or an English one" {
  set_time_limit(120s)
  words = words_of_up_to_two(capitals)
  var lost = List<Text>()
  for word in words + words.flat_map(word => capitals.char_list().map(c => "{word}{c}")) {
    plain = "the {word} that"
    flipped = decorated(word, upside_down)
    if is_real_word(flipped) {
      expect cleaned("ʇɐɥʇ {flipped} ǝɥʇ") == "that {flipped} the"
    } else if not turns_into(decorated(plain, upside_down), plain) {
      lost.push_unique(word)
    }
  }

  // These turn into SO and SON.
  expect lost == ["OS", "NOS"]
}

// Each is kept somewhere if it's not in a sentence, or is an operator to the word beside it.
const short_words: List<Text> = [
  "a", "e", "A", "D", "R", "UK", "AT", "DAY", "DAD", "DÉ", "I", "on", "NO", "ON",
  "20k", "2.5k", "45.5k", "22.5k", "5G", "45G", "8D", "7:45", "1.00", "22",
]

test "any two short words come back between flipped words, whatever parts them" {
  set_time_limit(120s)
  gap = each(" ", ", ", " - ", "-", "/", " + ", "=", " & ", " → ")
  for first in short_words {
    for second in short_words {
      plain = "that {first}{gap}{second} the"
      expect turns_into(decorated(plain, upside_down), plain)
    }
  }
}

test "at the end of a phrase, a short word is read just where a word of ordinary letters is" {
  word = each("D", "UK", "DAY", "8D")
  flipped = decorated(word, upside_down)
  (ordinary, turned) = ("d".repeat(word.size), "p".repeat(word.size))
  for before in [
    "", "well ", "well, ", "well\t", "(", "8 ", "1 + ", "so ", "ON ", "𝐰𝐞𝐥𝐥: ", "ᴡᴇʟʟ: ",
  ] {
    for after in ["", " well", ", well", "\twell", ")", " 8", " + 1", " so", " NO", ", 𝐰𝐞𝐥𝐥"] {
      for gap in [" ", ", ", " - ", "/", " = "] {
        for (left, right) in [(before, "{gap}ǝɥʇ{after}"), ("{before}ǝɥʇ{gap}", after)] {
          expected =
            cleaned("{left}{ordinary}{right}").replace(ordinary, flipped).replace(turned, word)
          expect cleaned("{left}{flipped}{right}") == expected
        }
      }
    }
  }
}

test "a short word that isn't read doesn't keep the clause before it from being read" {
  tail = each(", Λ is", ", ON air", ", ON", ", ɐ + b", ", ON 8")
  expect cleaned("uo ǝɯoɔ{tail}") == "come on{tail}"
}

test "a clause that ends in ON or NO isn't all upside down" {
  expect cleaned("uo ǝɯoɔ ON") == "uo come ON"
  expect cleaned("8 NO ǝɯoɔ uo") == "8 NO come uo"
}

test "a letter stays if its line has real writing in its script, unless that's Latin" {
  expect cleaned("ꓡꓲ ǝɹǝɥʇ ꓘ∩ ollǝɥ") == "ꓡꓲ there ꓘ∩ hello"
  expect cleaned("το ǝɹǝɥʇ ᗡ ollǝɥ") == "το hello D there"
  expect cleaned("éɟɐɔ ʇɐǝɹƃ - ɐ ʇɐɥʍ") == "what a - great café"
}

test "a short word's operator stays with a term that it protects" {
  expect cleaned("ǝɥʇ ꓘ∩, 𝑥𝑦") == "the ꓘ∩, 𝑥𝑦"
  expect cleaned("ǝɥʇ ꓘ∩\tʞ0ᄅ") == "the ꓘ∩\tʞ0ᄅ"
}

test "a number that's beside an operator is read whole or not at all" {
  expect turns_into("ǝɥʇ/ʞϛ˙ϛㄣ", "45.5k/the")
  expect cleaned("ǝɥʇ/ʞϛ˙ϛㄣ well") == "the/ʞϛ˙ϛㄣ well"
  expect cleaned("ǝɥʇ = ʞϛ˙ᄅ") == "the = ʞϛ˙ᄅ"
}

test "a spaced-out word is read beside a dash, if it's between flipped words" {
  expect turns_into("ǝɥʇ - o l l ǝ ɥ - ʇɐɥʇ", "that - hello - the")
}
