// Upside-down phrases. Their numbers, signs, exponents, short words and names have files of their
// own.

import ../plainly { Alphabet, Cleaner }
import ./helpers { cleaned, cleaner, is_kept, spans_of }

test "an upside-down phrase is turned over as a whole, and has one span" {
  expect spans_of("well plɹoʍ ollǝɥ then") == ["upside down: plɹoʍ ollǝɥ > hello world"]
  expect cleaner.clean("ollǝɥ 𝐲𝐨𝐮").spans.map(span => span.was_flipped) == [true, false]
  expect cleaned("ʇɥƃᴉɹ + ʇɟǝl") == "left + right"
}

test "each line and each cell is turned over by itself" {
  expect cleaned("ʇsɹᴉɟ\tʇxǝu\npɹᴉɥʇ") == "first\tnext\nthird"
}

test "punctuation turns over with its phrase" {
  expect cleaned("¡plɹoʍ 'ollǝH") == "Hello, world!"
  expect cleaned("¿ʇɥƃᴉɹ s,ʇɐɥʍ") == "what's right?"
  expect cleaned("(ǝɹǝɥʇ) ollǝɥ") == "hello (there)"
  expect cleaned("ǝɹǝɥʇ (ollǝɥ)") == "(hello) there"
}

test "the upright text's punctuation stays where it is" {
  expect cleaned("(ollǝɥ, he said)") == "(hello, he said)"
  expect cleaned("it's ʇɐɥʇ!") == "it's that!"
}

test "accents and emoji come through in one piece" {
  expect cleaned("ǝ\u{301}ɟɐɔ 👨\u{200d}👩\u{200d}👧🇫🇷 ǝɥʇ")
    == "the 🇫🇷👨\u{200d}👩\u{200d}👧 cafe\u{301}"
}

test "a word of ordinary letters is turned over inside a phrase, or in a whole clause" {
  expect cleaned("see ʇɐɥʇ op ʇsnɾ here") == "see just do that here"
  expect cleaned("uo ǝɯoɔ") == "come on"
  expect cleaned("She wrote: noʎ ǝʌol I") == "She wrote: I love you"
  expect cleaned("ʇɐɔ ∀") == "A cat"
  expect cleaned("sʇɐɔ 0Ɩ ǝʌɐɥ") == "have 10 cats"
  expect cleaned("sʇɐɔ 0Ɩ") == "10 cats"
}

test "upright words and numbers next to a flipped phrase are left alone" {
  expect cleaned("I ǝʌɐɥ a pod") == "I have a pod"
  expect cleaned("the pod ʞuɐs ʇɐɥʇ") == "the pod that sank"
  expect cleaned("So ʎuunɟ, no ʎɐʍ") == "So funny, no way"
  expect cleaned("ollǝɥ 1986") == "hello 1986"
  expect cleaned("ollǝɥ, n = x") == "hello, n = x"
  expect cleaned("ɐǝɹɐ²") == "area²"
}

test "ordinary words that could be read upside down are kept" {
  expect is_kept(each("pod", "sup dn", "¡Hola!", "¿No?", "sınıp", "ɔdɔ", "ƆDƆ", "qǝzǝl", "ΛΌ"))
}

test "phonetic spellings are kept" {
  expect is_kept(each("/ɹʌn/", "[ɔɹ]", "/ðə ɹʌn ɪz/", "ˈɹʌnɪŋ", "the vowel ʌ", "kɔɹt"))
}

test "every kind of line break parts two flipped lines, and a tab ends a clause" {
  end = each("\n", "\u{b}", "\u{c}", "\r", "\u{85}", "\u{2028}", "\u{2029}", "\t", " \t ")
  expect cleaned("ǝɥʇ{end}ʇɐɔ") == "the{end}cat"
  expect cleaned("uo ǝɯoɔ{end}then") == "come on{end}then"
}

test "each kind of bracket turns over with its partner, and only then" {
  (open, close) = each(("(", ")"), ("[", "]"), ("\{", "}"))
  expect cleaned("{open}ǝɹǝɥʇ{close} ollǝɥ") == "hello {open}there{close}"
  expect cleaned("ǝɹǝɥʇ {open}ollǝɥ{close}") == "{open}hello{close} there"
  expect spans_of("{open}ǝɥʇ {open}ƃᴉq{close} ʇɐɔ{close}")
    == ["upside down: ǝɥʇ {open}ƃᴉq{close} ʇɐɔ > cat {open}big{close} the"]
}

test "another alphabet's punctuation doesn't turn over" { expect cleaned("ollǝɥ！") == "hello！" }

test "no common English word is turned over, but for ON and NO between flipped words" {
  words = "do no on so up us old sun son box bus pop soon noon sold bold loud plus upon sound pound"
  for word in words.words() {
    expect cleaned("{word} ʎuunɟ") == "{word} funny"
    for form in [word.lower_ascii(), word.upper_ascii(), word[..1].upper_ascii() + word[1..]] {
      expected = match form[..] {
        "ON" => "that NO funny"
        "NO" => "that ON funny"
        else => "funny {form} that"
      }

      expect cleaned("ʎuunɟ {form} ʇɐɥʇ") == expected
    }
  }
}

test "another language's word is turned over, if it could be upside down" {
  expect cleaned("ou ollǝɥ") == "hello no"
}

test "a word of ordinary letters is turned over beside an operator, but a plain term isn't" {
  expect cleaned("ʇɥƃᴉɹ + op ʇsnɾ") == "just do + right"
  expect cleaned("ollǝɥ 9n") == "hello 9n"
}

test "it takes a bracket on each side, and only phonetic letters, to make a phonetic spelling" {
  expect cleaned("a/b ʇɐɥ") == "a/b hat"
  expect cleaned("ʇɐɥ a/b") == "hat a/b"
  expect cleaned("[ɴᴇᴡ]") == "[new]"
}

test "styled letters that are flipped have to spell the whole word" {
  table = Cleaner([Alphabet { style: "odd", fancy: "ⓐⓑ", plain: "ab", is_flipped: true }])
  expect cleaned("ⓐⓑ", table) == "ba"
  expect is_kept("xⓐⓑ", table)
}

test "an operator isn't turned over next to a term, even if one table has them both" {
  table = Cleaner([
    Alphabet { style: "upright", fancy: "𝑥𝑦∀", plain: "xyV" },
    Alphabet { style: "flipped", fancy: "ǝɥʇ∀uo", plain: "ehtAno", is_flipped: true },
  ])
  expect cleaned("𝑥𝑦, ∀ uo ǝɥʇ", table) == "𝑥𝑦, ∀ uo the"
}

test "flipping doesn't put punctuation between the words of a script that has no spaces" {
  table = Cleaner([Alphabet { style: "odd", fancy: "ϛㄣㄥ๒¡", plain: "abアイ!", is_flipped: true }])
  expect cleaned("ϛㄣㄥ๒¡", table) == "ϛㄣイア¡"
  expect cleaned("¡ㄥ๒ㄣϛ", table) == "¡イアㄣϛ"
}

test "a flipped No isn't the English word on" {
  expect cleaned("sʞɹoʍ ʇɐɥʇ ʎɐʍ oN") == "No way that works"
  expect cleaned("ʇɥƃᴉɹ sᴉ ǝuo oN ˙sʞuɐɥ⊥") == "Thanks. No one is right"
}
