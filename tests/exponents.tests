// Exponents and indexes in upside-down text, where they come before their words.

import ../plainly { Alphabet, Cleaner }
import ./helpers { cleaned, expect_back, spans_of, turns_into }

test "an exponent turns over with its number or its word, and stays raised" {
  expect turns_into("ǝɹǝɥ sǝɹʇǝɯ ²0Ɩ sᴉ ɐǝɹɐ ǝɥʇ", "the area is 10² metres here")
  expect turns_into("ǝɔɐds ɟo ²ɯ 0ᄅ sɐɥ ɯooɹ ǝɥʇ", "the room has 20 m² of space")
  expect cleaned("²ɯ 0ᄅ sɐɥ ʇᴉ") == "it has 20 m²"
}

test "a number isn't turned over without its exponent" {
  expect cleaned("ʍou ²0Ɩ sᴉ ɐǝɹɐ ǝɥʇ") == "the area is 10² now"
  expect cleaned("²⁻ϛㄣ ǝɥʇ") == "the 45⁻²"
  expect cleaned("x²ϛㄣ ǝɥʇ") == "x²ϛㄣ the"
  expect cleaned("ǝɥʇ ㄥ²") == "the ㄥ²"
}

test "one that follows a flipped word stays where it is" { expect cleaned("ɐǝɹɐ²") == "area²" }

test "flipping may bring a number up to it, but it's outside the span" {
  expect cleaned("0Ɩ ɐǝɹɐ²") == "area 10²"
  expect spans_of("0Ɩ ɐǝɹɐ²") == ["upside down: 0Ɩ ɐǝɹɐ > area 10"]
}

const exponents: List<Text> = [
  "²", "²³", "⁻²", "ⁿ", "ⁿ⁺¹", "ⁿ⁺ᵃᵇᶜᵈ", "⁽ⁿ⁾", "².⁵", "₂", "₁²", "ᵗʰ", "⁺",
]

test "a number or a word comes back with its exponent, wherever it is in a sentence" {
  exponent = exponents[each(0..exponents.size)]
  for base in [
    "1", "10", "2", "22", "45", "2.5", "1,000", "20k", "20 m", "cm", "area", "x", "D", "FT", "L",
  ] {
    expect_back(base + exponent)
  }
}

test "so do several, with their signs, whatever parts them" {
  gap = each(" ", ", ", ",", " + ", "×", "/", " - ")
  quantities = ["10²", "-10⁻²", "$45³", "7ⁿ%", "m²", "s⁻¹", "x₁", "6²", "5", "AT²"]
  for first in quantities {
    for second in quantities { expect_back("this {first}{gap}{second} here") }
  }
}

test "an exponent stays if it also touches another word, or belongs to a formula" {
  expect cleaned("ǝɥʇ O₂H ʇɐɥʇ") == "the O₂H that"
  host = each("x", "1", "(a + b)", "∫₀", "𝑥𝑦,", "𝑥𝑦 ⁺")
  expect cleaned("{host}²ǝɥʇ") == "{host}²the"
  expect cleaned("{host}²0Ɩ ǝɥʇ") == "{host}²0Ɩ the"
}

test "an exponent stays with a word that isn't read" {
  other = each("²9", "²³⁵U", "²so", "²𝑥")
  expect cleaned("{other} ollǝɥ {other}") == "{other} hello {other}"
  expect cleaned("uo ǝɯoɔ, ²x is") == "come on, ²x is"
}

test "an exponent doesn't make a phrase of its number" { expect cleaned("²ϛㄣ ㄥ") == "45² ㄥ" }

test "flipping never runs two exponents together" {
  expect cleaned("²0Ɩ ǝɥʇ ɐǝɹɐ³") == "the 10² area³"
  expect cleaned("²0Ɩ ɐǝɹɐ³") == "²0Ɩ area³"
  expect cleaned("²ɐǝɹɐ³") == "²area³"
  expect cleaned("²ǝɥʇ 0:ϛㄣ³") == "the² 0:ϛㄣ³"
}

test "an exponent stays raised, even if the flipped table lists it" {
  odd = Alphabet { style: "odd", fancy: "ǝɥʇㄥ²⁻", plain: "eht72-", is_flipped: true }
  expect cleaned("ǝɥʇ ²⁻ㄥ ǝɥʇ", Cleaner([odd])) == "the 7⁻² the"
}

test "one that a table makes of an operator stays by the term that it protects" {
  odd = Alphabet { style: "odd", fancy: "𝐚ǝɥʇㄥ⁺", plain: "aeht71", is_flipped: true }
  expect cleaned("𝐚ㄥ ⁺ǝɥʇ", Cleaner([odd])) == "𝐚ㄥ ⁺the"
}
