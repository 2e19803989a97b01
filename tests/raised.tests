// Raised and lowered letters, and the exponents and indexes that look like them.

import ../plainly { Alphabet, Cleaner }
import ./helpers { cleaned, is_kept, spans_of }

test "raised and lowered words that stand apart are decoration" {
  expect spans_of("so ᵗⁱⁿʸ") == ["superscript: ᵗⁱⁿʸ > tiny"]
  expect cleaned("ᵗᵒᵖ ¹⁰, ᵖⁱ ³.¹⁴, ᵐᵖ³ and ₛₘₐₗₗ") == "top 10, pi 3.14, mp3 and small"
}

test "exponents, indexes and footnotes are kept" {
  expect is_kept(each("10²", "10²³", "10⁻¹²", "2ⁿ⁺ᵃᵇᶜᵈ", "eⁱˣ", "(a + b)ᵃᵇ", "5 m²", "米²"))
  expect is_kept(each("H₂O", "aᵢⱼ", "²³⁵U", "1ˢᵗ", "kʷʰ", "as shown.¹²", "¹² See above."))
  expect is_kept(each("𝐸 = 𝑚𝑐²", "𝑎𝑥² + 𝑏𝑥 + 𝑐", "𝑥ᵢⱼ²"))
}

test "a raised digit after a number is kept, even where decoration goes on from it" {
  number = each("10", "3.", "1,", "½", "١٠", "10 ", "10\u{200b}", "10\u{2060}", "10² ", "₁")
  expect cleaned("{number}²³ ᵗⁱⁿʸ") == "{number}²³ tiny"
}

test "a number sign doesn't hide its digit from an exponent" {
  number = each("\u{600}1", "\u{600}\u{661}", "\u{601}\u{600}1", "\u{110bd}1")
  expect cleaned("{number}²³ ᵗⁱⁿʸ") == "{number}²³ tiny"
}

test "a number is cleaned without its exponent" {
  expect cleaned("𝐚𝐫𝐞𝐚 𝟏𝟎², 𝐛𝐨𝐥𝐝¹ 𝐚𝐧𝐝 𝐱²") == "area 10², bold¹ and 𝐱²"
}

test "a raised digit is safe even from a table that mixes it with digits on the line" {
  cleaner = Cleaner([Alphabet { style: "odd", fancy: "𝐚𝟏²₁", plain: "a121" }])
  expect cleaned("𝐚𝐚𝐚𝐚𝟏² 𝐚𝐚 ₁²", cleaner) == "aaaa1² aa ₁²"
}

test "an exponent is seen with no table for it" {
  expect is_kept("𝑚𝑐²", Cleaner([Alphabet { style: "italic", fancy: "𝑚𝑐", plain: "mc" }]))
}

test "a raised number is cleaned whole or not at all" {
  expect cleaned("ᵃᵇ ²³", Cleaner([Alphabet { style: "up", fancy: "ᵃᵇ²", plain: "ab2" }]))
    == "ab ²³"
}

test "raised letters are never read as flipped" {
  cleaner = Cleaner([Alphabet { style: "odd", fancy: "ɘɿᵃᵇ", plain: "0o11", is_flipped: true }])
  expect cleaned("ɿɘ ᵃᵇ ᵃᵇ", cleaner) == "0o ᵃᵇ ᵃᵇ"
}

test "the raised letters that Unicode added later are raised too" {
  cleaner = Cleaner([
    Alphabet { style: "up", fancy: "ᶜⁱᵏᵒᵘˣ\u{107a5}\u{a7f2}\u{a7f3}", plain: "cikouxqCF" },
  ])
  expect cleaned("\u{107a5}ᵘⁱᶜᵏ \u{a7f3}ᵒˣ", cleaner) == "quick Fox"
  expect is_kept("2\u{a7f2}\u{a7f3}", cleaner)
}

test "a raised digit after a kept one is kept too" {
  number = each("10 ²³ ⁴⁵", "m² ³")
  expect cleaned("{number} ᵗⁱⁿʸ") == "{number} tiny"
}

test "a raised word isn't an exponent after a tab, an apostrophe or the start of a line" {
  expect cleaned("up\tᵗⁱⁿʸ") == "up\ttiny"
  expect cleaned("ⁱᵗ'ˢ") == "it's"
  expect cleaned("¹⁰ ᵗᵒᵖ") == "10 top"
}

test "a number on the line is cleaned after an exponent" { expect cleaned("x² 𝟐𝟎𝟐𝟕") == "x² 2027" }
