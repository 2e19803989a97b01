// The marks that mean something, and so stay.

import unicode
import ./helpers
import ./overlay_helpers { cleaned, is_kept, overlaid, overlay_spans_of, struck, underlined }

test "a partly marked word, a short term and a negated sign come back unchanged" {
  expect is_kept(each("x̲ax̲", "5\u{336}0\u{336}30", "A̲x̲ = b̲", "a =\u{338} b", "k̲x̲ʼaan", "你̶好̶吗"))
}

test "they count as unmarked, so a phrase stops at them" {
  kept = each("x̲ax̲", "x̲x̲a", "x̲ + y̲")
  expect cleaned("l̲e̲t̲ {kept} a̲") == "let {kept} a̲"
  expect cleaned("l̲e̲t̲ x̲ + y̲") == "let x̲ + y̲"
  expect is_kept("ax̲!\u{332}")
  expect cleaned("l̲e̲t̲ \u{332}x̲a") == "let x̲a"
}

test "a word is on one level, and in one kind of script" {
  expect cleaned("a̶r̶e̶a̶² 你好o̶k̶") == "area² 你好ok"
}

test "a word beside an operator loses its marks if it's longer, or has a digit" {
  expect cleaned("5\u{336}0\u{336} → 30") == "50 → 30"
  expect cleaned("5\u{336}k̶ → 3k") == "5k → 3k"
  expect cleaned("y̶e̶s̶ - no") == "yes - no"
}

test "so does one that a marked space touches, or whose operator is marked" {
  expect cleaned("t̶h̶i̶s̶ \u{336}i̶s̶ \u{336}i̶t̶ - really") == "this is it - really"
  expect cleaned("so - {struck("it is")}") == "so - it is"
  expect cleaned("A̲x̲ =\u{332} b̲") == "Ax = b"
}

test "another overlay's mark doesn't make an operator or a space marked" {
  expect is_kept(each("A̲x̲ =\u{336} b̲", "A̲x̲ \u{336}= b̲"))
  expect cleaned(struck("A̲x̲ = b̲")) == "A̲x̲ = b̲"
}

const beside_operators: List<Str> = [
  "_ = 1",
  "1 + _",
  "_/2",
  "a - _",
  "_-y",
  "_-ray",
  "(_) < 1",
  "_ ∩ B",
  "∀ _",
  "f(_)",
  "_²",
  "I²_",
  "∑ᵢ _",
  "_ =\u{338} 0",
]

const beside_none: List<Str> = ["_", "- _", "* _ x", "_, so", "(_)", "_ so = 1", "_ ➜ x", "_\n= 1"]

test "two marked letters are beside an operator just where two styled ones are" {
  for form in beside_operators {
    expect helpers.is_kept(form.replace("_", "𝐀𝐱")) and is_kept(form.replace("_", "A̲x̲"))
  }

  for form in beside_none {
    plain = form.replace("_", "Ax")
    expect helpers.cleaned(form.replace("_", "𝐀𝐱")) == plain
    expect cleaned(form.replace("_", "A̲x̲")) == plain
  }
}

test "no operator protects a word if it's marked too" {
  plain = each(beside_operators).replace("_", "Ax")
  expect cleaned(plain.split(' ').map(underlined).join(" ")) == plain
}

test "a hyphen that ties a letter to a long word isn't an operator, nor is a flipped A" {
  expect cleaned("a̲n̲y̲ X̲-ray") == "any X-ray"
  expect cleaned("a̲n̲y̲ x̲-y") == "any x̲-y"
  expect cleaned("ʇɹ∀ A̲x̲") == "Art Ax"
}

test "a table's operator is only a letter to an overlay, even in a word that isn't decoration" {
  expect cleaned("ꓘ∩ A̲x̲") == "ꓘ∩ Ax"
  expect helpers.is_kept("ꓘ∩ 𝐀𝐱")
}

test "a slash stays on a sign that it negates, and that sign is unmarked" {
  source = "t̸h̸i̸s̸ =\u{338} t̸h̸a̸t̸"
  expect cleaned(source) == "this =\u{338} that"
  expect overlay_spans_of(source) == ["slashed: t̸h̸i̸s̸ > this", "slashed: t̸h̸a̸t̸ > that"]
  expect cleaned(overlaid("one + two", '\u{338}')) == "one + two"
}

test "it does so after a character that shares the sign's glyph" {
  expect cleaned("n̸o̸t̸\u{600}\u{338}<\u{338}") == "not\u{600}<\u{338}"
}

test "that goes for every sign that Unicode negates" {
  var count = 0
  for code in u32(0x80)..0x3000 {
    parts = unicode.nfd("{Char.of(code) else continue}")
    if parts.char_count() < 2 or not parts.ends_with("\u{338}") { continue }

    expect cleaned("y̸e̸s̸{parts}{parts}") == "yes{parts}{parts}"
    count += 1
  }

  expect count == 45
}

test "a negated sign that's also overlaid loses just the overlay" {
  plain = each("a =\u{338} b", "a ≠ b")
  source = overlaid(plain, each('\u{336}', '\u{337}', '\u{338}'))
  expect cleaned(source) == plain and overlay_spans_of(source).size == 1
}

test "the limits that README.md gives" {
  expect is_kept(each("5\u{336} 3", "u̶n̶happy", "n̶o̶ - yes", "ḇḇ øø"))
  (source, plain) = each(
    ("x̲x̲", "xx"),
    ("A̲B̲C̲ = 1", "ABC = 1"),
    ("k̲x̲'aan", "kx'aan"),
    ("{struck("can't")} - no", "can't̶ - no"),
    (overlaid("one = two", '\u{338}'), "one =\u{338} two"),
  )
  expect cleaned(source) == plain
}
