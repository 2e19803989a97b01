// The signs of upside-down numbers.

import unicode
import ../alphabets { upside_down }
import ./helpers { cleaned, decorated, expect_back, turns_into }

test "a sign turns over with its number, inside its span" {
  expect turns_into("ʇɐɥʇ ɹoɟ ϛᄅ$", "$25 for that")
  expect turns_into("%ϛᄅ ǝʌɐƃ ʎǝɥʇ", "they gave 25%")
  expect turns_into("ʎɐpoʇ sǝǝɹƃǝp ϛㄣ-", "-45 degrees today")
}

test "a sign stays if it also touches another word" {
  expect cleaned("ʎɐpoʇ ϛㄣ-well") == "45 today-well"
  expect cleaned("well%ϛᄅ ǝʌɐƃ") == "well%gave 25"
}

const numbers: List<Text> = [
  "1", "5", "22", "45", "10", "2.50", "1,000", "7:45", "5G", "20k", "2.5k",
]

test "a number comes back with its signs, wherever it is in a sentence" {
  (before, after) = each(
    ("$", ""),
    ("", "€"),
    ("", "%"),
    ("-", ""),
    ("−", ""),
    ("\u{2011}", ""),
    ("－", "％"),
    ("-$", ""),
    ("£-", ""),
    ("-", "%"),
  )
  for number in numbers { expect_back(before + number + after) }
}

test "every currency sign turns over with its number" {
  for code in u32(0)..0x11_0000 {
    sign = Char.of(code) else continue
    if unicode.category(sign) is :currency_symbol { expect_back("{sign}25") }
  }
}

test "a minus sign doesn't make a formula of the short word before it" {
  word = each("a", "on", "D")
  minus = each("-", "−")
  for number in numbers + ["6"] {
    plain = "{word} {minus}{number} that"
    expect turns_into(decorated(plain, upside_down), plain)
  }
}

test "a sign turns over if only punctuation parts it from another word" {
  expect cleaned("well:%ϛᄅ ǝʌɐƃ") == "well:gave 25%"
  expect cleaned("ǝɥʇ ϛᄅ$,well") == "$25 the,well"
}

test "a sign stays with a number that isn't read, and a word has no sign" {
  expect cleaned("$100 ollǝɥ 100%") == "$100 hello 100%"
  expect cleaned("-ollǝɥ$") == "-hello$"
  expect cleaned("$𝟒𝟓%") == "$45%"
}

test "a minus stays if it protects a term" {
  expect cleaned("ǝɥʇ ϛㄣ- {each("𝑥", "𝑥𝑦", "2.5𝑥", "ʀ", "ʞ0ᄅ well")}").starts_with("45 the- ")
  expect cleaned("𝑥𝑦 −ϛㄣ ǝɥʇ") == "𝑥𝑦 −the 45"
  expect cleaned("ǝɥʇ ϛㄣ- 𝐢𝐬 𝐜𝐨𝐥𝐝") == "-45 the is cold"
  expect cleaned("ǝɥʇ ϛㄣ- ɐ well") == "-45 the ɐ well"
}
