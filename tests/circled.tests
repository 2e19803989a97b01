// Circled digits beside other digits, where they number a list's items or mark footnotes.

import random
import unicode
import ../alphabets
import ../plainly { Alphabet, Cleaner, Span }
import ./generators { pick, random_text, split_pieces }
import ./helpers { check, cleaned, cleaner, cleaner_of, is_kept }
import ./settling { settles }

test "a circled digit isn't merged into the number after it" {
  expect cleaned("①５００円") == "①500円"
  expect cleaner.clean("①５００円").spans == [
    Span {
      style: "fullwidth",
      start: 3,
      end: 6,
      source_start: 3,
      source_end: 12,
      was_flipped: false,
      was_spaced: false,
    },
  ]

  expect cleaned("①𝟓𝟎% 𝐨𝐟𝐟") == "①50% off"
  expect cleaned("①②３００") == "①②300"
  expect is_kept("②3days")
}

test "it stays even among circled words" { expect cleaned("ⓣⓞⓟ ①0") == "top ①0" }

test "a circled digit isn't merged into the number before it either" {
  expect is_kept(each("5①②", "𝟓𝟎①"))
  expect cleaned("ⓣⓞⓟ ①⓪") == "top 10"
}

test "a circled digit that a table reads as a letter isn't a footnote mark" {
  expect cleaned("5①⓪", Cleaner([Alphabet { style: "odd", fancy: "①⓪", plain: "lo" }])) == "5lo"
}

test "the digit after a list number is in no row, and isn't turned over" {
  expect cleaned("①𝟓•𝐃•𝐀•𝐘") == "①5•DAY"
  expect is_kept("①ϛㄣ")
}

test "two circled digits are one number, and other list numbers don't stay apart" {
  expect cleaned("問①②") == "問12"
  bracketed = Alphabet { style: "bracketed", fancy: "⑴", plain: "1" }
  expect cleaned("⑴５００", Cleaner(alphabets.all + [bracketed])) == "1500"
}

const rounds = 20_000

// Generators often leave the zero of a circled alphabet plain.
const with_zero = Alphabet { style: "circled", fancy: "ⓐⓑ①②❶0𝟓", plain: "ab12105" }
const flipped = Alphabet { ..with_zero, style: "flipped", is_flipped: true }

const cleaners =
  [alphabets.all, [with_zero] + alphabets.all, [flipped] + alphabets.all].map(cleaner_of)

const numbers: List<Text> = split_pieces("0;50;𝟓;𝟓𝟎;５００;½;๒;ϛㄣ;0:ㄥ;𝟓𝐚;3days;3ᴅᴀʏs")

test "circled digits stay if they touch another digit, whatever is around them" {
  set_time_limit(120s)
  var rng = random.new(31)
  for round in 0..rounds {
    circled = pick(["①", "②", "❶", "①②"], edit rng)
    number = pick(numbers, edit rng)
    is_first = rng.below(2) == 0 or unicode.is_letter(number.char_list().reversed()[0])
    around = [random_text(edit rng), "ⓐⓑ", "ⓐⓑ ", " ⓐⓑ", " ǝɥʇ"]
    before = pick(around, edit rng) + if is_first { "" } else { number }
    source = "{before}{circled}{if is_first { number } else { "" }}{pick(around, edit rng)}"

    by = cleaners[round % cleaners.size]
    result = by.clean(source)
    end = before.size + circled.size
    check(
      result.spans.all(span => span.source_end <= before.size or end <= span.source_start),
      source,
    )
    check(settles(source, by), source)
  }
}

test "closing up never brings a circled digit up to one that isn't circled" {
  set_time_limit(120s)
  var rng = random.new(32)
  for round in 0..rounds {
    gap = pick([" ", "\u{200b}", "\u{200b}\u{200b}", "•"], edit rng)
    pieces = List.filled_by(rng.below(5), _ => pick(["ⓐ", "①", "②", "0", "𝟓", "7"], edit rng))
    row = ["ⓐ", "ⓑ", "ⓐ"].join(gap)
    source = ([row] + pieces + [row]).join(gap)

    // Each digit here shows by its value whether it was circled.
    text = cleaned(source, cleaners[round % cleaners.size]).replace("①", "1").replace("②", "2")
    for circled in "12".chars {
      for other in "057𝟓".chars {
        check(
          not text.contains("{circled}{other}") and not text.contains("{other}{circled}"),
          source,
        )
      }
    }
  }
}

test "what follows them is cleaned as it would be by itself" {
  lead = each("", "ⓣⓞⓟ ", "𝐓𝐨𝐩 ", "商品")
  rest = each(
    numbers[..7] + split_pieces("𝟓𝐚;𝟑days;3ᴅᴀʏs;𝟓 𝐜𝐚𝐭𝐬;𝟓.𝟓𝟎;𝟓𝐱 = 𝟏;𝟓 𝟎 𝟎  𝐘 𝐄 𝐍;５００②３００")
  )
  expect cleaned("{lead}①{rest}") == "{cleaned(lead)}①{cleaned(rest)}"
}

test "a word stays whole if cleaning could put a letter straight after its circled digits" {
  expect cleaned("①00:ㄥ ʇɐ ǝɯ ʇǝǝɯ") == "①00:ㄥ meet me at"
  leet = Cleaner([alphabets.circled, Alphabet { style: "leet", fancy: "𝐚𝐬𝐲3", plain: "asye" }])
  expect is_kept("①3𝐚𝐬𝐲", leet)
}
