// Numbers and short words that a mark ties together, beside spaced-out words.

import random
import ../alphabets
import ./generators { pick, pick_char }
import ./helpers { check, cleaned, cleaner_of, decorated, digits_as_letters }

test "a number that a mark ties together keeps the space on each side of it" {
  expect cleaned("𝐒 𝐈 𝐙 𝐄 𝐒  𝟕 𝟕.𝟓 𝟖") == "SIZES 7 7.5 8"
  expect cleaned("𝐀 𝐃 𝐃  𝟏 𝟏/𝟐") == "ADD 1 1/2"
  expect cleaned("𝐖 𝐎 𝐍  𝟔-𝟒 𝟔-𝟑") == "WON 6-4 6-3"
  expect cleaned("ϛ˙ㄥ ϛ˙9  ǝ z ᴉ s") == "size 6.5 7.5"
  expect cleaned("𝐒 𝐈 𝐙 𝐄 𝟕.𝟓") == "SIZE 7.5"
  expect cleaned("𝐎 𝐍 𝐋 𝐘  𝟏 𝟗.𝟗 𝟗") == "ONLY 1 9.9 9"
}

test "tied letters keep the space before a row of three or more" {
  expect cleaned("𝐈'𝐦 𝐁 𝐀 𝐂 𝐊") == "I'm BACK"
  expect cleaned("𝐐&𝐀 𝐋 𝐈 𝐕 𝐄") == "Q&A LIVE"
  expect cleaned("𝐆•𝐎 𝐓 𝐄 𝐀 𝐌") == "G•O TEAM"
  expect cleaned("𝐇 𝐄 𝐘  𝐈'𝐦 𝐁 𝐀 𝐂 𝐊") == "HEY I'm BACK"
  expect cleaned("ʞ ɔ ɐ q ɯ,I") == "I'm back"
}

test "a spaced-out word with a mark in it is closed up, and so are digits with no mark" {
  expect cleaned("𝐖 𝐄  𝐃 𝐎 𝐍'𝐓  𝐒 𝐓 𝐎 𝐏") == "WE DON'T STOP"
  expect cleaned("𝐈'𝐋 𝐋  𝐁 𝐄  𝐁 𝐀 𝐂 𝐊") == "I'LL BE BACK"
  expect cleaned("𝐑 𝐎 𝐂 𝐊&𝐑 𝐎 𝐋 𝐋") == "ROCK&ROLL"
  expect cleaned("𝐘 𝐄 𝐀 𝐑  𝟐 𝟎 𝟐 𝟕") == "YEAR 2027"
}

test "a row's first letter isn't tied to a longer word that only a mark parts it from" {
  expect cleaned("Note:𝐒 𝐀 𝐋 𝐄") == "Note:SALE"
  expect cleaned("𝐁•𝐈•𝐆★𝐒 𝐀 𝐋 𝐄") == "BIG★SALE"
}

test "a spaced-out word with an apostrophe can't always be told from two words" {
  expect cleaned("𝐌 𝐀 𝐑 𝐘'𝐒") == "MARY'S"
  expect cleaned("𝐇 𝐄 𝐘 𝐈'𝐦") == "HEYI'm"
  expect cleaned("𝐎'𝐁 𝐑 𝐈 𝐄 𝐍") == "O'B RIEN"
}

test "the end of a longer word only keeps the space before a row if that word is in the phrase" {
  expect cleaned("𝐢𝐭'𝐬 𝐁 𝐀 𝐂 𝐊") == "it's BACK"
  expect cleaned("it'𝐬 𝐁 𝐀 𝐂 𝐊") == "it'sBACK"
}

const rounds = 5_000

fn tied_number(marks: Str, edit rng: random.Rng) -> Text {
  groups = List.filled_by(2 + rng.below(2), _ => "{rng.below(10)}")
  groups.join(pick_char(marks, edit rng))
}

fn spaced_out(word: Str) -> Text { word.char_list().map(c => "{c}").join(" ") }

// Each piece is given as it's typed, and as it reads. A writer leaves a wider gap between pieces.
fn random_piece(edit rng: random.Rng) -> (Text, Text) {
  word = pick(["the", "sos", "ten", "those"], edit rng)
  number = tied_number(".,:/-&_•", edit rng)
  letters =
    "{pick_char("aest", edit rng)}{pick_char("'&.•", edit rng)}{pick_char("aest", edit rng)}"
  match rng.below(5) {
    0 => ("{spaced_out(word)} {number} {spaced_out(word)}", "{word} {number} {word}")
    1 => ("7 {number} {number} 2", "7 {number} {number} 2")
    2 => ("{letters} {spaced_out(word)}", "{letters} {word}")
    3 => ("{letters} t", "{letters}t")
    else => ("{spaced_out(word)} {letters} {spaced_out(word)}", word + letters + word)
  }
}

test "a spaced-out sentence comes back with its own words and numbers, in every alphabet" {
  alphabet = alphabets.all[each(0..alphabets.all.size)]
  var rng = random.new(21)
  for _ in 0..rounds / 5 {
    pieces = List.filled_by(1 + rng.below(3), _ => random_piece(edit rng))
    source = decorated("t h e  {pieces.map(piece => piece.0).join("  ")}  t h e", alphabet)
    check(cleaned(source) == "the {pieces.map(piece => piece.1).join(" ")} the", source)
  }
}

const with_digits_as_letters = cleaner_of([digits_as_letters] + alphabets.all)

fn count_spaced_apart(text: Str) -> Int {
  text.replace("\u{200b}", " ").replace("\u{3000}", " ").words().count()
}

test "no tied number runs into another, whatever ties it and whatever spaces part them" {
  alphabet = alphabets.all[each(0..alphabets.all.size)]
  var rng = random.new(22)
  for _ in 0..rounds / 5 {
    var typed = "t h e", count = 1
    for at in 0..1 + rng.below(5) {
      typed.add(
        List.filled_by(1 + rng.below(2), _ => pick_char(" \u{200b}\u{3000}", edit rng)).join("")
      )
      is_lone = at % 2 == 1 and rng.below(2) == 0
      typed.add(
        if is_lone { "{rng.below(10)}" } else { tied_number(".,:/-+×\u{2044}%★😀", edit rng) }
      )
      count += 1
    }

    source = decorated(typed, alphabet)
    for by in [helpers.cleaner, with_digits_as_letters] {
      check(count_spaced_apart(cleaned(source, by)) == count, source)
    }
  }
}
