// Numbers in upside-down text.

import ../alphabets
import ../plainly { Alphabet, Cleaner }
import ./helpers { cleaned, cleaner_of, is_kept, spans_of }

test "a number is read with the phrase that it's in, and is part of its span" {
  expect spans_of("sǝʇnuᴉɯ 0ᄅ uᴉ noʎ ǝǝs")
    == ["upside down: sǝʇnuᴉɯ 0ᄅ uᴉ noʎ ǝǝs > see you in 20 minutes"]
  expect cleaned("plo sɹɐǝʎ ᄅᄅ ɯɐ I") == "I am 22 years old"
}

test "a number is read at either end of a phrase" {
  expect cleaned("¡ㄥᄅ0ᄅ ɹɐǝʎ ʍǝu ʎddɐɥ") == "happy new year 2027!"
  expect cleaned("ǝlnɹ sʇɐɔ ʎɥʍ suosɐǝɹ ϛ") == "5 reasons why cats rule"
  expect cleaned("well sʇɐɔ Ɛ then") == "well 3 cats then"
}

test "two flipped 2s are two digits, though Unicode joins them" {
  expect cleaned("ᄅᄅɥɔʇɐɔ ǝɥʇ") == "the catch22"
  expect cleaned("ǝɥʇ \u{1105}\u{1161} \u{1105}\u{1105}\u{1161}")
    == "the \u{1105}\u{1161} \u{1105}\u{1105}\u{1161}"
  expect is_kept("ᄅᄅ")
}

test "a number of ordinary digits stays at the end of a phrase" {
  expect cleaned("ollǝɥ 1986") == "hello 1986"
  expect cleaned("8 plɹoʍ ollǝɥ") == "8 hello world"
  expect cleaned("well ∀8 ollǝɥ") == "well ∀8 hello"
}

test "between flipped words it's turned over, even if it was upright" {
  expect cleaned("ǝɥʇ 2024 ǝɥʇ") == "the 4202 the"
}

test "the parts of a score are separate numbers" {
  expect cleaned("0-Ɛ sɐʍ ǝɹoɔs ǝɥʇ") == "0-the score was 3"
}

test "digits are letters if the line has more of their script" {
  expect cleaned("注音 ㄣ ㄥ plɹoʍ ollǝɥ") == "注音 ㄣ ㄥ hello world"
  expect cleaned("το γράμμα ϛ plɹoʍ ollǝɥ") == "το γράμμα ϛ hello world"
}

test "digits that could be letters are kept if no flipped phrase is beside them" {
  expect is_kept(each("ㄣ ㄥ", "ᄅᄅ", "noʎ ㄥ", "uo Ɛ"))
  expect cleaned("ㄥ the ollǝɥ\tϛ") == "ㄥ the hello\tϛ"
  expect cleaned("𝐭𝐨𝐩 ϛ 𝐡𝐢𝐭𝐬 ᴛʜᴇ ㄥ ᴇɴᴅ") == "top ϛ hits the ㄥ end"
}

test "so is a long run of them" { expect is_kept("ㄥㄣㄥㄣㄥㄣ") }

test "so is any number that's all one script's letters, however long" (picks: List<(Bool, u8)>) {
  for digits in [["ㄥ", "ㄣ"], ["ᄅ", "ㄣ"], ["ϛ", "ϛ"]] {
    pieces = picks.map(((is_first, tie)) => {
      digits[if is_first { 0 } else { 1 }] + if tie % 8 == 1 { ":0˙" } else { "" }
    })

    for (before, after) in [
      ("", ""),
      ("-", "%"),
      ("²", " ᗡ"),
      ("uo ", " 𝐛𝐨𝐥𝐝"),
      ("ǝɥʇ\t", " the ǝɥʇ"),
    ] {
      number = pieces.join("") + digits[0]
      expect cleaned(before + number + after) == cleaned(before) + number + cleaned(after)
    }
  }
}

test "a number that's decoration by itself isn't a phrase for other numbers" {
  expect cleaned("ㄥ ϛㄣ ᄅᄅ") == "ㄥ 45 ᄅᄅ"
  expect cleaned("well ϛㄣ Ɛ then") == "well 45 Ɛ then"
  expect cleaned("ㄥ ɹo ϛㄣ ɯɐ I") == "I am 45 or 7"
  expect cleaned("ㄥ ɹo ϛㄣ") == "45 or 7"
}

test "it takes a letter of the digit's own script, anywhere on its line, that no table lists" {
  expect cleaned("ǝɥʇ ϛ ǝɥʇ, said λ") == "the ϛ the, said λ"
  expect cleaned("λ ǝɥʇ ㄥ ɹoɟ") == "λ for 7 the"
  expect cleaned("λ\nǝɥʇ ϛ ɹoɟ") == "λ\nfor 5 the"
  expect cleaned("ΛΌ ǝɥʇ ϛ ɹoɟ") == "ΛΌ for 5 the"
  expect cleaned("ไทยㄥ ǝɥʇ") == "ไทยthe 7"
}

test "Chinese, Japanese and Korean are one script, even in a syllable that's taken apart" {
  word = each("注", "ㄅ", "の", "한", "\u{1105}\u{1161}")
  expect cleaned("{word} ǝɥʇ ᄅ ɹoɟ ㄥ") == "{word} the ᄅ for ㄥ"
}

test "a Latin digit may be a word if the line has Latin letters that English lacks" {
  expect cleaned("ɖe Ɛ ollǝɥ") == "ɖe Ɛ hello"
  expect cleaned("ɖe: sʇɐɔ Ɛ ǝʌɐɥ") == "ɖe: have 3 cats"
}

test "digits that mix scripts are read, whatever else is on the line" {
  expect cleaned("注 λ ǝɥʇ ϛㄣ ɹoɟ") == "注 λ for 45 the"
}

test "a number may have a symbol for its unit, but not a letter of its digits' script" {
  expect cleaned("ǝuoɥd ⅁ϛ ʍǝu") == "new 5G phone"
  expect cleaned("ǝɥʇ Λϛ ɹoɟ") == "the Λϛ for"
}

fn with_digits(fancy: Str, plain: Str) -> Cleaner {
  table = Alphabet { style: "odd", fancy: "ǝɥʇ" + fancy, plain: "eht" + plain, is_flipped: true }
  cleaner_of([table, alphabets.italic])
}

test "a script's own digits, exponents and footnotes are never taken for flipped digits" {
  number = each("๒", "๒๒", "ㄥ〢", "²", "0①")
  expect cleaned("ǝɥʇ {number} ǝɥʇ", with_digits("๒ㄥ〢²①", "57321")) == "the {number} the"
}

test "an operator that's a digit stays if it protects a term" {
  table = with_digits("ㄥ∠", "17")
  expect cleaned("ǝɥʇ ㄥ∠ ǝɥʇ", table) == "the 71 the"
  expect cleaned("ǝɥʇ ㄥ∠ 𝑥𝑦", table) == "the ㄥ∠ 𝑥𝑦"
}

test "an operator stays if it's all that keeps a number from being decoration" {
  expect cleaned("∀ϛㄣ\t∀ ǝɥʇ") == "∀ϛㄣ\t∀ the"
}

test "a lone digit is read next to a row, unless it could then lengthen it" {
  capitals = Alphabet { style: "small capitals", fancy: "ᴀʙs5", plain: "abs5" }
  table = Cleaner([capitals, alphabets.upside_down])
  expect cleaned("ㄥ s s ǝɥʇ ᴀ ʙ", table) == "the s s 7 ᴀ ʙ"
  expect cleaned("ϛ s s ǝɥʇ ᴀ ʙ", table) == "ϛ s s the ᴀ ʙ"
}

test "a number that's spaced out is closed up with its phrase" {
  expect cleaned("s ʇ ɐ ɔ  ㄥ ᄅ  ǝ ʌ ɐ ɥ") == "have 27 cats"
}

test "groups of digits that a colon, a point or a comma ties are one number" {
  expect spans_of("ʇɥƃᴉuoʇ ϛㄣ:ㄥ ʇɐ ǝɯ ʇǝǝɯ")
    == ["upside down: ʇɥƃᴉuoʇ ϛㄣ:ㄥ ʇɐ ǝɯ ʇǝǝɯ > meet me at 7:45 tonight"]
  expect cleaned("ɥɔɐǝ 0ϛ˙ᄅ pᴉɐd ʎǝɥʇ") == "they paid 2.50 each"
  expect cleaned("000'Ɩ pᴉɐd ʎǝɥʇ") == "they paid 1,000"
  expect cleaned("00:ㄥ ʇɐ ǝɯ ʇǝǝɯ") == "meet me at 7:00"
}

test "a number is read whole or not at all" {
  expect cleaned("ϛㄣ:ㄥ") == "7:45"
  expect cleaned("注音 ʇɥƃᴉuoʇ ϛㄣ:ㄥ ʇɐ ǝɯ ʇǝǝɯ") == "注音 tonight ϛㄣ:ㄥ meet me at"
}

test "a number's last group may have letters on it" {
  expect cleaned("ɯd0Ɛ:ㄥ ʇɐ ǝɯ ʇǝǝɯ") == "meet me at 7:30pm"
  expect cleaned("ʇɐɥʇ ɯd00:6") == "9:00pm that"
  expect cleaned("W∀0Ɛ:ㄥ ʇɐ") == "at 7:30AM"
}

test "a number stays whole if a table can't read all of it" {
  expect cleaned("MA0Ɛ:ㄥ ʇɐ") == "MA0Ɛ:ㄥ at"
  expect is_kept(each("ϛㄣ:30pm", "ϛㄣ:1𝐨𝐨"))
  expect cleaned("ㄥ:1𝐨𝐨") == "ㄥ:1oo"
}

test "a number of ordinary digits stays whole at the end of a phrase, whatever ties it" {
  number = each("00:6", "000'6", "0˙8", "10:30")
  expect cleaned("{number} ollǝɥ {number}") == "{number} hello {number}"
}

test "only the table's own point and comma tie digits, with no space" {
  gap = each(".", ",", "-", "/", ": ", "::")
  expect cleaned("00{gap}ㄥ ʇɐ") == "00{gap}at 7"
}

test "a table with no point or comma of its own uses plain ones" {
  tie = each(".", ",")
  expect cleaned("00{tie}ㄥ ǝɥʇ", with_digits("ㄥ", "7")) == "the 7{tie}00"
}

test "a number by itself is read by a table that has all of its digits" {
  table = Cleaner([
    alphabets.upside_down,
    Alphabet { style: "other", fancy: "ϛㄣⱢ", plain: "547", is_flipped: true },
  ])
  expect spans_of("ϛㄣ:Ɫ", table) == ["other: ϛㄣ:Ɫ > 7:45"]
}

test "a formula's letter keeps the number that it's on" {
  expect is_kept("1 + ɥϛ˙ϛㄣ")
  expect cleaned("𝑥 ∀0:ㄥ ʇɐɥʇ") == "𝑥 ∀0:ㄥ that"
}

test "a group of decoration isn't held back for a reason that cleaning removes" {
  expect cleaned("ϛㄣ:0∀ 𝐛𝐨𝐥𝐝") == "A0:45 bold"
  expect cleaned("ϛㄣ:0∀ 𝐢𝐬 𝐛𝐨𝐥𝐝") == "45:0∀ is bold"
  expect cleaned("ǝɥʇ ʇɐ-ɥϛ:ϛㄣ well") == "45:5h-at the well"
  expect cleaned("a-ɥϛ:ϛㄣ") == "a-ɥϛ:45"
}
