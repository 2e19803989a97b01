// Keycaps are emoji, but a generator makes their digits fancy. One is then a digit until it's
// cleaned, and an emoji after.

import random
import ./generators { cleaners, pick, pick_char, random_rows, random_text, split_pieces }
import ./helpers { check, cleaned, is_kept, spans_of }
import ./settling { expect_settled_by_any_tables, expect_short_texts_settled }

const keycap = "\u{fe0f}\u{20e3}"

test "one cleaning is enough if a raised word touches a keycap on a styled digit" {
  expect cleaned("𝐒𝐭𝐞𝐩 𝟏{keycap}ᵐⁱˣ").starts_with("Step ")
}

test "just the keycap's word and the raised one stay, on either side and past punctuation" {
  kept = each("𝟏{keycap}ᵐⁱˣ", "𝟏{keycap}:ᵐⁱˣ", "ₘᵢₓ𝟏{keycap}", "𝐌𝐢𝐱𝟏{keycap}ᵐⁱˣ", "ᵐⁱˣƖ{keycap}")
  expect cleaned("𝐒𝐭𝐞𝐩 {kept} ǝɥʇ") == "Step {kept} the"
}

test "a line stays as it is if a new keycap would free some other word" {
  expect is_kept(each("ᴀ ʙ ᴄ.𝟏{keycap} 𝐛𝐢𝐠", "𝑥𝑦(𝟏{keycap} 𝐛𝐢𝐠"))
}

test "the other lines of its text are still cleaned" {
  line = "ᴀ ʙ ᴄ.𝟏{keycap} 𝐛𝐢𝐠"
  expect cleaned("{line}\n𝐛𝐢𝐠") == "{line}\nbig"
  expect spans_of("{line}\n𝐛𝐢𝐠") == ["bold: 𝐛𝐢𝐠 > big"]
}

test "any other such keycap is read with its phrase" {
  expect cleaned("𝐒𝐭𝐞𝐩 𝟏{keycap}") == "Step 1\u{20e3}"
  expect cleaned("𝟏{keycap}𝐌𝐢𝐱, 𝟐{keycap}.𝐁𝐚𝐤𝐞") == "1\u{20e3}Mix, 2\u{20e3}.Bake"
  expect cleaned("𝐒𝐭𝐞𝐩 𝟏{keycap}²") == "Step 1\u{20e3}²"
  expect cleaned("ǝɥʇ Ɩ{keycap} ǝɥʇ") == "the 1\u{20e3} the"
}

test "a keycap on a plain digit comes through a flipped phrase whole" {
  expect cleaned("ǝɹǝɥʇ 6\u{fe0f}\u{20e3} ollǝɥ") == "hello 6\u{fe0f}\u{20e3} there"
}

const rounds = 20_000

test "cleaning again changes nothing, whatever has a keycap's mark and whatever the tables say" {
  set_time_limit(120s)
  var rng = random.new(51)
  for round in 0..rounds {
    var source = ""
    for c in (if round % 2 == 0 { random_text(edit rng) } else { random_rows(edit rng) }).chars {
      source.push_char(c)
      if rng.below(8) == 0 {
        source.add(pick([keycap, "𝟏{keycap}", "Ɩ\u{20e3}"], edit rng))
      }
    }

    expect_settled_by_any_tables(source, edit rng)
  }
}

test "nor in any text of up to five pieces" {
  set_time_limit(120s)
  few = each("𝟏{keycap};𝐛𝐢𝐠; ;ᵃᵇ;,;(;𝑥𝑦;²ǝɥʇ", "𝟏{keycap};Ɩ{keycap}; 𝐛𝐢𝐠;ǝɥʇ ;ᴀ ʙ ᴄ;s; ;.")
  expect_short_texts_settled(split_pieces(few), cleaners[0])
}

test "a text is judged alike, whether it has a keycap or another emoji" {
  set_time_limit(120s)
  var rng = random.new(8)
  for round in 0..2 * rounds {
    emoji = "{pick_char("0123456789#*", edit rng)}{pick(["\u{fe0f}", ""], edit rng)}\u{20e3}"
    source = "{random_text(edit rng)}😀{random_text(edit rng)}"
    cleaner = cleaners[round % cleaners.size]
    expected = cleaner.clean(source).text.replace("😀", emoji)

    // A joiner ties two emoji together, but not two keycaps.
    if source.contains("\u{200d}") { continue }
    check(cleaner.clean(source.replace("😀", emoji)).text == expected, "{emoji} in {source}")
  }
}
