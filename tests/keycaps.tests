// A generator makes a keycap's digit fancy. It's then a digit until it's cleaned, and an emoji
// after.

import random
import ./generators { cleaners, pick, random_rows, random_text, split_pieces }
import ./helpers { cleaned, is_kept, spans_of }
import ./settling { expect_settled_by_any_tables, expect_short_texts_settled }

const keycap = "\u{fe0f}\u{20e3}"

test "one cleaning is enough if a raised word touches a keycap on a styled digit" {
  expect cleaned("𝐒𝐭𝐞𝐩 𝟏{keycap}ᵐⁱˣ").starts_with("Step ")
}

test "just the keycap's word and the raised one stay, on either side and past punctuation" {
  kept = each("𝟏{keycap}ᵐⁱˣ", "𝟏{keycap}:ᵐⁱˣ", "ₘᵢₓ𝟏{keycap}", "𝐌𝐢𝐱𝟏{keycap}ᵐⁱˣ", "ᵐⁱˣƖ{keycap}")
  expect cleaned("𝐒𝐭𝐞𝐩 {kept} ǝɥʇ") == "Step {kept} the"
}

test "a line stays as it is if a new keycap would free some other word" {
  expect is_kept(each("ᴀ ʙ ᴄ.𝟏{keycap} 𝐛𝐢𝐠", "𝑥𝑦(𝟏{keycap} 𝐛𝐢𝐠"))
}

test "the other lines of its text are still cleaned" {
  line = "ᴀ ʙ ᴄ.𝟏{keycap} 𝐛𝐢𝐠"
  expect cleaned("{line}\n𝐛𝐢𝐠") == "{line}\nbig"
  expect spans_of("{line}\n𝐛𝐢𝐠") == ["bold: 𝐛𝐢𝐠 > big"]
}

test "any other such keycap is read with its phrase" {
  expect cleaned("𝐒𝐭𝐞𝐩 𝟏{keycap}") == "Step 1\u{20e3}"
  expect cleaned("𝟏{keycap}𝐌𝐢𝐱, 𝟐{keycap}.𝐁𝐚𝐤𝐞") == "1\u{20e3}Mix, 2\u{20e3}.Bake"
  expect cleaned("𝐒𝐭𝐞𝐩 𝟏{keycap}²") == "Step 1\u{20e3}²"
  expect cleaned("ǝɥʇ Ɩ{keycap} ǝɥʇ") == "the 1\u{20e3} the"
}

test "cleaning again changes nothing, whatever has a keycap's mark and whatever the tables say" {
  set_time_limit(120s)
  var rng = random.new(51)
  for round in 0..20_000 {
    var source = ""
    for c in (if round % 2 == 0 { random_text(edit rng) } else { random_rows(edit rng) }).chars {
      source.push_char(c)
      if rng.below(8) == 0 {
        source.add(pick([keycap, "𝟏{keycap}", "Ɩ\u{20e3}"], edit rng))
      }
    }

    expect_settled_by_any_tables(source, edit rng)
  }
}

test "nor in any text of up to five pieces" {
  set_time_limit(120s)
  few = each("𝟏{keycap};𝐛𝐢𝐠; ;ᵃᵇ;,;(;𝑥𝑦;²ǝɥʇ", "𝟏{keycap};Ɩ{keycap}; 𝐛𝐢𝐠;ǝɥʇ ;ᴀ ʙ ᴄ;s; ;.")
  expect_short_texts_settled(split_pieces(few), cleaners[0])
}
