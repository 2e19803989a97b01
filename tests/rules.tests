// Tries the rules of NOTES.md on texts that are strung together from awkward pieces.

import random
import ../plainly { Alphabet, Cleaner }
import ./generators { cleaners, pick, random_text, split_pieces, table_sets }
import ./helpers { check, overlaps }
import ./settling {
  expect_settled_by_any_tables, expect_settled_by_random_tables, expect_short_texts_settled,
  settles,
}
import ./table_model { read_by }

const rounds = 20_000

test "cleaning the result again changes nothing" {
  set_time_limit(120s)
  cleaner = cleaners[each(0..cleaners.size)]
  var rng = random.new(1)
  for _ in 0..rounds {
    source = random_text(edit rng)
    check(settles(source, cleaner), source)
  }
}

test "cleaning again changes nothing, whatever the tables say" {
  set_time_limit(120s)
  var rng = random.new(4)
  for _ in 0..rounds {
    expect_settled_by_random_tables(random_text(edit rng), edit rng)
  }
}

// Random texts can miss a rare meeting of pieces, so this tries them all, for a few.
test "cleaning again changes nothing, in every text of up to five pieces" {
  set_time_limit(120s)
  few = split_pieces(
    each(
      "𝐚;𝐚𝐛;𝐛𝐨𝐥𝐝;ᴀ;s;+;-; ",
      "ǝɥʇ;ɐ;uo;∀;𝑥𝑦;,;/; ",
      "1;𝟏𝟎;²;ᵃᵇ;Ɛ;ᄅ;ǝɥʇ;.; ",
      "0;Ɩ;ㄥ;ϛㄣ;:; ǝɥʇ;注; ",
      "ϛㄣ:;0;∀;ɥ;-;ǝɥʇ ʇɐ; 𝑥𝑦; 𝐛𝐨𝐥𝐝",
      "ǝɥʇ ;∀ ;ꓘ∩ ;ʞ0ᄅ;ɥ0˙ϛㄣ;, ; +; the",
      "s ᴀ ʙ ; ᴀ ʙ s;ǝɥʇ; s;s ;¡;(;)",
      "ǝɥʇ ;ϛㄣ;-;%;,; ;𝑥𝑦;ʞ0ᄅ",
      "²;⁺;ϛㄣ;¡ǝɥʇ;𝑥𝑦;ᵃᵇᶜ;,; ",
      "𝐚 𝐛 ;𝐚 ;é ;Λ Ό Λ ;ǝɥʇ s ;∀ ;the ;+",
      "𝐚 ;ᴀ ;s ;ǝ ;𝐛𝐨𝐥𝐝 ;ǝɥʇ ;-; ",
    )
  )
  expect_short_texts_settled(few, cleaners[0])
}

test "nor in every such text, if a flipped table shares an operator or reads as Japanese" {
  set_time_limit(120s)
  cleaner = Cleaner([
    Alphabet { style: "upright", fancy: "𝑥𝑦∀", plain: "xyV" },
    Alphabet { style: "odd", fancy: "ϛㄣㄥ๒ᄅ∀u¡", plain: "abアイ2An!", is_flipped: true },
  ])
  expect_short_texts_settled(split_pieces("𝑥𝑦,; ∀; u; ᄅ;ϛㄣ;ㄥ๒;¡; "), cleaner)
}

// The tests above always try the same texts. This one lets `stet test --for` try new ones.
test "cleaning again changes nothing, from any seed" (seed: u64) {
  var rng = random.new(seed)
  for _ in 0..20 {
    expect_settled_by_any_tables(random_text(edit rng), edit rng)
  }
}

test "any text at all can be cleaned, and then stays as it is" (source: Text) {
  for cleaner in cleaners { expect settles(source, cleaner) }
}

test "a text is judged alike, whichever hyphen it's written with" {
  set_time_limit(120s)
  hyphen = each("\u{2010}", "\u{2011}")
  var rng = random.new(6)
  for _ in 0..rounds {
    source = "{random_text(edit rng)}-{random_text(edit rng)}"
    expected = cleaners[0].clean(source).text
    check(
      cleaners[0].clean(source.replace("-", hyphen)).text.replace(hyphen, "-") == expected,
      source,
    )
  }
}

// Leaves out what closing up may drop, which is spaces and what can't be seen on them.
fn bare(text: Str) -> List<Char> {
  text.char_list().filter(c => c is not ' ' | '\u{3000}' | '\u{200b}' | '\u{200d}' | '\u{fe0f}')
}

test "every span's text is what its source reads as, in an alphabet of its style" {
  set_time_limit(120s)
  set = each(0..table_sets.size)
  var rng = random.new(2), spans = 0
  for _ in 0..rounds {
    source = random_text(edit rng)
    result = cleaners[set].clean(source)
    for span in result.spans {
      original = source[span.source_start..span.source_end]
      plain = result.text[span.start..span.end]
      is_right = table_sets[set].any(alphabet => {
        alphabet.style == span.style
          and alphabet.is_flipped == span.was_flipped
          and if span.was_spaced {
            bare(read_by(alphabet, original)) == bare(plain)
          } else {
            read_by(alphabet, original) == plain
          }
      })

      check(is_right and plain != original, source)
      check(span.was_spaced == (spaces_in(original) != spaces_in(plain)), source)
      spans += 1
    }
  }

  expect spans > rounds / 20
}

fn spaces_in(text: Str) -> Int {
  text.char_list().count(c => c is ' ' | '\u{3000}' | '\u{200b}')
}

// Puts `lead`, `kept` and `tail` in the middle of random texts, and expects no span to touch
// `kept`. If it `may_turn`, a flipped span may carry it, as it is.
fn expect_kept_anywhere(cases: [(Str, Str, Str)], may_turn: Bool = false) {
  var rng = random.new(3)
  for round in 0..2 * rounds {
    (lead, kept, tail) = pick(cases, edit rng)
    before = random_text(edit rng) + lead
    source = "{before}{kept}{tail}{random_text(edit rng)}"
    result = cleaners[round % cleaners.size].clean(source)
    touching = result.spans.filter(span => overlaps(span, before.size, kept.size))
    are_carried = touching.all(span => {
      original = source[span.source_start..span.source_end]
      span.was_flipped and result.text[span.start..span.end].count(kept) == original.count(kept)
    })

    check(if may_turn { are_carried } else { touching.is_empty() }, source)
  }
}

test "a lone styled letter beside an operator is kept, whatever is around them" {
  set_time_limit(120s)
  expect_kept_anywhere([
    (" ", "𝐚", "+"),
    (" ", "𝑥", " = "),
    ("× ", "𝐛", " "),
    ("−", "ⓐ", "."),
    (" ", "ᴀ", " < "),
    (" the ", "ɐ", " + "),
    ("\t", "ɐ", " + "),
    (" + ", "ɐ", "\t"),
    (" ", "𝐚", " - "),
    (" (", "𝐛", ")/"),
    (" ∀ ", "𝑥", " "),
    (" ", "ᵃ", "⁺ "),
    (" x", "ᵃ", "⁺"),
  ])
}

test "a raised digit after a number is kept, whatever is around them" {
  set_time_limit(120s)
  expect_kept_anywhere([
    ("1", "²", ""),
    ("𝟏", "²³", ""),
    ("0 ", "²", " "),
    ("1.", "²", " "),
    ("①", "²", ""),
    ("1⁻", "²", ""),
    ("Ɛ", "²", ""),
    ("₁", "²", " "),
    ("x₁", "²", ""),
    ("1²·", "³", ""),
  ])
}

test "one that may lead up to a flipped word can only turn over with it, and stays raised" {
  set_time_limit(120s)
  cases = [("0 ", "²", ""), ("1.", "²", ""), ("₁", "²", ""), (" ", "ᵃ", "⁺")]
  expect_kept_anywhere(cases, may_turn: true)
}

test "a word in a real script is kept, whatever is around it" {
  set_time_limit(120s)
  expect_kept_anywhere([
    (" ", "сор", " "),
    (" ", "со", "."),
    (" ", "привет", " "),
    (" ", "ΛΌ", " "),
    (" ", "שלום", " "),
    (" ", "富士山", " "),
    ("注 ", "ㄥ", " ǝɥʇ"),
    ("λ ǝɥʇ ", "ϛ", " ǝɥʇ"),
    (" ", "ɔdɔ", " the"),
    (" ", "ɖɔʋu", " "),
    (" ", "the", " "),
    (" ", "so", " "),
  ])
}
