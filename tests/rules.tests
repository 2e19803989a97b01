// Tries the rules of NOTES.md on texts that are strung together from awkward pieces.

import random
import unicode
import ../alphabets
import ../plainly { Alphabet, Cleaner, Span }

// These overlap with each other and with the common tables, and use real letters and operators.
const odd_alphabets: List<Alphabet> = [
  Alphabet { style: "lookalike", fancy: "αє∂ℓрсоé山f€", plain: "aedlpcoeWfE" },
  Alphabet { style: "mirrored", fancy: "ɔɘɿʇℓⓐo!(ʻ/]", plain: "certlaoi),/[", is_flipped: true },
  Alphabet { style: "assorted", fancy: "𝐚𝐛²₁ᵃ㋐𝛂𝟏s1＋\u{ff0f}⁺🇺🇸", plain: "ab21aアβ1s1+/+US" },
]

pub const table_sets: List<List<Alphabet>> = [
  alphabets.all,
  alphabets.all + odd_alphabets,
  odd_alphabets + alphabets.all,
  odd_alphabets,
]

pub const cleaners = table_sets.map(set => Cleaner(set) catch e { panic("{e}") })

const pieces: List<Text> = split_pieces(
  "𝐚;𝐛;𝐬;𝐚𝐛;𝐚𝐛𝐬;𝐛𝐨𝐥𝐝;𝐚 𝐛 𝐬;𝟏;𝟏𝟎;𝑥;𝑥𝑦;ⓐ;ⓐⓑ;①;Ａ;ＡＢ;𝛂;㋐;㋐㋐;🇺;🇸;"
    + "²;²³;ᵃ;ᵃᵇ;ᵃ ᵇ ᶜ;₁;ₐₑ;⁺;⁻;ᴀ;ʙ;ᴀʙ;ᴀ ʙ;ʀɪ;ғ;"
    + "ɐ;ǝ;ɥ;ʇ;ɔ;ǝɥʇ;ǝ ɥ;ɹʌ;ɿɘ;∀;∩;Ɛ;ㄥ;¡;˙;ʻ;⅋;"
    + "ϛ;ϛㄣ;ᄅ;Ɩ;:;ㄥ:;ϛㄣ:;0˙;'0;ɥϛ;λ;ᗡ;ꓘ∩;ʞ0ᄅ;Λ;ON;"
    + "s;o;x;I;f;a;H;uo;so;the;é;1;0;½;α;є;∂;ℓ;р;со;山;你;ア;€;"
    + "∫;𝑑𝑥;@;#;$;%;−;+;=;<;-;*;/;[;];(;);.;,;';!;！;＋;\u{ff0f};😀;\u{301};\u{fe0f};\u{200d};\u{200b};\u{3000};\t;\n;"
    + "\u{600};\u{308};\u{1f3fb}; \u{301};′;·;\u{2062};\u{ff0d};\u{2028}"
)

pub fn split_pieces(list: Str) -> List<Text> { list.split(';').map(piece => "{piece}") }

// Each text draws on just a few pieces, so that they often meet.
pub fn random_text(edit rng: random.Rng) -> Text {
  palette = List.filled_by(2 + rng.below(7), _ => pieces[rng.below(pieces.size)])
  spaces_in_ten = rng.below(11)
  var text = ""
  for _ in 0..rng.below(12) {
    text.add(palette[rng.below(palette.size)])
    if rng.below(10) < spaces_in_ten {
      text.add(if rng.below(8) == 0 { "  " } else { " " })
    }
  }

  text
}

pub const row_letters: List<Text> =
  split_pieces("𝐚;𝐬;𝐞\u{301};𝟎;𝑥;ⓐ;ᵃ;ᵇ;²;ᴀ;ʙ;ᴀ;ʙ;s;s;ɐ;ǝ;ɥ;ʇ;ɹ;o;u;0;ㄥ;Λ;Ό;∀;é;є;ℓ;ǝɥʇ;𝐛𝐨𝐥𝐝")

const dividers: List<Text> = split_pieces("•;•;•;★;_;‾;$;#;😀;❤\u{fe0f};-;/;*;+;,; ; ")

// Lone letters with dividers between them, and now and then any other piece.
pub fn random_rows(edit rng: random.Rng) -> Text {
  letters = List.filled_by(2 + rng.below(4), _ => row_letters[rng.below(row_letters.size)])
  var text = "", divider = dividers[rng.below(dividers.size)]
  for _ in 0..rng.below(14) {
    text.add(match rng.below(12) {
      0 => pieces[rng.below(pieces.size)]
      1 => ["ǝɥʇ ", " ǝɥʇ", "𝐛𝐨𝐥𝐝 ", " 𝐛𝐨𝐥𝐝"][rng.below(4)]
      else => letters[rng.below(letters.size)]
    })

    if rng.below(8) == 0 { divider = dividers[rng.below(dividers.size)] }
    text.add(match rng.below(12) {
      0 => pieces[rng.below(pieces.size)]
      1 => " "
      else => divider
    })
  }

  text.trim_suffix(divider)
}

const rounds = 20_000

pub fn check(holds: Bool, source: Str) {
  counterexample: Str? = if holds { none } else { source }
  expect counterexample is none
}

test "cleaning the result again changes nothing" {
  set_time_limit(120s)
  cleaner = cleaners[each(0..4)]
  var rng = random.new(1)
  for _ in 0..rounds {
    source = random_text(edit rng)
    once = cleaner.clean(source).text
    twice = cleaner.clean(once)
    check(twice.text == once and twice.spans.is_empty(), source)
  }
}

// Pairs up characters at random, and keeps each pair that the package accepts.
pub fn random_cleaner(edit rng: random.Rng, sample: Str) -> (Cleaner, List<Alphabet>) {
  fancy = sample.char_list()
  plain = "aabsox110 .,:!+-/[(βア".char_list()
  var set = List.filled_by(3, n => Alphabet {
    style: "{n}",
    fancy: "",
    plain: "",
    is_flipped: rng.below(3) == 0,
  })

  for _ in 0..min(2 * fancy.size, 16) {
    var longer = set
    edit alphabet = longer[rng.below(1 + rng.below(3))]
    alphabet.fancy.push_char(fancy[rng.below(fancy.size)])
    alphabet.plain.push_char(plain[rng.below(plain.size)])
    _ = Cleaner(longer) catch _ { continue }
    set = longer
  }

  (Cleaner(set) catch e { panic("{e}") }, set)
}

test "cleaning again changes nothing, whatever the tables say" {
  set_time_limit(120s)
  var rng = random.new(4)
  for _ in 0..rounds {
    source = random_text(edit rng)
    (cleaner, set) = random_cleaner(edit rng, source)
    check(cleaner.clean(cleaner.clean(source).text).spans.is_empty(), "{source} by {set}")
  }
}

// Random texts can miss a rare meeting of pieces, so this tries them all, for a few.
test "cleaning again changes nothing, in every text of up to five pieces" {
  set_time_limit(120s)
  few = split_pieces(
    each(
      "𝐚;𝐚𝐛;𝐛𝐨𝐥𝐝;ᴀ;s;+;-; ",
      "ǝɥʇ;ɐ;uo;∀;𝑥𝑦;,;/; ",
      "1;𝟏𝟎;²;ᵃᵇ;Ɛ;ᄅ;ǝɥʇ;.; ",
      "0;Ɩ;ㄥ;ϛㄣ;:; ǝɥʇ;注; ",
      "ϛㄣ:;0;∀;ɥ;-;ǝɥʇ ʇɐ; 𝑥𝑦; 𝐛𝐨𝐥𝐝",
      "ǝɥʇ ;∀ ;ꓘ∩ ;ʞ0ᄅ;ɥ0˙ϛㄣ;, ; +; the",
      "s ᴀ ʙ ; ᴀ ʙ s;ǝɥʇ; s;s ;¡;(;)",
      "ǝɥʇ ;ϛㄣ;-;%;,; ;𝑥𝑦;ʞ0ᄅ",
      "²;⁺;ϛㄣ;¡ǝɥʇ;𝑥𝑦;ᵃᵇᶜ;,; ",
      "𝐚 𝐛 ;𝐚 ;é ;Λ Ό Λ ;ǝɥʇ s ;∀ ;the ;+",
      "𝐚 ;ᴀ ;s ;ǝ ;𝐛𝐨𝐥𝐝 ;ǝɥʇ ;-; ",
    )
  )
  expect_settled(few, cleaners[0])
}

test "nor in every such text, if a flipped table shares an operator or reads as Japanese" {
  set_time_limit(120s)
  cleaner = Cleaner([
    Alphabet { style: "upright", fancy: "𝑥𝑦∀", plain: "xyV" },
    Alphabet { style: "odd", fancy: "ϛㄣㄥ๒ᄅ∀u¡", plain: "abアイ2An!", is_flipped: true },
  ])
  expect_settled(split_pieces("𝑥𝑦,; ∀; u; ᄅ;ϛㄣ;ㄥ๒;¡; "), cleaner)
}

pub fn expect_settled(few: [Text], cleaner: Cleaner) {
  var texts: List<Text> = [""]
  for _ in 0..5 {
    texts = texts.flat_map(text => few.map(piece => text + piece))
    for source in texts {
      check(cleaner.clean(cleaner.clean(source).text).spans.is_empty(), source)
    }
  }
}

// The tests above always try the same texts. This one lets `stet test --for` try new ones.
test "cleaning again changes nothing, from any seed" (seed: u64) {
  var rng = random.new(seed)
  for _ in 0..20 {
    source = random_text(edit rng)
    (cleaner, set) = random_cleaner(edit rng, source)
    check(cleaner.clean(cleaner.clean(source).text).spans.is_empty(), "{source} by {set}")
    for each in cleaners {
      check(each.clean(each.clean(source).text).spans.is_empty(), source)
    }
  }
}

test "any text at all can be cleaned, and then stays as it is" (source: Text) {
  for cleaner in cleaners {
    once = cleaner.clean(source).text
    expect cleaner.clean(once).text == once
  }
}

test "a text is judged alike, whichever hyphen it's written with" {
  set_time_limit(120s)
  hyphen = each("\u{2010}", "\u{2011}")
  var rng = random.new(6)
  for _ in 0..rounds {
    source = "{random_text(edit rng)}-{random_text(edit rng)}"
    expected = cleaners[0].clean(source).text
    check(
      cleaners[0].clean(source.replace("-", hyphen)).text.replace(hyphen, "-") == expected,
      source,
    )
  }
}

test "a text is judged alike, whether it has a keycap or another emoji" {
  set_time_limit(120s)
  var rng = random.new(8)
  for round in 0..2 * rounds {
    keycap = "{Char("0123456789#*"[rng.below(12)])}{["\u{fe0f}", ""][rng.below(2)]}\u{20e3}"
    source = "{random_text(edit rng)}😀{random_text(edit rng)}"
    cleaner = cleaners[round % cleaners.size]
    expected = cleaner.clean(source).text.replace("😀", keycap)

    // A joiner ties two emoji together, but not two keycaps.
    if source.contains("\u{200d}") { continue }
    check(cleaner.clean(source.replace("😀", keycap)).text == expected, "{keycap} in {source}")
  }
}

// Unicode joins the ᄅᄅ of a flipped 22, which is two digits.
pub fn graphemes_of(source: Str) -> List<Text> {
  var all = List<Text>()
  for grapheme in unicode.graphemes(source) {
    var rest = grapheme
    while rest.starts_with("ᄅᄅ") {
      all.push("ᄅ")
      rest = rest.trim_prefix("ᄅ")
    }

    all.push(rest)
  }

  all
}

// Reads a span's source straight from a table, a grapheme at a time.
pub fn read_by(alphabet: Alphabet, source: Str) -> Text {
  fancy = alphabet.fancy.char_list()
  plain = alphabet.plain.char_list()
  letters = graphemes_of(source).map(grapheme => {
    chars = grapheme.char_list()
    at = fancy.find(chars[0]) else return "{grapheme}"

    // A flag, or anything with a skin tone, isn't the character that it starts with.
    if chars[1..].any(c => c is not '\u{301}' | '\u{308}' | '\u{fe0f}' | '\u{200d}') {
      return "{grapheme}"
    }

    "{plain[at]}" + grapheme[chars[0].utf8_size()..].replace("\u{fe0f}", "")
  })

  (if alphabet.is_flipped { letters.reversed() } else { letters }).join("")
}

// Leaves out what closing up may drop, which is spaces and what can't be seen on them.
fn bare(text: Str) -> List<Char> {
  text.char_list().filter(c => c is not ' ' | '\u{3000}' | '\u{200b}' | '\u{200d}' | '\u{fe0f}')
}

test "every span's text is what its source reads as, in an alphabet of its style" {
  set_time_limit(120s)
  set = each(0..4)
  var rng = random.new(2), spans = 0
  for _ in 0..rounds {
    source = random_text(edit rng)
    result = cleaners[set].clean(source)
    for span in result.spans {
      original = source[span.source_start..span.source_end]
      plain = result.text[span.start..span.end]
      is_right = table_sets[set].any(alphabet => {
        alphabet.style == span.style
          and alphabet.is_flipped == span.was_flipped
          and if span.was_spaced {
            bare(read_by(alphabet, original)) == bare(plain)
          } else {
            read_by(alphabet, original) == plain
          }
      })

      check(is_right and plain != original, source)
      check(span.was_spaced == (spaces_in(original) != spaces_in(plain)), source)
      spans += 1
    }
  }

  expect spans > rounds / 20
}

fn spaces_in(text: Str) -> Int {
  text.char_list().count(c => c is ' ' | '\u{3000}' | '\u{200b}')
}

// Puts `lead`, `kept` and `tail` in the middle of random texts, and expects no span to touch
// `kept`. If it `may_turn`, a flipped span may carry it, as it is.
fn expect_kept_anywhere(cases: [(Str, Str, Str)], may_turn: Bool = false) {
  var rng = random.new(3)
  for round in 0..2 * rounds {
    (lead, kept, tail) = cases[rng.below(cases.size)]
    before = random_text(edit rng) + lead
    source = "{before}{kept}{tail}{random_text(edit rng)}"
    result = cleaners[round % cleaners.size].clean(source)
    touching = result.spans.filter(span => overlaps(span, before.size, kept.size))
    are_carried = touching.all(span => {
      original = source[span.source_start..span.source_end]
      span.was_flipped and result.text[span.start..span.end].count(kept) == original.count(kept)
    })

    check(if may_turn { are_carried } else { touching.is_empty() }, source)
  }
}

fn overlaps(span: Span, start: Int, size: Int) -> Bool {
  span.source_start < start + size and start < span.source_end
}

test "a lone styled letter beside an operator is kept, whatever is around them" {
  set_time_limit(120s)
  expect_kept_anywhere([
    (" ", "𝐚", "+"),
    (" ", "𝑥", " = "),
    ("× ", "𝐛", " "),
    ("−", "ⓐ", "."),
    (" ", "ᴀ", " < "),
    (" the ", "ɐ", " + "),
    ("\t", "ɐ", " + "),
    (" + ", "ɐ", "\t"),
    (" ", "𝐚", " - "),
    (" (", "𝐛", ")/"),
    (" ∀ ", "𝑥", " "),
    (" ", "ᵃ", "⁺ "),
    (" x", "ᵃ", "⁺"),
  ])
}

test "a raised digit after a number is kept, whatever is around them" {
  set_time_limit(120s)
  expect_kept_anywhere([
    ("1", "²", ""),
    ("𝟏", "²³", ""),
    ("0 ", "²", " "),
    ("1.", "²", " "),
    ("①", "²", ""),
    ("1⁻", "²", ""),
    ("Ɛ", "²", ""),
    ("₁", "²", " "),
    ("x₁", "²", ""),
    ("1²·", "³", ""),
  ])
}

test "one that may lead up to a flipped word can only turn over with it, and stays raised" {
  set_time_limit(120s)
  cases = [("0 ", "²", ""), ("1.", "²", ""), ("₁", "²", ""), (" ", "ᵃ", "⁺")]
  expect_kept_anywhere(cases, may_turn: true)
}

test "a name after @ or # is never turned over, whatever is around it" {
  set_time_limit(120s)
  names = ["bob", "o", "dnd", "NO", "8", "96", "x86"]
  var rng = random.new(7)
  for round in 0..2 * rounds {
    before = random_text(edit rng) + ["", "ǝɥʇ ", "ǝɥʇ ϛㄣ", "ǝɥʇ"][rng.below(4)]
    mark = [" @", " #", "(@", ",#", "$@", "你@"][rng.below(6)]
    name = names[rng.below(names.size)]
    after = [" ", ", ", " ǝɥʇ", ":ϛㄣ ", " l ǝ ɥ "][rng.below(5)] + random_text(edit rng)
    source = before + mark + name + after
    spans = cleaners[round % cleaners.size].clean(source).spans.filter(span => span.was_flipped)
    check(not spans.any(span => overlaps(span, before.size + mark.size - 1, name.size + 1)), source)
  }
}

test "a text is judged alike, however many underscores its name starts with" {
  set_time_limit(120s)
  var rng = random.new(9)
  for round in 0..2 * rounds {
    before = random_text(edit rng) + ["", "ǝɥʇ ", "ǝɥʇ ϛㄣ", "ǝɥʇ"][rng.below(4)]
    mark = [" @", " #", "(@", ",#", "$@", "-#", "你@"][rng.below(7)]
    name = ["bob", "o", "NO", "8", "96", "x86", "b_o_b", "dod_"][rng.below(8)]
    after = [" ", ", ", " ǝɥʇ", ":ϛㄣ ", " l ǝ ɥ "][rng.below(5)] + random_text(edit rng)
    underscores = "_".repeat(1 + rng.below(3))
    source = before + mark + underscores + name + after

    cleaner = cleaners[round % cleaners.size]
    text = cleaner.clean(source).text
    expected = cleaner.clean(before + mark + name + after).text
    sign = mark.last_bytes(1)
    check(
      text.contains(sign + underscores) and text.replace(sign + underscores, sign) == expected,
      source,
    )
  }
}

test "a word in a real script is kept, whatever is around it" {
  set_time_limit(120s)
  expect_kept_anywhere([
    (" ", "сор", " "),
    (" ", "со", "."),
    (" ", "привет", " "),
    (" ", "ΛΌ", " "),
    (" ", "שלום", " "),
    (" ", "富士山", " "),
    ("注 ", "ㄥ", " ǝɥʇ"),
    ("λ ǝɥʇ ", "ϛ", " ǝɥʇ"),
    (" ", "ɔdɔ", " the"),
    (" ", "ɖɔʋu", " "),
    (" ", "the", " "),
    (" ", "so", " "),
  ])
}
