// Makes awkward texts and tables, for the tests that try a rule on many of them.

import random
import ../alphabets
import ../plainly { Alphabet, Cleaner }
import ./helpers { cleaner_of }

// These overlap with each other and with the common tables, and use real letters and operators.
const odd_alphabets: List<Alphabet> = [
  Alphabet { style: "lookalike", fancy: "αє∂ℓрсоé山f€", plain: "aedlpcoeWfE" },
  Alphabet { style: "backward", fancy: "ɔɘɿʇℓⓐo!(ʻ/]", plain: "certlaoi),/[", is_flipped: true },
  Alphabet { style: "assorted", fancy: "𝐚𝐛²₁ᵃ㋐𝛂𝟏s1＋\u{ff0f}⁺🇺🇸", plain: "ab21aアβ1s1+/+US" },
]

pub const table_sets: List<List<Alphabet>> = [
  alphabets.all,
  alphabets.all + odd_alphabets,
  odd_alphabets + alphabets.all,
  odd_alphabets,
]

pub const cleaners = table_sets.map(cleaner_of)

const pieces: List<Text> = split_pieces(
  "𝐚;𝐛;𝐬;𝐚𝐛;𝐚𝐛𝐬;𝐛𝐨𝐥𝐝;𝐚 𝐛 𝐬;𝟏;𝟏𝟎;𝑥;𝑥𝑦;ⓐ;ⓐⓑ;①;Ａ;ＡＢ;𝛂;㋐;㋐㋐;🇺;🇸;"
    + "²;²³;ᵃ;ᵃᵇ;ᵃ ᵇ ᶜ;₁;ₐₑ;⁺;⁻;ᴀ;ʙ;ᴀʙ;ᴀ ʙ;ʀɪ;ғ;"
    + "ɐ;ǝ;ɥ;ʇ;ɔ;ǝɥʇ;ǝ ɥ;ɹʌ;ɿɘ;∀;∩;Ɛ;ㄥ;¡;˙;ʻ;⅋;"
    + "ϛ;ϛㄣ;ᄅ;Ɩ;:;ㄥ:;ϛㄣ:;0˙;'0;ɥϛ;λ;ᗡ;ꓘ∩;ʞ0ᄅ;Λ;ON;"
    + "s;o;x;I;f;a;H;uo;so;the;é;1;0;½;α;є;∂;ℓ;р;со;山;你;ア;€;"
    + "∫;𝑑𝑥;@;#;$;%;−;+;=;<;-;*;/;[;];(;);.;,;';!;！;＋;\u{ff0f};😀;\u{301};\u{fe0f};\u{200d};\u{200b};\u{3000};\t;\n;"
    + "\u{600};\u{308};\u{1f3fb}; \u{301};′;·;\u{2062};\u{ff0d};\u{2028}"
)

pub fn split_pieces(list: Str) -> List<Text> { list.split(';').map(piece => "{piece}") }

pub fn pick<T: Copy>(choices: [T], edit rng: random.Rng) -> T { choices[rng.below(choices.size)] }

pub fn pick_char(choices: Str, edit rng: random.Rng) -> Text {
  "{pick(choices.char_list(), edit rng)}"
}

// Each text draws on just a few pieces, so that they often meet.
pub fn random_text(edit rng: random.Rng) -> Text {
  palette = List.filled_by(2 + rng.below(7), _ => pick(pieces, edit rng))
  spaces_in_ten = rng.below(11)
  var text = ""
  for _ in 0..rng.below(12) {
    text.add(pick(palette, edit rng))
    if rng.below(10) < spaces_in_ten {
      text.add(if rng.below(8) == 0 { "  " } else { " " })
    }
  }

  text
}

pub const row_letters: List<Text> =
  split_pieces("𝐚;𝐬;𝐞\u{301};𝟎;𝑥;ⓐ;ᵃ;ᵇ;²;ᴀ;ʙ;ᴀ;ʙ;s;s;ɐ;ǝ;ɥ;ʇ;ɹ;o;u;0;ㄥ;Λ;Ό;∀;é;є;ℓ;ǝɥʇ;𝐛𝐨𝐥𝐝")

const dividers: List<Text> = split_pieces("•;•;•;★;_;‾;$;#;😀;❤\u{fe0f};-;/;*;+;,; ; ")

// Lone letters with dividers between them, and now and then any other piece.
pub fn random_rows(edit rng: random.Rng) -> Text {
  letters = List.filled_by(2 + rng.below(4), _ => pick(row_letters, edit rng))
  var text = "", divider = pick(dividers, edit rng)
  for _ in 0..rng.below(14) {
    text.add(match rng.below(12) {
      0 => pick(pieces, edit rng)
      1 => pick(["ǝɥʇ ", " ǝɥʇ", "𝐛𝐨𝐥𝐝 ", " 𝐛𝐨𝐥𝐝"], edit rng)
      else => pick(letters, edit rng)
    })

    if rng.below(8) == 0 { divider = pick(dividers, edit rng) }
    text.add(match rng.below(12) {
      0 => pick(pieces, edit rng)
      1 => " "
      else => divider
    })
  }

  text.trim_suffix(divider)
}

// Pairs up characters at random, and keeps each pair that the package accepts.
pub fn random_cleaner(edit rng: random.Rng, sample: Str) -> (Cleaner, List<Alphabet>) {
  fancy = sample.char_list()
  plain = "aabsox110 .,:!+-/[(βア".char_list()
  var set = List.filled_by(3, n => Alphabet {
    style: "{n}",
    fancy: "",
    plain: "",
    is_flipped: rng.below(3) == 0,
  })

  for _ in 0..min(2 * fancy.size, 16) {
    var longer = set
    edit alphabet = longer[rng.below(1 + rng.below(3))]
    alphabet.fancy.push_char(pick(fancy, edit rng))
    alphabet.plain.push_char(pick(plain, edit rng))
    _ = Cleaner(longer) catch _ { continue }
    set = longer
  }

  (cleaner_of(set), set)
}
