// What a character is in itself, before any table has a say.

import unicode

// An `operator` is nearly always mathematics, as = is. A `separator` is an operator too, but is at
// least as common in prose, as - and / are. Emoji and all other symbols count as punctuation.
pub type Role = letter | digit | space | tab | operator | separator | punctuation

// Where a letter or digit sits. A word ends wherever this changes, so the ² of 10² is a word of its
// own. `unspaced` is the baseline of the scripts that put no space between their words and a Latin
// one, such as Chinese.
pub type Level = baseline | raised | lowered | unspaced

// Where an alphabet found one of its characters, which says how far it gives decoration away.
// - `styled` is only ever a form of another character, as 𝐚 and ⓐ are.
// - `borrowed` is a letter from phonetics or from another script, such as ɐ or я.
// - `everyday` is a Latin letter that many people write with, such as é or ɔ.
// - `symbol` is anything else, such as ∀ or €.
pub type Origin = styled | borrowed | everyday | symbol

pub fn Role.is_in_words(self) -> Bool { self is :letter | :digit }

pub fn Level.is_small(self) -> Bool { self is :raised | :lowered }

pub fn role_of(c: Char) -> Role {
  match c {
    'a'..='z' | 'A'..='Z' => return :letter
    '\t' => return :tab
    '\u{200b}' => return :space  // It's put between letters to keep them from joining up.
    '^' | '\u{ff3e}' | '⌈'..='⌋' => return :operator
    '′'..='\u{2034}' | '\u{2057}' => return :operator  // These are one to four primes.
    // MathML puts these in f(x), xy and 1½.
    '\u{2061}' | '\u{2062}' | '\u{2064}' => return :operator
    '-' | '\u{2010}' | '\u{2011}' => return :separator
    '*' | '/' | '|' | '~' | '·' | '–' | '\u{2016}' | '←'..='⇿' => return :separator

    // These are small and wide forms of -, * and /.
    '\u{fe61}' | '\u{fe63}' | '\u{ff0a}' | '\u{ff0d}' | '\u{ff0f}' => return :separator
    else => {}
  }

  match unicode.category(c) {
    :uppercase_letter | :lowercase_letter | :titlecase_letter => :letter
    :modifier_letter | :other_letter => :letter
    :decimal_number | :letter_number | :other_number => :digit
    :space_separator => :space
    :math_symbol => :operator
    else => :punctuation
  }
}

pub fn level_of(c: Char) -> Level {
  match c {
    '\u{0}'..='\u{7f}' => :baseline
    'ª' | 'º' | '¹' | '²' | '³' | '⁰'..='ⁿ' | 'ⱽ' => :raised
    'ʰ'..='ʸ' | 'ˠ'..='ˤ' | 'ᴬ'..='ᵡ' | 'ᵸ' | 'ᶛ'..='ᶿ' => :raised
    '₀'..='ₜ' | 'ᵢ'..='ᵪ' | 'ⱼ' => :lowered

    // Few fonts have these later Latin ones, or the Cyrillic ones after them.
    '\u{a770}' | '\u{a7f1}'..='\u{a7f4}' | '\u{a7f8}' | '\u{a7f9}' => :raised
    '\u{ab5c}'..='\u{ab5f}' | '\u{ab69}' | '\u{10780}'..='\u{107ba}' => :raised
    '\u{a69c}' | '\u{a69d}' | '\u{1e030}'..='\u{1e050}' | '\u{1e06b}'..='\u{1e06d}' => :raised
    '\u{1e051}'..='\u{1e06a}' => :lowered
    else => if is_unspaced(script_of(c)) { :unspaced } else { :baseline }
  }
}

pub fn origin_of(c: Char) -> Origin {
  if role_of(c) is :operator { return :symbol }
  if level_of(c).is_small() or is_enclosed(c) { return :styled }

  is_letter = unicode.is_letter(c)
  if Int(c) < 0x180 {
    return if is_letter { :everyday } else { :symbol }
  }

  if is_accented_latin(c) or living_letters.chars.any(each => each == c) { return :everyday }
  if is_letter and script_of(c) is not :latin | :common { return :borrowed }
  if unicode.nfkd("{c}") != unicode.nfd("{c}") { return :styled }
  if is_letter or role_of(c) is :digit { :borrowed } else { :symbol }
}

// The unaccented letters past Latin Extended-A that are widely used in African languages,
// Azerbaijani and Vietnamese.
const living_letters = "ɓƁɔƆɖƉɗƊɛƐəƏǝƎƒƑɣƔɨƗɩƖƙƘɲƝʉɄʊƱʋƲƴƳʒƷ"

fn is_enclosed(c: Char) -> Bool { c is '①'..='⓿' | '❶'..='➓' | '\u{1f100}'..='\u{1f1ff}' }

// These are black on white or white on black, and leave out those in brackets, such as ⑴.
pub fn is_circled_number(c: Char) -> Bool {
  c is '①'..='⑳' | '⓪'..='⓿' | '❶'..='➓' | '\u{1f10b}' | '\u{1f10c}'
    or c is '\u{3248}'..='\u{324f}' | '㉑'..='㉟' | '㊀'..='㊉' | '㊱'..='㊿'
}

pub fn is_accented_latin(c: Char) -> Bool {
  not is_ascii(c) and script_of(c) is :latin and unicode.nfd("{c}").char_count() > 1
}

// Chinese, Japanese and Korean count as one script, since a word of theirs may mix several.
pub fn script_of(c: Char) -> unicode.Script {
  script = unicode.script(c)
  if script is :hiragana | :katakana | :bopomofo | :hangul or c == 'ー' { :han } else { script }
}

fn is_unspaced(script: unicode.Script) -> Bool {
  script is :han | :thai | :lao | :khmer | :myanmar | :tibetan | :yi
}

pub fn is_ascii(c: Char) -> Bool { Int(c) < 0x80 }

pub fn is_line_break(c: Char) -> Bool { c is '\n'..='\r' | '\u{85}' | '\u{2028}' | '\u{2029}' }

// Whether c belongs to the character before it, as an accent or a joiner does.
pub fn is_attachment(c: Char) -> Bool {
  unicode.category(c) is :nonspacing_mark | :spacing_mark | :enclosing_mark
    or c is '\u{200c}' | '\u{200d}'
}

// These ask for a character to be drawn as text or as an emoji, as in 🅰️.
pub fn is_presentation_selector(c: Char) -> Bool { c is '\u{fe0e}' | '\u{fe0f}' }

// The last is one that a line can't break at.
pub fn is_hyphen(c: Char) -> Bool { c is '-' | '\u{2010}' | '\u{2011}' }

// The last two are its small and wide forms.
pub fn is_minus(c: Char) -> Bool { is_hyphen(c) or c is '−' | '\u{fe63}' | '\u{ff0d}' }

// A minus, a percent sign or a currency's sign, which is part of the number that it touches.
pub fn is_sign(c: Char) -> Bool {
  is_minus(c) or c is '%' | '\u{fe6a}' | '\u{ff05}' or unicode.category(c) is :currency_symbol
}

// Whether it's a punctuation mark or a symbol, and not one of those that punctuate a sentence.
pub fn is_divider(c: Char) -> Bool {
  unicode.is_punctuation_or_symbol(c) and not punctuates_sentence(c)
}

// A full stop, comma, colon, semicolon, question or exclamation mark, apostrophe, quote or bracket.
fn punctuates_sentence(c: Char) -> Bool {
  if c is '.' | ',' | ':' | ';' | '?' | '!' | '\'' | '"' { return true }
  if c is '(' | ')' | '[' | ']' | '{' | '}' { return true }

  // The rest are their other forms.
  match unicode.category(c) {
    :open_punctuation | :close_punctuation | :initial_punctuation | :final_punctuation => true
    else => sentence_marks.has(Int(c))
  }
}

const sentence_marks: Set<Int> = {
  var marks = Set.of(other_sentence_marks.chars.map(c => Int(c)))
  for property in ["Terminal_Punctuation", "Quotation_Mark"] {
    ranges = unicode.property_ranges(property) else panic("Unicode has this property")
    for range in ranges.chunks(2) {
      for code in range[0]..=range[1] { marks.add(code) }
    }
  }

  marks
}

// The forms that have neither of those properties. In order, they're turned, raised or stacked,
// several full stops, accents that are typed for apostrophes, vertical, ornaments, and from other
// scripts.
const other_sentence_marks = "¡¿⸘⁏⸲⸴⸵⹉˸꞉⁝"
  + "‥…\u{1801}"
  + "`´\u{ff40}"
  + "︐︑︓︔︙︰⎴⎵⎶"
  + "❓❔❕❗❢❣❛❜\u{275d}\u{275e}❟❠\u{1f676}\u{1f677}\u{1f678}\u{1f679}\u{1f67a}\u{1f67b}\u{1fbc4}"
  + "\u{55a}\u{55c}\u{55d}\u{55e}\u{5f3}\u{5f4}\u{109f}\u{2cfe}\u{aa77}\u{16e9a}\u{1e95e}\u{1e95f}"

// A sum, a product, an integral or the like, which may have limits, as in ∫₀¹.
pub fn is_big_operator(c: Char) -> Bool { is_integral(c) or c is '∏'..='∑' | '⋀'..='⋃' | '⨀'..='⨊' }

// The last two are the halves of a tall one.
pub fn is_integral(c: Char) -> Bool { c is '∫'..='∳' | '⨋'..='⨜' | '⌠' | '⌡' }

// Linguists write sounds between these, as in /ɹʌn/ and [ɹʌn].
pub fn is_phonetic_bracket(c: Char) -> Bool { c is '/' | '[' | ']' }

// Whether c is in Unicode's block of phonetic letters.
pub fn is_phonetic_letter(c: Char) -> Bool { c is 'ɐ'..='ʯ' }
