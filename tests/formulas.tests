// The letters and terms that an operator protects.

import unicode
import ../alphabets
import ../plainly { Alphabet, Cleaner }
import ./helpers { cleaned, is_kept }

test "a lone letter beside an operator is kept, even in the middle of decoration" {
  operator = each("+", "=", "<", "−", "×", "∈", "≤", "^", "-", "*", "/", "|", "~", "→", "＋")
  space = each("", " ", "\t")
  expect cleaned("𝐭𝐚𝐤𝐞 𝐱{space}{operator}{space}𝐲 𝐡𝐞𝐫𝐞") == "take 𝐱{space}{operator}{space}𝐲 here"
}

test "a prime, a raised dot, a dash and an arrow are operators too" {
  operator = each("′", "\u{2033}", "·", "–", "←", "↦", "⇒", "⇿")
  expect cleaned("𝐭𝐚𝐤𝐞 𝐱{operator} 𝐡𝐞𝐫𝐞") == "take 𝐱{operator} here"
  expect cleaned("𝐭𝐚𝐤𝐞 {operator}𝐱 𝐡𝐞𝐫𝐞") == "take {operator}𝐱 here"
}

test "so are three primes, a norm, a floor, an invisible product and the wide forms of signs" {
  operator = each(
    "\u{2034}\u{2057}\u{2016}⌈⌉⌊⌋\u{2061}\u{2062}\u{2064}\u{ff3e}".char_list()
      + "\u{fe61}\u{fe63}\u{ff0a}\u{ff0d}\u{ff0f}".char_list()
  )
  bold = Cleaner([alphabets.bold])
  expect cleaned("𝐭𝐚𝐤𝐞 𝐱{operator}𝐲 𝐡𝐞𝐫𝐞", bold) == "take 𝐱{operator}𝐲 here"
}

test "Unicode's own hyphens protect a letter as the keyboard's does" {
  hyphen = each("\u{2010}", "\u{2011}")
  expect cleaned("𝐭𝐚𝐤𝐞 𝐱 {hyphen} 𝐲 𝐡𝐞𝐫𝐞") == "take 𝐱 {hyphen} 𝐲 here"
  expect cleaned("𝐭𝐚𝐤𝐞 𝐱{hyphen}𝐲 𝐡𝐞𝐫𝐞") == "take 𝐱{hyphen}𝐲 here"
  expect cleaned("𝐗{hyphen}𝐫𝐚𝐲") == "X{hyphen}ray"
}

test "the invisible comma isn't an operator, since posts use it as a blank" {
  expect cleaned("𝐇𝐢\u{2063}") == "Hi\u{2063}"
}

test "every symbol that Unicode calls mathematical protects a lone letter" {
  for code in u32(0)..0x11_0000 {
    symbol = Char.of(code) else continue
    if unicode.category(symbol) is not :math_symbol { continue }
    expect cleaned("𝐭𝐚𝐤𝐞 𝐱 {symbol} 𝐲 𝐡𝐞𝐫𝐞") == "take 𝐱 {symbol} 𝐲 here"
  }
}

test "three letters are a term beside a sign of mathematics, and a word beside one of prose" {
  expect is_kept("𝑛𝑅𝑇 {each("=", "+", "^", "′", "\u{2033}")} 1")
  separator = each("-", "*", "/", "|", "~", "·", "–", "←", "→", "⇿")
  expect cleaned("𝐧𝐞𝐰 {separator} 𝐡𝐨𝐭") == "new {separator} hot"
}

test "brackets and a coefficient don't hide a letter from its operator" {
  expect cleaned("𝐭𝐚𝐤𝐞 (𝐱) + 1") == "take (𝐱) + 1"
  expect cleaned("𝐭𝐚𝐤𝐞 𝟐𝟎𝟎𝐱 + 1") == "take 𝟐𝟎𝟎𝐱 + 1"
}

test "short terms in a formula are kept" {
  expect is_kept(each("𝑥 + 𝑦 = 𝑧", "𝑃𝑉 = 𝑛𝑅𝑇", "𝑑𝑦/𝑑𝑥", "𝑓: ℝ → ℝ", "𝐅 = 𝑚𝐚", "1 + 𝑥cos", "𝑎𝑏-𝑐𝑑"))
}

test "a phrase doesn't reach across an operator" {
  expect cleaned("𝑓𝑜𝑟𝑐𝑒 = 𝑚𝑎") == "force = 𝑚𝑎"
  expect cleaned("𝑚𝑎 = 𝑓𝑜𝑟𝑐𝑒") == "𝑚𝑎 = force"
}

test "an operator protects the terms next to it, and no others" {
  expect cleaned("𝑙𝑒𝑡 𝑥, 𝑦 ∈ ℝ") == "let x, 𝑦 ∈ ℝ"
  expect cleaned("𝐂++ 𝐫𝐨𝐜𝐤𝐬") == "𝐂++ rocks"
  expect cleaned("𝐴 = ½ 𝑏ℎ") == "𝐴 = ½ bh"
}

test "words beside operators are still decoration" {
  expect cleaned("𝐩𝐞𝐚𝐜𝐞 + 𝐥𝐨𝐯𝐞") == "peace + love"
  expect cleaned("𝐍𝐄𝐖 | 𝐇𝐎𝐓, 𝐚𝐧𝐝/𝐨𝐫") == "NEW | HOT, and/or"
  expect cleaned("𝐈 𝐥𝐨𝐯𝐞 𝐲𝐨𝐮 <3") == "I love you <3"
  expect cleaned("𝐨𝐩𝐞𝐧 𝟐𝟒/𝟕") == "open 24/7"
}

test "a hyphen in a word and a bullet aren't operators" {
  expect cleaned("𝐗-𝐫𝐚𝐲, 𝐩𝐥𝐚𝐧-𝐁") == "X-ray, plan-B"
  expect cleaned("- 𝐈 𝐚𝐦\n  * 𝐀 𝐜𝐚𝐭") == "- I am\n  * A cat"
  expect cleaned("-𝐱 𝐢𝐬 𝐨𝐝𝐝") == "-𝐱 is odd"
}

test "an operator that a table uses as a letter still protects a formula" {
  expect is_kept(each("∀𝑥", "∀ 𝑥𝑦", "𝐴 ∩ 𝐵", "𝐮⊥𝐯", "A∩B", "∀x∀n", "𝑎𝑏 ⊥ 𝑐𝑑"))
  expect cleaned("𝐭𝐚𝐤𝐞 𝐱 ∩B") == "take 𝐱 ∩B"
  expect cleaned("ǝɥʇ ∀ 𝑥 ℎ𝑜𝑙𝑑𝑠") == "the ∀ 𝑥 holds"
  expect cleaned("ǝɥʇ ∀, 𝑥𝑦") == "the ∀, 𝑥𝑦"
}

test "an operator in a flipped word is only a letter" { expect cleaned("ʇɹ∀ 𝐠𝐨") == "Art go" }

test "an operator in a word with a borrowed letter doesn't protect its neighbor" {
  expect cleaned("𝐭𝐚𝐤𝐞 𝐱 ⊥ʌ") == "take x ⊥ʌ"
}

test "a term stays safe when flipping brings a long word up to its hyphen" {
  expect cleaned("𝟐𝟎𝟎𝐱-ǝɯ dlǝɥ") == "𝟐𝟎𝟎𝐱-help me"
}

test "a function and its argument are kept" {
  expect is_kept(each("∫𝑓(𝑥)𝑑𝑥", "sin(𝑎𝑏)"))
  expect cleaned("𝑙𝑒𝑡 𝑓(𝑥) 𝑏𝑒 (𝑎 𝑚𝑎𝑝)") == "let 𝑓(𝑥) be (a map)"
}

test "a hyphen before a word of one or two letters is a minus sign" {
  term = each("𝐲", "𝐚𝐛", "1", "100")
  expect cleaned("𝐭𝐚𝐤𝐞 𝐱-{term}") == "take 𝐱-{term}"
}

test "a bullet may be indented by a tab" { expect cleaned("\t- 𝐈 𝐚𝐦") == "\t- I am" }

test "a long term with few styled letters is kept beside an operator" {
  expect is_kept("𝑎sin𝑏t + 1")
  expect cleaned("𝑎sin𝑏t") == "asinbt"
}

test "an operator at the end of a longer word isn't cleaned away from its operand" {
  expect cleaned("ǝɥʇ n∀, 𝑥𝑦") == "the n∀, 𝑥𝑦"
}

test "a symbol that a table uses as a letter isn't an operator for that" {
  table = Cleaner([alphabets.bold, Alphabet { style: "money", fancy: "€", plain: "E" }])
  expect cleaned("𝐢𝐧 €", table) == "in €"
}

test "a point or a comma in a coefficient doesn't hide its term from an operator" {
  expect is_kept(each("𝐴 = 0.5𝑏ℎ", "𝐲 = 𝟐.𝟓𝐱", "ｙ＝２．５ｘ", "𝑑 = 1,000.5𝑣𝑡"))
  expect cleaned("𝑦 = 2.5𝑥 𝑖𝑠 𝑎 𝑙𝑖𝑛𝑒") == "𝑦 = 2.5𝑥 is a line"
}

test "the letters that carry on from an exponent or an index are kept" {
  expect is_kept(each("𝑄 = 𝐼²𝑅𝑡", "∫𝑥²𝑑𝑥", "𝐹 = 𝑚₁𝑎𝑏", "𝑦 = 𝑒⁻ˣ𝑎𝑏"))
  expect cleaned("𝑉 = 𝜋𝑟²ℎ 𝑖𝑠 𝑡ℎ𝑒 𝑣𝑜𝑙𝑢𝑚𝑒") == "𝑉 = 𝜋𝑟²ℎ is the volume"
}

test "the limits of a sum or an integral don't hide it from the letter after them" {
  operator = each("∫₀¹", "∫₋₁¹", "∑ᵢ₌₁ⁿ", "∏ᵢⱼ")
  expect cleaned("{operator} 𝑥 𝑔𝑟𝑜𝑤𝑠") == "{operator} 𝑥 grows"
}

test "an integral keeps its differentials" {
  expect is_kept(each("∫ 𝑥 𝑑𝑥", "∫ sin 𝑥 𝑑𝑥", "∫ 𝑥𝑦 𝑑𝑥 𝑑𝑦"))
  expect cleaned("∫ 𝑥 𝑑𝑥 𝐢𝐬 𝐞𝐚𝐬𝐲") == "∫ 𝑥 𝑑𝑥 is easy"
}

test "a differential's letters may be from any alphabet, or from none that a table has" {
  differential = each("𝐝𝑥", "𝑑𝜃", "ⅆ𝑥")
  expect cleaned("∫ 𝑠𝑖𝑛𝑒 {differential} 𝑖𝑠 𝑒𝑎𝑠𝑦") == "∫ sine {differential} is easy"
}

test "it takes an integral sign earlier on the line, a small d and just one more letter" {
  expect cleaned("𝐰𝐞 𝐝𝐨 𝐥𝐢𝐤𝐞 ∫\n𝐰𝐞 𝐝𝐨") == "we do like ∫\nwe do"
  expect cleaned("∑ is what 𝐰𝐞 𝐝𝐨") == "∑ is what we do"
  expect cleaned("∫ is 𝐃𝐨, 𝐝𝐢𝐝, 𝐝𝟏, 𝐚𝐝, ᴅᴏ and 𝐝𝐨") == "∫ is Do, did, d1, ad, do and 𝐝𝐨"
}

test "an integral sign that a table uses as a letter stays with its differential" {
  odd = Alphabet { style: "odd", fancy: "ǝɥʇ∫", plain: "ehtf", is_flipped: true }
  table = Cleaner([odd, alphabets.italic])
  expect cleaned("ǝɥʇ ∫ ǝɥʇ, 𝑑𝑥", table) == "the ∫ the, 𝑑𝑥"
  expect cleaned("ǝɥʇ∫, 𝑑𝑥", table) == "fthe, dx"
}
