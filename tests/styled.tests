// Styled letters, such as bold and circled ones.

import unicode
import ../plainly { Alphabet, Cleaner }
import ./helpers { cleaned, is_kept, spans_of }

test "plain text has no spans" {
  expect is_kept(each("", "\n", "Just words, 1 + 1.", "naïve 😀"))
}

test "a styled word becomes plain, and its style is recorded" {
  expect cleaned("a 𝐛𝐨𝐥𝐝 move") == "a bold move"
  expect spans_of("a 𝐛𝐨𝐥𝐝 move") == ["bold: 𝐛𝐨𝐥𝐝 > bold"]
  expect cleaned("Ⓗⓘ! 𝟐𝟎𝟐𝟕 𝗻𝗲𝘄𝘀, 𝕙𝕠𝕥") == "Hi! 2027 news, hot"
}

test "a phrase has one span, which takes in its short words and plain numbers" {
  expect spans_of("so 𝐈 𝐚𝐦 𝐚 𝐜𝐚𝐭, 𝐈'𝐦 𝟗!") == ["bold: 𝐈 𝐚𝐦 𝐚 𝐜𝐚𝐭, 𝐈'𝐦 𝟗 > I am a cat, I'm 9"]
  expect spans_of("1 𝑎 5 𝑠𝑡𝑎𝑟 2") == ["italic: 𝑎 5 𝑠𝑡𝑎𝑟 > a 5 star"]
}

test "a phrase ends at a plain word, another alphabet, a tab or a line break" {
  expect spans_of("𝐮𝐩{each(" and ", "\t", "\n", "\r\n", "\u{2028}")}𝐮𝐩").size == 2
  expect spans_of("𝐮𝐩 𝑢𝑝") == ["bold: 𝐮𝐩 > up", "italic: 𝑢𝑝 > up"]
}

test "a styled letter on its own is kept" {
  expect is_kept(each("Let 𝑥 be in ℝ.", "𝑥, 𝑦 and 𝑧", "① Mix", "the 𝑛th", "cos𝑥", "𝐀𝑥"))
  expect cleaned("𝐓𝐡𝐞𝐨𝐫𝐞𝐦: 𝑥 is even") == "Theorem: 𝑥 is even"
}

test "only the styled part of a word gets a span" {
  expect spans_of("un𝐛𝐞𝐥𝐢𝐞𝐯able") == ["bold: 𝐛𝐞𝐥𝐢𝐞𝐯 > believ"]
  expect spans_of("ℍello 𝕎orld") == ["double-struck: ℍ > H", "double-struck: 𝕎 > W"]
  expect spans_of("𝐡𝐞ⓛⓛ𝑜") == ["bold: 𝐡𝐞 > he", "circled: ⓛⓛ > ll", "italic: 𝑜 > o"]
}

test "it takes four letters to clean one styled letter, and three to clean several alphabets" {
  expect cleaned("ℍigh 𝐚𝑏ⓒ") == "High abc"
  expect is_kept(each("ℍat", "𝐚𝑏"))
}

test "accents stay with their letters, and emoji selectors are dropped" {
  expect spans_of("𝐜𝐚𝐟é") == ["bold: 𝐜𝐚𝐟é > café"]
  expect spans_of("élan𝐬𝐨") == ["bold: 𝐬𝐨 > so"]
  expect spans_of("𝐛𝐲eé ¡ée𝐛𝐲") == ["bold: 𝐛𝐲 > by", "bold: 𝐛𝐲 > by"]
  expect cleaned("𝐜𝐚𝐟𝐞\u{301}") == "cafe\u{301}"
  expect cleaned("Ⓜ\u{fe0f}Ⓔ") == "ME"
}

test "every mark but the two emoji selectors stays on a cleaned letter" {
  for code in u32(0)..0x11_0000 {
    mark = Char.of(code) else continue
    if unicode.category(mark) is not :nonspacing_mark | :enclosing_mark { continue }
    left = if mark is '\u{fe0e}' | '\u{fe0f}' { "" } else { "{mark}" }
    expect cleaned("𝐧𝐚𝐢{mark}𝐯𝐞") == "nai{left}ve"
    expect cleaned("ǝʌᴉ{mark}ɐu") == "nai{left}ve"
  }
}

test "a letter keeps several marks in their order, and its joiners" {
  marks = each("\u{308}\u{301}", "\u{301}\u{308}", "\u{332}\u{332}", "\u{93e}", "\u{200c}\u{200d}")
  expect cleaned("𝐮{marks}𝐩") == "u{marks}p"
}

test "fancy punctuation is cleaned with its phrase, and not elsewhere" {
  expect cleaned("（Ｈｉ，\u{3000}ｙｏｕ！）") == "(Hi, you!)"
  expect cleaned("你好，ＡＢＣ，再见！") == "你好，ABC，再见！"
}

test "a word is read by the first alphabet that has all of its letters" {
  cleaner = Cleaner([
    Alphabet { style: "first", fancy: "ⓐⓑ", plain: "ab" },
    Alphabet { style: "second", fancy: "ⓐⓑⓒ", plain: "xyz" },
  ])
  expect spans_of("ⓐⓑ ⓐⓒ", cleaner) == ["first: ⓐⓑ > ab", "second: ⓐⓒ > xz"]
}

expect is_kept("𝐛𝐨𝐥𝐝", Cleaner([]))
