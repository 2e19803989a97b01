// Rows whose letters are parted by spaces.

import ../plainly { Alphabet, Cleaner }
import ./helpers { cleaned, cleaner, is_kept, spans_of }

test "a spaced-out word is closed up, and its span covers the spaces" {
  expect spans_of("a 𝐛 𝐨 𝐥 𝐝 move") == ["bold: 𝐛 𝐨 𝐥 𝐝 > bold"]
  expect cleaner.clean("ⓗ ⓔ ⓨ 𝐲𝐨𝐮").spans.map(span => span.was_spaced) == [true, false]
  expect cleaned("ｗ\u{3000}ｏ\u{3000}ｗ！") == "wow!"
  expect cleaned("你好𝐡 𝐞 𝐲") == "你好hey"
}

test "a wider gap parts two spaced-out words" {
  expect cleaned("𝐈  𝐚 𝐦   𝐡 𝐞 𝐫 𝐞") == "I am here"
  expect cleaned("𝐭 𝐨 𝐩  𝟏 𝟎") == "top 10"
}

test "the words around a spaced-out one keep their spaces" {
  expect cleaned("𝐢𝐭'𝐬 𝐠 𝐨 𝐨 𝐝 𝐚𝐭 𝐚 𝟓 𝐬𝐭𝐚𝐫") == "it's good at a 5 star"
  expect cleaned("𝐢𝐭'𝐬 𝐚 𝐂 𝐧𝐨𝐭𝐞") == "it's a C note"
}

test "a spaced-out word may have its alphabet's ordinary letters, and may be flipped" {
  expect cleaned("s ᴀ ʟ ᴇ s") == "sales"
  expect cleaned("p l ɹ o ʍ   o l l ǝ ɥ") == "hello world"
}

test "lists, formulas and plain letters aren't closed up" {
  expect is_kept(each("h e l l o", "𝑥 𝑦", "① ② ③", "𝑥\t𝑦\t𝑧", "𝐚 𝑏 ⓒ", "/ɹ ʌ ʍ/"))
  expect is_kept(each("𝑎 𝑏 𝑐 𝑑 = 1", "- 1 - 𝑎 𝑏 𝑐", "∀ 𝑥 𝑦 𝑧", "∀ ∩ ⊥"))
}

test "a space that carries an accent or an emoji isn't closed up" {
  extra = each("\u{301}", "\u{1f3fb}")
  expect is_kept("𝐚 {extra}𝐛 𝐜")
  expect cleaned("𝐚 𝐛 𝐜  {extra} 𝐝 𝐞 𝐟") == "abc  {extra} def"
  expect cleaned("𝐚 \u{200d}𝐛 \u{fe0f}𝐜") == "abc"
}

test "closing up never joins a raised digit to a number" {
  expect cleaned("𝐚 𝐛 𝐜 𝟏 ²") == "abc1 ²"
  expect is_kept("5 ² ᵃ ᵇ ᶜ")
}

test "cleaning doesn't leave a letter where it would lengthen a row" {
  expect cleaned("𝐛𝐢𝐠 𝐬 ᴀ ʙ s") == "big 𝐬 ᴀ ʙ s"
  expect cleaned("a 𝐁 𝐦𝐨𝐯𝐢𝐞, it's 𝐚 𝐡𝐢𝐭") == "a B movie, it's a hit"
}

test "letters that are kept from forming flags are closed up, and flags aren't" {
  regional = Cleaner([Alphabet { style: "regional", fancy: "🇺🇸🇪", plain: "USE" }])
  expect cleaned("🇺\u{200b}🇸\u{200b}🇪\u{200b} 🇺 🇸", regional) == "USE US"
  expect is_kept("🇺🇸🇪🇸 🇺🇸 🇸🇪", regional)
}

test "two fancy letters need two ordinary ones to make a spaced-out word" {
  expect cleaned("ᴀ s ᴋ s") == "asks"
  expect is_kept("ᴀ s ᴋ")
}

test "a letter that's tied to the next word isn't part of a row" { expect is_kept("𝐚 𝐛 𝐜's") }

test "a plain number between spaced-out words keeps its spaces" {
  expect cleaned("𝐭 𝐨 𝐩 5 𝐡 𝐢 𝐭 𝐬") == "top 5 hits"
}

test "a phrase only leaves a letter at either end if one space parts it from a row" {
  expect cleaned("s ᴀ ʙ 𝐬 𝐛𝐢𝐠") == "s ᴀ ʙ 𝐬 big"
  expect cleaned("𝐩𝐥𝐚𝐧 𝐀, 𝑥") == "plan A, 𝑥"
}

test "flipping doesn't bring a letter up to a row, by taking away the punctuation between them" {
  expect cleaned("s ᴀ ʙ ¡ǝɥʇ s") == "s ᴀ ʙ the! s"
  expect cleaned("s ǝɥʇ¿ ᴀ ʙ s") == "s ?the ᴀ ʙ s"
}

test "an accented letter is closed up with its row, inside its span" {
  expect spans_of("𝐦 𝐚 ñ 𝐚 𝐧 𝐚") == ["bold: 𝐦 𝐚 ñ 𝐚 𝐧 𝐚 > mañana"]
  expect spans_of("𝐜 𝐚 𝐟 é") == ["bold: 𝐜 𝐚 𝐟 é > café"]
}

test "it isn't if a longer word is one space beyond it, or with fewer than three fancy letters" {
  expect cleaned("𝐜 𝐢 𝐚 𝐨 è bello") == "ciao è bello"
  expect is_kept("de 𝑥 à 𝑦")
}

test "a longer word holds an accented letter back on either side, and only from one space away" {
  expect cleaned("bello è 𝐜 𝐢 𝐚 𝐨 è l'ora") == "bello è ciao è l'ora"
  expect cleaned("un  é 𝐜 𝐫 𝐢 𝐭, 𝐜 𝐚 𝐟 é, merci") == "un  écrit, café, merci"
  expect cleaned("𝐜 𝐚 𝐟 é à Paris") == "café à Paris"
}

test "a row only takes one accented letter at each end" {
  expect cleaned("à é 𝐜 𝐫 𝐢 é à") == "à écrié à"
}

test "an accented letter doesn't count as one of a row's" {
  expect is_kept(each("ᴀ s é ᴋ", "é 𝐭 é 𝐬", "𝟏 à 𝟐 à 𝟑"))
  expect cleaned("ᴀ s ᴋ s é") == "asks é"
}

test "an accented letter only joins a row that reads as Latin" {
  expect cleaned("𝛋 𝛂 𝛌 é", Cleaner([Alphabet { style: "bold", fancy: "𝛋𝛂𝛌", plain: "καλ" }]))
    == "καλ é"
}

test "an accented letter doesn't make a real word into a flipped one" {
  expect cleaned("ǝɥʇ, Λ Ό Λ é, ǝɥʇ") == "the, Λ Ό Λ é, the"
}

test "cleaning doesn't leave a letter where it would lengthen a row over its accents" {
  expect cleaned("Λ Ό Λ é é ǝɥʇ ɐ") == "Λ Ό Λ é é the ɐ"
  expect cleaned("è 𝐚 𝐜𝐚𝐭") == "è a cat"
}
