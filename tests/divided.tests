// Rows whose letters are parted by dots, stars and the like.

import ../plainly { Alphabet, Cleaner, Span }
import ./helpers { cleaned, cleaner, is_kept, spans_of }

fn spaced(style: Str, text: (Size, Size), source: (Size, Size), was_flipped: Bool = false) -> Span {
  Span {
    style,
    start: text.0,
    end: text.1,
    source_start: source.0,
    source_end: source.1,
    was_flipped,
    was_spaced: true,
  }
}

test "a row with dividers is closed up, and its span says that it was spaced out" {
  expect cleaned("𝐒•𝐀•𝐋•𝐄 today") == "SALE today"
  expect cleaner.clean("𝐒•𝐀•𝐋•𝐄 today").spans == [spaced("bold", (0, 4), (0, 25))]
  expect spans_of("𝐁𝐢𝐠 𝐒•𝐀•𝐋•𝐄 𝐭𝐨𝐝𝐚𝐲") == ["bold: 𝐁𝐢𝐠 𝐒•𝐀•𝐋•𝐄 𝐭𝐨𝐝𝐚𝐲 > Big SALE today"]
}

test "a divider may be any punctuation mark, symbol or emoji" {
  expect cleaned("ʟ♥ᴏ♥ᴠ♥ᴇ") == "love"
  divider =
    each("★", "—", "_", "‾", "・", "&", "#", "$", "❤\u{fe0f}", "👏🏽", "🇬🇧", "1\u{fe0f}\u{20e3}")
  expect cleaned("𝐡{divider}𝐞{divider}𝐲") == "hey"
}

test "a sentence's marks aren't dividers, nor is one with an accent or one that can't be seen" {
  mark = each(".", ",", ":", "!", "’", "…", "）", "！", "˙", "¿", "❗", "•\u{336}", "\u{ad}")
  expect is_kept("𝐀{mark}𝐁{mark}𝐂")
  expect cleaned("𝐭𝐡𝐞 𝐔.𝐒.𝐀. 𝐰𝐢𝐧𝐬") == "the U.S.A. wins"
}

test "styled letters between operators are a formula" {
  operator = each("+", "=", "×", "⋅", "⋆", "-", "–", "*", "/", "|", "~", "·", "→", "－")
  expect is_kept("𝑎{operator}𝑏{operator}𝑐")
  expect is_kept("𝐒{operator}𝐀{operator}𝐋{operator}𝐄")
}

test "a row is kept beside an operator, as one with spaces is" {
  expect is_kept(each("𝑎•𝑏•𝑐 = 1", "𝑎•𝑏•𝑐•𝑑=1", "1+𝑎•𝑏•𝑐", "𝑎•𝑏•𝑐-𝑑", "∀ 𝑥•𝑦•𝑧"))
}

test "dividers before a row and after it stay" {
  expect cleaned("★ⓗ★ⓔ★ⓨ★") == "★hey★"
  expect cleaner.clean("★ⓗ★ⓔ★ⓨ★").spans == [spaced("circled", (3, 6), (3, 18))]
}

test "a row ends at a space, a different divider or a longer word, and what ends it stays" {
  expect cleaned("𝐁•𝐈•𝐆 𝐒•𝐀•𝐋•𝐄") == "BIG SALE"
  expect cleaned("𝐁•𝐈•𝐆★𝐒•𝐀•𝐋•𝐄") == "BIG★SALE"
  expect cleaned("𝐇•𝐄•𝐘•𝐭𝐡𝐞𝐫𝐞") == "HEY•there"
  expect cleaned("𝐁•𝐈•𝐆••𝐒•𝐀•𝐋•𝐄  𝐍•𝐎•𝐖!🔥𝐘•𝐄•𝐒") == "BIG••SALE  NOW!🔥YES"
  expect cleaned("𝐁•𝐈•𝐆•ⓢ•ⓐ•ⓛ•ⓔ") == "BIG•sale"
  expect cleaned("你好𝐡•𝐞•𝐲") == "你好hey"
}

test "a space ends it even in a phrase that's all spaced out" {
  expect cleaned("𝐈 𝐋•𝐎•𝐕•𝐄 𝐔 𝟐") == "I LOVE U 2"
  expect cleaned("𝐇•𝐄•𝐘  𝐈  𝐚 𝐦  𝐡 𝐞 𝐫 𝐞") == "HEY  I am here"
  expect cleaned("ⓗ★ⓔ★ⓨ 𝐈 𝐚𝐦") == "hey I am"
}

test "a letter goes to a row with dividers before one with spaces, and otherwise to the first" {
  expect cleaned("𝐀•𝐁•𝐂★𝐃★𝐄") == "ABC★D★E"
  expect cleaned("𝐀•𝐁•𝐂★𝐃★𝐄★𝐅★𝐆") == "ABC★DEFG"
  expect cleaned("𝐀•𝐁•𝐂 𝐃 𝐄 𝐅") == "ABC DEF"
  expect cleaned("𝐀 𝐁 𝐂 𝐃•𝐄•𝐅") == "ABC DEF"
  expect cleaned("s•s•ᴀ•ʙ★ᴄ★ᴅ★ᴇ") == "ssab★cde"
}

test "a row that's too short keeps its dividers, and leaves its letters to others" {
  expect cleaned("𝐆•𝐎 𝐓•𝐄•𝐀•𝐌") == "G•O TEAM"
  expect cleaned("𝐈★𝐋•𝐎•𝐕•𝐄") == "I★LOVE"
  expect cleaned("ᴀ•s•ᴋ•s") == "asks" and is_kept("ᴀ•s•ᴋ")
}

test "a letter that's tied to the next word isn't part of a row" {
  expect is_kept(each("𝐚•𝐛•𝐜's", "𝐚•𝐛•𝐜²"))
  expect cleaned("𝐓•𝐎•𝐏•𝟏.𝟓") == "TOP•1.5"
}

test "a row takes digits and accented letters as one with spaces does" {
  expect spans_of("𝐜•𝐚•𝐟•é") == ["bold: 𝐜•𝐚•𝐟•é > café"]
  expect cleaned("𝐓_𝐎_𝐏_𝟏_𝟎") == "TOP10"
  expect cleaned("à•é•𝐜•𝐫•𝐢•é•à") == "à•écrié•à"
  expect cleaned("𝐜•𝐢•𝐚•𝐨•è•bello") == "ciao•è•bello"
  expect cleaned("𝐜•𝐚•𝐟•é noir") == "café noir"
  expect is_kept("𝐦•á•𝐬")
}

test "a row may be upside down" {
  source = "p•l•ɹ•o•ʍ o•l•l•ǝ•ɥ"
  expect cleaned(source) == "hello world"
  expect cleaner.clean(source).spans
    == [spaced("upside down", (0, 11), (0, source.size), was_flipped: true)]
  expect cleaned("o‾l‾l‾ǝ‾ɥ") == "hello"
  expect cleaned("ǝɥʇ ǝ•ɥ•ʇ + ǝɥʇ") == "the + the the"
}

test "plain letters, lists, and letters with more or less than one divider aren't closed up" {
  expect is_kept(each("F•R•I•E•N•D•S", "①•②•③", "𝐀•𝐁", "𝐇•𝐄★𝐘", "𝐇••𝐄••𝐘", "𝐀 • 𝐁 • 𝐂", "𝐀,𝐁,𝐂"))
}

test "closing up spares raised digits, real scripts and names" {
  expect cleaned("𝐚•𝐛•𝐜•𝟏•²") == "abc1•²"
  expect is_kept(each("5•²•ᵃ•ᵇ•ᶜ", "5 ²•ᵃ•ᵇ•ᶜ"))
  expect cleaned("ǝɥʇ Λ•Ό•Λ ǝɥʇ") == "the Λ•Ό•Λ the"
  expect is_kept("с•о•р", Cleaner([Alphabet { style: "lookalike", fancy: "сор", plain: "cop" }]))
  expect cleaned("@o•l•l•ǝ•ɥ") == "@o•hell"
}

test "cleaning doesn't leave a letter where it would lengthen a row" {
  expect cleaned("𝐛𝐢𝐠 𝐬•ᴀ•ʙ•s") == "big 𝐬•ᴀ•ʙ•s"
  expect cleaned("𝐛𝐢𝐠 𝐬•ᴀ•ʙ•𝐬 𝐛𝐢𝐠") == "big 𝐬•ᴀ•ʙ•𝐬 big"
  expect cleaned("Λ•Ό•Λ•ǝɥʇ ʃ") == "Λ•Ό•Λ•the ʃ"
}

test "it does if the row would still be too short" {
  expect cleaned("𝐛𝐢𝐠 𝐬•ᴀ•ʙ") == "big s•ᴀ•ʙ"
  expect cleaned("𝐩𝐥𝐚𝐧 𝐀•𝑥•𝑦") == "plan A•𝑥•𝑦"
}

test "flipping doesn't free a row's last letter, by bringing a divider near it" {
  expect cleaned("ᴀ•ʙ•ᴄ,ǝɥʇ ϛㄣ$") == "ᴀ•ʙ•ᴄ,$45 the"
  expect cleaned("ᴀ_ʙ_ᴄ,ǝɥʇ‾") == "ᴀ_ʙ_ᴄ,_the"
}

test "borrowed letters may be parted by the operators that are common in prose, and by no others" {
  separator = each("-", "–", "*", "/", "|", "~", "·", "→")
  expect cleaned("ʟ{separator}ᴏ{separator}ᴠ{separator}ᴇ") == "love"
  expect cleaned(["o", "l", "l", "ǝ", "ɥ"].join(separator)) == "hello"
  expect is_kept(each("ᴀ+ʙ+ᴄ", "ᴀ=ʙ=ᴄ", "ᴀ−ʙ−ᴄ", "ᴀ-ʙ-ᴄ = 1", "ᴀ-ʙ-ᴄ-𝑥", "/ɹ/ʌ/ʍ/"))
}

test "a row that a hyphen ties to a long word goes with its phrase" {
  expect cleaned("𝐒•𝐀•𝐋•𝐄-𝐭𝐨𝐝𝐚𝐲") == "SALE-today"
  expect cleaned("ʟ-ᴏ-ᴠ-ᴇ-ʏᴏᴜ") == "love-you"
  expect is_kept(each("𝐒•𝐀•𝐋•𝐄-today", "𝑎•𝑏•𝑐-𝑑•𝑒•𝑓"))
  expect cleaned("𝐛𝐢𝐠 𝐱-𝐒•𝐀•𝐋•𝐄") == "big 𝐱-𝐒•𝐀•𝐋•𝐄"
  expect cleaned("ᴀ•ʙ•ᴄ-ʇɐ ǝɥʇ") == "ᴀ•ʙ•ᴄ-the at"
}

test "the slashes of a row don't make a phonetic spelling of another word" {
  expect cleaned("a/b ɹʌn, ʟ/ᴏ/ᴠ/ᴇ") == "a/b uvr, love"
}

test "a row may stop short of its word's end, or run on past it" {
  expect cleaned("𝐌•𝐀•𝐑•𝐘'𝐬") == "MAR•Y's"
  expect cleaned("𝐜•𝐚•𝐟•é•noir") == "caf•é•noir"
  expect cleaned("𝐁•𝐈•𝐆•𝐒•𝐀•𝐋•𝐄") == "BIGSALE"
}

test "a product is closed up if a number parts it from its operator" {
  expect cleaned("𝑦 = 2•𝑎•𝑏•𝑐") == "𝑦 = 2•abc"
}
