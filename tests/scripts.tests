// Borrowed letters, such as small capitals, and the real scripts that they come from.

import unicode
import ../alphabets
import ../plainly { Alphabet, Cleaner }
import ./helpers { cleaned, cleaner_of, is_kept, spans_of }

const lookalikes = cleaner_of([
  Alphabet { style: "lookalike", fancy: "αвс∂єнιкℓмσряѕтуωео", plain: "abcdehiklmoprstyweo" },
  Alphabet { style: "eastern", fancy: "卂乃匚ᗪ山丁", plain: "ABCDWT" },
  Alphabet { style: "accented", fancy: "àçłóźđãɖɛɔd", plain: "aclozdadeod" },
])

test "small capitals are decoration, with the letters that they leave plain" {
  expect spans_of("a sᴍᴀʟʟ ʙᴏx ᴏғ ᴀ ᴋɪɴᴅ")
    == ["small capitals: sᴍᴀʟʟ ʙᴏx ᴏғ ᴀ ᴋɪɴᴅ > small box of a kind"]
  expect spans_of("Tʜᴇ Cᴀғé") == ["small capitals: Tʜᴇ Cᴀғé > The Café"]
  expect cleaned("[ɴᴇᴡ] ʏᴏᴜ + ᴍᴇ") == "[new] you + me"
}

test "a lone small capital beside an operator is kept" {
  expect cleaned("ᴛᴀᴋᴇ ʀ = 1") == "take ʀ = 1"
}

test "phonetic spellings are kept" {
  expect is_kept(each("bɪɡ", "ʀɪŋ", "/ʀɪs/", "[ə ʀɪs ɪz]", "ɪ", "sɪs"))
}

test "a word that mixes scripts for their looks is decoration" {
  expect cleaned("нєℓℓσ ωσяℓ∂", lookalikes) == "hello world"
  expect cleaned("乃卂ᗪ", lookalikes) == "BAD"
}

test "a word in a real script is kept, even if a table has every letter of it" {
  word = each("привет", "сор", "ветер", "в", "ωσα", "TCRασ", "山丁", "富士山に", "ғасыр")
  expect is_kept(word, lookalikes) and is_kept(word)
  expect cleaned("нєℓℓσ {word} нєℓℓσ", lookalikes) == "hello {word} hello"
}

test "a word in a language with more Latin letters than English is kept" {
  word = each("çà", "łódź", "đã", "ɖɛ", "ɔdɔ")
  expect is_kept(word, lookalikes)
}

test "no letter of a living Latin alphabet shows decoration, even if a table borrows it" {
  // These are from Hausa, Ewe, Kabiye, Bambara, Dagbani, Azerbaijani and their neighbors.
  small = "ɓɔɖɗɛəǝƒɣɨɩƙɲʉʊʋƴʒ"
  for letter in (small + unicode.upper(small)).char_list() {
    table = Cleaner([Alphabet { style: "odd", fancy: "{letter}ñɐ", plain: "xna" }])
    expect is_kept("{letter}ñ", table)
    expect cleaned("{letter}ɐ", table) == "xa"
  }
}

test "a styled letter in a word of another script is kept" {
  expect is_kept(each("Δ𝑥𝑦𝑧", "пр𝐢𝐯ет"))
}

test "decoration is cleaned where a script has no spaces" {
  expect cleaned("这是𝐁𝐎𝐋𝐃字") == "这是BOLD字"
  expect is_kept("当𝑥和𝑦相等")
}

test "each script that has no spaces ends a styled word, and comes through" {
  word =
    each("汉字", "ひらがな", "カー", "ㄅㄆ", "한글", "ไทย", "ລາວ", "ខ្មែរ", "မြန်မာ", "བོད", "ꆈꌠ")
  expect cleaned("{word}𝐁𝐎𝐋𝐃{word}") == "{word}BOLD{word}"
  expect is_kept("{word}𝑥{word}𝑦{word}")
}

test "an alphabet can stand for another script" {
  cleaner = Cleaner([
    Alphabet { style: "bold", fancy: "𝛋𝛂𝛌", plain: "καλ" },
    Alphabet { style: "circled", fancy: "㋤㋙", plain: "ネコ" },
  ])
  expect cleaned("𝛋𝛂𝛌ά ㋤㋙です", cleaner) == "καλά ネコです"
}

test "a letter that a table borrows stays in its own sentence, where a script has no spaces" {
  expect is_kept(each("富士山ᗪ", "富士山 ᗪ ᗪ", "ᗪ山に"), lookalikes)
}

test "a number in a real script is kept, even if a table borrows its digits" {
  table = Cleaner([Alphabet { style: "lookalike", fancy: "๒๓૯૮α", plain: "bmeca" }])
  expect is_kept(each("๒๓", "ปี ๒๓๒", "૯૮"), table)
  expect cleaned("๒α๓ ๒૯", table) == "bam be"
}

test "so is one that no table borrows, even between flipped words" {
  number = each("\u{662}\u{660}", "๒๓", "२०")
  expect cleaned("ǝɥʇ {number} ʇɐɥʇ") == "the {number} that"
}

test "what many scripts share doesn't show which one a word is in" {
  expect cleaned("𝐚𝐛µ 𝐚𝐛\u{663}") == "abµ ab\u{663}"
  table = Cleaner([Alphabet { style: "odd", fancy: "ˇˆ〢〣", plain: "vnhm" }])
  expect cleaned("ˇˆ 〢〣", table) == "vn hm"
}

test "small capitals may have plain digits, but don't draw in a word of everyday letters" {
  expect cleaned("ᴍᴘ3") == "mp3"
  expect cleaned("ᴛʜᴇ ǫs ᴇɴᴅ") == "the ǫs end"
}

test "decoration that touches a script with no spaces is cleaned, unless it's borrowed from one" {
  expect cleaned("你好ollǝɥ你好") == "你好hello你好"
  expect cleaned("你㋐㋑", Cleaner([Alphabet { style: "odd", fancy: "㋐㋑", plain: "ab" }]))
    == "你ab"
}

const mixed_scripts = Alphabet {
  style: "lookalike",
  fancy: "αв¢∂єƒgнιנкℓмησρqяѕтυνωχуz",
  plain: "abcdefghijklmnopqrstuvwxyz",
}

const with_mixed_scripts = cleaner_of(alphabets.all + [mixed_scripts])

test "a row stays whole if one of its letters is from a script that its line is written in" {
  source = each("от α к ω", "от α•к•ω", "если ρ в σ раз больше", "привет н є ℓ ℓ σ")
  expect is_kept(source, with_mixed_scripts)
}

test "on any other line it's read, and so is a word that isn't spaced out" {
  expect cleaned("say н є ℓ ℓ σ", with_mixed_scripts) == "say hello"
  expect cleaned("привет\nн є ℓ ℓ σ", with_mixed_scripts) == "привет\nhello"
  expect cleaned("привет нєℓℓσ", with_mixed_scripts) == "привет hello"
}

test "the real writing may come after the row" {
  table = Cleaner(alphabets.all + [Alphabet { style: "lookalike", fancy: "αкω", plain: "akw" }])
  expect cleaned("α к ω", table) == "akw"
  expect is_kept("α к ω далее", table)
}

test "a row that stays doesn't keep the decoration beside it" {
  expect cleaned("от нєℓℓσ α к ω нєℓℓσ", with_mixed_scripts) == "от hello α к ω hello"
}

test "a raised letter isn't from a real script, and a flipped row is read on any line" {
  expect cleaned("το ᵠ ᵘ ⁱ ᶻ") == "το quiz"
  expect cleaned("το Ǝ Λ ᴚ ɐ") == "το aRVE"
}

test "a real letter isn't closed up even if a table lists it as one of its ordinary ones" {
  table = Cleaner([Alphabet { style: "bold", fancy: "𝐚𝐛𝐜кв", plain: "abcкв" }])
  expect cleaned("от 𝐚 𝐛 𝐜  к в  𝐚 𝐛 𝐜", table) == "от abc  к в  abc"
  expect is_kept("от 𝐚 𝐛 к 𝐜", table)
}
