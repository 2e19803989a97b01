// Each of these would run into the time limit if cleaning took time that grew with a line's square.

import ./helpers { cleaned, cleaner, is_kept }
import ./overlay_helpers { struck }

const n = 100_000

test "a long line of posts" {
  post = "𝐰𝐞 𝐡𝐢𝐫𝐞! 𝑥² + 𝑦, ᴛʜᴇ and plɹoʍ ollǝɥ a "
  expect cleaner.clean(post.repeat(n / 5)).text
    == "we hire! 𝑥² + 𝑦, the and hello world a ".repeat(n / 5)
}

test "a long spaced-out word, and a long row that isn't one" {
  expect cleaned("𝐚 ".repeat(n)) == "a".repeat(n) + " "
  expect is_kept("𝟏 ".repeat(n))
}

test "a phrase that starts with a long word, and has many to trim from its end" {
  long = "o".repeat(n)
  zeros = " 0".repeat(n)
  expect cleaned("{long} ollǝɥ{zeros}") == "hello {long}{zeros}"
}

test "a long run of characters that Unicode joins into one" {
  expect cleaned("ᄅ".repeat(n) + "ǝɥʇ") == "the" + "2".repeat(n)
  expect cleaned("𝐮𝐩" + "\u{301}".repeat(n)) == "up" + "\u{301}".repeat(n)
  expect cleaned("𝐮𝐩 " + "🇺".repeat(n)) == "up " + "🇺".repeat(n)
}

test "a flipped phrase with many words to trim from one end, and a long gap past the other" {
  zeros = "0 ".repeat(n)
  tail = each(" a" + ".".repeat(n) + "a", " " + "\u{200d}".repeat(n) + "a")
  expect cleaned("a {zeros}ollǝɥ{tail}") == "a {zeros}hello{tail}"
  expect cleaned("a{".".repeat(n)}a ollǝɥ {zeros}a") == "a{".".repeat(n)}a hello {zeros}a"
}

test "a number of many groups, and many numbers with no phrase beside them" {
  expect cleaned("0:".repeat(n) + "ㄥ ǝɥʇ") == "the 7" + ":0".repeat(n)
  expect is_kept("ϛㄣ:".repeat(n) + "ㄥ 注")
  expect cleaned("ϛㄣ ㄥ ".repeat(n)) == "45 ㄥ ".repeat(n)
  expect cleaned("ϛㄣ ㄥ ".repeat(n) + "ǝɥʇ") == "the" + " 7 45".repeat(n)
}

test "many short words, and a long number beside an operator" {
  expect cleaned("ǝɥʇ " + "ꓘ∩ ON ".repeat(n) + "ǝɥʇ") == "the" + " NO UK".repeat(n) + " the"
  tail = each(", ᗡ".repeat(n) + " well", " = " + "ɥϛ˙" + "ϛㄣ˙".repeat(n) + "0" + ".".repeat(n))
  expect cleaner.clean("ǝɥʇ{tail}").spans.size == 1
}

test "a long exponent, many signs, and many words with an exponent on each side" {
  expect cleaned("²⁺".repeat(n) + "ϛㄣ" + "$".repeat(n)) == "$".repeat(n) + "45" + "⁺²".repeat(n)
  expect cleaned("²x ".repeat(n) + "ǝɥʇ³") == "²x ".repeat(n) + "the³"
  expect cleaned("²ǝɥʇ⁺ ".repeat(n) + "ǝɥʇ") == "the" + " ⁺the²".repeat(n)
  expect cleaner.clean("well " + "²ǝɥʇ⁺ ".repeat(n) + "well").spans.size == 1
}

test "a long row of accents, among letters or digits" {
  expect cleaned("𝐚 é ".repeat(n)) == "aé".repeat(n) + " "
  expect is_kept("𝐚 " + "𝟏 é ".repeat(n))
  expect cleaned("é ".repeat(n) + "𝐚 𝐜𝐚𝐭") == "é ".repeat(n) + "a cat"
}

test "long rows with dividers, and many that are too short" {
  expect cleaned("𝐚•é•".repeat(n)) == "aé".repeat(n) + "•"
  expect cleaned("ʟ-ᴏ-ᴠ-ᴇ★".repeat(n / 2)) == "love★".repeat(n / 2)
  expect is_kept("𝐚•" + each("𝟏•", "𝟏•é•", "𝐚★𝐚•", "s•ᴀ•s•ɐ•").repeat(n))
}

test "a long row that a phrase has to leave, and long gaps and dividers" {
  expect cleaned("ᴀ•ʙ•s•𝐬 𝐛𝐢𝐠 ".repeat(n / 5)) == "ᴀ•ʙ•s•𝐬 big ".repeat(n / 5)
  zeros = "0•".repeat(n)
  expect cleaned("ᴀ•ʙ•s•𝐬 𝐛𝐢𝐠, x•{zeros}𝐛𝐢𝐠") == "ᴀ•ʙ•s•𝐬 big, x•{zeros}big"
  expect cleaned("𝐚•𝐛•𝐜,{"$".repeat(n)}★x") == "abc,{"$".repeat(n)}★x"
  divider = "★" + "\u{200d}".repeat(n)
  expect cleaned("𝐚{divider}𝐛{divider}𝐜") == "abc"
}

test "a long struck-out line, and many phrases in one flipped span" {
  expect overlay_helpers.cleaned(struck("𝐰𝐞 𝑥² + 𝑦, ").repeat(n / 5))
    == helpers.cleaned("𝐰𝐞 𝑥² + 𝑦, ".repeat(n / 5))
  result = overlay_helpers.cleaner.clean("ƃ̶ᴉ̶q̶ ǝɥʇ ".repeat(n / 5) + "x̲ax̲")
  expect result.spans.size == 1 and result.overlay_spans.size == n / 5
}

test "many marks on one letter, a long marked row, and terms with long gaps" {
  expect overlay_helpers.cleaned("𝐮̶𝐩" + "\u{336}\u{332}".repeat(n)) == "up" + "\u{332}".repeat(n)
  expect overlay_helpers.cleaned("𝐚̲ ".repeat(n)) == "a".repeat(n) + " "
  expect overlay_helpers.is_kept("A̲x̲ = ".repeat(n / 5) + ".".repeat(n) + "a̲ ".repeat(n))
  expect overlay_helpers.cleaned("n̶o̶\n".repeat(n)) == "no\n".repeat(n)
}

test "many tied numbers, a long chain of tied letters, and many list numbers" {
  expect cleaned("𝐚 𝐛 𝐜" + " 𝟕.𝟓".repeat(n)) == "abc" + " 7.5".repeat(n)
  expect cleaned("𝐈'".repeat(n) + "𝐦 𝐚 𝐛 𝐜") == "I'".repeat(n) + "m abc"
  expect cleaned("①".repeat(n) + "５０") == "①".repeat(n) + "50"
  expect cleaned("①𝟓".repeat(n)) == "①5".repeat(n)
}

test "a name with many underscores, many rows with a real letter, and many keycaps" {
  tail = " 0".repeat(n) + " @" + "_".repeat(n) + "b"
  expect cleaned("ollǝɥ{tail}") == "hello{tail}"
  expect is_kept("от " + "ғ ʀ ᴇ ᴇ, ".repeat(n / 5))
  expect cleaned("𝐮𝐩 𝟏\u{20e3} ".repeat(n / 5)) == "up 1\u{20e3} ".repeat(n / 5)
}
