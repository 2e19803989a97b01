import unicode
import ./tables { Alphabet }

const some_tables = Tables([
  Alphabet { style: "circled", fancy: "ⓐⓑ！", plain: "ab!" },
  Alphabet { style: "regional", fancy: "🇺🇸", plain: "US" },
])

fn spelled(glyphs: [Glyph]) -> Text { glyphs.map(glyph => glyph.text).join("") }

fn words_of(text: Str) -> List<Text> {
  line = Line(text, 0, some_tables)
  line.words.map(word => spelled(line.glyphs_of(word)))
}

expect words_of("") == []
expect words_of("ⓐⓑc！cafe\u{301} 42") == ["ⓐⓑc", "cafe\u{301}", "42"]
expect words_of("10²³ H₂O") == ["10", "²³", "H", "₂", "O"]
expect words_of("你好ⓐⓑです") == ["你好", "ⓐⓑ", "です"]

test "there's a gap before each word, and one after the last" {
  line = Line("(a, b²", 0, some_tables)
  expect [0, 1, 2, 3].map(at => spelled(line.gap(at))) == ["(", ", ", "", ""]
}

test "a glyph knows its place in the whole source" {
  line = Line("ⓐ\u{301}b", 10, some_tables)
  expect line.glyphs.map(glyph => (glyph.start, glyph.end())) == [(10, 15), (15, 16)]
}

test "a flag isn't two letters" {
  expect Line("🇺🇸 🇺", 0, some_tables).glyphs.map(glyph => glyph.is_fancy()) == [false, false, true]
}

test "glyphs are Unicode's graphemes, apart from Korean consonants in a row" (picks: List<u8>) {
  pieces = "a1 \tⓐ\u{301}\u{200d}\u{600}🇺😀\u{1105}\u{1161}가".char_list()
  text = picks.map(pick => "{pieces[Int(pick) % pieces.size]}").join("")
  if not text.contains("\u{1105}\u{1105}") {
    expect Line(text, 0, some_tables).glyphs.map(glyph => glyph.text)
      == unicode.graphemes(text).list()
  }
}

fn is_one_divider(text: Str, tables: Tables = some_tables) -> Bool {
  Line(text, 0, tables).glyphs is [only] and only.is_divider(tables)
}

test "an emoji of several characters is one divider" {
  expect is_one_divider(each("❤\u{fe0f}", "👍🏽", "❤\u{fe0f}\u{200d}🔥", "🇺🇸", "1\u{fe0f}\u{20e3}"))
}

test "a symbol isn't a divider if an accent or a letter shares its glyph" {
  expect not is_one_divider(
    each("★\u{301}", "•\u{336}", "1\u{20e3}\u{332}", "★\u{e33}", "\u{600}★")
  )
}

test "nor if any table reads it as a letter or as a sentence's mark" {
  tables = Tables([
    Alphabet { style: "first", fancy: "˙‾", plain: "*_" },
    Alphabet { style: "second", fancy: "˙€$", plain: ".ES" },
  ])
  expect is_one_divider("‾", tables) and is_one_divider(each("˙", "€", "$"))
  expect not is_one_divider(each("˙", "€", "$"), tables)
}
