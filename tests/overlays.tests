// What an overlay comes off, and the spans that say so.

import ../plainly { Overlay, OverlayCleaned, OverlaySpan, Span }
import ./helpers
import ./overlay_helpers { cleaned, cleaner, is_kept, overlay_spans_of, struck, underlined }

test "a struck-out phrase comes back plain, with a span" {
  expect cleaner.clean("w̶a̶s̶ \u{336}$\u{336}5\u{336}0\u{336} now $30") == OverlayCleaned {
    text: "was $50 now $30",
    spans: [],
    overlay_spans: [
      OverlaySpan { style: "strikethrough", start: 0, end: 7, source_start: 0, source_end: 21 },
    ],
  }
}

test "a phrase goes on across unmarked spaces, and takes in lone characters" {
  expect cleaned("r̲e̲a̲d̲ a̲ b̲o̲o̲k̲ today") == "read a book today"
  expect overlay_spans_of("r̲e̲a̲d̲ a̲ b̲o̲o̲k̲ today") == ["underline: r̲e̲a̲d̲ a̲ b̲o̲o̲k̲ > read a book"]
  expect overlay_spans_of(" I̲  a̲m̲ a̲ ") == ["underline: I̲  a̲m̲ a̲ > I  am a"]
}

test "any two marked characters side by side are decoration" {
  expect cleaned("$\u{336}5\u{336} $3") == "$5 $3"
  pair = each("ab", "12", "  ", "?!", "😀😀", "你好", "a ", "🇺🇸🇬🇧", "6\u{fe0f}\u{20e3}!")
  expect overlay_spans_of("({struck(pair)})") == ["strikethrough: {struck(pair)} > {pair}"]
}

test "a stray mark counts as a marked character" {
  expect overlay_spans_of("\u{336}o̶o̶p̶s̶") == ["strikethrough: \u{336}o̶o̶p̶s̶ > oops"]
  expect overlay_spans_of("x\t\u{336}a̶") == ["strikethrough: \u{336}a̶ > a"]
  expect cleaned("\u{336}o̶o̶p̶s̶") == "oops"
  expect is_kept("\u{336} oops")
}

test "with no overlays, marks stay" {
  source = each(
    "w̶a̶s̶ \u{336}$\u{336}5\u{336}0\u{336} now $30",
    "r̲e̲a̲d̲ a̲ b̲o̲o̲k̲ today",
    "$\u{336}5\u{336} $3",
    "\u{336}o̶o̶p̶s̶",
  )
  expect helpers.cleaned(source) == source
  expect is_kept(source, helpers.cleaner.with_overlays([]))
}

test "lone marked characters stay" { expect is_kept(each("h̲ e̲ y̲", "plan B̲", "a̲b̶", "")) }

test "a phrase stops at anything unmarked but a space" {
  between = each("\t", "\n", "\r\n", "\u{2028}", ", ", " x ")
  expect cleaned("o̶n̶e̶{between}a̶") == "one{between}a̶"
  expect overlay_spans_of("o̶n̶e̶{between}t̶w̶o̶")
    == ["strikethrough: o̶n̶e̶ > one", "strikethrough: t̶w̶o̶ > two"]
  expect cleaned("o̶n̶e̶{between}t̶w̶o̶") == "one{between}two"
}

test "an alphabet's span points into the source, marks included" {
  expect cleaner.clean("𝐛̲𝐨̲𝐥̲𝐝̲") == OverlayCleaned {
    text: "bold",
    spans: [
      Span {
        style: "bold",
        start: 0,
        end: 4,
        source_start: 0,
        source_end: 24,
        was_flipped: false,
        was_spaced: false,
      },
    ],
    overlay_spans: [
      OverlaySpan { style: "underline", start: 0, end: 4, source_start: 0, source_end: 24 },
    ],
  }

  source = "n̶o̶\n\u{336}𝐛̶𝐨̶𝐥̶𝐝̶ 𝑡𝑒𝑥𝑡"
  expect cleaner.clean(source).spans.map(span => source[span.source_start..span.source_end])
    == ["𝐛̶𝐨̶𝐥̶𝐝̶", "𝑡𝑒𝑥𝑡"]
}

test "a list number that stays is in the overlay's span, and not in the alphabet's" {
  result = cleaner.clean(struck("①５００円"))
  expect result.text == "①500円"
  expect result.spans.map(
    span => (span.style, span.start, span.end, span.source_start, span.source_end)
  ) == [("fullwidth", 3, 6, 5, 20)]
  expect result.overlay_spans
    == [OverlaySpan { style: "strikethrough", start: 0, end: 9, source_start: 0, source_end: 25 }]
}

test "each overlay is judged separately, and spans go by their start and then by overlay" {
  expect cleaned("g̶̲o̶̲n̶̲e̶̲") == "gone"
  for source in [underlined(struck("gone")), struck(underlined("gone"))] {
    expect overlay_spans_of(source)
      == ["strikethrough: {source} > gone", "underline: {source} > gone"]
  }

  expect overlay_spans_of("a̲l̲l̲ g̶̲o̶̲").map(span => span.cut(':').0) == ["underline", "strikethrough"]
  expect cleaned("a̶l̶l̶ a̶̲") == "all a̲"
  expect cleaned("a\u{335}b\u{336}") == "ab"
}

test "a span follows its words when they're turned over" {
  expect cleaned("plɹoʍ ƃ̶ᴉ̶q̶ ollǝɥ") == "hello big world"
  expect overlay_spans_of("plɹoʍ ƃ̶ᴉ̶q̶ ollǝɥ") == ["strikethrough: ƃ̶ᴉ̶q̶ > big"]
  expect cleaner.clean("plɹoʍ ƃ̶ᴉ̶q̶ ollǝɥ").spans
      .map(span => (span.start, span.end, span.source_start, span.source_end, span.was_flipped))
    == [(0, 15, 0, "plɹoʍ ƃ̶ᴉ̶q̶ ollǝɥ".size, true)]
}

test "each piece of a phrase that flipping parts gets a span" {
  expect cleaned("n̶o̶w̶ p̶l̶ɹ̶o̶ʍ̶ ollǝɥ") == "now hello world"
  expect overlay_spans_of("n̶o̶w̶ p̶l̶ɹ̶o̶ʍ̶ ollǝɥ")
    == ["strikethrough: n̶o̶w̶ > now", "strikethrough: p̶l̶ɹ̶o̶ʍ̶ > world"]
  expect overlay_spans_of(struck("now plɹoʍ ") + "ollǝɥ")
    == ["strikethrough: {struck("now ")} > now ", "strikethrough: {struck("plɹoʍ ")} >  world"]
}

test "flipping neither parts a phrase that it turns whole, nor joins two" {
  whole = struck("now plɹoʍ ollǝɥ")
  expect overlay_spans_of(whole) == ["strikethrough: {whole} > now hello world"]
  expect overlay_spans_of("n̶o̶w̶ plɹoʍ o̶l̶l̶ǝ̶ɥ̶")
    == ["strikethrough: n̶o̶w̶ > now", "strikethrough: o̶l̶l̶ǝ̶ɥ̶ > hello"]
}

test "a marked character that isn't in the result is in the source of its phrase's span" {
  expect overlay_spans_of("\u{336}p̶l̶ɹ̶o̶ʍ̶ ollǝɥ") == ["strikethrough: \u{336}p̶l̶ɹ̶o̶ʍ̶ > world"]
  expect overlay_spans_of("𝐡 \u{332}𝐞̲ \u{332}𝐲") == ["underline:  \u{332}𝐞̲ \u{332} > e"]

  source = "𝐚 𝐛 𝐜  \u{332} \u{332}𝐝 𝐞 𝐟"
  expect cleaned(source) == "abc def"
  expect cleaner.clean(source).overlay_spans
    == [OverlaySpan { style: "underline", start: 4, end: 4, source_start: 15, source_end: 21 }]
}

test "a space between a stray mark and the rest of its phrase is in the span, in both texts" {
  expect overlay_spans_of("\u{336} o̶o̶p̶s̶") == ["strikethrough: \u{336} o̶o̶p̶s̶ >  oops"]
  expect overlay_spans_of("ϛ̲ㄣ̲\u{200b}\u{332}") == ["underline: ϛ̲ㄣ̲\u{200b}\u{332} > 45\u{200b}"]
}

test "of two spaces that become one, it's the one that's left that counts" {
  expect overlay_spans_of("𝐚̲ 𝐛̲ 𝐜̲ \u{332} 𝐝 𝐞 𝐟") == ["underline: 𝐚̲ 𝐛̲ 𝐜̲ \u{332} > abc "]
  expect overlay_spans_of("𝐚 𝐛 𝐜  \u{332}𝐝̲ 𝐞̲ 𝐟̲") == ["underline:  \u{332}𝐝̲ 𝐞̲ 𝐟̲ > def"]
}

test "a formula, a real script and an accent lose their overlay and nothing else" {
  plain = each("when 𝑥 = 10²", "привет мир", "cafe\u{301}")
  expect cleaned(struck(plain)) == plain
  expect cleaner.clean(struck(plain)).spans == []
  expect overlay_spans_of(struck(plain)) == ["strikethrough: {struck(plain)} > {plain}"]
}

test "an overlay of my own" {
  ringed = helpers.cleaner.with_overlays([Overlay { style: "ringed", marks: "\u{20dd}" }])
  expect cleaned("h⃝e⃝y⃝", ringed) == "hey"
  expect overlay_spans_of("h⃝e⃝y⃝ n̶o̶", ringed) == ["ringed: h⃝e⃝y⃝ > hey"]
}
