// Marked characters that only cleaning brings together.

import ../overlays
import ../plainly { Alphabet, Cleaner, OverlaySpan }
import ./overlay_helpers { cleaned, cleaner, is_kept, overlay_spans_of }

test "spaced-out letters lose their overlay as they're closed up" {
  expect cleaned("𝐡̲ 𝐞̲ 𝐲̲") == "hey"
  expect overlay_spans_of("𝐡̲ 𝐞̲ 𝐲̲") == ["underline: 𝐡̲ 𝐞̲ 𝐲̲ > hey"]
  expect cleaner.clean("𝐡̲ 𝐞̲ 𝐲̲").spans
      .map(span => (span.start, span.end, span.source_start, span.source_end, span.was_spaced))
    == [(0, 3, 0, "𝐡̲ 𝐞̲ 𝐲̲".size, true)]
  expect cleaned("o̶ l̶ l̶ ǝ̶ ɥ̶") == "hello"
}

test "so does the rest of their phrase" {
  expect overlay_spans_of("I̲  𝐜̲ 𝐚̲ 𝐧̲  5\u{332}, a̲") == ["underline: I̲  𝐜̲ 𝐚̲ 𝐧̲  5\u{332} > I  can  5"]
}

test "a row with dividers loses its overlay too" {
  result = cleaner.clean("𝐨̶•̶𝐥̶•̶𝐝̶ new")
  expect cleaned("𝐨̶•̶𝐥̶•̶𝐝̶ new") == "old new"
  expect result.spans.map(
    span => (span.style, span.start, span.end, span.source_start, span.source_end)
  ) == [("bold", 0, 3, 0, 28)]
  expect result.overlay_spans
    == [OverlaySpan { style: "strikethrough", start: 0, end: 3, source_start: 0, source_end: 28 }]
}

test "an unmarked divider parts two phrases, and one that keeps its mark isn't dropped" {
  expect cleaned("𝐡̲•𝐞̲•𝐲̲") == "hey"
  expect overlay_spans_of("𝐡̲•𝐞̲•𝐲̲") == ["underline: 𝐡̲ > h", "underline: 𝐞̲ > e", "underline: 𝐲̲ > y"]
  expect is_kept("𝐡•̶𝐞•̶𝐲")
}

test "letters that aren't closed up keep their marks, and so does a word that's partly marked" {
  expect is_kept(each("𝐡̲ 𝐢̲", "𝑎̲ 𝑏̲ 𝑐̲ = 1"))
  expect cleaned("𝐡̲ 𝐞̲ 𝐲") == "h̲e̲y"
}

test "what's left is cleaned as if the marks had never been typed" {
  // The e̲ is an accented letter, which is closed up with a row, but an e isn't.
  expect cleaned("𝐜̲ 𝐚̲ 𝐟̲ e̲") == "caf e"
  expect overlay_spans_of("𝐜̲ 𝐚̲ 𝐟̲ e̲") == ["underline: 𝐜̲ 𝐚̲ 𝐟̲ e̲ > caf e"]
}

test "flipping may bring a character up to a marked one, even one that has lost its mark" {
  expect cleaned("ɐ̶ ǝɥʇ!\u{336}") == "the a!"
  expect overlay_spans_of("ɐ̶ ǝɥʇ!\u{336}!\u{336}")
    == ["strikethrough: ɐ̶ > a", "strikethrough: !\u{336}!\u{336} > !!"]
  expect overlay_spans_of("\u{336}ǝɥʇ ɐ̶") == ["strikethrough: \u{336} > ", "strikethrough: ɐ̶ > a"]
}

test "it doesn't bring one into a phrase" { expect cleaned("n̶o̶w̶ ǝɥʇ ɐ̶") == "now a̶ the" }

test "it may take a short word away from its operator" {
  expect cleaned("- - ʇ̲ᴉ̲ ǝʞɐʇ") == "- - take it"
}

test "a negated sign only loses its slash if it's read as a letter, beside another that's marked" {
  table = Alphabet { style: "turned", fancy: "∃ɥʇ", plain: "Eht", is_flipped: true }
  turner = Cleaner([table]).with_overlays(overlays.all)
  expect cleaned("∃\u{338}ɥʇ", turner) == "thE̸"
  expect cleaned("∃\u{338}ɥ̸ʇ̸", turner) == "thE"
  expect is_kept("∃\u{338}∃\u{338} x", turner)
}

// Each link only becomes decoration once the one before it has lost its marks. A row is partly
// marked until its first letter leaves it, and a term is flipped once the last is seen to be
// English.
const chains: List<(Str, Str, Str, Str)> = [
  ("𝐚̲ 𝐛̲ 𝐜̲  y̲ 𝐝̶ 𝐞̶ 𝐟̶  z̶ ", "abc  y def  z ", "", ""),
  (", - s̲o̲, 0", ", - so, 0", ", ǝɥʇ", ", the"),
]

test "a short chain of them is followed to its end, and no other mark comes off" {
  (link, plain, tail, plain_tail) = each(chains)
  others = "\tplan B̲, x̲ax̲, A̲x̲ =\u{338} b̲"
  expect cleaned(link.repeat(3) + tail + others) == plain.repeat(3) + plain_tail + others
}

test "a long chain takes its line's lone marks and terms with it, to finish in time" {
  (link, plain, tail, plain_tail) = each(chains)
  n = each(20, 5000)
  expect cleaned(link.repeat(n) + tail + "\tplan B̲, x̲ax̲, A̲x̲ =\u{338} b̲\nplan B̲")
    == plain.repeat(n) + plain_tail + "\tplan B, x̲ax̲, Ax =\u{338} b\nplan B̲"
}
