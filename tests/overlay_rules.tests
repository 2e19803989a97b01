// Tries the rules of NOTES.md on awkward texts, with marks put on them at random.

import random
import unicode
import ../characters
import ../lines { Line }
import ../overlays
import ../plainly { Cleaner, OverlayCleaned, OverlayCleaner, OverlaySpan, Span }
import ./generators { cleaners, pick, random_cleaner, random_rows, random_text }
import ./helpers { check }
import ./overlay_helpers { cleaner, is_kept }
import ./table_model { graphemes_of }

const rounds = 20_000

// Each mark goes on runs of characters, which may start or end anywhere, even inside an emoji.
fn with_marks(text: Str, edit rng: random.Rng) -> Text {
  marks = List.filled_by(
    1 + rng.below(3),
    _ => pick("\u{336}\u{335}\u{338}\u{337}\u{332}".char_list(), edit rng),
  )
  spares_spaces = rng.below(2) == 0
  run = 1 + rng.below(12)
  var marked = "", is_on = marks.map(_ => rng.below(3) > 0)
  if rng.below(8) == 0 { marked.push_char(marks[0]) }
  for c in text.chars {
    marked.push_char(c)
    for at, mark in marks {
      if rng.below(run + 1) == 0 { is_on[at] = not is_on[at] }
      if is_on[at] and not (spares_spaces and c == ' ') { marked.push_char(mark) }
    }
  }

  marked
}

fn is_mark_of(style: Str, c: Char) -> Bool {
  overlays.all.any(overlay => overlay.style == style and overlay.marks.char_list().has(c))
}

// Returns the offset of each byte that's left, once the marks that the spans tell of are taken off.
fn offsets_left(source: Str, spans: [OverlaySpan]) -> List<Int> {
  var left = List<Int>(), at = 0
  for grapheme in graphemes_of(source) {
    sign = grapheme.find_in(ascii_set("=<")) else grapheme.size
    on_sign = grapheme[sign..].cut_text("\u{1f3fb}").0  // What follows a skin tone is on that.
    negation = on_sign.find_bytes("\u{338}").map(offset => sign + offset)
    for (offset, c) in unicode.char_indices(grapheme) {
      is_off = negation != offset
        and spans.any(
          span => span.source_start <= at < span.source_end and is_mark_of(span.style, c)
        )
      for _ in 0..c.utf8_size() {
        if not is_off { left.push(at) }
        at += 1
      }
    }
  }

  left
}

// Pairs the offset of each character of a cleaned text with that of its source, by the spans alone.
// That doesn't show which spaces were closed up, so it leaves out those of a spaced span. A divider
// was dropped from one if a letter has its place.
fn origins(source: Str, text: Str, spans: [Span], plain: Cleaner) -> List<(Int, Int)> {
  var from = List<Int>(), to = List<Int>(), source_end = 0, end = 0
  for span in spans {
    to.append(offsets_in(text, end, span.start, false))
    to.append(offsets_in(text, span.start, span.end, span.was_spaced))

    from.append(offsets_in(source, source_end, span.source_start, false))
    var glyphs = List<(Bool, List<Int>)>(), at: Int = span.source_start
    for grapheme in graphemes_of(source[span.source_start..span.source_end]) {
      may_go =
        span.was_spaced and Line(grapheme, 0, plain.tables).glyphs[0].is_divider(plain.tables)
      glyphs.push((may_go, offsets_in(source, at, at + grapheme.size, span.was_spaced)))
      at += grapheme.size
    }

    if span.was_flipped { glyphs.reverse() }
    for (may_go, offsets) in glyphs {
      if not may_go or not starts_with_letter(text[to[from.size]..]) { from.extend(offsets) }
    }

    source_end = span.source_end
    end = span.end
  }

  from.append(offsets_in(source, source_end, source.size, false))
  to.append(offsets_in(text, end, text.size, false))
  expect from.size == to.size
  List.filled_by(to.size, at => (to[at], from[at]))
}

fn starts_with_letter(text: Str) -> Bool {
  text.chars.first() is some(c) and characters.role_of(c).is_in_words()
}

fn offsets_in(text: Str, start: Int, end: Int, is_spaced: Bool) -> List<Int> {
  unicode.char_indices(text[start..end]).filter_map(((at, c)) => {
    may_go = c == '\u{fe0f}' or (is_spaced and c is ' ' | '\u{3000}' | '\u{200b}' | '\u{200d}')
    if may_go { none } else { start + at }
  })
}

// A span's source starts and ends with a marked character, and its others are marked or are spaces.
// A stray mark goes with the character next to it, so a space beside one may be at an end too.
fn is_a_phrase(span: OverlaySpan, source: Str) -> Bool {
  graphemes = graphemes_of(source[span.source_start..span.source_end])
  for at, grapheme in graphemes {
    if grapheme.chars.any(c => is_mark_of(span.style, c)) { continue }

    is_by_stray = [at - 1, at + 1].any(
      side => graphemes.get(side) is some(next) and next.chars.all(characters.is_attachment)
    )
    is_space = grapheme.chars.any(c => characters.role_of(c) is :space)
    if not (is_space and (0 < at < graphemes.size - 1 or is_by_stray)) { return false }
  }

  not graphemes.is_empty()
}

fn is_unmarked_space(span: OverlaySpan, rest: Str) -> Bool {
  grapheme = unicode.first_graphemes(rest, 1)
  grapheme.starts_with(" ") and not grapheme.chars.any(c => is_mark_of(span.style, c))
}

fn expect_rules_hold(source: Str, plain: Cleaner, overlaid: OverlayCleaner) {
  result = overlaid.clean(source)
  check(is_kept(result.text, overlaid), source)

  // It's as if the marks that the overlay spans tell of had never been typed, and no others go.
  left = offsets_left(source, result.overlay_spans)
  bare = left.map(at => source[at]).into_text() else panic("only whole characters are left out")
  expected = plain.clean(bare)
  check(result.text == expected.text, source)
  as_typed = expected.spans.map(span => Span {
    ..span,
    source_start: left[span.source_start],
    source_end: left.get(span.source_end) else source.size,
  })

  check(result.spans == as_typed, source)

  // A character is in a span just if its source is in that span's source.
  pairs = origins(bare, result.text, expected.spans, plain)
  for span in result.overlay_spans {
    check(is_a_phrase(span, source) and result.text.slice(span.start, span.end) is not none, source)
    for (at, from) in pairs {
      is_in_source = span.source_start <= left[from] < span.source_end
      if (span.start <= at < span.end) == is_in_source { continue }

      // U+0600 keeps the space after it as it turns over, so an unmarked one may go in or out.
      space = bare.bytes[..from + 1].find_last(' ') else 0
      is_carried = bare[..space].ends_with("\u{600}")
        and from < space + unicode.first_graphemes(bare[space..], 1).size
      check(is_carried and is_unmarked_space(span, source[left[space]..]), source)
    }
  }

  order = result.overlay_spans.map(
    span => (span.start, overlays.all.find_where(overlay => overlay.style == span.style) else -1)
  )
  check(order.is_sorted(), source)
}

test "overlays are recorded truly, leave the rest as it would be, and are gone after one cleaning" {
  set_time_limit(120s)
  plain = cleaners[each(0..cleaners.size)]
  overlaid = plain.with_overlays(overlays.all)
  var rng = random.new(9), mixed = 0
  for _ in 0..rounds {
    source = with_marks(random_text(edit rng), edit rng)
    expect_rules_hold(source, plain, overlaid)
    result = overlaid.clean(source)
    if not result.spans.is_empty() and not result.overlay_spans.is_empty() { mixed += 1 }
  }

  expect mixed > rounds / 50
}

test "the same holds of rows with dividers" {
  set_time_limit(120s)
  plain = cleaners[each(0..cleaners.size)]
  overlaid = plain.with_overlays(overlays.all)
  var rng = random.new(15)
  for _ in 0..rounds {
    expect_rules_hold(with_marks(random_rows(edit rng), edit rng), plain, overlaid)
  }
}

test "the same holds from any seed, and one cleaning is enough whatever the tables say" (
  seed: u64,
) {
  var rng = random.new(seed)
  for _ in 0..20 {
    text = random_text(edit rng)
    source = with_marks(text, edit rng)
    expect_rules_hold(source, cleaners[0], cleaner)

    (plain, set) = random_cleaner(edit rng, text)
    overlaid = plain.with_overlays(overlays.all)
    check(is_kept(overlaid.clean(source).text, overlaid), "{source} by {set}")
  }
}

test "the same holds in every text of up to four pieces" {
  set_time_limit(120s)
  few = each(
    "𝐚̲ ;𝐚̶̲ ;𝐚 ;e̲ ;e̶ ;𝐚 \u{332}; ;+",
    "ǝɥʇ;ǝ̲ɥ̲ʇ̲;ɐ̲;s̲o̲;!\u{332};-; ; \u{332};@\u{332}",
    "ǝɥʇ;ϛ̲ㄣ̲;²\u{332};$\u{332};∀;𝑥̲𝑦̲; ;\u{200b}\u{332};\u{332}",
  )
    .split(';')
    .list()
  var texts: List<Text> = [""]
  for _ in 0..4 {
    texts = texts.flat_map(text => few.map(piece => text + piece))
    for source in texts { expect_rules_hold(source, cleaners[0], cleaner) }
  }
}

test "a text with no marks is cleaned as it is with no overlays" {
  set_time_limit(120s)
  var rng = random.new(10)
  for _ in 0..rounds {
    source = random_text(edit rng)
    plain = cleaners[0].clean(source)
    expected = OverlayCleaned { text: plain.text, spans: plain.spans, overlay_spans: [] }
    check(cleaner.clean(source) == expected, source)
  }
}
