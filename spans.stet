// Puts replacements into a text, and records where each came from and where it went.

import ./tables { AlphabetId }

// A stretch of the cleaned text that was decorated in the source. Positions are byte offsets, and
// each end is just past the last byte.
pub data Span {
  style: Text,
  start: Size,
  end: Size,
  source_start: Size,
  source_end: Size,
  was_flipped: Bool,
  was_spaced: Bool,
}

pub data Cleaned { text: Text, spans: List<Span> }

// Says that the source's bytes from `start` to `end` read as `plain`.
pub data Replacement {
  style: Text,
  start: Size,
  end: Size,
  plain: Text,
  was_flipped: Bool = false,
  was_spaced: Bool = false,
  alphabet: AlphabetId = 0,
} where start < end

// The replacements have to be in order, and each has to cover whole characters of the source.
pub fn apply(source: Str, replacements: [Replacement]) -> Cleaned {
  require every each in replacements { source.slice(each.start, each.end) is not none }
  require every i in 1..replacements.size { replacements[i - 1].end <= replacements[i].start }

  claim never panics
  claim lines_up(source.bytes, result.text.bytes, result.spans)
  claim result.spans.size == replacements.size
  claim every i, span in result.spans { records(span, replacements[i], result.text.bytes) }

  var text = "", spans = List<Span>(), copied: Size = 0
  for done, replacement in replacements {
    invariant spans.size == done
    invariant copied == source_end_before(spans, done) and text.size == end_before(spans, done)
    invariant every i in 0..done { is_in_step(source.bytes, text.bytes, spans, i) }

    text.add(source[copied..replacement.start])
    start = text.size
    text.add(replacement.plain)
    spans.push(Span {
      style: replacement.style,
      start,
      end: text.size,
      source_start: replacement.start,
      source_end: replacement.end,
      was_flipped: replacement.was_flipped,
      was_spaced: replacement.was_spaced,
    })

    copied = replacement.end
  }

  text.add(source[copied..])
  Cleaned { text, spans }
}

pub spec fn are_in_order(replacements: [Replacement]) -> Bool {
  every i in 1..replacements.size { replacements[i - 1].end <= replacements[i].start }
}

// The spans are in order in both texts, and all that's before, between and after them is the same.
pub spec fn lines_up(source: [u8], text: [u8], spans: [Span]) -> Bool {
  source_end = source_end_before(spans, spans.size)
  end = end_before(spans, spans.size)
  (every i in 0..spans.size { is_in_step(source, text, spans, i) })
    and source_end <= source.size
    and end <= text.size
    and text[end..] == source[source_end..]
}

spec fn is_in_step(source: [u8], text: [u8], spans: [Span], i: Int) -> Bool {
  0 <= i < spans.size
    and source_end_before(spans, i) <= spans[i].source_start < spans[i].source_end <= source.size
    and end_before(spans, i) <= spans[i].start <= spans[i].end <= text.size
    and text[end_before(spans, i)..spans[i].start]
      == source[source_end_before(spans, i)..spans[i].source_start]
}

pub spec fn records(span: Span, replacement: Replacement, text: [u8]) -> Bool {
  span.source_start == replacement.start
    and span.source_end == replacement.end
    and span.style == replacement.style
    and span.was_flipped == replacement.was_flipped
    and span.was_spaced == replacement.was_spaced
    and span.start <= span.end <= text.size
    and text[span.start..span.end] == replacement.plain.bytes
}

spec fn end_before(spans: [Span], i: Int) -> Int {
  if 0 < i <= spans.size { spans[i - 1].end } else { 0 }
}

spec fn source_end_before(spans: [Span], i: Int) -> Int {
  if 0 < i <= spans.size { spans[i - 1].source_end } else { 0 }
}
