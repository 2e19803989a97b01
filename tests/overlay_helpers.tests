// The same as helpers.tests, for a cleaner with overlays.

import unicode
import ../overlays
import ../plainly { OverlayCleaner }
import ./helpers

pub const cleaner = helpers.cleaner.with_overlays(overlays.all) catch e { panic("{e}") }

// Cleans a text, and checks on the way that a second cleaning would change nothing.
pub fn cleaned(source: Str, by: OverlayCleaner = cleaner) -> Text {
  text = by.clean(source).text
  expect is_kept(text, by)
  text
}

pub fn is_kept(source: Str, by: OverlayCleaner = cleaner) -> Bool {
  result = by.clean(source)
  result.text == source and result.spans.is_empty() and result.overlay_spans.is_empty()
}

// Describes each overlay span as "style: source > plain".
pub fn overlay_spans_of(source: Str, by: OverlayCleaner = cleaner) -> List<Text> {
  result = by.clean(source)
  result.overlay_spans.map(span => {
    original = source[span.source_start..span.source_end]
    "{span.style}: {original} > {result.text[span.start..span.end]}"
  })
}

// Puts a mark on every character, as a generator does.
pub fn overlaid(text: Str, mark: Char) -> Text {
  unicode.graphemes(text).map(grapheme => "{grapheme}{mark}").join("")
}

pub fn struck(text: Str) -> Text { overlaid(text, '\u{336}') }

pub fn underlined(text: Str) -> Text { overlaid(text, '\u{332}') }
