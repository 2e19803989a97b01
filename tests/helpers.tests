import ../alphabets
import ../plainly { Cleaner }

pub const cleaner = Cleaner(alphabets.all) catch e { panic("{e}") }

// Cleans a text, and checks on the way that a second cleaning would change nothing.
pub fn cleaned(source: Str, by: Cleaner = cleaner) -> Text {
  text = by.clean(source).text
  expect by.clean(text).spans == []
  text
}

pub fn is_kept(source: Str, by: Cleaner = cleaner) -> Bool { by.clean(source).spans.is_empty() }

// Describes each span as "style: source > plain".
pub fn spans_of(source: Str, by: Cleaner = cleaner) -> List<Text> {
  result = by.clean(source)
  result.spans.map(span => {
    original = source[span.source_start..span.source_end]
    "{span.style}: {original} > {result.text[span.start..span.end]}"
  })
}
