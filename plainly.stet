// Turns decorative Unicode lettering into ordinary text with style spans, and spares the symbols
// that carry meaning in formulas and in other languages.
//
//     cleaner = plainly.Cleaner([Alphabet { style: "circled", fancy: "ⓗⓘ", plain: "hi" }])
//     cleaner.clean("oh ⓗⓘ").text  // "oh hi"

pub module

import unicode
import ./characters
import ./judge
import ./lines { Line }
import ./phrases
import ./reading
import ./spacing
import ./spans { Replacement }
import ./tables { Tables }

pub type Alphabet = tables.Alphabet
pub type TableError = tables.TableError
pub type TableProblem = tables.TableProblem
pub type Cleaned = spans.Cleaned
pub type Span = spans.Span

// Make one, and use it for every text.
pub type Cleaner { tables: Tables }

// If several alphabets could have written a word, it's read by the first of them.
pub fn Cleaner.new(alphabets: [Alphabet]) -> Cleaner fails TableError {
  Cleaner { tables: Tables(alphabets) }
}

// Returns `source` with its decoration made plain, and a span for each stretch that changed.
pub fn Cleaner.clean(self, source: Str) -> Cleaned {
  // Each span has a place in both texts, and nothing outside the spans has changed.
  claim spans.lines_up(source.bytes, result.text.bytes, result.spans)

  var replacements = List<Replacement>(), start: Size = 0, has_fancy = false
  for (at, c) in unicode.char_indices(source) {
    if characters.is_line_break(c) {
      if has_fancy { replacements.append(@clean_line(source[start..at], start)) }
      start = at + c.utf8_size()
      has_fancy = false
    } else if not has_fancy and not characters.is_ascii(c) {
      has_fancy = @tables.fancy.has(c)
    }
  }

  if has_fancy { replacements.append(@clean_line(source[start..], start)) }
  spans.apply(source, replacements)
}

fn Cleaner.clean_line(self, text: Str, offset: Size) -> List<Replacement> {
  proved require offset + text.size <= 1 << 56

  var line = Line(text, offset, @tables)
  line.set_words(spacing.with_rows_joined(line, @tables))
  judged = judge.judge_words(line, @tables)
  phrases.find_phrases(line, judged, @tables)
    .flat_map(phrase => reading.replacements_for(phrase, line, @tables))
}
