// Turns decorative Unicode lettering into ordinary text with style spans, and spares the symbols
// that carry meaning in formulas and in other languages.
//
//     cleaner = plainly.Cleaner([Alphabet { style: "circled", fancy: "ⓗⓘ", plain: "hi" }])
//     cleaner.clean("oh ⓗⓘ").text  // "oh hi"

pub module

part proofs/plainly

import unicode
import ./characters
import ./edges
import ./judge
import ./keycaps
import ./lines { Line }
import ./overlay_spans
import ./overlay_tables { Overlays }
import ./phrases { Phrase }
import ./promises
import ./reading
import ./spacing
import ./spans { Replacement }
import ./stripping
import ./tables { Tables }
import ./trails { Bare, Place, Trail }
import ./verdicts { Judged }

pub type Alphabet = tables.Alphabet
pub type TableError = tables.TableError
pub type TableProblem = tables.TableProblem
pub type Cleaned = spans.Cleaned
pub type Span = spans.Span
pub type Overlay = overlay_tables.Overlay
pub type OverlayError = overlay_tables.OverlayError
pub type OverlayProblem = overlay_tables.OverlayProblem
pub type OverlayCleaned = overlay_spans.OverlayCleaned
pub type OverlaySpan = overlay_spans.OverlaySpan

// Make one, and use it for every text.
pub type Cleaner { internal tables: Tables }

// If several alphabets could have written a word, it's read by the first of them.
pub fn Cleaner.new(alphabets: [Alphabet]) -> Cleaner fails TableError {
  claim never panics
  claim terminates
  claim if succeeds { result.tables.are_from(alphabets) }

  Cleaner { tables: Tables(alphabets) }
}

// Returns `source` with its decoration made plain, and a span for each stretch that changed.
pub fn Cleaner.clean(self, source: Str) -> Cleaned {
  claim never panics
  claim terminates

  // Each span has a place in both texts, and nothing outside the spans has changed.
  claim spans.lines_up(source.bytes, result.text.bytes, result.spans)

  // Each span's text is what its source reads as, and that source has nothing that must stay.
  claim every span in result.spans {
    any each: Replacement {
      spans.records(span, each, result.text.bytes) and promises.is_sound(source, each, @tables)
    }
  }

  spans.apply(source, @replacements_in(source))
}

// Returns a cleaner that has this one's alphabets, and takes the overlays off too.
pub fn Cleaner.with_overlays(self, overlays: [Overlay]) -> OverlayCleaner fails OverlayError {
  claim never panics
  claim terminates
  claim fails == not overlay_tables.are_acceptable(overlays)
  claim if succeeds {
    identical(result.cleaner, self) and result.overlays.are_from(overlays)
  }

  OverlayCleaner { cleaner: self, overlays: Overlays(overlays) }
}

// It and its result have types of their own, so that code which knows nothing of overlay spans
// can't be handed struck-out text and take it for standing.
pub type OverlayCleaner { cleaner: Cleaner, overlays: Overlays }

// Returns `source` with its overlays taken off, and what's left cleaned as a `Cleaner` would.
pub fn OverlayCleaner.clean(self, source: Str) -> OverlayCleaned {
  claim never panics
  claim terminates

  // It's just what the alphabets make of the source, had some overlay marks never been typed.
  claim any off: List<Place> {
    any bare: Text {
      @overlays.are_marks(source.bytes, off)
        and trails.is_without(bare.bytes, source.bytes, off)
        and overlay_spans.has_same_text(result, @cleaner.clean(bare))
    }
  }

  stripped = stripping.strip(source, @overlays, @cleaner)
  bare = Bare(source, stripped.marks)
  replacements = @cleaner.replacements_in(bare.text)
  cleaned = spans.apply(bare.text, replacements)

  var found = List<OverlaySpan>()
  if not stripped.phrases.is_empty() {
    trail = Trail(bare.text, replacements, cleaned, @cleaner.tables)
    found = overlay_spans.spans_for_all(stripped.phrases, bare, trail, @overlays)
  }

  OverlayCleaned {
    text: cleaned.text,
    spans: cleaned.spans.map(span => bare.as_typed(span)),
    overlay_spans: found,
  }
}

internal fn Cleaner.replacements_in(self, source: Str) -> List<Replacement> {
  claim never panics
  claim terminates
  claim spans.are_in_order(result)
  claim every each in result { source.slice(each.start, each.end) is not none }
  claim every each in result { promises.is_sound(source, each, @tables) }
  claim every each in result { each.alphabet < @tables.alphabets.size }

  var replacements = List<Replacement>(), start: Size = 0, has_fancy = false
  for (at, c) in unicode.char_indices(source) {
    invariant every each in replacements { promises.is_sound(source, each, @tables) }
    invariant every each in replacements {
      each.end <= start and source.slice(each.start, each.end) is not none
    }

    if characters.is_line_break(c) {
      if has_fancy { replacements.append(@clean_line(source, start, at)) }
      start = at + c.utf8_size()
      has_fancy = false
    } else if not has_fancy and not characters.is_ascii(c) {
      has_fancy = @tables.fancy.has(c)
    }
  }

  if has_fancy { replacements.append(@clean_line(source, start, source.size)) }
  replacements
}

fn Cleaner.clean_line(self, source: Str, start: Size, end: Size) -> List<Replacement> {
  proved require promises.is_line(source.bytes, start, end)

  claim never panics
  claim terminates
  claim spans.are_in_order(result)
  claim every each in result {
    start <= each.start and each.end <= end and source.slice(each.start, each.end) is not none
  }

  claim every each in result { promises.is_sound(source, each, @tables) }
  claim every each in result { each.alphabet < @tables.alphabets.size }

  var line = Line(source[start..end], start, @tables)
  line.set_words(spacing.with_rows_joined(line, @tables))
  judged = judge.judge_words(line, @tables)
  var found = phrases.find_phrases(line, judged, :spaced, @tables)
  if @would_leave_a_row(found, judged, line) {
    found = phrases.find_phrases(line, judged, :spaced_or_divided, @tables)
  }

  replacements = reading.replacements_for_all(found, judged, line, @tables)

  // A new keycap may still free some word. If we cleaned just a part of the line then, a second
  // cleaning might do the rest.
  if keycaps.may_make_keycap(source[start..end], line) and @leaves_decoration(replacements, line) {
    return []
  }

  prove every each in replacements { promises.spares(line.glyphs, each, @tables) } by {
    prove every phrase in found {
      if reading.is_from(each, phrase, line, @tables) {
        promises.spares(line.glyphs, each, @tables)
      }
    } by {
      phrase_spares(line, judged, phrase, each, @tables)
    }
  }

  replacements
}

// Whether cleaning would leave a row with dividers for a second cleaning to close up, as it would
// in 𝐛𝐢𝐠 𝐬•ᴀ•ʙ•s. We try it and see, since a guess would keep letters that there's no need to.
fn Cleaner.would_leave_a_row(self, found: [Phrase], judged: [Judged], line: Line) -> Bool {
  proved require every phrase in found { phrases.is_phrase_of(phrase, line, @tables) }
  proved require every at in 1..found.size { found[at - 1].end <= found[at].first }

  claim never panics
  claim terminates

  if not found.any(each => spacing.may_border_divided_row(each.first, each.end, line, @tables)) {
    return false
  }

  @leaves_decoration(reading.replacements_for_all(found, judged, line, @tables), line)
}

// Whether a second cleaning would find anything to change.
fn Cleaner.leaves_decoration(self, replacements: [Replacement], line: Line) -> Bool {
  claim never panics
  claim terminates

  text = reading.text_with(replacements, line)
  var again = Line(text, 0, @tables)
  again.set_words(spacing.with_rows_joined(again, @tables))
  judge.judge_words(again, @tables).any(word => word.verdict is :decoration)
}
