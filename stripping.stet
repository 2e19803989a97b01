// Decides which marks come off a text.

import unicode
import ./characters
import ./lines { Line }
import ./marked
import ./marks { Mark, OverlayId, Overlays }
import ./overlay_spans { Character, StrippedPhrase }
import ./plainly { Cleaner }
import ./trails { Place }

// The marks that come off, in order, and the phrases that lose them.
pub data Stripped { marks: List<Place> = [], phrases: List<StrippedPhrase> = [] }

pub fn strip(source: Str, overlays: Overlays, cleaner: Cleaner) -> Stripped {
  var stripped = Stripped {}, start: Size = 0, has_marks = false
  for (at, c) in unicode.char_indices(source) {
    if characters.is_line_break(c) {
      if has_marks {
        stripped.add_line(source[start..at], start, overlays, cleaner)
      }

      start = at + c.utf8_size()
      has_marks = false
    } else if not has_marks {
      has_marks = overlays.owner_of(c) is not none
    }
  }

  if has_marks { stripped.add_line(source[start..], start, overlays, cleaner) }
  stripped
}

// `offset` says where the line starts in the whole source.
fn Stripped.add_line(edit self, text: Str, offset: Size, overlays: Overlays, cleaner: Cleaner) {
  line = Line(text, 0, cleaner.tables)
  marks = judge_marks(line, overlays)
  for mark in marks {
    if mark.is_off { @marks.push(mark.place.moved_by(offset)) }
  }

  for overlay in overlays_of(marks) {
    lost = glyphs_with(marks, line, mark => mark.overlay == overlay and mark.is_off)
    for phrase in marked.phrases_in(line, lost) {
      characters = List.filled_by(phrase.end - phrase.first, step => {
        at = phrase.first + step
        Character { place: trails.place_of(line.glyphs[at]).moved_by(offset), is_marked: lost[at] }
      })

      @phrases.push(StrippedPhrase { overlay, characters })
    }
  }
}

// Returns all of a line's marks, and says of each whether it comes off.
fn judge_marks(line: Line, overlays: Overlays) -> List<Mark> {
  var marks = overlays.marks_in(line)
  for overlay in overlays_of(marks) {
    counted = marked.counted(line, carrying(overlay, marks, line))
    take_off(overlay, marked.in_phrases_of(marked.in_pairs(counted), line, counted), edit marks)
  }

  marks
}

fn take_off(overlay: OverlayId, chosen: [Bool], edit marks: [Mark]) {
  for edit mark in marks {
    if mark.counts_for(overlay) and chosen[mark.glyph] { mark.is_off = true }
  }
}

fn overlays_of(marks: [Mark]) -> List<OverlayId> {
  var overlays = List<OverlayId>()
  for mark in marks { overlays.push_unique(mark.overlay) }

  overlays
}

fn carrying(overlay: OverlayId, marks: [Mark], line: Line) -> List<Bool> {
  glyphs_with(marks, line, mark => mark.counts_for(overlay))
}

// Returns whether each of a line's glyphs has a mark of some kind.
fn glyphs_with(marks: [Mark], line: Line, is_wanted: pure fn(Mark) -> Bool) -> List<Bool> {
  var found = List.filled(line.glyphs.size, false)
  for mark in marks {
    if is_wanted(mark) { found[mark.glyph] = true }
  }

  found
}
