// Checks the user's overlays, and finds their marks in a line.

import unicode
import ./characters
import ./lines { Line }
import ./tables { named }
import ./trails { Place }

// A decoration that puts a combining mark on every character. Any of its `marks` will do.
pub data Overlay {
  style: Text,  // What the spans call it.
  marks: Text,
}

pub data OverlayError { style: Text, problem: OverlayProblem }

// `shared_mark` also has the style of the earlier overlay.
pub type OverlayProblem = no_marks | not_a_mark(Char) | shared_mark(Char, Text)

OverlayError is Shown {
  fn text(self) -> Text {
    reason = match @problem {
      :no_marks => "it has no marks"
      :not_a_mark(c) => "{named(c)} is outside U+0300 to U+036F and U+20D0 to U+20E2"
      :shared_mark(c, earlier) => "{named(c)} is already a mark of \"{earlier}\""
    }

    "the overlay \"{@style}\" can't be used: {reason}"
  }
}

// A position in the user's list of overlays.
pub type OverlayId = Size

pub type Overlays { pub readonly styles: List<Text>, owners: Map<Char, OverlayId> }
  claim every _, id in @owners { id < @styles.size }

pub fn Overlays.new(overlays: [Overlay]) -> Overlays fails OverlayError {
  var styles = List<Text>(), owners = Map<Char, OverlayId>()
  for id, overlay in overlays {
    style = overlay.style
    if overlay.marks.is_empty() { fail OverlayError { style, problem: :no_marks } }

    for c in overlay.marks.char_list() {
      if not can_be_mark(c) { fail OverlayError { style, problem: :not_a_mark(c) } }

      owner = owners.get_or_insert(c, id)
      if owner != id {
        fail OverlayError { style, problem: :shared_mark(c, styles[owner]) }
      }
    }

    styles.push(style)
  }

  Overlays { styles, owners }
}

pub fn Overlays.owner_of(self, c: Char) -> OverlayId? {
  if can_be_mark(c) { @owners.get(c) } else { none }
}

// One of an overlay's marks, and the position of the glyph that it's in.
pub data Mark {
  place: Place,
  overlay: OverlayId,
  glyph: Size,
  negates: Bool,  // It's part of a sign such as ≠, and so doesn't count.
  is_off: Bool = false,
}

pub fn Mark.counts_for(self, overlay: OverlayId) -> Bool { @overlay == overlay and not @negates }

pub fn Overlays.marks_in(self, line: Line) -> List<Mark> {
  var marks = List<Mark>()
  for at, glyph in line.glyphs {
    // The character that the marks are on, until one of them negates it.
    var under: Char? = none
    for (offset, c) in unicode.char_indices(glyph.text) {
      if not characters.is_attachment(c) { under = c }
      overlay = @owner_of(c) else continue
      start = glyph.start + offset
      negates = c == negation and under is some(sign) and can_be_negated(sign)
      if negates { under = none }
      marks.push(Mark {
        place: Place { start, end: start + c.utf8_size() },
        overlay,
        glyph: at,
        negates,
      })
    }
  }

  marks
}

const negation = '\u{338}'

// Unicode has a negated ⫝ too, but its normal forms leave that in two parts.
fn can_be_negated(c: Char) -> Bool { c == '⫝' or unicode.compose_chars(c, negation) is not none }

// These are the marks that no one script owns. They stop short of the keycap's.
fn can_be_mark(c: Char) -> Bool { c is '\u{300}'..='\u{36f}' | '\u{20d0}'..='\u{20e2}' }
