// Checks the user's overlays, and finds their marks in a line.

import unicode
import ./characters
import ./lines { Line }
import ./tables { named }
import ./trails { Place }

// A decoration that puts a combining mark on every character. Any of its `marks` will do.
pub data Overlay {
  style: Text,  // What the spans call it.
  marks: Text,
}

pub data OverlayError { style: Text, problem: OverlayProblem }

// `shared_mark` also has the style of the earlier overlay.
pub type OverlayProblem = no_marks | not_a_mark(Char) | shared_mark(Char, Text)

OverlayError is Shown {
  fn text(self) -> Text {
    reason = match @problem {
      :no_marks => "it has no marks"
      :not_a_mark(c) => "{named(c)} is outside U+0300 to U+036F and U+20D0 to U+20E2"
      :shared_mark(c, earlier) => "{named(c)} is already a mark of \"{earlier}\""
    }

    "the overlay \"{@style}\" can't be used: {reason}"
  }
}

// A position in the user's list of overlays.
pub type OverlayId = Size

pub type Overlays { pub readonly styles: List<Text>, owners: Map<Char, OverlayId> }
  claim every _, id in @owners { id < @styles.size }

pub fn Overlays.new(overlays: [Overlay]) -> Overlays fails OverlayError {
  claim never panics
  claim terminates
  claim fails == not are_acceptable(overlays)
  claim if succeeds { result.are_from(overlays) }

  var styles = List<Text>(), owners = Map<Char, OverlayId>()
  for id, overlay in overlays {
    invariant styles.size == id and every at in 0..id { styles[at] == overlays[at].style }
    invariant are_acceptable(overlays[..id]) and are_owners(owners, overlays, id)

    style = overlay.style
    if overlay.marks.is_empty() { fail OverlayError { style, problem: :no_marks } }

    chars = overlay.marks.char_list()
    for done, c in chars {
      invariant are_owners(owners, overlays, id) and every _, owner in owners { owner <= id }
      invariant every at in 0..done { can_be_mark(chars[at]) and owners.get(chars[at]) == id }

      if not can_be_mark(c) { fail OverlayError { style, problem: :not_a_mark(c) } }

      owner = owners.get_or_insert(c, id)
      if owner != id {
        fail OverlayError { style, problem: :shared_mark(c, styles[owner]) }
      }
    }

    styles.push(style)
  }

  Overlays { styles, owners }
}

pub fn Overlays.owner_of(self, c: Char) -> OverlayId? {
  if can_be_mark(c) { @owners.get(c) } else { none }
}

// One of an overlay's marks, and the position of the glyph that it's in.
pub data Mark {
  place: Place,
  overlay: OverlayId,
  glyph: Size,
  negates: Bool,  // It's part of a sign such as ≠, and so doesn't count.
  is_off: Bool = false,
}

pub fn Mark.counts_for(self, overlay: OverlayId) -> Bool { @overlay == overlay and not @negates }

// `line` has the glyphs of `text`.
pub fn Overlays.marks_in(self, text: Str, line: Line) -> List<Mark> {
  proved require lines.are_glyphs_of(text.bytes, 0, line.glyphs)

  claim never panics
  claim terminates
  claim @are_marks_of(text.bytes, line, result)

  // `under` is the character that the marks are on, until one of them negates it.
  var marks = List<Mark>(), glyph: Size = 0, under: Char? = none
  var end: Size = 0
  for c in text.chars {
    invariant end <= text.size and _rest.bytes == text.bytes[end..]
    invariant every mark in marks { mark.place.end <= end }
    invariant glyph == 0 or glyph < line.glyphs.size
    invariant @are_marks_of(text.bytes, line, marks)

    start = end
    end += c.utf8_size()
    if not characters.is_attachment(c) { under = c }
    overlay = @owner_of(c) else continue
    prove start < lines.end_of(line.glyphs[line.glyphs.size - 1])
    while line.glyphs[glyph].end() <= start {
      invariant glyph < line.glyphs.size

      glyph += 1
    }

    negates = c == negation and under is some(sign) and can_be_negated(sign)
    if negates { under = none }
    marks.push(Mark { place: Place { start, end }, overlay, glyph, negates })
  }

  marks
}

const negation = '\u{338}'

// Unicode has a negated ⫝ too, but its normal forms leave that in two parts.
fn can_be_negated(c: Char) -> Bool { c == '⫝' or unicode.compose_chars(c, negation) is not none }

// These are the marks that no one script owns. They stop short of the keycap's.
fn can_be_mark(c: Char) -> Bool { c is '\u{300}'..='\u{36f}' | '\u{20d0}'..='\u{20e2}' }

// Each has some marks, which are all in the two ranges, and no two have the same one.
pub spec fn are_acceptable(overlays: [Overlay]) -> Bool {
  every at, overlay in overlays {
    overlay.marks.size > 0 and every c in overlay.marks.char_list() {
      (0x300 <= Int(c) <= 0x36f or 0x20d0 <= Int(c) <= 0x20e2)
        and every earlier in 0..at { not overlays[earlier].marks.char_list().has(c) }
    }
  }
}

// They have just the styles and marks that the user gave.
pub spec fn Overlays.are_from(self, overlays: [Overlay]) -> Bool {
  @styles.size == overlays.size
    and (every id, overlay in overlays { @styles[id] == overlay.style })
    and are_owners(@owners, overlays, overlays.size)
}

// They have all the marks of the first `count` overlays, and none but the user's.
spec fn are_owners(owners: Map<Char, OverlayId>, overlays: [Overlay], count: Int) -> Bool {
  count <= overlays.size
    and (every id in 0..count {
      every c in overlays[id].marks.char_list() { owners.get(c) == id }
    })
    and every c, id in owners { id < overlays.size and overlays[id].marks.char_list().has(c) }
}

// The places are in order, and each has one character, which is an overlay's mark.
pub spec fn Overlays.are_marks(self, text: [u8], places: [Place]) -> Bool {
  (every place in places { @is_mark(text, place) })
    and every at in 1..places.size { places[at - 1].end <= places[at].start }
}

pub spec fn Overlays.is_mark(self, text: [u8], place: Place) -> Bool {
  text.is_boundary(place.start)
    and text.is_boundary(place.end)
    and text.decode_char(place.start) is some((c, size))
    and place.end == place.start + size
    and @owners.has(c)
}

pub spec fn Overlays.are_marks_of(self, text: [u8], line: Line, marks: [Mark]) -> Bool {
  (every mark in marks {
    @is_mark(text, mark.place) and mark.overlay < @styles.size and mark.glyph < line.glyphs.size
  })
    and every late in 0..marks.size {
      every early in 0..late { marks[early].place.end <= marks[late].place.start }
    }
}
