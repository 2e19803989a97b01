// Follows each character of a text through cleaning, to where it ends up.

import ./lines { Glyph, Line }
import ./reading
import ./spans { Cleaned, Replacement, Span }
import ./tables { Tables }

// The bytes from `start` up to but not including `end`.
pub data Place { start: Size, end: Size } where start <= end

pub fn place_of(glyph: Glyph) -> Place { Place { start: glyph.start, end: glyph.end() } }

pub fn Place.is_empty(self) -> Bool { @start == @end }

pub fn Place.moved_by(self, offset: Size) -> Place {
  Place { start: @start + offset, end: @end + offset }
}

// Returns the smallest place that holds both.
pub fn Place.reaching(self, other: Place) -> Place {
  Place { start: min(@start, other.start), end: max(@end, other.end) }
}

// Where a stretch of the source is in the cleaned text.
data Move { from: Place, to: Place }

// The moves cover the source in order. There's one for each glyph in a span, and one for all that's
// between two spans.
pub type Trail { moves: List<Move> }

// `cleaned` is what `replacements` make of `source`.
pub fn Trail.new(
  source: Str,
  replacements: [Replacement],
  cleaned: Cleaned,
  tables: Tables,
) -> Trail {
  proved require spans.lines_up(source.bytes, cleaned.text.bytes, cleaned.spans)
  proved require cleaned.spans.size == replacements.size
  proved require every each in replacements { each.alphabet < tables.alphabets.size }
  require every each in replacements { source.slice(each.start, each.end) is not none }

  claim never panics
  claim terminates

  var moves = List<Move>(), source_end: Size = 0, end: Size = 0
  for at, span in cleaned.spans {
    moves.push(Move {
      from: Place { start: source_end, end: span.source_start },
      to: Place { start: end, end: span.start },
    })

    moves.append(moves_in(source, replacements[at], span.start, tables))
    source_end = span.source_end
    end = span.end
  }

  moves.push(Move {
    from: Place { start: source_end, end: source.size },
    to: Place { start: end, end: cleaned.text.size },
  })

  Trail { moves }
}

// Reads a replacement again, to see where each glyph comes out. Noting that the first time would
// slow down the cleaners that never ask. Its text is at `offset` in the cleaned one.
fn moves_in(source: Str, replacement: Replacement, offset: Size, tables: Tables) -> List<Move> {
  proved require source.slice(replacement.start, replacement.end) is not none
  proved require replacement.alphabet < tables.alphabets.size and offset <= 1 << 48

  claim never panics
  claim terminates

  line = Line(source[replacement.start..replacement.end], replacement.start, tables)
  var moves = List<Move>(), plain = "", start: Size = 0, end: Size = replacement.plain.size
  for glyph in line.glyphs {
    plain.clear()
    reading.add_reading(edit plain, glyph, replacement.alphabet, tables)

    // If its reading isn't next in the text, it was dropped from a row.
    rest = replacement.plain.bytes[start..end]
    var to = Place { start, end }
    if replacement.was_flipped {
      if rest.ends_with(plain) { end -= plain.size }
      to.start = end
    } else {
      if rest.starts_with(plain) { start += plain.size }
      to.end = start
    }

    moves.push(Move { from: place_of(glyph), to: to.moved_by(offset) })
  }

  moves
}

// Returns where each part of a stretch of the source went. What was dropped has an empty
// place, and any part of a glyph that changed its size has all of that glyph's.
fn Trail.places_of(self, source_start: Size, source_end: Size) -> List<Place> {
  claim never panics
  claim terminates

  var places = List<Place>()
  for move in @moves[@moves.partition_point(each => each.from.end <= source_start)..] {
    if move.from.start >= source_end { break }

    start = max(source_start, move.from.start)
    end = min(source_end, move.from.end)
    if start >= end { continue }

    shift = move.to.start - move.from.start
    is_same_size = move.to.end - move.from.end == shift
    places.push(
      if is_same_size { Place { start: start + shift, end: end + shift } } else { move.to }
    )
  }

  places
}

// Returns the offset in the cleaned text that's just past what comes before one in the source.
pub fn Trail.end_of_byte_before(self, offset: Size) -> Size {
  if offset == 0 { return 0 }
  @places_of(offset - 1, offset).last()?.end else 0
}

// A mark that was at `from` in the source, and would be at `at` in the text without it.
data Cut { from: Place, at: Size }

// A text with some of its marks left out.
pub type Bare { pub readonly text: Text, cuts: List<Cut> }
  claim every cut in @cuts { cut.at <= cut.from.start and cut.from.end <= 1 << 48 }

pub fn Bare.new(source: Str, marks: [Place]) -> Bare {
  require every mark in marks { source.slice(mark.start, mark.end) is not none }
  require every at in 1..marks.size { marks[at - 1].end <= marks[at].start }

  claim never panics
  claim terminates
  claim is_without(result.text.bytes, source.bytes, marks)

  var text = "", cuts = List<Cut>(), copied: Size = 0
  for mark in marks {
    text.add(source[copied..mark.start])
    cuts.push(Cut { from: mark, at: text.size })
    copied = mark.end
  }

  text.add(source[copied..])
  Bare { text, cuts }
}

// Returns where some whole characters of the source went, by a `trail` that starts from this text.
pub fn Bare.places_of(self, stretch: Place, trail: Trail) -> List<Place> {
  trail.places_of(@offset_of(stretch.start), @offset_of(stretch.end))
}

pub fn Bare.offset_of(self, source_offset: Size) -> Size {
  cut = @cuts.get(@cuts.partition_point(each => each.from.end <= source_offset) - 1)
    else return source_offset

  cut.at + (source_offset - cut.from.end)
}

// Makes a span whose source is this text point into the source as it was typed.
pub fn Bare.as_typed(self, take span: Span) -> Span {
  proved require span.source_start <= span.source_end <= 1 << 48

  claim never panics
  claim terminates

  Span {
    ..span,
    source_start: @source_offset_of(span.source_start),
    source_end: @source_offset_of(span.source_end),
  }
}

// Marks go with the character before them, so this is past any that were left out there.
fn Bare.source_offset_of(self, offset: Size) -> Size {
  cut = @cuts.get(@cuts.partition_point(each => each.at <= offset) - 1) else return offset
  cut.from.end + (offset - cut.at)
}

// `bare` is `source` with the bytes at some places left out.
pub spec fn is_without(bare: [u8], source: [u8], places: [Place]) -> Bool {
  end = places.last()?.end else 0
  end <= source.size and bare == left_before(source, places, places.size) + source[end..]
}

// What's left of the source, up to the end of the first `count` places.
spec fn left_before(source: [u8], places: [Place], count: Int) -> [u8] {
  decreases count

  if not 0 < count <= places.size { return [] }
  start = if count == 1 { 0 } else { places[count - 2].end }
  end = places[count - 1].start
  left_before(source, places, count - 1)
    + if start <= end <= source.size { source[start..end] } else { [] }
}
