// Decides which marks come off a text.

import unicode
import ./characters
import ./lines { Line }
import ./overlay_judge
import ./overlay_spans { Character, StrippedPhrase }
import ./overlay_tables { Mark, OverlayId, Overlays }
import ./plainly { Cleaner }
import ./spans
import ./trails { Bare, Place, Trail }

// The marks that come off, in order, and the phrases that lose them.
pub data Stripped { marks: List<Place> = [], phrases: List<StrippedPhrase> = [] }

// A line can be built so that each pass only finds one more phrase, which would take its length
// squared. Millions of random lines never needed more than three.
const exact_passes = 8

pub fn strip(source: Str, overlays: Overlays, cleaner: Cleaner) -> Stripped {
  claim never panics
  claim terminates
  claim result.is_from(source.bytes, source.size, overlays)

  var stripped = Stripped {}, start: Size = 0, has_marks = false
  for (at, c) in unicode.char_indices(source) {
    if characters.is_line_break(c) {
      if has_marks { stripped.add_line(source, start, at, overlays, cleaner) }

      start = at + c.utf8_size()
      has_marks = false
    } else if not has_marks {
      has_marks = overlays.owner_of(c) is not none
    }
  }

  if has_marks {
    stripped.add_line(source, start, source.size, overlays, cleaner)
  }

  stripped
}

fn Stripped.add_line(
  edit self,
  source: Str,
  start: Size,
  end: Size,
  overlays: Overlays,
  cleaner: Cleaner,
) {
  proved require source.slice(start, end) is not none and @is_from(source.bytes, start, overlays)

  claim never panics
  claim terminates
  claim @is_from(source.bytes, end, overlays)

  text = source[start..end]
  line = Line(text, 0, cleaner.tables)
  marks = judge_marks(text, line, overlays, cleaner)
  for at, mark in marks {
    invariant @is_from(
      source.bytes,
      start + if at == 0 { 0 } else { marks[at - 1].place.end },
      overlays,
    )

    prove overlays.is_mark(source.bytes, mark.place.moved_by(start))
    if mark.is_off { @marks.push(mark.place.moved_by(start)) }
  }

  @phrases.append(phrases_stripped(line, marks, start))
}

// `offset` says where the line starts in the whole source.
fn phrases_stripped(line: Line, marks: [Mark], offset: Size) -> List<StrippedPhrase> {
  proved require are_on(marks, line)
  proved require every glyph in line.glyphs { offset + lines.end_of(glyph) <= 1 << 56 }

  claim never panics
  claim terminates
  claim every phrase in result {
    any mark in marks { mark.overlay == phrase.overlay }
  }

  var phrases = List<StrippedPhrase>()
  for overlay in overlays_of(marks) {
    lost = glyphs_with(marks, line, mark => mark.overlay == overlay and mark.is_off)
    for phrase in overlay_judge.phrases_in(line, lost) {
      var characters = List<Character>()
      for at in phrase.first..phrase.end {
        place = trails.place_of(line.glyphs[at]).moved_by(offset)
        characters.push(Character { place, is_marked: lost[at] })
      }

      phrases.push(StrippedPhrase { overlay, characters })
    }
  }

  phrases
}

// Returns all of a line's marks, and says of each whether it comes off.
fn judge_marks(text: Str, line: Line, overlays: Overlays, cleaner: Cleaner) -> List<Mark> {
  proved require lines.are_glyphs_of(text.bytes, 0, line.glyphs)

  claim never panics
  claim terminates
  claim overlays.are_marks_of(text.bytes, line, result)

  var marks = overlays.marks_in(text, line)
  for overlay in overlays_of(marks) {
    counted = overlay_judge.counted(line, carrying(overlay, marks, line))
    paired = overlay_judge.in_pairs(counted)
    take_off(overlay, overlay_judge.in_phrases_of(paired, line, counted), edit marks)
  }

  // Cleaning may bring marked characters together, and taking their marks off may change how the
  // line is cleaned. So we go on until the result shows no decoration.
  var left = marks.count(mark => not mark.is_off)
  for pass in 0..marks.size {
    if left == 0 { break }
    if pass == exact_passes { take_off_all(line, edit marks) }

    take_off_what_meets(text, line, edit marks, overlays, cleaner)
    before = replace(edit left, marks.count(mark => not mark.is_off))
    if left == before { break }
  }

  marks
}

// Cleans a line without the marks that are off, and judges the result. If that has a pair of marked
// characters, the overlay comes off their phrases in the source.
fn take_off_what_meets(
  text: Str,
  line: Line,
  edit marks: [Mark],
  overlays: Overlays,
  cleaner: Cleaner,
) {
  proved require overlays.are_marks_of(text.bytes, line, marks)

  claim never panics
  claim terminates
  claim are_same_marks(marks, old marks)

  bare = Bare(text, marks.filter(mark => mark.is_off).map(mark => mark.place))
  replacements = cleaner.replacements_in(bare.text)
  cleaned = spans.apply(bare.text, replacements)
  if cleaned.text == text { return }

  trail = Trail(bare.text, replacements, cleaned, cleaner.tables)
  result = Line(cleaned.text, 0, cleaner.tables)
  result_marks = overlays.marks_in(cleaned.text, result)
  negated = glyphs_with(result_marks, result, mark => mark.negates)

  // A character that has lost its mark is still a marked one to its new neighbors.
  homes = marks.map(mark => {
    place = if mark.is_off { trails.place_of(line.glyphs[mark.glyph]) } else { mark.place }
    glyph_at(bare.places_of(place, trail), result)
  })

  for overlay in overlays_of(marks) {
    var carriers = carrying(overlay, result_marks, result)
    for at, mark in marks {
      if mark.overlay == overlay and mark.is_off and homes[at] is some(home) {
        carriers[home] = true
      }
    }

    paired = overlay_judge.in_pairs(overlay_judge.counted(result, carriers))
    var seeds = List.filled(line.glyphs.size, false)
    for at, edit mark in marks {
      home = homes[at] else continue
      if mark.overlay != overlay or not paired[home] { continue }

      // A table may have made a letter of its sign, and a second cleaning would see just that.
      if not negated[home] { mark.negates = false }
      if not mark.negates and not mark.is_off { seeds[mark.glyph] = true }
    }

    if not seeds.has(true) { continue }
    counted = overlay_judge.counted(line, carrying(overlay, marks, line))
    take_off(overlay, overlay_judge.in_phrases_of(seeds, line, counted), edit marks)
  }
}

// Returns the position of the glyph that has the first of some places, unless they're all empty.
fn glyph_at(places: [Place], line: Line) -> Size? {
  place = try places.first_where(each => not each.is_empty())
  Size.of(line.glyphs.partition_point(glyph => glyph.start <= place.start) - 1)
}

// Leaves just the marks that no phrase can reach, which are in partly marked words or negate a
// sign.
fn take_off_all(line: Line, edit marks: [Mark]) {
  proved require are_on(marks, line)

  claim never panics
  claim terminates
  claim are_same_marks(marks, old marks)

  for overlay in overlays_of(marks) {
    take_off(
      overlay,
      overlay_judge.without_partial_words(line, carrying(overlay, marks, line)),
      edit marks,
    )
  }
}

fn take_off(overlay: OverlayId, chosen: [Bool], edit marks: [Mark]) {
  proved require every mark in marks { mark.glyph < chosen.size }

  claim never panics
  claim terminates
  claim are_same_marks(marks, old marks)

  for edit mark in marks {
    if mark.counts_for(overlay) and chosen[mark.glyph] { mark.is_off = true }
  }
}

fn overlays_of(marks: [Mark]) -> List<OverlayId> {
  claim never panics
  claim terminates
  claim every overlay in result {
    any mark in marks { mark.overlay == overlay }
  }

  var overlays = List<OverlayId>()
  for mark in marks { overlays.push_unique(mark.overlay) }

  overlays
}

fn carrying(overlay: OverlayId, marks: [Mark], line: Line) -> List<Bool> {
  proved require are_on(marks, line)

  claim never panics
  claim terminates
  claim result.size == line.glyphs.size

  glyphs_with(marks, line, mark => mark.counts_for(overlay))
}

// Returns whether each of a line's glyphs has a mark of some kind.
fn glyphs_with(marks: [Mark], line: Line, is_wanted: pure fn(Mark) -> Bool) -> List<Bool> {
  proved require are_on(marks, line)

  claim result.size == line.glyphs.size

  var found = List.filled(line.glyphs.size, false)
  for mark in marks {
    if is_wanted(mark) { found[mark.glyph] = true }
  }

  found
}

// It's all from the source before `end`.
pub spec fn Stripped.is_from(self, source: [u8], end: Int, overlays: Overlays) -> Bool {
  overlays.are_marks(source, @marks)
    and (every mark in @marks { mark.end <= end })
    and every phrase in @phrases { phrase.overlay < overlays.styles.size }
}

// Judging changes nothing else about a mark.
spec fn are_same_marks(marks: [Mark], before: [Mark]) -> Bool {
  marks.size == before.size and every at, mark in marks {
    mark.place == before[at].place
      and mark.overlay == before[at].overlay
      and mark.glyph == before[at].glyph
  }
}

spec fn are_on(marks: [Mark], line: Line) -> Bool {
  every mark in marks { mark.glyph < line.glyphs.size }
}
