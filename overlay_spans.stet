// Records where the phrases that lost an overlay are in the cleaned text.

import ./overlay_tables { OverlayId, Overlays }
import ./spans { Cleaned, Span }
import ./trails { Bare, Place, Trail }

// A stretch of the cleaned text that had an overlay in the source. Positions are byte offsets, and
// each end is just past the last byte.
pub data OverlaySpan { style: Text, start: Size, end: Size, source_start: Size, source_end: Size }

// `spans` has the alphabets' spans. Overlay spans may overlap those, and each other.
pub data OverlayCleaned { text: Text, spans: List<Span>, overlay_spans: List<OverlaySpan> }

// A glyph of the source. In a phrase, only a space can be unmarked.
pub data Character { place: Place, is_marked: Bool }

pub data StrippedPhrase { overlay: OverlayId, characters: List<Character> }

// Some of a phrase, with its place in both texts.
data Piece { overlay: OverlayId, source: Place, text: Place, is_marked: Bool }

// `trail` leads from the `bare` text to the cleaned one.
pub fn spans_for_all(
  phrases: [StrippedPhrase],
  bare: Bare,
  trail: Trail,
  overlays: Overlays,
) -> List<OverlaySpan> {
  proved require every phrase in phrases { phrase.overlay < overlays.styles.size }

  claim never panics
  claim terminates

  var pieces = List<Piece>()
  for phrase in phrases { pieces.append(joined(pieces_of(phrase, bare, trail))) }

  pieces.sort_by(piece => (piece.text.start, piece.overlay))
  pieces.map(piece => OverlaySpan {
    style: overlays.styles[piece.overlay],
    start: piece.text.start,
    end: piece.text.end,
    source_start: piece.source.start,
    source_end: piece.source.end,
  })
}

// Returns a piece for each character that's in the cleaned text. A marked one that isn't, such as
// a stray mark, joins the next piece or failing that the last, which then counts as marked.
fn pieces_of(phrase: StrippedPhrase, bare: Bare, trail: Trail) -> List<Piece> {
  claim never panics
  claim terminates
  claim every piece in result { piece.overlay == phrase.overlay }

  var pieces = List<Piece>(), left_over: Place? = none
  for character in phrase.characters {
    source = character.place.reaching(left_over else character.place)
    is_marked = character.is_marked or left_over is not none
    if is_marked { left_over = source }

    for text in bare.places_of(character.place, trail) {
      if text.is_empty() { continue }
      pieces.push(Piece { overlay: phrase.overlay, source, text, is_marked })
      left_over = none
    }
  }

  source = left_over else return pieces
  if edit pieces.last() is some(last) {
    last.source = last.source.reaching(source)
    last.is_marked = true
    return pieces
  }

  // Nothing is left of the phrase, but its marks mustn't go without a word.
  at = trail.end_of_byte_before(bare.offset_of(source.start))
  [Piece { overlay: phrase.overlay, source, text: Place { start: at, end: at }, is_marked: true }]
}

// Joins the pieces that touch in the cleaned text, and leaves out unmarked spaces at their ends.
fn joined(take pieces: List<Piece>) -> List<Piece> {
  claim never panics
  claim terminates
  claim every whole in result {
    any piece in old pieces { piece.overlay == whole.overlay }
  }

  pieces.sort_by(piece => piece.text.start)

  var wholes = List<Piece>(), is_open = false
  for at, piece in pieces {
    if at > 0 and pieces[at - 1].text.end != piece.text.start { is_open = false }
    if not piece.is_marked { continue }

    if is_open and edit wholes.last() is some(whole) {
      whole.source = whole.source.reaching(piece.source)
      whole.text = whole.text.reaching(piece.text)
    } else {
      wholes.push(piece)
      is_open = true
    }
  }

  wholes
}

// It has the same text as `plain`, and the same alphabets' spans but for their place in the source.
pub spec fn has_same_text(cleaned: OverlayCleaned, plain: Cleaned) -> Bool {
  cleaned.text == plain.text
    and cleaned.spans.size == plain.spans.size
    and every at, span in cleaned.spans {
      span
        == Span { ..plain.spans[at], source_start: span.source_start, source_end: span.source_end }
    }
}
