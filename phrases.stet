// Grows each decorated word into the phrase that will be cleaned with it.

import ./judge { Judged }
import ./lines { Line }
import ./tables { AlphabetId, Tables }

// The words from `first` up to but not including `end`. A word that mixes alphabets is a phrase by
// itself, with no alphabet.
pub data Phrase { first: Size, end: Size, alphabet: AlphabetId? }

pub fn find_phrases(line: Line, judged: [Judged], tables: Tables) -> List<Phrase> {
  var phrases = List<Phrase>(), taken: Size = 0
  for at, word in judged {
    if at < taken or word.verdict is not :decoration { continue }

    phrase = phrase_around(at, taken, line, judged, tables)
    phrases.push(phrase)
    taken = phrase.end
  }

  phrases
}

// The words before `taken` belong to earlier phrases.
fn phrase_around(at: Size, taken: Size, line: Line, judged: [Judged], tables: Tables) -> Phrase {
  alphabet = judged[at].alphabet else return Phrase { first: at, end: at + 1, alphabet: none }

  var first = at, end = at + 1
  while first > taken
      and can_cross(line, first)
      and can_join(first - 1, alphabet, line, judged, tables) {
    first -= 1
  }

  while end < judged.size
      and can_cross(line, end)
      and can_join(end, alphabet, line, judged, tables) {
    end += 1
  }

  while judged[first].verdict is :neutral { first += 1 }
  while judged[end - 1].verdict is :neutral { end -= 1 }
  Phrase { first, end, alphabet }
}

fn can_join(at: Size, alphabet: AlphabetId, line: Line, judged: [Judged], tables: Tables) -> Bool {
  match judged[at].verdict {
    :kept => false
    :decoration | :doubtful => judged[at].alphabet == alphabet

    // Many alphabets have no digits, so numbers stay plain in the middle of their text.
    :neutral => line.glyphs_of(line.words[at])
      .all(glyph => { glyph.base.is_digit() or glyph.is_in(alphabet, tables) })
  }
}

// Whether one phrase can hold the words on both sides of a gap.
fn can_cross(line: Line, gap_number: Size) -> Bool {
  line.words[gap_number - 1].level == line.words[gap_number].level
    and not line.gap(gap_number).any(glyph => glyph.role is :tab | :operator)
}
