// Names the two directions along a line, so that a rule for both is only written once. Gap number n
// is between the words numbered n - 1 and n.

// These are as the source has them, even in flipped text. `step` leads from a word to the next one
// on that side.
pub table Side | step: Int {
  before       | -1
  after        | 1
}

pub fn Side.opposite(self) -> Side {
  if self is :before { :after } else { :before }
}

// Returns the number of the gap on this side of a word.
pub fn Side.gap_of(self, at: Size) -> Size {
  if self is :before { at } else { at + 1 }
}

// Returns the number that a word on this side of a gap has, or would have.
pub fn Side.word_of(self, gap_number: Size) -> Int {
  if self is :before { gap_number - 1 } else { gap_number }
}
