// Finds the gap that an operator of the promises is in.

part of operators

spec fn has_operator(line: Line, gap_number: Int) -> Bool {
  if not 0 <= gap_number <= line.words.size { return false }
  first = if gap_number == 0 { 0 } else { line.words[gap_number - 1].end }
  end = if gap_number == line.words.size { line.glyphs.size } else { line.words[gap_number].first }
  any at in first..end { promises.is_operator(line.glyphs, at) }
}
