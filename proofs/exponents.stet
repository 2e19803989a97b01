// Ties the words of a leading exponent to the glyphs that the promises speak of.

part of exponents

// Each of the words from `first` up to `base` could be part of an exponent, with no blank after it.
spec fn are_parts(line: Line, first: Int, base: Int) -> Bool {
  0 <= first < base < line.words.size and every gap in first + 1..=base { follows_part(gap, line) }
}

proof fn parts_are_small(line: Line, first: Int, base: Int) {
  require are_parts(line, first, base)
  decreases base - first

  claim promises.has_only_small_words(line.glyphs, line.words[first].first, line.words[base].first)

  if first + 1 < base { parts_are_small(line, first + 1, base) }
}

proof fn parts_lead(line: Line, first: Int, base: Int) {
  require are_parts(line, first, base) and not has_host(first, line)
  require line.words[base].level is :baseline and line.is_closed(base)

  claim every at in first..base { is_leading(at, line) }

  parts_are_small(line, first, base)
  gap = line.gap(first)
  signs = gap.size - 1 - (gap.find_last_where(glyph => not glyph.level.is_small()) else -1)
  start = line.words[first].first - signs
  prove follows_part(base, line)
  prove promises.is_leading_exponent(line.glyphs, start, line.words[base].first)
  prove every at in first..base { follows_part(at + 1, line) and is_leading(at, line) }
}
