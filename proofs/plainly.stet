// Carries the verdicts on words over to the glyphs that a replacement covers.

part of plainly

spec fn is_safe_phrase(
  line: Line,
  judged: [verdicts.Judged],
  phrase: phrases.Phrase,
  tables: Tables,
) -> Bool {
  judged.size == line.words.size
    and phrase.first < phrase.end
    and phrases.spares_kept_words(phrase, judged)
    and phrases.spares_plain_words(phrase, line, judged, tables)
    and phrases.flips_numerals(phrase, judged, tables)
    and phrases.has_decoration(phrase, judged)
    and every at, word in line.words {
      verdicts.is_safe(judged[at], line, word, tables)
        and if verdicts.is_real_row(word, line, tables) {
          verdicts.is_only_flipped(judged[at], tables)
        }
    }
}

proof fn phrase_spares(
  line: Line,
  judged: [verdicts.Judged],
  phrase: phrases.Phrase,
  each: Replacement,
  tables: Tables,
) {
  require is_safe_phrase(line, judged, phrase, tables)
    and reading.is_from(each, phrase, line, tables)

  claim promises.spares(line.glyphs, each, tables)

  is_flipped = promises.is_flipped_phrase(each, line.glyphs)
  prove if tables.is_flipped_id(phrase.alphabet) { is_flipped } by {
    prove every number in phrase.first..phrase.end {
      if judged[number].verdict is :decoration { is_flipped }
    } by {
      decoration_shows(line, phrase, number, each)
    }
  }

  prove every at in edges.border(line, phrase.first)..edges.border(line, phrase.end) {
    not promises.must_stay(line.glyphs, at, is_flipped, tables)
  } by {
    phrase_is_clear(line, judged, phrase, at, is_flipped, tables)
  }
}

proof fn decoration_shows(line: Line, phrase: phrases.Phrase, number: Int, each: Replacement) {
  require each.was_flipped and reading.covers_words(each, phrase, line)
  require phrase.first <= number < phrase.end
    and verdicts.could_be_decoration(line, line.words[number])

  claim promises.is_flipped_phrase(each, line.glyphs)

  word = line.words[number]

  // No other letter touches the word, so it's a whole word or row of the promises too.
  prove not promises.is_on(line.glyphs, word.end, line.glyphs[word.end - 1].level)
  prove promises.shows_decoration(line.glyphs, word.first, word.end)
}

proof fn phrase_is_clear(
  line: Line,
  judged: [verdicts.Judged],
  phrase: phrases.Phrase,
  at: Int,
  is_flipped: Bool,
  tables: Tables,
) {
  require is_safe_phrase(line, judged, phrase, tables)
  require edges.border(line, phrase.first) <= at < edges.border(line, phrase.end)
  require if tables.is_flipped_id(phrase.alphabet) { is_flipped }

  claim not promises.must_stay(line.glyphs, at, is_flipped, tables)

  if line.glyphs[at].role.is_in_words() {
    number = word_at(line, at, phrase.first, phrase.end)
    prove every first in 0..=at {
      every end in at + 1..=line.glyphs.size {
        if promises.is_word(line.glyphs, first, end) {
          not promises.word_must_stay(line.glyphs, first, end, is_flipped, tables)
        }
      }
    } by {
      same_word(line, number, at, first, end)
      word_may_change(line, judged, number, first, end, is_flipped, tables)
    }
  }
}

// Returns the number of the word that has a letter, which is between the borders of two gaps.
spec fn word_at(line: Line, at: Int, low: Int, high: Int) -> Int {
  require 0 <= low < high <= line.words.size
  require edges.border(line, low) <= at < edges.border(line, high)
  require line.glyphs[at].role.is_in_words()
  decreases high - low

  claim low <= result < high and line.words[result].first <= at < line.words[result].end

  if high == low + 1 or at >= edges.border(line, high - 1) {
    high - 1
  } else {
    word_at(line, at, low, high - 1)
  }
}

// A word of the promises is one of the line's, or else is one letter of a row.
spec fn matches(word: lines.Word, first: Int, end: Int) -> Bool {
  if word.is_spaced {
    word.first <= first < word.end and end == first + 1
  } else {
    word.first == first and word.end == end
  }
}

proof fn same_word(line: Line, number: Int, at: Int, first: Int, end: Int) {
  require 0 <= number < line.words.size and line.words[number].first <= at < line.words[number].end
  require first <= at < end and promises.is_word(line.glyphs, first, end)

  claim matches(line.words[number], first, end)

  word = line.words[number]
  prove not promises.is_on(line.glyphs, word.first - 1, line.glyphs[word.first].level)
  prove not promises.is_on(line.glyphs, word.end, line.glyphs[word.end - 1].level)
}

// The prover can do without this, but it shows why a promise about one letter holds for its row.
proof fn word_may_change(
  line: Line,
  judged: [verdicts.Judged],
  number: Int,
  first: Int,
  end: Int,
  is_flipped: Bool,
  tables: Tables,
) {
  require 0 <= number < line.words.size == judged.size
  require promises.is_word(line.glyphs, first, end) and matches(line.words[number], first, end)
  require verdicts.is_safe(judged[number], line, line.words[number], tables)
  require if verdicts.is_real_row(line.words[number], line, tables) {
    verdicts.is_only_flipped(judged[number], tables)
  }

  require if verdicts.is_only_flipped(judged[number], tables) { is_flipped }
  require judged[number].verdict is not :kept
    and not phrases.is_plain_word(number, line, judged, tables)

  claim not promises.word_must_stay(line.glyphs, first, end, is_flipped, tables)

  // A row has no operator next to a styled letter, so one that's beside that letter is beside the
  // row.
  word = line.words[number]
  prove if promises.is_lone_letter(line.glyphs[first..end])
      and promises.is_beside_operator(line.glyphs, first, end) {
    promises.is_beside_operator(line.glyphs, word.first, word.end)
  }

  // A row's digits are all on its level, so an exponent can only be at its start.
  prove if promises.is_exponent(line.glyphs, first) { first == word.first }
}
