// Reads a decorated phrase as plain text.

import ./characters
import ./edges { Operands, border }
import ./lines { Glyph, Line }
import ./phrases { Phrase, is_phrase_of }
import ./promises
import ./spacing { are_links }
import ./spans { Replacement }
import ./tables { AlphabetId, Tables }
import ./verdicts { Judged, is_operand }

// Neighboring glyphs in one alphabet, which get one span.
data Run { first: Size, end: Size, alphabet: AlphabetId }

pub fn replacements_for_all(
  phrases: [Phrase],
  judged: [Judged],
  line: Line,
  tables: Tables,
) -> List<Replacement> {
  proved require every phrase in phrases { is_phrase_of(phrase, line, tables) }
  proved require every at in 1..phrases.size { phrases[at - 1].end <= phrases[at].first }

  claim never panics
  claim terminates
  claim spans.are_in_order(result)
  claim every each in result {
    any phrase in phrases { is_from(each, phrase, line, tables) }
  }

  claim every each in result { promises.is_reading(each, line.glyphs, tables) }
  claim every each in result { each.alphabet < tables.alphabets.size }

  var all = List<Replacement>()
  for at, phrase in phrases {
    invariant at > 0 or all.is_empty()

    invariant every each in all {
      covers_glyphs(each, line.glyphs, 0, border(line, phrases[at - 1].end))
    }

    operands = Operands {
      before: is_operand(phrase.first - 1, judged) and phrases.get(at - 1)?.end != phrase.first,
      after: is_operand(phrase.end, judged) and phrases.get(at + 1)?.first != phrase.end,
    }

    all.append(replacements_for(phrase, operands, line, tables))
  }

  all
}

// Returns a line's text, with its replacements in place of the glyphs that they cover.
pub fn text_with(replacements: [Replacement], line: Line) -> Text {
  claim never panics
  claim terminates

  var text = "", done: Size = 0, replaced: Size = 0
  for glyph in line.glyphs {
    if replacements.get(done) is some(next) and next.start == glyph.start {
      text.add(next.plain)
      replaced = next.end
      done += 1
    }

    if glyph.start >= replaced { text.add(glyph.text) }
  }

  text
}

fn replacements_for(
  phrase: Phrase,
  operands: Operands,
  line: Line,
  tables: Tables,
) -> List<Replacement> {
  proved require is_phrase_of(phrase, line, tables)

  claim never panics
  claim terminates
  claim spans.are_in_order(result)
  claim every each in result { is_from(each, phrase, line, tables) }
  claim every each in result { promises.is_reading(each, line.glyphs, tables) }
  claim every each in result { each.alphabet < tables.alphabets.size }

  dropped = spacing.gaps_to_drop(phrase, line, tables)
  runs_in(phrase, operands, dropped, line, tables)
    .map(run => replacement_for(run, dropped, line, tables))
}

fn replacement_for(run: Run, dropped: Set<Int>, line: Line, tables: Tables) -> Replacement {
  proved require run.first < run.end <= line.glyphs.size and run.alphabet < tables.alphabets.size
  proved require are_links(dropped, line.glyphs)
  proved require is_whole(run, dropped, line.glyphs)

  claim never panics
  claim terminates
  claim promises.is_reading(result, line.glyphs, tables)
  claim result.alphabet == run.alphabet and result.was_flipped == tables.is_flipped(run.alphabet)
  claim result.start == line.glyphs[run.first].start
  claim result.end == lines.end_of(line.glyphs[run.end - 1])

  was_flipped = tables.is_flipped(run.alphabet)
  var plain = "", was_spaced = false
  spec table = tables.alphabets[run.alphabet]
  for step in 0..run.end - run.first {
    invariant utf8_chars(plain.bytes)
      == if was_flipped {
        promises.spelled(line.glyphs, run.end - step, run.end, table, dropped)
      } else {
        promises.spelled(line.glyphs, run.first, run.first + step, table, dropped)
      }

    invariant was_spaced
      == if was_flipped {
        any at in run.end - step..run.end { dropped.has(at) }
      } else {
        any at in run.first..run.first + step { dropped.has(at) }
      }

    at = if was_flipped { run.end - 1 - step } else { run.first + step }
    if dropped.has(at) {
      was_spaced = true
    } else {
      add_reading(edit plain, line.glyphs[at], run.alphabet, tables)
    }
  }

  replacement = Replacement {
    style: tables.alphabets[run.alphabet].style,
    start: line.glyphs[run.first].start,
    end: line.glyphs[run.end - 1].end(),
    plain,
    was_flipped,
    was_spaced,
    alphabet: run.alphabet,
  }

  prove promises.is_reading_of(replacement, line.glyphs, run.first, run.end, table, dropped)
  replacement
}

// A run goes on over spaces and punctuation, and stops at a letter that was left plain on purpose.
fn runs_in(
  phrase: Phrase,
  operands: Operands,
  dropped: Set<Int>,
  line: Line,
  tables: Tables,
) -> List<Run> {
  proved require is_phrase_of(phrase, line, tables)
  proved require are_links(dropped, line.glyphs)
  proved require every at in dropped {
    line.words[phrase.first].first < at < line.words[phrase.end - 1].end - 1
  }

  claim never panics
  claim terminates
  claim every run in result { is_whole(run, dropped, line.glyphs) }
  claim are_runs(result, border(line, phrase.first), border(line, phrase.end), tables)
  claim if tables.is_flipped_id(phrase.alphabet) {
    every run in result {
      run.alphabet == phrase.alphabet
        and run.first <= line.words[phrase.first].first
        and line.words[phrase.end - 1].end <= run.end
    }
  }

  (first, end) = edges.extent(phrase, operands, line, tables)
  if phrase.alphabet is some(alphabet) and tables.is_flipped(alphabet) {
    return [Run { first, end, alphabet }]
  }

  var runs = List<Run>(), is_open = false
  for at in first..end {
    invariant are_runs(runs, first, at, tables)
    invariant every run in runs { is_whole(run, dropped, line.glyphs) }

    // A table may have a form for a row's divider, but only its letters say where the run ends.
    glyph = line.glyphs[at]
    if glyph.role is :punctuation | :separator and dropped.has(at) { continue }

    is_closed_up = glyph.is_accented() and (dropped.has(at - 1) or dropped.has(at + 1))
    written = if is_closed_up { phrase.alphabet } else { phrase.alphabet_of(glyph, tables) }
    alphabet = written else {
      if glyph.role is :letter or glyph.is_list_number { is_open = false }
      continue
    }

    if is_open and edit runs.last() is some(run) and run.alphabet == alphabet {
      run.end = at + 1
    } else {
      runs.push(Run { first: at, end: at + 1, alphabet })
    }

    is_open = true
  }

  runs.retain(
    run => line.glyphs[run.first..run.end].any(
      glyph => glyph.is_fancy() and glyph.is_in(run.alphabet, tables)
    )
  )
  runs
}

pub fn add_reading(edit plain: Text, glyph: Glyph, alphabet: AlphabetId, tables: Tables) {
  proved require lines.is_well_formed(glyph) and alphabet < tables.alphabets.size

  claim never panics
  claim terminates
  claim utf8_chars(plain.bytes)
    == utf8_chars(old plain.bytes) + promises.reading_of(glyph, tables.alphabets[alphabet])

  is_exponent = glyph.level.is_small() and tables.is_flipped(alphabet)
  if not glyph.is_compound
      and not is_exponent
      and tables.reading(alphabet, glyph.base) is some(reading) {
    proof utf8_push(plain.bytes, Int(reading))
    plain.push_char(reading)
    add_marks(edit plain, glyph.text[glyph.base.utf8_size()..])
    prove utf8_chars(glyph.text.bytes)[1..]
      == utf8_chars(glyph.text.bytes[glyph.base.utf8_size()..])
  } else {
    plain.add(glyph.text)
  }
}

fn add_marks(edit plain: Text, marks: Str) {
  claim never panics
  claim terminates
  claim utf8_chars(plain.bytes)
    == utf8_chars(old plain.bytes) + promises.without_selectors(utf8_chars(marks.bytes))

  for c in marks.chars {
    invariant utf8_chars(plain.bytes) + promises.without_selectors(utf8_chars(_rest.bytes))
      == utf8_chars(old plain.bytes) + promises.without_selectors(utf8_chars(marks.bytes))

    proof utf8_push(plain.bytes, Int(c))
    if not characters.is_presentation_selector(c) { plain.push_char(c) }
  }
}

pub spec fn is_from(each: Replacement, phrase: Phrase, line: Line, tables: Tables) -> Bool {
  covers_glyphs(each, line.glyphs, border(line, phrase.first), border(line, phrase.end))
    and if tables.is_flipped_id(phrase.alphabet) {
      each.was_flipped and covers_words(each, phrase, line)
    }
}

pub spec fn covers_words(each: Replacement, phrase: Phrase, line: Line) -> Bool {
  phrase.first < phrase.end <= line.words.size
    and each.start <= line.glyphs[line.words[phrase.first].first].start
    and lines.end_of(line.glyphs[line.words[phrase.end - 1].end - 1]) <= each.end
}

// Whether it replaces whole glyphs, which are all from `low` up to `high`.
pub spec fn covers_glyphs(each: Replacement, glyphs: [Glyph], low: Int, high: Int) -> Bool {
  0 <= low and high <= glyphs.size and any first in low..high {
    any last in first..high {
      each.start == glyphs[first].start and each.end == lines.end_of(glyphs[last])
    }
  }
}

spec fn are_runs(runs: [Run], low: Int, high: Int, tables: Tables) -> Bool {
  (every run in runs {
    low <= run.first < run.end <= high and run.alphabet < tables.alphabets.size
  })
    and every late in 0..runs.size {
      every early in 0..late { runs[early].end <= runs[late].first }
    }
}

// It doesn't start or end with a divider that's dropped.
spec fn is_whole(run: Run, dropped: Set<Int>, glyphs: [Glyph]) -> Bool {
  not is_dropped_divider(run.first, dropped, glyphs)
    and not is_dropped_divider(run.end - 1, dropped, glyphs)
}

spec fn is_dropped_divider(at: Int, dropped: Set<Int>, glyphs: [Glyph]) -> Bool {
  dropped.has(at) and glyphs.get(at)?.role != :space
}
