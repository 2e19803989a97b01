// Tries the rules of NOTES.md on random rows with dividers.

import random
import unicode
import ../plainly { Alphabet }
import ./generators { cleaners, pick, random_rows, row_letters, split_pieces, table_sets }
import ./helpers { check }
import ./settling { expect_settled_by_any_tables, expect_short_texts_settled }
import ./table_model { graphemes_of, read_by }

const rounds = 20_000

test "cleaning the result again changes nothing" {
  set_time_limit(120s)
  var rng = random.new(11)
  for _ in 0..rounds {
    expect_settled_by_any_tables(random_rows(edit rng), edit rng)
  }
}

test "nor from any seed" (seed: u64) {
  var rng = random.new(seed)
  for _ in 0..20 {
    expect_settled_by_any_tables(random_rows(edit rng), edit rng)
  }
}

test "nor in any text of up to five pieces" {
  set_time_limit(120s)
  few = each(
    "ᴀ•ʙ;•;s•;𝐬;𝐬•; 𝐛𝐢𝐠 ;ǝɥʇ s;+",
    "ᴀ_ʙ_ᴄ;_;,;ǝɥʇ;‾; ϛㄣ;$; ",
    "Λ•Ό•Λ;•;é•;ɐ;ǝɥʇ;u;²; ",
    "ᴀ-ʙ-ᴄ;-;ʇɐ; ǝɥʇ;¿;𝐬; s;/",
    "ɐ/ɥ/ʇ;/;[;ɹʌn;𝟎; 𝐛𝐢𝐠; ;+",
  )
  expect_short_texts_settled(split_pieces(few), cleaners[0])
}

// Reads a span's source straight from a table, and returns how many dividers `plain` lacks. It's
// none if anything else but a space is missing, or if a divider wasn't between two letters or
// digits.
fn count_dropped(original: Str, plain: Str, alphabet: Alphabet) -> Int? {
  var readings = graphemes_of(original).map(each => read_by(alphabet, each))
  if alphabet.is_flipped { readings.reverse() }

  var rest = plain, dropped = 0
  for at, reading in readings {
    if rest.strip_prefix(reading) is some(shorter) {
      rest = shorter
    } else if not [" ", "\u{3000}", "\u{200b}"].any(space => reading.starts_with(space)) {
      is_inside_word = [at - 1, at + 1].all(side => {
        readings.get(side)?.chars.first() is some(c)
          and (unicode.is_letter(c) or c.is_digit() or c == '²')
      })

      if not is_inside_word or not unicode.is_punctuation_or_symbol(reading.char_list()[0]) {
        return none
      }

      if ".,:;!?'()[]".contains(reading) { return none }
      dropped += 1
    }
  }

  if rest.is_empty() { dropped } else { none }
}

test "a divider is only dropped from between two letters or digits, inside their span" {
  set_time_limit(120s)
  set = each(0..table_sets.size)
  var rng = random.new(12), closed = 0
  for _ in 0..rounds {
    source = random_rows(edit rng)
    result = cleaners[set].clean(source)
    for span in result.spans {
      original = source[span.source_start..span.source_end]
      counts = table_sets[set]
        .filter(alphabet => alphabet.style == span.style)
        .filter_map(
          alphabet => count_dropped(original, result.text[span.start..span.end], alphabet)
        )

      // A word that's closed up has three letters or more.
      check(counts.any(count => count == 0 or (count >= 2 and span.was_spaced)), source)
      if not counts.has(0) { closed += 1 }
    }
  }

  expect closed > rounds / 200
}

fn random_letters(edit rng: random.Rng) -> List<Text> {
  few = List.filled_by(2 + rng.below(3), _ => pick(row_letters, edit rng))
  List.filled_by(rng.below(9), _ => pick(few, edit rng))
}

test "letters are closed up with dividers just if they would be with spaces, and read the same" {
  set_time_limit(120s)
  cleaner = cleaners[each(0..cleaners.size)]
  var rng = random.new(13), closed = 0
  for _ in 0..rounds {
    letters = random_letters(edit rng).filter(each => unicode.grapheme_count(each) == 1)
    spaced = cleaner.clean(letters.join(" "))
    divided = cleaner.clean(letters.join("•"))
    if divided.text.contains("•") and spaced.text.contains(" ") { continue }

    // Spaces also close up the short words next to a row, but a divider that ends a row stays.
    check(divided.text.replace("•", "") == spaced.text, letters.join("•"))
    if not divided.spans.is_empty() { closed += 1 }
  }

  expect closed > rounds / 100
}

test "dividers that part no row are treated as any other character is" {
  set_time_limit(120s)
  var rng = random.new(14)
  for round in 0..rounds {
    var source = ""
    for at, letter in random_letters(edit rng) + random_letters(edit rng) {
      source.add(letter + if rng.below(3) == 0 { " " } else { ["•", "★"][at % 2] })
    }

    // A character for private use is never a divider.
    cleaner = cleaners[round % cleaners.size]
    other = cleaner.clean(source.replace("•", "\u{e000}").replace("★", "\u{e001}"))
    result = cleaner.clean(source)
    check(result.text == other.text.replace("\u{e000}", "•").replace("\u{e001}", "★"), source)
    check(result.spans == other.spans, source)
  }
}
