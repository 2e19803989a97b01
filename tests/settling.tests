// Checks that a second cleaning changes nothing.

import random
import ../plainly { Cleaner }
import ./generators { cleaners, random_cleaner }
import ./helpers { check }

// Whether a second cleaning of a text changes nothing.
pub fn settles(source: Str, by: Cleaner) -> Bool {
  once = by.clean(source).text
  twice = by.clean(once)
  twice.text == once and twice.spans.is_empty()
}

pub fn expect_settled_by_random_tables(source: Str, edit rng: random.Rng) {
  (cleaner, set) = random_cleaner(edit rng, source)
  check(settles(source, cleaner), "{source} by {set}")
}

// Tries each of the usual cleaners too.
pub fn expect_settled_by_any_tables(source: Str, edit rng: random.Rng) {
  for cleaner in cleaners { check(settles(source, cleaner), source) }

  expect_settled_by_random_tables(source, edit rng)
}

// Tries every text of up to five pieces.
pub fn expect_short_texts_settled(few: [Text], cleaner: Cleaner) {
  var texts: List<Text> = [""]
  for _ in 0..5 {
    texts = texts.flat_map(text => few.map(piece => text + piece))
    for source in texts { check(settles(source, cleaner), source) }
  }
}
