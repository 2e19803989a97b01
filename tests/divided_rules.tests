// Tries the rules of NOTES.md on random rows with dividers.

import random
import ./rules { check, cleaners, expect_settled, random_cleaner, random_rows, split_pieces }

const rounds = 20_000

fn expect_one_cleaning_is_enough(edit rng: random.Rng) {
  source = random_rows(edit rng)
  for cleaner in cleaners {
    check(cleaner.clean(cleaner.clean(source).text).spans.is_empty(), source)
  }

  (cleaner, set) = random_cleaner(edit rng, source)
  check(cleaner.clean(cleaner.clean(source).text).spans.is_empty(), "{source} by {set}")
}

test "cleaning the result again changes nothing" {
  set_time_limit(120s)
  var rng = random.new(11)
  for _ in 0..rounds { expect_one_cleaning_is_enough(edit rng) }
}

test "nor from any seed" (seed: u64) {
  var rng = random.new(seed)
  for _ in 0..20 { expect_one_cleaning_is_enough(edit rng) }
}

test "nor in any text of up to five pieces" {
  set_time_limit(120s)
  few = each(
    "ᴀ•ʙ;•;s•;𝐬;𝐬•; 𝐛𝐢𝐠 ;ǝɥʇ s;+",
    "ᴀ_ʙ_ᴄ;_;,;ǝɥʇ;‾; ϛㄣ;$; ",
    "Λ•Ό•Λ;•;é•;ɐ;ǝɥʇ;u;²; ",
    "ᴀ-ʙ-ᴄ;-;ʇɐ; ǝɥʇ;¿;𝐬; s;/",
    "ɐ/ɥ/ʇ;/;[;ɹʌn;𝟎; 𝐛𝐢𝐠; ;+",
  )
  expect_settled(split_pieces(few), cleaners[0])
}
