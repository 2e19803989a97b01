// Mentions and tags beside upside-down text.

import random
import ./generators { cleaners, pick, random_text }
import ./helpers { check, cleaned, overlaps, spans_of }

test "a name after @ or # isn't turned over" {
  expect cleaned("@bob ollǝɥ") == "@bob hello"
  expect cleaned("plɹoʍ ollǝɥ #dnd") == "hello world #dnd"
}

test "a flipped mention and a flipped address are" {
  expect cleaned("qoq@ ollǝɥ") == "hello @bob"
  expect cleaned("ɯoɔ˙ǝldɯɐxǝ@qoq") == "bob@example.com"
}

test "a name cuts a flipped sentence, but not a styled one" {
  expect cleaned("plɹoʍ ollǝɥ @bob ʇɐɥʇ") == "hello world @bob that"
  expect spans_of("𝐰𝐞 𝐚𝐫𝐞 #1 𝐧𝐨𝐰").size == 1
}

test "a word with a fancy letter isn't a name" {
  expect cleaned("#ollǝɥ") == "#hello"
  expect cleaned("ǝpoɔ #Ɔ ǝʇᴉɹʍ") == "write C# code"
}

test "a sign doesn't bring a flipped word up to a name" {
  expect cleaned("ǝɥʇ ϛㄣ$@bob") == "45 the$@bob"
}

test "underscores straight after the @ or # are part of the name" {
  expect cleaned("@_bob ollǝɥ") == "@_bob hello"
  expect cleaned("plɹoʍ ollǝɥ @_bob") == "hello world @_bob"
  expect cleaned("ǝɹǝɥʇ @_bob ollǝɥ") == "there @_bob hello"
  expect cleaned("#__bob ollǝɥ") == "#__bob hello"
  expect cleaned("#_ollǝɥ") == "#_hello"
}

const rounds = 20_000

test "a name after @ or # is never turned over, whatever is around it" {
  set_time_limit(120s)
  names = ["bob", "o", "dnd", "NO", "8", "96", "x86"]
  var rng = random.new(7)
  for round in 0..2 * rounds {
    before = random_text(edit rng) + pick(["", "ǝɥʇ ", "ǝɥʇ ϛㄣ", "ǝɥʇ"], edit rng)
    mark = pick([" @", " #", "(@", ",#", "$@", "你@"], edit rng)
    name = pick(names, edit rng)
    after = pick([" ", ", ", " ǝɥʇ", ":ϛㄣ ", " l ǝ ɥ "], edit rng) + random_text(edit rng)
    source = before + mark + name + after
    spans = cleaners[round % cleaners.size].clean(source).spans.filter(span => span.was_flipped)
    check(not spans.any(span => overlaps(span, before.size + mark.size - 1, name.size + 1)), source)
  }
}

test "a text is judged alike, however many underscores its name starts with" {
  set_time_limit(120s)
  var rng = random.new(9)
  for round in 0..2 * rounds {
    before = random_text(edit rng) + pick(["", "ǝɥʇ ", "ǝɥʇ ϛㄣ", "ǝɥʇ"], edit rng)
    mark = pick([" @", " #", "(@", ",#", "$@", "-#", "你@"], edit rng)
    name = pick(["bob", "o", "NO", "8", "96", "x86", "b_o_b", "dod_"], edit rng)
    after = pick([" ", ", ", " ǝɥʇ", ":ϛㄣ ", " l ǝ ɥ "], edit rng) + random_text(edit rng)
    underscores = "_".repeat(1 + rng.below(3))
    source = before + mark + underscores + name + after

    cleaner = cleaners[round % cleaners.size]
    text = cleaner.clean(source).text
    expected = cleaner.clean(before + mark + name + after).text
    sign = mark.last_bytes(1)
    check(
      text.contains(sign + underscores) and text.replace(sign + underscores, sign) == expected,
      source,
    )
  }
}
