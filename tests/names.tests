// Mentions and tags beside upside-down text.

import ./helpers { cleaned, spans_of }

test "a name after @ or # isn't turned over" {
  expect cleaned("@bob ollǝɥ") == "@bob hello"
  expect cleaned("plɹoʍ ollǝɥ #dnd") == "hello world #dnd"
}

test "a flipped mention and a flipped address are" {
  expect cleaned("qoq@ ollǝɥ") == "hello @bob"
  expect cleaned("ɯoɔ˙ǝldɯɐxǝ@qoq") == "bob@example.com"
}

test "a name cuts a flipped sentence, but not a styled one" {
  expect cleaned("plɹoʍ ollǝɥ @bob ʇɐɥʇ") == "hello world @bob that"
  expect spans_of("𝐰𝐞 𝐚𝐫𝐞 #1 𝐧𝐨𝐰").size == 1
}

test "a word with a fancy letter isn't a name" {
  expect cleaned("#ollǝɥ") == "#hello"
  expect cleaned("ǝpoɔ #Ɔ ǝʇᴉɹʍ") == "write C# code"
}

test "a sign doesn't bring a flipped word up to a name" {
  expect cleaned("ǝɥʇ ϛㄣ$@bob") == "45 the$@bob"
}

test "underscores straight after the @ or # are part of the name" {
  expect cleaned("@_bob ollǝɥ") == "@_bob hello"
  expect cleaned("plɹoʍ ollǝɥ @_bob") == "hello world @_bob"
  expect cleaned("ǝɹǝɥʇ @_bob ollǝɥ") == "there @_bob hello"
  expect cleaned("#__bob ollǝɥ") == "#__bob hello"
  expect cleaned("#_ollǝɥ") == "#_hello"
}
