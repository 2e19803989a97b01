// Mentions and tags beside upside-down text.

import ./helpers { cleaned }

test "a name after @ or # isn't turned over" {
  expect cleaned("@bob ollǝɥ") == "@bob hello"
  expect cleaned("plɹoʍ ollǝɥ #dnd") == "hello world #dnd"
}

test "a flipped mention and a flipped address are" {
  expect cleaned("qoq@ ollǝɥ") == "hello @bob"
  expect cleaned("ɯoɔ˙ǝldɯɐxǝ@qoq") == "bob@example.com"
}
