// Exponents and indexes in upside-down text, where they come before their words.

import ./helpers { cleaned, turns_into }

test "an exponent turns over with its number or its word, and stays raised" {
  expect turns_into("ǝɹǝɥ sǝɹʇǝɯ ²0Ɩ sᴉ ɐǝɹɐ ǝɥʇ", "the area is 10² metres here")
  expect turns_into("ǝɔɐds ɟo ²ɯ 0ᄅ sɐɥ ɯooɹ ǝɥʇ", "the room has 20 m² of space")
}

test "one that follows a flipped word stays where it is" { expect cleaned("ɐǝɹɐ²") == "area²" }
