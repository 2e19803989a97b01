// Numbers in upside-down text.

import ./helpers { cleaned, is_kept, spans_of }

test "a number is read with the phrase that it's in, and is part of its span" {
  expect spans_of("sǝʇnuᴉɯ 0ᄅ uᴉ noʎ ǝǝs")
    == ["upside down: sǝʇnuᴉɯ 0ᄅ uᴉ noʎ ǝǝs > see you in 20 minutes"]
  expect cleaned("plo sɹɐǝʎ ᄅᄅ ɯɐ I") == "I am 22 years old"
}

test "a number is read at either end of a phrase" {
  expect cleaned("¡ㄥᄅ0ᄅ ɹɐǝʎ ʍǝu ʎddɐɥ") == "happy new year 2027!"
  expect cleaned("ǝlnɹ sʇɐɔ ʎɥʍ suosɐǝɹ ϛ") == "5 reasons why cats rule"
  expect cleaned("well sʇɐɔ Ɛ then") == "well 3 cats then"
}

test "a number of ordinary digits stays at the end of a phrase" {
  expect cleaned("ollǝɥ 1986") == "hello 1986"
  expect cleaned("8 plɹoʍ ollǝɥ") == "8 hello world"
}

test "digits are letters if the line has more of their script" {
  expect cleaned("注音 ㄣ ㄥ plɹoʍ ollǝɥ") == "注音 ㄣ ㄥ hello world"
  expect cleaned("το γράμμα ϛ plɹoʍ ollǝɥ") == "το γράμμα ϛ hello world"
}

test "digits that could be letters are kept if no flipped phrase is beside them" {
  expect is_kept(each("ㄣ ㄥ", "ᄅᄅ"))
}
