// The signs and exponents of upside-down numbers.

import ./helpers { cleaned, turns_into }

test "a sign turns over with its number, inside its span" {
  expect turns_into("ʇɐɥʇ ɹoɟ ϛᄅ$", "$25 for that")
  expect turns_into("%ϛᄅ ǝʌɐƃ ʎǝɥʇ", "they gave 25%")
  expect turns_into("ʎɐpoʇ sǝǝɹƃǝp ϛㄣ-", "-45 degrees today")
}

test "a sign stays if it also touches another word" {
  expect cleaned("ʎɐpoʇ ϛㄣ-well") == "45 today-well"
  expect cleaned("well%ϛᄅ ǝʌɐƃ") == "well%gave 25"
}
