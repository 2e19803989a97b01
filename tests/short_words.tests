// Words of an upside-down sentence that would be kept if they stood alone.

import ./helpers { cleaned, turns_into }

test "a short word turns over with its sentence" {
  expect turns_into("uoʍ ɯɐǝʇ ꓘ∩ ǝɥʇ", "the UK team won")
  expect turns_into("ʎɐp ʎɹǝʌǝ ᗡ uᴉɯɐʇᴉʌ ǝʞɐʇ", "take vitamin D every day")
  expect turns_into("˙SNOI⊥∀ᴚƎԀO ⅂∀IƆƎԀS ON S⊥ᴚOԀԀ∩S ⊥I", "IT SUPPORTS NO SPECIAL OPERATIONS.")
  expect turns_into("ʇɐɥʇ ɹoɟ ɹɐǝʎ/ʞ0ᄅ ʎɐd ʎǝɥʇ", "they pay 20k/year for that")
  expect turns_into("ʎɐp ʇɐǝɹƃ - ɐ ʇɐɥʍ", "what a - great day")
}

test "a real word, a formula and an upright word still cut a sentence" {
  expect cleaned("ǝɹǝɥʇ ΛΌ ollǝɥ") == "there ΛΌ hello"
  expect cleaned("το ǝɹǝɥʇ Λ ollǝɥ") == "το there Λ hello"
  expect cleaned("ǝɹǝɥʇ 𝐴 ∩ 𝐵 ollǝɥ") == "there 𝐴 ∩ 𝐵 hello"
  expect cleaned("ʎuunɟ so ʇɐɥʇ") == "funny so that"
  expect cleaned("ON ʎuunɟ") == "ON funny"
}
