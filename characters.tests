// These try every character, since the proofs take the functions of characters.stet at their word.

import unicode

fn all_characters() -> List<Char> {
  var all = List<Char>()
  for code in u32(0)..0x11_0000 {
    if Char.of(code) is some(c) { all.push(c) }
  }

  all
}

test "the letters and digits of scripts other than Latin are borrowed, unless raised or lowered" {
  set_time_limit(120s)
  exceptions = all_characters().filter(c => {
    is_foreign =
      (unicode.is_letter(c) or unicode.is_digit(c)) and unicode.script(c) is not :latin | :common
    is_foreign and (origin_of(c) is not :borrowed or script_of(c) is :latin | :common)
  })

  expect exceptions == "ᵝᵞᵟᵠᵡᵦᵧᵨᵩᵪᵸᶿ".char_list()
}
