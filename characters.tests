// The proofs take the functions of characters.stet at their word, so these check them against
// Unicode, on every character where they can.

import unicode

fn all_characters() -> List<Char> {
  var all = List<Char>()
  for code in u32(0)..0x11_0000 {
    if Char.of(code) is some(c) { all.push(c) }
  }

  all
}

test "the letters and digits of scripts other than Latin are borrowed, unless raised or lowered" {
  set_time_limit(120s)
  exceptions = all_characters().filter(c => {
    is_foreign =
      (unicode.is_letter(c) or unicode.is_digit(c)) and unicode.script(c) is not :latin | :common
    is_foreign and (origin_of(c) is not :borrowed or script_of(c) is :latin | :common)
  })

  later_cyrillic = all_characters().filter(c => c is '\u{1e030}'..='\u{1e06d}')
  expect exceptions == "ᵝᵞᵟᵠᵡᵦᵧᵨᵩᵪᵸᶿ\u{a69c}\u{a69d}".char_list() + later_cyrillic
}

test "letters, digits and spaces are the ones that Unicode says" {
  set_time_limit(120s)
  wrong = all_characters().filter(c => {
    label = unicode.category(c).label
    (role_of(c) is :letter) != label.starts_with("L")
      or (role_of(c) is :digit) != label.starts_with("N")
      or (role_of(c) is :space) != (label == "Zs" or c == '\u{200b}')
  })

  expect wrong == []
}

test "only Chinese, Japanese and Korean are counted as another script than Unicode's" {
  set_time_limit(120s)
  wrong = all_characters().filter(c => {
    is_eastern = unicode.script(c).label is "Hira" | "Kana" | "Bopo" | "Hang" or c == 'ー'
    script_of(c) != if is_eastern { :han } else { unicode.script(c) }
  })

  expect wrong == []
}

test "each small letter that Unicode calls a form of another is raised or lowered" {
  set_time_limit(120s)
  on_the_line = all_characters().filter(c => {
    is_form = unicode.nfkd("{c}") != unicode.nfd("{c}")
    unicode.category(c) is :modifier_letter and is_form and not level_of(c).is_small()
  })

  // These are part of how Greek, Georgian, Berber and Japanese words are spelled.
  expect on_the_line == "\u{37a}\u{10fc}\u{2d6f}\u{ff70}\u{ff9e}\u{ff9f}".char_list()
}

test level_of {
  'ª'         => :raised
  'º'         => :raised
  'ˠ'         => :raised
  'ˤ'         => :raised
  'ⱽ'         => :raised
  '⁺'         => :raised
  'ⱼ'         => :lowered
  '₊'         => :lowered
  '\u{107a5}' => :raised
  '\u{1e051}' => :lowered
  'é'         => :baseline
  'я'         => :baseline
  '山'        => :unspaced
}

test origin_of {
  '𝐚' => :styled
  '❶' => :styled
  '⓫' => :styled
  '🅐' => :styled
  'ɐ' => :borrowed
  'ƀ' => :borrowed
  '૩' => :borrowed
  'ſ' => :everyday
  'ǎ' => :everyday
  'ệ' => :everyday
  '€' => :symbol
  '⁺' => :symbol
}

test "dots, stars, hearts, dashes and other symbols are dividers" {
  expect "•・·★☆✦*♥❤—-_‾~|/\\&@#$%°©😀+=".char_list().filter(c => not is_divider(c)) == []
}

test "no form of a sentence's marks is a divider" {
  marks = ".,:;?!'\"()[]\{}"
    + "…‘’“”„«»‹›¡¿‽‼⁉。、「」【】⟨⟩❨❩❗❓\u{275d}`´"
    + "\u{60c}\u{61f}\u{964}\u{589}\u{37e}"
  expect marks.char_list().filter(is_divider) == []
}

test "nor is any character that Unicode calls a form of one" {
  set_time_limit(120s)
  wrong = all_characters().filter(c => {
    is_divider(c)
      and unicode.nfkc("{c}").chars.all(part => ".,:;?!'\"()[]\{}。、".char_list().has(part))
  })

  expect wrong == []
}

test "nor are letters, spaces and what can't be seen" {
  expect "a1ⅷ \t\u{ad}\u{200b}\u{2060}\u{301}\u{e000}".char_list().filter(is_divider) == []
}
