fn problem_with(fancy: Str, plain: Str) -> TableProblem? {
  _ = Tables([Alphabet { style: "odd", fancy, plain }]) catch e { return e.problem }
  none
}

test "a character is read by the alphabet that's asked, and belongs to the first that has it" {
  tables = Tables([
    Alphabet { style: "reversed", fancy: "ɔɘ", plain: "ce" },
    Alphabet { style: "runic", fancy: "ʌɔ", plain: "ao" },
  ])
  expect tables.reading(0, 'ɔ') == 'c' and tables.reading(1, 'ɔ') == 'o'
  expect tables.reading(0, 'ʌ') is none
  expect tables.fancy.get('ɔ')?.alphabet == 0 and tables.fancy.get('ʌ')?.alphabet == 1
}

test "an ordinary letter can be in an alphabet without becoming fancy" {
  tables = Tables([Alphabet { style: "turned", fancy: "ɐué", plain: "ané" }])
  expect tables.has(0, 'u') and tables.has(0, 'é')
  expect tables.fancy.keys() == ['ɐ']
}

test "a table may be pasted with emoji selectors, repeats and variants" {
  expect problem_with("🅰\u{fe0f}🅱\u{fe0f}🅰ⓐ", "ABAA") is none
}

expect problem_with("ⓐⓑ", "a") == :different_lengths(2, 1)
expect problem_with("ⓐⓐ", "ab") == :two_readings('ⓐ')
expect problem_with("𝐚ᴀ", "ᴀa") == :not_plain('ᴀ')

test "a character can't stand for one of another kind" {
  (fancy, plain) = each(
    ('ɐ', '.'),
    ('𝐚', ' '),
    ('\u{3000}', 'a'),
    ('\u{323}', '.'),
    ('ⓐ', '\n'),
    ('②', '²'),
    ('a', 'ア'),
    (']', 'C'),
    ('¡', ' '),
    ('\u{7}', '.'),
    ('\u{ad}', '-'),
    ('\u{2028}', '.'),
  )
  expect problem_with("{fancy}", "{plain}") == :different_kinds(fancy, plain)
}

test "two alphabets can't disagree on whether a character is a letter" {
  error = TableError { style: "second", problem: :two_readings('¡') }
  expect Tables([
    Alphabet { style: "first", fancy: "¡", plain: "!" },
    Alphabet { style: "second", fancy: "¡", plain: "i" },
  ]) fails TableError { style: "second", problem: :two_readings('¡') }
  expect "{error}"
    == "the alphabet \"second\" can't be used: ¡ (U+00A1) has two readings that conflict"
}

expect problem_with("²", "²") is none

test "each problem is put into words" {
  (problem, words) = each(
    (TableProblem.different_lengths(2, 1), "it has 2 fancy characters and 1 plain ones"),
    (TableProblem.different_kinds('ⓐ', '\n'), "ⓐ (U+24D0) can't stand for U+000A"),
    (TableProblem.not_plain('ᴀ'), "ᴀ (U+1D00) is given as plain, but is itself fancy"),
  )
  error = TableError { style: "odd", problem }
  expect "{error}" == "the alphabet \"odd\" can't be used: {words}"
}
