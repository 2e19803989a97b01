import ./overlays

fn problem_with(marks: Str) -> OverlayProblem? {
  _ = Overlays([overlays.strikethrough, Overlay { style: "odd", marks }]) catch e {
    expect e.style == "odd"
    return e.problem
  }

  none
}

test "each mark belongs to its overlay" {
  samples = Overlays(overlays.all)
  expect samples.styles == ["strikethrough", "slashed", "underline"]
  expect "\u{335}\u{336}\u{337}\u{338}\u{332}\u{333}\u{35f}\u{301}x".char_list()
      .map(c => samples.owner_of(c) else -1)
    == [0, 0, 1, 1, 2, 2, 2, -1, -1]
}

expect problem_with("") == :no_marks
expect problem_with("\u{334}\u{336}") == :shared_mark('\u{336}', "strikethrough")

test "an overlay may have the marks at the ends of both ranges, and may repeat one" {
  expect problem_with("\u{300}\u{36f}\u{20d0}\u{20e2}\u{300}") is none
}

test "an overlay can't have a letter, a keycap, a vowel sign or anything else" {
  c = each('x', '\u{20e3}', '\u{93f}', '\u{2ff}', '\u{370}', '\u{20cf}', '\u{fe0f}')
  expect problem_with("\u{334}{c}") == :not_a_mark(c)
}

test "each problem is put into words" {
  (problem, words) = each(
    (OverlayProblem.no_marks, "it has no marks"),
    (OverlayProblem.not_a_mark('x'), "x (U+0078) is outside U+0300 to U+036F and U+20D0 to U+20E2"),
    (OverlayProblem.shared_mark('\u{336}', "old"), "\u{336} (U+0336) is already a mark of \"old\""),
  )
  error = OverlayError { style: "odd", problem }
  expect "{error}" == "the overlay \"odd\" can't be used: {words}"
}
