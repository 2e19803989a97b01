import ./tables { Alphabet }

const some_tables = Tables([
  Alphabet { style: "circled", fancy: "ⓐⓑ", plain: "ab" },
  Alphabet { style: "turned", fancy: "ɐqɔ", plain: "abc", is_flipped: true },
])

fn places(source: Str, replacement: Replacement, start: Size, end: Size) -> List<(Size, Size)> {
  cleaned = spans.apply(source, [replacement])
  trail = Trail(source, [replacement], cleaned, some_tables)
  trail.places_of(start, end).map(place => (place.start, place.end))
}

test "text outside a span moves up, and a letter inside it goes to its reading" {
  circled = Replacement { style: "circled", start: 2, end: 11, plain: "ab" }
  source = "1 ⓐ\u{fe0f}ⓑ, 2"
  expect places(source, circled, 1, 2) == [(1, 2)]
  expect places(source, circled, 2, 8) == [(2, 3)]
  expect places(source, circled, 8, 13) == [(3, 4), (4, 6)]
  expect places(source, circled, 8, 8) == []
}

test "flipped letters change places, and a dropped space has an empty one" {
  turned = Replacement {
    style: "turned",
    start: 0,
    end: 8,
    plain: "a bc",
    was_flipped: true,
    alphabet: 1,
  }

  expect places("ɔ q  ɐ", turned, 0, 8) == [(3, 4), (3, 3), (2, 3), (1, 2), (1, 1), (0, 1)]
}

test "offsets go both ways between a text and the same one without some marks" {
  marks = [(0, 2), (3, 5), (5, 7)].map(((start, end)) => Place { start, end })
  bare = Bare("\u{336}a\u{336}\u{332}b\u{301}", marks)
  expect bare.text == "ab\u{301}"
  expect [0, 2, 3, 7, 10].map(at => bare.offset_of(at)) == [0, 0, 1, 1, 4]
  expect [0, 1, 4].map(at => bare.source_offset_of(at)) == [2, 7, 10]
}
