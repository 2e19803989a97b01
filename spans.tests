expect apply("as it was", []) == Cleaned { text: "as it was", spans: [] }

test "a span has its place in both texts, though their lengths differ" {
  cleaned = apply("1 ⓐⓑ, 𝐜!", [
    Replacement { style: "circled", start: 2, end: 8, plain: "ab" },
    Replacement { style: "bold", start: 10, end: 14, plain: "c" },
  ])
  expect cleaned.text == "1 ab, c!"
  expect cleaned.spans.map(span => (span.start, span.end)) == [(2, 4), (6, 7)]
  expect cleaned.spans.map(span => (span.source_start, span.source_end)) == [(2, 8), (10, 14)]
}
