// Circled digits that number a list's items, beside other digits.

import ../plainly { Span }
import ./helpers { cleaned, cleaner, is_kept }

test "a circled digit isn't merged into the number after it" {
  expect cleaned("①５００円") == "①500円"
  expect cleaner.clean("①５００円").spans == [
    Span {
      style: "fullwidth",
      start: 3,
      end: 6,
      source_start: 3,
      source_end: 12,
      was_flipped: false,
      was_spaced: false,
    },
  ]

  expect cleaned("①𝟓𝟎% 𝐨𝐟𝐟") == "①50% off"
  expect cleaned("①②３００") == "①②300"
  expect is_kept("②3days")
}

test "it stays even among circled words" { expect cleaned("ⓣⓞⓟ ①0") == "top ①0" }
