// Numbers and short words that a mark ties together, beside spaced-out words.

import ./helpers { cleaned }

test "a number that a mark ties together keeps the space on each side of it" {
  expect cleaned("𝐒 𝐈 𝐙 𝐄 𝐒  𝟕 𝟕.𝟓 𝟖") == "SIZES 7 7.5 8"
  expect cleaned("𝐀 𝐃 𝐃  𝟏 𝟏/𝟐") == "ADD 1 1/2"
  expect cleaned("𝐖 𝐎 𝐍  𝟔-𝟒 𝟔-𝟑") == "WON 6-4 6-3"
  expect cleaned("ϛ˙ㄥ ϛ˙9  ǝ z ᴉ s") == "size 6.5 7.5"
  expect cleaned("𝐒 𝐈 𝐙 𝐄 𝟕.𝟓") == "SIZE 7.5"
  expect cleaned("𝐎 𝐍 𝐋 𝐘  𝟏 𝟗.𝟗 𝟗") == "ONLY 1 9.9 9"
}

test "tied letters keep the space before a row of three or more" {
  expect cleaned("𝐈'𝐦 𝐁 𝐀 𝐂 𝐊") == "I'm BACK"
  expect cleaned("𝐐&𝐀 𝐋 𝐈 𝐕 𝐄") == "Q&A LIVE"
  expect cleaned("𝐆•𝐎 𝐓 𝐄 𝐀 𝐌") == "G•O TEAM"
  expect cleaned("𝐇 𝐄 𝐘  𝐈'𝐦 𝐁 𝐀 𝐂 𝐊") == "HEY I'm BACK"
  expect cleaned("ʞ ɔ ɐ q ɯ,I") == "I'm back"
}

test "a spaced-out word with a mark in it is closed up, and so are digits with no mark" {
  expect cleaned("𝐖 𝐄  𝐃 𝐎 𝐍'𝐓  𝐒 𝐓 𝐎 𝐏") == "WE DON'T STOP"
  expect cleaned("𝐈'𝐋 𝐋  𝐁 𝐄  𝐁 𝐀 𝐂 𝐊") == "I'LL BE BACK"
  expect cleaned("𝐑 𝐎 𝐂 𝐊&𝐑 𝐎 𝐋 𝐋") == "ROCK&ROLL"
  expect cleaned("𝐘 𝐄 𝐀 𝐑  𝟐 𝟎 𝟐 𝟕") == "YEAR 2027"
}
