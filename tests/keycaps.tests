// A generator makes a keycap's digit fancy. It's then a digit until it's cleaned, and an emoji
// after.

import ./helpers { cleaned }

const keycap = "\u{fe0f}\u{20e3}"

test "one cleaning is enough if a raised word touches a keycap on a styled digit" {
  expect cleaned("𝐒𝐭𝐞𝐩 𝟏{keycap}ᵐⁱˣ").starts_with("Step ")
}

test "such a keycap is read with its phrase" {
  expect cleaned("𝐒𝐭𝐞𝐩 𝟏{keycap}") == "Step 1\u{20e3}"
  expect cleaned("𝟏{keycap}𝐌𝐢𝐱, 𝟐{keycap}.𝐁𝐚𝐤𝐞") == "1\u{20e3}Mix, 2\u{20e3}.Bake"
  expect cleaned("ǝɥʇ Ɩ{keycap} ǝɥʇ") == "the 1\u{20e3} the"
}
