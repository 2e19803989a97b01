# Notes

## Open questions about the spec

- **Do plain letters that are spaced out, as in `h e l l o`, count as decoration?** We assume not.
  They're in none of the user's alphabets, and could as well be a list or a row of a table.
- **Is a hyphen a mathematical operator?** We assume so, as we do for `/ * | ~ · –` and arrows,
  except where it ties a letter to a word of three letters or more (`𝐗-𝐫𝐚𝐲`), or is a list's bullet.
  So `𝐂++ 𝐫𝐨𝐜𝐤𝐬` keeps its `𝐂`, and `𝑥-𝑎𝑥𝑖𝑠` loses its `𝑥` to a span.
- **Should raised letters be cleaned when they touch a word?** We assume not, since `1ˢᵗ` can't be
  told from `2ⁿᵈ` the power, or `pʰ` the sound. The same goes for lowered ones.
- **What if decoration is drawn wholly from one real script,** as `тнє` for "the" is? We leave it,
  even among other decoration, since only a dictionary could tell it from a word of that script.
- **Is a word of ordinary letters upside down, when it's next to words that are?** `uo` is, in
  `uo ǝɯoɔ`, and `so` isn't, in `so ʎuunɟ`. We assume that it is if it's between flipped words, or
  if its whole clause can be read upside down, unless it's one of some twenty common English words
  (phrases.stet). So a word such as the French `ou` is turned over there, against rule 3.

## Rules that must always hold

1. My formulas survive: a lone styled letter beside a mathematical operator is kept.
2. My numbers keep their value: a raised digit after a number is never merged into it.
3. Words in a real script stay untouched, even if a table borrows their letters.
4. Cleaning the result again changes nothing.
5. Every style span points to the text that it came from.
6. Nothing changes without my being told: outside the spans, the result is my text, byte for byte.
