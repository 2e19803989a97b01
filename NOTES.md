# Notes

## Open questions about the spec

- **Do plain letters that are spaced out, as in `h e l l o`, count as decoration?** We assume not.
  They're in none of the user's alphabets, and could as well be a list or a row of a table.
- **Is a hyphen a mathematical operator?** We assume so, as we do for `/ * | ‖ ~ · –` and arrows,
  except where it ties a letter to a word of three letters or more (`𝐗-𝐫𝐚𝐲`), or is a list's bullet.
  So `𝐂++ 𝐫𝐨𝐜𝐤𝐬` keeps its `𝐂`, and `𝑥-𝑎𝑥𝑖𝑠` loses its `𝑥` to a span.
- **Should raised letters be cleaned when they touch a word?** We assume not, since `1ˢᵗ` can't be
  told from `2ⁿᵈ` the power, or `pʰ` the sound. The same goes for lowered ones.
- **What if decoration is drawn wholly from one real script,** as `тнє` for "the" is? We leave it,
  even among other decoration, since only a dictionary could tell it from a word of that script.
- **Is a word of ordinary letters upside down, when it's next to words that are?** `uo` is, in
  `uo ǝɯoɔ`, and `so` isn't, in `so ʎuunɟ`. We assume that it is if it's between flipped words, or
  if its whole clause can be read upside down, unless it's one of some twenty common English words
  (phrases.stet). So a word such as the French `ou` is turned over there, against rule 3.
- **Is an operator still one when it's part of an upside-down word?** We assume that it isn't if the word
  has a borrowed letter, as in `ʇɹ∀`. So the `𝐱` of `𝐭𝐚𝐤𝐞 𝐱 ⊥ʌ` is cleaned, though `⊥ʌ` stays.

## Rules that must always hold

1. My formulas survive: a lone styled letter beside a mathematical operator is kept.
2. My numbers keep their value: a raised digit after a number is never merged into it.
3. Words and numbers in a real script stay untouched, even if a table borrows their characters.
4. Cleaning the result again changes nothing.
5. Every style span points to the text that it came from.
6. Nothing changes without my being told: outside the spans, the result is my text, byte for byte.
7. No text can crash the cleaner, or take time out of step with its length.

Rule 4 rests on the design. Only a word that's judged to be decoration starts any cleaning, every such
word is cleaned, and cleaning never takes away what kept another word from being judged so. A new
reason to keep a word has to be one that cleaning its neighbors can't remove.

## Other rules that a user would notice

- The other operators are Unicode's mathematical symbols, `^`, primes, floors, ceilings and MathML's
  invisible ones. A wide or small form of an operator is one too.
- Each line is judged alone, and a phrase doesn't cross a tab. Flipped lines keep their order.
- A span covers a whole phrase, with the spaces, punctuation and plain numbers inside it. In a word
  that's partly styled it covers just that part, and a word in several alphabets gets several spans.
- A word that mixes alphabets needs three styled letters, and is kept if any of its letters is borrowed.
- Everyday Latin letters (`é`, `ı`, `ɔ`, `ǝ`) and symbols (`∀`, `€`) never show decoration by themselves.
- A word whose fancy letters are all phonetic ones is too doubtful to clean by itself, if its line has
  a slash or a square bracket on each side of it.
- A raised or lowered number is only cleaned with a raised or lowered word. A circled digit straight
  after an ordinary one is kept.
- Accents stay on their letters, and nothing is normalized. A cleaned letter loses its emoji selector.
  Flags are kept, even if a table has their halves.
- Fancy punctuation, such as `！` or `¡`, is only cleaned inside a phrase or at its ends.
- Small capitals come out in the case that their table gives.
- Letters that are two or more spaces apart are separate words. In a phrase that's all spaced out, such
  a gap becomes one space. A zero-width space counts as a space. A space that carries an accent or an
  emoji is never dropped.
- A lone letter at the end of a phrase is kept if it could join a row of lone letters next to it.
- A table maps one character to one. It's refused if it has marks or control characters, turns a letter
  into punctuation or a space into anything else, or gives as plain what some table calls fancy.
