# Notes

## Open questions about the spec

- **Is a word such as `ᗡ∀ᗡ` all from one real script?** We assume not, since its `∀` is a letter there and
  is from no script. So DAD and ADD come back from a flipped sentence, and KB (`ꓭꓘ`) doesn't.
- **Should a minus turn over with its number if it also protects a term?** We assume not, for rules 1
  and 4. So `ǝɥʇ ϛㄣ- 𝑥𝑦` gives `45 the- 𝑥𝑦`.
- **Should flipping bring a number up to an upright exponent?** It does, since an exponent after a word
  stays where it is. So `0Ɩ ɐǝɹɐ²` gives `area 10²`.

## Rules that must always hold

1. My formulas survive: a lone styled letter beside a mathematical operator is kept. In a flipped
   word's exponent, it moves with that word and is still raised.
2. My numbers keep their value: a raised digit after a number is never merged into it.
3. Words and numbers in a real script stay untouched, even if a table borrows their characters. The
   limit is a word that can't be told from upside-down text, such as the French `ou` (see below). The
   exceptions are a single letter that a flipped table has, and letters that are such a table's digits.
   Both need a phrase in that table beside them, and a line with no letter of their script that no
   table lists. They never cover a script's own digits.
4. Cleaning the result again changes nothing.
5. Every style span points to the text that it came from.
6. Nothing changes without my being told: outside the spans, the result is my text, byte for byte.
7. No text can crash the cleaner, or take time out of step with its length.
8. A number between the words of an upside-down sentence comes back in its place, with its value,
   sign and exponent, unless a real script (rule 3) or a formula (rules 1 and 2) keeps it.

Rule 4 rests on the design. Only a word that's judged to be decoration starts any cleaning, every such
word is cleaned, and cleaning never takes away what kept another word from being judged so. A new
reason to keep a word has to be one that cleaning its neighbors can't remove, and whatever a phrase
carries along mustn't be protecting a word outside it.

## Other rules that a user would notice

- Plain letters that are spaced out, as in `h e l l o`, aren't decoration.
- A hyphen is an operator, as `/ * | ‖ ~ · –` and plain arrows are, except where it ties a letter to a
  word of three letters or more, or is a list's bullet. Ornaments such as `➜` and `➕` aren't.
- An operator isn't one in an upside-down word that has a borrowed letter, such as `ʇɹ∀`.
- A word is beside an operator if its coefficient is, as in `= 0.5𝑏ℎ`, if it touches an exponent or an
  index, as in `𝐼²𝑅𝑡`, or if it follows the limits of a sum or an integral. A short term is kept
  together with such a coefficient, even among other decoration.
- Anywhere after an integral sign on its line, a word of two styled letters that begins with a small d
  is kept. Otherwise an operator protects only its nearest terms.
- Raised or lowered letters that touch a word, or a sign such as `∑` or `∫` before them, are never made
  plain. Raised and lowered Cyrillic letters count as other raised and lowered ones do, and not as
  words of a real script.
- Decoration that's drawn wholly from one real script is kept, even among other decoration.
- A word of ordinary letters is upside down if it's between flipped words, or if its whole clause can
  be read upside down, unless it's one of some twenty common English words (phrases.stet), written
  as `on`, `On` or `ON` is. Of those, `ON` and `NO` do turn over between flipped words.
- Any other word that a flipped table can spell, such as `ᗡ`, `ꓘ∩` or the `ɐ` of `- ɐ`, is read in just
  the same places, unless rule 3 keeps it or it's a styled term or the operator that protects one. A
  symbol such as `∀` is from no script, so `ᗡ∀ᗡ` isn't a real word. Latin writing doesn't keep an `ɐ`.
- A name is upright, and is never turned over, nor is a number that it's tied to. It's a word with no
  fancy letter, after an `@` or a `#` that doesn't carry on from another word.
- An upright word or a formula that's kept is never moved, so it cuts a flipped sentence in two.
- The other operators are Unicode's mathematical symbols, `^`, primes, floors, ceilings and MathML's
  invisible ones. A wide or small form of an operator is one too.
- Each line is judged alone, and a phrase doesn't cross a tab. Flipped lines keep their order.
- A span covers a whole phrase, with the spaces, punctuation and plain numbers inside it. In a word
  that's partly styled it covers just that part, and a word in several alphabets gets several spans.
- A word that mixes alphabets needs three styled letters, and is kept if any of its letters is borrowed.
- Everyday Latin letters (`é`, `ı`, `ɔ`, `ǝ`) and symbols (`∀`, `€`) never show decoration by themselves.
- A word whose fancy letters are all phonetic ones is too doubtful to clean by itself, if its line has
  a slash or a square bracket on each side of it.
- A raised or lowered number is only cleaned with a raised or lowered word. A circled digit straight
  after an ordinary one is kept.
- Accents stay on their letters, and nothing is normalized. A cleaned letter loses its emoji selector.
  Flags are kept, even if a table has their halves. A keycap is an emoji, and not a digit.
- Fancy punctuation, such as `！` or `¡`, is only cleaned inside a phrase or at its ends. It stays at the
  end of a flipped phrase that reads as a script with no spaces and touches another word, and of one
  that touches an exponent with a word on its other side.
- Small capitals come out in the case that their table gives.
- Letters that are two or more spaces apart are separate words. In a phrase that's all spaced out, such
  a gap becomes one space. A zero-width space counts as a space. A space that carries an accent or an
  emoji is never dropped.
- A lone accented Latin letter, among or one space from three or more spaced-out fancy letters that read
  as Latin, is closed up with them, unless a longer word is one space beyond it.
- A lone letter at the end of a phrase is kept if it could join a row of lone letters next to it. So
  is a lone flipped digit, if a table lists the plain digit that it stands for.
- Latin is a real script for the flipped digits `Ɩ` and `Ɛ`, but A to Z are no sign of it. So
  `well sʇɐɔ Ɛ` is read, and the `Ɛ` of `ɖe Ɛ ollǝɥ` stays.
- A number that's decoration by itself isn't a flipped phrase for the numbers beside it, so `ϛㄣ ㄥ`
  gives `45 ㄥ`.
- A number is read whole or not at all. So `ϛㄣ:ㄥ` by itself gives `7:45`, and all of it stays on a line
  that has Chinese.
- Ordinary digits between flipped words are flipped too, so `ǝɥʇ 2024 ǝɥʇ` gives `the 4202 the`.
- A flipped digit that's one of a row of spaced-out letters is closed up with them, whatever else is on
  the line.
- A flipped number may have a symbol for its unit, as `⅁ϛ` for 5G does. Letters on a group, as in
  7:30pm, are read or kept with the whole number.
- A currency sign, `%` or minus that touches a flipped number turns over with it, and so do several
  together, as in -$45. They stay if they touch another word too, and a minus stays if it protects a
  term that's kept. A hyphen is a minus there, and so are wide and small forms, but a dash isn't.
- An exponent or an index that touches the start of a flipped word or number turns over with it, and
  stays raised or lowered. It stays where it is if it touches another word too, or a closing bracket
  on one, or a sign such as `∑`, or if it protects a term that's kept. One that comes after a word is
  upright, and keeps a number that it's on. A phrase is cut short if two exponents would run together.
- A flipped table with no point or comma of its own ties digits with plain ones.
- Rule 4 outranks reading a number whole. If a group is only kept for a hyphen or an operator that
  cleaning may change, as in `ʇɐ-ɥϛ:ϛㄣ`, a group that's decoration by itself may be read without it.
- A table maps one character to one. It's refused if it has marks or control characters, turns a letter
  into punctuation or a space into anything else, or gives as plain what some table calls fancy.
