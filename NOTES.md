# Notes

## Rules that must always hold

1. My formulas survive: a lone styled letter beside a mathematical operator is kept. In a flipped
   word's exponent, it moves with that word and is still raised.
2. My numbers keep their value: a raised digit after a number is never merged into it. No space is
   dropped from beside a number such as 7.5, 1/2 or 6-4 so that it touches another number. A circled
   digit is never joined to one that isn't circled. Other numbers may still change, as `①②` and an upright
   one between flipped words do. README.md gives those limits.
3. Words and numbers in a real script stay untouched, even if a table borrows their characters. The
   limit is a word that can't be told from upside-down text, such as the French `ou` (see below). The
   exceptions are a single letter that a flipped table has, and letters that are such a table's digits.
   Both need a phrase in that table beside them, and a line with no letter of their script that no
   table lists. They never cover a script's own digits. A table that isn't flipped leaves even a word of
   one letter untouched, if its line has a letter of that script that no table lists. On any other line
   it may be closed up into a row, as an accented Latin letter may on any line. A real word may lose an
   overlay, and nothing else.
4. Cleaning the result again changes nothing.
5. Every style span points to the text that it came from.
6. Nothing changes without my being told: outside the spans of both lists, the result is my text, byte
   for byte.
7. No text can crash the cleaner, or take time out of step with its length.
8. A number between the words of an upside-down sentence comes back in its place, with its value,
   sign and exponent, unless a real script (rule 3) or a formula (rules 1 and 2) keeps it. One at an end of
   the sentence may not.
9. Struck-out text is never passed off as standing, nor the reverse. Every character that loses an
   overlay, and is in the result, lies in a span of that overlay. Such a span holds nothing else but
   spaces.
10. The cleaned text is just what I'd get if the marks that came off had never been typed, so my
    formulas, exponents and real scripts are as safe as without overlays.
11. A divider is only dropped from between two letters or digits of a word that's closed up, and it
    lies in the source of that word's span. Dividers that part no row are treated as any other
    punctuation is, unless rule 4 needs more (see below).

Rule 4 rests on the design. Only a word that's judged to be decoration starts any cleaning, every such
word is cleaned, and cleaning never takes away what kept another word from being judged so. A new
reason to keep a word has to be one that cleaning its neighbors can't remove, and whatever a phrase
carries along mustn't be protecting a word outside it. Making a keycap of a fancy digit can
take such a reason away, so that line's result is judged too, and the line is kept if it shows any
decoration. Overlays keep the rule another way: marks come off until the result shows no more.

## Other rules that a user would notice

- Plain letters that are spaced out, as in `h e l l o`, aren't decoration.
- A hyphen is an operator, as `/ * | ‖ ~ · –` and plain arrows are, except where it ties a letter to a
  word of three letters or more, or is a list's bullet. Ornaments such as `➜` and `➕` aren't.
- An operator isn't one in an upside-down word that has a borrowed letter, such as `ʇɹ∀`.
- An operator protects a short term in styled letters, but only a lone letter or a row in borrowed ones.
- A word is beside an operator if its coefficient is, as in `= 0.5𝑏ℎ`, if it touches an exponent or an
  index, as in `𝐼²𝑅𝑡`, or if it follows the limits of a sum or an integral. A short term is kept
  together with such a coefficient, even among other decoration.
- Anywhere after an integral sign on its line, a word of two styled letters that begins with a small d
  is kept. Otherwise an operator protects only its nearest terms.
- Raised or lowered letters that touch a word, or a sign such as `∑` or `∫` before them, are never made
  plain. Raised and lowered Cyrillic letters count as other raised and lowered ones do, and not as
  words of a real script.
- A row that stays for a real letter cuts its phrase. That letter may be one that a table lists as its own
  reading, or a script's own digit, but not a styled form such as `ᵠ` or `㋐`.
- Decoration that's drawn wholly from one real script is kept, even among other decoration.
- A word of ordinary letters is upside down if it's between flipped words, or if its whole clause can
  be read upside down, unless it's one of some twenty common English words (phrases.stet), written
  as `on`, `On` or `ON` is. Of those, `ON` and `NO` do turn over between flipped words.
- Any other word that a flipped table can spell, such as `ᗡ`, `ꓘ∩` or the `ɐ` of `- ɐ`, is read in just
  the same places, unless rule 3 keeps it or it's a styled term or the operator that protects one. A
  symbol such as `∀` is from no script, so `ᗡ∀ᗡ` isn't from one real script. DAD and ADD come back, and
  KB (`ꓭꓘ`) doesn't. Latin writing doesn't keep an `ɐ`.
- A name is upright, and is never turned over, nor is a number that it's tied to. It's a word with no
  fancy letter, after an `@` or a `#` that doesn't carry on from another word, and any underscores.
  Underscores alone, as in `@_`, are no name.
- An upright word or a formula that's kept is never moved, so it cuts a flipped sentence in two.
- The other operators are Unicode's mathematical symbols, `^`, primes, floors, ceilings and MathML's
  invisible ones. A wide or small form of an operator is one too.
- Each line is judged alone, and a phrase doesn't cross a tab. Flipped lines keep their order.
- A span covers a whole phrase, with the spaces, punctuation and plain numbers inside it. In a word
  that's partly styled it covers just that part, and a word in several alphabets gets several spans.
- A word that mixes alphabets needs three styled letters, and is kept if any of its letters is borrowed.
- Everyday Latin letters (`é`, `ı`, `ɔ`, `ǝ`) and symbols (`∀`, `€`) never show decoration by themselves.
- A word whose fancy letters are all phonetic ones is too doubtful to clean by itself, if its line has
  a slash or a square bracket on each side of it. Those are `ɐ` to `ʯ`, which leaves out tone letters.
- A raised or lowered number is only cleaned with a raised or lowered word.
- Circled digits stay beside any other digit, even `½`, `²` or a script's own. After one, they keep their
  whole word, unless another comes next. A row ends between the two kinds, and a gap there is never
  closed up. Black circles such as `❶` count as circled. Other list numbers, such as `⑴` and `⒈`, don't stay
  apart, so if a table reads `⑴`, `⑴５００` gives `1500`.
- A word that starts with such circled digits is still beside an operator that comes before them. It's kept
  if a table that has its fancy letters is flipped, or reads the digit after them as a letter. Cleaning
  it could leave `①hello`, and rule 4 outranks that.
- Accents stay on their letters, and nothing is normalized. A cleaned letter loses its emoji selector.
  Flags are kept, even if a table has their halves. A keycap on a plain digit is an emoji, and not a
  digit.
- Fancy punctuation, such as `！` or `¡`, is only cleaned inside a phrase or at its ends. It stays at the
  end of a flipped phrase that reads as a script with no spaces and touches another word, and of one
  that touches an exponent with a word on its other side.
- Small capitals come out in the case that their table gives.
- Letters that are two or more spaces apart are separate words. In a phrase that's all spaced out, such
  a gap becomes one space. A zero-width space counts as a space. A space that carries an accent or an
  emoji is never dropped.
- The rules for tied digits and letters (README.md) go by reading order in flipped text, and by what the
  phrase's table reads. The space that they keep may be a zero-width one, if the gap has no other. A
  letter that's tied to a digit or to a longer word is neither, so `Note:𝐒 𝐀 𝐋 𝐄` gives `Note:SALE`, and
  `it'𝐬 𝐁 𝐀 𝐂 𝐊` gives `it'sBACK`. The row after tied letters may be any
  three lone letters or digits of the phrase's alphabet, fancy or not. The lone letter before them may be
  plain.
- A lone accented Latin letter, among or one space from three or more spaced-out fancy letters that read
  as Latin, is closed up with them, unless a longer word is one space beyond it.
- A lone letter at the end of a phrase is kept if it could join a row of lone letters next to it. So
  is a lone flipped digit, if a table lists the plain digit that it stands for.
- Latin is a real script for the flipped digits `Ɩ` and `Ɛ`, but A to Z are no sign of it. So
  `well sʇɐɔ Ɛ` is read, and the `Ɛ` of `ɖe Ɛ ollǝɥ` stays.
- A number that's decoration by itself isn't a flipped phrase for the numbers beside it, so `ϛㄣ ㄥ`
  gives `45 ㄥ`.
- A number is read whole or not at all. So `ϛㄣ:ㄥ` by itself gives `7:45`, and all of it stays on a line
  that has Chinese. The parts of a date or a score are separate numbers.
- Ordinary digits between flipped words are flipped too, so `ǝɥʇ 2024 ǝɥʇ` gives `the 4202 the`.
- A flipped digit that's one of a row of spaced-out letters is closed up with them, whatever else is on
  the line.
- A flipped number may have a symbol for its unit, as `⅁ϛ` for 5G does. Letters on a group, as in
  7:30pm, are read or kept with the whole number.
- A currency sign, `%` or minus that touches a flipped number turns over with it, and so do several
  together, as in -$45. They stay if they touch another word too, and a minus stays if it protects a
  term that's kept, so `ǝɥʇ ϛㄣ- 𝑥𝑦` gives `45 the- 𝑥𝑦`. A hyphen is a minus there, and so are wide and
  small forms, but a dash isn't.
- An exponent or an index that touches the start of a flipped word or number turns over with it, and
  stays raised or lowered. It stays where it is if it touches another word too, or a closing bracket
  on one, or a sign such as `∑`, or if it protects a term that's kept. One that comes after a word is
  upright, and keeps a number that it's on. Flipping may bring a number up to it, so `0Ɩ ɐǝɹɐ²` gives
  `area 10²`. A phrase is cut short if two exponents would run together.
- A flipped table with no point or comma of its own ties digits with plain ones.
- Rule 4 outranks reading a number whole. If a group is only kept for a hyphen or an operator that
  cleaning may change, as in `ʇɐ-ɥϛ:ϛㄣ`, a group that's decoration by itself may be read without it.
- A table maps one character to one. It's refused if it has marks or control characters, turns a letter
  into punctuation or a space into anything else, or gives as plain what some table calls fancy. Nor may
  it give a character two readings, read one as a space or as raised or lowered, read ASCII as anything
  but ASCII, or read `/`, `[` or `]` as anything but one of those. Tables have to agree on whether a
  character is part of a word, and on whether it reads as a script with no spaces.

### Rows with dividers

- A divider is one punctuation mark, symbol or emoji, with no accent on it. It isn't a full stop, comma,
  colon, semicolon, question or exclamation mark, apostrophe, quote or bracket, in any form or script,
  nor anything that a table reads as one of those or as a letter or digit. `・` isn't taken for a comma.
  Two dividers are the same if they're typed alike, so `❤` isn't `❤️`.
- No operator is a divider next to a styled letter, since `𝐒-𝐀-𝐋-𝐄` can't be told from `𝑎-𝑏-𝑐`. Those that
  are common in prose, such as `-` and `*`, may part borrowed letters, as in `ʟ-ᴏ-ᴠ-ᴇ`. The rest, such as
  `+` and `=`, never part a row.
- A row that's too short claims no letter, so `𝐈★𝐋•𝐎•𝐕•𝐄` gives `I★LOVE`.
- Letters with the same divider between each and the next, and nothing else there, are a row. It's judged
  and read as one with single spaces is, and what's said above of spaced-out letters goes for it too.
  So a letter that a sentence's mark ties to another word, as in `𝐄'𝐬`, isn't in it. A divider after
  that mark parts them as a space would, unless flipping could move it, as it can `$` and `_`.
- A row ends at a space, a different divider or a longer word, and what ends it stays, even a gap of
  several spaces. So do dividers before and after it, and those of a row that's too short.
- A letter that two rows could claim goes to one with dividers before one with spaces, and otherwise to
  the first.
- An accented letter at a row's end is left out if a longer word is one of that row's dividers beyond it.
- A row is kept beside an operator. If that's a hyphen that ties it to a word of three letters or more,
  it's cleaned just where a lone letter would be: in a phrase with other decoration. Another row with
  dividers doesn't count as such a word. A row's own slashes don't make other words phonetic.
- A phrase only keeps a lone letter that's a divider away from other lone letters if its line would
  otherwise come out with a row for a second cleaning to close up.

### Overlays

- An overlay is refused if it has no marks, has a character outside U+0300 to U+036F and U+20D0 to
  U+20E2, or shares a mark with an earlier one. It may repeat a mark of its own.
- Each overlay is judged separately, so an operator or a space with another overlay's mark is unmarked.
- Two marked characters side by side are decoration, and so are two that cleaning brings together, even
  if one of them has lost its mark already. A mark with nothing under it is a marked character.
- The overlay comes off their whole phrase, as the source has it: every marked character that follows
  on, across unmarked spaces, but not across a tab or a line break. Other accents stay.
- A word keeps its marks, and counts as unmarked, if only some of its letters and digits are marked. So
  does a word of one or two letters and no digits beside an unmarked operator, unless a marked space
  touches it. "Word" and "beside an operator" mean what they do for styled letters. Such a word still
  loses its marks if flipping takes it away from its operator and leaves it showing decoration.
- U+0338 stays on a sign that Unicode combines it with, and doesn't make it marked. A second one does.
  It comes off a sign that a table reads as a letter, if that ends up beside another marked character.
- A line that's still changing after eight passes may lose all its overlay marks, apart from those of
  partly marked words and of signs such as ≠. They get spans as usual.
- An overlay span covers one phrase, or each piece of one that flipping parts. Spans are listed by their
  start in the cleaned text, and then in the order of the overlays.
- A marked character that isn't in the result, such as a stray mark or what's dropped from a row, is in
  the source of the span that has the next character of its phrase, or else the last, even if that's an
  unmarked space. If nothing is left of a phrase, its span is empty in the cleaned text.
- An alphabet's span points into the source as it was typed, with the marks on its last character.
