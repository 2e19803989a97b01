# Notes

## Rules that must always hold

1. My formulas survive: a lone styled letter beside a mathematical operator is kept. In a flipped
   word's exponent, it moves with that word and is still raised.
2. My numbers keep their value: a raised digit after a number is never merged into it. No space is
   dropped from beside a number such as 7.5, 1/2 or 6-4 so that it touches another number. A circled
   digit is never joined to one that isn't circled. A number between the words of an upside-down sentence
   comes back in its place, with its value, sign and exponent, unless a real script or a formula keeps it.
   Other numbers may still change, as `①②`, an upright one between flipped words and one at an end of such
   a sentence may. README.md gives those limits.
3. Words and numbers in a real script stay untouched, even if a table borrows their characters. A real
   word may lose an overlay, and nothing else. These are the exceptions:
   - A word that can't be told from upside-down text, such as the French `ou`, may be turned over.
   - So may a single letter that a flipped table has, and letters that are such a table's digits, but never
     a script's own digits. Both need a phrase in that table beside them, and a line with no letter of
     their script that no table lists.
   - A table that isn't flipped may close up a word of one letter into a row, if its line has no such
     letter. An accented Latin letter may be closed up on any line.
4. Cleaning the result again changes nothing.
5. Nothing changes without my being told. Every span points to the text that it came from, and outside the
   spans of both lists, the result is my text, byte for byte.
6. No text can crash the cleaner, or take time out of step with its length.
7. Struck-out text is never passed off as standing, nor the reverse. Every character that loses an
   overlay, and is in the result, lies in a span of that overlay. Such a span holds nothing else but
   spaces.
8. The cleaned text is just what I'd get if the marks that came off had never been typed, so my
   formulas, exponents and real scripts are as safe as without overlays.
9. A divider is only dropped from between two letters or digits of a word that's closed up, and it
   lies in the source of that word's span. Dividers that part no row are treated as any other
   punctuation is, unless rule 4 needs more.

### Why a second cleaning changes nothing

Only a word that's judged to be decoration starts any cleaning, every such word is cleaned, and cleaning
never takes away what kept another word from being judged so. A new reason to keep a word has to be one
that cleaning its neighbors can't remove, and whatever a phrase carries along mustn't be protecting a word
outside it. This outranks reading a number whole, and cleaning the word after a circled digit.

In two cases cleaning can change how other words are judged, so the line's result is judged too. If making
a letter plain would complete a row with dividers, the line's phrases are found again, clear of such rows.
If making a keycap of a fancy digit leaves any decoration, the line is kept. Overlays keep the rule another
way: marks come off until the result shows no more.

## Other rules that a user would notice

These are the ones that neither SPEC.md nor README.md gives.

### Phrases and spans

- Each line is judged alone, and a phrase doesn't cross a tab. Flipped lines keep their order.
- A span covers a whole phrase, with the spaces, punctuation and plain numbers inside it. In a word
  that's partly styled it covers just that part, and a word in several alphabets gets several spans.
- Fancy punctuation, such as `！` or `¡`, is only cleaned inside a phrase or at its ends. It stays at the
  end of a flipped phrase that reads as a script with no spaces and touches another word, and of one
  that touches an exponent with a word on its other side.
- Nothing is normalized, and small capitals come out in the case that their table gives. A cleaned letter
  loses its emoji selector. Flags are kept, even if a table has their halves.

### Words and formulas

- A word that mixes alphabets needs three styled letters, and is kept if any of its letters is borrowed.
- Everyday Latin letters (`é`, `ı`, `ɔ`, `ǝ`) and symbols (`∀`, `€`) never show decoration by themselves.
- A raised or lowered number is only cleaned with a raised or lowered word.
- A word is beside an operator if its coefficient is, as in `= 0.5𝑏ℎ`, if it touches an exponent or an
  index, as in `𝐼²𝑅𝑡`, or if it follows the limits of a sum or an integral. A short term is kept
  together with such a coefficient, even among other decoration.

### Circled digits

- They stay beside any other digit, even `½`, `²` or a script's own. After one, they keep their whole word,
  unless another comes next. A row ends between the two kinds, and a gap there is never closed up.
- A word that starts with such digits is still beside an operator that comes before them. It's kept if any
  table that has its fancy letters is flipped, or reads the digit after them as a letter, since cleaning it
  could leave `①hello` for a second cleaning to change.

### Rows

- A row that stays for a real letter cuts its phrase. That letter may be one that a table lists as its own
  reading, or a script's own digit, but not a styled form such as `ᵠ` or `㋐`.
- A flipped digit that's one of a row of letters is closed up with them, whatever else is on the line.
- The rules for tied digits and letters go by reading order in flipped text, and by what the phrase's table
  reads. The space that they keep may be a zero-width one, if the gap has no other. The row after tied
  letters may be any three lone letters or digits of the phrase's alphabet, fancy or not. The lone letter
  before them may be plain.
- A gap of several spaces isn't narrowed beside a row with dividers.
- If a sentence's mark follows a row's last letter, a divider after that mark parts the letter from the next
  word as a space would, unless flipping could move it, as it can `$` and `_`.
- A row with dividers never counts as a long word beyond a hyphen, and its own slashes don't make other
  words phonetic.

### Upside-down text

- A styled term is never turned over as a short word is, and nor is the operator that protects one.
- A symbol such as `∀` is from no script, so `ᗡ∀ᗡ` isn't from one real script, and DAD and ADD come back.
  Latin writing doesn't keep an `ɐ`.
- A number may have a symbol for its unit, as `⅁ϛ` for 5G does. Letters on a group, as in 7:30pm, are read
  or kept with the whole number.
- A flipped table with no point or comma of its own joins a number's groups with plain ones.

### Overlays

- A mark with nothing under it is a marked character. One that has lost its mark still counts as marked
  to a character that cleaning brings up to it.
- A word that keeps its marks, for being partly marked or a short term, counts as unmarked.
- A table's operator, such as the `∩` of `ꓘ∩`, doesn't protect a marked term if its word has any borrowed
  letter, even if that word isn't decoration.
- U+0338 doesn't make a sign marked if Unicode combines the two. A second one does.
- Partly marked words and signs such as ≠ keep their marks even after eight passes.
- A marked character that isn't in the result, such as a stray mark or what's dropped from a row, is in
  the source of the span that has the next character of its phrase, or else the last, even if that's an
  unmarked space.
