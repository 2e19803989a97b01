# plainly

A Stet package that turns decorative Unicode lettering (𝐛𝐨𝐥𝐝, ⓒⓘⓡⓒⓛⓔⓓ, sᴍᴀʟʟ ᴄᴀᴘs, uʍop ǝpᴉsdn) into
ordinary text that search and screen readers can use, and records the emphasis as spans. It spares
formulas, exponents and words in real scripts.

Add it with `stet add DIR local/plainly`, where DIR is this folder. Then:

```stet
import local/plainly { Alphabet, Cleaner }
import local/plainly/alphabets

fn main() {
  squared = Alphabet { style: "squared", fancy: "🄴🄽🅆", plain: "ENW" }
  cleaner = Cleaner(alphabets.all + [squared])

  post = "🄽 🄴 🅆: 𝐸 = 𝑚𝑐², plɹoʍ ollǝɥ"
  cleaned = cleaner.clean(post)
  Console.print(cleaned.text)  // NEW: 𝐸 = 𝑚𝑐², hello world

  for span in cleaned.spans {
    plain = cleaned.text[span.start..span.end]
    original = post[span.source_start..span.source_end]
    Console.print("{span.style}: {plain} from {original}")  // squared: NEW from 🄽 🄴 🅆, and so on
  }
}
```

demo/main.stet is a longer example.

## Tables and spans

An `Alphabet` pairs each character of `fancy` with the one at the same position in `plain`. Set
`is_flipped` if its text runs backwards. List the ordinary letters that it uses too, such as the `u`
that's an upside-down `n`, and put all the variants of one style in one table. If several tables could
have written a word, the first one reads it, unless it's too short to judge and so goes with its phrase.
`Cleaner(…)` fails with a `TableError` that names the table and what's wrong with it. The module
`alphabets` has ten common tables, and none is used unless you pass it.

`clean` can't fail or panic. Each `Span` has its table's `style`, byte offsets in the cleaned text (`start`,
`end`) and in the source (`source_start`, `source_end`), and `was_flipped` and `was_spaced`.

## What counts as decoration

| | Cleaned | Kept |
|-|-|-|
| Styled letters: two or more, or one that's in a longer word | `𝐇𝐢`, `ℍello` | `𝑥`, `ℝ`, `𝑛th` |
| Beside an operator: four or more, or three beside `-`, `/` and the like | `𝐥𝐨𝐯𝐞 +`, `𝐚𝐧𝐝/𝐨𝐫` | `𝑃𝑉 = 𝑛𝑅𝑇`, `𝑑𝑦/𝑑𝑥`, `𝑓(𝑥)`, `= 0.5𝑏ℎ`, `𝐼²𝑅𝑡` |
| Raised or lowered letters that stand apart | `ᵗᵒᵖ ¹⁰` | `10²³`, `10 ²³`, `H₂O`, `1ˢᵗ` |
| Borrowed letters: two different ones, in a word that its table can spell | `ᴛʜᴇ`, `ollǝɥ` | `noʎ`, `ɔdɔ`, `/ɹʌn/`, `привет` |
| Three or more letters, with one space after each | `𝐡 𝐞 𝐲`, `o l l ǝ ɥ` | `𝑥 𝑦`, `① ② ③`, `𝑎 𝑏 𝑐 = 1` |

A word that's too short to judge is cleaned if it's in a phrase with decoration in the same alphabet,
as in `𝐈 𝐚𝐦 𝐚 𝐜𝐚𝐭` and `noʎ ǝʌol I`, unless it's a lone letter beside an operator. There's no
dictionary, so these are the limits:

- Plain letters that are spaced out, as in `h e l l o`, are kept, since they could be a list.
- A hyphen counts as an operator, as `/ * | ‖ ~ · –` and plain arrows do, unless it ties a letter to a
  word of three letters or more (`𝐗-𝐫𝐚𝐲`) or is a list's bullet. So `𝑥-𝑎𝑥𝑖𝑠` loses its `𝑥` to a span. And
  `𝐂++ 𝐫𝐨𝐜𝐤𝐬` keeps its `𝐂`, which is beside an operator.
- An operator only protects the terms next to it, so `∫ 𝑥 𝑑𝑥` gives `∫ 𝑥 dx`.
- A word that's kept cuts an upside-down sentence in two, and each half is turned over where it stands.
  So `ʇɐǝɹƃ sᴉ ᗡ uᴉɯɐʇᴉʌ` gives `is great ᗡ vitamin`, since `ᗡ` is a letter of a real script.
- Raised or lowered letters that touch a word are kept, since `1ˢᵗ` can't be told from a power, or from
  a sound such as `pʰ`.
- Decoration that's drawn wholly from one real script, such as `тнє` for "the", is kept, even among
  other decoration.
- A word of ordinary letters is turned over if it's between flipped words, or if its whole clause can
  be read upside down, as in `uo ǝɯoɔ`. Some twenty common English words never are, as in `so ʎuunɟ`.
  Other languages have no such list, so the French `ou` is turned over there: `ou ollǝɥ` gives
  `hello no`.
- An operator isn't one in an upside-down word that has a borrowed letter, such as `ʇɹ∀`. So the `𝐱` of
  `𝐭𝐚𝐤𝐞 𝐱 ⊥ʌ` is cleaned, though `⊥ʌ` stays.

### Numbers in upside-down text

A number in a flipped table's digits is read with a phrase in that table, inside it or at either end, so
`00:ㄥ ʇɐ ǝɯ ʇǝǝɯ` gives `meet me at 7:00`. Groups of digits that a colon, or the table's point or comma,
ties together are one number, which is read whole or not at all. These are the limits:

- A number of ordinary digits alone could be upright, so it stays at the end of a phrase: `ollǝɥ 1986`
  gives `hello 1986`. Between flipped words it's turned over.
- With no flipped words beside it, a number is judged as any word is. `ᄅᄅ` stays, and `ϛㄣ`, which mixes
  scripts, gives `45`.
- Some flipped digits are letters of real scripts. If the line also has a letter of that script that no
  table lists, they're judged as letters: `το γράμμα ϛ plɹoʍ ollǝɥ` keeps its `ϛ`. A number that's kept
  for this still cuts its sentence in two. Chinese, Japanese and Korean count as one script, and for the
  Latin `Ɩ` and `Ɛ`, only letters other than A to Z count. On any other line, a real `ϛ` or `ㄥ` that's
  next to a flipped phrase is read as a digit.
- That exception doesn't cover a script's own digits, such as the Thai `๒`, even if a table borrows them.
- Nothing else ties groups. The sample table's point and comma are `˙` and `'`, so the `00` of `00.ㄥ` or
  `00/ㄥ` is a number of ordinary digits. A plain `$`, `%` or `-` at the end of a phrase stays where it
  is, though its number moves.
- A formula's letter, operator or exponent keeps the number that it's on, as in `1 + ɥϛ˙ᄅ` and `²0Ɩ`.
  NOTES.md has the one rare case in which part of such a number is read.

### Speed

Time grows in step with the text. We measured about 45 MB a second on heavily decorated posts. A line
that has a fancy letter needs about 80 bytes of memory for each character while it's being cleaned, and
up to 120 if it's all flipped numbers.

## What's proved, and what's tested

These are proved of `Cleaner(…)` and `clean`, for every text and all tables. promises.stet has the exact
terms. Nothing relies on a check at run time.

- Neither can panic or run forever, as long as there's enough memory.
- A cleaner's tables hold just the pairs, styles and directions that you gave.
- The spans are in order, don't overlap and lie inside both texts. Everything outside them is the
  source, byte for byte.
- Each span's text is its source as one of your tables reads it, backwards if that table is flipped, and
  the span has that table's style. Accents stay. All that's dropped is emoji selectors, and spaces with
  nothing visible on them. `was_flipped` and `was_spaced` tell the truth.
- No span touches any of these:
  - A word whose one letter is styled, such as `𝑥` or `2𝑥`, with only spaces and punctuation between it
    and an operator on its line. That leaves out a list's bullet, and a hyphen that touches two words.
  - A raised word that touches a digit before it, or that starts with a digit and has only spaces and
    punctuation between it and an unraised one before it. No table can exempt the `²` of `10²`.
  - A word of two or more characters, all from one script other than Latin, some or all of which your
    tables borrow. That leaves out words with raised or lowered letters. The one exception is that a
    flipped span may take in a word that's all letters which a flipped table reads as digits, if your
    tables list every letter of that script that's on the line.
  - A word of two or more characters that has nothing fancy, and has a letter that no table lists.

A word there is a run of letters and digits on one level, so `10²` is two, and so are `2.5𝑥` and `你好ok`.
The proofs stop at these, which are only tested:

- **What each character is:** a letter, a digit, an operator, raised, styled, or of which script, and
  what a table makes of that. Letters, digits, spaces, scripts, raised letters and mathematical symbols
  are checked against Unicode for every character, and the rest by examples. Examples also test how a
  line is cut into the characters that a person sees.
- **That any decoration is cleaned,** how far a phrase reaches, which table reads it and which spaces
  are closed up. A cleaner that changed nothing would meet the proofs. Examples test these, and so do
  generated phrases in each sample alphabet, which have to come back as they were.
- **That a flipped number comes back** with its value and in its place, that it's read whole or not at
  all, that it isn't moved away from its exponent, and that digits which could be letters are kept when
  no flipped phrase is beside them. Every number up to 999 is tried at each place in a phrase, and so
  are generated ones of several groups.
- **That cleaning again changes nothing.** It's tried on every short text of a few pieces, on random
  texts and with random tables.
- **The rest of what's kept:** a letter beside a hyphen that touches two words (`𝑥-𝑦`), or beside an
  operator that a table uses as a letter (`∀ 𝑥`); a letter that's parted from its operator by another
  word (`= 2.5𝑥`, `= 𝑟²ℎ`, `∫₀¹ 𝑥`); short terms (`𝑃𝑉`); real words of one letter, or with plain digits or
  Latin letters in them; a script's own numbers, where no table borrows their digits (`٢٠`); real Latin
  words that a table can spell (`ɔdɔ`); and phonetic spellings.
- Which tables are refused, what the sample tables say, and that time grows in step with the text.
