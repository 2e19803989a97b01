# plainly

People decorate their posts with Unicode lettering such as 𝐛𝐨𝐥𝐝, ⓒⓘⓡⓒⓛⓔⓓ, sᴍᴀʟʟ ᴄᴀᴘs and uʍop ǝpᴉsdn,
which search and screen readers can't read. This Stet package turns that lettering into ordinary text,
and gives you spans that say which style each stretch had. It leaves the same characters alone where
they mean something, as they do in formulas, exponents and other languages.

The first two sections are all that you need to start. [The rest](#the-rules-in-detail) is for looking
up why a text came out as it did.

## Cleaning a post

Add the package with `stet add DIR local/plainly`, where DIR is this folder. Then make one `Cleaner` from
the alphabets that you want to read, and use it for every post.

```stet
import local/plainly { Cleaner }
import local/plainly/alphabets

fn main() {
  cleaner = Cleaner(alphabets.all)

  post = "𝐁𝐢𝐠 𝐧𝐞𝐰𝐬: 𝐸 = 𝑚𝑐², plɹoʍ ollǝɥ"
  cleaned = cleaner.clean(post)
  Console.print(cleaned.text)

  for span in cleaned.spans {
    plain = cleaned.text[span.start..span.end]
    original = post[span.source_start..span.source_end]
    Console.print("{span.style}: {plain} (was {original})")
  }
}
```

That program prints the plain post, with its formula as it was, and then a line for each span:

```text
Big news: 𝐸 = 𝑚𝑐², hello world
bold: Big news (was 𝐁𝐢𝐠 𝐧𝐞𝐰𝐬)
upside down: hello world (was plɹoʍ ollǝɥ)
```

Give `cleaned.text` to your search index or your screen reader, and use the spans to put the emphasis
back in your own way. Each `Span` has its alphabet's `style`. Its `start` and `end` are byte offsets in the
cleaned text, and its `source_start` and `source_end` are byte offsets in the post. `was_flipped` says that
the text was turned over, and `was_spaced` says that it was closed up, as `𝐡 𝐞 𝐲` is.

`clean` can't fail. It takes markup for text, so take any markup out first.

The module `alphabets` has ten common tables, and none is used unless you pass it. You can
[add your own](#your-own-alphabets), and you can have [s̶t̶r̶u̶c̶k̶-out and u̲n̲d̲e̲r̲l̲i̲n̲e̲d̲ text](#overlays) read too.
demo/main.stet is a longer example that does both.

## What's proved, and what's only tested

The compiler proves these for every text and whatever tables you give. None of them relies on a check at
run time, and [the last section](#the-proofs-and-the-tests-in-detail) gives their exact terms.

- Making a cleaner and cleaning a text can't panic or run forever, as long as there's enough memory.
- A cleaner holds just the tables and overlays that you gave it.
- The spans are in order, don't overlap and lie inside both texts. Everything outside them is your
  source, byte for byte.
- Each span's text is its source as one of your tables reads it, less any spaces or dividers that were
  closed up, and the span has that table's style.
- No span touches a lone styled letter beside an operator such as `=`, a raised digit after a number, or a
  word of two or more letters that are all from one script other than Latin. Upside-down text has two
  exceptions, and some rarer cases are only tested.
- With overlays, the text is what you'd get if some of their marks had never been typed. The promises
  above then hold of the source without those marks.

These are only tested:

- Decoration does get cleaned. A cleaner that changed nothing would meet the proofs.
- Cleaning the result again changes nothing.
- A number keeps its value. Some don't, such as `①②` and an upright one in upside-down text.
- The rest of a formula is kept, and so are names and phonetic spellings, again within limits.
- The right marks come off for an overlay, and its spans are where they should be.
- Each character is rightly taken for a letter, a digit, an operator and so on. The proofs rely on that.
- Time grows in step with the text.

There's no dictionary, so the package goes by a word's length and its surroundings, and is sometimes
wrong. When we put some 1,300 English clauses into four alphabets, about 1% were read only in part.

## The rules in detail

A *fancy* character is one outside ASCII that a table reads as another. It's *styled* if it's only ever a
form of another character, as `𝐚` and `ⓐ` are, and *borrowed* if it comes from phonetics or another script,
as `ɐ` and `я` do. A *row* is a word that's spread out with spaces or dividers. NOTES.md has a few finer
rules than those here.

| | Cleaned | Kept |
|-|-|-|
| Styled letters: two or more, or one that's in a longer word | `𝐇𝐢`, `ℍello` | `𝑥`, `ℝ`, `𝑛th` |
| Styled letters [beside an operator](#formulas): four or more, or three beside `-`, `/` and the like | `𝐥𝐨𝐯𝐞 +`, `𝐚𝐧𝐝/𝐨𝐫` | `𝑃𝑉 = 𝑛𝑅𝑇`, `𝑑𝑦/𝑑𝑥`, `𝑓(𝑥)`, `= 0.5𝑏ℎ`, `𝐼²𝑅𝑡` |
| [Raised or lowered letters](#raised-letters-circled-digits-and-keycaps) that stand apart | `ᵗᵒᵖ ¹⁰` | `10²³`, `10 ²³`, `H₂O`, `1ˢᵗ` |
| [Borrowed letters](#borrowed-letters-and-real-scripts): two different ones, in a word that its table can spell | `ᴛʜᴇ`, `ollǝɥ` | `noʎ`, `ɔdɔ`, `/ɹʌn/`, `привет` |
| Three or more letters, with [one space](#rows-with-spaces) after each | `𝐡 𝐞 𝐲`, `𝐜 𝐚 𝐟 é`, `o l l ǝ ɥ` | `𝑥 𝑦`, `① ② ③`, `𝑎 𝑏 𝑐 = 1` |
| Three or more, with the same [divider](#rows-with-dividers) between them | `𝐒•𝐀•𝐋•𝐄`, `ⓗ★ⓔ★ⓨ` | `𝐀•𝐁`, `𝐀,𝐁,𝐂`, `𝑎+𝑏+𝑐` |

A word that's too short to judge is cleaned if it's in a phrase with decoration in the same alphabet,
as in `𝐈 𝐚𝐦 𝐚 𝐜𝐚𝐭` and `noʎ ǝʌol I`, unless it's a lone letter beside an operator.

### Your own alphabets

An `Alphabet` pairs each character of `fancy` with the one at the same position in `plain`, as in
`Alphabet { style: "squared", fancy: "🄴🄽🅆", plain: "ENW" }`. Import it from `local/plainly`, and pass it
with the others, as in `Cleaner(alphabets.all + [squared])`.

Set `is_flipped` if its text runs backwards. List the ordinary letters that it uses too, such as the `u`
that's an upside-down `n`, and put all the variants of one style in one table. If several tables could
have written a word, the first one reads it, unless it's too short to judge and so goes with its phrase.

`Cleaner(…)` fails with a `TableError`, which names the table and what's wrong with it, if a table does any
of these:

- It has more characters on one side than on the other, or has marks or control characters.
- It gives a character two readings, or gives as plain what some table calls fancy.
- It turns a letter into punctuation, or a space into anything else, or reads anything else as a space.
- It reads a character as a raised or lowered one, or ASCII as anything but ASCII.
- It reads `/`, `[` or `]` as anything but one of those. So a mirrored table can't swap `/` and `\`.
- It disagrees with another table on whether a character is part of a word, or on whether it reads as a
  script with no spaces. So one that reads `¡` as `i` can't be used with the samples.

### Formulas

The operators are Unicode's mathematical symbols, `^`, primes, floors, ceilings and MathML's invisible
ones. Hyphens, `/ * | ‖ ~ · –` and plain arrows count too, and so does a wide or small form of any
operator. Ornaments such as `➜` and `➕` don't.

- A hyphen isn't an operator if it's a list's bullet, or if it joins a letter to a word of three letters
  or more, as in `𝐗-𝐫𝐚𝐲`. So `𝑥-𝑎𝑥𝑖𝑠` loses its `𝑥` to a span.
- An operator isn't one in an upside-down word that has a borrowed letter, such as `ʇɹ∀`. So the `𝐱` of
  `𝐭𝐚𝐤𝐞 𝐱 ⊥ʌ` is cleaned, though `⊥ʌ` stays.
- An operator protects a lone letter even if it isn't in a formula. So `𝐂++ 𝐫𝐨𝐜𝐤𝐬` keeps its `𝐂`, and the
  quoted `> 𝐈 𝐚𝐦 𝐡𝐞𝐫𝐞` keeps its `𝐈`.
- An operator only protects the terms next to it, so `𝑙𝑒𝑡 𝑥, 𝑦 ∈ ℝ` gives `let x, 𝑦 ∈ ℝ`. The exception is
  a differential: after an integral sign on its line, any two styled letters that begin with a small d
  are kept, even the word `𝐝𝐨`.
- Digits count toward a term's length, and a number with a space after it parts a term from its operator.
  So the `𝟏𝟐𝐱𝐲` of `𝟏𝟐𝐱𝐲 + 𝟑𝐱` is cleaned, and so are the `𝑏ℎ` of `𝐴 = ½ 𝑏ℎ` and the four letters of `𝑑𝑥𝑑𝑦`.
- In borrowed letters, an operator protects a lone letter or a row, but not a short term. So `ᴀʙ = 1`
  gives `ab = 1`.

### Raised letters, circled digits and keycaps

- Raised or lowered letters are never made plain if they touch a word, or a sign such as `∑` before them,
  since `1ˢᵗ` can't be told from a power, or from a sound such as `pʰ`. Raised and lowered Cyrillic letters
  count as any others do, and not as a real script.
- Circled digits that touch a digit that isn't circled are kept, since they number a list or mark a
  footnote. If they come first, the rest of the word is judged without them, and starts a new phrase. So
  `①５００円` gives `①500円`, and `ⓣⓞⓟ ①0` gives `top ①0`. But an upside-down word or number that touches them
  is kept, as in `①ϛㄣ`, and the digit after them is in no row, so `①𝟓•𝐃•𝐀•𝐘` gives `①5•DAY`.
- Black circles such as `❶` count as circled, but other list numbers, such as `⑴` and `⒈`, don't. No sample
  table reads those. If yours does, `⑴５００` gives `1500`.
- A list of circled numbers can't be told from one number, nor a circled sign or label from a first
  letter. So `問①②` gives `問12`, and `ⒸNintendo` gives `CNintendo`.
- A keycap such as 6️⃣ is an emoji, and not a digit. A fancy digit with a keycap's mark (U+20E3) becomes
  one when it's cleaned, so its word is kept if no space parts that digit from a raised or lowered
  letter. If making the emoji would give a second cleaning anything else to change, the whole line is kept.

### Borrowed letters and real scripts

- Decoration that's drawn wholly from one real script, such as `тнє` for "the", is kept, even among
  other decoration.
- A word in borrowed letters is kept if it has a small letter that its table lacks, unless that's an
  accented one typed as one character. So `ꜱᴛʀᴀßᴇ` and `ᴄœᴜʀ` are kept, and so is `ᴄᴀꜰé` if its accent is
  separate.
- A word is taken for a phonetic spelling, and isn't cleaned by itself, if its line has a slash or a
  square bracket on each side of it, and its fancy letters are all from `ɐ` to `ʯ` in Unicode. The tone
  letter `˥` isn't, so `[pɔɹ˥]` gives `[Lrcd]`.
- A line has *real writing* in a script if it has a letter of that script that no table lists. Chinese,
  Japanese and Korean count as one script.
- A row stays whole if one of its letters is from a script other than Latin that its line has real
  writing in, unless the row's table is flipped. So with a table of lookalikes, `от α к ω` is kept, and so
  is `привет н є ℓ ℓ σ`. On any other line a real word of one letter is closed up with the row around it,
  so `α к ω` by itself gives `akw`.

### Rows with spaces

Letters that are two or more spaces apart are separate words. In a phrase that's all spaced out, such a
gap becomes one space.

- Plain letters, as in `h e l l o`, are kept, since they could be a list. But a list of fancy letters
  can't be told from a word, so `𝐕𝐢𝐭𝐚𝐦𝐢𝐧𝐬 𝐀 𝐁 𝐂` gives `Vitamins ABC`.
- A zero-width or hair space counts as a space. So if words have those between their letters, one
  ordinary space between the words is closed up too.
- A lone accented Latin letter is closed up with three or more spaced-out fancy letters that read as
  Latin, one at each end and any number among them. At an end it's left as a word if a longer word is one
  space beyond it. So `𝐜 𝐢 𝐚 𝐨 è` gives `ciaoè`, `𝐜 𝐚 𝐟 é noir` gives `caf é noir`, and `𝐦 á 𝐬` is kept.
  Letters such as `ø` and `ß` don't count as accented.
- In a phrase that's all spaced out, digits that one punctuation mark or symbol ties together keep the
  space on each side, so `𝐒 𝐈 𝐙 𝐄 𝐒  𝟕 𝟕.𝟓 𝟖` gives `SIZES 7 7.5 8`. The price is that a spaced-out 19.99
  isn't fully closed up: `𝐎 𝐍 𝐋 𝐘  𝟏 𝟗.𝟗 𝟗` gives `ONLY 1 9.9 9`.
- Single letters that are tied so keep the space before a row of three or more, unless a lone letter comes
  one space before them. So `𝐈'𝐦 𝐁 𝐀 𝐂 𝐊` gives `I'm BACK`, and `𝐑 𝐎 𝐂 𝐊&𝐑 𝐎 𝐋 𝐋` gives `ROCK&ROLL`. But
  `𝐎'𝐁 𝐑 𝐈 𝐄 𝐍` gives `O'B RIEN`, and `𝐇 𝐄 𝐘 𝐈'𝐦` gives `HEYI'm`, since it can't be told from `𝐌 𝐀 𝐑 𝐘'𝐒`.
- That rule leaves out a letter that's tied to a digit or to a longer word, so `Note:𝐒 𝐀 𝐋 𝐄` gives
  `Note:SALE`. The price is that `it'𝐬 𝐁 𝐀 𝐂 𝐊`, with a plain "it", gives `it'sBACK`.
- A lone letter at the end of a phrase stays fancy if it could join a row of lone letters one space away,
  so `𝐛𝐢𝐠 𝐬 ᴀ ʙ s` gives `big 𝐬 ᴀ ʙ s`. So does a lone flipped digit, if a table lists the plain digit that it
  stands for.

### Rows with dividers

A divider is one punctuation mark, symbol or emoji. Full stops, commas, colons, semicolons, question and
exclamation marks, apostrophes, quotes and brackets aren't dividers, in any form or script. Letters with
the same divider between each and the next are a row, which is judged and read as one with single spaces
is. Its dividers are dropped, and there's nothing to set.

| | Source | Result |
|-|-|-|
| Any divider | `𝐒•𝐀•𝐋•𝐄`, `ʟ♥ᴏ♥ᴠ♥ᴇ`, `𝐡—𝐞—𝐲` | `SALE`, `love`, `hey` |
| Digits, accents and flipped words | `𝐓_𝐎_𝐏_𝟏_𝟎`, `𝐜•𝐚•𝐟•é`, `o•l•l•ǝ•ɥ` | `TOP10`, `café`, `hello` |
| What's around a row stays, and so does the space, other divider or longer word that ends it | `★ⓗ★ⓔ★ⓨ★`, `𝐁•𝐈•𝐆★𝐒•𝐀•𝐋•𝐄`, `𝐇•𝐄•𝐘•𝐭𝐡𝐞𝐫𝐞` | `★hey★`, `BIG★SALE`, `HEY•there` |
| A letter goes to dividers before spaces, and then to the first row | `𝐀•𝐁•𝐂 𝐃 𝐄 𝐅`, `𝐀•𝐁•𝐂★𝐃★𝐄` | `ABC DEF`, `ABC★D★E` |
| A row that's too short keeps its dividers, and claims no letter | `𝐆•𝐎 𝐓•𝐄•𝐀•𝐌`, `𝐈★𝐋•𝐎•𝐕•𝐄` | `G•O TEAM`, `I★LOVE` |

- Nothing is a divider if it has an accent or an overlay's mark that stays, or if one of your tables reads
  it as a letter, a digit or a sentence's mark, as the sample does `˙`.
- Operators don't part styled letters, since a formula looks just the same. So `𝐒-𝐀-𝐋-𝐄` and `𝐒*𝐀*𝐋*𝐄` are
  kept, as `𝑎-𝑏-𝑐` is. Hyphens, `– * / | ~ ·` and plain arrows do part borrowed letters, so `ʟ-ᴏ-ᴠ-ᴇ` gives
  `love`. Other operators, such as `+`, `=` and `⋆`, never part a row, and nor do the emoji that Unicode calls
  mathematical, such as `◽`.
- A formula that's written with other signs is closed up, so `𝑥_𝑖_𝑗` gives `xij`. So is a list, even with the
  `・` that does a comma's job in Japanese: `Ａ・Ｃ・Ｅ` gives `ACE`, and `ᴀ/ʙ/ᴄ ᴛᴇsᴛ` gives `abc test`.
- A row is kept beside an operator, as in `𝑎•𝑏•𝑐 = 1`, but not if a number comes between, so `𝑦 = 2•𝑎•𝑏•𝑐`
  gives `𝑦 = 2•abc`. A dash, a bar or a star counts, so `𝐒•𝐀•𝐋•𝐄 - today`, `*𝐒•𝐀•𝐋•𝐄*` and `~ʟ~ᴏ~ᴠ~ᴇ~` are kept.
- A row that a hyphen joins to a word of three letters or more needs other decoration in its phrase:
  `𝐒•𝐀•𝐋•𝐄-𝐭𝐨𝐝𝐚𝐲` gives `SALE-today`, and `𝐒•𝐀•𝐋•𝐄-today` is kept.
- Plain letters (`F•R•I•E•N•D•S`) and digits (`①•②•③`) are kept. So are letters with anything else between
  them, as in `𝐇•𝐄★𝐘`, `𝐇••𝐄••𝐘` and `𝐀 • 𝐁 • 𝐂`. Dividers have to be typed alike, so `❤` isn't `❤️`.
- Words with one divider both in and between them run together, so `𝐁•𝐈•𝐆•𝐒•𝐀•𝐋•𝐄` gives `BIGSALE`.
- A letter that a sentence's mark ties to the next word isn't in the row, so `𝐌•𝐀•𝐑•𝐘'𝐬` gives `MAR•Y's`. Nor
  is an accented one at its end, if the same divider and a longer word come next: `𝐜•𝐚•𝐟•é•noir` gives
  `caf•é•noir`.
- A raised or lowered row is kept if no space parts it from a full-size word, as in `ⁿ•ᵉ•ʷ★now`.
- A lone letter only stays fancy beside a divider if making it plain would complete a row in another
  alphabet, so `𝐛𝐢𝐠 𝐬•ᴀ•ʙ•s` gives `big 𝐬•ᴀ•ʙ•s`. On such a line, so does any other that ends a phrase, one
  divider from a lone letter or a row.

### Words in upside-down text

A word that a flipped table can spell, but that shows no decoration itself, is turned over if it's
between flipped words, or if its whole clause can be read upside down and no operator such as `=` is
beside it. That goes for ordinary letters (`uo ǝɯoɔ`), for a letter of a real script (`ᗡ uᴉɯɐʇᴉʌ`), for
one with symbols (`ꓘ∩`), and for a borrowed letter beside a dash or a slash (`ɹɐǝʎ/ʞ0ᄅ`).

- Some twenty common English words, which phrases.stet lists, are never turned over if they're written as
  `on`, `On` or `ON` is, as in `so ʎuunɟ`. The exceptions are `ON` and `NO` between flipped words. Any other
  upright word may be turned over, so `WOW plɹoʍ ollǝɥ` gives `hello world MOM`. Other languages have no such
  list, so `ou ollǝɥ` gives `hello no`.
- Two or more letters that are all from one script other than Latin are kept, even if they stand for
  KB (`ꓭꓘ`). So is a single one, if its line has real writing in that script. On any other line, a real `Λ`
  in a flipped clause is read as a V.
- A name after an `@` or a `#` that starts a word is upright, if it has no fancy letter, and so is a number
  that it's part of. It may start with underscores, but can't be just those. So `@_bob ollǝɥ` gives
  `@_bob hello`, and `#ollǝɥ` gives `#hello`. A flipped "pod#" is taken for a name too. Nothing else is a
  name, so `＠bob`, with a wide `＠`, and `u/bob` may be turned over.
- Brackets, quotes and tags at the ends of a phrase may come out unmatched. `((plɹoʍ) ollǝɥ)` gives
  `hello (world)))`, `plɹoʍ "ollǝɥ"` gives `hello" world"`, and `<b>plɹoʍ</b> ollǝɥ` gives `<b>hello <q/>world`.
- An upright word, a formula or a number that's kept is never moved. It cuts an upside-down sentence in
  two, and each half is turned over where it stands: `ǝɹǝɥʇ 𝐴 ∩ 𝐵 ollǝɥ` gives `there 𝐴 ∩ 𝐵 hello`. An accented
  word such as `à` does so too, but an emoji doesn't.

### Numbers in upside-down text

A number in a flipped table's digits is read with a phrase in that table, inside it or at either end, so
`00:ㄥ ʇɐ ǝɯ ʇǝǝɯ` gives `meet me at 7:00`. Groups of digits that a colon, or the table's point or comma,
joins are one number, which is read whole or not at all. Currency signs, `%` and minus signs that touch it
turn over with it. So does an exponent or an index that touches the start of a flipped number or word,
and it stays raised or lowered: `²ɯ 0ᄅ sɐɥ ʇᴉ` gives `it has 20 m²`.

- A number of ordinary digits alone could be upright, so it stays at the end of a phrase: `ollǝɥ 1986`
  gives `hello 1986`, and a flipped "meet me at 6" gives `9 meet me at`. Between flipped words it's turned
  over, even if it was upright, so `ǝɥʇ 2024 ǝɥʇ` gives `the 4202 the`, and `10:30` there becomes `03:01`.
- With no flipped words beside it, a number is judged as any word is, and makes no phrase for other
  numbers. `ᄅᄅ` stays, and `ϛㄣ`, which mixes scripts, is read. So `ϛㄣ ㄥ` gives `45 ㄥ`, and `ϛㄣ:ㄥ` gives `7:45`.
- Some flipped digits are letters of real scripts. If the line has real writing in that script, they're
  judged as letters: `το γράμμα ϛ plɹoʍ ollǝɥ` keeps its `ϛ`. For the Latin `Ɩ` and `Ɛ`, A to Z don't count as
  such writing, so `well sʇɐɔ Ɛ` is read, and the `Ɛ` of `ɖe Ɛ ollǝɥ` stays. On any other line, a real `ϛ` or `ㄥ`
  that's next to a flipped phrase is read as a digit. That doesn't go for a script's own digits, such as the
  Thai `๒`, even if a table borrows them.
- Nothing else joins groups. The sample table's point and comma are `˙` and `'`, so the `00` of `00.ㄥ` or
  `00/ㄥ` is a number of ordinary digits. That can tear a date or a score apart: `0-Ɛ sɐʍ ǝɹoɔs ǝɥʇ` gives
  `0-the score was 3`.
- At the end of a phrase, a sign stays where it is if it also touches another word, or if it's a minus
  that protects a term that's kept: `ǝɥʇ ϛㄣ- 𝑥𝑦` gives `45 the- 𝑥𝑦`. So does one that doesn't touch its number,
  as in a flipped "$.50", and so do `+`, `<`, `>`, `≥` and dashes. Any hyphen that touches a flipped number
  is taken for its minus, even a wide or small one.
- An exponent stays if it also touches another word (`O₂H`, `x²0Ɩ`), follows a word's closing bracket or a
  sign such as `∑`, protects a term that's kept, or comes after its word (`ɐǝɹɐ²`, `ㄥ²`). It then keeps a
  number that it's on, and cuts its sentence. A phrase is also cut short if two exponents would run
  together.
- Flipping can bring a number up to an upright point or exponent. So `1.sʇɐɔ ϛ` gives `1.5 cats`, and
  `0Ɩ ɐǝɹɐ²` gives `area 10²`.
- A number that has a letter beside an operator, as `1 + ɥϛ˙ᄅ` has, is read only where a word of ordinary
  letters would be. If that operator is a hyphen or one that cleaning may change, as in `ʇɐ-ɥϛ:ϛㄣ`, the
  number may be read in part, so that a second cleaning has nothing to change.

### Overlays

An `Overlay` is a style and the combining marks that a generator puts on every character for it. The
module `overlays` has `strikethrough`, `slashed` and `underline`, and none is used unless you pass it.

```stet
import local/plainly { Cleaner, Overlay }
import local/plainly/alphabets
import local/plainly/overlays

fn main() {
  ringed = Overlay { style: "ringed", marks: "\u{20dd}" }
  cleaner = Cleaner(alphabets.all).with_overlays(overlays.all + [ringed])

  cleaned = cleaner.clean("𝐒̲𝐚̲𝐥̲𝐞̲: f̶i̶f̶t̶y̶ thirty")
  Console.print(cleaned.text)

  for span in cleaned.overlay_spans {
    Console.print("{span.style}: {cleaned.text[span.start..span.end]}")
  }
}
```

```text
Sale: fifty thirty
underline: Sale
strikethrough: fifty
```

`with_overlays` returns an `OverlayCleaner`. It fails with an `OverlayError` that names the overlay and
the problem, if one has no marks, has a character outside U+0300 to U+036F and U+20D0 to U+20E2, or
shares a mark with an earlier one. An overlay may repeat a mark of its own.

Its `clean` returns an `OverlayCleaned`, which has `text`, `spans` and `overlay_spans`. **Only those last
spans show that words were struck out,** so don't present the text without them. The `spans` point into
the source as it was typed, with the marks on their last character.

An `OverlaySpan` has a `style`, `start`, `end`, `source_start` and `source_end`. It covers one phrase, or
each piece of one that flipping parts, and may overlap other spans of either list. They're listed by
`start`, and then in the order of your overlays. One is empty in the text if nothing is left of its
phrase, as when that's just spaces which were closed up.

Each overlay is judged separately, so what has only another overlay's mark is unmarked. Two marked
characters side by side are decoration, and so are two that cleaning brings together. The overlay comes
off their whole phrase in the source, which goes on across unmarked spaces, but not across a tab, a line
break or anything else that's unmarked. Other accents stay.

| | Comes off | Stays |
|-|-|-|
| Two side by side | `n̶o̶`, `$̶5̶`, `r̲e̲a̲d̲ a̲ b̲o̲o̲k̲`, `𝐡̲ 𝐞̲ 𝐲̲` | `plan B̲`, `h̲ e̲ y̲` |
| A whole word | `п̶р̶и̶в̶е̶т̶` | `x̲ax̲`, `5̶0̶30` |
| Beside an unmarked operator: three letters, a digit or a marked space | `y̶e̶s̶ - no`, `5̶0̶ → 30`, `i̶s̶ ̶i̶t̶ - no` | `A̲x̲ = b̲` |
| U+0338, unless it negates a sign | `t̸h̸i̸s̸` | the slash of `≠` or `∉` |

- A lone marked character keeps its mark, even if it was struck out, as in `5̶ 3`.
- A real word or a term loses its marks if they're on all of its letters, as in `x̲x̲`, `A̲x̲` by itself or
  `A̲B̲C̲ = 1`. So does a formula whose operators are marked too.
- A word is a run of letters and digits on one level. So `a̶r̶e̶a̶²` is read, and so is the start of `k̲x̲'aan`,
  since an ASCII apostrophe ends a word. Part of a word, as in `u̶n̶happy`, keeps its marks, and so does
  part of a run of Chinese or Thai.
- An operator is what it is for styled letters, so dashes, slashes, exponents and a function's brackets
  count, and punctuation may come between. So `n̶o̶ - yes` stays, and `c̶a̶n̶'̶t̶ - no` keeps the mark on its `t`.
  A short word does lose its marks if flipping takes it away from its operator, and leaves it showing
  decoration.
- A slashed `=` or `<` can't be told from `≠` or `≮`, so it keeps its slash and cuts its phrase in two. A
  sign that your table reads as a letter, such as `∃`, loses it if that letter ends up beside a marked one.
- A marked letter counts as an accented one while its mark is on. So `𝐜̲ 𝐚̲ 𝐟̲ e̲` is found to be decoration,
  but gives `caf e`, as `𝐜 𝐚 𝐟 e` does.
- An unmarked divider parts two phrases, even if it's dropped. So `𝐡̲•𝐞̲•𝐲̲` gives `hey` with an overlay span
  for each letter, and `𝐨̶•̶𝐥̶•̶𝐝̶` gives `old` with just one.
- Only combining marks count. Nothing is normalized, so `ḇ` and `ø` aren't marked.
- A line can be built so that each phrase only becomes decoration once the one before it is cleaned. If
  it's still changing after eight passes, its lone characters and short terms lose their marks too, with
  spans as usual. That keeps the time in step with the text.

### Speed and memory

We measured about 40 MB a second on heavily decorated posts. A line that has a fancy letter needs about
80 bytes of memory for each character while it's being cleaned, and up to 120 if it's all flipped numbers.
Rows with dividers cost a little more than those with spaces. If just a divider parts a phrase from a lone
letter or a row, its line's result is judged too, which takes about three times as long and twice the
memory. The same goes for a line that has a keycap's mark on a fancy digit.

Struck-out text goes at about 15 MB a second, or 5 if it's in fancy letters too and some marks stay, or 1
if it's built to need every pass. It takes up to about 200 bytes of memory for each character. A cleaner
with no overlays pays for none of this.

## The proofs and the tests in detail

promises.stet has the terms of the proofs as the compiler reads them.

### What a span's text is proved to be

- It's read backwards if its table is flipped, and `was_flipped` and `was_spaced` tell the truth.
- Accents stay, and a flipped span moves what's raised or lowered without changing it.
- All that's dropped is emoji selectors, spaces with nothing visible on them, and dividers.
- A divider is only dropped if it's all that's between two lone letters or digits, which are both in its
  span's source, and the same sign comes again on the far side of one of them. It's never a plain
  `. , : ; ? ! ' " ( ) [ ] { }`, nor an operator such as `+`, nor one such as `-` next to a styled letter.

### What every span is proved to leave alone

In this list, a word is a run of letters and digits that are all raised, all lowered or all full-size.
So `10²` is two words, and so is `2.5𝑥`. A word also ends where a script with no spaces, such as Chinese,
Japanese or Thai, meets one that has them, as in `你好ok`. Korean goes with Chinese here, and a borrowed
character goes with the letter that it stands for. So if a table reads `山` as W, `富士山` is two words, and
it's only tested that the `山` stays.

- A word whose one letter is styled, such as `𝑥` or `2𝑥`, with only spaces and punctuation between it
  and an operator on its line. That leaves out a list's bullet, and a hyphen that touches two words.
- A raised word that touches a digit before it, or that starts with a digit and has only spaces and
  punctuation between it and an unraised one before it. No table can exempt the `²` of `10²`. Nothing more
  is proved about a number's value.
- A word of two or more characters, all from one script other than Latin, some or all of which your
  tables borrow. That leaves out words with raised or lowered letters.
- Such a word of just one character, even in a row, if its line has real writing in that script. This is
  only proved of spans that aren't flipped.
- A word of two or more characters that has nothing fancy, and has a letter that no table lists.

A flipped span has two exceptions to that list:

- It may take in a word that's all letters which a flipped table reads as digits, if the line has no real
  writing in their script.
- It may carry an exponent or an index that touches the start of a word, and has a space, punctuation,
  an operator or the start of the line before it.

It only gets them if it also holds a word or a row that could be decoration: one that has a styled or
borrowed character, and isn't all from one real script. So the sample tables leave `ㄥㄣㄥㄣㄥㄣ` by itself
as it is.

### What's proved of overlays

- They're refused for just the three reasons [above](#overlays).
- The text is exactly what the cleaner with no overlays makes of your source, with some of your overlays'
  marks left out and nothing else changed. So are the alphabets' spans, apart from their offsets in the
  source. A cleaner that took off no marks, or all of them, would meet this.

### How the rest is tested

- **What each character is,** and what a table makes of that. Letters, digits, spaces, scripts, raised
  letters and mathematical symbols are checked against Unicode for every character. Examples test the
  rest, such as dividers and styled letters, and how a line is cut into the characters that a person sees.
- **What's cleaned,** how far a phrase reaches, which table reads it and which spaces and dividers are
  closed up. Besides examples, generated phrases in each sample alphabet have to come back as they were.
  Random rows check that dividers are read as spaces are, and that they change nothing where they part no
  row. Every word of up to three letters is tried in a flipped sentence, in small letters and in capitals.
- **Upright numbers.** Random phrases and texts check that a tied number such as 7.5 keeps its spaces, and
  that a circled digit stays apart from one that isn't, with every kind of space and digit.
- **Flipped numbers.** Each has to come back in its place, with its value, sign and exponent, and be read
  whole or not at all. It has to take more than a doubtful word (`noʎ ㄥㄥ`) or another number to have digits
  read. Every number up to 999 is tried at each place in a phrase, and so are generated ones of several
  groups, and ones with signs and exponents.
- **The rest of what's kept:** a letter beside a hyphen that touches two words (`𝑥-𝑦`), or beside an
  operator that a table uses as a letter (`∀ 𝑥`); a letter that's parted from its operator by another
  word (`= 2.5𝑥`, `= 𝑟²ℎ`, `∫₀¹ 𝑥`); exponents on letters or brackets (`x²`); indexes (`H₂O`, `101₂`);
  short terms (`𝑃𝑉`); differentials; the operator that protects a term; names after `@` and `#`; keycaps;
  other real words of one letter, and the rest of their row; real words with plain digits or Latin letters
  in them; a script's own numbers, where no table borrows their digits (`٢٠`); real Latin words that a
  table can spell (`ɔdɔ`); and phonetic spellings.
- **Which marks come off.** Besides examples, every short line of a few characters is compared with a
  plain model of the rules.
- **The overlay spans,** and the source offsets of the alphabets' spans beside them. Randomly marked texts
  check that each character that loses a mark is in a span of that overlay, that such a span holds nothing
  else but spaces, that the spans are in order and that nothing outside them changes.
- **A second cleaning** is tried on every short text of a few pieces, on random texts and with random
  tables, both with overlays and without.
- **Tables and time.** Examples test which tables are refused and what the sample tables say. Very long
  lines of each kind have to finish within a time limit.
