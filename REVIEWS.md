# Reviews

## 2027-01-09, at bbf076c

I called the library from a small program, with the sample alphabets and overlays, and with tables of
Greek, Cyrillic, Thai, Chinese and mirrored lookalikes. Besides some 300 texts by hand, these found
nothing:

- 956,000 lines of translated messages in 171 languages came back unchanged.
- 3 million random texts didn't change on a second cleaning.
- In 400,000 randomly marked texts, nothing changed outside the spans.
- 376,000 texts with no row came out just as they did before dividers were added.
- 60,000 repetitive lines of 60,000 characters had no panic, and none took half a second. Five kinds of
  line took time about in step with their length, up to 4 million characters.

I also put 1,292 English clauses into four alphabets and read them back. About 1% were read only in
part.

### Bugs, worst first

1. **A circled list number is merged into the number after it.** With the sample alphabets,
   `①５００円` ("item 1: 500 yen") gives `1500円`. So `②１２月` gives `212月`, `①𝟓𝟎% 𝐨𝐟𝐟` gives `150% off`,
   and `②3days` gives `23days`. The circled digit should stay, as it does in `①100円` and `１０①`, or at
   least stay apart. The amount is now wrong, and NOTES.md's rule 2 is that numbers keep their value.
   This is an ordinary way to write a list in Japanese.
2. **A real word of one letter is closed up with the Greek symbols around it.** With the table
   `Alphabet { style: "lookalike", fancy: "αкω", plain: "akw" }`, the Russian `от α к ω` ("from α to ω")
   gives `от akw`. With the whole of that common alphabet (`αв¢∂єƒgнιנкℓмησρqяѕтυνωχуz` for a to z),
   `если ρ в σ раз больше` gives `если pbo раз больше`. Both should come back unchanged. SPEC.md says that
   words in a real script stay untouched. Rule 3's exceptions are only for flipped tables, and for lines
   with no other writing in that script.
3. **A short term in borrowed letters is cleaned beside an operator.** With that whole alphabet,
   `v = ℓω` gives `v = lw`. With the sample ones, `ᴀʙ = 1` gives `ab = 1`. Both should be kept, as
   `𝐚𝐛 = 1` is. README.md's table asks for four letters beside an operator, and SPEC.md spares the
   symbols of formulas.
4. **A phonetic spelling with a tone letter is turned over.** With the sample alphabets, `[pɔɹ˥]` gives
   `[Lrcd]`, and `/ʍʌ˥/` gives `/Lvw/`. They should be kept, as `[pɔɹ]` is. NOTES.md keeps a word between
   brackets or slashes whose fancy letters are all phonetic, and `˥` is the IPA's letter for a high tone.
5. **A name that starts with an underscore is turned over.** With the sample alphabets, `@_bob ollǝɥ`
   gives `@_hello qoq`, and `plɹoʍ ollǝɥ @_bob` gives `qoq_@ hello world`. They should give `@_bob hello`
   and `hello world @_bob`. README.md says that a name after an `@` is upright, and the first now
   mentions someone else.

### For the owner to decide

These follow from README.md or NOTES.md, but could hurt a user. All use the sample alphabets.

- **Upright numbers between flipped words change their value.** `ɹǝʌo 10:30 ʇɐ ʇǝǝɯ` gives
  `meet at 03:01 over`, and `ʎɐpoʇ $16.99 ʇsoɔ` gives `cost 66.91$ today`.
- **Flipping can make a power.** `0Ɩ ɐǝɹɐ²` gives `area 10²`.
- **A flipped date or score is torn apart if its last group has only 0, 6, 8 and 9.**
  `60-90-9ᄅ0ᄅ sᴉ ǝʇɐp ǝɥʇ` gives `60-90-the date is 2026`, and `0-Ɛ sɐʍ ǝɹoɔs ǝɥʇ` gives
  `0-the score was 3`. Such a number by itself is left unread at the wrong end, so the flipped "meet me at
  6" gives `9 meet me at`.
- **Upright words next to a flipped phrase are turned over, unless they're on the short list.**
  `WOW plɹoʍ ollǝɥ` gives `hello world MOM`, and `oops plɹoʍ ollǝɥ` gives `hello world sdoo`.
- **Lists are closed up.** `ビタミンＡ・Ｃ・Ｅ` gives `ビタミンACE`, though `・` does a comma's job in Japanese.
  `ᴀ/ʙ/ᴄ ᴛᴇsᴛ` gives `abc test`, and `𝐕𝐢𝐭𝐚𝐦𝐢𝐧𝐬 𝐀 𝐁 𝐂` gives `Vitamins ABC`.
- **A product is closed up if a number parts it from its operator.** `𝑦 = 2•𝑎•𝑏•𝑐` gives `𝑦 = 2•abc`.
- **A dash, a bar or a star beside a row keeps all of it from search.** `𝐒•𝐀•𝐋•𝐄 - today`,
  `𝐒•𝐀•𝐋•𝐄 | 𝐍•𝐎•𝐖` and `*𝐒•𝐀•𝐋•𝐄*` are kept. So is `~ʟ~ᴏ~ᴠ~ᴇ~`, though `★ⓗ★ⓔ★ⓨ★` is read.
- **Emoji that Unicode calls mathematical aren't dividers.** `𝐒↔️𝐀↔️𝐋↔️𝐄` and `𝐒◽𝐀◽𝐋◽𝐄` are kept.

## 2027-01-09, a second review, at 8a28586

The code is the same as above, and its five bugs are still open. I looked at users' own tables, numbers
beside spaced-out words, paired marks, emoji and invisible characters. Besides some 500 texts by hand:

- I wrote 26 more tables, such as script, squared, currency, Cyrillic and mirrored ones. With each of 22
  of them added to the samples, 945,000 lines of translated messages came back unchanged.
- Of 16 million random texts in those tables, with overlays, rows and odd characters, three changed on a
  second cleaning. All three are bug 3.
- In 1.6 million such texts, the overlay spans' sources held as many marks as came off, and giving each
  table twice changed nothing. Samples of them were cleaned alike alone and as lines of one text.
- 47,000 lines of 60,000 characters, each made of two long repeats, had no panic, and none took half a
  second.
- I tried 8,560 punctuation marks and symbols as dividers. None that was dropped has the name of a
  sentence's mark, apart from specialist signs such as APL's and SignWriting's.

### Bugs, worst first

All use the sample alphabets.

1. **Separate numbers run together after a spaced-out word.** `𝐒 𝐈 𝐙 𝐄 𝐒  𝟕 𝟕.𝟓 𝟖` gives `SIZES 77.58`,
   `𝐀 𝐃 𝐃  𝟏 𝟏/𝟐` gives `ADD 11/2`, and `𝐖 𝐎 𝐍  𝟔-𝟒 𝟔-𝟑` gives `WON 6-46-3`. The flipped `ϛ˙ㄥ ϛ˙9  ǝ z ᴉ s`
   gives `size 6.57.5`. They should keep `7 7.5 8`, `1 1/2`, `6-4 6-3` and `6.5 7.5`, as the first and third
   do if a word such as `𝐨𝐧𝐥𝐲` or `𝐭𝐨𝐝𝐚𝐲` comes next. These numbers aren't spaced out, and NOTES.md says
   that numbers keep their value, and that a letter which a sentence's mark ties to another word isn't in
   a row. Words go the same way: `𝐇 𝐄 𝐘 𝐈'𝐦` gives `HEYI'm`.
2. **Brackets at the ends of a flipped phrase come out unmatched.** Each of these is just what the sample
   table makes of the right answer, and `(ǝɹǝɥʇ) ollǝɥ` does give `hello (there)`.

   | Input | Right answer | What it gives |
   |-|-|-|
   | `((plɹoʍ) ollǝɥ)` | `(hello (world))` | `hello (world)))` |
   | `(plɹoʍ (ollǝɥ))` | `((hello) world)` | `(((hello) world` |
   | `(plɹoʍ) ƃᴉq [ollǝɥ]` | `[hello] big (world)` | `(hello] big (world]` |
   | `plɹoʍ <ollǝɥ>` | `<hello> world` | `hello> world>` |

   In the first two, the result doesn't even have as many opening brackets as closing ones, though the
   input did. Plain quotes and stars are parted too: `plɹoʍ "ollǝɥ"` gives `hello" world"`.
3. **A second cleaning changes a text that had a keycap on a styled digit.** A bold generator makes
   U+1D7CF, U+FE0F and U+20E3 of the emoji 1️⃣. With that digit, `𝐒𝐭𝐞𝐩 𝟏️⃣ᵐⁱˣ` gives `Step 1⃣ᵐⁱˣ`, and
   cleaning that gives `Step 1⃣mix`. SPEC.md says that cleaning the result again changes nothing, so
   either answer would do if the first cleaning gave it and it then stayed. It's rare, since a raised word
   had to touch the keycap in every case that I saw.

### For the owner to decide

These follow from README.md or NOTES.md, or neither rules them out, but they could hurt a user.

- **Circled numbers side by side become one number.** `問①②` ("questions 1 and 2") gives `問12`, and
  `①②のどちらか` ("either 1 or 2") gives `12のどちらか`. Unlike the first review's bug 1, this is the rule that
  reads `ⓣⓞⓟ ①⓪`.
- **A circled sign or label is glued to its word,** which search could find before. `ⒸNintendo` gives
  `CNintendo`, `Ⓜ️Bastille` gives `MBastille`, and `ⓐapple ⓑbanana` gives `aapple bbanana`.
- **The one visible space between words can be lost.** If `𝐡𝐞𝐲 𝐲𝐨𝐮` has a zero-width or hair space between
  the letters of each word, it gives `heyyou`.
- **A flipped `<`, `>` or `≥` leaves its number.** The flipped "<5 minutes left", `ʇɟǝl sǝʇnuᴉɯ ϛ>`, gives
  `5 minutes left>`. Flipping can also make a decimal of a list's number: `1.sʇɐɔ ϛ` gives `1.5 cats`.
- **Common formulas lose their last term.** `∬𝑓(𝑥,𝑦)𝑑𝑥𝑑𝑦` gives `∬𝑓(𝑥,𝑦)dxdy`, `𝐴 = ½ 𝑏ℎ` gives `𝐴 = ½ bh`,
  and `𝟏𝟐𝐱𝐲 + 𝟑𝐱 = 𝟎` gives `12xy + 𝟑𝐱 = 𝟎`.
- **Markup is taken for text.** `<b>plɹoʍ</b> ollǝɥ` gives `<b>hello <q/>world`, and the quoted
  `> 𝐈 𝐚𝐦 𝐡𝐞𝐫𝐞` keeps its `𝐈`. README.md doesn't say to take markup out first.
- **Only some names are upright.** `＠bob ollǝɥ`, with a wide `＠`, gives `＠hello qoq`. An address between
  flipped words is turned over too: `ollǝɥ u/bob ǝɥʇ` gives `the qoq/n hello`.
- **Small capitals stay fancy around some European letters.** `ꜱᴛʀᴀßᴇ` and `ᴄœᴜʀ` are kept. So is `ᴄᴀꜰé` if its
  accent is the separate U+0301, though it's read if the `é` is one character.
- **NOTES.md doesn't list every reason to refuse a table.** A mirrored one can't swap `/` and `\`, and one
  that reads `¡` as `i` can't be used with the samples. Both errors do name the table and the character.

## Since those reviews

Bugs 1, 2 and 5 of the first review are fixed, and so are bugs 1 and 3 of the second, as far as the text
can settle them. The owner chose to leave the other findings as they are, and README.md or NOTES.md gives
each as a limit.
