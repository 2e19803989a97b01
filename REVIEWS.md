# Reviews

## 2027-01-09, at bbf076c

I called the library from a small program, with the sample alphabets and overlays, and with tables of
Greek, Cyrillic, Thai, Chinese and mirrored lookalikes. Besides some 300 texts by hand, these found
nothing:

- 956,000 lines of translated messages in 171 languages came back unchanged.
- 3 million random texts didn't change on a second cleaning.
- In 400,000 randomly marked texts, nothing changed outside the spans.
- 376,000 texts with no row came out just as they did before dividers were added.
- 60,000 repetitive lines of 60,000 characters had no panic, and none took half a second. Five kinds of
  line took time about in step with their length, up to 4 million characters.

I also put 1,292 English clauses into four alphabets and read them back. About 1% were read only in
part.

### Bugs, worst first

1. **A circled list number is merged into the number after it.** With the sample alphabets,
   `①５００円` ("item 1: 500 yen") gives `1500円`. So `②１２月` gives `212月`, `①𝟓𝟎% 𝐨𝐟𝐟` gives `150% off`,
   and `②3days` gives `23days`. The circled digit should stay, as it does in `①100円` and `１０①`, or at
   least stay apart. The amount is now wrong, and NOTES.md's rule 2 is that numbers keep their value.
   This is an ordinary way to write a list in Japanese.
2. **A real word of one letter is closed up with the Greek symbols around it.** With the table
   `Alphabet { style: "lookalike", fancy: "αкω", plain: "akw" }`, the Russian `от α к ω` ("from α to ω")
   gives `от akw`. With the whole of that common alphabet (`αв¢∂єƒgнιנкℓмησρqяѕтυνωχуz` for a to z),
   `если ρ в σ раз больше` gives `если pbo раз больше`. Both should come back unchanged. SPEC.md says that
   words in a real script stay untouched. Rule 3's exceptions are only for flipped tables, and for lines
   with no other writing in that script.
3. **A short term in borrowed letters is cleaned beside an operator.** With that whole alphabet,
   `v = ℓω` gives `v = lw`. With the sample ones, `ᴀʙ = 1` gives `ab = 1`. Both should be kept, as
   `𝐚𝐛 = 1` is. README.md's table asks for four letters beside an operator, and SPEC.md spares the
   symbols of formulas.
4. **A phonetic spelling with a tone letter is turned over.** With the sample alphabets, `[pɔɹ˥]` gives
   `[Lrcd]`, and `/ʍʌ˥/` gives `/Lvw/`. They should be kept, as `[pɔɹ]` is. NOTES.md keeps a word between
   brackets or slashes whose fancy letters are all phonetic, and `˥` is the IPA's letter for a high tone.
5. **A name that starts with an underscore is turned over.** With the sample alphabets, `@_bob ollǝɥ`
   gives `@_hello qoq`, and `plɹoʍ ollǝɥ @_bob` gives `qoq_@ hello world`. They should give `@_bob hello`
   and `hello world @_bob`. README.md says that a name after an `@` is upright, and the first now
   mentions someone else.

### For the owner to decide

These follow from README.md or NOTES.md, but could hurt a user. All use the sample alphabets.

- **Upright numbers between flipped words change their value.** `ɹǝʌo 10:30 ʇɐ ʇǝǝɯ` gives
  `meet at 03:01 over`, and `ʎɐpoʇ $16.99 ʇsoɔ` gives `cost 66.91$ today`.
- **Flipping can make a power.** `0Ɩ ɐǝɹɐ²` gives `area 10²`.
- **A flipped date or score is torn apart if its last group has only 0, 6, 8 and 9.**
  `60-90-9ᄅ0ᄅ sᴉ ǝʇɐp ǝɥʇ` gives `60-90-the date is 2026`, and `0-Ɛ sɐʍ ǝɹoɔs ǝɥʇ` gives
  `0-the score was 3`. Such a number by itself is left unread at the wrong end, so the flipped "meet me at
  6" gives `9 meet me at`.
- **Upright words next to a flipped phrase are turned over, unless they're on the short list.**
  `WOW plɹoʍ ollǝɥ` gives `hello world MOM`, and `oops plɹoʍ ollǝɥ` gives `hello world sdoo`.
- **Lists are closed up.** `ビタミンＡ・Ｃ・Ｅ` gives `ビタミンACE`, though `・` does a comma's job in Japanese.
  `ᴀ/ʙ/ᴄ ᴛᴇsᴛ` gives `abc test`, and `𝐕𝐢𝐭𝐚𝐦𝐢𝐧𝐬 𝐀 𝐁 𝐂` gives `Vitamins ABC`.
- **A product is closed up if a number parts it from its operator.** `𝑦 = 2•𝑎•𝑏•𝑐` gives `𝑦 = 2•abc`.
- **A dash, a bar or a star beside a row keeps all of it from search.** `𝐒•𝐀•𝐋•𝐄 - today`,
  `𝐒•𝐀•𝐋•𝐄 | 𝐍•𝐎•𝐖` and `*𝐒•𝐀•𝐋•𝐄*` are kept. So is `~ʟ~ᴏ~ᴠ~ᴇ~`, though `★ⓗ★ⓔ★ⓨ★` is read.
- **Emoji that Unicode calls mathematical aren't dividers.** `𝐒↔️𝐀↔️𝐋↔️𝐄` and `𝐒◽𝐀◽𝐋◽𝐄` are kept.
