# plainly

A Stet package that turns decorative Unicode lettering (𝐛𝐨𝐥𝐝, ⓒⓘⓡⓒⓛⓔⓓ, sᴍᴀʟʟ ᴄᴀᴘs, uʍop ǝpᴉsdn) into
ordinary text that search and screen readers can use, and records the emphasis as spans. It spares
formulas, exponents and words in real scripts.

Add it with `stet add DIR local/plainly`, where DIR is this folder. Then:

```stet
import local/plainly { Alphabet, Cleaner }
import local/plainly/alphabets

fn main() {
  squared = Alphabet { style: "squared", fancy: "🄴🄽🅆", plain: "ENW" }
  cleaner = Cleaner(alphabets.all + [squared])

  post = "🄽 🄴 🅆: 𝐸 = 𝑚𝑐², plɹoʍ ollǝɥ"
  cleaned = cleaner.clean(post)
  Console.print(cleaned.text)  // NEW: 𝐸 = 𝑚𝑐², hello world

  for span in cleaned.spans {
    plain = cleaned.text[span.start..span.end]
    original = post[span.source_start..span.source_end]
    Console.print("{span.style}: {plain} from {original}")  // squared: NEW from 🄽 🄴 🅆, and so on
  }
}
```

demo/main.stet is a longer example.

## Tables and spans

An `Alphabet` pairs each character of `fancy` with the one at the same position in `plain`. Set
`is_flipped` if its text runs backwards. List the ordinary letters that it uses too, such as the `u`
that's an upside-down `n`, and put all the variants of one style in one table. If several tables could
have written a word, the first one reads it. `Cleaner(…)` fails with a `TableError` that names the
table and what's wrong with it. The module `alphabets` has ten common tables, and none is used unless
you pass it.

`clean` can't fail. Each `Span` has its table's `style`, byte offsets in the cleaned text (`start`,
`end`) and in the source (`source_start`, `source_end`), and `was_flipped` and `was_spaced`.

## What counts as decoration

| | Cleaned | Kept |
|-|-|-|
| Styled letters: two or more, or one that's in a longer word | `𝐇𝐢`, `ℍello` | `𝑥`, `ℝ`, `𝑛th` |
| Beside an operator: four or more, or three beside `-`, `/` and the like | `𝐥𝐨𝐯𝐞 +`, `𝐚𝐧𝐝/𝐨𝐫` | `𝑃𝑉 = 𝑛𝑅𝑇`, `𝑑𝑦/𝑑𝑥`, `𝑓(𝑥)` |
| Raised or lowered letters that stand apart | `ᵗᵒᵖ ¹⁰` | `10²³`, `10 ²³`, `H₂O`, `1ˢᵗ` |
| Borrowed letters: two different ones, in a word that its table can spell | `ᴛʜᴇ`, `ollǝɥ` | `noʎ`, `ɔdɔ`, `/ɹʌn/`, `привет` |
| Three or more letters, with one space after each | `𝐡 𝐞 𝐲`, `o l l ǝ ɥ` | `𝑥 𝑦`, `① ② ③`, `𝑎 𝑏 𝑐 = 1` |

A word that's too short to judge is cleaned if it's in a phrase with decoration in the same alphabet,
as in `𝐈 𝐚𝐦 𝐚 𝐜𝐚𝐭` and `noʎ ǝʌol I`, unless it's a lone letter beside an operator. There's no
dictionary, so some cases can go either way, and NOTES.md says which way they go.

Time grows in step with the text. We measured about 45 MB a second on heavily decorated posts. A line
that has a fancy letter needs about 80 bytes of memory for each character while it's being cleaned.

## What's proved, and what's tested

Proved, for every call that returns:

- The spans are in order, don't overlap and lie inside both texts. Everything outside them is the
  source, byte for byte. (That the stretches to be replaced come in order is checked on every call.)
- A word that's raised and starts with a digit is marked to be kept, if the word before it ends in a
  digit that isn't raised.
- The rule that judges a word says to keep it, whenever it's told that the word is a lone styled letter
  beside an operator, or is in a real script.
- No phrase that's chosen for cleaning holds a word that's marked to be kept, and every word that's
  marked as decoration is in such a phrase.

Only tested: finding the words, operators and scripts, telling which characters are raised, and turning
a phrase into plain text. So the promises as a whole are tested, on examples and on random texts: that
lone letters, raised digits and real words come through, that each span's text is what its source reads
as, and that a second cleaning changes nothing. The last is tried with random tables too. It isn't
proved that `clean` never panics.
