// Cleans a few posts, and says what each stretch of decoration was.

import ../alphabets
import ../overlays
import ../plainly { Alphabet, Cleaner }

// Any alphabet can be added by listing its letters, and what they stand for.
const squared = Alphabet {
  style: "squared",
  fancy: "🄰🄱🄲🄳🄴🄵🄶🄷🄸🄹🄺🄻🄼🄽🄾🄿🅀🅁🅂🅃🅄🅅🅆🅇🅈🅉",
  plain: "ABCDEFGHIJKLMNOPQRSTUVWXYZ",
}

const posts: List<Text> = [
  "𝐁𝐢𝐠 𝐧𝐞𝐰𝐬: ᴡᴇ ᴀʀᴇ ʜɪʀɪɴɢ",
  "🅂 🄰 🄻 🄴 today, ¡ʇno ssᴉɯ ʇ,uop",
  "𝑅𝑒𝑚𝑒𝑚𝑏𝑒𝑟 that 𝐸 = 𝑚𝑐², and 10³ isn't 103. Привет!",
  "★ⓝ★ⓔ★ⓦ★ ʟ♥ᴏ♥ᴠ♥ᴇ songs",
  "𝐒̲𝐚̲𝐥̲𝐞̲: f̶i̶f̶t̶y̶ thirty",
]

fn main() {
  cleaner = Cleaner(alphabets.all + [squared]).with_overlays(overlays.all)
  for post in posts {
    cleaned = cleaner.clean(post)
    Console.print(cleaned.text)
    for span in cleaned.spans {
      plain = cleaned.text[span.start..span.end]
      Console.print("  {span.style}: {plain} (was {post[span.source_start..span.source_end]})")
    }

    for span in cleaned.overlay_spans {
      Console.print("  {span.style}: {cleaned.text[span.start..span.end]}")
    }
  }
}
