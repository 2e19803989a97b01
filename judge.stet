// Decides whether a word is decoration.

import ./lettering { Lettering, Styled, alphabet_of, lettering_of }
import ./lines { Line }
import ./tables { AlphabetId, Tables }

// - `decoration` is always cleaned.
// - `doubtful` is cleaned only in the company of decoration in the same alphabet, as the 𝐚 of
//   𝐚 𝐜𝐚𝐭 is.
// - `neutral` shows no sign of decoration, but needn't interrupt any.
pub type Verdict = decoration | doubtful | neutral

pub data Judged { verdict: Verdict, alphabet: AlphabetId? }

pub fn judge_words(line: Line, tables: Tables) -> List<Judged> {
  line.words.map(word => {
    glyphs = line.glyphs_of(word)
    alphabet = alphabet_of(glyphs, tables)
    Judged { verdict: verdict_on(lettering_of(glyphs, alphabet)), alphabet }
  })
}

fn verdict_on(word: Lettering) -> Verdict {
  match word {
    :ordinary => :neutral
    :styled(styled) => if is_long_enough(styled) { :decoration } else { :doubtful }
  }
}

fn is_long_enough(word: Styled) -> Bool {
  // Two letters in different styles are likely a product, such as 𝐀𝑥.
  word.is_in_long_word or word.count >= if word.is_mixed { 3 } else { 2 }
}
