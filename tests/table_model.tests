// Reads text straight from a table. It shares no code with the package, so that it can check it.

import unicode
import ../plainly { Alphabet }

// Unicode joins the ᄅᄅ of a flipped 22, which is two digits.
pub fn graphemes_of(source: Str) -> List<Text> {
  var all = List<Text>()
  for grapheme in unicode.graphemes(source) {
    var rest = grapheme
    while rest.starts_with("ᄅᄅ") {
      all.push("ᄅ")
      rest = rest.trim_prefix("ᄅ")
    }

    all.push(rest)
  }

  all
}

// Reads a span's source straight from a table, a grapheme at a time.
pub fn read_by(alphabet: Alphabet, source: Str) -> Text {
  fancy = alphabet.fancy.char_list()
  plain = alphabet.plain.char_list()
  letters = graphemes_of(source).map(grapheme => {
    chars = grapheme.char_list()
    at = fancy.find(chars[0]) else return "{grapheme}"

    // A flag, or anything with a skin tone, isn't the character that it starts with.
    if chars[1..].any(c => c is not '\u{301}' | '\u{308}' | '\u{fe0f}' | '\u{200d}') {
      return "{grapheme}"
    }

    "{plain[at]}" + grapheme[chars[0].utf8_size()..].replace("\u{fe0f}", "")
  })

  (if alphabet.is_flipped { letters.reversed() } else { letters }).join("")
}
