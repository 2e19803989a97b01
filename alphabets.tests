import unicode
import ./characters

test "the tables agree with Unicode, wherever it says what a character is a form of" {
  for alphabet in all.filter(each => not each.is_flipped) {
    plain = alphabet.plain.char_list()
    for at, c in alphabet.fancy.char_list() {
      usual = unicode.nfkc("{c}")
      if c == 'ᵠ' {
        expect plain[at] == 'q'
      } else if alphabet != small_capitals {
        expect usual == "{plain[at]}"
      }
    }
  }
}

// Unicode doesn't say what a turned letter is a form of, so these are written out a second time, in
// pairs.
test "each upside-down form reads as the character that it looks like" {
  expect pairs_of(upside_down)
    == "ɐa qb ɔc pd ǝe ɟf ƃg ɥh ᴉi ɾj ʞk ll ɯm un oo dp bq ɹr ss ʇt nu ʌv ʍw xx ʎy zz "
      + "∀A ꓭB ƆC ᗡD ƎE ℲF ⅁G HH II ſJ ꓘK ⅂L WM NN OO ԀP ΌQ ᴚR SS ⊥T ∩U ΛV MW XX ⅄Y ZZ "
      + "00 Ɩ1 ᄅ2 Ɛ3 ㄣ4 ϛ5 96 ㄥ7 88 69 "
      + "¡! ¿? ˙. ', ,' „\" ‾_ ⅋& () )( [] ][ \{} }\{ <> >< "
      + "ıi ʃl ᵷg ˥L ┴T \u{5df}l \u{5e4}G"
}

test "each small capital reads as its letter" {
  expect pairs_of(small_capitals)
    == "ᴀa ʙb ᴄc ᴅd ᴇe ꜰf ɢg ʜh ɪi ᴊj ᴋk ʟl ᴍm ɴn ᴏo ᴘp ꞯq ʀr ꜱs ᴛt ᴜu ᴠv ᴡw xx ʏy ᴢz ғf ǫq ss"
}

fn pairs_of(alphabet: Alphabet) -> Text {
  fancy = alphabet.fancy.char_list()
  plain = alphabet.plain.char_list()
  List.filled_by(fancy.size, at => "{fancy[at]}{plain[at]}").join(" ")
}

test "every raised or lowered form is known to be so" {
  expect superscript.fancy.chars.all(c => characters.level_of(c) is :raised)
  expect subscript.fancy.chars.all(c => characters.level_of(c) is :lowered)
}
