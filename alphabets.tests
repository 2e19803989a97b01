import unicode

test "the tables agree with Unicode, wherever it says what a character is a form of" {
  for alphabet in all.filter(each => not each.is_flipped) {
    plain = alphabet.plain.char_list()
    for at, c in alphabet.fancy.char_list() {
      usual = unicode.nfkc("{c}")
      if c == 'ᵠ' {
        expect plain[at] == 'q'
      } else if usual != "{c}" {
        expect usual == "{plain[at]}"
      }
    }
  }
}
