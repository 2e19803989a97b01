// Checks that a second cleaning changes nothing.

import ../plainly { Cleaner }
import ./helpers { check }

pub fn expect_settled(few: [Text], cleaner: Cleaner) {
  var texts: List<Text> = [""]
  for _ in 0..5 {
    texts = texts.flat_map(text => few.map(piece => text + piece))
    for source in texts {
      check(cleaner.clean(cleaner.clean(source).text).spans.is_empty(), source)
    }
  }
}
