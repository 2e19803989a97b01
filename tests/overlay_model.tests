// Compares what comes off with a slow, plain reading of the rules, on every short line of a few
// characters. There's one overlay, and nothing fancy.

import ./helpers { check }
import ./overlay_helpers { cleaner }

data Cell { c: Char, is_marked: Bool }

fn is_in_word(cells: [Cell], at: Int) -> Bool { cells.get(at)?.c is some('a' | '1') }

fn is_marked_space(cells: [Cell], at: Int) -> Bool {
  cells.get(at) == Cell { c: ' ', is_marked: true }
}

// Walks in the direction of `step`, as far as the next word.
fn finds_operator(cells: [Cell], from: Int, step: Int) -> Bool {
  var at = from
  while cells.get(at) is some(cell) and not is_in_word(cells, at) {
    if cell == (Cell { c: '=', is_marked: false }) { return true }
    at += step
  }

  false
}

fn counts(cells: [Cell], at: Int) -> Bool {
  if cells.get(at)?.is_marked != true { return false }
  if not is_in_word(cells, at) { return true }

  var first = at, last = at
  while is_in_word(cells, first - 1) { first -= 1 }
  while is_in_word(cells, last + 1) { last += 1 }

  word = cells[first..last + 1]
  is_term = word.size <= 2
    and word.all(cell => cell.c == 'a')
    and (finds_operator(cells, first - 1, -1) or finds_operator(cells, last + 1, 1))
    and not (is_marked_space(cells, first - 1) or is_marked_space(cells, last + 1))
  word.all(cell => cell.is_marked) and not is_term
}

fn finds_pair(cells: [Cell], from: Int, step: Int) -> Bool {
  var at = from
  while counts(cells, at) or cells.get(at)?.c == ' ' {
    if counts(cells, at) and counts(cells, at + step) { return true }
    at += step
  }

  false
}

fn typed(cells: [Cell]) -> Text {
  cells.map(cell => if cell.is_marked { "{cell.c}\u{332}" } else { "{cell.c}" }).join("")
}

test "the marks that come off are those that the rules say" {
  set_time_limit(120s)
  kinds = each("a =", "a1 !")
    .char_list()
    .flat_map(c => [false, true].map(is_marked => Cell { c, is_marked }))
  var lines: List<List<Cell>> = [[]]
  while lines.size * kinds.size < 100_000 {
    lines = lines.flat_map(line => kinds.map(kind => line + [kind]))
    for cells in lines {
      left = List.filled_by(cells.size, at => {
        is_off = counts(cells, at) and (finds_pair(cells, at, -1) or finds_pair(cells, at, 1))
        Cell { ..cells[at], is_marked: cells[at].is_marked and not is_off }
      })

      check(cleaner.clean(typed(cells)).text == typed(left), typed(cells))
    }
  }
}
