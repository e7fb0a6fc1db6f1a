// This gives every line to the CSV reader. It returns none if that refuses the line.
fn plain_cells(source: Str) -> List<Text>? {
  strict = csv.repair(source, ',', csv.Leniency { trim_around_quotes: true })
  rows = csv.rows(strict, ',') catch _ { return none }
  var cells = List<Text>()
  for row in rows {
    for cell in row {
      if not unicode.trim(cell).is_empty() { cells.push(unicode.trim(cell)) }
    }
  }

  cells
}

fn expect_plain_cells(source: Str) {
  if plain_cells(source) is some(cells) {
    expect read_cells(1, source) == cells
  } else {
    expect read_cells(1, source) fails Mistake { .. }
  }
}

test "a line has the cells that the CSV reader finds" (text: Text) {
  for line in text.lines() { expect_plain_cells(line) }
}

test "that holds for every three of the characters that could mean something to it" {
  odd = ["", "a", ",", " ", "\t", "\"", "\r", "\\", "#", ";", "\u{0}", "\u{a0}", "\u{feff}"]
  for first in odd {
    for second in odd {
      for third in odd { expect_plain_cells("{first}{second}{third}") }
    }
  }
}
