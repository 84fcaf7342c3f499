// Helpers for the other modules' tests.
import ./answers { Answer }
import ./grid { Grid, Square }

// Returns the grid that has these rows, where a dot is an empty square.
pub fn drawn(rows: [Str]) -> Grid {
  var grid = Grid {}
  for row, line in rows {
    for column, letter in line.char_list() {
      if letter != '.' { grid.letters[Square { row, column }] = letter }
    }
  }

  grid
}

// Returns the answers for these words, which have no clues.
pub fn listed(words: Str) -> List<Answer> {
  answers.parse(words.replace(" ", "\n"), :optional) catch _ { panic("a sample has a mistake") }
}
