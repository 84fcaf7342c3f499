// Helpers for the other modules' tests.
import ./grid { Grid, Square }

// Returns the grid that has these rows, where a dot is an empty square.
pub fn drawn(rows: [Str]) -> Grid {
  var grid = Grid {}
  for row, line in rows {
    for column, letter in line.char_list() {
      if letter != '.' { grid.letters[Square { row, column }] = letter }
    }
  }

  grid
}
