// Helpers for the other modules' tests.
import ./answers { Answer }
import ./content { Content, Section, Tile }
import ./grid { Frame, Grid, Square }

// Returns the grid that has these rows, where a dot is an empty square.
pub fn drawn(rows: [Str]) -> Grid {
  var grid = Grid {}
  for row, line in rows {
    for column, letter in line.char_list() {
      if letter != '.' { grid.letters[Square { row, column }] = letter }
    }
  }

  grid
}

// Returns the answers for these words, which have no clues.
pub fn listed(words: Str) -> List<Answer> {
  answers.parse(words.replace(" ", "\n"), :optional) catch _ { panic("a sample has a mistake") }
}

pub const party_list: Str = embed "../examples/retirement.txt"

pub fn party() -> List<Answer> {
  answers.parse(party_list, :required) catch _ { panic("the example has a mistake") }
}

// Generated words use few letters, so that they cross often and are easily confused.
pub type FewLetters = a | b | c | d

pub data ShortWord {
  first: FewLetters,
  second: FewLetters,
  third: FewLetters?,
  fourth: FewLetters?,
}

// Returns the different words among these, and at most `limit` of them.
pub fn generated(first: ShortWord, rest: [ShortWord], limit: Size) -> List<Answer> {
  var words = List<Text>()
  for word in [first] + rest {
    words.push_unique(
      "{word.first.name}{word.second.name}{word.third?.name else ""}{word.fourth?.name else ""}"
    )
  }

  listed(words.first_items(limit).join(" "))
}

// Returns a sheet whose grid has only two squares, in opposite corners, and both have this number.
pub fn sheet_with(width: Int, height: Int, sections: [Section], number: Int = 12) -> Content {
  corners = [Square { row: -3, column: 5 }, Square { row: height - 4, column: width + 4 }]
  Content {
    title: "Title",
    subtitle: "Answer key",
    frame: Frame.around(corners[0]).including(corners[1]),
    tiles: corners.map(square => Tile { square, number, letter: 'W' }),
    sections,
    item_kind: :clue,
    least_column_width: 160.0,
  }
}
