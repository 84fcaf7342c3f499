// Chooses what goes on the sheets that are printed: a puzzle, and its key.
import ./grid { Direction, Square }
import ./page { Content, Item, Section, Tile }
import ./puzzle { Entry, Puzzle }

const clue_column_width = 160.0
const answer_column_width = 115.0

fn numbered_tiles(puzzle: Puzzle) -> List<Tile> {
  var numbers = Map<Square, Int>()
  for at, square in puzzle.numbered { numbers[square] = at + 1 }
  puzzle.grid.letters.keys().sorted().map(square => Tile { square, number: numbers.get(square) })
}

fn across_and_down(puzzle: Puzzle, text_of: fn(Entry) -> Text) -> List<Section> {
  Direction.all.map(direction => {
    entries = puzzle.entries.filter(entry => entry.direction == direction)
    items = entries.map(entry => Item { label: "{entry.number}", text: text_of(entry) })
    Section { heading: direction.heading, items }
  })
}

// The lengths aren't split, or left on a line by themselves.
fn clue_of(entry: Entry) -> Text {
  entry.answer.clue + " {entry.answer.enumeration()}".replace(" ", "\u{a0}")
}

pub fn crossword(puzzle: Puzzle, title: Str) -> Content {
  Content {
    title,
    subtitle: "",
    frame: puzzle.grid.frame(),
    tiles: numbered_tiles(puzzle),
    sections: across_and_down(puzzle, clue_of),
    least_column_width: clue_column_width,
  }
}

pub fn key(puzzle: Puzzle, title: Str) -> Content {
  left_out = Section {
    heading: "Couldn't place",
    items: puzzle.left_out.map(answer => Item { text: answer.typed }),
  }

  Content {
    title,
    subtitle: "Answer key",
    frame: puzzle.grid.frame(),
    tiles: numbered_tiles(puzzle)
      .map(tile => Tile { ..tile, letter: puzzle.grid.letters[tile.square] }),
    sections: across_and_down(puzzle, entry => entry.answer.typed) + [left_out],
    least_column_width: answer_column_width,
  }
}
