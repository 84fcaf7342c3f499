// Chooses what goes on the sheets that are printed: a puzzle, and its key.
import ./fill_in { FillIn }
import ./grid { Direction, Square }
import ./page { Content, Item, Section, Tile }
import ./puzzle { Entry, Puzzle }

const clue_column_width = 160.0
const answer_column_width = 115.0
const word_column_width = 88.0

fn numbered_tiles(puzzle: Puzzle) -> List<Tile> {
  var numbers = Map<Square, Int>()
  for at, square in puzzle.numbered { numbers[square] = at + 1 }
  puzzle.grid.letters.keys().sorted().map(square => Tile { square, number: numbers.get(square) })
}

fn across_and_down(puzzle: Puzzle, text_of: fn(Entry) -> Text) -> List<Section> {
  Direction.all.map(direction => {
    entries = puzzle.entries.filter(entry => entry.direction == direction)
    items = entries.map(entry => Item { label: "{entry.number}", text: text_of(entry) })
    Section { heading: direction.heading, items }
  })
}

// The lengths aren't split, or left on a line by themselves.
fn clue_of(entry: Entry) -> Text {
  entry.answer.clue + " {entry.answer.enumeration()}".replace(" ", "\u{a0}")
}

pub fn crossword(puzzle: Puzzle, title: Str) -> Content {
  Content {
    title,
    subtitle: "",
    frame: puzzle.grid.frame(),
    tiles: numbered_tiles(puzzle),
    sections: across_and_down(puzzle, clue_of),
    least_column_width: clue_column_width,
  }
}

// The words are in alphabetical order and have no spaces, so that the list gives nothing away.
fn words_by_length(puzzle: Puzzle) -> List<Section> {
  placed = puzzle.entries.map(entry => entry.answer)
  lengths = Set.of(placed.map(answer => answer.letters.size)).keys().sorted()
  lengths.map(length => {
    words = placed.filter(answer => answer.letters.size == length).map(answer => answer.spelling())
    Section { heading: "{length} letters", items: words.sorted().map(text => Item { text }) }
  })
}

pub fn fill_in(made: FillIn, title: Str) -> Content {
  // A word that was split over two lines would look like two words.
  var column_width = word_column_width
  for entry in made.puzzle.entries {
    column_width = max(column_width, page.column_width_for(entry.answer.spelling()))
  }

  Content {
    title,
    subtitle: "Fit each word into the grid once, across or down. There's only one way to do it.",
    frame: made.puzzle.grid.frame(),
    tiles: made.puzzle.grid.letters.keys().sorted().map(square => {
      Tile { square, letter: made.starters.get(square), is_starter: made.starters.has(square) }
    }),
    sections: words_by_length(made.puzzle),
    least_column_width: column_width,
  }
}

pub fn key(puzzle: Puzzle, title: Str) -> Content {
  left_out = Section {
    heading: "Couldn't place",
    items: puzzle.left_out.map(answer => Item { text: answer.typed }),
  }

  Content {
    title,
    subtitle: "Answer key",
    frame: puzzle.grid.frame(),
    tiles: numbered_tiles(puzzle)
      .map(tile => Tile { ..tile, letter: puzzle.grid.letters[tile.square] }),
    sections: across_and_down(puzzle, entry => entry.answer.typed) + [left_out],
    least_column_width: answer_column_width,
  }
}
