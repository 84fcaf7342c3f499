// Chooses what goes on the sheets that are printed: a puzzle, and its key.
import ./content { Content, Item, Section, Tile }
import ./fill_in { FillIn }
import ./grid { Direction, Grid, Square }
import ./ordinary_print
import ./puzzle { Entry, Puzzle }

const clue_column_width = 160.0
const answer_column_width = 115.0
const word_column_width = 88.0

// Reports whether there's one tile for each of the grid's squares, and no other.
spec fn shows_grid(content: Content, grid: Grid) -> Bool {
  content.tiles.map(tile => tile.square) == grid.letters.keys().sorted()
    and every tile in content.tiles { content.frame.holds(tile.square) }
}

spec fn shows_numbers(tiles: [Tile], numbered: [Square]) -> Bool {
  every tile in tiles {
    match tile.number {
      some(number) => numbered.get(number - 1) == tile.square
      none => not numbered.has(tile.square)
    }
  }
}

// Reports whether the section has just these entries' clues, in order, each with its number and its
// answer's lengths.
spec fn lists_clues(section: Section, heading: Str, entries: [Entry]) -> Bool {
  section.heading == heading
    and section.items.size == entries.size
    and every at, item in section.items {
      item.label == "{entries[at].number}"
        and item.text == entries[at].answer.clue
        and item.lengths == entries[at].answer.enumeration()
    }
}

spec fn lists_answers(section: Section, heading: Str, entries: [Entry]) -> Bool {
  section.heading == heading
    and section.items.size == entries.size
    and every at, item in section.items {
      item.label == "{entries[at].number}" and item.text == entries[at].answer.typed
    }
}

spec fn entries_going(direction: Direction, puzzle: Puzzle) -> [Entry] {
  puzzle.entries.filter(entry => entry.direction == direction)
}

pub spec fn is_crossword_of(content: Content, puzzle: Puzzle) -> Bool {
  shows_grid(content, puzzle.grid)
    and shows_numbers(content.tiles, puzzle.numbered)
    and (every tile in content.tiles { tile.letter is none })
    and content.sections.size == 2
    and lists_clues(content.sections[0], "Across", entries_going(:across, puzzle))
    and lists_clues(content.sections[1], "Down", entries_going(:down, puzzle))
}

pub spec fn is_key_of(content: Content, puzzle: Puzzle) -> Bool {
  shows_grid(content, puzzle.grid)
    and shows_numbers(content.tiles, puzzle.numbered)
    and (every tile in content.tiles { tile.letter == puzzle.grid.letters.get(tile.square) })
    and content.sections.size == 3
    and lists_answers(content.sections[0], "Across", entries_going(:across, puzzle))
    and lists_answers(content.sections[1], "Down", entries_going(:down, puzzle))
    and content.sections[2].heading == "Couldn't place"
    and content.sections[2].items.map(item => item.text)
      == puzzle.left_out.map(answer => answer.typed)
}

// Reports whether the section has the spelling of each answer of this length once, and nothing
// else.
spec fn lists_words(section: Section, length: Int, entries: [Entry]) -> Bool {
  section.heading == "{length} letters"
    and section.items.size == entries.count(entry => entry.answer.letters.size == length)
    and (every item in section.items { item.label.is_empty() })
    and (every at in 1..section.items.size { section.items[at - 1].text <= section.items[at].text })
    and (every entry in entries {
      entry.answer.letters.size != length
        or any item in section.items { item.text.chars.remaining() == entry.answer.letters }
    })
    and every item in section.items {
      any entry in entries {
        entry.answer.letters.size == length and item.text.chars.remaining() == entry.answer.letters
      }
    }
}

spec fn lists_by_length(sections: [Section], entries: [Entry]) -> Bool {
  any lengths: List<Int> {
    lengths.size == sections.size
      and (every at in 1..lengths.size { lengths[at - 1] < lengths[at] })
      and (every entry in entries { lengths.has(entry.answer.letters.size) })
      and every at, section in sections { lists_words(section, lengths[at], entries) }
  }
}

// Each square has a tile, so no shown letter can be missing, which would let in a second solution.
pub spec fn is_fill_in_of(content: Content, made: FillIn) -> Bool {
  shows_grid(content, made.puzzle.grid)
    and (every tile in content.tiles {
      tile.number is none
        and tile.letter == made.shown.get(tile.square)
        and tile.is_tinted == (tile.letter is not none)
    })
    and lists_by_length(content.sections, made.puzzle.entries)
}

// Reports whether each of the entry's letters is written in its square, and tinted.
pub spec fn gives_away(content: Content, entry: Entry) -> Bool {
  every at, square in entry.squares {
    any tile in content.tiles {
      tile.square == square and tile.letter == entry.answer.letters.get(at) and tile.is_tinted
    }
  }
}

proof fn a_fill_in_shows_what_is_given(content: Content, made: FillIn) {
  require is_fill_in_of(content, made)
  claim if made.given is some(entry) { gives_away(content, entry) }

  prove every square, _ in made.puzzle.grid.letters {
    content.tiles.map(tile => tile.square).has(square)
  }

  prove if made.given is some(entry) {
    every at, square in entry.squares { made.shown.get(square) == entry.answer.letters.get(at) }
  }
}

fn numbered_tiles(puzzle: Puzzle) -> List<Tile> {
  claim result.map(tile => tile.square) == puzzle.grid.letters.keys().sorted()
  claim shows_numbers(result, puzzle.numbered) and every tile in result { tile.letter is none }

  var numbers = Map<Square, Int>()
  for at, square in puzzle.numbered {
    invariant every each, number in numbers { puzzle.numbered.get(number - 1) == each }
    invariant every each in puzzle.numbered[..at] { numbers.has(each) }

    numbers[square] = at + 1
  }

  puzzle.grid.letters.keys().sorted().map(square => Tile { square, number: numbers.get(square) })
}

fn across_and_down(puzzle: Puzzle, item_of: fn(Entry) -> Item) -> List<Section> {
  Direction.all.map(direction => {
    entries = puzzle.entries.filter(entry => entry.direction == direction)
    items = entries.map(entry => Item { ..item_of(entry), label: "{entry.number}" })
    Section { heading: direction.heading, items }
  })
}

fn clue_of(entry: Entry) -> Item {
  Item { text: entry.answer.clue, lengths: entry.answer.enumeration() }
}

pub fn crossword(puzzle: Puzzle, title: Str) -> Content {
  claim is_crossword_of(result, puzzle)

  Content {
    title,
    subtitle: "",
    frame: puzzle.grid.frame(),
    tiles: numbered_tiles(puzzle),
    sections: across_and_down(puzzle, clue_of),
    item_kind: :clue,
    least_column_width: clue_column_width,
  }
}

// The words are in alphabetical order and have no spaces, so that the list gives nothing away.
fn words_of_length(length: Int, entries: [Entry]) -> Section {
  claim lists_words(result, length, entries)

  words = entries
    .filter(entry => entry.answer.letters.size == length)
    .map(entry => entry.answer.spelling())
  Section { heading: "{length} letters", items: words.sorted().map(text => Item { text }) }
}

fn words_by_length(entries: [Entry]) -> List<Section> {
  claim lists_by_length(result, entries)

  lengths: List<Int> = Set.of(entries.map(entry => Int(entry.answer.letters.size))).keys().sorted()
  lengths.map(length => words_of_length(length, entries))
}

pub fn fill_in(made: FillIn, title: Str) -> Content {
  claim is_fill_in_of(result, made)
  claim if made.given is some(entry) { gives_away(result, entry) } by {
    a_fill_in_shows_what_is_given(result, made)
  }

  // A word that was split over two lines would look like two words.
  var column_width = word_column_width
  for entry in made.puzzle.entries {
    column_width = max(column_width, ordinary_print.column_width_for(entry.answer.spelling()))
  }

  Content {
    title,
    subtitle: "Fit each word into the grid once, across or down. There's only one way to do it.",
    frame: made.puzzle.grid.frame(),
    tiles: made.puzzle.grid.letters.keys().sorted().map(square => {
      Tile { square, letter: made.shown.get(square), is_tinted: made.shown.has(square) }
    }),
    sections: words_by_length(made.puzzle.entries),
    item_kind: :answer,
    least_column_width: column_width,
  }
}

pub fn key(puzzle: Puzzle, title: Str) -> Content {
  claim is_key_of(result, puzzle)

  left_out = Section {
    heading: "Couldn't place",
    items: puzzle.left_out.map(answer => Item { text: answer.typed }),
  }

  Content {
    title,
    subtitle: "Answer key",
    frame: puzzle.grid.frame(),
    tiles: numbered_tiles(puzzle)
      .map(tile => Tile { ..tile, letter: puzzle.grid.letters[tile.square] }),
    sections: across_and_down(puzzle, entry => Item { text: entry.answer.typed }) + [left_out],
    item_kind: :answer,
    least_column_width: answer_column_width,
  }
}
