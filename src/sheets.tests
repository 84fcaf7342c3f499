import ./answers
import ./samples { drawn }

fn sample() -> Puzzle {
  supplied = answers.parse("Car: Ride\nCat nap: Doze\nPen: Writer\nZoo: Park", :required) catch _ {
    panic("the sample has a mistake")
  }

  Puzzle.of(drawn(["CATNAP", "A....E", "R....N"]), supplied) catch _ { panic("it's a crossword") }
}

fn listing(content: Content) -> List<Text> {
  content.sections.flat_map(section => {
    section.items.map(item => "{section.heading}|{item.label}|{item.text}")
  })
}

test "a crossword has numbers and clues, and gives no letter away" {
  content = crossword(sample(), "Title")
  expect listing(content)
    == ["Across|1|Doze\u{a0}(3,\u{a0}3)", "Down|1|Ride\u{a0}(3)", "Down|2|Writer\u{a0}(3)"]
  expect content.tiles.size == 10 and content.tiles.all(tile => tile.letter is none)
  expect content.tiles.filter(tile => tile.number is not none) == [
    Tile { square: Square { row: 0, column: 0 }, number: 1 },
    Tile { square: Square { row: 0, column: 5 }, number: 2 },
  ]
}

test "a key has every letter, and names what was left out" {
  content = key(sample(), "Title")
  expect content.tiles.filter_map(tile => tile.letter) == "CATNAPAERN".char_list()
  expect listing(content) == ["Across|1|Cat nap", "Down|1|Car", "Down|2|Pen", "Couldn't place||Zoo"]
}
