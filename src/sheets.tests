import ./answers
import ./samples { drawn, listed }

fn sample() -> Puzzle {
  supplied = answers.parse("Car: Ride\nCat nap: Doze\nPen: Writer\nZoo: Park", :required) catch _ {
    panic("the sample has a mistake")
  }

  Puzzle.of(drawn(["CATNAP", "A....E", "R....N"]), supplied) catch _ { panic("it's a crossword") }
}

fn listing(content: Content) -> List<Text> {
  content.sections.flat_map(section => {
    section.items.map(item => "{section.heading}|{item.label}|{item.text}")
  })
}

test "a crossword has numbers and clues, and gives no letter away" {
  content = crossword(sample(), "Title")
  expect listing(content)
    == ["Across|1|Doze\u{a0}(3,\u{a0}3)", "Down|1|Ride\u{a0}(3)", "Down|2|Writer\u{a0}(3)"]
  expect content.tiles.size == 10 and content.tiles.all(tile => tile.letter is none)
  expect content.tiles.filter(tile => tile.number is not none) == [
    Tile { square: Square { row: 0, column: 0 }, number: 1 },
    Tile { square: Square { row: 0, column: 5 }, number: 2 },
  ]
}

test "a key has every letter, and names what was left out" {
  content = key(sample(), "Title")
  expect content.tiles.filter_map(tile => tile.letter) == "CATNAPAERN".char_list()
  expect listing(content) == ["Across|1|Cat nap", "Down|1|Car", "Down|2|Pen", "Couldn't place||Zoo"]
}

test "a fill-in lists the placed words by length, and shows only its starters" {
  grid = drawn(["CART.", "R..A.", "A..N.", "BULKY"])
  plain = fill_in(FillIn.of(Puzzle.of(grid, listed("tank bulky crab zoo cart"))), "Title")
  expect listing(plain)
    == ["4 letters||CART", "4 letters||CRAB", "4 letters||TANK", "5 letters||BULKY"]
  expect plain.tiles.size == 13 and plain.tiles.all(tile => tile == Tile { square: tile.square })

  made = FillIn.of(Puzzle.of(drawn(["CAT", "O..", "W.."]), listed("cat cow")))
  shown = fill_in(made, "Title").tiles.filter(tile => tile.letter is not none)
  expect shown.size == 1 and shown[0].is_starter
  expect shown[0].letter == made.shown.get(shown[0].square)
}

test "a given answer is written in and tinted, and stays in the list" {
  puzzle = sample()
  content = fill_in(FillIn.of(puzzle, puzzle.entries[2]), "Title")
  expect content.tiles.filter(tile => tile != Tile { square: tile.square }) == [
    Tile { square: Square { row: 0, column: 5 }, letter: 'P', is_starter: true },
    Tile { square: Square { row: 1, column: 5 }, letter: 'E', is_starter: true },
    Tile { square: Square { row: 2, column: 5 }, letter: 'N', is_starter: true },
  ]

  expect listing(content) == ["3 letters||CAR", "3 letters||PEN", "6 letters||CATNAP"]
}

test "a fill-in's longest word stays on one line" {
  word = "W".repeat(each(5, 12, 30, 80))
  made = FillIn.of(Puzzle.of(drawn([word]), listed(word)))
  expect page.arrange(fill_in(made, "Title"), :letter).lines.any(line => line.text == word)
}
