import unicode
import ./answers
import ./bounds
import ./large_print
import ./page
import ./paragraphs
import ./samples { drawn, listed }

fn sample() -> Puzzle {
  supplied = answers.parse("Car: Ride\nCat nap: Doze\nPen: Writer\nZoo: Park", :required) catch _ {
    panic("the sample has a mistake")
  }

  Puzzle.of(drawn(["CATNAP", "A....E", "R....N"]), supplied) catch _ { panic("it's a crossword") }
}

fn listing(content: Content) -> List<Text> {
  content.sections.flat_map(section => {
    section.items.map(
      item => "{section.heading}|{item.label}|{paragraphs.wrapped(item, 10.0, 160.0).join("/")}"
    )
  })
}

test "a crossword has numbers and clues, and gives no letter away" {
  content = crossword(sample(), "Title")
  expect listing(content)
    == ["Across|1|Doze\u{a0}(3,\u{a0}3)", "Down|1|Ride\u{a0}(3)", "Down|2|Writer\u{a0}(3)"]
  expect content.tiles.size == 10 and content.tiles.all(tile => tile.letter is none)
  expect content.tiles.filter(tile => tile.number is not none) == [
    Tile { square: Square { row: 0, column: 0 }, number: 1 },
    Tile { square: Square { row: 0, column: 5 }, number: 2 },
  ]
}

test "a key has every letter, and names what was left out" {
  content = key(sample(), "Title")
  expect content.tiles.filter_map(tile => tile.letter) == "CATNAPAERN".char_list()
  expect listing(content) == ["Across|1|Cat nap", "Down|1|Car", "Down|2|Pen", "Couldn't place||Zoo"]
}

test "a fill-in lists the placed words by length, and shows only its starters" {
  grid = drawn(["CART.", "R..A.", "A..N.", "BULKY"])
  plain = fill_in(FillIn.of(Puzzle.of(grid, listed("tank bulky crab zoo cart"))), "Title")
  expect listing(plain)
    == ["4 letters||CART", "4 letters||CRAB", "4 letters||TANK", "5 letters||BULKY"]
  expect plain.tiles.size == 13 and plain.tiles.all(tile => tile == Tile { square: tile.square })

  made = FillIn.of(Puzzle.of(drawn(["CAT", "O..", "W.."]), listed("cat cow")))
  shown = fill_in(made, "Title").tiles.filter(tile => tile.letter is not none)
  expect shown.size == 1 and shown[0].is_tinted
  expect shown[0].letter == made.shown.get(shown[0].square)
}

test "a given answer is written in and tinted, and stays in the list" {
  puzzle = sample()
  content = fill_in(FillIn.of(puzzle, puzzle.entries[2]), "Title")
  expect content.tiles.filter(tile => tile != Tile { square: tile.square }) == [
    Tile { square: Square { row: 0, column: 5 }, letter: 'P', is_tinted: true },
    Tile { square: Square { row: 1, column: 5 }, letter: 'E', is_tinted: true },
    Tile { square: Square { row: 2, column: 5 }, letter: 'N', is_tinted: true },
  ]

  expect listing(content) == ["3 letters||CAR", "3 letters||PEN", "6 letters||CATNAP"]
}

test "a fill-in's longest word stays on one line" {
  word = "W".repeat(each(5, 12, 30, 80))
  made = FillIn.of(Puzzle.of(drawn([word]), listed(word)))
  expect ordinary_print.arrange(fill_in(made, "Title"), :letter).lines
    .any(line => line.text == word)
}

type WordSize = Int where 2 <= it <= 24

// Any of these words fits in a column, but the one that's stretched may not.
test "a clue ends with its lengths, and no line breaks inside one or beside a bracket" (
  print: page.Print,
  paper: page.Paper,
  answer_sizes: (WordSize, List<WordSize>),
  clue_sizes: (WordSize, List<WordSize>),
  stretch: u8?,
) {
  sizes = [answer_sizes.0] + answer_sizes.1.first_items(30)
  var words = ([clue_sizes.0] + clue_sizes.1.first_items(5)).map(size => "n".repeat(size))
  if stretch is some(size) { words.push("n".repeat(Int(size) + 1)) }
  typed = sizes.map(size => "A".repeat(size)).join(" ")
  supplied = answers.parse("{typed}: {words.join(" ")}", :required)
  content = crossword(Puzzle.of(drawn([supplied[0].spelling()]), supplied), "Title")
  pages = match print {
    :ordinary => [ordinary_print.arrange(content, paper)]
    :large => large_print.arrange(content, paper).pages
  }

  lines = pages.flat_map(sheet => sheet.lines.filter(line => line.style is :body))
  var read: List<Text> = lines.flat_map(line => unicode.words(line.text).map(word => "{word}"))
  lengths = read.split_off(max(read.size - sizes.size, 0))
  expect lengths.join(" ") == "({sizes.map(size => "{size}").join(", ")})"
  expect read.join("") == words.join("")
  if stretch is none { expect read == words }

  // No column is wider than this.
  room = if print is :large { 266.0 } else { 245.0 }
  expect lines.map(bounds.of_line).all(box => box.right - box.left <= room)
}
