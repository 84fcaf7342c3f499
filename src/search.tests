import ./grid { Direction, Grid }
import ./samples { ShortWord, drawn, generated, listed, party }

// Reads the runs from a picture of the grid, as a person would, without the program's help.
fn runs_in(picture: Str) -> List<Text> {
  rows = picture.lines().map(line => line.split(' ').list())
  var lines = rows.map(row => row.join(""))
  for column in 0..rows[0].size { lines.push(rows.map(row => row[column]).join("")) }
  lines.join(".").split('.').filter(run => run.char_count() >= 2).map(run => "{run}")
}

test "each answer is a run or is left out, and there are no other runs" (
  first: ShortWord,
  rest: List<ShortWord>,
  seed: Int,
) {
  answers = generated(first, rest, 20)
  puzzle = interlock(answers, seed, 40)
  found = runs_in(puzzle.grid.picture()) + puzzle.left_out.map(answer => answer.spelling())
  expect found.sorted() == answers.map(answer => answer.spelling()).sorted()
  expect puzzle.grid.frame().width() >= puzzle.grid.frame().height()
}

// Returns the grid with a word written over it, unless that would change a letter.
fn overwritten(grid: Grid, letters: [Char], start: Square, direction: Direction) -> Grid? {
  var next = copy grid
  for at, letter in letters {
    if next.letters.get_or_insert(start.moved(direction, at), letter) != letter { return none }
  }

  next
}

// A word may swallow a shorter one and spell it again elsewhere. That moves an answer, which is
// more than adding one.
fn keeps_each_entry(grid: Grid, puzzle: Puzzle) -> Bool {
  puzzle.entries.all(entry => grid.run_from(entry.squares[0], entry.direction) == entry.squares)
}

// A search that gave up on most answers would keep every other rule.
test "an answer is only left out if there's nowhere to add it" (
  first: ShortWord,
  rest: List<ShortWord>,
  seed: Int,
) {
  // Generated words nearly always fit. These need more As than there may be, so some are left out.
  crowd = listed(each("", "au av aw ax ay az"))
  puzzle = interlock(generated(first, rest, 12) + crowd, seed, 1)
  runs = runs_in(puzzle.grid.picture())
  for answer in puzzle.left_out {
    for square, _ in puzzle.grid.letters {
      for direction in Direction.all {
        for at in 0..answer.letters.size {
          start = square.moved(direction, -at)
          next = overwritten(puzzle.grid, answer.letters, start, direction) else continue
          if not keeps_each_entry(next, puzzle) { continue }
          expect runs_in(next.picture()).sorted() != (runs + [answer.spelling()]).sorted()
        }
      }
    }
  }
}

test "answers that share no letter with the rest are left out, whichever is tried first" {
  puzzle = interlock(listed("zzzzzzzzzz cake xy tea"), each(0..20), 1)
  expect puzzle.left_out.map(answer => answer.typed) == ["zzzzzzzzzz", "xy"]
}

test "a word isn't hidden inside a longer one" {
  puzzle = interlock(listed("cat cats"), each(0..5), 40)
  expect puzzle.grid.letters.size == 6
}

test "one answer makes a puzzle" {
  expect interlock(listed("tea"), 1, 40).grid.picture() == "T E A\n"
}

test "the seed chooses the grid" {
  expect interlock(party(), 1, 40).grid == interlock(party(), 1, 40).grid
  expect interlock(party(), 1, 40).grid != interlock(party(), 2, 40).grid
}

test "a word that was boxed out is let in by a later try" {
  puzzle = interlock(listed("zzzzzzzzzz cake xx xy tea retire"), each(0..20), 200)
  expect puzzle.left_out.map(answer => answer.typed) == ["zzzzzzzzzz", "xx", "xy"]
}

test "four words that can make a ring do" {
  puzzle = interlock(listed("cart crab bulk tank"), each(0..10), 400)
  expect puzzle.crossing_count() == 4 and puzzle.grid.letters.size == 12
}

// One try leaves these in about 500 squares, with little more than the 29 crossings that join them.
test "thirty answers make a compact grid with plenty of crossings" {
  puzzle = interlock(party(), each(1..=3), 4000)
  frame = puzzle.grid.frame()
  expect puzzle.left_out.is_empty()
  expect frame.width() * frame.height() <= 400
  expect frame.width() >= frame.height()
  expect puzzle.crossing_count() >= 33
}

test "a search stops once its effort is spent, however many tries it has left" {
  answers = each(party(), listed("{"a".repeat(50)} {"a".repeat(51)}"))
  var rng = random.new(1)
  expect annealed(answers, none, Int.max_value(), 1_000_000, edit rng).placements.size
    == answers.size
}

fn has_words_side_by_side(grid: Grid) -> Bool {
  grid.letters.any((square, _) => {
    below = square.moved(:down, 1)
    [square.moved(:across, 1), below, below.moved(:across, 1)].all(near => grid.letters.has(near))
  })
}

// Returns the words of a grid that's scribbled at random. Its lines may join up or close a ring.
fn scribbled(most_words: Int, edit rng: random.Rng) -> List<Text> {
  // With so many letters, most words have few places to cross.
  alphabet = "ABCDEFGHIJKLMNOPQRSTUVWXYZ0123456789"
  longest = rng.between(3, 10)
  var grid = drawn(["XY"])
  for _ in 0..60 {
    squares = grid.letters.keys()
    (direction, size) = (Direction.all[rng.below(2)], rng.between(2, 6))
    start = squares[rng.below(squares.size)].moved(direction, -rng.below(size))
    var next = copy grid
    for at in 0..size {
      _ = next.letters.get_or_insert(
        start.moved(direction, at),
        Char(alphabet[rng.below(alphabet.size)]),
      )
    }

    words = runs_in(next.picture())
    is_proper = Set.of(words).size == words.size and not has_words_side_by_side(next)
    if is_proper and words.size <= most_words and words.all(word => word.size <= longest) {
      grid = next
    }
  }

  runs_in(grid.picture())
}

// Few lists are hard, so this tries more of them than a test with parameters would.
test "of up to eight answers, as many are placed as any grid holds" {
  (spare_count, seed) = (each(0..=3), each(0..400))
  var rng = random.new(seed)
  held = scribbled(8 - spare_count, edit rng)
  spares = scribbled(8, edit rng).filter(word => not held.has(word))
  var words = held + spares.last_items(spare_count)
  rng.shuffle(edit words)
  puzzle = interlock(listed(words.join(" ")), seed, 1)
  expect puzzle.entries.size >= held.size and not has_words_side_by_side(puzzle.grid)
}
