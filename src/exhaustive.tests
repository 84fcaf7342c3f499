import ./puzzle { Puzzle }
import ./samples { listed }

// Returns how many of the words are placed, by this search alone.
fn most_placed(words: Str, most_effort: Int = 1_000_000) -> Int? {
  answers = listed(words)
  layout = try fuller_layout(answers, 0, most_effort)
  puzzle = Puzzle.of(layout.grid(), answers) catch flaw { panic("it made a bad grid: {flaw}") }
  puzzle.entries.size
}

test "the biggest choice of words that fits is found" {
  expect most_placed("Ann Sue Greg Susan Mary") == 5
  expect most_placed("zzzz cake xy tea") == 2
  expect most_placed("au av aw ax") == 2
  expect most_placed("tea zoo") == 1
}

test "words may touch at their tips if another crosses both, but never lie side by side" {
  expect most_placed("ab xa by") == 3
  expect most_placed("ab xa yb") == 2
  expect most_placed("ab cd ac bd") == 2
}

test "nothing is offered that places no more" {
  expect fuller_layout(listed("zzzz cake xy tea"), 2, 1_000_000) is none
}

test "the search stops once its effort is spent" {
  expect most_placed("Ann Sue Greg Susan Mary", 100) is none
  expect most_placed("{"a".repeat(100_000)} {"a".repeat(100_001)} zoo") is none
}
