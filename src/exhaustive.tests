import ./grid { Direction }
import ./puzzle { Puzzle }
import ./samples { listed }

// Returns how many of the words are placed, by this search alone.
fn most_placed(words: Str, most_effort: Int = 1_000_000) -> Int? {
  answers = listed(words)
  layout = try fuller_layout(answers, 0, most_effort)
  puzzle = Puzzle.of(layout.grid(), answers) catch flaw { panic("it made a bad grid: {flaw}") }
  puzzle.entries.size
}

test "the biggest choice of words that fits is found" {
  expect most_placed("Ann Sue Greg Susan Mary") == 5
  expect most_placed("zzzz cake xy tea") == 2
  expect most_placed("au av aw ax") == 2
  expect most_placed("tea zoo") == 1
}

test "words may touch at their tips if another crosses both, but never lie side by side" {
  expect most_placed("ab xa by") == 3
  expect most_placed("ab xa yb") == 2
  expect most_placed("ab cd ac bd") == 2
}

fn placed(word: Size, row: Int, column: Int, direction: Direction) -> Placement {
  Placement { word, start: Square { row, column }, direction }
}

test "a word may go just where the annealing search would let it" {
  answers = listed("aba bab {each("ab", "bb", "aab", "abab")}")
  crossed = [placed(0, 0, 0, :across), placed(1, -1, each(0, 2), :down)]
  for row in -6..=6 {
    for column in -6..=6 {
      for direction in Direction.all {
        third = placed(2, row, column, direction)
        places = crossed[..] + [third]
        meetings = crossed.map(place => meeting(answers, place, third))
        fits =
          meetings.has(:crossed) and not meetings.has(:clash) and are_tips_crossed(answers, places)
        expect Layout.rebuilt(answers, places).placements.has(third) == fits
      }
    }
  }
}

test "only this search lets two tips touch before the word that crosses both is there" {
  answers = listed("cat owl to")
  (cat, owl, to) = (placed(0, 0, 0, :across), placed(1, 1, 2, :across), placed(2, 0, 2, :down))
  expect meeting(answers, cat, owl) == :tips_touch and are_tips_crossed(answers, [cat, owl, to])
  expect Layout.rebuilt(answers, [cat, to, owl]).placements == [cat, to, owl]
  expect Layout.rebuilt(answers, [cat, owl, to]).placements == [cat, to]
}

test "nothing is offered that places no more" {
  expect fuller_layout(listed("zzzz cake xy tea"), 2, 1_000_000) is none
}

test "the search stops once its effort is spent" {
  expect most_placed("Ann Sue Greg Susan Mary", 100) is none
  expect most_placed("{"a".repeat(100_000)} {"a".repeat(100_001)} zoo") is none
}
