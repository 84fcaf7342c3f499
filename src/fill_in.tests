import ./samples { ShortWord, drawn, generated, listed, party }
import ./search

// Counts the solutions as a patient person would, by trying each unused word in each slot in turn.
fn count_solutions(slots: [List<Square>], words: [List<Char>], written: Map<Square, Char>) -> Int {
  squares = slots.first() else return 1
  var count = 0
  for index, word in words {
    if word.size != squares.size { continue }
    var next = copy written, is_clash = false
    for at, square in squares {
      if next.get_or_insert(square, word[at]) != word[at] { is_clash = true }
    }

    if not is_clash {
      count += count_solutions(slots[1..], words[..index] + words[index + 1..], next)
    }
  }

  count
}

fn solutions(puzzle: Puzzle, shown: ShownLetters) -> Int {
  slots = puzzle.entries.map(entry => entry.squares)
  count_solutions(slots, puzzle.entries.map(entry => entry.answer.letters), shown)
}

fn expect_just_enough(fill_in: FillIn) {
  expect solutions(fill_in.puzzle, fill_in.shown) == 1
  expect not fill_in.may_have_spares
  for square in fill_in.starters() {
    var fewer = copy fill_in.shown
    _ = fewer.swap_remove(square)
    expect solutions(fill_in.puzzle, fewer) > 1
  }
}

// Expects all of the answer to be shown, and every other letter to count as a starter.
fn expect_given(fill_in: FillIn, entry: Entry) {
  expect entry.squares.filter_map(square => fill_in.shown.get(square)) == entry.answer.letters
  expect (fill_in.starters() + entry.squares).sorted() == fill_in.shown.keys().sorted()
}

test "there's one solution, and every starter is needed" (
  first: ShortWord,
  rest: List<ShortWord>,
  seed: Int,
) {
  expect_just_enough(FillIn.of(search.interlock(generated(first, rest, 10), seed, 1)))
}

test "so it is when all the words are alike" {
  words = listed("aaa aab aba abb baa bab bba bbb abc cab cba bca")
  expect_just_enough(FillIn.of(search.interlock(words, each(0..10), 40)))
}

test "so it is for thirty answers" {
  expect_just_enough(FillIn.of(search.interlock(party(), each(1..=3), 40)))
}

test "a grid that settles itself gets no starter" {
  puzzle = Puzzle.of(drawn(["CAKE", "A..E", "T..L"]), listed("cake cat eel"))
  expect FillIn.of(puzzle).shown.is_empty()
}

test "a grid that reads the same turned over gets one" {
  puzzle = Puzzle.of(drawn(["CART", "R..A", "A..N", "BULK"]), listed("cart crab bulk tank"))
  expect FillIn.of(puzzle).shown.size == 1
}

test "a search that gives up still leaves one solution" (first: ShortWord, rest: List<ShortWord>) {
  fill_in = FillIn.of(search.interlock(generated(first, rest, 10), 1, 1), effort: 0)
  expect solutions(fill_in.puzzle, fill_in.shown) == 1
  expect fill_in.may_have_spares == not fill_in.shown.is_empty()
}

test "when only some searches give up, a spare starter is still admitted" {
  puzzle = search.interlock(listed("aaa aab aba abb baa bab bba bbb abc cab"), each(0..4), 1)
  fill_in = FillIn.of(puzzle, effort: each(300, 1000, 3000))
  expect solutions(puzzle, fill_in.shown) == 1
  if not fill_in.may_have_spares { expect_just_enough(fill_in) }
}

test "whichever answer is given, it's shown in full, and every starter is still needed" (
  first: ShortWord,
  rest: List<ShortWord>,
  seed: Int,
) {
  puzzle = search.interlock(generated(first, rest, 8), seed, 1)
  for entry in puzzle.entries {
    fill_in = FillIn.of(puzzle, entry)
    expect_given(fill_in, entry)
    expect_just_enough(fill_in)
  }
}

test "a given answer that settles the grid takes the place of its starter" {
  puzzle = Puzzle.of(drawn(["CART", "R..A", "A..N", "BULK"]), listed("cart crab bulk tank"))
  expect FillIn.of(puzzle, puzzle.entries[each(0..4)]).starters().is_empty()
}

test "a given answer that doesn't settle the grid still has a starter beside it" {
  puzzle = Puzzle.of(drawn(["TENT", "E..O", "A..P"]), listed("tent tea top"))
  fill_in = FillIn.of(puzzle, puzzle.entries[0])
  expect fill_in.shown.size == 5 and fill_in.starters().size == 1
}

test "a search that gives up still leaves the given answer, and one solution" {
  puzzle = search.interlock(listed("aaa aab aba abb baa bab bba bbb abc cab"), each(0..4), 1)
  effort = each(0, 300, 3000)
  for entry in puzzle.entries {
    fill_in = FillIn.of(puzzle, entry, effort)
    expect_given(fill_in, entry)
    expect solutions(puzzle, fill_in.shown) == 1
    if not fill_in.may_have_spares { expect_just_enough(fill_in) }
  }
}
