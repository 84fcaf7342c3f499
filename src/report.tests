import ./samples { drawn, listed }

test "the user is told that fewer starters might do, just when a search gave up" {
  puzzle = Puzzle.of(drawn(["CAT", "O..", "W.."]), listed("cat cow"))
  settled = "The fill-in has one solution, with 1 starter letter."
  expect starter_summary(FillIn.of(puzzle)) == "{settled}\n"
  expect starter_summary(FillIn.of(puzzle, effort: 0))
    == "{settled} Fewer might do, but the search for them gave up.\n"
}
