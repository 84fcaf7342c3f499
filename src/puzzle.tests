import ./samples { drawn, listed }

test "entries are numbered in reading order, and two may share a number" {
  grid = drawn(["CAKE.", "A..A.", "ROSS.", "D..EH"])
  puzzle = Puzzle.of(grid, listed("eh ross golf ease card cake"))
  labels = puzzle.entries.map(entry => "{entry.number} {entry.direction.name} {entry.answer.typed}")
  expect labels == ["1 across cake", "1 down card", "2 down ease", "3 across ross", "4 across eh"]
  expect puzzle.left_out.map(answer => answer.typed) == ["golf"]
  expect puzzle.crossing_count() == 5
}

test "a grid that isn't a crossword is refused" {
  supplied = listed("cat at to")
  expect Puzzle.of(drawn(["CAT", "TO."]), supplied) fails Flaw.stray_run
  expect Puzzle.of(drawn(["CATO"]), supplied) fails Flaw.stray_run
  expect Puzzle.of(drawn(["CAT", ".T.", "..."]), listed("cat")) fails Flaw.stray_run
  expect Puzzle.of(drawn(["AT", "T."]), supplied) fails Flaw.repeated_answer
  expect Puzzle.of(drawn(["CAT.TO"]), supplied) fails Flaw.in_pieces
  expect Puzzle.of(drawn(["A"]), supplied) fails Flaw.no_answers
}
