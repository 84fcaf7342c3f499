import ./samples { drawn }

fn at(row: Int, column: Int) -> Square { Square { row, column } }

test "a picture is cropped to the letters" {
  expect drawn(["....", ".CAT", "..T."]).picture() == "C A T\n. T .\n"
}

test "a run is all of a line of two or more letters" {
  grid = drawn(["CAT.S", ".T..."])
  expect grid.run_from(at(0, 0), :across) == [at(0, 0), at(0, 1), at(0, 2)]
  expect grid.run_from(at(0, 1), :down) == [at(0, 1), at(1, 1)]
  expect grid.run_from(at(0, 1), :across) is none
  expect grid.run_from(at(0, 4), :across) is none
  expect grid.run_from(at(1, 0), :across) is none
}

test "letters are connected by their sides, and not by their corners" {
  expect drawn(["..A.B", "CDE.F", "G.HIJ"]).is_connected()
  expect not drawn(["AB..", "..CD"]).is_connected()
  expect not drawn(["AB.CD"]).is_connected()
}
