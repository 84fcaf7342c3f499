fn spellings(list: Str) -> List<Text> { parse(list, :optional).map(answer => answer.spelling()) }

test "a line has an answer and a clue" {
  [answer] = parse("  Gold  watch :  Gift at 5:00,   sharp \r\n", :required) else panic("one line")
  expect answer.typed == "Gold watch"
  expect answer.spelling() == "GOLDWATCH"
  expect answer.clue == "Gift at 5:00, sharp"
}

test "cells pasted from a spreadsheet are read" {
  expect parse("tea\tAt 4:00", :required).map(answer => answer.clue) == ["At 4:00"]
}

test "blank lines, comments and a byte-order mark are skipped" {
  expect spellings("\u{feff}# Party\n\ncake\n \ntea") == ["CAKE", "TEA"]
}

test "no answer is lost to a line ending or taken for a comment" {
  expect spellings("cake: One\rtea: Two\r\ncat: Three") == ["CAKE", "TEA", "CAT"]
  expect parse("tea: One\r\n#1 fan: Two", :required) fails BadLine {
    line_number: 2,
    mistake: :unfit_character('#'),
  }
}

test "spaces and punctuation get no square" {
  expect spellings("St. John’s\nnine-to-five\nR2-D2") == ["STJOHNS", "NINETOFIVE", "R2D2"]
}

test "an accented letter has one square, however it's typed" {
  expect spellings("Jose\u{301}\nStraße\nмир") == ["JOS\u{c9}", "STRASSE", "МИР"]
}

test "an enumeration counts the squares of each word" {
  answers = parse("cake\nSt. John's\nnine - to-five", :optional)
  expect answers.map(answer => answer.enumeration()) == ["(4)", "(2, 5)", "(4, 2, 4)"]
}

test "a mistake is reported with its line" {
  expect parse("\nA: One", :required) fails BadLine { line_number: 2, mistake: :too_short }
  expect parse(": Nothing", :required) fails BadLine { line_number: 1, mistake: :too_short }
  expect parse("tea:", :required) fails BadLine { line_number: 1, mistake: :no_clue }
  expect parse("R&D: Lab", :required) fails BadLine {
    line_number: 1,
    mistake: :unfit_character('&'),
  }

  expect parse("tee time\n#\nTee-Time", :optional) fails BadLine {
    line_number: 3,
    mistake: :repeats_line(1),
  }
}

test "any text is either read or refused" (list: Text) {
  answers = parse(list, :optional) catch _ { return }
  expect answers.all(answer => not answer.enumeration().contains("()"))
}
