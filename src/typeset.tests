test "a line breaks at a space if it can, and inside a word if it must" {
  expect wrap("one two three", 10.0, 40.0) == ["one two", "three"]
  expect wrap("WWWWWW", 10.0, 40.0) == ["WWWW", "WW"]
  expect wrap("one two\u{a0}(3)", 10.0, 40.0) == ["one", "two\u{a0}(3)"]
}

test "a hyphen marks each break inside a word, and fits on the line" {
  expect wrap("WWWW", 10.0, 40.0, "-") == ["WWWW"]
  expect wrap("WWWWWWWW", 10.0, 40.0, "-") == ["WWW-", "WWW-", "WW"]
  expect wrap("one WWWWW", 10.0, 40.0, "-") == ["one", "WWW-", "WW"]
}

test "lengths share a line with the clue's last word if they can, and break after a comma" {
  lengths = "(2, 4, 10)"
  expect wrap_clue("one two", lengths, 10.0, 80.0) == ["one two\u{a0}(2,\u{a0}4,\u{a0}10)"]
  expect wrap_clue("one two", lengths, 10.0, 60.0) == ["one", "two\u{a0}(2,\u{a0}4,\u{a0}10)"]
  expect wrap_clue("one two", lengths, 10.0, 50.0) == ["one two", "(2,\u{a0}4,\u{a0}10)"]
  expect wrap_clue("one two", lengths, 10.0, 36.0) == ["one two", "(2,\u{a0}4,", "10)"]
}

test "joined characters only come apart if they're wider than a line" {
  couple = "😀\u{200d}😀"
  expect wrap("WW{couple}", 10.0, 40.0) == ["WW", couple]
  expect wrap("{couple}\u{200d}{couple}", 10.0, 40.0) == ["{couple}\u{200d}", couple]
  expect wrap("ᄀᄀᄀᄀᄀ", 10.0, 40.0, "-") == ["ᄀᄀ-", "ᄀᄀ-", "ᄀ"]
}

test "a pile of accents stays on its letter" {
  pile = "x" + "\u{301}".repeat(200)
  expect wrap(pile, 10.0, 40.0) == [pile]
}

table Piece | text: Str {
  space     | " "
  short     | "it"
  long      | "WWWWWWWWW"
  hyphen    | "-"
  stop      | "."
  accented  | "é"
  chinese   | "退休"
  emoji     | "🎉"
  joined    | "😀\u{200d}😀\u{200d}😀\u{200d}"
  conjunct  | "क्क्क्क्"
  key_caps  | "1\u{20e3}\u{20e3}\u{20e3}\u{20e3}\u{20e3}"
}

test "wrapping loses nothing, and no line is too wide" (pieces: List<Piece>) {
  text = unicode.words(pieces.map(piece => piece.text).join("")).join(" ")
  lines = wrap(text, 10.0, 60.0)
  expect lines.join("").replace(" ", "") == text.replace(" ", "")
  expect lines.all(line => width_of(line, 10.0) <= 60.0)
}
