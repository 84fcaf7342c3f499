// Word 0 is crossed at its two ends, by the first letters of words 1 and 2.
fn goalposts(words: [Str]) -> Board {
  Board {
    words: words.map(word => word.char_list()),
    crossings: [
      [Crossing { at: 0, other: 1, other_at: 0 }, Crossing { at: 3, other: 2, other_at: 0 }],
      [Crossing { at: 0, other: 0, other_at: 0 }],
      [Crossing { at: 0, other: 0, other_at: 3 }],
    ],
  }
}

const by_length: Candidates = [[0], [1, 2], [2, 1]]

test "crossings can settle a board with no guess" {
  expect goalposts(["CAKE", "CAT", "EEL"]).solve(by_length, 0) == :only_the_key
}

test "two words that can change places are a rival" {
  expect goalposts(["TENT", "TEA", "TOP"]).solve(by_length, 1000) == :rival([0, 2, 1])
}

test "a word that's settled in one slot is ruled out of the others" {
  expect goalposts(["TENT", "TEA", "TOP"]).solve([[0], [1], [2, 1]], 0) == :only_the_key
}

test "a search that runs out of effort says so" {
  expect goalposts(["TENT", "TEA", "TOP"]).solve(by_length, 0) == :undecided
}
