test "text runs the way of its first letter, whatever comes before or after it" {
  before = each("", "1984 ", "«", "\u{200e}", "\u{200f}", "\u{661}", "🎉 ")
  after = each("", " IBM", " שלום", "!")
  for letter in "אشܐހߊﻻ𞤀".chars { expect is_right_to_left("{before}{letter}{after}") }
  for letter in "aЯΩ退क".chars { expect not is_right_to_left("{before}{letter}{after}") }
  expect not is_right_to_left(before)
}

expect closing_marks("a\u{202b}b\u{2067}c") == "\u{2069}\u{202c}"
expect isolated("(3)", "A drink") == "(3)"
expect isolated("(3)", "Tea is شاي") == "\u{2066}(3)\u{2069}"
