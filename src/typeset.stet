// Measures text, wraps it and deals it into columns. Lengths are in points.
import unicode
import unicode/wrapping

// An SVG doesn't carry its font, so it names ones that all have the widths below.
pub const font_family = "Helvetica, Arial, Liberation Sans, sans-serif"

// The widths of ' ' to '~', in thousandths of the font's size.
const ascii_widths: [Int; 95] = [
  278, 278, 355, 556, 556, 889, 667, 191, 333, 333, 389, 584, 278, 333, 278, 278,
  556, 556, 556, 556, 556, 556, 556, 556, 556, 556, 278, 278, 584, 584, 584, 556,
  1015, 667, 667, 722, 722, 667, 611, 778, 722, 278, 500, 667, 556, 833, 722, 778,
  667, 778, 722, 667, 611, 722, 667, 944, 667, 667, 611, 278, 278, 278, 469, 556,
  333, 556, 556, 500, 556, 556, 278, 556, 556, 222, 222, 500, 222, 833, 556, 556,
  556, 556, 333, 500, 278, 556, 500, 722, 500, 500, 500, 334, 260, 334, 584,
]

// Beyond ASCII these are guesses, which lean wide so that a line breaks early and not late.
fn character_width(character: Char) -> Int {
  if character is ' '..='~' { return ascii_widths[Int(character) - Int(' ')] }
  if character == '\u{a0}' { return ascii_widths[0] }
  if character is '‘' | '’' | '“' | '”' { return 333 }
  match unicode.char_width(character) {
    0 => 60  // An accent can widen its letter.
    1 => if unicode.is_lower(character) { 850 } else { 1060 }
    else => 1300
  }
}

pub fn width_of(text: Str, font_size: F64) -> F64 {
  F64(unicode.nfd(text).char_list().sum(character_width)) * font_size / 1000.0
}

// Splits a row that's too wide between its characters.
fn split_to_fit(row: Str, font_size: F64, width: F64) -> List<Text> {
  var pieces = List<Text>(), piece = ""
  for character in unicode.graphemes(row) {
    if not piece.is_empty() and width_of(piece + character, font_size) > width {
      pieces.push(replace(edit piece, ""))
    }

    piece += character
  }

  pieces.push(piece)
  pieces
}

// Breaks lines at spaces, and inside any word that's too long for a line.
pub fn wrap(text: Str, font_size: F64, width: F64) -> List<Text> {
  rows = wrapping.at_spaces(text, width, word => width_of(word, font_size))
  rows.flat_map(row => {
    if width_of(row, font_size) <= width { [row] } else { split_to_fit(row, font_size, width) }
  })
}

// Returns a column for each block, in order, starting a new one where `limit` would be passed.
fn deal(heights: [Size], limit: Int) -> List<Size> {
  var columns = List<Size>(), column = 0, used = 0
  for height in heights {
    if used > 0 and used + height > limit {
      column += 1
      used = 0
    }

    used += height
    columns.push(column)
  }

  columns
}

// Returns a column for each block, in order, so that the longest column is as short as it can be.
pub fn balance(heights: [Size], column_count: Int) -> List<Size> {
  require column_count >= 1

  var low = heights.max() else 0, high = heights.sum()
  while low < high {
    limit = low + (high - low) / 2
    if deal(heights, limit).all(column => column < column_count) {
      high = limit
    } else {
      low = limit + 1
    }
  }

  deal(heights, high)
}
