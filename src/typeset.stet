// Measures text, wraps it and deals it into columns. Lengths are in points.
import unicode
import unicode/wrapping
import ./alphabets
import ./text_direction

// An SVG doesn't carry its font, so it names ones that all have the widths below.
pub const font_family = "Helvetica, Arial, Liberation Sans, sans-serif"

// The widths of ' ' to '~', in thousandths of the font's size.
const ascii_widths: [Int; 95] = [
  278, 278, 355, 556, 556, 889, 667, 191, 333, 333, 389, 584, 278, 333, 278, 278,
  556, 556, 556, 556, 556, 556, 556, 556, 556, 556, 278, 278, 584, 584, 584, 556,
  1015, 667, 667, 722, 722, 667, 611, 778, 722, 278, 500, 667, 556, 833, 722, 778,
  667, 778, 722, 667, 611, 722, 667, 944, 667, 667, 611, 278, 278, 278, 469, 556,
  333, 556, 556, 500, 556, 556, 278, 556, 556, 222, 222, 500, 222, 833, 556, 556,
  556, 556, 333, 500, 278, 556, 500, 722, 500, 500, 500, 334, 260, 334, 584,
]

// Beyond ASCII and the letters in alphabets.stet, a character gets the width of the widest of its
// kind, so that a line breaks early and not late. test/ink.py compares these with what a browser
// draws.
fn character_width(character: Char) -> Int {
  match character {
    ' '..='~' => ascii_widths[Int(character) - Int(' ')]
    '\u{a0}' => ascii_widths[0]
    '‘' | '’' | '“' | '”' => 333

    // A control character takes no room in a terminal, but on a sheet it's drawn as a symbol.
    '\u{0}'..='\u{1f}' | '\u{7f}'..='\u{9f}' => 1060
    'æ' | 'œ' => 1060
    '\u{a1}'..='ſ' | 'Α'..='ω' | 'А'..='я' => if unicode.is_lower(character) { 850 } else { 1060 }
    '‐'..='…' | '€' | '\u{900}'..='\u{eff}' if unicode.char_width(character) > 0 => 1060

    // An accent can widen its letter, and the stroke of ≠ can bring in a wider font.
    '\u{338}' => 300
    '\u{300}'..='\u{36f}' => 150
    else => rare_width(character)
  }
}

fn rare_width(character: Char) -> Int {
  if unicode.category(character) is :enclosing_mark { return 1300 }  // It turns 1 into a key cap.
  match (unicode.char_width(character), character) {
    (0, _) => 60
    (1, 'Ǆ'..='ǳ' | '\u{fb00}'..='\u{fb17}') => 1750  // Two letters in one.
    (1, '\u{1400}'..='\u{169f}') => 1750              // Canadian syllabics and Ogham.
    (1, '‰'..='\u{2bff}') => 1750                     // Symbols and arrows.
    (1, '\u{1d400}'..='\u{1f0ff}') => 1750            // Ornate letters and dominoes.
    else => 1300
  }
}

fn estimate(text: Str) -> Int { unicode.nfd(text).char_list().sum(character_width) }

pub fn width_of(text: Str, font_size: F64) -> F64 {
  width = if alphabets.are_in(text) { alphabets.width_of(text, estimate) } else { estimate(text) }
  F64(width) * font_size / 1000.0
}

// Reports whether the text may have stacked accents, as Vietnamese does, or a script such as Arabic
// that reaches further above and below the line than English.
pub fn is_tall(text: Str) -> Bool {
  text.chars.any(character => character is '\u{1c4}'..='\u{36f}' | '\u{590}'..='\u{1fff}')
}

// Reports whether a character goes on the one before it, as an accent does, and not beside it.
fn is_attached(character: Char) -> Bool {
  unicode.char_width(character) == 0 and unicode.category(character) is not :enclosing_mark
}

// Returns the grapheme whole if it fits. But there's no limit to how many emoji or letters can be
// joined into one, so a wider one comes apart, with each accent still on its letter.
fn unjoined(grapheme: Str, font_size: F64, room: F64) -> List<Text> {
  if width_of(grapheme, font_size) <= room { return [grapheme] }
  var links = List<Text>(), link = ""
  for character in grapheme.chars {
    if not link.is_empty() and not is_attached(character) { links.push(replace(edit link, "")) }
    link.push_char(character)
  }

  links.push(link)
  links
}

// Splits a row that's too wide between its characters. Each piece but the last ends in `hyphen`.
fn split_to_fit(row: Str, font_size: F64, width: F64, hyphen: Str) -> List<Text> {
  room = width - width_of(hyphen, font_size)
  var pieces = List<Text>(), piece = ""
  for grapheme in unicode.graphemes(row) {
    if width_of(piece + grapheme, font_size) <= room {
      piece += grapheme
      continue
    }

    for character in unjoined(grapheme, font_size, room) {
      if not piece.is_empty() and width_of(piece + character, font_size) > room {
        pieces.push(replace(edit piece, "") + hyphen)
      }

      piece += character
    }
  }

  pieces.push(piece)
  pieces
}

// Breaks lines at spaces, and inside any word that's too long for a line, where it puts `hyphen`.
pub fn wrap(text: Str, font_size: F64, width: F64, hyphen: Str = "") -> List<Text> {
  rows = wrapping.at_spaces(text, width, word => width_of(word, font_size))
  rows.flat_map(row => {
    if width_of(row, font_size) <= width {
      [row]
    } else {
      split_to_fit(row, font_size, width, hyphen)
    }
  })
}

fn drawn_lengths(lengths: Str, clue: Str) -> Text {
  text_direction.isolated(lengths.replace(" ", "\u{a0}"), clue)
}

// Wraps a clue, and ends it with its answer's lengths. Those share a line with its last word if a
// line has room for both. Otherwise they start a line, and only break after their commas.
pub fn wrap_clue(clue: Str, lengths: Str, font_size: F64, width: F64) -> List<Text> {
  var rows = wrap(clue, font_size, width)
  last = rows.pop() else panic("a clue isn't empty")
  ending = "{text_direction.closing_marks(last)}\u{a0}{drawn_lengths(lengths, clue)}"
  if width_of(last + ending, font_size) <= width { return rows + [last + ending] }
  if last.cut_last(' ') is (before, some(word)) and width_of(word + ending, font_size) <= width {
    return rows + [before, word + ending]
  }

  parts = wrapping.at_spaces(lengths, width, number => width_of(number, font_size))
  rows + [last] + parts.map(part => drawn_lengths(part, clue))
}

// Returns a column for each block, in order, starting a new one where `limit` would be passed.
fn deal(heights: [Size], limit: Int) -> List<Size> {
  var columns = List<Size>(), column = 0, used = 0
  for height in heights {
    if used > 0 and used + height > limit {
      column += 1
      used = 0
    }

    used += height
    columns.push(column)
  }

  columns
}

// Returns a column for each block, in order, so that the longest column is as short as it can be.
pub fn balance(heights: [Size], column_count: Int) -> List<Size> {
  require column_count >= 1

  var low = heights.max() else 0, high = heights.sum()
  while low < high {
    limit = low + (high - low) / 2
    if deal(heights, limit).all(column => column < column_count) {
      high = limit
    } else {
      low = limit + 1
    }
  }

  deal(heights, high)
}
