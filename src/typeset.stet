// Breaks text into lines of a given width. Lengths are in points.
import unicode
import unicode/wrapping
import ./measure { width_of }
import ./text_direction

// Reports whether a character goes on the one before it, as an accent does, and not beside it.
fn is_attached(character: Char) -> Bool {
  unicode.char_width(character) == 0 and unicode.category(character) is not :enclosing_mark
}

// Returns the grapheme whole if it fits. But there's no limit to how many emoji or letters can be
// joined into one, so a wider one comes apart, with each accent still on its letter.
fn unjoined(grapheme: Str, font_size: F64, room: F64) -> List<Text> {
  if width_of(grapheme, font_size) <= room { return [grapheme] }
  var links = List<Text>(), link = ""
  for character in grapheme.chars {
    if not link.is_empty() and not is_attached(character) { links.push(replace(edit link, "")) }
    link.push_char(character)
  }

  links.push(link)
  links
}

// Splits a row that's too wide between its characters. Each piece but the last ends in `hyphen`.
fn split_to_fit(row: Str, font_size: F64, width: F64, hyphen: Str) -> List<Text> {
  room = width - width_of(hyphen, font_size)
  var pieces = List<Text>(), piece = ""
  for grapheme in unicode.graphemes(row) {
    if width_of(piece + grapheme, font_size) <= room {
      piece += grapheme
      continue
    }

    for character in unjoined(grapheme, font_size, room) {
      if not piece.is_empty() and width_of(piece + character, font_size) > room {
        pieces.push(replace(edit piece, "") + hyphen)
      }

      piece += character
    }
  }

  pieces.push(piece)
  pieces
}

// Breaks lines at spaces, and inside any word that's too long for a line, where it puts `hyphen`.
pub fn wrap(text: Str, font_size: F64, width: F64, hyphen: Str = "") -> List<Text> {
  rows = wrapping.at_spaces(text, width, word => width_of(word, font_size))
  rows.flat_map(row => {
    if width_of(row, font_size) <= width {
      [row]
    } else {
      split_to_fit(row, font_size, width, hyphen)
    }
  })
}

fn drawn_lengths(lengths: Str, clue: Str) -> Text {
  text_direction.isolated(lengths.replace(" ", "\u{a0}"), clue)
}

// Wraps a clue, and ends it with its answer's lengths. Those share a line with its last word if a
// line has room for both. Otherwise they start a line, and only break after their commas.
pub fn wrap_clue(clue: Str, lengths: Str, font_size: F64, width: F64) -> List<Text> {
  var rows = wrap(clue, font_size, width)
  last = rows.pop() else panic("a clue isn't empty")
  ending = "{text_direction.closing_marks(last)}\u{a0}{drawn_lengths(lengths, clue)}"
  if width_of(last + ending, font_size) <= width { return rows + [last + ending] }
  if last.cut_last(' ') is (before, some(word)) and width_of(word + ending, font_size) <= width {
    return rows + [before, word + ending]
  }

  parts = wrapping.at_spaces(lengths, width, number => width_of(number, font_size))
  rows + [last] + parts.map(part => drawn_lengths(part, clue))
}
