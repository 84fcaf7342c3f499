// A page and what's drawn on it, with the titles and the grid that both sizes of print have.
// Lengths are in points.
import ./content { Tile }
import ./grid { Frame }
import ./measure
import ./text_direction
import ./typeset

pub table Paper | width: F64 | height: F64 {
  letter        | 612.0      | 792.0
  a4            | 595.3      | 841.9
}

// The margin is on all four sides, and the text's size is that of clues and answers.
pub table Print | margin: F64 | text_size: F64 {
  ordinary      | 40.0        | 10.0
  large         | 30.0        | 16.0
}

pub type Style = title | subtitle | heading | label | body | number | letter

// Where a line's `x` is: at its left, middle or right, whichever way the line runs.
pub type Anchor = start | middle | end

// One line of text, with its baseline at `y`.
pub data Line {
  text: Text,
  x: F64,
  y: F64,
  size: F64,
  style: Style,
  anchor: Anchor = :start,
  is_right_to_left: Bool = false,
  narrowed_to: F64? = none,  // A width that it's squeezed into, at its full height.
}

pub fn Line.moved(self, right: F64, down: F64) -> Line {
  Line { ..self, x: right + @x, y: down + @y }
}

pub data Cell { x: F64, y: F64, side: F64, is_tinted: Bool }

// A tint behind the grid. Without it, a gap with words all around would look like a square to fill.
pub data Panel { x: F64, y: F64, width: F64, height: F64, corner_radius: Int = 8 }

// A page is laid out on a sheet that's `zoom` times the size of the paper, and shrunk to print.
pub data Page {
  paper: Paper,
  zoom: F64,
  print: Print = :ordinary,
  panel: Panel? = none,
  cells: List<Cell> = [],
  lines: List<Line> = [],
}

pub const title_size = 24.0

// A large-print square's side is between these. The least is a little over 8 mm.
pub const least_large_side = 23
pub const most_large_side = 48

spec fn texts_in(style: Style, lines: [Line]) -> [Text] {
  lines.filter(line => line.style == style).map(line => line.text)
}

// Reports whether the page has a cell for each tile, and just the tiles' numbers and letters, in
// order. It doesn't say where they are.
pub spec fn Page.draws(self, tiles: [Tile]) -> Bool {
  @cells.map(cell => cell.is_tinted) == tiles.map(tile => tile.is_tinted)
    and texts_in(:number, @lines)
      == tiles.filter(tile => tile.number is not none).map(tile => "{tile.number else 0}")
    and texts_in(:letter, @lines).map(text => text.chars.remaining())
      == tiles.filter(tile => tile.letter is not none).map(tile => [tile.letter else ' '])
}

pub spec fn are_prose(lines: [Line]) -> Bool {
  every line in lines { line.style is not :number | :letter }
}

pub spec fn are_large(lines: [Line]) -> Bool {
  every line in lines {
    line.size >= match line.style {
      :number => 9.0
      :letter => 11.0
      else => 16.0
    }
  }
}

// Reports whether all that's on the page prints big enough for large print. 8 mm is 22.68 points.
pub spec fn Page.is_large(self) -> Bool {
  @zoom == 1.0 and are_large(@lines) and every cell in @cells { cell.side >= 22.68 }
}

pub fn Page.width(self) -> F64 { @paper.width * @zoom }
pub fn Page.height(self) -> F64 { @paper.height * @zoom }
pub fn Page.margin(self) -> F64 { @print.margin * @zoom }
pub fn Page.inner_width(self) -> F64 { @width() - 2.0 * @margin() }

pub fn centered_line_height(size: F64) -> F64 { size * 1.3 }

// Adds centered lines below `top`, and returns where they end.
pub fn Page.add_centered(edit self, text: Str, size: F64, style: Style, top: F64) -> F64 {
  claim every tiles: List<Tile> {
    if (old self).draws(tiles) and style is :title | :subtitle { @draws(tiles) }
  }

  claim if (old self).is_large() and size >= 16.0 { @is_large() }

  var bottom = top
  if text.is_empty() { return bottom }
  for row in typeset.wrap(text, size, @inner_width()) {
    @lines.push(Line {
      text: row,
      x: @width() / 2.0,
      y: bottom + size,
      size,
      style,
      anchor: :middle,
      is_right_to_left: text_direction.is_right_to_left(text),
    })

    bottom += centered_line_height(size)
  }

  bottom
}

// The size of the text in a square, and how far down its baseline is, as shares of the side.
data Marking { size: F64, baseline: F64 }

table number_marking(print: Print) -> Marking {
  :ordinary => Marking { size: 0.29, baseline: 0.3 }
  :large    => Marking { size: 0.4, baseline: 0.35 }
}

// In large print, a number of five digits is wider than its square, and mustn't be made smaller.
fn narrowed_width(number: Int, side: F64, print: Print) -> F64? {
  room = side * 0.9
  is_too_wide =
    print is :large and measure.width_of("{number}", side * number_marking(print).size) > room
  if is_too_wide { room } else { none }
}

// A letter sits a little low, to clear the number. Accents such as those of Й and Ấ need more room.
table letter_marking(print: Print, has_accents: Bool) -> Marking {
  :ordinary | false => Marking { size: 0.56, baseline: 0.8 }
  :ordinary | true  => Marking { size: 0.5, baseline: 0.85 }
  :large    | false => Marking { size: 0.53, baseline: 0.86 }
  :large    | true  => Marking { size: 0.48, baseline: 0.87 }
}

pub fn may_have_accents(tiles: [Tile]) -> Bool {
  tiles.any(tile => tile.letter is some(letter) and letter > 'Z')
}

pub fn Page.add_grid(
  edit self,
  frame: Frame,
  tiles: [Tile],
  top: F64,
  side: F64,
  has_accents: Bool,
) {
  claim if (old self).draws([]) { @draws(tiles) }
  claim if (old self).is_large() and @print is :large {
    if F64(least_large_side) <= side <= F64(most_large_side) { @is_large() }
  }

  numbers = number_marking(@print)
  letters = letter_marking(@print, has_accents)
  left = (@width() - side * F64(frame.width())) / 2.0
  for at, tile in tiles {
    invariant if (old self).draws([]) { @draws(tiles[..at]) }

    x = left + side * F64(tile.square.column - frame.top_left.column)
    y = top + side * F64(tile.square.row - frame.top_left.row)
    @cells.push(Cell { x, y, side, is_tinted: tile.is_tinted })
    if tile.number is some(number) {
      @lines.push(Line {
        text: "{number}",
        x: x + side * 0.07,
        y: y + side * numbers.baseline,
        size: side * numbers.size,
        style: :number,
        narrowed_to: narrowed_width(number, side, @print),
      })
    }

    if tile.letter is some(letter) {
      @lines.push(Line {
        text: "{letter}",
        x: x + side * 0.5,
        y: y + side * letters.baseline,
        size: side * letters.size,
        style: :letter,
        anchor: :middle,
      })
    }
  }
}
