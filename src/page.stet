// Arranges a title, a grid and columns of text on one sheet of paper. Lengths are in points.
import ./grid { Frame, Square }
import ./paragraphs
import ./text_direction
import ./typeset

pub table Paper | width: F64 | height: F64 {
  letter        | 612.0      | 792.0
  a4            | 595.3      | 841.9
}

// The margin is on all four sides, and the text's size is that of clues and answers.
pub table Print | margin: F64 | text_size: F64 {
  ordinary      | 40.0        | 10.0
  large         | 30.0        | 16.0
}

// What's shown in one square of the grid.
pub data Tile {
  square: Square,
  number: Int? = none,
  letter: Char? = none,
  is_starter: Bool = false,  // It's tinted, as a given answer's squares are too.
}

// A clue ends with its answer's lengths, such as "(4, 5)".
pub data Item { label: Text = "", text: Text, lengths: Text? = none }

pub data Section { heading: Text, items: List<Item> }

// Large print keeps an answer on one line if it can, since its halves would look like two answers.
pub type ItemKind = clue | answer

pub data Content {
  title: Text,
  subtitle: Text,
  frame: Frame,
  tiles: List<Tile>,
  sections: List<Section>,
  item_kind: ItemKind,
  least_column_width: F64,
}

pub type Style = title | subtitle | heading | label | body | number | letter

// Where a line's `x` is: at its left, middle or right, whichever way the line runs.
pub type Anchor = start | middle | end

// One line of text, with its baseline at `y`.
pub data Line {
  text: Text,
  x: F64,
  y: F64,
  size: F64,
  style: Style,
  anchor: Anchor = :start,
  is_right_to_left: Bool = false,
  narrowed_to: F64? = none,  // A width that it's squeezed into, at its full height.
}

pub fn Line.moved(self, right: F64, down: F64) -> Line {
  Line { ..self, x: right + @x, y: down + @y }
}

pub data Cell { x: F64, y: F64, side: F64, is_starter: Bool }

// A tint behind the grid. Without it, a gap with words all around would look like a square to fill.
pub data Panel { x: F64, y: F64, width: F64, height: F64, corner_radius: Int = 8 }

// A page is laid out on a sheet that's `zoom` times the size of the paper, and shrunk to print.
pub data Page {
  paper: Paper,
  zoom: F64,
  print: Print = :ordinary,
  panel: Panel? = none,
  cells: List<Cell> = [],
  lines: List<Line> = [],
}

const gutter = 16.0
pub const title_size = 24.0
const body_size = Print.ordinary.text_size
const item_gap = 3
const heading_height = 17
const section_gap = 10
const panel_padding = 10.0
const least_side = 21.0
const most_side = 36.0

spec fn texts_in(style: Style, lines: [Line]) -> [Text] {
  lines.filter(line => line.style == style).map(line => line.text)
}

// Reports whether the page has a cell for each tile, and just the tiles' numbers and letters, in
// order. It doesn't say where they are.
pub spec fn Page.draws(self, tiles: [Tile]) -> Bool {
  @cells.map(cell => cell.is_starter) == tiles.map(tile => tile.is_starter)
    and texts_in(:number, @lines)
      == tiles.filter(tile => tile.number is not none).map(tile => "{tile.number else 0}")
    and texts_in(:letter, @lines).map(text => text.chars.remaining())
      == tiles.filter(tile => tile.letter is not none).map(tile => [tile.letter else ' '])
}

pub spec fn are_prose(lines: [Line]) -> Bool {
  every line in lines { line.style is not :number | :letter }
}

pub spec fn are_large(lines: [Line]) -> Bool {
  every line in lines {
    line.size >= match line.style {
      :number => 9.0
      :letter => 11.0
      else => 16.0
    }
  }
}

// Reports whether all that's on the page prints big enough for large print. 8 mm is 22.68 points.
pub spec fn Page.is_large(self) -> Bool {
  @zoom == 1.0 and are_large(@lines) and every cell in @cells { cell.side >= 22.68 }
}

pub fn Page.width(self) -> F64 { @paper.width * @zoom }
pub fn Page.height(self) -> F64 { @paper.height * @zoom }
pub fn Page.left(self) -> F64 { @print.margin * @zoom }
pub fn Page.inner_width(self) -> F64 { @width() - 2.0 * @left() }

// Adds centered lines below `top`, and returns where they end.
pub fn Page.add_centered(edit self, text: Str, size: F64, style: Style, top: F64) -> F64 {
  claim every tiles: List<Tile> {
    if (old self).draws(tiles) and style is :title | :subtitle { @draws(tiles) }
  }

  claim if (old self).is_large() and size >= 16.0 { @is_large() }

  var bottom = top
  if text.is_empty() { return bottom }
  for row in typeset.wrap(text, size, @inner_width()) {
    @lines.push(Line {
      text: row,
      x: @width() / 2.0,
      y: bottom + size,
      size,
      style,
      anchor: :middle,
      is_right_to_left: text_direction.is_right_to_left(text),
    })

    bottom += size * 1.3
  }

  bottom
}

// The size of the text in a square, and how far down its baseline is, as shares of the side.
data Marking { size: F64, baseline: F64 }

table number_marking(print: Print) -> Marking {
  :ordinary => Marking { size: 0.29, baseline: 0.3 }
  :large    => Marking { size: 0.4, baseline: 0.35 }
}

// In large print, a number of five digits is wider than its square, and mustn't be made smaller.
fn narrowed_width(number: Int, side: F64, print: Print) -> F64? {
  room = side * 0.9
  is_too_wide =
    print is :large and typeset.width_of("{number}", side * number_marking(print).size) > room
  if is_too_wide { room } else { none }
}

// A letter sits a little low, to clear the number. Accents such as those of Й and Ấ need more room.
table letter_marking(print: Print, has_accents: Bool) -> Marking {
  :ordinary | false => Marking { size: 0.56, baseline: 0.8 }
  :ordinary | true  => Marking { size: 0.5, baseline: 0.85 }
  :large    | false => Marking { size: 0.53, baseline: 0.86 }
  :large    | true  => Marking { size: 0.48, baseline: 0.87 }
}

pub fn may_have_accents(tiles: [Tile]) -> Bool {
  tiles.any(tile => tile.letter is some(letter) and letter > 'Z')
}

pub fn Page.add_grid(
  edit self,
  frame: Frame,
  tiles: [Tile],
  top: F64,
  side: F64,
  has_accents: Bool,
) {
  claim if (old self).draws([]) { @draws(tiles) }
  claim if (old self).is_large() and @print is :large and 23.0 <= side <= 48.0 { @is_large() }

  numbers = number_marking(@print)
  letters = letter_marking(@print, has_accents)
  left = (@width() - side * F64(frame.width())) / 2.0
  for at, tile in tiles {
    invariant if (old self).draws([]) { @draws(tiles[..at]) }

    x = left + side * F64(tile.square.column - frame.top_left.column)
    y = top + side * F64(tile.square.row - frame.top_left.row)
    @cells.push(Cell { x, y, side, is_starter: tile.is_starter })
    if tile.number is some(number) {
      @lines.push(Line {
        text: "{number}",
        x: x + side * 0.07,
        y: y + side * numbers.baseline,
        size: side * numbers.size,
        style: :number,
        narrowed_to: narrowed_width(number, side, @print),
      })
    }

    if tile.letter is some(letter) {
      @lines.push(Line {
        text: "{letter}",
        x: x + side * 0.5,
        y: y + side * letters.baseline,
        size: side * letters.size,
        style: :letter,
        anchor: :middle,
      })
    }
  }
}

// Returns a column width at which this text stays on one line, with a point to spare for rounding.
pub fn column_width_for(text: Str) -> F64 { typeset.width_of(text, body_size) + 1.0 }

// An item's lines, which stay in one column. A section's first item keeps its heading with it.
data Block { lines: List<Line> = [], height: Size = 0 }

fn blocks_of(sections: [Section], column_width: F64) -> List<Block> {
  claim every block in result { are_prose(block.lines) }

  var blocks = List<Block>()
  for section in sections {
    for at, paragraph in paragraphs.of_section(section, :ordinary, column_width) {
      var block = Block {}
      if at == 0 {
        block.lines.push(Line {
          text: section.heading,
          x: 0.0,
          y: body_size,
          size: 12.0,
          style: :heading,
        })

        block.height += heading_height
      }

      for row in paragraph.rows {
        for line in row { block.lines.push(line.moved(0.0, F64(block.height))) }
        block.height += paragraph.spacing
      }

      block.height += if at == section.items.size - 1 { section_gap } else { item_gap }
      blocks.push(block)
    }
  }

  blocks
}

// Returns the sections in columns of about the same length, with their tops at 0.
fn Page.columns_of(self, content: Content) -> Block {
  claim are_prose(result.lines)

  room = @inner_width() + gutter
  count =
    (room / (content.least_column_width + gutter)).floor().to_int() else panic("a finite sheet")
  pitch = room / F64(max(count, 1))
  blocks = blocks_of(content.sections, pitch - gutter)
  var whole = Block {}, heights = List.filled(max(count, 1), 0)
  for at, column in typeset.balance(blocks.map(block => block.height), heights.size) {
    for line in blocks[at].lines {
      whole.lines.push(line.moved(@left() + pitch * F64(column), F64(heights[column])))
    }

    heights[column] += blocks[at].height
    whole.height = max(whole.height, heights[column])
  }

  whole
}

// Returns none if the text would leave too little room for the grid.
fn arranged_at(content: Content, paper: Paper, zoom: F64) -> Page? {
  claim if result is some(page) { page.draws(content.tiles) }

  var page = Page { paper, zoom }
  title_end = page.add_centered(content.title, title_size, :title, page.left())
  panel_top = page.add_centered(content.subtitle, body_size, :subtitle, title_end) + panel_padding
  columns = page.columns_of(content)
  room_height =
    page.height() - page.left() - F64(columns.height) - gutter - panel_top - 2.0 * panel_padding
  room_width = page.inner_width() - 2.0 * panel_padding
  rows = F64(content.frame.height())
  side = min(most_side, min(room_height / rows, room_width / F64(content.frame.width())))
  if side < least_side { return none }

  panel_height = side * rows + 2.0 * panel_padding
  page.panel = Panel {
    x: page.left(),
    y: panel_top,
    width: page.inner_width(),
    height: panel_height,
  }

  has_accents = may_have_accents(content.tiles)
  page.add_grid(content.frame, content.tiles, panel_top + panel_padding, side, has_accents)
  columns_top = panel_top + panel_height + gutter
  for line in columns.lines {
    invariant page.draws(content.tiles)

    page.lines.push(line.moved(0.0, columns_top))
  }

  page
}

// Nothing is ever cut. If it doesn't all fit on the paper, it's all drawn smaller.
pub fn arrange(content: Content, paper: Paper) -> Page {
  claim result.draws(content.tiles)

  var zoom = 1.0
  loop {
    if arranged_at(content, paper, zoom) is some(page) { return page }
    zoom *= 1.03
  }
}
