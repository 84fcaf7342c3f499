// Arranges a title, a grid and columns of text on one sheet of paper. Lengths are in points.
import ./content { Content, Section }
import ./measure
import ./page { Line, Page, Panel, Paper, Print, are_prose, may_have_accents, title_size }
import ./paragraphs

const gutter = 16.0
const body_size = Print.ordinary.text_size
const least_legible_size = 7.0
const item_gap = 3
const heading_height = 17
const section_gap = 10
const panel_padding = 10.0
const least_side = 21.0
const most_side = 36.0

// Returns a column width at which this text stays on one line, with a point to spare for rounding.
pub fn column_width_for(text: Str) -> F64 { measure.width_of(text, body_size) + 1.0 }

// An item's lines, which stay in one column. A section's first item keeps its heading with it.
data Block { lines: List<Line> = [], height: Size = 0 }

fn blocks_of(sections: [Section], column_width: F64) -> List<Block> {
  claim every block in result { are_prose(block.lines) }

  var blocks = List<Block>()
  for section in sections {
    for at, paragraph in paragraphs.of_section(section, :ordinary, column_width) {
      var block = Block {}
      if at == 0 {
        block.lines.push(Line {
          text: section.heading,
          x: 0.0,
          y: body_size,
          size: 12.0,
          style: :heading,
        })

        block.height += heading_height
      }

      for row in paragraph.rows {
        for line in row { block.lines.push(line.moved(0.0, F64(block.height))) }
        block.height += paragraph.spacing
      }

      block.height += if at == section.items.size - 1 { section_gap } else { item_gap }
      blocks.push(block)
    }
  }

  blocks
}

// Returns a column for each block, in order, starting a new one where `limit` would be passed.
fn deal(heights: [Size], limit: Int) -> List<Size> {
  var columns = List<Size>(), column = 0, used = 0
  for height in heights {
    if used > 0 and used + height > limit {
      column += 1
      used = 0
    }

    used += height
    columns.push(column)
  }

  columns
}

// Returns a column for each block, in order, so that the longest column is as short as it can be.
fn balance(heights: [Size], column_count: Int) -> List<Size> {
  require column_count >= 1

  var low = heights.max() else 0, high = heights.sum()
  while low < high {
    limit = low + (high - low) / 2
    if deal(heights, limit).all(column => column < column_count) {
      high = limit
    } else {
      low = limit + 1
    }
  }

  deal(heights, high)
}

// Returns the sections in columns of about the same length, with their tops at 0.
fn columns_of(page: Page, content: Content) -> Block {
  claim are_prose(result.lines)

  room = page.inner_width() + gutter
  count =
    (room / (content.least_column_width + gutter)).floor().to_int() else panic("a finite sheet")
  pitch = room / F64(max(count, 1))
  blocks = blocks_of(content.sections, pitch - gutter)
  var whole = Block {}, heights = List.filled(max(count, 1), 0)
  for at, column in balance(blocks.map(block => block.height), heights.size) {
    for line in blocks[at].lines {
      whole.lines.push(line.moved(page.margin() + pitch * F64(column), F64(heights[column])))
    }

    heights[column] += blocks[at].height
    whole.height = max(whole.height, heights[column])
  }

  whole
}

// Returns none if the text would leave too little room for the grid.
fn arranged_at(content: Content, paper: Paper, zoom: F64) -> Page? {
  claim if result is some(page) { page.draws(content.tiles) }

  var page = Page { paper, zoom }
  title_end = page.add_centered(content.title, title_size, :title, page.margin())
  panel_top = page.add_centered(content.subtitle, body_size, :subtitle, title_end) + panel_padding
  columns = columns_of(page, content)
  room_height =
    page.height() - page.margin() - F64(columns.height) - gutter - panel_top - 2.0 * panel_padding
  room_width = page.inner_width() - 2.0 * panel_padding
  rows = F64(content.frame.height())
  side = min(most_side, min(room_height / rows, room_width / F64(content.frame.width())))
  if side < least_side { return none }

  panel_height = side * rows + 2.0 * panel_padding
  page.panel = Panel {
    x: page.margin(),
    y: panel_top,
    width: page.inner_width(),
    height: panel_height,
  }

  has_accents = may_have_accents(content.tiles)
  page.add_grid(content.frame, content.tiles, panel_top + panel_padding, side, has_accents)
  columns_top = panel_top + panel_height + gutter
  for line in columns.lines {
    invariant page.draws(content.tiles)

    page.lines.push(line.moved(0.0, columns_top))
  }

  page
}

// Nothing is ever cut. If it doesn't all fit on the paper, it's all drawn smaller.
pub fn arrange(content: Content, paper: Paper) -> Page {
  claim result.draws(content.tiles)

  var zoom = 1.0
  loop {
    if arranged_at(content, paper, zoom) is some(page) { return page }
    zoom *= 1.03
  }
}

// Reports whether the page was shrunk so far that its clues or words are hard to read.
pub fn has_small_print(page: Page) -> Bool { body_size / page.zoom < least_legible_size }
