// Runs clues or answers down columns of large print, from page to page. Lengths are in points.
import ./page { Item, ItemKind, Line, Section }
import ./text_direction
import ./typeset

// The part of each page that's left for the columns.
pub data Area { left: F64, top: F64, width: F64, height: F64 }

pub const text_size = 16.0
const heading_size = 18.0
const line_height = 20.0
const tall_line_height = 23.0
const heading_height = 28.0
const item_gap = 6.0
const section_gap = 10.0
const label_gap = 8.0
const gutter = 20.0

// Without this, a line that's exactly as wide as its column could lose a letter to the next one.
const rounding_room = 0.001

// One line of an item, before it has a place on a page.
data Row {
  label: Text,
  text: Text,
  is_right_to_left: Bool,
  indent: F64,
  room_needed: F64,  // For itself, and the rows that have to be in its column.
  height: F64,       // With any gap below it.
}

fn indent_of(section: Section) -> F64 {
  widths = section.items.map(item => typeset.width_of(item.label, text_size))
  widest = widths.max_by(width => width) else 0.0
  if widest > 0.0 { widest + label_gap } else { 0.0 }
}

// Every column keeps its first line for a heading. So they all have the same room for items, and an
// item that fits in a column also fits there with its heading.
data Columns { area: Area, count: Int }

fn Columns.pitch(self) -> F64 { (@area.width + gutter) / F64(@count) }
fn Columns.text_width(self, indent: F64) -> F64 { @pitch() - gutter - indent - rounding_room }
fn Columns.text_height(self) -> F64 { @area.height - heading_height }

fn columns_for(sections: [Section], kind: ItemKind, area: Area) -> Columns {
  two = Columns { area, count: 2 }
  would_break_answer = kind is :answer and sections.any(section => {
    width = two.text_width(indent_of(section))
    section.items.any(item => typeset.width_of(item.text, text_size) > width)
  })

  if would_break_answer { Columns { area, count: 1 } } else { two }
}

fn Columns.rows_of(self, item: Item, kind: ItemKind, indent: F64) -> List<Row> {
  hyphen = if kind is :answer { "-" } else { "" }
  texts = item.wrapped(text_size, @text_width(indent), hyphen)
  spacing = if typeset.is_tall(item.text) { tall_line_height } else { line_height }
  is_right_to_left = text_direction.is_right_to_left(item.text)
  whole = spacing * F64(texts.size)
  List.filled_by(texts.size, at => Row {
    label: if at == 0 { item.label } else { "" },
    text: texts[at],
    is_right_to_left,
    indent,
    room_needed: if at == 0 and whole <= @text_height() { whole } else { spacing },
    height: if at == texts.size - 1 { spacing + item_gap } else { spacing },
  })
}

spec fn are_large_prose(lines: [Line]) -> Bool { page.are_prose(lines) and page.are_large(lines) }

// The pages so far, and where the next row goes.
type Flow {
  columns: Columns,
  full_pages: List<List<Line>> = [],
  lines: List<Line> = [],
  column: Int = 0,
  used: F64 = 0.0,  // How much of this column's height is taken.
}
  claim are_large_prose(@lines) and every lines in @full_pages { are_large_prose(lines) }

fn Flow.left(self) -> F64 { @columns.area.left + @columns.pitch() * F64(@column) }
fn Flow.top(self) -> F64 { @columns.area.top + @used }
fn Flow.has_room(self, height: F64) -> Bool { @used + height <= @columns.area.height }

fn Flow.next_column(edit self) {
  @used = 0.0
  @column += 1
  if @column == @columns.count {
    @full_pages.push(replace(edit @lines, []))
    @column = 0
  }
}

fn Flow.add_heading(edit self, text: Str) {
  y = @top() + heading_size
  @lines.push(Line { text, x: @left(), y, size: heading_size, style: :heading })
  @used += heading_height
}

fn Flow.add_row(edit self, row: Row) {
  (x, y) = (@left() + row.indent, @top() + text_size)
  if not row.label.is_empty() {
    @lines.push(Line {
      text: row.label,
      x: x - label_gap,
      y,
      size: text_size,
      style: :label,
      anchor: :end,
    })
  }

  @lines.push(Line {
    text: row.text,
    x,
    y,
    size: text_size,
    style: :body,
    is_right_to_left: row.is_right_to_left,
  })

  @used += row.height
}

fn Flow.add_section(edit self, heading: Str, rows: [Row]) {
  first = rows.first() else return
  if not @has_room(heading_height + first.room_needed) { @next_column() }
  @add_heading(heading)
  for row in rows {
    if not @has_room(row.room_needed) {
      @next_column()
      if @column == 0 { @add_heading("{heading} (continued)") } else { @used = heading_height }
    }

    @add_row(row)
  }

  @used += section_gap
}

// Returns the lines on each page.
pub fn paginate(sections: [Section], kind: ItemKind, area: Area) -> List<List<Line>> {
  claim every lines in result { are_large_prose(lines) }

  columns = columns_for(sections, kind, area)
  var flow = Flow { columns }
  for section in sections {
    indent = indent_of(section)
    rows = section.items.flat_map(item => columns.rows_of(item, kind, indent))
    flow.add_section(section.heading, rows)
  }

  flow.full_pages + [flow.lines]
}
