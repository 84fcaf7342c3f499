// Runs clues or answers down columns of large print, from page to page. Lengths are in points.
import ./content { ItemKind, Section }
import ./page { Line, Print }
import ./paragraphs { Paragraph }

// The part of each page that's left for the columns.
pub data Area { left: F64, top: F64, width: F64, height: F64 }

const heading_size = 18.0
const heading_height = 28.0
const item_gap = 6.0
const section_gap = 10.0
const gutter = 20.0

// Without this, a line that's exactly as wide as its column could lose a letter to the next one.
const rounding_room = 0.001

spec fn are_large_prose(lines: [Line]) -> Bool { page.are_prose(lines) and page.are_large(lines) }

// One row of a paragraph, before it has a place on a page.
type Row {
  lines: List<Line>,
  room_needed: F64,  // For itself, and the rows that have to be in its column.
  height: F64,       // With any gap below it.
}
  claim are_large_prose(@lines)

// Every column keeps its first line for a heading. So they all have the same room for items, and an
// item that fits in a column also fits there with its heading.
data Columns { area: Area, count: Int }

fn Columns.pitch(self) -> F64 { (@area.width + gutter) / F64(@count) }
fn Columns.text_width(self) -> F64 { @pitch() - gutter - rounding_room }
fn Columns.text_height(self) -> F64 { @area.height - heading_height }

fn columns_for(sections: [Section], kind: ItemKind, area: Area) -> Columns {
  two = Columns { area, count: 2 }
  would_break_answer = kind is :answer
    and not sections.all(section => paragraphs.fit_unbroken(section, :large, two.text_width()))
  if would_break_answer { Columns { area, count: 1 } } else { two }
}

fn Columns.rows_of(self, paragraph: Paragraph) -> List<Row> {
  proved require paragraph.is_set_at(Print.large.text_size)

  (count, spacing) = (paragraph.rows.size, F64(paragraph.spacing))
  whole = spacing * F64(count)
  List.filled_by(count, at => Row {
    lines: paragraph.rows[at],
    room_needed: if at == 0 and whole <= @text_height() { whole } else { spacing },
    height: if at == count - 1 { spacing + item_gap } else { spacing },
  })
}

// The pages so far, and where the next row goes.
type Flow {
  columns: Columns,
  full_pages: List<List<Line>> = [],
  lines: List<Line> = [],
  column: Int = 0,
  used: F64 = 0.0,  // How much of this column's height is taken.
}
  claim are_large_prose(@lines) and every lines in @full_pages { are_large_prose(lines) }

fn Flow.left(self) -> F64 { @columns.area.left + @columns.pitch() * F64(@column) }
fn Flow.top(self) -> F64 { @columns.area.top + @used }
fn Flow.has_room(self, height: F64) -> Bool { @used + height <= @columns.area.height }

fn Flow.next_column(edit self) {
  @used = 0.0
  @column += 1
  if @column == @columns.count {
    @full_pages.push(replace(edit @lines, []))
    @column = 0
  }
}

fn Flow.add_heading(edit self, text: Str) {
  y = @top() + heading_size
  @lines.push(Line { text, x: @left(), y, size: heading_size, style: :heading })
  @used += heading_height
}

fn Flow.add_row(edit self, row: Row) {
  for line in row.lines { @lines.push(line.moved(@left(), @top())) }
  @used += row.height
}

fn Flow.add_section(edit self, heading: Str, rows: [Row]) {
  first = rows.first() else return
  if not @has_room(heading_height + first.room_needed) { @next_column() }
  @add_heading(heading)
  for row in rows {
    if not @has_room(row.room_needed) {
      @next_column()
      if @column == 0 { @add_heading("{heading} (continued)") } else { @used = heading_height }
    }

    @add_row(row)
  }

  @used += section_gap
}

// Returns the lines on each page.
pub fn paginate(sections: [Section], kind: ItemKind, area: Area) -> List<List<Line>> {
  claim every lines in result { are_large_prose(lines) }

  columns = columns_for(sections, kind, area)
  hyphen = if kind is :answer { "-" } else { "" }
  var flow = Flow { columns }
  for section in sections {
    rows = paragraphs.of_section(section, :large, columns.text_width(), hyphen)
      .flat_map(paragraph => columns.rows_of(paragraph))
    flow.add_section(section.heading, rows)
  }

  flow.full_pages + [flow.lines]
}
