import ./bounds
import ./content { Item, Tile }
import ./grid { Frame, Square }
import ./page { Cell }
import ./samples { sheet_with }

type Extent = Int where 1 <= it <= 60

fn across_and_down(clues: [Text]) -> List<Section> {
  items = List.filled_by(clues.size, at => Item { label: "{at * 7}", text: clues[at] })
  [
    Section { heading: "Across", items: items[..items.size / 2] },
    Section { heading: "Down", items: items[items.size / 2..] },
  ]
}

test "every clue is on the paper in full, and nothing overlaps" (
  paper: Paper,
  title_length: Extent,
  rows: Extent,
  columns: Extent,
  clue_lengths: List<Extent>,
) {
  clues = clue_lengths.first_items(20).map(length => "Wide it ".repeat(length) + "end")
  content = sheet_with(columns + 1, rows + 1, across_and_down(clues))
  page = arrange(Content { ..content, title: "Title ".repeat(title_length) + "end" }, paper)
  shown = page.lines.filter(line => line.style is :body).map(line => line.text)
  expect shown.join(" ") == clues.join(" ")

  outside_cells = page.lines.filter(line => line.style is not :number | :letter)
  boxes = outside_cells.map(bounds.of_line) + page.cells.map(bounds.of_cell)
  edge = 36.0 * page.zoom  // Half an inch, which any printer can reach.
  for at, box in boxes {
    expect box.left >= edge and box.right <= page.width() - edge
    expect box.top >= edge and box.bottom <= page.height() - edge
    expect not boxes[..at].any(other => other.overlaps(box))
  }
}

test "a small puzzle isn't shrunk" {
  expect arrange(sheet_with(10, 10, across_and_down(["One", "Two"])), each(Paper.all)).zoom == 1.0
}

test "a heading stays above its first item" {
  page = arrange(sheet_with(10, 10, across_and_down(List.filled(each(2..20), "Clue"))), :letter)
  for at, line in page.lines {
    if line.style is :heading {
      expect page.lines[at + 1].y > line.y and page.lines[at + 1].x < line.x + 30.0
    }
  }
}

type Offset = Int where 0 <= it <= 40

fn is_in(cell: Cell, line: Line) -> Bool {
  cell.x < line.x < cell.x + cell.side and cell.y < line.y < cell.y + cell.side
}

test "each number and letter is in its own square, and the squares make the grid" (
  paper: Paper,
  first: (Offset, Offset),
  rest: List<(Offset, Offset)>,
) {
  squares = Set.of(([first] + rest).map(((row, column)) => Square { row: row - 9, column })).keys()
  var content = Content {
    ..sheet_with(2, 2, across_and_down(["Clue"])),
    frame: Frame.around(squares[0]),
    tiles: [],
  }

  for at, square in squares {
    content.frame = content.frame.including(square)
    number: Int? = if at % 2 == 0 { at + 1 } else { none }
    letter = Char(u8('A' + at % 26))
    content.tiles.push(Tile { square, number, letter: if at % 3 == 0 { letter } else { none } })
  }

  page = arrange(content, paper)
  origin = page.cells[0]
  for at, tile in content.tiles {
    cell = page.cells[at]
    expect cell.side == origin.side
    expect (cell.x - origin.x - cell.side * F64(tile.square.column - squares[0].column)).abs()
      < 0.001
    expect (cell.y - origin.y - cell.side * F64(tile.square.row - squares[0].row)).abs() < 0.001
    marks = [tile.number.map(number => "{number}"), tile.letter.map(letter => "{letter}")]
    expect page.lines.filter(line => is_in(cell, line)).map(line => line.text)
      == marks.filter_map(mark => mark)
  }
}

// Returns the text below the grid as a person reads it, down each column in turn. It goes by where
// the lines are, and not by the order in which they were drawn.
fn reading_order(page: Page) -> List<Line> {
  text = page.lines.filter(line => line.style is :heading | :label | :body)
  text.sorted_by(line => {
    // No line is indented by 50 points, and no two columns start that close together.
    column = text.filter(other => other.x < line.x - 50.0).size
    (column, line.y, line.x)
  })
}

test "each item is under its own heading, and starts beside its own label" (
  paper: Paper,
  item_lengths: List<List<Extent>>,
) {
  var sections = List<Section>(), expected = List<Text>()
  for at, lengths in item_lengths.first_items(4) {
    var section = Section { heading: "Part {at}", items: [] }
    if not lengths.is_empty() { expected.push("[{section.heading}]") }
    for length in lengths.first_items(8) {
      // As on a key, some sections have no labels.
      label = if at == 2 { "" } else { "{expected.size * 7}" }
      text = "Item{expected.size}{" and so on".repeat(length / 4)}"
      section.items.push(Item { label, text })
      expected.push(if label.is_empty() { text } else { "<{label}> {text}" })
    }

    sections.push(section)
  }

  content = Content { ..sheet_with(10, 10, sections), least_column_width: each(88.0, 160.0) }
  lines = reading_order(arrange(content, paper))
  read = lines.map(line => match line.style {
    :heading => "[{line.text}]"
    :label => "<{line.text}>"
    else => line.text
  })

  expect read.join(" ") == expected.join(" ")
  for at, line in lines {
    if line.style is :label { expect lines[at + 1].y == line.y }
  }
}

test "two columns are split at the best place" (blocks: List<u8>) {
  heights: List<Size> = blocks.map(height => Size(height))
  columns = balance(heights, 2)
  expect columns.size == heights.size and columns.is_sorted() and columns.all(column => column < 2)
  longest = List.filled_by(heights.size + 1, at => max(heights[..at].sum(), heights[at..].sum()))
  expect longest[columns.count(column => column == 0)] == longest.min()
}

expect balance([3, 1, 1, 1, 2, 1], 3) == [0, 1, 1, 1, 2, 2]
