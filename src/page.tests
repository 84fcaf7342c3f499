data Bounds { left: F64, top: F64, right: F64, bottom: F64 }

fn Line.bounds(self) -> Bounds {
  width = typeset.width_of(@text, @size)
  left = match @anchor {
    :start => @x
    :middle => @x - width / 2.0
    :end => @x - width
  }

  Bounds { left, top: @y - @size * 0.8, right: left + width, bottom: @y + @size * 0.2 }
}

fn Cell.bounds(self) -> Bounds {
  Bounds { left: @x, top: @y, right: @x + @side, bottom: @y + @side }
}

// Two neighboring cells share an edge, give or take a rounding error.
fn Bounds.overlaps(self, other: Bounds) -> Bool {
  min(@right, other.right) - max(@left, other.left) > 0.001
    and min(@bottom, other.bottom) - max(@top, other.top) > 0.001
}

type Extent = Int where 1 <= it <= 60

fn sample(title: Str, rows: Int, columns: Int, clues: [Text]) -> Content {
  corners = [Square { row: -3, column: 5 }, Square { row: rows - 3, column: columns + 5 }]
  items = List.filled_by(clues.size, at => Item { label: "{at * 7}", text: clues[at] })
  Content {
    title,
    subtitle: "A subtitle",
    frame: Frame.around(corners[0]).including(corners[1]),
    tiles: corners.map(square => Tile { square, number: 12, letter: 'W' }),
    sections: [
      Section { heading: "Across", items: items[..items.size / 2] },
      Section { heading: "Down", items: items[items.size / 2..] },
    ],
    least_column_width: 160.0,
  }
}

test "every clue is on the paper in full, and nothing overlaps" (
  paper: Paper,
  title_length: Extent,
  rows: Extent,
  columns: Extent,
  clue_lengths: List<Extent>,
) {
  clues = clue_lengths.first_items(20).map(length => "Wide it ".repeat(length) + "end")
  page = arrange(sample("Title ".repeat(title_length) + "end", rows, columns, clues), paper)
  shown = page.lines.filter(line => line.style is :body).map(line => line.text)
  expect shown.join(" ") == clues.join(" ")

  outside_cells = page.lines.filter(line => line.style is not :number | :letter)
  boxes = outside_cells.map(line => line.bounds()) + page.cells.map(cell => cell.bounds())
  edge = 36.0 * page.zoom  // Half an inch, which any printer can reach.
  for at, box in boxes {
    expect box.left >= edge and box.right <= page.width() - edge
    expect box.top >= edge and box.bottom <= page.height() - edge
    expect not boxes[..at].any(other => other.overlaps(box))
  }
}

test "a small puzzle isn't shrunk" {
  expect arrange(sample("Title", 9, 9, ["One", "Two"]), each(Paper.all)).zoom == 1.0
}

test "a heading stays above its first item" {
  page = arrange(sample("Title", 9, 9, List.filled(each(2..20), "Clue")), :letter)
  for at, line in page.lines {
    if line.style is :heading {
      expect page.lines[at + 1].y > line.y and page.lines[at + 1].x < line.x + 30.0
    }
  }
}
