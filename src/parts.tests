fn frame_of(width: Int, height: Int) -> Frame {
  Frame {
    top_left: Square { row: -7, column: 4 },
    bottom_right: Square { row: height - 8, column: width + 3 },
  }
}

fn sizes(width: Int, height: Int) -> List<(Int, Int)> {
  cut(frame_of(width, height)).map(part => (part.frame.width(), part.frame.height()))
}

test "only a grid of more than 23 squares is cut" {
  expect sizes(23, 23) == [(23, 23)]
  expect sizes(24, 3) == [(12, 3), (12, 3)]
  expect sizes(25, 24) == [(13, 12), (12, 12), (13, 12), (12, 12)]
  expect sizes(46, 1) == [(23, 1), (23, 1)]
  expect sizes(47, 1) == [(16, 1), (16, 1), (15, 1)]
}

type Extent = Int where 1 <= it <= 200

test "the parts are the fewest and evenest, and join up in reading order" (
  width: Extent,
  height: Extent,
) {
  whole = frame_of(width, height)
  parts = cut(whole)
  (rows, columns) = (height.ceil_div(23), width.ceil_div(23))
  expect parts.size == rows * columns
  expect parts.last()?.frame.bottom_right == whole.bottom_right
  for at, part in parts {
    expect (part.row, part.column) == (at / columns + 1, at % columns + 1)
    expect width / columns <= part.frame.width() <= width.ceil_div(columns)
    expect height / rows <= part.frame.height() <= height.ceil_div(rows)
    beside = parts[..at].filter(other => other.row == part.row).sum(other => other.frame.width())
    above =
      parts[..at].filter(other => other.column == part.column).sum(other => other.frame.height())
    expect part.frame.top_left == whole.top_left.moved(:across, beside).moved(:down, above)
  }
}
