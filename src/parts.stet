// Cuts a grid into parts that each fit on a page of large print.
import ./grid { Frame, Square }

// The most squares along a part's side.
pub const most_squares = 23

// A part's row and column count from 1.
pub data Part { row: Int, column: Int, frame: Frame }

// Some neighboring rows or columns, which include both of these.
data Span { first: Int, last: Int }

spec fn count_holding(at: Int, spans: [Span]) -> Int {
  spans.count(span => span.first <= at <= span.last)
}

// Returns the fewest spans that will do, with lengths that differ by one at most.
fn spans_of(first: Int, last: Int) -> List<Span> {
  claim every span in result { 0 <= span.last - span.first < most_squares }
  claim every at: Int {
    count_holding(at, result) == if first <= at <= last { 1 } else { 0 }
  }

  var spans = List<Span>(), start = first
  while start <= last {
    remaining = last - start + 1
    length = remaining.ceil_div(remaining.ceil_div(most_squares))
    spans.push(Span { first: start, last: start + length - 1 })
    start += length
  }

  spans
}

// Returns the parts in reading order. A frame that's small enough is its own only part.
pub fn cut(frame: Frame) -> List<Part> {
  claim every part in result {
    1 <= part.frame.width() <= 23 and 1 <= part.frame.height() <= 23
  }

  // No square is lost between two parts, or is in both.
  claim every square: Square {
    result.count(part => part.frame.holds(square)) == if frame.holds(square) { 1 } else { 0 }
  }

  rows = spans_of(frame.top_left.row, frame.bottom_right.row)
  columns = spans_of(frame.top_left.column, frame.bottom_right.column)
  var parts = List<Part>()
  for row, down in rows {
    invariant every square: Square {
      parts.count(part => part.frame.holds(square))
        == if count_holding(square.column, columns) == 1 {
          count_holding(square.row, rows[..row])
        } else {
          0
        }
    }

    spec above = parts
    for column, across in columns {
      invariant every square: Square {
        parts.count(part => part.frame.holds(square))
            - above.count(part => part.frame.holds(square))
          == if down.first <= square.row <= down.last {
            count_holding(square.column, columns[..column])
          } else {
            0
          }
      }

      top_left = Square { row: down.first, column: across.first }
      bottom_right = Square { row: down.last, column: across.last }
      parts.push(Part { row: row + 1, column: column + 1, frame: Frame { top_left, bottom_right } })
    }
  }

  parts
}
