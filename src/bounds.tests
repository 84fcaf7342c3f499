// The room that things take on a page, for the tests of both sizes of print.
import ./measure
import ./page { Cell, Line }

pub data Bounds { left: F64, top: F64, right: F64, bottom: F64 }

pub fn of_line(line: Line) -> Bounds {
  width = line.narrowed_to else measure.width_of(line.text, line.size)
  left = match line.anchor {
    :start => line.x
    :middle => line.x - width / 2.0
    :end => line.x - width
  }

  Bounds {
    left,
    top: line.y - line.size * 0.8,
    right: left + width,
    bottom: line.y + line.size * 0.2,
  }
}

pub fn of_cell(cell: Cell) -> Bounds {
  Bounds { left: cell.x, top: cell.y, right: cell.x + cell.side, bottom: cell.y + cell.side }
}

// Two neighboring cells share an edge, give or take a rounding error.
pub fn Bounds.overlaps(self, other: Bounds) -> Bool {
  min(@right, other.right) - max(@left, other.left) > 0.001
    and min(@bottom, other.bottom) - max(@top, other.top) > 0.001
}
