// Letters on squares. A grid has no edges, and knows nothing of answers or clues.

pub data Square { row: Int, column: Int }

// Squares are ordered as they're read: row by row, and from left to right.
pub Square is Ordered

pub table Direction | heading: Str {
  across            | "Across"
  down              | "Down"
}

pub fn Direction.turned(self) -> Direction {
  if self is :across { :down } else { :across }
}

// Exchanges rows and columns.
pub fn Square.turned(self) -> Square { Square { row: @column, column: @row } }

pub fn Square.moved(self, direction: Direction, steps: Int) -> Square {
  match direction {
    :across => Square { row: @row, column: @column + steps }
    :down => Square { row: @row + steps, column: @column }
  }
}

// Reports whether `to` is that many steps on from this square.
pub spec fn Square.leads_to(self, direction: Direction, steps: Int, to: Square) -> Bool {
  match direction {
    :across => to.row == @row and to.column == @column + steps
    :down => to.column == @column and to.row == @row + steps
  }
}

// A rectangle of squares, which includes both of these corners.
pub data Frame { top_left: Square, bottom_right: Square }

pub fn Frame.around(square: Square) -> Frame { Frame { top_left: square, bottom_right: square } }

pub fn Frame.including(self, square: Square) -> Frame {
  Frame {
    top_left: Square {
      row: min(@top_left.row, square.row),
      column: min(@top_left.column, square.column),
    },
    bottom_right: Square {
      row: max(@bottom_right.row, square.row),
      column: max(@bottom_right.column, square.column),
    },
  }
}

pub fn Frame.has(self, square: Square) -> Bool {
  claim result == @holds(square)

  @including(square) == self
}

pub spec fn Frame.holds(self, square: Square) -> Bool {
  @top_left.row <= square.row <= @bottom_right.row
    and @top_left.column <= square.column <= @bottom_right.column
}

pub fn Frame.width(self) -> Int { @bottom_right.column - @top_left.column + 1 }
pub fn Frame.height(self) -> Int { @bottom_right.row - @top_left.row + 1 }

pub data Grid { letters: Map<Square, Char> = Map() }

// Returns the smallest frame that holds every letter.
pub fn Grid.frame(self) -> Frame {
  require not @letters.is_empty()
  claim every square, _ in @letters { result.holds(square) }

  squares = @letters.keys()
  var frame = Frame.around(squares[0])
  for square in squares { frame = frame.including(square) }
  frame
}

// Returns a line for each row, with a dot for each empty square.
pub fn Grid.picture(self) -> Text {
  frame = @frame()
  var picture = ""
  for row in frame.top_left.row..=frame.bottom_right.row {
    for column in frame.top_left.column..=frame.bottom_right.column {
      if column > frame.top_left.column { picture.push(' ') }
      picture.push_char(@letters.get(Square { row, column }) else '.')
    }

    picture.push('\n')
  }

  picture
}

// Reports whether these squares are two or more letters in a line, with none before or after them.
pub spec fn Grid.is_run(self, squares: [Square], direction: Direction) -> Bool {
  squares.size >= 2
    and (every at, square in squares {
      squares[0].leads_to(direction, at, square) and @letters.has(square)
    })
    and (every square, _ in @letters {
      not squares[0].leads_to(direction, -1, square)
        and not squares[0].leads_to(direction, squares.size, square)
    })
}

// Returns the squares of the run that starts here, if one does.
pub fn Grid.run_from(self, start: Square, direction: Direction) -> List<Square>? {
  claim if result is some(run) { @is_run(run, direction) and run[0] == start }
  claim every run: List<Square> {
    if @is_run(run, direction) and run[0] == start { result == run }
  }

  if @letters.has(start.moved(direction, -1)) { return none }
  var squares = List<Square>()
  while @letters.has(start.moved(direction, squares.size)) {
    squares.push(start.moved(direction, squares.size))
  }

  prove every run: List<Square> {
    if @is_run(run, direction) and run[0] == start {
      if run.size < squares.size { not @letters.has(squares[run.size]) }
        and if run.size > squares.size { not @letters.has(run[squares.size]) }
    }
  }

  if squares.size >= 2 { squares } else { none }
}

spec fn Square.touches(self, other: Square) -> Bool {
  (@row - other.row).abs() + (@column - other.column).abs() == 1
}

// Reports whether `part` has every letter that touches one of its own.
spec fn Grid.is_closed(self, part: Set<Square>) -> Bool {
  every inner, _ in @letters {
    every outer, _ in @letters {
      if part.has(inner) and inner.touches(outer) { part.has(outer) }
    }
  }
}

// A grid is in one piece if no part of it can be lifted out without parting two letters that touch.
pub spec fn Grid.is_one_piece(self) -> Bool {
  every part: Set<Square> {
    if @is_closed(part) {
      (every square, _ in @letters { part.has(square) })
        or (every square, _ in @letters { not part.has(square) })
    }
  }
}

fn Square.neighbors(self) -> [Square; 4] {
  claim every neighbor in result { @touches(neighbor) }

  [@moved(:across, -1), @moved(:across, 1), @moved(:down, -1), @moved(:down, 1)]
}

pub fn Grid.is_connected(self) -> Bool {
  claim if result { @is_one_piece() }

  squares = @letters.keys()
  first = squares.first() else return true
  var reached = Set.of([first]), pending: List<Square> = [first]
  while pending.pop() is some(square) {
    invariant every each in pending { reached.has(each) }
    invariant every each in reached { @letters.has(each) }
    invariant every part: Set<Square> {
      if @is_closed(part) {
        every each in reached { part.has(each) == part.has(first) }
      }
    }

    for neighbor in square.neighbors() {
      invariant reached.has(square)
      invariant every each in pending { reached.has(each) }
      invariant every each in reached { @letters.has(each) }
      invariant every part: Set<Square> {
        if @is_closed(part) {
          every each in reached { part.has(each) == part.has(first) }
        }
      }

      if @letters.has(neighbor) and not reached.has(neighbor) {
        reached.add(neighbor)
        pending.push(neighbor)
      }
    }
  }

  squares.all(square => reached.has(square))
}
