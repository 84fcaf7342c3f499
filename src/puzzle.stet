// A finished crossword. Its entries are read off the grid itself, so the search that laid out the
// letters isn't trusted with anything.
import ./answers { Answer }
import ./grid { Direction, Grid, Square }

// A run of letters, and the answer that it spells.
pub data Entry { number: Int, direction: Direction, squares: List<Square>, answer: Answer }

pub type Puzzle {
  pub readonly grid: Grid,
  pub readonly supplied: List<Answer>,
  pub readonly numbered: List<Square>,  // The first of these is numbered 1, and so on.
  pub readonly entries: List<Entry>,
  pub readonly left_out: List<Answer>,
}
  claim @grid.is_one_piece()

  // The runs are the entries, and each spells a different one of the answers.
  claim every run: List<Square> {
    every direction: Direction {
      if @grid.is_run(run, direction) { has_entry(@entries, run, direction) }
    }
  }
  claim every entry in @entries { is_answer_in(@grid, entry) and @supplied.has(entry.answer) }
  claim are_different(@entries)

  // The squares where entries start, and no others, are numbered in reading order.
  claim every entry in @entries { has_its_number(entry, @numbered) }
  claim every square in @numbered { starts_entry(@entries, square) }
  claim every at in 1..@numbered.size { @numbered[at - 1] < @numbered[at] }
  claim every at in 1..@entries.size { @entries[at - 1].number <= @entries[at].number }

  // An answer is left out just when it isn't in the grid.
  claim every answer in @left_out { @supplied.has(answer) }
  claim every answer in @supplied {
    @left_out.has(answer) == not any entry in @entries { entry.answer == answer }
  }

spec fn has_entry(entries: [Entry], run: [Square], direction: Direction) -> Bool {
  any entry in entries { entry.squares == run and entry.direction == direction }
}

spec fn starts_entry(entries: [Entry], square: Square) -> Bool {
  any entry in entries { entry.squares.first() == square }
}

spec fn is_answer_in(grid: Grid, entry: Entry) -> Bool {
  grid.is_run(entry.squares, entry.direction)
    and entry.squares.size == entry.answer.letters.size
    and every at, square in entry.squares { grid.letters.get(square) == entry.answer.letters[at] }
}

spec fn are_different(entries: [Entry]) -> Bool {
  every later in 0..entries.size {
    every earlier in 0..later {
      entries[earlier].answer.letters != entries[later].answer.letters
    }
  }
}

spec fn has_its_number(entry: Entry, numbered: [Square]) -> Bool {
  1 <= entry.number <= numbered.size and entry.squares.first() == numbered[entry.number - 1]
}

pub type Flaw = no_answers | in_pieces | stray_run | repeated_answer

// Returns the squares where runs start, in reading order.
fn starts_of_runs(grid: Grid) -> List<Square> {
  claim every square, _ in grid.letters { result.has(square) == starts_run(grid, square) }
  claim every square in result { grid.letters.has(square) }
  claim every at in 1..result.size { result[at - 1] < result[at] }

  grid.letters.keys().filter(square => starts_run(grid, square)).sorted()
}

fn starts_run(grid: Grid, square: Square) -> Bool {
  grid.run_from(square, :across) is not none or grid.run_from(square, :down) is not none
}

// Adds the entry for the run that starts on this square, if there is one.
fn add_entry(
  edit entries: List<Entry>,
  grid: Grid,
  supplied: [Answer],
  start: Square,
  direction: Direction,
  number: Int,
) {
  claim if succeeds {
    match grid.run_from(start, direction) {
      none => entries == old entries
      some(run) => entries.last() is some(entry)
        and entries == old entries + [entry]
        and entry.number == number
        and entry.direction == direction
        and entry.squares == run
        and is_answer_in(grid, entry)
        and supplied.has(entry.answer)
    }
  }

  claim if are_different(old entries) { are_different(entries) }

  squares = grid.run_from(start, direction) else return
  letters = squares.map(square => grid.letters[square])
  answer = supplied.first_where(each => each.letters == letters) else fail Flaw.stray_run
  if entries.any(entry => entry.answer.letters == letters) { fail Flaw.repeated_answer }
  entries.push(Entry { number, direction, squares, answer })
}

// Numbers the grid and matches its runs to the answers, or fails if it isn't a proper crossword.
pub fn Puzzle.of(take grid: Grid, take supplied: List<Answer>) -> Puzzle {
  claim if succeeds { result.grid == old grid and result.supplied == old supplied }

  if not grid.is_connected() { fail Flaw.in_pieces }
  numbered = starts_of_runs(grid)
  var entries = List<Entry>()
  for at, start in numbered {
    invariant every run: List<Square> {
      every direction: Direction {
        if grid.is_run(run, direction) and numbered[..at].has(run[0]) {
          has_entry(entries, run, direction)
        }
      }
    }

    invariant every entry in entries { is_answer_in(grid, entry) and supplied.has(entry.answer) }
    invariant are_different(entries)
    invariant every entry in entries { has_its_number(entry, numbered) }
    invariant every square in numbered[..at] { starts_entry(entries, square) }
    invariant every entry in entries { entry.number <= at }
    invariant every each in 1..entries.size { entries[each - 1].number <= entries[each].number }

    add_entry(edit entries, grid, supplied, start, :across, at + 1)
    add_entry(edit entries, grid, supplied, start, :down, at + 1)
  }

  if entries.is_empty() { fail Flaw.no_answers }
  left_out = supplied.filter(answer => not entries.any(entry => entry.answer == answer))
  Puzzle { grid, supplied, numbered, entries, left_out }
}

pub fn Puzzle.crossing_count(self) -> Int {
  @entries.sum(entry => entry.squares.size) - @grid.letters.size
}
