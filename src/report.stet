// Words what a run that succeeds tells the user. The last part, about saving, has no line end.
import ./fill_in { FillIn }
import ./ordinary_print
import ./printout { Printout }
import ./puzzle { Entry, Puzzle }

pub fn summary(puzzle: Puzzle) -> Text {
  claim every answer in puzzle.left_out { result.contains("Couldn't place: {answer.typed}\n") }

  frame = puzzle.grid.frame()
  var text = "{puzzle.grid.picture()}\n"
  text += "Placed {puzzle.entries.size.with_commas()} of {puzzle.supplied.size.with_noun("answer", "answers")}"
  text += " in {frame.width()} by {frame.height()} squares,"
  text += " with {puzzle.crossing_count().with_noun("crossing", "crossings")}.\n"
  for answer in puzzle.left_out { text += "Couldn't place: {answer.typed}\n" }
  text
}

const fewer_might_do = " Fewer might do, but the search for them gave up."

pub fn starter_summary(made: FillIn) -> Text {
  claim result.ends_with("{fewer_might_do}\n") == made.may_have_spares

  count = made.starters().size.with_noun("starter letter", "starter letters")
  doubt = if made.may_have_spares { fewer_might_do } else { "" }
  "The fill-in has one solution, with {count}.{doubt}\n"
}

pub fn given_line(entry: Entry) -> Text { "Given: {entry.answer.typed}\n" }

pub const how_to_save = "To save it as SVG, add --out FOLDER."

pub fn save_summary(printout: Printout) -> Text {
  match printout {
    :ordinary(puzzle, _) => {
      var text = "Saved puzzle.svg and key.svg."
      if ordinary_print.has_small_print(puzzle) {
        text += "\nThe print is small. For full size, enlarge it {puzzle.zoom.to_fixed(1)} times."
        text += "\nOr add --large-print."
      }

      text
    }
    :large(_, puzzle, key) => {
      var text =
        "Saved the puzzle on {puzzle.pages.size} pages and the key on {key.pages.size} pages.\n"
      if puzzle.part_count > 1 {
        text += "The grid is in {puzzle.part_count} parts, to be joined.\n"
      }

      text + "To print the puzzle, open large-puzzle.html."
    }
  }
}
