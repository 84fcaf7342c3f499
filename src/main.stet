// The command itself. Only this module reads, prints or saves anything.
import cli
import io
import system
import ./answers { Answer, Clues }
import ./fill_in { FillIn }
import ./page { Content, Page, Paper }
import ./puzzle { Puzzle }
import ./search
import ./sheets
import ./svg

// Makes a crossword from a list that has a line such as "Gold watch: A parting gift" for each
// answer.
data Options {
  list: cli.FileOrDash,       // the answers and clues, or - for standard input
  out: cli.File?,             // save puzzle.svg and key.svg in this folder
  fill_in: Bool,              // list the words in place of clues, which LIST may then leave out
  title: Text = "Crossword",  // the heading of both sheets
  paper: Paper = :letter,     // the size of the sheets
  seed: Int = 1,              // another number gives another grid
  tries: search.Tries?,       // how many layouts to try (by default, a few seconds' worth)
}

Options is cli.Cli {
  list as "LIST",
  out as "-o --out FOLDER",
  title as "--title TEXT",
  paper as "--paper",
  seed as "--seed N",
  tries as "--tries N"
}

// The rules about saving are on `save` and `run`, so there's to be no other way to write a file.
claim never uses files except [files.read, save]
claim never uses save except [save_sheets]
claim never uses save_sheets except [run]

// The ways that a run can fail. Each holds the message for the user.
type Failure = bad_list(Text) | read_failed(Text) | write_failed(Text)

fn read_answers(list: Path?, clues: Clues) -> List<Answer> {
  bytes = io.reader_or_stdin(list).read_all() catch e { fail Failure.read_failed("{e}") }
  text = bytes.utf8() else fail Failure.bad_list("the list isn't UTF-8 text")
  supplied = answers.parse(text, clues) catch e {
    fail Failure.bad_list("line {e.line_number}: {e.mistake.message()}")
  }

  if supplied.is_empty() { fail Failure.bad_list("the list has no answers") }
  supplied
}

fn summary(puzzle: Puzzle) -> Text {
  claim every answer in puzzle.left_out { result.contains("Couldn't place: {answer.typed}\n") }

  frame = puzzle.grid.frame()
  var text = "{puzzle.grid.picture()}\n"
  text += "Placed {puzzle.entries.size.with_commas()} of {puzzle.supplied.size.with_noun("answer", "answers")}"
  text += " in {frame.width()} by {frame.height()} squares,"
  text += " with {puzzle.crossing_count().with_noun("crossing", "crossings")}.\n"
  for answer in puzzle.left_out { text += "Couldn't place: {answer.typed}\n" }
  text
}

const fewer_might_do = " Fewer might do, but the search for them gave up."

fn starter_summary(made: FillIn) -> Text {
  claim result.ends_with("{fewer_might_do}\n") == made.may_have_spares

  count = made.starters.size.with_noun("starter letter", "starter letters")
  doubt = if made.may_have_spares { fewer_might_do } else { "" }
  "The fill-in has one solution, with {count}.{doubt}\n"
}

fn puzzle_file(folder: Path) -> Path { "{folder}/puzzle.svg" }
fn key_file(folder: Path) -> Path { "{folder}/key.svg" }

// An old key is removed first and the new one is saved last. So a run that stops partway never
// leaves a puzzle beside the key to a different one.
fn save(folder: Path, puzzle_page: Page, key_page: Page) {
  claim never uses files except [io.make_folders, io.lock, io.remove, io.save]
  claim before io.save(file, contents) {
    if io.save.calls.size == 0 {
      io.remove(key_file(folder)) returned _
        and file == puzzle_file(folder)
        and contents == svg.document(puzzle_page).bytes
    } else {
      io.save(puzzle_file(folder), _) returned _
        and file == key_file(folder)
        and contents == svg.document(key_page).bytes
    }
  }

  claim if succeeds { io.save(key_file(folder), _) returned _ }

  io.make_folders(folder)
  _lock = io.lock("{folder}/")
  io.remove(key_file(folder))
  io.save(puzzle_file(folder), svg.document(puzzle_page))
  io.save(key_file(folder), svg.document(key_page))
}

// Beyond this, text prints smaller than 7 points.
const most_legible_zoom = 1.43

// Returns what to tell the user.
fn save_sheets(sheet: Content, key: Content, options: Options, folder: Path) -> Text {
  claim before save(_, puzzle_page, key_page) {
    puzzle_page.draws(sheet.tiles) and key_page.draws(key.tiles)
  }

  claim if succeeds { save returned _ }

  puzzle_page = page.arrange(sheet, options.paper)
  key_page = page.arrange(key, options.paper)
  save(folder, puzzle_page, key_page) catch e { fail Failure.write_failed("{e}") }
  var message = "Saved puzzle.svg and key.svg."
  if puzzle_page.zoom > most_legible_zoom {
    message += "\nThe print is small. For full size, enlarge it {puzzle_page.zoom.to_fixed(1)} times."
  }

  message
}

fn run(options: Options) {
  // The puzzle is made from the user's list, and both sheets show that one puzzle.
  claim before search.interlock(supplied, _, _) {
    last answers.parse returned parsed and parsed == supplied
  }

  claim search.interlock.calls.size <= 1
  claim before save_sheets(sheet, key, _, _) {
    last search.interlock returned puzzle
      and sheets.is_key_of(key, puzzle)
      and if options.fill_in {
        last FillIn.of returned made
          and identical(made.puzzle, puzzle)
          and sheets.is_fill_in_of(sheet, made)
      } else {
        sheets.is_crossword_of(sheet, puzzle)
      }
  }

  // The user is told what was left out, and whether fewer starters might do.
  claim if succeeds { Console.print called }
  claim before Console.print(report) {
    last search.interlock returned puzzle and report.starts_with(summary(puzzle))
  }

  claim before Console.print(report) {
    every FillIn.of(_, _) returned made { report.contains(starter_summary(made)) }
  }

  supplied = read_answers(options.list.path(), if options.fill_in { :optional } else { :required })
  puzzle = search.interlock(supplied, options.seed, options.tries)
  var report = summary(puzzle)
  sheet = if options.fill_in {
    made = FillIn.of(puzzle)
    report += starter_summary(made)
    sheets.fill_in(made, options.title)
  } else {
    sheets.crossword(puzzle, options.title)
  }

  report += match options.out {
    some(folder) => save_sheets(sheet, sheets.key(puzzle, options.title), options, folder.path())
    none => "To save it as SVG, add --out FOLDER."
  }

  // Printing comes last, since a closed pipe ends the program.
  Console.print(report)
}

fn report_error(exit_code: u8, message: Str) -> u8 {
  io.report(exit_code, "crossword: {system.unquoted_line(message)}")
}

fn main() -> u8 {
  options = cli.read<Options>("crossword") catch e { return cli.report(e) }
  run(options) catch failure {
    return match failure {
      :bad_list(message) => report_error(1, message)
      :read_failed(message) => report_error(2, message)
      :write_failed(message) => report_error(3, message)
    }
  }

  0
}
