// The command itself: its options, its steps and its exit codes.
import cli
import io
import system
import ./answers { Answer, Clues }
import ./content { Content }
import ./fill_in { FillIn }
import ./large_print
import ./page { Paper, Print }
import ./printout { Printout }
import ./puzzle { Entry, Puzzle }
import ./report
import ./search
import ./sheet_folder { save }
import ./sheets

// Makes a crossword from a list that has a line such as "Gold watch: A parting gift" for each
// answer.
data Options {
  list: cli.FileOrDash,       // the answers and clues, or - for standard input
  out: cli.File?,             // save the puzzle and its key in this folder, in place of any others
  fill_in: Bool,              // list the words in place of clues, which LIST may then leave out
  give: Text?,                // print this answer in its squares on the fill-in
  large_print: Bool,          // use big squares and text, on as many pages as it takes
  title: Text = "Crossword",  // the heading of both sheets
  paper: Paper = :letter,     // the size of the sheets
  seed: Int = 1,              // another number gives another grid
  tries: search.Tries?,       // how many layouts to try (by default, a few seconds' worth)
}

Options is cli.Cli {
  list as "LIST",
  out as "-o --out FOLDER",
  give as "--give ANSWER",
  title as "--title TEXT",
  paper as "--paper",
  seed as "--seed N",
  tries as "--tries N"
}

// The rules about saving are on `save`, `save_sheets` and `run`, so there's to be no other way to
// write a file.
claim never uses files except [files.read, save]
claim never uses save except [save_sheets]
claim never uses save_sheets except [run]

// The ways that a run can fail. Each holds the message for the user.
type Failure = bad_list(Text) | bad_option(Text) | read_failed(Text) | write_failed(Text)

fn read_answers(list: Path?, clues: Clues) -> List<Answer> {
  bytes = io.reader_or_stdin(list).read_all() catch e { fail Failure.read_failed("{e}") }
  text = bytes.utf8() else fail Failure.bad_list("the list isn't UTF-8 text")
  supplied = answers.parse(text, clues) catch e {
    fail Failure.bad_list("line {e.line_number}: {e.mistake.message()}")
  }

  if supplied.is_empty() { fail Failure.bad_list("the list has no answers") }
  supplied
}

fn entry_to_give(wanted: Str, puzzle: Puzzle) -> Entry {
  claim if succeeds { puzzle.entries.has(result) and result.answer.matches(wanted) }
  claim succeeds == any entry in puzzle.entries { entry.answer.matches(wanted) }

  if puzzle.entries.first_where(each => each.answer.matches(wanted)) is some(entry) { return entry }
  if puzzle.left_out.first_where(answer => answer.matches(wanted)) is some(answer) {
    fail Failure.bad_option("\"{answer.typed}\" couldn't be placed, so it can't be given")
  }

  fail Failure.bad_option("\"{wanted}\" isn't in the list, so it can't be given")
}

// Returns what was saved.
fn save_sheets(sheet: Content, key: Content, options: Options, folder: Path) -> Printout {
  claim before Printout.of(first, second, print, _) {
    identical(first, sheet) and identical(second, key) and (print is :large) == options.large_print
  }

  claim before save(_, files) { last Printout.of returned made and files == made.files() }
  claim if succeeds { save returned _ }

  print: Print = if options.large_print { :large } else { :ordinary }
  printout = Printout.of(sheet, key, print, options.paper)
  save(folder, printout.files()) catch e { fail Failure.write_failed("{e}") }
  printout
}

fn run(options: Options) {
  // The puzzle is made from the user's list, and both sheets show that one puzzle.
  claim before search.interlock(supplied, _, _) {
    last answers.parse returned parsed and parsed == supplied
  }

  claim search.interlock.calls.size <= 1
  claim before save_sheets(sheet, key, _, _) {
    last search.interlock returned puzzle
      and sheets.is_key_of(key, puzzle)
      and if options.fill_in {
        last FillIn.of returned made
          and identical(made.puzzle, puzzle)
          and sheets.is_fill_in_of(sheet, made)
      } else {
        sheets.is_crossword_of(sheet, puzzle)
      }
  }

  // The answer that the user asked for is on the puzzle in full, and none is given unasked.
  claim before save_sheets(sheet, _, _, _) {
    if options.give is some(wanted) {
      last search.interlock returned puzzle and any entry in puzzle.entries {
        entry.answer.matches(wanted) and sheets.gives_away(sheet, entry)
      }
    }
  }

  claim before FillIn.of(_, given, _) { (given is none) == (options.give is none) }

  // A run that's refused saves, removes and prints nothing.
  claim if fails Failure.bad_option(_) { save_sheets never called and Console.print never called }

  // The user is told what was left out, and whether fewer starters might do.
  claim if succeeds { Console.print called }
  claim before Console.print(text) {
    last search.interlock returned puzzle and text.starts_with(report.summary(puzzle))
  }

  claim before Console.print(text) {
    every FillIn.of(_, _, _) returned made { text.contains(report.starter_summary(made)) }
  }

  if options.give is not none and not options.fill_in {
    fail Failure.bad_option("--give needs --fill-in")
  }

  if options.large_print and not large_print.title_fits(options.title, options.paper) {
    fail Failure.bad_option("the title needs more than three lines in large print (shorten it)")
  }

  supplied = read_answers(options.list.path(), if options.fill_in { :optional } else { :required })
  puzzle = search.interlock(supplied, options.seed, options.tries)
  var text = report.summary(puzzle)
  sheet = if options.fill_in {
    given = options.give.map(wanted => entry_to_give(wanted, puzzle))
    made = FillIn.of(puzzle, given)
    text += report.starter_summary(made)
    if given is some(entry) { text += report.given_line(entry) }
    sheets.fill_in(made, options.title)
  } else {
    sheets.crossword(puzzle, options.title)
  }

  text += match options.out {
    some(folder) => {
      key = sheets.key(puzzle, options.title)
      report.save_summary(save_sheets(sheet, key, options, folder.path()))
    }
    none => report.how_to_save
  }

  // Printing comes last, since a closed pipe ends the program.
  Console.print(text)
}

fn report_error(exit_code: u8, message: Str) -> u8 {
  io.report(exit_code, "crossword: {system.unquoted_line(message)}")
}

fn main() -> u8 {
  options = cli.read<Options>("crossword") catch e { return cli.report(e) }
  run(options) catch failure {
    return match failure {
      :bad_list(message) => report_error(1, message)
      :bad_option(message) | :read_failed(message) => report_error(2, message)
      :write_failed(message) => report_error(3, message)
    }
  }

  0
}
