// The command itself. Only this module reads, prints or saves anything.
import cli
import io
import system
import ./answers { Answer }
import ./puzzle { Puzzle }
import ./search

// Makes a crossword from a list that has a line such as "Gold watch: A parting gift" for each
// answer.
data Options {
  list: cli.FileOrDash,  // the answers and clues, or - for standard input
  seed: Int = 1,         // another number gives another grid
  tries: search.Tries?,  // how many layouts to try (by default, a few seconds' worth)
}

Options is cli.Cli { list as "LIST", seed as "--seed N", tries as "--tries N" }

// The ways that a run can fail. Each holds the message for the user.
type Failure = bad_list(Text) | read_failed(Text)

fn read_answers(list: Path?) -> List<Answer> {
  bytes = io.reader_or_stdin(list).read_all() catch e { fail Failure.read_failed("{e}") }
  text = bytes.utf8() else fail Failure.bad_list("the list isn't UTF-8 text")
  supplied = answers.parse(text, :required) catch e {
    fail Failure.bad_list("line {e.line_number}: {e.mistake.message()}")
  }

  if supplied.is_empty() { fail Failure.bad_list("the list has no answers") }
  supplied
}

fn summary(puzzle: Puzzle) -> Text {
  frame = puzzle.grid.frame()
  var text = "{puzzle.grid.picture()}\n"
  text += "Placed {puzzle.entries.size} of {puzzle.supplied.size.with_noun("answer", "answers")}"
  text += " in {frame.width()} by {frame.height()} squares,"
  text += " with {puzzle.crossing_count().with_noun("crossing", "crossings")}.\n"
  for answer in puzzle.left_out { text += "Couldn't place: {answer.typed}\n" }
  text
}

fn run(options: Options) {
  supplied = read_answers(options.list.path())
  tries = options.tries else search.default_tries(supplied)
  puzzle = search.interlock(supplied, options.seed, tries)
  Console.print(summary(puzzle).trim_end())
}

fn report_error(exit_code: u8, message: Str) -> u8 {
  io.report(exit_code, "crossword: {system.unquoted_line(message)}")
}

fn main() -> u8 {
  options = cli.read<Options>("crossword") catch e { return cli.report(e) }
  run(options) catch failure {
    return match failure {
      :bad_list(message) => report_error(1, message)
      :read_failed(message) => report_error(2, message)
    }
  }

  0
}
