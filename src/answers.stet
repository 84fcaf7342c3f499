// Reads the user's list, which has a line such as "Gold watch: A parting gift" for each answer.
import unicode

// What an answer puts in the grid, with one capital or digit for each square.
pub type Letters = List<Char> where it.size >= 2

pub data Answer {
  typed: Text,  // The answer as the user wrote it, less any invisible characters.
  letters: Letters,
  clue: Text,
}

// A fill-in can be made from a list that has no clues.
pub type Clues = required | optional

pub type Mistake =
  | too_short
  | unfit_character(Char)
  | no_clue
  | repeats_line(Int)
  | empty_answer_cell
  | colon_in_answer_cell
  | unfinished_cell
  | bare_number
  | extra_columns
  | headings
  | right_to_left

pub data BadLine { line_number: Int, mistake: Mistake }

pub fn Mistake.message(self) -> Text {
  match self {
    :too_short => "an answer needs at least two letters"
    :unfit_character(character) => {
      code = Int(character).hex(4).upper_ascii()
      "'{character}' can't go in a square (write ANSWER: CLUE); its code is U+{code}"
    }
    :no_clue => "there's no clue (write ANSWER: CLUE)"
    :repeats_line(earlier) => "this answer is already on line {earlier}"
    :empty_answer_cell => "there's no answer before the tab"
    :colon_in_answer_cell => "the answer could end at the colon or at the tab (remove one)"
    :unfinished_cell => "a quotation mark isn't closed (a cell can't have a line break)"
    :bare_number => "there's no answer after the number"
    :extra_columns => "there's text in more than two columns (keep the answer and its clue)"
    :headings => "these look like headings (remove the line)"
    :right_to_left => "an answer can't have Hebrew or Arabic letters, which run right to left"
  }
}

// These may be in an answer, but get no square. Any other symbol is refused, since dropping the &
// of R&D or the + of C++ would change the answer.
fn is_word_break(character: Char) -> Bool {
  character.is_space() or unicode.category(character) is :dash_punctuation
}

const quotation_marks =
  "'\"‘’‚‛“”„\u{201f}⹂«»‹›「」『』\u{301d}\u{301e}\u{301f}﹁﹂﹃﹄\u{ff02}＇｢｣"

fn is_silent(character: Char) -> Bool {
  ".…,!?¡¿()".chars.has(character)
    or quotation_marks.chars.has(character)
    or character is '\u{2b9}'..='\u{2bf}'  // Apostrophes that Unicode counts as letters.
}

fn letters_of(typed: Str) -> List<Char> {
  // Going through lower case gives a letter just one capital, as SS for both ß and ẞ. Composing
  // comes last, so that an accent shares its letter's square however it was typed.
  unicode.nfc(unicode.upper(unicode.lower(typed))).chars
    .filter(character => { not is_word_break(character) and not is_silent(character) })
}

pub fn Answer.spelling(self) -> Text {
  claim result.chars.remaining() == @letters

  var spelling = ""
  for letter in @letters { spelling.push_char(letter) }
  spelling
}

// Returns the lengths of the answer's words, as a clue ends with them: (4, 5).
pub fn Answer.enumeration(self) -> Text {
  lengths = unicode.split_where(@typed, is_word_break).map(word => letters_of(word).size)
  "({lengths.filter(length => length > 0).map(length => "{length}").join(", ")})"
}

fn single_spaced(text: Str) -> Text { unicode.words(text).join(" ") }

// Documents and web pages use these to say where a line may break, or which way it runs.
fn is_invisible(character: Char) -> Bool {
  character is '\u{ad}' | '\u{200b}'..='\u{200f}' | '\u{2060}' | '\u{feff}'
}

// Returns the words that a reader sees, with one space between them.
fn as_seen(text: Str) -> Text {
  single_spaced(unicode.split_where(text, is_invisible).join(""))
}

// Reports whether this text would put just the answer's letters in the grid.
pub fn Answer.matches(self, text: Str) -> Bool { @letters == letters_of(as_seen(text)) }

fn has_text(cell: Str) -> Bool {
  cell.chars.any(each => not each.is_space() and not is_invisible(each))
}

fn are_headings(typed: Str, clue: Str) -> Bool {
  typed.equals_no_case_ascii("Answer") and as_seen(clue).equals_no_case_ascii("Clue")
}

// A tab is what separates two cells that are pasted from a spreadsheet. This fails for a row that
// would be read as something other than its cells.
fn check_cells(line: Str) {
  cells = line.split('\t').list()
  if cells.count(has_text) > 2 { fail Mistake.extra_columns }
  if cells.size > 1 {
    if cells[0].is_empty() { fail Mistake.empty_answer_cell }
    if cells[0].cut(':').1 is some(rest) and has_text(rest) { fail Mistake.colon_in_answer_cell }
  }

  // A cell with a line break is pasted in quotes, and any quotes of its own are doubled.
  if cells.last()?.strip_prefix("\"") is some(quoted) and not quoted.replace("\"\"", "").has('"') {
    fail Mistake.unfinished_cell
  }
}

// Across answers are written from the left, so these would be read backwards.
fn is_hebrew_or_arabic_letter(character: Char) -> Bool {
  unicode.is_letter(character) and unicode.script(character) is :hebrew | :arabic
}

fn checked_letters(typed: Str) -> Letters {
  if typed.chars.any(is_hebrew_or_arabic_letter) { fail Mistake.right_to_left }
  characters = letters_of(typed)
  for character in characters {
    if not unicode.is_letter(character) and not unicode.is_digit(character) {
      // The user can only search for what's in the list, such as ⅷ, and not for its capital.
      source = typed.chars.first_where(each => letters_of("{each}").has(character))
      fail Mistake.unfit_character(source else character)
    }
  }

  Letters.of(characters) else fail Mistake.too_short
}

// A line of the list. Its text leaves out any number that it starts with, such as "1. ".
data InputLine { text: Text, is_numbered: Bool }

fn parse_line(line: InputLine, clues: Clues) -> Answer {
  // The solver has something to read.
  claim if succeeds and clues is :required { has_text(result.clue) }

  text = line.text
  if line.is_numbered and not has_text(text) { fail Mistake.bare_number }
  check_cells(text)
  separators = ascii_set(":\t")
  (typed, clue) = match text.find_in(separators) {
    some(at) => (as_seen(text[..at]), single_spaced(text[at + 1..]))
    none => (as_seen(text), "")
  }

  if are_headings(typed, clue) { fail Mistake.headings }
  letters = checked_letters(typed)
  if clues is :required and not has_text(clue) { fail Mistake.no_clue }
  Answer { typed, letters, clue }
}

fn is_list_number(word: Str) -> Bool {
  (digits, rest) = unicode.split_prefix_where(word, each => each.is_digit())
  not digits.is_empty() and rest is "." | ")"
}

// The number takes one space or tab with it. Any other tab stays, as it may mark an empty cell.
fn drop_number(line: Str) -> InputLine {
  (indent, body) = unicode.split_prefix_where(line, each => each.is_space() or is_invisible(each))
  (word, rest) = unicode.split_prefix_where(body, each => not each.is_space())
  if not is_list_number(as_seen(word)) { return InputLine { text: line, is_numbered: false } }
  space_size = rest.chars.first()?.utf8_size() else 0
  InputLine { text: indent + rest[space_size..], is_numbered: true }
}

// Returns the lines without the space around them, and with no text if they look blank. But in a
// list that has columns, a tab at either end marks an empty cell, and is kept.
fn lines_of(list: Str) -> List<InputLine> {
  // Some spreadsheets end their lines with a carriage return alone.
  text = list.trim_prefix("\u{feff}").replace("\r\n", "\n").replace("\r", "\n")
  lines = text.lines().map(drop_number)
  has_columns = lines.any(line => has_text(line.text) and unicode.trim(line.text).has('\t'))
  lines.map(line => {
    if not has_text(line.text) { return InputLine { ..line, text: "" } }
    trimmed =
      unicode.trim_where(line.text, each => each.is_space() and not (has_columns and each == '\t'))
    InputLine { ..line, text: trimmed }
  })
}

// It takes a space after the #, so that an answer such as "#1 fan" isn't skipped without a word.
fn is_comment(line: Str) -> Bool { line == "#" or line.starts_with("# ") }

spec fn needs_answer(line: InputLine) -> Bool {
  line.is_numbered or (line.text != "" and line.text != "#" and not line.text.starts_with("# "))
}

// Returns the list's answers in order, or fails at its first mistake.
pub fn parse(list: Str, clues: Clues) -> List<Answer> {
  spec lines = lines_of(list)
  spec listed = lines.filter(line => needs_answer(line))

  // Each line that isn't blank or a comment becomes one answer, and no two have the same letters.
  claim if succeeds { result.size == listed.size }
  claim if succeeds {
    every at, answer in result {
      parse_line(listed[at], clues) returns parsed and parsed == answer
    }
  }

  claim if succeeds { result.all_distinct(answer => answer.letters) }

  // A list is only refused for a mistake that's on the line that's named.
  claim if fails bad {
    lines.get(bad.line_number - 1) is some(line)
      and needs_answer(line)
      and if parse_line(line, clues) returns answer {
        bad.mistake is :repeats_line(earlier)
          and earlier < bad.line_number
          and lines.get(earlier - 1) is some(first)
          and parse_line(first, clues) returns other
          and other.letters == answer.letters
      } else {
        parse_line(line, clues) fails mistake and mistake == bad.mistake
      }
  }

  var answers = List<Answer>(), line_numbers = Map<List<Char>, Int>()
  for index, line in lines_of(list) {
    spec done = lines[..index].filter(each => needs_answer(each))

    invariant answers.size == done.size
    invariant every at, answer in answers {
      parse_line(done[at], clues) returns parsed and parsed == answer
    }

    invariant every answer in answers { line_numbers.has(answer.letters) }
    invariant every letters, number in line_numbers {
      1 <= number <= index
        and parse_line(lines[number - 1], clues) returns parsed
        and parsed.letters == letters
    }

    line_number = index + 1
    if not line.is_numbered and (line.text.is_empty() or is_comment(line.text)) { continue }
    answer = parse_line(line, clues) catch mistake { fail BadLine { line_number, mistake } }
    if line_numbers.get(answer.letters) is some(earlier) {
      fail BadLine { line_number, mistake: :repeats_line(earlier) }
    }

    line_numbers[answer.letters] = line_number
    answers.push(answer)
  }

  answers
}
