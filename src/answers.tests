fn spellings(list: Str) -> List<Text> { parse(list, :optional).map(answer => answer.spelling()) }

fn expect_mistake(list: Str, line_number: Int, words: Str) {
  for clues in Clues.all {
    expect parse(list, clues) fails refusal
      and refusal.line_number == line_number
      and refusal.mistake.message().contains(words)
  }
}

test "a line has an answer and a clue" {
  [answer] = parse("  Gold  watch :  Gift at 5:00,   sharp \r\n", :required) else panic("one line")
  expect answer.typed == "Gold watch"
  expect answer.spelling() == "GOLDWATCH"
  expect answer.clue == "Gift at 5:00, sharp"
}

test "an answer is matched by the letters that go in its squares" {
  (line, text) = each(
    ("1. Gold watch: A parting gift", "gold-watch"),
    ("Gold watch", "GOLDWATCH"),
    ("Gold watch", " “Gold\u{a0}wa\u{ad}tch!”\u{200b}\n"),
    ("Été", "e\u{301}te\u{200b}\u{301}"),
    ("Straße", "STRASSE"),
    ("3.14", "314"),
  )
  expect parse(line, :optional)[0].matches(text)
}

test "accents count in a match, and so does every letter or symbol" {
  (line, text) = each(
    ("Été", "ete"),
    ("Ete", "été"),
    ("Gold watch", "Gold"),
    ("Gold watch", "Gold watches"),
    ("Gold watch", ""),
    ("1. Gold watch", "1. Gold watch"),
    ("Nap: Doze", "Nap: Doze"),
    ("RD", "R&D"),
  )
  expect not parse(line, :optional)[0].matches(text)
}

test "cells pasted from a spreadsheet are read" {
  expect parse("tea\tAt 4:00", :required).map(answer => answer.clue) == ["At 4:00"]
}

test "tabs may also indent a list, or line up its clues" {
  expect spellings("\ttea: A drink\t\n\t# Pets\n\t\tcat") == ["TEA", "CAT"]
  expect parse("tea:\t\tAt 4:00\t", :required).map(answer => answer.clue) == ["At 4:00"]
}

test "a row with no answer doesn't have its clue taken for one" {
  expect parse("tea\tA drink\n\tAt 4:00 sharp", :required) fails BadLine {
    line_number: 2,
    mistake: :empty_answer_cell,
  }

  expect parse("tea\tA drink\n\tThe cat sat", :optional) fails BadLine { line_number: 2, .. }
}

test "an answer's cell isn't cut short at a colon" {
  expect parse("10:30\tTea time", :required) fails BadLine {
    line_number: 1,
    mistake: :colon_in_answer_cell,
  }
}

test "a cell's second line isn't taken for another answer" {
  expect parse("tea\t\"A drink\nHint: hot\"", :required) fails BadLine {
    line_number: 1,
    mistake: :unfinished_cell,
  }
}

test "a line's number isn't part of its answer" {
  [answer] = parse("1. Apple: A fruit", :required) else panic("one line")
  expect answer.spelling() == "APPLE"
  expect answer.typed == "Apple" and answer.enumeration() == "(5)"
}

test "digits that aren't a line's number keep their squares" {
  expect spellings("3.14\n10 Downing Street\n1984: A novel") == ["314", "10DOWNINGSTREET", "1984"]
  expect spellings("1.Tea\n(2) Tea\n3a. Tea\n4.) Tea\n５. Tea\n6.1. Tea\n. Tea\n12.: Noon")
    == ["1TEA", "2TEA", "3ATEA", "4TEA", "５TEA", "61TEA", "TEA", "12"]
}

test "a line has one number, which may be indented" {
  expect spellings("2. 1. FC Köln\n  3. Tea\n\t4)\tCat") == ["1FCKÖLN", "TEA", "CAT"]
}

test "a numbered line is never skipped as blank or a comment" {
  expect parse("tea\n12.{each("", " ", "\t\t")}", :optional) fails BadLine {
    line_number: 2,
    mistake: :bare_number,
  }

  expect parse("7. # of years", :optional) fails BadLine {
    line_number: 1,
    mistake: :unfit_character('#'),
  }
}

test "a number doesn't hide that a row has no answer" {
  expect parse("1.\tTea\tA drink\n{each("2.\t\tA pet", "\t2. A pet")}", :optional) fails BadLine {
    line_number: 2,
    mistake: :empty_answer_cell,
  }
}

test "blank lines, comments and a byte-order mark are skipped" {
  expect spellings("\u{feff}# Party\n\ncake\n \ntea") == ["CAKE", "TEA"]
}

test "no answer is lost to a line ending or taken for a comment" {
  expect spellings("cake: One\rtea: Two\r\ncat: Three") == ["CAKE", "TEA", "CAT"]
  expect parse("tea: One\r\n#1 fan: Two", :required) fails BadLine {
    line_number: 2,
    mistake: :unfit_character('#'),
  }
}

test "spaces and punctuation get no square" {
  expect spellings("St. John’s\nnine-to-five\nR2-D2") == ["STJOHNS", "NINETOFIVE", "R2D2"]
}

test "an accented letter has one square, however it's typed" {
  expect spellings("Jose\u{301}\nStraße\nмир") == ["JOS\u{c9}", "STRASSE", "МИР"]
}

test "a capital ẞ becomes SS too" { expect spellings("STRAẞE") == ["STRASSE"] }

test "an apostrophe gets no square, even one that Unicode calls a letter" {
  expect spellings("пʼять\nHawaiʻi") == ["ПЯТЬ", "HAWAII"]
}

test "a word processor's punctuation isn't refused" {
  expect spellings("And so…\n« Oui »\n„Ja“") == ["ANDSO", "OUI", "JA"]
}

fn character_at(code: Int) -> Char { Char.of(u32(code)) else panic("Unicode's own table has it") }

test "a letter has the same squares in each of its cases" {
  for pair in unicode.case_pairs().chunks(2) {
    expect letters_of("{character_at(pair[0])}") == letters_of("{character_at(pair[1])}")
  }
}

test "no quotation mark of any language gets a square, or is refused" {
  ranges = unicode.property_ranges("Quotation_Mark") else panic("it's a Unicode property")
  for range in ranges.chunks(2) {
    for code in range[0]..=range[1] { expect spellings("a{character_at(code)}b") == ["AB"] }
  }
}

test "any Hebrew or Arabic letter is refused in an answer, and kept in a clue" {
  ranges = unicode.property_ranges(each("Hebrew", "Arabic")) else panic("it's a script")
  for range in ranges.chunks(2) {
    for code in range[0]..=range[1] {
      letter = character_at(code)
      if not unicode.is_letter(letter) { continue }
      expect_mistake("Te{letter}a: A drink", 1, "right to left")
      expect parse("Tea: {letter}", :required).map(answer => answer.clue) == ["{letter}"]
    }
  }
}

test "a Hebrew or Arabic answer isn't refused for something that's no use mending" {
  expect_mistake(each("שָׁלוֹם: Peace", "سَلَام", "א: First", "&אב: Father"), 1, "right to left")
}

test "Arabic digits and the aleph of mathematics run left to right, and get squares" {
  expect spellings("\u{661}\u{669}\n\u{2135}0") == ["\u{661}\u{669}", "\u{2135}0"]
}

const invisibles = "\u{ad}\u{200b}\u{200c}\u{200d}\u{200e}\u{200f}\u{2060}\u{feff}"

test "an invisible character changes nothing, wherever it is before the clue" {
  start = each("Retire", " Gold  watch ", "nine-to-five", "Jose\u{301}", " 12. Tea", "3.14")
  rest = each(": A clue", "\tA clue", "")
  expected = parse("cat\n{start}{rest}", :optional)
  for invisible in invisibles.chars {
    for at in 0..=start.size {
      if not start.is_boundary(at) { continue }
      expect parse("cat\n{start[..at]}{invisible}{start[at..]}{rest}", :optional) == expected
    }
  }
}

test "an invisible character doesn't fill a cell or hide a mistake, and a clue keeps it" {
  for invisible in invisibles.chars {
    expect spellings("Tea:{invisible}\tA drink\t{invisible}") == ["TEA"]
    expect parse("Tea: A{invisible}B", :required).map(answer => answer.clue) == ["A{invisible}B"]
    expect_mistake("Answer{invisible}\tClue {invisible}", 1, "headings")
    expect_mistake("12. {invisible}", 1, "after the number")
    expect_mistake("A{invisible}: One", 1, "two letters")
    expect_mistake("Tea: One\nT{invisible}ea: Two", 2, "already on line 1")
  }
}

test "a line of only spaces and invisible characters is blank" {
  for invisible in invisibles.chars {
    for blank in ["{invisible}", " {invisible}\u{a0}{invisible}", "{invisible}\t{invisible}"] {
      expect spellings("Tea\tA drink\n{blank}\nCat\tA pet") == ["TEA", "CAT"]
      expect_mistake("{blank}\nA: One", 2, "two letters")

      // Its tab doesn't give the list columns, so another line can still be indented with one.
      expect spellings("\tTea\n{blank}") == ["TEA"]
    }
  }
}

test "a clue is missing just when there's nothing in it to see" (
  separator: Separator,
  picks: List<u8>,
) {
  blanks = "{invisibles} \t\u{a0}\u{3000}".char_list()
  blank = picks.map(pick => "{blanks[pick % blanks.size]}").join("")
  list = "Plan: Idea\nNap{separator.text}{blank}"
  expect parse(list, :required) fails BadLine { line_number: 2, mistake: :no_clue }
  expect spellings(list) == ["PLAN", "NAP"]
  expect parse("Nap\t{blank}?{blank}", :required)[0].clue.contains("?")
}

test "a character that's refused is given by the code that was typed" {
  // Unicode's symbols, marks and controls include some that have a capital or another spelling.
  ranges = unicode.category_ranges(each("S", "P", "M", "N", "Cc", "Cf")) else panic("a category")
  for range in ranges.chunks(2) {
    for code in range[0]..=range[1] {
      _ = parse("1{character_at(code)}2", :optional) catch refusal {
        if refusal.mistake is :unfit_character(_) {
          expect refusal.mistake.message().ends_with("U+{code.to_radix(16, 4).upper_ascii()}")
        }
      }
    }
  }
}

test "an enumeration counts the squares of each word" {
  answers = parse("cake\nSt. John's\nnine - to-five", :optional)
  expect answers.map(answer => answer.enumeration()) == ["(4)", "(2, 5)", "(4, 2, 4)"]
}

test "a mistake is reported with its line" {
  expect parse("\nA: One", :required) fails BadLine { line_number: 2, mistake: :too_short }
  expect parse(": Nothing", :required) fails BadLine { line_number: 1, mistake: :too_short }
  expect parse("tea:", :required) fails BadLine { line_number: 1, mistake: :no_clue }
  expect parse("R&D: Lab", :required) fails BadLine {
    line_number: 1,
    mistake: :unfit_character('&'),
  }

  expect parse("tee time\n#\nTee-Time", :optional) fails BadLine {
    line_number: 3,
    mistake: :repeats_line(1),
  }
}

test "any text is either read or refused" (list: Text) {
  answers = parse(list, :optional) catch _ { return }
  expect answers.all(answer => not answer.enumeration().contains("()"))
}

table Word   | typed: Str  | spelling: Str | lengths: Str {
  plain      | "tea"       | "TEA"         | "3"
  capitals   | "TEA"       | "TEA"         | "3"
  one_letter | "a"         | "A"           | "1"
  hyphenated | "R2-d2"     | "R2D2"        | "2, 2"
  possessive | "Jo’s"      | "JOS"         | "3"
  accented   | "e\u{301}ß" | "\u{c9}SS"    | "3"
  symbol     | "#1"        | "#1"          | "2"
}

table Remark     | text: Str {
  short          | "A drink"
  with_colon     | "At 4:00"
  like_a_comment | "# of years"
  foreign        | "«退休» 🎉"
}

table Ending | text: Str {
  unix       | "\n"
  windows    | "\r\n"
  old_mac    | "\r"
}

data Listing { first: Word, second: Word?, separator: Separator, clue: Remark?, is_indented: Bool }

table Separator | text: Str {
  colon         | ":"
  spaced        | " :  "
  tab           | "\t"
}

type ListLine = empty | spaces | comment(Remark) | listing(Listing)

fn Listing.words(self) -> List<Word> {
  if @second is some(second) { [@first, second] } else { [@first] }
}

fn Listing.typed(self) -> Text { @words().map(word => word.typed).join(" ") }
fn Listing.spelling(self) -> Text { @words().map(word => word.spelling).join("") }

fn ListLine.written(self) -> Text {
  match self {
    :empty => ""
    :spaces => " \t\u{a0}"
    :comment(remark) => "# {remark.text}"
    :listing(listing) => {
      clue = if listing.clue is some(remark) {
        "{listing.separator.text}{remark.text} "
      } else {
        ""
      }

      "{if listing.is_indented { "  " } else { "" }}{listing.typed()}{clue}"
    }
  }
}

// `earlier` has the lines above this one.
fn Listing.mistake(self, earlier: [ListLine], clues: Clues) -> Mistake? {
  if @words().has(:symbol) { return :unfit_character('#') }
  if @words() == [:one_letter] { return :too_short }
  if clues is :required and @clue is none { return :no_clue }
  at = try earlier.find_where(line => line is :listing(other) and other.spelling() == @spelling())
  :repeats_line(at + 1)
}

test "each line becomes one answer with its own clue, or is refused by its number" (
  offered: List<ListLine>,
  ending: Ending,
  clues: Clues,
) {
  // A line with a mistake is tried and then left off, so that the list goes on growing.
  var lines = List<ListLine>()
  for line in offered.first_items(20) {
    list = (lines + [line]).map(each => each.written()).join(ending.text)
    if line is :listing(listing) and listing.mistake(lines, clues) is some(mistake) {
      expected = BadLine { line_number: lines.size + 1, mistake }
      expect parse(list, clues) fails refusal and refusal == expected
    } else {
      lines.push(line)
    }
  }

  list = lines.map(line => line.written()).join(ending.text) + each("", ending.text)
  listings = lines.filter_map(line => if line is :listing(listing) { listing } else { none })
  answers = parse(list, clues)
  expect answers.size == listings.size
  for at, listing in listings {
    expect answers[at].typed == listing.typed()
    expect answers[at].spelling() == listing.spelling()
    expect answers[at].clue == (listing.clue?.text else "")
    expect answers[at].enumeration() == "({listing.words().map(word => word.lengths).join(", ")})"
  }
}

table AnswerCell | text: Str     | is_usable: Bool {
  word           | "tea "        | true
  quoted         | "\"Jaws\" "   | true
  missing        | ""            | false
  spaces         | " "           | false
  time           | "10:30 "      | false
  subtitled      | "Alien: Two " | false
  two_lines      | "Gold\nring " | false
}

table ClueCell   | text: Str                 | is_usable: Bool {
  short          | "A drink"                 | true
  with_colon     | "At 4:00"                 | true
  like_a_comment | "# of years"              | true
  quoted         | "\"Jaws\" had a 12\" fin" | true
  missing        | ""                        | true
  two_lines      | "Say \"hi\"\nHint: wave"  | false
}

// A spreadsheet quotes a cell that has a line break.
fn pasted(cell: Str) -> Text {
  if cell.has('\n') { "\"{cell.replace("\"", "\"\"")}\"" } else { cell }
}

test "each pasted row is read as its two cells, or is refused by its number" (
  offered: List<(AnswerCell, ClueCell)>,
  ending: Ending,
) {
  var list = "First\tA clue", rows: List<(Text, Text)> = [("First", "A clue")]
  for (answer, clue) in offered.first_items(20) {
    if answer.text.is_blank() and clue.text.is_blank() { continue }

    // The row's number keeps its answer from being a repeat.
    typed: Text = if answer.text.is_blank() { answer.text } else { "{answer.text}{rows.size}" }
    longer = "{list}{ending.text}{pasted(typed)}\t{pasted(clue.text)}"
    if answer.is_usable and clue.is_usable {
      list = longer
      rows.push((typed, clue.text))
    } else {
      expect parse(longer, :optional) fails refusal and refusal.line_number == rows.size + 1
    }
  }

  expect parse(list, :optional).map(answer => (answer.typed, answer.clue)) == rows
}

table LaterCell | text: Str | is_empty: Bool {
  clue          | "At 4:00" | false
  note          | "ask Sue" | false
  query         | "?"       | false
  missing       | ""        | true
  spaces        | " \u{a0}" | true
}

test "however many cells a row has, its clue is just one of them, or it's refused" (
  cells: List<LaterCell>,
  numeral: Numeral?,
) {
  var list = "# Fruit\n{numeral?.text else ""}Pear", filled = List<Text>()
  for cell in cells.first_items(8) {
    list += "\t{cell.text}"
    if not cell.is_empty { filled.push(cell.text) }
    if filled.size > 1 {
      expect_mistake(list, 2, "columns")
    } else {
      expect parse(list, :optional).map(answer => answer.clue) == [filled.first() else ""]
    }
  }
}

test "headings are refused however they're written, and nothing else is taken for them" {
  answer = each("Answer", "ANSWER", " answer ", "Answers", "Answer key", "Clue")
  clue = each("Clue", "CLUE", " clue\t", "Clues", "A clue", "Answer")
  list = "Tea: A drink\n{each("", "1.\t")}{answer}{each(":", "\t", ":\t\t")}{clue}"
  if answer.trim().lower_ascii() == "answer" and clue.trim().lower_ascii() == "clue" {
    expect_mistake(list, 2, "headings")
  } else {
    expect parse(list, :required).size == 2
  }
}

// Each line that a test numbers is one of these, some of which have a mistake.
table Row        | text: Str {
  with_colon     | "Apple: A fruit"
  without_clue   | "Plum"
  two_cells      | "Pear\tAt 4:00"
  lined_up       | "Tea\t\tA drink\t"
  indented       | "  Lime: Green"
  tab_indented   | "\tLemon: Sour"
  ending_in_tab  | "Fig: Sweet\t"
  decimal        | "3.14: Pi"
  address        | "10 Downing Street: 1. A door"
  year           | "1984: A novel"
  unclosed_quote | " \"Gold"
}

table Numeral | text: Str {
  dotted      | "1. "
  bracketed   | "20) "
  tabbed      | "3.\t"
  zeros       | "007)\t"
  no_break    | "4.\u{a0}"
  huge        | "98765432109876543210. "
}

test "numbering any of the lines changes neither the answers nor a refusal" (
  offered: List<(Row, Numeral?)>,
  ending: Ending,
  clues: Clues,
) {
  // A line with a mistake is tried and then left off, so that the list goes on growing.
  var plain = each("", "\u{feff}", "# Fruit\n \n")
  var numbered = copy plain
  for (row, numeral) in offered.first_items(20) {
    longer = "{plain}{row.text}{ending.text}"
    longer_numbered = "{numbered}{numeral?.text else ""}{row.text}{ending.text}"
    answers = parse(longer, clues) catch expected {
      expect parse(longer_numbered, clues) fails refusal and refusal == expected
      continue
    }

    expect parse(longer_numbered, clues) == answers
    plain = longer
    numbered = longer_numbered
  }
}
