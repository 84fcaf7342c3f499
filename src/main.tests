// These tests run the real main on a simulated machine.
import server/scenarios {
  CommandResult, check_concurrent, main_host, read_file, run_command, write_file,
}
import ./samples { drawn, listed }

const small_list = "Tea: A drink\nZoo bus: A ride\nCat: A pet\n"

// What the program prints first for the list Apple, Pear, Plum and Lemon, with 200 tries.
const fruit_summary = "P E A R . L\n. . P . . E\n. . P L U M\n. . L . . O\n. . E . . N\n\n"
  + "Placed 4 of 4 answers in 6 by 5 squares, with 3 crossings.\n"

// The same, for a list of just Tea.
const tea_summary = "T E A\n\nPlaced 1 of 1 answer in 3 by 1 squares, with 0 crossings.\n"

const no_starters = "The fill-in has one solution, with 0 starter letters.\n"
const one_starter = "The fill-in has one solution, with 1 starter letter.\n"
const how_to_save = "To save it as SVG, add --out FOLDER.\n"
const how_to_print = "To print the puzzle, open large-puzzle.html.\n"

fn with_tool(scene: fn()) {
  scenarios.run(main, autostart: false, files: [("list", small_list)], scene)
}

fn refusal(exit_code: Int, message: Str) -> CommandResult {
  CommandResult { exit_code, stderr: "crossword: {message}\n" }
}

fn saved(name: Str) -> Text { read_file("sheets/{name}") else panic("{name} wasn't saved") }

// Returns the names in the folder, apart from any hidden file that a killed save left.
fn saved_names() -> List<Text> {
  paths = main_host().edit_disk(disk => disk.files.keys())
  names: List<Text> = paths.filter_map(path => path.strip_prefix("sheets/"))
  names.filter(name => not name.starts_with(".")).sorted()
}

// Returns the text of each of a saved sheet's lines that has this style.
fn lines_on(name: Str, style: page.Style) -> List<Text> {
  lines = saved(name).lines().filter(line => line.contains("class=\"{style.name}\""))
  lines.map(line => line.trim_suffix("</text>").cut_last('>').1 else panic("a tag ends"))
}

test "the grid is printed, and what couldn't be placed is named" with scenarios {
  with_tool(() => {
    outcome = run_command("list --tries 40")
    expect outcome.exit_code == 0
    expect outcome.stdout.ends_with(
      "\n\nPlaced 2 of 3 answers in 3 by 3 squares, with 1 crossing.\nCouldn't place: Zoo bus\n"
        + how_to_save
    )
  })
}

test "a list that can't be used is refused" with scenarios {
  with_tool(() => {
    expect run_command("-", input: "tea: A drink\ncat")
      == refusal(1, "line 2: there's no clue (write ANSWER: CLUE)")
    expect run_command("-", input: "# Nothing yet") == refusal(1, "the list has no answers")
    expect run_command("-", input: [0xff]) == refusal(1, "the list isn't UTF-8 text")
    expect run_command("missing") == refusal(2, "\"missing\": no such file or folder")
  })
}

test "a numbered list's numbers stay out of the grid" with scenarios {
  with_tool(() => {
    fruits = "1. Apple: A fruit\n2)\tPear: Another\nPlum: Purple\n10. Lemon: Sour\n"
    expect run_command("- --tries 200", input: fruits)
      == CommandResult { stdout: "{fruit_summary}{how_to_save}" }

    expect run_command("-", input: "7.\t10 Downing Street\t\tA famous door\n") == CommandResult {
      stdout: "1 0 D O W N I N G S T R E E T\n\n"
        + "Placed 1 of 1 answer in 15 by 1 squares, with 0 crossings.\n"
        + how_to_save,
    }
  })
}

// Expects the list to be refused for both kinds of puzzle, with nothing saved.
fn expect_list_refused(list: Str, message: Str) {
  for options in ["", "--fill-in"] {
    expect run_command("- -o sheets --tries 1 {options}", input: list) == refusal(1, message)
    expect read_file("sheets/puzzle.svg") is none and read_file("sheets/key.svg") is none
  }
}

test "a number with nothing after it is refused" with scenarios {
  with_tool(() => {
    expect_list_refused(
      "3.14: Pi\n11. Tea: A drink\n12.\n",
      "line 3: there's no answer after the number",
    )
    expect run_command("- --fill-in", input: "3.14\n11. Tea\n12.\n")
      == refusal(1, "line 3: there's no answer after the number")
  })
}

test "a spreadsheet's notes are refused" with scenarios {
  with_tool(() => {
    expect_list_refused(
      "Apple\tA fruit\nPear\tAnother\task Sue\n",
      "line 2: there's text in more than two columns (keep the answer and its clue)",
    )
  })
}

test "a spreadsheet's headings are refused" with scenarios {
  with_tool(() => {
    expect_list_refused(
      "ANSWER\tClue\nApple\tA fruit\n",
      "line 1: these look like headings (remove the line)",
    )
  })
}

test "a soft hyphen and a zero-width space get no square" with scenarios {
  with_tool(() => {
    expect run_command("- --fill-in", input: "Re\u{ad}tire\u{200b}\n") == CommandResult {
      stdout: "R E T I R E\n\nPlaced 1 of 1 answer in 6 by 1 squares, with 0 crossings.\n"
        + no_starters
        + how_to_save,
    }
  })
}

test "a character that's refused is named by its code" with scenarios {
  with_tool(() => {
    expect_list_refused(
      "Re\u{2063}tire: Stop work\n",
      "line 1: '\u{2063}' can't go in a square (write ANSWER: CLUE); its code is U+2063",
    )
  })
}

test "a Hebrew answer is refused, though a clue or a title may be in Hebrew" with scenarios {
  with_tool(() => {
    expect_list_refused(
      "Peace: שלום in English\nעולם: World\n",
      "line 2: an answer can't have Hebrew or Arabic letters, which run right to left",
    )

    expect run_command("- -o sheets --title עולם", input: "Peace: שלום").exit_code == 0
    expect saved("puzzle.svg").contains(">עולם<") and saved("puzzle.svg").contains("שלום")
  })
}

test "a puzzle and its key are saved, with the user's text escaped" with scenarios {
  with_tool(() => {
    list = "Tea: <b> & \u{1} leaves\nCat: A pet"
    outcome = run_command("- -o sheets --tries 40 --paper a4 --title 'Q&A'", input: list)
    expect outcome.exit_code == 0 and outcome.stdout.ends_with("Saved puzzle.svg and key.svg.\n")
    expect saved("puzzle.svg").contains(">&lt;b&gt; &amp; \u{fffd} leaves\u{a0}(3)<")
    expect saved("puzzle.svg").contains("width=\"595.30pt\"")
    expect saved("puzzle.svg").count("class=\"letter\"") == 0
    expect saved("key.svg").count("class=\"letter\"") == 5
    expect saved("key.svg").contains(">Q&amp;A<")
  })
}

test "a folder that can't be made is reported" with scenarios {
  with_tool(() => {
    outcome = run_command("list -o list --tries 40")
    expect outcome.exit_code == 3 and not outcome.stdout.contains("Saved")
  })
}

test "a save removes every old sheet, and touches no other file" with scenarios {
  old_sheets = "large-puzzle.html large-puzzle-1.svg large-puzzle-20.svg large-key-7.svg"
  others = "large-puzzle-old.svg large-key-01.svg large-key-0.svg large-key-.svg large-key-+1.svg "
    + "large-key-1a.svg large-key-\u{661}.svg large-key-1.svg.bak large-key.html my-puzzle.svg "
    + "Large-key-1.svg puzzle-1.svg old/key.svg large-key-2.svg/notes"
  with_tool(() => {
    for name in "{old_sheets} {others}".words() { write_file("sheets/{name}", "Old") }
    expect run_command("list -o sheets --tries 1").exit_code == 0
    for name in old_sheets.words() { expect read_file("sheets/{name}") is none }
    for name in others.words() { expect saved(name) == "Old" }
  })
}

test "nothing is saved beside an old sheet that can't be removed" with scenarios {
  with_tool(() => {
    write_file("sheets/large-key-3.svg", "Old")
    main_host().edit_disk(disk => { disk.denied = ["sheets/large-key-3.svg"] })
    expect run_command("list -o sheets --tries 1").exit_code == 3
    expect read_file("sheets/puzzle.svg") is none and read_file("sheets/key.svg") is none
  })
}

test "whatever fails, a key is never left beside a different puzzle" with scenarios {
  with_tool(() => {
    expect run_command("list -o sheets --tries 1 --title Old").exit_code == 0
    simulate(() => { _ = run_command("list -o sheets --tries 1 --title New") })
    if read_file("sheets/key.svg") is some(key) {
      expect key.contains(">New<") == saved("puzzle.svg").contains(">New<")
    }
  })
}

test "two runs that save to one folder take turns" with scenarios {
  with_tool(() => {
    check_concurrent("list -o sheets --tries 1 --title One", "list -o sheets --tries 1 --title Two")
  })
}

test "a fill-in needs no clues" with scenarios {
  with_tool(() => {
    outcome = run_command("- --fill-in -o sheets --tries 40", input: "cat\ncow")
    expect outcome.exit_code == 0
    expect outcome.stdout.contains(one_starter)
    expect saved("puzzle.svg").count("class=\"letter\"") == 1
    expect saved("puzzle.svg").contains(">COW<") and not saved("puzzle.svg").contains("number")
    expect saved("key.svg").count("class=\"letter\"") == 5
  })
}

test "the user is told that fewer starters might do, just when a search gave up" {
  puzzle = Puzzle.of(drawn(["CAT", "O..", "W.."]), listed("cat cow"))
  settled = "The fill-in has one solution, with 1 starter letter."
  expect starter_summary(FillIn.of(puzzle)) == "{settled}\n"
  expect starter_summary(FillIn.of(puzzle, effort: 0))
    == "{settled} Fewer might do, but the search for them gave up.\n"
}

// Returns the number that follows the first `prefix`.
fn number_after(prefix: Str, text: Str) -> F64 {
  rest = text.cut_text(prefix).1 else panic("the sheet has no {prefix}")
  rest[..rest.find_in(ascii_set(" p\"")) else rest.size].to_float() else panic("it's no number")
}

// Returns the size in points at which a saved sheet's clues or words come out of the printer.
fn printed_size(sheet: Str) -> F64 {
  body = sheet.cut_text("class=\"body\"").1 else panic("the sheet has no clues")
  scale = number_after(" width=\"", sheet) / number_after("viewBox=\"0 0 ", sheet)
  number_after("font-size=\"", body) * scale
}

test "the print is called small just when it's under 7 points" with scenarios {
  with_tool(() => {
    options = each("--paper letter", "--paper a4 --fill-in")
    var sizes = List<F64>()
    for length in 32..=36 {
      outcome = run_command("- -o sheets --tries 1 {options}", input: "{"i".repeat(length)}: Clue")
      size = printed_size(saved("puzzle.svg"))
      warning = "The print is small. For full size, enlarge it {(10.0 / size).to_fixed(1)} times.\n"
        + "Or add --large-print.\n"
      expect outcome.stdout.ends_with("key.svg.\n{if size < 7.0 { warning } else { "" }}")
      sizes.push(size)
    }

    // A sheet shrinks by 3% at a time, so these are the nearest sizes on each side.
    expect sizes.any(size => 6.8 < size < 7.0) and sizes.any(size => 7.0 <= size < 7.2)
  })
}

test "large print is saved a page to a file, until an ordinary save replaces it" with scenarios {
  with_tool(() => {
    fruits = "Apple: A fruit\nPear: Another\nPlum: Purple\nLemon: Sour\n"
    expect run_command("- --tries 200 --large-print -o sheets", input: fruits) == CommandResult {
      stdout: "{fruit_summary}Saved the puzzle on 2 pages and the key on 2 pages.\n{how_to_print}",
    }

    expect saved_names().join(" ")
      == "large-key-1.svg large-key-2.svg large-puzzle-1.svg large-puzzle-2.svg large-puzzle.html"
    expect saved("large-puzzle-2.svg").contains(">Sour\u{a0}(5)<")
    expect saved("large-key-2.svg").contains(">Lemon<")

    disease = "Pneumonoultramicroscopicsilicovolcanoconiosis: A lung disease\n"
    expect run_command("- -o sheets", input: disease).stdout.ends_with(
      "Saved puzzle.svg and key.svg.\nThe print is small. For full size, enlarge it 1.9 times.\n"
        + "Or add --large-print.\n"
    )
    expect saved_names() == ["key.svg", "puzzle.svg"]
  })
}

test "the user is told how many pages there are, and whether the grid was cut" with scenarios {
  (options, list, ending) = each(
    (
      "--fill-in --paper a4",
      "Happy retirement, Margaret\n",
      "0 starter letters.\nSaved the puzzle on 2 pages and the key on 2 pages.\n",
    ),
    (
      "",
      "Congratulations, Elizabeth: What the cake says\nZoo: Where she volunteers\n1984: The year she started\n",
      "1984\nSaved the puzzle on 3 pages and the key on 3 pages.\nThe grid is in 2 parts, to be joined.\n",
    ),
    (
      "--fill-in",
      "Congratulations, Elizabeth\nThirty-seven years of service\n",
      ".\nSaved the puzzle on 5 pages and the key on 5 pages.\nThe grid is in 4 parts, to be joined.\n",
    ),
  )
  with_tool(() => {
    outcome = run_command("- --tries 200 --large-print -o sheets {options}", input: list)
    expect outcome.exit_code == 0 and outcome.stdout.ends_with("{ending}{how_to_print}")
  })
}

test "the page to print from has the puzzle's pages in order, and nothing of the key"
    with scenarios {
  with_tool(() => {
    list = "Tea: </svg> & \u{1} leaves\nCat: A pet"
    expect run_command(
      "- -o sheets --tries 1 --large-print --title '</title>'",
      input: list,
    ).exit_code == 0
    html = saved("large-puzzle.html")
    sections = [1, 2].map(number => "<section>{saved("large-puzzle-{number}.svg")}</section>\n")
    expect html.ends_with("<body>\n{sections.join("")}</body>\n</html>\n")
    expect html.count("</svg>") == 2 and html.count("</title>") == 1
    expect not html.contains("Answer key") and not html.contains("class=\"letter\"")
  })
}

test "without a folder, large print changes nothing in the terminal" with scenarios {
  with_tool(() => {
    expect run_command("list --tries 40 --fill-in --large-print")
      == run_command("list --tries 40 --fill-in")
    expect run_command("- --large-print", input: "Tea: A drink\n \u{200b}\u{ad}\n")
      == CommandResult { stdout: "{tea_summary}{how_to_save}" }
  })
}

test "a title that's too long for large print is refused, and nothing is removed" with scenarios {
  with_tool(() => {
    command = "list --tries 1 --title '{"Happy retirement, Margaret! ".repeat(20)}'"
    expect run_command("{command} -o sheets").exit_code == 0
    for out in ["", "-o sheets"] {
      expect run_command("{command} --large-print {out}")
        == refusal(2, "the title needs more than three lines in large print (shorten it)")
    }

    expect saved_names() == ["key.svg", "puzzle.svg"]
  })
}

// Its grid is in two parts, so it has more pages than the small list.
const wide_list = "Congratulations, Elizabeth: What the cake says"

test "whatever fails, the sheets in the folder come from one run" with scenarios {
  (earlier, later) =
    each(("--large-print", "--large-print"), ("--large-print", ""), ("", "--large-print"))
  with_tool(() => {
    expect run_command("- -o sheets --tries 1 --title Old {earlier}", input: wide_list).exit_code
      == 0
    outcome = simulate(() => run_command("list -o sheets --tries 1 --title New {later}"))
    are_new = saved_names().map(name => saved(name).contains(">New<"))
    expect not (are_new.has(true) and are_new.has(false))
    if outcome.exit_code == 0 {
      expect are_new == List.filled(if later == "" { 2 } else { 5 }, true)
    }
  })
}

test "a large-print page that can't be saved is reported, and no old sheet is left" with scenarios {
  with_tool(() => {
    expect run_command("list -o sheets --tries 1").exit_code == 0
    write_file("sheets/large-puzzle-2.svg/notes", "Mine")
    outcome = run_command("list -o sheets --tries 1 --large-print")
    expect outcome.exit_code == 3 and outcome.stdout == ""
    expect saved_names() == ["large-puzzle-1.svg", "large-puzzle-2.svg/notes"]
  })
}

test "a run in large print takes turns with another" with scenarios {
  with_tool(() => {
    check_concurrent(
      "- -o sheets --tries 1 --large-print",
      "list -o sheets --tries 1 {each("", "--large-print")}",
      first_input: wide_list,
    )
  })
}

const gift_list = "1. Gold watch: A parting gift\n2. Nap\n3. Pension\n4. Garden\n"
const honor_list = "Congratulations, Elizabeth\nZoo\n1984\n"

// Returns the letters in a saved sheet's squares, in reading order.
fn letters_on(name: Str) -> Text { lines_on(name, :letter).join("") }

test "a given answer is named as the key spells it, and isn't counted as starters" with scenarios {
  with_tool(() => {
    expect run_command("- --tries 200 --fill-in --give apple", input: "Apple\nPear\nPlum\nLemon\n")
      == CommandResult { stdout: "{fruit_summary}{no_starters}Given: Apple\n{how_to_save}" }

    expect run_command("- --tries 40 --fill-in --give cow", input: "cat\ncow").stdout
      .contains("{no_starters}Given: cow\n")
  })
}

test "a given answer is on the saved fill-in, and the key is as it was" with scenarios {
  with_tool(() => {
    command = "- --tries 200 --fill-in --out sheets"
    expect run_command(command, input: gift_list).exit_code == 0
    key = saved("key.svg")
    expect run_command("{command} --give gold-watch", input: gift_list) == CommandResult {
      stdout: ". . . G . . . . .\n. . N A P . . . .\n. . . R . . . . .\n"
        + "G O L D W A T C H\n. . . E . . . . .\n. P E N S I O N .\n\n"
        + "Placed 4 of 4 answers in 9 by 6 squares, with 3 crossings.\n"
        + "{no_starters}Given: Gold watch\nSaved puzzle.svg and key.svg.\n",
    }

    expect letters_on("puzzle.svg") == "GOLDWATCH" and saved("puzzle.svg").contains(">GOLDWATCH<")
    expect saved("key.svg") == key
  })
}

test "in large print, a given answer runs on from one part to the next" with scenarios {
  with_tool(() => {
    command = "- --tries 200 --fill-in --give CONGRATULATIONSELIZABETH --large-print --out sheets"
    gap = " .".repeat(22)
    expect run_command(command, input: honor_list) == CommandResult {
      stdout: ". Z{gap}\nC O N G R A T U L A T I O N S E L I Z A B E T H\n. O{gap}\n\n"
        + "Placed 2 of 3 answers in 24 by 3 squares, with 1 crossing.\nCouldn't place: 1984\n"
        + "{no_starters}Given: Congratulations, Elizabeth\n"
        + "Saved the puzzle on 3 pages and the key on 3 pages.\n"
        + "The grid is in 2 parts, to be joined.\n{how_to_print}",
    }

    expect letters_on("large-puzzle-1.svg") == "CONGRATULATI"
    expect letters_on("large-puzzle-2.svg") == "ONSELIZABETH"
  })
}

test "an answer that can't be given is refused, and nothing is saved or removed" with scenarios {
  unlisted = "isn't in the list, so it can't be given"
  (options, list, message) = each(
    ("--give Tea", "Tea: A drink\n", "--give needs --fill-in"),
    ("--give ''", "Tea\n", "--give needs --fill-in"),
    ("--fill-in --give Gold", gift_list, "\"Gold\" {unlisted}"),
    ("--fill-in --give ete", "Été\nThé\n", "\"ete\" {unlisted}"),
    ("--fill-in --give ''", gift_list, "\"\" {unlisted}"),
    ("--fill-in --give 1984", honor_list, "\"1984\" couldn't be placed, so it can't be given"),
  )
  with_tool(() => {
    write_file("sheets/puzzle.svg", "Old")
    for out in ["", "--out sheets", "--out sheets --large-print"] {
      expect run_command("- --tries 200 {options} {out}", input: list) == refusal(2, message)
      expect saved_names() == ["puzzle.svg"] and saved("puzzle.svg") == "Old"
    }
  })
}

test "a clue of only invisible characters is missing, though a fill-in needs none" with scenarios {
  with_tool(() => {
    missing = "there's no clue (write ANSWER: CLUE)"
    expect run_command("-", input: "Nap\t\u{200b}\nPlan\tIdea\n") == refusal(1, "line 1: {missing}")
    expect run_command("-", input: "Plan: Idea\nNap: \u{2060} \u{ad}\n")
      == refusal(1, "line 2: {missing}")
    expect run_command("- --fill-in", input: "Tea: \u{200b}\n")
      == CommandResult { stdout: "{tea_summary}{no_starters}{how_to_save}" }
  })
}

test "a length of 10 isn't split into 1 and 0" with scenarios {
  (options, name, list) = each(
    ("", "puzzle.svg", "We wish you a long and happy retirement: Her achievement"),
    (
      "--large-print",
      "large-puzzle-3.svg",
      "Thank you for all of your dedication: Heartfelt acknowledgment",
    ),
  )
  with_tool(() => {
    expect run_command("- -o sheets --tries 1 {options}", input: list).exit_code == 0
    expect lines_on(name, :body).last() is some(line) and line.ends_with("10)")
  })
}

test "a Russian or Hebrew word that fits its column isn't cut" with scenarios {
  (options, puzzle, key) =
    each(("", "puzzle.svg", "key.svg"), ("--large-print", "large-puzzle-2.svg", "large-key-2.svg"))
  (clue, word) = each(
    ("Главная достопримечательность нашего города", "достопримечательность"),
    ("לומדים באוניברסיטאות", "באוניברסיטאות"),
  )
  with_tool(() => {
    list = "Благодарность: {clue}"
    expect run_command("- -o sheets --tries 1 {options}", input: list).exit_code == 0
    expect lines_on(puzzle, :body).any(line => line.contains(word))
    expect lines_on(key, :body) == ["Благодарность"]
  })
}

test "a Hebrew, Russian or Arabic title that fits on two lines takes two" with scenarios {
  (paper, title) = each(
    ("letter", "מזל טוב למרגלית היקרה לרגל הפרישה לגמלאות, מכל החברים במשרד"),
    ("a4", "Поздравляем нашу дорогую Маргариту Петровну с выходом на заслуженную пенсию!"),
    ("letter", "أطيب التهاني لزميلتنا العزيزة مريم بمناسبة تقاعدها من جميع الأصدقاء"),
  )
  with_tool(() => {
    command = "- --large-print -o sheets --paper {paper} --title '{title}'"
    expect run_command(command, input: "Tea: שתייה חמה, מתוקה, ריחנית, וטעימה\n") == CommandResult {
      stdout: "{tea_summary}Saved the puzzle on 2 pages and the key on 2 pages.\n{how_to_print}",
    }

    lines = lines_on("large-puzzle-1.svg", :title)
    expect lines.size == 2 and lines.join(" ") == title
  })
}

test "a short list of names that all fit is placed in full" with scenarios {
  names = each("Ann Sue Greg Susan Mary", "Fred Keith Susan Ray Scott Peter").words().list()
  with_tool(() => {
    outcome = run_command("- --fill-in", input: names.join("\n"))
    expect outcome.stdout.contains("Placed {names.size} of {names.size} answers")
  })
}

test "seven names that only fit in one way are placed, and any can be given" with scenarios {
  with_tool(() => {
    guests = "Bruce Peter Uma Floyd Pam Otto Guy".words().map(name => "{name}: A guest\n")
    expect run_command("-", input: guests.join("")) == CommandResult {
      stdout: ". . . B R U C E\n. . . . . M . .\n. . F . P A M .\n. . L . E . . .\n"
        + ". . O T T O . .\nG U Y . E . . .\n. . D . R . . .\n\n"
        + "Placed 7 of 7 answers in 8 by 7 squares, with 6 crossings.\n"
        + how_to_save,
    }

    names = "Floyd\nUma\nHolly\nLuke\nKeith\nFlo\nZoe\n"
    expect run_command("- --fill-in --give Uma", input: names) == CommandResult {
      stdout: ". . . K . . . . . Z\nL U K E . . . F L O\n. M . I . . . L . E\n"
        + ". A . T . . . O . .\n. . . H O L L Y . .\n. . . . . . . D . .\n\n"
        + "Placed 7 of 7 answers in 10 by 6 squares, with 6 crossings.\n"
        + "{no_starters}Given: Uma\n{how_to_save}",
    }
  })
}

test "an answer that's there twice is refused, however it's written" with scenarios {
  with_tool(() => {
    expect_list_refused(
      "Tee time: Golf\n# Spare\nTEE-TIME: Again\n",
      "line 3: this answer is already on line 1",
    )
  })
}

test "a spreadsheet's row with no answer is refused" with scenarios {
  with_tool(() => {
    expect_list_refused(
      "Tea\tA drink\n\tAt 4:00 sharp\n",
      "line 2: there's no answer before the tab",
    )
  })
}

test "a list may have a byte-order mark, carriage returns and a loose accent" with scenarios {
  with_tool(() => {
    list = "\u{feff}# Party\r\rStraßen-Cafe\u{301}: At 4:00, outside\r"
    expect run_command("-", input: list) == CommandResult {
      stdout: "S T R A S S E N C A F \u{c9}\n\n"
        + "Placed 1 of 1 answer in 12 by 1 squares, with 0 crossings.\n"
        + how_to_save,
    }
  })
}

test "a ring that reads the same turned over needs one starter" with scenarios {
  with_tool(() => {
    expect run_command("- --fill-in --seed 7 --tries 400", input: "Cart\nCrab\nBulk\nTank\n")
      == CommandResult {
        stdout: "C A R T\nR . . A\nA . . N\nB U L K\n\n"
          + "Placed 4 of 4 answers in 4 by 4 squares, with 4 crossings.\n"
          + one_starter
          + how_to_save,
      }
  })
}

test "the last --give counts, and may still leave a need for a starter" with scenarios {
  with_tool(() => {
    command = "- --fill-in --tries 200 --give Cup --give Tie"
    expect run_command(command, input: "Chest\nCup\nCap\nTie\n") == CommandResult {
      stdout: ". . C H E S T\n. . A . . . I\nC U P . . . E\n\n"
        + "Placed 4 of 4 answers in 7 by 3 squares, with 3 crossings.\n"
        + one_starter
        + "Given: Tie\n{how_to_save}",
    }
  })
}

test "a file that has the folder's name is reported, and left alone" with scenarios {
  with_tool(() => {
    write_file("party", "A file of my own\n")
    outcome = run_command("- --out party", input: "Tea: A drink\n")
    expect outcome.exit_code == 3 and outcome.stdout == ""
    expect outcome.stderr.contains("isn't a folder")
    expect read_file("party") == "A file of my own\n"
  })
}

test "a list whose name is nearly a sheet's can be read after a save beside it" with scenarios {
  with_tool(() => {
    write_file("party/large-key-01.svg", "Cat: A pet\n")
    expect run_command("- --out party --paper a4", input: "Tea: A drink\n")
      == CommandResult { stdout: "{tea_summary}Saved puzzle.svg and key.svg.\n" }

    expect run_command("party/large-key-01.svg") == CommandResult {
      stdout: "C A T\n\nPlaced 1 of 1 answer in 3 by 1 squares, with 0 crossings.\n" + how_to_save,
    }
  })
}
