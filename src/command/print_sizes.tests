// Ordinary print that has to be shrunk, and large print.
import server/scenarios { CommandResult, run_command }
import /src/main {
  fruit_summary, how_to_print, how_to_save, refusal, saved, saved_names, tea_summary, with_tool,
}

// Returns the number that follows the first `prefix`.
fn number_after(prefix: Str, text: Str) -> F64 {
  rest = text.cut_text(prefix).1 else panic("the sheet has no {prefix}")
  rest[..rest.find_in(ascii_set(" p\"")) else rest.size].to_float() else panic("it's no number")
}

// Returns the size in points at which a saved sheet's clues or words come out of the printer.
fn printed_size(sheet: Str) -> F64 {
  body = sheet.cut_text("class=\"body\"").1 else panic("the sheet has no clues")
  scale = number_after(" width=\"", sheet) / number_after("viewBox=\"0 0 ", sheet)
  number_after("font-size=\"", body) * scale
}

test "the print is called small just when it's under 7 points" with scenarios {
  with_tool(() => {
    options = each("--paper letter", "--paper a4 --fill-in")
    var sizes = List<F64>()
    for length in 32..=36 {
      outcome = run_command("- -o sheets --tries 1 {options}", input: "{"i".repeat(length)}: Clue")
      size = printed_size(saved("puzzle.svg"))
      warning = "The print is small. For full size, enlarge it {(10.0 / size).to_fixed(1)} times.\n"
        + "Or add --large-print.\n"
      expect outcome.stdout.ends_with("key.svg.\n{if size < 7.0 { warning } else { "" }}")
      sizes.push(size)
    }

    // A sheet shrinks by 3% at a time, so these are the nearest sizes on each side.
    expect sizes.any(size => 6.8 < size < 7.0) and sizes.any(size => 7.0 <= size < 7.2)
  })
}

test "large print is saved a page to a file, until an ordinary save replaces it" with scenarios {
  with_tool(() => {
    fruits = "Apple: A fruit\nPear: Another\nPlum: Purple\nLemon: Sour\n"
    expect run_command("- --tries 200 --large-print -o sheets", input: fruits) == CommandResult {
      stdout: "{fruit_summary}Saved the puzzle on 2 pages and the key on 2 pages.\n{how_to_print}",
    }

    expect saved_names().join(" ")
      == "large-key-1.svg large-key-2.svg large-puzzle-1.svg large-puzzle-2.svg large-puzzle.html"
    expect saved("large-puzzle-2.svg").contains(">Sour\u{a0}(5)<")
    expect saved("large-key-2.svg").contains(">Lemon<")

    disease = "Pneumonoultramicroscopicsilicovolcanoconiosis: A lung disease\n"
    expect run_command("- -o sheets", input: disease).stdout.ends_with(
      "Saved puzzle.svg and key.svg.\nThe print is small. For full size, enlarge it 1.9 times.\n"
        + "Or add --large-print.\n"
    )
    expect saved_names() == ["key.svg", "puzzle.svg"]
  })
}

test "the user is told how many pages there are, and whether the grid was cut" with scenarios {
  (options, list, ending) = each(
    (
      "--fill-in --paper a4",
      "Happy retirement, Margaret\n",
      "0 starter letters.\nSaved the puzzle on 2 pages and the key on 2 pages.\n",
    ),
    (
      "",
      "Congratulations, Elizabeth: What the cake says\nZoo: Where she volunteers\n1984: The year she started\n",
      "1984\nSaved the puzzle on 3 pages and the key on 3 pages.\nThe grid is in 2 parts, to be joined.\n",
    ),
    (
      "--fill-in",
      "Congratulations, Elizabeth\nThirty-seven years of service\n",
      ".\nSaved the puzzle on 5 pages and the key on 5 pages.\nThe grid is in 4 parts, to be joined.\n",
    ),
  )
  with_tool(() => {
    outcome = run_command("- --tries 200 --large-print -o sheets {options}", input: list)
    expect outcome.exit_code == 0 and outcome.stdout.ends_with("{ending}{how_to_print}")
  })
}

test "the page to print from has the puzzle's pages in order, and nothing of the key"
    with scenarios {
  with_tool(() => {
    list = "Tea: </svg> & \u{1} leaves\nCat: A pet"
    expect run_command(
      "- -o sheets --tries 1 --large-print --title '</title>'",
      input: list,
    ).exit_code == 0
    html = saved("large-puzzle.html")
    sections = [1, 2].map(number => "<section>{saved("large-puzzle-{number}.svg")}</section>\n")
    expect html.ends_with("<body>\n{sections.join("")}</body>\n</html>\n")
    expect html.count("</svg>") == 2 and html.count("</title>") == 1
    expect not html.contains("Answer key") and not html.contains("class=\"letter\"")
  })
}

test "without a folder, large print changes nothing in the terminal" with scenarios {
  with_tool(() => {
    expect run_command("list --tries 40 --fill-in --large-print")
      == run_command("list --tries 40 --fill-in")
    expect run_command("- --large-print", input: "Tea: A drink\n \u{200b}\u{ad}\n")
      == CommandResult { stdout: "{tea_summary}{how_to_save}" }
  })
}

test "a title that's too long for large print is refused, and nothing is removed" with scenarios {
  with_tool(() => {
    command = "list --tries 1 --title '{"Happy retirement, Margaret! ".repeat(20)}'"
    expect run_command("{command} -o sheets").exit_code == 0
    for out in ["", "-o sheets"] {
      expect run_command("{command} --large-print {out}")
        == refusal(2, "the title needs more than three lines in large print (shorten it)")
    }

    expect saved_names() == ["key.svg", "puzzle.svg"]
  })
}
