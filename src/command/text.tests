// The user's clues and titles, as they come out on the saved sheets.
import server/scenarios { CommandResult, run_command }
import /src/main { how_to_print, lines_on, saved, tea_summary, with_tool }

test "a puzzle and its key are saved, with the user's text escaped" with scenarios {
  with_tool(() => {
    list = "Tea: <b> & \u{1} leaves\nCat: A pet"
    outcome = run_command("- -o sheets --tries 40 --paper a4 --title 'Q&A'", input: list)
    expect outcome.exit_code == 0 and outcome.stdout.ends_with("Saved puzzle.svg and key.svg.\n")
    expect saved("puzzle.svg").contains(">&lt;b&gt; &amp; \u{fffd} leaves\u{a0}(3)<")
    expect saved("puzzle.svg").contains("width=\"595.30pt\"")
    expect saved("puzzle.svg").count("class=\"letter\"") == 0
    expect saved("key.svg").count("class=\"letter\"") == 5
    expect saved("key.svg").contains(">Q&amp;A<")
  })
}

test "a length of 10 isn't split into 1 and 0" with scenarios {
  (options, name, list) = each(
    ("", "puzzle.svg", "We wish you a long and happy retirement: Her achievement"),
    (
      "--large-print",
      "large-puzzle-3.svg",
      "Thank you for all of your dedication: Heartfelt acknowledgment",
    ),
  )
  with_tool(() => {
    expect run_command("- -o sheets --tries 1 {options}", input: list).exit_code == 0
    expect lines_on(name, :body).last() is some(line) and line.ends_with("10)")
  })
}

test "a Russian or Hebrew word that fits its column isn't cut" with scenarios {
  (options, puzzle, key) =
    each(("", "puzzle.svg", "key.svg"), ("--large-print", "large-puzzle-2.svg", "large-key-2.svg"))
  (clue, word) = each(
    ("Главная достопримечательность нашего города", "достопримечательность"),
    ("לומדים באוניברסיטאות", "באוניברסיטאות"),
  )
  with_tool(() => {
    list = "Благодарность: {clue}"
    expect run_command("- -o sheets --tries 1 {options}", input: list).exit_code == 0
    expect lines_on(puzzle, :body).any(line => line.contains(word))
    expect lines_on(key, :body) == ["Благодарность"]
  })
}

test "a Hebrew, Russian or Arabic title that fits on two lines takes two" with scenarios {
  (paper, title) = each(
    ("letter", "מזל טוב למרגלית היקרה לרגל הפרישה לגמלאות, מכל החברים במשרד"),
    ("a4", "Поздравляем нашу дорогую Маргариту Петровну с выходом на заслуженную пенсию!"),
    ("letter", "أطيب التهاني لزميلتنا العزيزة مريم بمناسبة تقاعدها من جميع الأصدقاء"),
  )
  with_tool(() => {
    command = "- --large-print -o sheets --paper {paper} --title '{title}'"
    expect run_command(command, input: "Tea: שתייה חמה, מתוקה, ריחנית, וטעימה\n") == CommandResult {
      stdout: "{tea_summary}Saved the puzzle on 2 pages and the key on 2 pages.\n{how_to_print}",
    }

    lines = lines_on("large-puzzle-1.svg", :title)
    expect lines.size == 2 and lines.join(" ") == title
  })
}
