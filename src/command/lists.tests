// How the command reads a list, and the lists that it refuses.
import server/scenarios { CommandResult, read_file, run_command }
import /src/main { fruit_summary, how_to_save, no_starters, refusal, saved, tea_summary, with_tool }

// Expects the list to be refused for both kinds of puzzle, with nothing saved.
fn expect_list_refused(list: Str, message: Str) {
  for options in ["", "--fill-in"] {
    expect run_command("- -o sheets --tries 1 {options}", input: list) == refusal(1, message)
    expect read_file("sheets/puzzle.svg") is none and read_file("sheets/key.svg") is none
  }
}

test "a list that can't be used is refused" with scenarios {
  with_tool(() => {
    expect run_command("-", input: "tea: A drink\ncat")
      == refusal(1, "line 2: there's no clue (write ANSWER: CLUE)")
    expect run_command("-", input: "# Nothing yet") == refusal(1, "the list has no answers")
    expect run_command("-", input: [0xff]) == refusal(1, "the list isn't UTF-8 text")
    expect run_command("missing") == refusal(2, "\"missing\": no such file or folder")
  })
}

test "an answer that's there twice is refused, however it's written" with scenarios {
  with_tool(() => {
    expect_list_refused(
      "Tee time: Golf\n# Spare\nTEE-TIME: Again\n",
      "line 3: this answer is already on line 1",
    )
  })
}

test "a list may have a byte-order mark, carriage returns and a loose accent" with scenarios {
  with_tool(() => {
    list = "\u{feff}# Party\r\rStraßen-Cafe\u{301}: At 4:00, outside\r"
    expect run_command("-", input: list) == CommandResult {
      stdout: "S T R A S S E N C A F \u{c9}\n\n"
        + "Placed 1 of 1 answer in 12 by 1 squares, with 0 crossings.\n"
        + how_to_save,
    }
  })
}

test "a numbered list's numbers stay out of the grid" with scenarios {
  with_tool(() => {
    fruits = "1. Apple: A fruit\n2)\tPear: Another\nPlum: Purple\n10. Lemon: Sour\n"
    expect run_command("- --tries 200", input: fruits)
      == CommandResult { stdout: "{fruit_summary}{how_to_save}" }

    expect run_command("-", input: "7.\t10 Downing Street\t\tA famous door\n") == CommandResult {
      stdout: "1 0 D O W N I N G S T R E E T\n\n"
        + "Placed 1 of 1 answer in 15 by 1 squares, with 0 crossings.\n"
        + how_to_save,
    }
  })
}

test "a number with nothing after it is refused" with scenarios {
  with_tool(() => {
    expect_list_refused(
      "3.14: Pi\n11. Tea: A drink\n12.\n",
      "line 3: there's no answer after the number",
    )
    expect run_command("- --fill-in", input: "3.14\n11. Tea\n12.\n")
      == refusal(1, "line 3: there's no answer after the number")
  })
}

test "a spreadsheet's notes are refused" with scenarios {
  with_tool(() => {
    expect_list_refused(
      "Apple\tA fruit\nPear\tAnother\task Sue\n",
      "line 2: there's text in more than two columns (keep the answer and its clue)",
    )
  })
}

test "a spreadsheet's headings are refused" with scenarios {
  with_tool(() => {
    expect_list_refused(
      "ANSWER\tClue\nApple\tA fruit\n",
      "line 1: these look like headings (remove the line)",
    )
  })
}

test "a spreadsheet's row with no answer is refused" with scenarios {
  with_tool(() => {
    expect_list_refused(
      "Tea\tA drink\n\tAt 4:00 sharp\n",
      "line 2: there's no answer before the tab",
    )
  })
}

test "a soft hyphen and a zero-width space get no square" with scenarios {
  with_tool(() => {
    expect run_command("- --fill-in", input: "Re\u{ad}tire\u{200b}\n") == CommandResult {
      stdout: "R E T I R E\n\nPlaced 1 of 1 answer in 6 by 1 squares, with 0 crossings.\n"
        + no_starters
        + how_to_save,
    }
  })
}

test "a clue of only invisible characters is missing, though a fill-in needs none" with scenarios {
  with_tool(() => {
    missing = "there's no clue (write ANSWER: CLUE)"
    expect run_command("-", input: "Nap\t\u{200b}\nPlan\tIdea\n") == refusal(1, "line 1: {missing}")
    expect run_command("-", input: "Plan: Idea\nNap: \u{2060} \u{ad}\n")
      == refusal(1, "line 2: {missing}")
    expect run_command("- --fill-in", input: "Tea: \u{200b}\n")
      == CommandResult { stdout: "{tea_summary}{no_starters}{how_to_save}" }
  })
}

test "a character that's refused is named by its code" with scenarios {
  with_tool(() => {
    expect_list_refused(
      "Re\u{2063}tire: Stop work\n",
      "line 1: '\u{2063}' can't go in a square (write ANSWER: CLUE); its code is U+2063",
    )
  })
}

test "a Hebrew answer is refused, though a clue or a title may be in Hebrew" with scenarios {
  with_tool(() => {
    expect_list_refused(
      "Peace: שלום in English\nעולם: World\n",
      "line 2: an answer can't have Hebrew or Arabic letters, which run right to left",
    )

    expect run_command("- -o sheets --title עולם", input: "Peace: שלום").exit_code == 0
    expect saved("puzzle.svg").contains(">עולם<") and saved("puzzle.svg").contains("שלום")
  })
}
