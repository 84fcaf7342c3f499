// The command's fill-ins, with and without a given answer.
import server/scenarios { CommandResult, run_command, write_file }
import /src/main {
  fruit_summary, how_to_print, how_to_save, lines_on, no_starters, one_starter, refusal, saved,
  saved_names, with_tool,
}

const gift_list = "1. Gold watch: A parting gift\n2. Nap\n3. Pension\n4. Garden\n"
const honor_list = "Congratulations, Elizabeth\nZoo\n1984\n"

// Returns the letters in a saved sheet's squares, in reading order.
fn letters_on(name: Str) -> Text { lines_on(name, :letter).join("") }

test "a fill-in needs no clues" with scenarios {
  with_tool(() => {
    outcome = run_command("- --fill-in -o sheets --tries 40", input: "cat\ncow")
    expect outcome.exit_code == 0
    expect outcome.stdout.contains(one_starter)
    expect saved("puzzle.svg").count("class=\"letter\"") == 1
    expect saved("puzzle.svg").contains(">COW<") and not saved("puzzle.svg").contains("number")
    expect saved("key.svg").count("class=\"letter\"") == 5
  })
}

test "a ring that reads the same turned over needs one starter" with scenarios {
  with_tool(() => {
    expect run_command("- --fill-in --seed 7 --tries 400", input: "Cart\nCrab\nBulk\nTank\n")
      == CommandResult {
        stdout: "C A R T\nR . . A\nA . . N\nB U L K\n\n"
          + "Placed 4 of 4 answers in 4 by 4 squares, with 4 crossings.\n"
          + one_starter
          + how_to_save,
      }
  })
}

test "a given answer is named as the key spells it, and isn't counted as starters" with scenarios {
  with_tool(() => {
    expect run_command("- --tries 200 --fill-in --give apple", input: "Apple\nPear\nPlum\nLemon\n")
      == CommandResult { stdout: "{fruit_summary}{no_starters}Given: Apple\n{how_to_save}" }

    expect run_command("- --tries 40 --fill-in --give cow", input: "cat\ncow").stdout
      .contains("{no_starters}Given: cow\n")
  })
}

test "the last --give counts, and may still leave a need for a starter" with scenarios {
  with_tool(() => {
    command = "- --fill-in --tries 200 --give Cup --give Tie"
    expect run_command(command, input: "Chest\nCup\nCap\nTie\n") == CommandResult {
      stdout: ". . C H E S T\n. . A . . . I\nC U P . . . E\n\n"
        + "Placed 4 of 4 answers in 7 by 3 squares, with 3 crossings.\n"
        + one_starter
        + "Given: Tie\n{how_to_save}",
    }
  })
}

test "a given answer is on the saved fill-in, and the key is as it was" with scenarios {
  with_tool(() => {
    command = "- --tries 200 --fill-in --out sheets"
    expect run_command(command, input: gift_list).exit_code == 0
    key = saved("key.svg")
    expect run_command("{command} --give gold-watch", input: gift_list) == CommandResult {
      stdout: ". . . G . . . . .\n. . N A P . . . .\n. . . R . . . . .\n"
        + "G O L D W A T C H\n. . . E . . . . .\n. P E N S I O N .\n\n"
        + "Placed 4 of 4 answers in 9 by 6 squares, with 3 crossings.\n"
        + "{no_starters}Given: Gold watch\nSaved puzzle.svg and key.svg.\n",
    }

    expect letters_on("puzzle.svg") == "GOLDWATCH" and saved("puzzle.svg").contains(">GOLDWATCH<")
    expect saved("key.svg") == key
  })
}

test "in large print, a given answer runs on from one part to the next" with scenarios {
  with_tool(() => {
    command = "- --tries 200 --fill-in --give CONGRATULATIONSELIZABETH --large-print --out sheets"
    gap = " .".repeat(22)
    expect run_command(command, input: honor_list) == CommandResult {
      stdout: ". Z{gap}\nC O N G R A T U L A T I O N S E L I Z A B E T H\n. O{gap}\n\n"
        + "Placed 2 of 3 answers in 24 by 3 squares, with 1 crossing.\nCouldn't place: 1984\n"
        + "{no_starters}Given: Congratulations, Elizabeth\n"
        + "Saved the puzzle on 3 pages and the key on 3 pages.\n"
        + "The grid is in 2 parts, to be joined.\n{how_to_print}",
    }

    expect letters_on("large-puzzle-1.svg") == "CONGRATULATI"
    expect letters_on("large-puzzle-2.svg") == "ONSELIZABETH"
  })
}

test "an answer that can't be given is refused, and nothing is saved or removed" with scenarios {
  unlisted = "isn't in the list, so it can't be given"
  (options, list, message) = each(
    ("--give Tea", "Tea: A drink\n", "--give needs --fill-in"),
    ("--give ''", "Tea\n", "--give needs --fill-in"),
    ("--fill-in --give Gold", gift_list, "\"Gold\" {unlisted}"),
    ("--fill-in --give ete", "Été\nThé\n", "\"ete\" {unlisted}"),
    ("--fill-in --give ''", gift_list, "\"\" {unlisted}"),
    ("--fill-in --give 1984", honor_list, "\"1984\" couldn't be placed, so it can't be given"),
  )
  with_tool(() => {
    write_file("sheets/puzzle.svg", "Old")
    for out in ["", "--out sheets", "--out sheets --large-print"] {
      expect run_command("- --tries 200 {options} {out}", input: list) == refusal(2, message)
      expect saved_names() == ["puzzle.svg"] and saved("puzzle.svg") == "Old"
    }
  })
}
