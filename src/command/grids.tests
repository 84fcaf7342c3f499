// The grid that the command prints, and how many answers it places.
import server/scenarios { CommandResult, run_command }
import /src/main { how_to_save, no_starters, with_tool }

test "the grid is printed, and what couldn't be placed is named" with scenarios {
  with_tool(() => {
    outcome = run_command("list --tries 40")
    expect outcome.exit_code == 0
    expect outcome.stdout.ends_with(
      "\n\nPlaced 2 of 3 answers in 3 by 3 squares, with 1 crossing.\nCouldn't place: Zoo bus\n"
        + how_to_save
    )
  })
}

test "a short list of names that all fit is placed in full" with scenarios {
  names = each("Ann Sue Greg Susan Mary", "Fred Keith Susan Ray Scott Peter").words().list()
  with_tool(() => {
    outcome = run_command("- --fill-in", input: names.join("\n"))
    expect outcome.stdout.contains("Placed {names.size} of {names.size} answers")
  })
}

test "seven names that only fit in one way are placed, and any can be given" with scenarios {
  set_time_limit(120s)
  with_tool(() => {
    guests = "Bruce Peter Uma Floyd Pam Otto Guy".words().map(name => "{name}: A guest\n")
    expect run_command("-", input: guests.join("")) == CommandResult {
      stdout: ". . . B R U C E\n. . . . . M . .\n. . F . P A M .\n. . L . E . . .\n"
        + ". . O T T O . .\nG U Y . E . . .\n. . D . R . . .\n\n"
        + "Placed 7 of 7 answers in 8 by 7 squares, with 6 crossings.\n"
        + how_to_save,
    }

    names = "Floyd\nUma\nHolly\nLuke\nKeith\nFlo\nZoe\n"
    expect run_command("- --fill-in --give Uma", input: names) == CommandResult {
      stdout: ". . . K . . . . . Z\nL U K E . . . F L O\n. M . I . . . L . E\n"
        + ". A . T . . . O . .\n. . . H O L L Y . .\n. . . . . . . D . .\n\n"
        + "Placed 7 of 7 answers in 10 by 6 squares, with 6 crossings.\n"
        + "{no_starters}Given: Uma\n{how_to_save}",
    }
  })
}
