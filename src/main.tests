// These tests run the real main on a simulated machine.
import server/scenarios { CommandResult, run_command }

const small_list = "Tea: A drink\nZoo bus: A ride\nCat: A pet\n"

fn with_tool(scene: fn()) {
  scenarios.run(main, autostart: false, files: [("list", small_list)], scene)
}

fn refusal(exit_code: Int, message: Str) -> CommandResult {
  CommandResult { exit_code, stderr: "crossword: {message}\n" }
}

test "the grid is printed, and what couldn't be placed is named" with scenarios {
  with_tool(() => {
    outcome = run_command("list --tries 40")
    expect outcome.exit_code == 0
    expect outcome.stdout.ends_with(
      "\n\nPlaced 2 of 3 answers in 3 by 3 squares, with 1 crossing.\nCouldn't place: Zoo bus\n"
    )
  })
}

test "a list that can't be used is refused" with scenarios {
  with_tool(() => {
    expect run_command("-", input: "tea: A drink\ncat")
      == refusal(1, "line 2: there's no clue (write ANSWER: CLUE)")
    expect run_command("-", input: "# Nothing yet") == refusal(1, "the list has no answers")
    expect run_command("-", input: [0xff]) == refusal(1, "the list isn't UTF-8 text")
    expect run_command("missing") == refusal(2, "\"missing\": no such file or folder")
  })
}
