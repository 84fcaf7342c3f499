// What a save does to its folder, even if it fails or meets another run.
import server/scenarios {
  CommandResult, check_concurrent, main_host, read_file, run_command, write_file,
}
import /src/main { how_to_save, saved, saved_names, tea_summary, with_tool }

// Its grid is in two parts, so it has more pages than the small list.
const wide_list = "Congratulations, Elizabeth: What the cake says"

test "a save removes every old sheet, and touches no other file" with scenarios {
  old_sheets = "large-puzzle.html large-puzzle-1.svg large-puzzle-20.svg large-key-7.svg"
  others = "large-puzzle-old.svg large-key-01.svg large-key-0.svg large-key-.svg large-key-+1.svg "
    + "large-key-1a.svg large-key-\u{661}.svg large-key-1.svg.bak large-key.html my-puzzle.svg "
    + "Large-key-1.svg puzzle-1.svg old/key.svg large-key-2.svg/notes"
  with_tool(() => {
    for name in "{old_sheets} {others}".words() { write_file("sheets/{name}", "Old") }
    expect run_command("list -o sheets --tries 1").exit_code == 0
    for name in old_sheets.words() { expect read_file("sheets/{name}") is none }
    for name in others.words() { expect saved(name) == "Old" }
  })
}

test "a list whose name is nearly a sheet's can be read after a save beside it" with scenarios {
  with_tool(() => {
    write_file("party/large-key-01.svg", "Cat: A pet\n")
    expect run_command("- --out party --paper a4", input: "Tea: A drink\n")
      == CommandResult { stdout: "{tea_summary}Saved puzzle.svg and key.svg.\n" }

    expect run_command("party/large-key-01.svg") == CommandResult {
      stdout: "C A T\n\nPlaced 1 of 1 answer in 3 by 1 squares, with 0 crossings.\n" + how_to_save,
    }
  })
}

test "a folder that can't be made is reported" with scenarios {
  with_tool(() => {
    outcome = run_command("list -o list --tries 40")
    expect outcome.exit_code == 3 and not outcome.stdout.contains("Saved")
  })
}

test "a file that has the folder's name is reported, and left alone" with scenarios {
  with_tool(() => {
    write_file("party", "A file of my own\n")
    outcome = run_command("- --out party", input: "Tea: A drink\n")
    expect outcome.exit_code == 3 and outcome.stdout == ""
    expect outcome.stderr.contains("isn't a folder")
    expect read_file("party") == "A file of my own\n"
  })
}

test "nothing is saved beside an old sheet that can't be removed" with scenarios {
  with_tool(() => {
    write_file("sheets/large-key-3.svg", "Old")
    main_host().edit_disk(disk => { disk.denied = ["sheets/large-key-3.svg"] })
    expect run_command("list -o sheets --tries 1").exit_code == 3
    expect read_file("sheets/puzzle.svg") is none and read_file("sheets/key.svg") is none
  })
}

test "a large-print page that can't be saved is reported, and no old sheet is left" with scenarios {
  with_tool(() => {
    expect run_command("list -o sheets --tries 1").exit_code == 0
    write_file("sheets/large-puzzle-2.svg/notes", "Mine")
    outcome = run_command("list -o sheets --tries 1 --large-print")
    expect outcome.exit_code == 3 and outcome.stdout == ""
    expect saved_names() == ["large-puzzle-1.svg", "large-puzzle-2.svg/notes"]
  })
}

test "whatever fails, a key is never left beside a different puzzle" with scenarios {
  with_tool(() => {
    expect run_command("list -o sheets --tries 1 --title Old").exit_code == 0
    simulate(() => { _ = run_command("list -o sheets --tries 1 --title New") })
    if read_file("sheets/key.svg") is some(key) {
      expect key.contains(">New<") == saved("puzzle.svg").contains(">New<")
    }
  })
}

test "whatever fails, the sheets in the folder come from one run" with scenarios {
  (earlier, later) =
    each(("--large-print", "--large-print"), ("--large-print", ""), ("", "--large-print"))
  with_tool(() => {
    expect run_command("- -o sheets --tries 1 --title Old {earlier}", input: wide_list).exit_code
      == 0
    outcome = simulate(() => run_command("list -o sheets --tries 1 --title New {later}"))
    are_new = saved_names().map(name => saved(name).contains(">New<"))
    expect not (are_new.has(true) and are_new.has(false))
    if outcome.exit_code == 0 {
      expect are_new == List.filled(if later == "" { 2 } else { 5 }, true)
    }
  })
}

test "two runs that save to one folder take turns" with scenarios {
  with_tool(() => {
    check_concurrent("list -o sheets --tries 1 --title One", "list -o sheets --tries 1 --title Two")
  })
}

test "a run in large print takes turns with another" with scenarios {
  with_tool(() => {
    check_concurrent(
      "- -o sheets --tries 1 --large-print",
      "list -o sheets --tries 1 {each("", "--large-print")}",
      first_input: wide_list,
    )
  })
}
