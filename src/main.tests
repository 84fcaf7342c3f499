// Runs the real main on a simulated machine. The tests that do so are in command/, by subject.
import server/scenarios { CommandResult, main_host, read_file }

const small_list = "Tea: A drink\nZoo bus: A ride\nCat: A pet\n"

// What the program prints first for the list Apple, Pear, Plum and Lemon, with 200 tries.
pub const fruit_summary = "P E A R . L\n. . P . . E\n. . P L U M\n. . L . . O\n. . E . . N\n\n"
  + "Placed 4 of 4 answers in 6 by 5 squares, with 3 crossings.\n"

// The same, for a list of just Tea.
pub const tea_summary = "T E A\n\nPlaced 1 of 1 answer in 3 by 1 squares, with 0 crossings.\n"

pub const no_starters = "The fill-in has one solution, with 0 starter letters.\n"
pub const one_starter = "The fill-in has one solution, with 1 starter letter.\n"
pub const how_to_save = "To save it as SVG, add --out FOLDER.\n"
pub const how_to_print = "To print the puzzle, open large-puzzle.html.\n"

pub fn with_tool(scene: fn()) {
  scenarios.run(main, autostart: false, files: [("list", small_list)], scene)
}

pub fn refusal(exit_code: Int, message: Str) -> CommandResult {
  CommandResult { exit_code, stderr: "crossword: {message}\n" }
}

pub fn saved(name: Str) -> Text { read_file("sheets/{name}") else panic("{name} wasn't saved") }

// Returns the names in the folder, apart from any hidden file that a killed save left.
pub fn saved_names() -> List<Text> {
  paths = main_host().edit_disk(disk => disk.files.keys())
  names: List<Text> = paths.filter_map(path => path.strip_prefix("sheets/"))
  names.filter(name => not name.starts_with(".")).sorted()
}

// Returns the text of each of a saved sheet's lines that has this style.
pub fn lines_on(name: Str, style: page.Style) -> List<Text> {
  lines = saved(name).lines().filter(line => line.contains("class=\"{style.name}\""))
  lines.map(line => line.trim_suffix("</text>").cut_last('>').1 else panic("a tag ends"))
}
