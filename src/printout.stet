// A puzzle and its key, laid out on pages in one size of print.
import ./content { Content }
import ./large_print { LargeSheet }
import ./ordinary_print
import ./page { Page, Paper, Print }
import ./parts
import ./sheet_files { SheetFile }

pub type Printout =
  | ordinary(puzzle: Page, key: Page)
  | large(title: Text, puzzle: LargeSheet, key: LargeSheet)

pub fn Printout.of(puzzle: Content, key: Content, print: Print, paper: Paper) -> Printout {
  claim match result {
    :ordinary(puzzle_page, key_page) =>
      print is :ordinary and puzzle_page.draws(puzzle.tiles) and key_page.draws(key.tiles)
    :large(_, puzzle_sheet, key_sheet) => print is :large
      and large_print.draw_parts(puzzle_sheet.pages, parts.cut(puzzle.frame), puzzle.tiles)
      and large_print.draw_parts(key_sheet.pages, parts.cut(key.frame), key.tiles)
      and every each in puzzle_sheet.pages + key_sheet.pages { each.is_large() }
  }

  match print {
    :ordinary =>
      :ordinary(ordinary_print.arrange(puzzle, paper), ordinary_print.arrange(key, paper))
    :large =>
      :large(puzzle.title, large_print.arrange(puzzle, paper), large_print.arrange(key, paper))
  }
}

// Returns its files, in the order that they're to be saved.
pub fn Printout.files(self) -> List<SheetFile> {
  claim if self is :ordinary(puzzle, key) { result == sheet_files.ordinary(puzzle, key) }
  claim if self is :large(title, puzzle, key) {
    result == sheet_files.large(title, puzzle.pages, key.pages)
  }

  match self {
    :ordinary(puzzle, key) => sheet_files.ordinary(puzzle, key)
    :large(title, puzzle, key) => sheet_files.large(title, puzzle.pages, key.pages)
  }
}
