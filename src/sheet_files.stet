// Names the files that hold a puzzle and its key.
import ./page { Page }
import ./svg

pub data SheetFile { name: Text, contents: Text }

pub fn ordinary(puzzle: Page, key: Page) -> List<SheetFile> {
  claim result.map(file => file.name) == ["puzzle.svg", "key.svg"]
  claim result[0].contents == svg.document(puzzle) and result[1].contents == svg.document(key)

  [
    SheetFile { name: "puzzle.svg", contents: svg.document(puzzle) },
    SheetFile { name: "key.svg", contents: svg.document(key) },
  ]
}

fn numbered(prefix: Str, pages: [Page]) -> List<SheetFile> {
  List.filled_by(pages.size, at => {
    SheetFile { name: "{prefix}{at + 1}.svg", contents: svg.document(pages[at]) }
  })
}

pub fn large(title: Str, puzzle: [Page], key: [Page]) -> List<SheetFile> {
  claim result.size == puzzle.size + 1 + key.size
  claim every at, sheet in puzzle {
    result[at].name == "large-puzzle-{at + 1}.svg" and result[at].contents == svg.document(sheet)
  }

  claim result[puzzle.size].name == "large-puzzle.html"
  claim result[puzzle.size].contents == svg.booklet(title, puzzle)
  claim every at, sheet in key {
    file = result[puzzle.size + 1 + at]
    file.name == "large-key-{at + 1}.svg" and file.contents == svg.document(sheet)
  }

  booklet = SheetFile { name: "large-puzzle.html", contents: svg.booklet(title, puzzle) }
  numbered("large-puzzle-", puzzle) + [booklet] + numbered("large-key-", key)
}

// Pages count from 1, with no leading zero.
fn is_page_name(name: Str, prefix: Str) -> Bool {
  number = name.strip_prefix(prefix)?.strip_suffix(".svg") else return false
  number.get(0) is some('1'..='9') and number.bytes.all(byte => byte.is_digit())
}

// Reports whether any run might save a file of this name, in either size of print.
pub fn is_sheet_name(name: Str) -> Bool {
  name is "puzzle.svg" | "key.svg" | "large-puzzle.html"
    or is_page_name(name, "large-puzzle-")
    or is_page_name(name, "large-key-")
}
