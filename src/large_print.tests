import ./bounds
import ./content { Item, ItemKind, Section }
import ./fill_in { FillIn }
import ./page { Style }
import ./samples { party, sheet_with }
import ./search
import ./sheets
import ./svg

const mm = 72.0 / 25.4

// Returns one section, which has the longest heading that a sheet can.
fn listing(clues: [Text] = ["Clue"], number: Int = 12) -> List<Section> {
  items = clues.map(text => Item { label: "{number}", text })
  [Section { heading: "Couldn't place", items }]
}

fn pages_of(content: Content, paper: Paper) -> List<Page> { arrange(content, paper).pages }

fn texts(sheet: Page, style: Style) -> List<Text> {
  sheet.lines.filter(line => line.style == style).map(line => line.text)
}

fn captions(content: Content) -> List<Text> {
  pages_of(content, :letter)
    .map(sheet => (texts(sheet, :title) + texts(sheet, :subtitle)).join("|"))
}

test "every page has the titles and its number, and a part says where it goes" {
  expect captions(sheet_with(23, 23, listing()))
    == ["Title|Answer key|Page 1 of 2", "Title|Answer key|Page 2 of 2"]
  expect captions(sheet_with(25, 24, listing())) == [
    "Title|Answer key|Row 1, column 1|Page 1 of 5",
    "Title|Answer key|Row 1, column 2|Page 2 of 5",
    "Title|Answer key|Row 2, column 1|Page 3 of 5",
    "Title|Answer key|Row 2, column 2|Page 4 of 5",
    "Title|Answer key|Page 5 of 5",
  ]
}

test "instructions have a line for each sentence" {
  content = Content { ..sheet_with(5, 5, listing()), subtitle: "Fit each word. There's one way." }
  expect captions(content)[0] == "Title|Fit each word.|There's one way.|Page 1 of 2"
}

test "an empty part has a page, and the parts' edges match" {
  pages = pages_of(sheet_with(25, 24, listing()), each(Paper.all))
  expect pages.map(sheet => sheet.cells.map(cell => cell.side)) == [[40.0], [], [], [40.0], []]
  expect pages.filter_map(sheet => sheet.panel).map(panel => (panel.width, panel.height))
    == [(520.0, 480.0), (480.0, 480.0), (520.0, 480.0), (480.0, 480.0)]
  expect pages.map(sheet => texts(sheet, :body).size) == [0, 0, 0, 0, 1]
}

// Returns a title of this many lines.
fn title_of(line_count: Int) -> Text { List.filled(line_count, "W".repeat(23)).join(" ") }

test "a title may have three lines" {
  (paper, line_count) = (each(Paper.all), each(0..=5))
  expect title_fits(title_of(line_count), paper) == (line_count <= 3)
}

fn expect_legible(sheet: Page) {
  expect sheet.zoom == 1.0 and sheet.cells.all(cell => cell.side >= 8.0 * mm)
  cells = sheet.cells.map(bounds.of_cell)
  boxes = sheet.lines.map(bounds.of_line)
  for at, line in sheet.lines {
    box = boxes[at]
    expect not boxes[..at].any(other => other.overlaps(box))
    if line.style is :number | :letter {
      expect line.size >= if line.style is :number { 9.0 } else { 11.0 }
      expect cells.any(cell => {
        cell.left < box.left
          and box.right < cell.right
          and cell.top < box.top
          and box.bottom < cell.bottom
      })
    } else {
      expect line.size >= 16.0 and not cells.any(cell => cell.overlaps(box))
    }
  }

  for box in boxes + cells {
    expect min(box.left, sheet.width() - box.right) >= 10.0 * mm
    expect min(box.top, sheet.height() - box.bottom) >= 10.0 * mm
  }
}

test "the biggest part fits below the longest titles, and any number fits in its square" {
  number = each(1, 9999, 10_000, 100_000)
  content = sheet_with(23, 23, listing(number: number), number)
  tallest = Content { ..content, title: title_of(3), subtitle: title_of(2) }
  for sheet in pages_of(tallest, each(Paper.all)) { expect_legible(sheet) }
}

test "a number is only narrowed once it has five digits" {
  number = each(9999, 10_000)
  image = svg.document(pages_of(sheet_with(23, 23, listing(number: number), number), :a4)[0])
  expect image.contains("textLength") == (number == 10_000)
  expect image.contains(`textLength="20.70" lengthAdjust="spacingAndGlyphs">`) == (number == 10_000)
}

type Extent = Int where 2 <= it <= 70
type TitleLines = Int where 0 <= it <= 3

test "nothing is too small, overlaps or is in the margin" (
  paper: Paper,
  title_lines: TitleLines,
  width: Extent,
  height: Extent,
  item_kind: ItemKind,
  lengths: List<(Extent, Extent)>,
) {
  clues = lengths.first_items(20)
    .map(((words, letters)) => "Wide it ".repeat(words) + "m".repeat(letters))
  content = Content {
    ..sheet_with(width, height, listing(clues)),
    title: title_of(title_lines),
    item_kind,
  }

  pages = pages_of(content, paper)
  for sheet in pages { expect_legible(sheet) }
  shown = pages.flat_map(sheet => texts(sheet, :body)).map(text => text.trim_suffix("-"))
  expect shown.join("").replace(" ", "") == clues.join("").replace(" ", "")
}

test "the retirement example's puzzle takes three pages at most" {
  puzzle = search.interlock(party(), 1, 200)
  for title in ["Crossword", title_of(3)] {
    for paper in Paper.all {
      expect pages_of(sheets.crossword(puzzle, title), paper).size <= 3
      expect pages_of(sheets.fill_in(FillIn.of(puzzle), title), paper).size <= 3
    }
  }
}
