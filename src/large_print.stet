// Arranges a sheet in large print, on as many pages as it takes. Lengths are in points.
import ./content { Content, Tile }
import ./flow { Area }
import ./page {
  Page, Panel, Paper, Print, centered_line_height, least_large_side, may_have_accents,
  most_large_side, title_size,
}
import ./parts { Part }
import ./typeset

const text_size = Print.large.text_size

// A square of this size fits on either paper, even below the longest title.
const grid_room = least_large_side * parts.most_squares
const most_title_lines = 3
const accent_room = 3.0  // Keeps a title's Ẳ out of the margin.
const gap = 10.0         // Below a page's titles, and above its number.

// Reports whether each of the grid's parts is drawn on its own page, and no later page has a
// square.
pub spec fn draw_parts(pages: [Page], pieces: [Part], tiles: [Tile]) -> Bool {
  pieces.size <= pages.size
    and (every at, part in pieces {
      pages[at].draws(tiles.filter(tile => part.frame.holds(tile.square)))
    })
    and every at in pieces.size..pages.size { pages[at].draws([]) }
}

fn blank(paper: Paper) -> Page { Page { paper, zoom: 1.0, print: :large } }

pub fn title_fits(title: Str, paper: Paper) -> Bool {
  typeset.wrap(title, title_size, blank(paper).inner_width()).size <= most_title_lines
}

// Returns the side, in points, of the biggest square that every part has room for.
fn side_for(pieces: [Part]) -> Int {
  proved require every part in pieces {
    1 <= part.frame.width() <= parts.most_squares and 1 <= part.frame.height() <= parts.most_squares
  }

  claim least_large_side <= result <= most_large_side

  var side = most_large_side
  for part in pieces {
    side = min(side, grid_room / max(part.frame.width(), part.frame.height()))
  }

  side
}

fn add_part(edit sheet: Page, part: Part, tiles: [Tile], top: F64, side: F64) {
  // The tint ends exactly where the part does, to show where it joins the next.
  (width, height) = (side * F64(part.frame.width()), side * F64(part.frame.height()))
  sheet.panel = Panel { x: (sheet.width() - width) / 2.0, y: top, width, height, corner_radius: 0 }
  own = tiles.filter(tile => part.frame.has(tile.square))
  sheet.add_grid(part.frame, own, top, side, may_have_accents(tiles))
}

// What every page starts as, and where its titles end.
type Template { sheet: Page, top: F64 }
  claim @sheet.print is :large and @sheet.is_large() and @sheet.draws([])

fn Template.of(content: Content, paper: Paper) -> Template {
  var sheet = blank(paper)
  title_end = sheet.add_centered(content.title, title_size, :title, sheet.margin() + accent_room)

  // A fill-in's instructions would otherwise leave two words on a line by themselves.
  sentences = content.subtitle.replace(". ", ".\n")
  top = sheet.add_centered(sentences, text_size, :subtitle, title_end)
  Template { sheet, top }
}

fn Template.footer_top(self) -> F64 {
  @sheet.height() - @sheet.margin() - centered_line_height(text_size)
}

fn Template.grid_pages(self, content: Content) -> List<Page> {
  claim every sheet in result { sheet.is_large() }
  claim draw_parts(result, parts.cut(content.frame), content.tiles)

  pieces = parts.cut(content.frame)
  side = F64(side_for(pieces))
  pieces.map(part => {
    var sheet = @sheet
    position = if pieces.size > 1 { "Row {part.row}, column {part.column}" } else { "" }
    top = sheet.add_centered(position, text_size, :subtitle, @top) + gap
    add_part(edit sheet, part, content.tiles, top, side)
    sheet
  })
}

fn Template.text_pages(self, content: Content) -> List<Page> {
  claim every sheet in result { sheet.is_large() and sheet.draws([]) }

  top = @top + gap
  area = Area {
    left: @sheet.margin(),
    top,
    width: @sheet.inner_width(),
    height: @footer_top() - gap - top,
  }

  flow.paginate(content.sections, content.item_kind, area)
    .map(lines => Page { ..@sheet, lines: @sheet.lines + lines })
}

// A sheet's pages. The first `part_count` have the grid's parts, and the rest its clues or answers.
pub data LargeSheet { pages: List<Page>, part_count: Size }

// Nothing is ever shrunk.
pub fn arrange(content: Content, paper: Paper) -> LargeSheet {
  require title_fits(content.title, paper)
  claim every sheet in result.pages { sheet.is_large() }
  claim draw_parts(result.pages, parts.cut(content.frame), content.tiles)
  claim result.part_count == parts.cut(content.frame).size

  template = Template.of(content, paper)
  grid_pages = template.grid_pages(content)
  part_count = grid_pages.size
  var pages = grid_pages + template.text_pages(content)
  count = pages.size
  for at, edit sheet in pages {
    _ = sheet.add_centered("Page {at + 1} of {count}", text_size, :subtitle, template.footer_top())
  }

  LargeSheet { pages, part_count }
}
