// Writes a page as SVG, or several as one web page.
import markup
import ./measure
import ./page { Anchor, Cell, Line, Page, Panel, Paper, Style }

const ink = "#1c2430"
const tint = "#dde8f0"
const highlight = "#ffe9a8"
const accent = "#1d5c86"

table color_of(style: Style) -> Str {
  :title or :heading or :label => accent
  :subtitle                    => "#59626e"
  :body or :number or :letter  => ink
}

// Only digits are as wide in bold as they're measured, so bold is kept to numbers and short text.
fn weight_of(style: Style) -> Str {
  if style is :heading | :label { "bold" } else { "normal" }
}

// In SVG, a line that runs from the right has its start at the right.
table text_anchor(anchor: Anchor, is_right_to_left: Bool) -> Str {
  :middle | _     => "middle"
  :start  | false => "start"
  :end    | false => "end"
  :start  | true  => "end"
  :end    | true  => "start"
}

fn points(length: F64) -> Text { length.to_fixed(2) }

fn panel_element(panel: Panel) -> Html {
  """
    <rect x="{points(panel.x)}" y="{points(panel.y)}" width="{points(panel.width)}" height="{points(panel.height)}" rx="{panel.corner_radius}" fill="{tint}"/>
    """
}

fn cell_element(cell: Cell) -> Html {
  fill = if cell.is_tinted { highlight } else { "white" }
  """
    <rect x="{points(cell.x)}" y="{points(cell.y)}" width="{points(cell.side)}" height="{points(cell.side)}" fill="{fill}"/>

    """
}

fn line_element(line: Line) -> Html {
  // An attribute is left out if its value is none.
  length = line.narrowed_to.map(points)
  adjust: Text? = if length is none { none } else { "spacingAndGlyphs" }
  direction: Text? = if line.is_right_to_left { "rtl" } else { none }
  """
    <text class="{line.style.name}" x="{points(line.x)}" y="{points(line.y)}" font-size="{points(line.size)}" font-weight="{weight_of(line.style)}" text-anchor="{text_anchor(line.anchor, line.is_right_to_left)}" direction="{direction}" fill="{color_of(line.style)}" textLength="{length}" lengthAdjust="{adjust}">{line.text}</text>

    """
}

// Without this, a browser prints on its usual paper, and shrinks the sheet to fit its own margins.
table print_rule(paper: Paper) -> Html {
  :letter => "<style>@page \{ size: letter; margin: 0 }</style>"
  :a4     => "<style>@page \{ size: A4; margin: 0 }</style>"
}

fn image(page: Page) -> Html {
  width = points(page.width())
  height = points(page.height())
  panel: Html = if page.panel is some(shown) { panel_element(shown) } else { "" }
  cells = page.cells.map(cell_element)
  lines = page.lines.map(line_element)
  """
    <svg xmlns="http://www.w3.org/2000/svg" width="{points(page.paper.width)}pt" height="{points(page.paper.height)}pt" viewBox="0 0 {width} {height}" font-family="{measure.font_family}">
    {print_rule(page.paper)}
    <rect width="{width}" height="{height}" fill="white"/>
    {panel}
    <g stroke="{ink}" stroke-width="1">
    {cells}</g>
    {lines}</svg>

    """
}

pub fn document(page: Page) -> Text { image(page).xml() }

// A browser rounds the paper's size. Each page is clipped to that, so that the edge of its margin
// can't spill onto another sheet, or have them all shrunk to fit.
const booklet_style: Html = """
  <style>
  body \{ margin: 0 }
  svg \{ display: block }
  @media print \{
    section \{ height: 100vh; overflow: hidden }
    section + section \{ break-before: page }
  }
  </style>
  """

// Returns a web page that needs no other file, and prints each of these on a sheet of its own.
pub fn booklet(title: Str, pages: [Page]) -> Text {
  sheets: List<Html> = pages.map(page => "<section>{image(page)}</section>\n")
  html: Html = """
    <!doctype html>
    <html>
    <head>
    <meta charset="utf-8">
    <title>{title}</title>
    {booklet_style}
    </head>
    <body>
    {sheets}</body>
    </html>

    """
  html.xml()  // A control character becomes the same symbol as in the page's own file.
}
