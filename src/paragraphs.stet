// Sets a section's clues or answers as lines of text, for both sizes of print. Lengths are in
// points.
import ./content { Item, Section }
import ./measure
import ./page { Line, Print }
import ./text_direction
import ./typeset

// One item's text. A row is one line of it, which in the first row comes after any label. Each row
// is placed as if it were at the top left of its column, and the next belongs `spacing` lower.
pub data Paragraph { rows: List<List<Line>>, spacing: Size }

table line_spacing(print: Print, is_tall: Bool) -> Size {
  :ordinary | false => 12
  :ordinary | true  => 14
  :large    | false => 20
  :large    | true  => 23
}

table label_gap(print: Print) -> F64 {
  :ordinary => 5.0
  :large    => 8.0
}

// A section's labels all end at `label_end`, and its items' lines all begin at `text_start`.
data Indent { label_end: F64, text_start: F64 }

fn indent_of(section: Section, print: Print) -> Indent {
  widths = section.items.map(item => measure.width_of(item.label, print.text_size))
  widest = widths.max_by(width => width) else 0.0
  gap = if widest > 0.0 { label_gap(print) } else { 0.0 }
  Indent { label_end: widest, text_start: widest + gap }
}

pub fn wrapped(item: Item, size: F64, width: F64, hyphen: Str = "") -> List<Text> {
  match item.lengths {
    some(lengths) => typeset.wrap_clue(item.text, lengths, size, width)
    none => typeset.wrap(item.text, size, width, hyphen)
  }
}

// Reports whether the paragraph has only labels and body text, all of this size.
pub spec fn Paragraph.is_set_at(self, size: F64) -> Bool {
  every row in @rows {
    every line in row { line.style is :label | :body and line.size == size }
  }
}

fn Paragraph.of(item: Item, print: Print, indent: Indent, width: F64, hyphen: Str) -> Paragraph {
  claim result.is_set_at(print.text_size)

  size = print.text_size
  label = Line { text: item.label, x: indent.label_end, y: size, size, style: :label, anchor: :end }
  is_right_to_left = text_direction.is_right_to_left(item.text)
  var rows = List<List<Line>>()
  for text in wrapped(item, size, width - indent.text_start, hyphen) {
    body = Line { text, x: indent.text_start, y: size, size, style: :body, is_right_to_left }
    rows.push(if rows.is_empty() and not item.label.is_empty() { [label, body] } else { [body] })
  }

  Paragraph { rows, spacing: line_spacing(print, measure.is_tall(item.text)) }
}

// Returns a paragraph for each item, in a column of this width. A word that has to be broken gets
// `hyphen`, unless it's in a clue.
pub fn of_section(section: Section, print: Print, width: F64, hyphen: Str = "") -> List<Paragraph> {
  claim every paragraph in result { paragraph.is_set_at(print.text_size) }

  indent = indent_of(section, print)
  section.items.map(item => Paragraph.of(item, print, indent, width, hyphen))
}

// Reports whether each item's text fits on one line, in a column of this width.
pub fn fit_unbroken(section: Section, print: Print, width: F64) -> Bool {
  room = width - indent_of(section, print).text_start
  section.items.all(item => measure.width_of(item.text, print.text_size) <= room)
}
