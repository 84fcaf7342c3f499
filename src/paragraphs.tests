// Returns the paragraphs of a narrow column, in which "WWWWWW" takes a line to itself.
fn narrow(items: [Item], print: Print) -> List<Paragraph> {
  of_section(Section { heading: "Across", items }, print, print.text_size * 9.0)
}

test "labels end together, each beside its item's first line, and all the text starts together" {
  print = each(Print.all)
  items = [Item { label: "1", text: "WWWWWW WWWWWW" }, Item { label: "100", text: "Tea" }]
  rows = narrow(items, print).flat_map(paragraph => paragraph.rows)
  expect rows.map(row => row.map(line => line.text).join("|")) == ["1|WWWWWW", "WWWWWW", "100|Tea"]

  label_end = measure.width_of("100", print.text_size)
  for line in rows.flat_map(row => row) {
    expect line.x == if line.style is :label { label_end } else { label_end + label_gap(print) }
  }
}

test "every line of an item has the direction and the spacing that its whole text needs" {
  print = each(Print.all)
  [hebrew, english] = narrow([Item { text: "תה WWWWWWWWW" }, Item { text: "Tea" }], print)
    else panic("there are two items")
  expect hebrew.rows.map(row => row[0].is_right_to_left) == [true, true]
  expect not english.rows[0][0].is_right_to_left
  expect hebrew.spacing > english.spacing
}
