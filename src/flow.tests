import ./content { Item }

// Below its heading, a column has room for ten lines of one item, or eight items of one line.
const area = Area { left: 30.0, top: 100.0, width: 552.0, height: 235.0 }
const line_height = 20.0

// Returns a clue of this many lines.
fn clue(line_count: Int) -> Item {
  Item { label: "1", text: List.filled(line_count, "MMMMMMMMMMMM").join(" ") }
}

fn clues(heading: Str, line_counts: [Int]) -> Section {
  Section { heading, items: line_counts.map(clue) }
}

fn words(texts: [Text]) -> List<Section> {
  [Section { heading: "Words", items: texts.map(text => Item { text }) }]
}

// Returns a page's two columns as a person reads them, by where the lines are.
fn columns_on(lines: [Line]) -> List<List<Line>> {
  sorted = lines.sorted_by(line => (line.y, line.x))
  [sorted.filter(line => line.x < 306.0), sorted.filter(line => line.x >= 306.0)]
}

// Sketches each page, with # for a label, a dot for a line of a clue and | between the columns.
fn sketch(across: [Int], down: [Int]) -> List<Text> {
  paginate([clues("Across", across), clues("Down", down)], :clue, area).map(lines => {
    marks = columns_on(lines).map(column => column.map(line => match line.style {
      :heading => line.text
      :label => "#"
      else => "."
    }))

    marks.map(column => column.join("")).join("|")
  })
}

test "a clue stays in one column, even one that only just holds it" {
  expect sketch([5, 5, 1], []) == ["Across#.....#.....|#."]
  expect sketch([5, 6, 10], []) == ["Across#.....|#......", "Across (continued)#..........|"]
}

test "a clue that's taller than a column runs on, and has one label" {
  expect sketch([5, 11], []) == ["Across#.....#.....|......"]
  expect sketch([], [22, 1]) == ["Down#..........|..........", "Down (continued)..#.|"]
}

test "a heading moves with its first item, and isn't then continued" {
  expect sketch([5], [3]) == ["Across#.....Down#...|"]
  expect sketch([5], [4]) == ["Across#.....|Down#...."]
  expect sketch([10, 1], [10]) == ["Across#..........|#.", "Down#..........|"]
  expect sketch([8], [11]) == ["Across#........|Down#..........", "Down (continued).|"]
}

test "an answer is only broken if it's wider than the page, and then has hyphens" {
  length = each(5, 17, 18, 36, 37, 80)
  [lines] = paginate(words(["W".repeat(length)]), :answer, area) else panic("it's one page")
  expected =
    List.filled((length - 1) / 36, "{"W".repeat(36)}-") + ["W".repeat((length - 1) % 36 + 1)]
  expect lines[1..].map(line => line.text) == expected
}

test "an answer that's too wide for two columns leaves the page with one" {
  expect paginate(words(List.filled(16, "W".repeat(17))), :answer, area).size == 1
  expect paginate(words(List.filled(16, "W".repeat(18))), :answer, area).size == 2
}

type WordCount = Int where 0 <= it <= 60

test "every item is there once, in full and in order, and each column is filled" (
  word_counts: List<List<WordCount>>,
) {
  var sections = List<Section>(), expected = List<Text>()
  for at, counts in word_counts.first_items(4) {
    var section = Section { heading: "Part {at}", items: [] }
    if not counts.is_empty() { expected.push(section.heading) }
    for count in counts.first_items(12) {
      item = Item { label: "{expected.size * 7}", text: "Item{" whatever".repeat(count)} end" }
      expected.push("{item.label} {item.text}")
      section.items.push(item)
    }

    sections.push(section)
  }

  var read = List<Text>(), heading = "", spare = 0.0
  for at, column in paginate(sections, :clue, area).flat_map(lines => columns_on(lines)) {
    if column.is_empty() { continue }
    is_continued = at % 2 == 0 and column[0].text == "{heading} (continued)"
    if at % 2 == 0 { expect column[0].style is :heading }
    own = column[if is_continued { 1 } else { 0 }..]
    read.append(own.map(line => line.text))
    if own.last_where(line => line.style is :heading) is some(last) { heading = last.text }

    // What begins this column wouldn't have fitted at the foot of the one before.
    foot = own[own.size - 1]
    item_end = own.first_where(line => line.text.ends_with("end")) else foot
    expect item_end.y - own[0].y + line_height + item_gap + section_gap + 2.0 > spare
    spare = area.top + area.height - foot.y - 4.0
    expect spare >= 0.0 and foot.style is :body
  }

  expect read.join(" ") == expected.join(" ")
}
