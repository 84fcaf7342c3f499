// Looks for a good way to interlock the answers.
import random
import ./answers { Answer }
import ./grid { Square }
import ./layout { Layout, Placement }
import ./puzzle { Puzzle }

fn grown_from(answers: [Answer], word: Size, edit rng: random.Rng) -> Layout {
  first = Placement { word, start: Square { row: 0, column: 0 }, direction: :across }
  var layout = Layout(answers, first)
  layout.fill(answers, edit rng)
  layout
}

// The first word may have little in common with the rest. So this starts again from a word that no
// layout has used, for as long as there are enough of those to do better.
fn first_layout(answers: [Answer], edit rng: random.Rng) -> Layout {
  var best = grown_from(answers, rng.below(answers.size), edit rng)
  var unused = best.unplaced(answers)
  while unused.size > best.placements.size {
    layout = grown_from(answers, unused[rng.below(unused.size)], edit rng)
    unused.retain(word => not layout.placements.any(place => place.word == word))
    if layout.placements.size > best.placements.size { best = layout }
  }

  best
}

// The same answers and seed always give the same puzzle.
pub fn interlock(answers: [Answer], seed: Int) -> Puzzle {
  require not answers.is_empty()

  var rng = random.new(seed)
  best = first_layout(answers, edit rng)
  Puzzle.of(best.grid(), answers) catch flaw { panic("the search made a bad grid: {flaw}") }
}
