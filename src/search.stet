// Looks for a good way to interlock the answers, with two searches.
//
// The first is simulated annealing. Each try takes a few words out of a layout and puts them back
// where they now score best, which may never leave room for another. So if it leaves an answer out
// of a short list, exhaustive.stet tries every way of interlocking that list. If that places more,
// annealing starts again from its layout, to tighten it.
import parallel
import random
import ./answers { Answer }
import ./exhaustive
import ./grid { Square }
import ./layout { Layout, Placement }
import ./puzzle { Puzzle }

pub type Tries = Int where it >= 1, "has to be at least 1"

// The tries are shared among this many separate runs of annealing. It doesn't depend on the number
// of cores, so that a seed gives the same grid on any machine.
const run_count = 8

// A try takes out up to this many words.
const most_removed = 6

// At first, a run often accepts a layout that scores this much worse. By its end it never does.
const first_temperature = 25.0

// Unless the user asks for a number of tries, each run stops at whichever of these comes first.
// Either takes a few seconds. Effort is counted and not timed, so that the grid doesn't depend on
// the machine.
const default_tries = 20_000
const default_effort = 50_000_000

// The exhaustive search takes lists of up to this many answers.
const most_answers_for_exhaustive = 8

// It stops after a few seconds' effort, which is far more than names or short words need.
const exhaustive_effort = 200_000_000

fn grown_from(answers: [Answer], word: Size, edit rng: random.Rng) -> Layout {
  first = Placement { word, start: Square { row: 0, column: 0 }, direction: :across }
  var layout = Layout(answers, first)
  layout.fill(answers, edit rng)
  layout
}

// The first word may have little in common with the rest. So this starts again from a word that no
// layout has used, for as long as there are enough of those to do better.
fn first_layout(answers: [Answer], edit rng: random.Rng) -> Layout {
  var best = grown_from(answers, rng.below(answers.size), edit rng)
  var unused = best.unplaced(answers)
  while unused.size > best.placements.size {
    layout = grown_from(answers, unused[rng.below(unused.size)], edit rng)
    unused.retain(word => not layout.placements.any(place => place.word == word))
    if layout.placements.size > best.placements.size { best = layout }
  }

  best
}

fn varied(layout: Layout, answers: [Answer], edit rng: random.Rng) -> Layout {
  var kept = copy layout.placements
  for _ in 0..rng.between(1, most_removed) {
    if kept.size > 1 { _ = kept.remove(rng.below(kept.size)) }
  }

  var next = Layout.rebuilt(answers, kept)
  next.fill(answers, edit rng)
  next
}

// Placing one more answer counts for more than any score.
fn rank(layout: Layout) -> (Int, Int) { (layout.placements.size, layout.score()) }

fn annealed(
  answers: [Answer],
  start: Layout?,
  tries: Int,
  most_effort: Int,
  edit rng: random.Rng,
) -> Layout {
  var current = start else first_layout(answers, edit rng)
  var best = copy current, effort = 0
  for done in 1..tries {
    if effort >= most_effort { break }
    share_left = min(F64(tries - done) / F64(tries), 1.0 - F64(effort) / F64(most_effort))
    temperature = first_temperature * share_left
    next = varied(current, answers, edit rng)
    effort += next.effort
    is_accepted = if next.placements.size == current.placements.size {
      rng.float() < (F64(next.score() - current.score()) / temperature).exp()
    } else {
      next.placements.size > current.placements.size
    }

    if rank(next) > rank(best) { best = next }
    if is_accepted { current = next }
  }

  best
}

// Each run begins at `start`, or else at a layout of its own.
fn best_annealed(answers: [Answer], start: Layout?, seed: Int, tries: Tries?) -> Layout {
  layouts = parallel.filled_by(run_count, index => {
    var rng = random.stream(seed, index)
    match tries {
      some(count) => annealed(answers, start, count.ceil_div(run_count), Int.max_value(), edit rng)
      none => annealed(answers, start, default_tries, default_effort, edit rng)
    }
  })

  layouts.max_by(rank) else panic("there's at least one run")
}

// Returns a layout that places more answers, if the list is short and the exhaustive search finds
// one.
fn fuller_than(layout: Layout, answers: [Answer]) -> Layout? {
  if answers.size > most_answers_for_exhaustive { return none }
  exhaustive.fuller_layout(answers, layout.placements.size, exhaustive_effort)
}

// The same answers, seed and tries always give the same puzzle.
pub fn interlock(answers: [Answer], seed: Int, tries: Tries?) -> Puzzle {
  require not answers.is_empty()
  claim result.supplied == answers

  var best = best_annealed(answers, none, seed, tries)
  if fuller_than(best, answers) is some(fuller) {
    best = best_annealed(answers, fuller, seed, tries)
  }

  Puzzle.of(best.grid(), answers) catch flaw { panic("the search made a bad grid: {flaw}") }
}
