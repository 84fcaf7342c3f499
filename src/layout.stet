// Words that are interlocked so far, and the places where another could go.
import random
import ./answers { Answer }
import ./grid { Direction, Frame, Grid, Square }

// `word` is a position in the list of answers.
pub data Placement { word: Size, start: Square, direction: Direction }

pub fn Placement.square_at(self, at: Int) -> Square { @start.moved(@direction, at) }

// Exchanges rows and columns.
pub fn Placement.turned(self) -> Placement {
  Placement { word: @word, start: @start.turned(), direction: @direction.turned() }
}

// `open` is the direction in which a second word could still pass through the square.
data FilledSquare { letter: Char, open: Direction? }

pub type Layout {
  filled: Map<Square, FilledSquare>,
  squares_with: Map<Char, List<Square>>,  // Where each letter is.
  frame: Frame,
  crossings: Int,
  pub readonly placements: List<Placement>,
  pub readonly effort: Int,  // The work that went into it, in letters and squares looked at.
}

// How many squares of area one more crossing is worth.
const crossing_worth = 25

// In the queue to be placed, a word may be overtaken by one that's nearly this much shorter.
const shuffling = 10

// Rewards crossings, and a frame that's small and nearly square.
fn score_of(crossings: Int, frame: Frame) -> Int {
  excess = frame.width() - frame.height()
  crossings * crossing_worth - frame.width() * frame.height() - excess * excess
}

pub fn Layout.score(self) -> Int { score_of(@crossings, @frame) }

pub fn Layout.new(answers: [Answer], first: Placement) -> Layout {
  var layout = Layout {
    filled: Map(),
    squares_with: Map(),
    frame: Frame.around(first.start),
    crossings: 0,
    placements: [],
    effort: 0,
  }

  layout.write(answers[first.word].letters, first)
  layout
}

// Returns a layout of placements that are known to fit together, in whatever order they come.
pub fn Layout.of(answers: [Answer], placements: [Placement]) -> Layout {
  var layout = Layout(answers, placements[0])
  for place in placements[1..] { layout.write(answers[place.word].letters, place) }
  layout
}

fn Layout.frame_with(self, letters: [Char], place: Placement) -> Frame {
  @frame.including(place.start).including(place.square_at(letters.size - 1))
}

fn Layout.write(edit self, letters: [Char], place: Placement) {
  for at, letter in letters {
    square = place.square_at(at)
    if edit @filled.get(square) is some(taken) {
      taken.open = none
      @crossings += 1
    } else {
      @filled[square] = FilledSquare { letter, open: place.direction.turned() }
      @squares_with.get_or_insert(letter, []).push(square)
    }
  }

  @frame = @frame_with(letters, place)
  @placements.push(place)
}

// Returns how many words this one would cross. Returns none if it would clash with a letter, or
// touch one that it doesn't cross.
//
// exhaustive.stet has the same rule for whole words, in `meeting` and `are_tips_crossed`, so change
// them together. They differ only for two words whose tips touch. Here the word that crosses both
// has to be in place first, and there it may come later.
fn Layout.crossings_at(self, letters: [Char], place: Placement, edit effort: Int) -> Int? {
  direction = place.direction
  var crossings = 0
  for at, letter in letters {
    effort += 1
    square = place.square_at(at)
    if @filled.get(square) is some(taken) {
      if taken.letter != letter or taken.open != direction { return none }
      crossings += 1
    } else if [-1, 1].any(side => @filled.has(square.moved(direction.turned(), side))) {
      return none
    }
  }

  if [-1, letters.size].any(end => @filled.has(place.square_at(end))) { return none }
  crossings
}

// Returns the place where a word would score best, choosing at random among equals.
fn Layout.best_place(
  self,
  letters: [Char],
  word: Size,
  edit rng: random.Rng,
  edit effort: Int,
) -> Placement? {
  var best: Placement? = none, best_score = Int.min_value(), ties = 0
  for at, letter in letters {
    effort += 1
    squares = @squares_with.get(letter) else continue
    for square in squares {
      effort += 1
      direction = @filled[square].open else continue
      place = Placement { word, start: square.moved(direction, -at), direction }
      crossings = @crossings_at(letters, place, edit effort) else continue
      score = score_of(crossings, @frame_with(letters, place))
      if score < best_score { continue }
      ties = if score == best_score { ties + 1 } else { 1 }
      best_score = score
      if rng.below(ties) == 0 { best = place }
    }
  }

  best
}

// Returns what can stay of these placements: the first, and those that are still joined to it.
// Taking a word out may leave two others touching, so each has to fit again as it's put back.
pub fn Layout.rebuilt(answers: [Answer], take placements: List<Placement>) -> Layout {
  var layout = Layout(answers, placements.remove(0))
  loop {
    var waiting = List<Placement>(), effort = 0
    for place in placements {
      letters = answers[place.word].letters
      match layout.crossings_at(letters, place, edit effort) {
        some(0) => waiting.push(place)
        some(_) => layout.write(letters, place)
        none => {}
      }
    }

    layout.effort += effort
    if waiting.size == placements.size { return layout }
    placements = waiting
  }
}

pub fn Layout.unplaced(self, answers: [Answer]) -> List<Size> {
  var is_placed = List.filled(answers.size, false)
  for place in @placements { is_placed[place.word] = true }
  var words = List<Size>()
  for word, _ in answers {
    if not is_placed[word] { words.push(word) }
  }

  words
}

// Adds words until none of the rest fits anywhere. Long ones tend to go first, while there's room.
pub fn Layout.fill(edit self, answers: [Answer], edit rng: random.Rng) {
  loop {
    placed_before = @placements.size
    var queue = @unplaced(answers).map(word => (answers[word].letters.size, word))
    rng.shuffle(edit queue)
    for edit turn in queue { turn.0 += rng.below(shuffling) }
    for (_, word) in queue.sorted_by(turn => -turn.0) {
      letters = answers[word].letters
      var effort = 1
      if @best_place(letters, word, edit rng, edit effort) is some(place) { @write(letters, place) }
      @effort += effort
    }

    if @placements.size == placed_before { return }
  }
}

// A tall layout has its rows and columns exchanged, which leaves more room for the clues below it.
pub fn Layout.grid(self) -> Grid {
  is_tall = @frame.height() > @frame.width()
  var grid = Grid {}
  for square, taken in @filled {
    grid.letters[if is_tall { square.turned() } else { square }] = taken.letter
  }

  grid
}
