// Tries every way of interlocking a short list. Each word starts as a group of its own, and groups
// are joined, one crossing at a time, until there's just one.
import ./answers { Answer }
import ./grid { Square }
import ./layout { Layout, Placement }

// A word and its place, which only counts against the other words of its group.
data Piece { place: Placement, group: Size }

// Two pieces, by their positions in a list, and where each has the letter that they could share.
data PossibleCrossing { piece: Size, at: Size, other: Size, other_at: Size }

// Two words that run the same way may only touch at their tips, where a third has to cross both:
//
//   C A T . .
//   . . O W L
type Meeting = apart | crossed | tips_touch | clash

// With `are_tips_crossed`, this is the rule of `Layout.crossings_at`, so change them together. That
// adds one word to a finished layout, and only lets tips touch if the third word is already there.
// Here it may be joined on later.
fn meeting(answers: [Answer], first: Placement, second: Placement) -> Meeting {
  if first.direction is :down { return meeting(answers, first.turned(), second.turned()) }
  (letters, others) = (answers[first.word].letters, answers[second.word].letters)
  (start, end) = (first.start, first.square_at(letters.size - 1))
  (other_start, other_end) = (second.start, second.square_at(others.size - 1))

  // Each is 0 if the words are in neighboring rows or columns, and less if there's one between
  // them.
  shared_rows = min(end.row, other_end.row) - max(start.row, other_start.row) + 1
  shared_columns = min(end.column, other_end.column) - max(start.column, other_start.column) + 1
  meet_at_corner = shared_rows == 0 and shared_columns == 0
  if shared_rows < 0 or shared_columns < 0 or meet_at_corner { return :apart }

  if second.direction == first.direction {
    return if shared_rows == 0 and shared_columns == 1 { :tips_touch } else { :clash }
  }

  share_letter = shared_rows == 1
    and shared_columns == 1
    and letters[other_start.column - start.column] == others[start.row - other_start.row]
  if share_letter { :crossed } else { :clash }
}

// Reports whether each two words whose tips touch have a third that crosses both.
fn are_tips_crossed(answers: [Answer], places: [Placement]) -> Bool {
  places.all(first => places.all(second => {
    meeting(answers, first, second) is not :tips_touch or places.any(third => {
      meeting(answers, first, third) is :crossed and meeting(answers, second, third) is :crossed
    })
  }))
}

// Moves the other piece's group to make the crossing. Returns none if its words would clash.
fn joined(answers: [Answer], pieces: [Piece], crossing: PossibleCrossing) -> List<Piece>? {
  (fixed, moving) = (pieces[crossing.piece], pieces[crossing.other])
  if fixed.group == moving.group { return none }
  needs_turn = moving.place.direction == fixed.place.direction
  to = fixed.place.square_at(crossing.at)
  from =
    (if needs_turn { moving.place.turned() } else { moving.place }).square_at(crossing.other_at)
  var next = copy pieces
  for edit piece in next {
    if piece.group != moving.group { continue }
    var place = if needs_turn { piece.place.turned() } else { piece.place }
    place.start =
      place.start.moved(:down, to.row - from.row).moved(:across, to.column - from.column)
    if pieces.any(
      each => each.group == fixed.group and meeting(answers, each.place, place) is :clash
    ) {
      return none
    }

    piece = Piece { place, group: fixed.group }
  }

  next
}

fn PossibleCrossing.groups(self, pieces: [Piece]) -> [Size; 2] {
  [pieces[@piece].group, pieces[@other].group]
}

// Reports whether these crossings lead from each group to every other.
fn could_all_join(pieces: [Piece], crossings: [PossibleCrossing]) -> Bool {
  var groups = pieces.map(piece => piece.group)
  for crossing in crossings {
    (kept, merged) = (groups[crossing.piece], groups[crossing.other])
    for edit group in groups {
      if group == merged { group = kept }
    }
  }

  groups.all(group => group == groups[0])
}

// Effort is counted in crossings looked at. To make one and see if it fits is worth this many.
const join_effort = 8

type Search { answers: [Answer], effort_left: Int }

// Returns a layout of all the pieces, if these crossings can join their groups into one.
fn Search.completed(edit self, pieces: [Piece], offered: [PossibleCrossing]) -> Layout? {
  if pieces.all(piece => piece.group == pieces[0].group) {
    places = pieces.map(piece => piece.place)
    return if are_tips_crossed(@answers, places) { Layout.of(@answers, places) } else { none }
  }

  @effort_left -= offered.size * join_effort
  var crossings = offered.filter(crossing => joined(@answers, pieces, crossing) is not none)
  while @effort_left > 0 and could_all_join(pieces, crossings) {
    @effort_left -= crossings.size

    // The group with the fewest crossings goes first, so that a dead end is found early.
    tightest = pieces.min_by(piece => crossings.count(each => each.groups(pieces).has(piece.group)))
      else panic("there are two groups")
    at = crossings.find_where(each => each.groups(pieces).has(tightest.group))
      else panic("each group has a crossing")
    next = joined(@answers, pieces, crossings.remove(at)) else panic("it was found to fit")
    if @completed(next, crossings) is some(layout) { return layout }
  }

  none
}

fn Search.holding(edit self, words: [Size]) -> Layout? {
  // Very long answers have too many crossings even to list.
  @effort_left -= words.sum(word => @answers[word].letters.size).pow(2) * join_effort
  if @effort_left <= 0 { return none }

  var pieces = List<Piece>(), crossings = List<PossibleCrossing>()
  for piece, word in words {
    place = Placement { word, start: Square { row: 0, column: 0 }, direction: :across }
    pieces.push(Piece { place, group: piece })
    for other in 0..piece {
      for at, letter in @answers[word].letters {
        for other_at, other_letter in @answers[words[other]].letters {
          if letter == other_letter {
            crossings.push(PossibleCrossing { piece, at, other, other_at })
          }
        }
      }
    }
  }

  @completed(pieces, crossings)
}

// Returns each choice of the answers, the biggest first.
fn choices(count: Size) -> List<List<Size>> {
  var all: List<List<Size>> = [[]]
  for word in 0..count { all = all.map(words => words + [word]) + all }
  all.sorted_by(words => -words.size)
}

// Returns a layout of as many answers as one grid can hold, if that's more than `placed_count`. It
// also returns none once its effort is spent.
pub fn fuller_layout(answers: [Answer], placed_count: Size, most_effort: Int) -> Layout? {
  var search = Search { answers, effort_left: most_effort }
  for words in choices(answers.size) {
    if words.size <= placed_count { break }
    if search.holding(words) is some(layout) { return layout }
  }

  none
}
