// Chooses the starter letters that give a fill-in exactly one solution.
import ./grid { Square }
import ./puzzle { Entry, Puzzle }
import ./solver { Board, Candidates, Crossing, Verdict, is_key }

// The letters that are printed in a fill-in's squares: any given answer's, and the starters.
pub type ShownLetters = Map<Square, Char>

pub type FillIn {
  pub readonly puzzle: Puzzle,
  pub readonly given: Entry?,
  pub readonly shown: ShownLetters,
  pub readonly may_have_spares: Bool,  // Some starter was kept only because a search gave up.
}
  // What's shown is the key's letters, and no other placing of the words agrees with them.
  claim every square, letter in @shown { @puzzle.grid.letters.get(square) == letter }
  claim has_no_rival(@puzzle.entries, @shown)

  // The given answer is one of the puzzle's, and is shown in full.
  claim if @given is some(entry) {
    @puzzle.entries.has(entry) and every square in entry.squares { @shown.has(square) }
  }

  // If any starter were left off, there'd be a second solution.
  claim @may_have_spares or every square, _ in @shown {
    is_given(square, @given) or is_needed(square, @puzzle.entries, @shown)
  }

spec fn is_given(square: Square, given: Entry?) -> Bool {
  given is some(entry) and entry.squares.has(square)
}

fn starters_among(shown: ShownLetters, given: Entry?) -> List<Square> {
  claim every square: Square {
    result.has(square) == (shown.has(square) and not is_given(square, given))
  }

  entry = given else return shown.keys()
  shown.keys().filter(square => not entry.squares.has(square))
}

pub fn FillIn.starters(self) -> List<Square> { starters_among(@shown, @given) }

// Reports whether it solves the fill-in to write the answer of entry `fill[slot]` in the squares of
// entry `slot`. No answer may be used twice, and no square may get two different letters.
spec fn is_solution(entries: [Entry], shown: ShownLetters, fill: [Size]) -> Bool {
  fill.size == entries.size
    and (every slot, word in fill {
      word < entries.size and fits(entries[word].answer.letters, entries[slot].squares, shown)
    })
    and (every slot, word in fill {
      every other, other_word in fill { slot == other or word != other_word }
    })
    and (every slot, word in fill {
      every other, other_word in fill {
        every at, square in entries[slot].squares {
          every other_at, other_square in entries[other].squares {
            if square == other_square {
              entries[word].answer.letters[at] == entries[other_word].answer.letters[other_at]
            }
          }
        }
      }
    })
}

spec fn fits(letters: [Char], squares: [Square], shown: ShownLetters) -> Bool {
  letters.size == squares.size
    and every at, square in squares { not shown.has(square) or shown.get(square) == letters[at] }
}

spec fn has_no_rival(entries: [Entry], shown: ShownLetters) -> Bool {
  every fill: List<Size> {
    if is_solution(entries, shown, fill) { is_key(fill) }
  }
}

spec fn is_needed(square: Square, entries: [Entry], shown: ShownLetters) -> Bool {
  every fewer: ShownLetters {
    if is_part_of(fewer, shown) and not fewer.has(square) { not has_no_rival(entries, fewer) }
  }
}

spec fn is_part_of(part: ShownLetters, whole: ShownLetters) -> Bool {
  every square, letter in part { whole.get(square) == letter }
}

// A rival that agrees with all the other letters also agrees with any part of them.
proof fn a_rival_shows_the_need(
  square: Square,
  entries: [Entry],
  shown: ShownLetters,
  others: ShownLetters,
  rival: List<Size>,
) {
  require every each, letter in shown { each == square or others.get(each) == letter }
  require is_solution(entries, others, rival) and not is_key(rival)
  claim is_needed(square, entries, shown)
}

pub proof fn the_key_is_a_solution(fill_in: FillIn, key: [Size]) {
  require key.size == fill_in.puzzle.entries.size and is_key(key)
  claim is_solution(fill_in.puzzle.entries, fill_in.shown, key)
}

// Reports whether each of the board's crossings is a square that the two entries really share.
spec fn are_shared(crossings: [List<Crossing>], entries: [Entry]) -> Bool {
  crossings.size == entries.size and every slot, entry in entries {
    every crossing in crossings[slot] {
      crossing.at < entry.squares.size
        and crossing.other < entries.size
        and entries[crossing.other].squares.get(crossing.other_at) == entry.squares[crossing.at]
    }
  }
}

// Reports whether a slot's square is `first`, or else has a crossing to it.
spec fn is_tied(crossings: [List<Crossing>], slot: Int, at: Int, first: (Size, Size)) -> Bool {
  (slot == first.0 and at == first.1)
    or (0 <= slot < crossings.size and any crossing in crossings[slot] {
      crossing.at == at and crossing.other == first.0 and crossing.other_at == first.1
    })
}

// Reports whether no crossing is missing: all the uses of a square are tied to the same one.
spec fn are_complete(crossings: [List<Crossing>], entries: [Entry]) -> Bool {
  any first_uses: Map<Square, (Size, Size)> {
    every slot, entry in entries {
      every at, square in entry.squares {
        first_uses.get(square) is some(first) and is_tied(crossings, slot, at, first)
      }
    }
  }
}

spec fn is_board_of(board: Board, entries: [Entry]) -> Bool {
  board.words.size == entries.size
    and (every slot, entry in entries { board.words[slot] == entry.answer.letters })
    and (every entry in entries { entry.squares.size == entry.answer.letters.size })
    and are_shared(board.crossings, entries)
    and are_complete(board.crossings, entries)
}

fn board_of(entries: [Entry]) -> Board {
  proved require every entry in entries { entry.squares.size == entry.answer.letters.size }
  claim is_board_of(result, entries)

  var crossings = List.filled(entries.size, List<Crossing>())
  var first_uses = Map<Square, (Size, Size)>()
  for slot, entry in entries {
    invariant are_shared(crossings, entries)
    invariant every square, use in first_uses { entries.get(use.0)?.squares.get(use.1) == square }
    invariant every done in 0..slot {
      every done_at, used in entries[done].squares {
        first_uses.get(used) is some(first) and is_tied(crossings, done, done_at, first)
      }
    }

    for at, square in entry.squares {
      invariant are_shared(crossings, entries)
      invariant every used, use in first_uses { entries.get(use.0)?.squares.get(use.1) == used }
      invariant every done in 0..slot {
        every done_at, used in entries[done].squares {
          first_uses.get(used) is some(first) and is_tied(crossings, done, done_at, first)
        }
      }

      invariant every done_at in 0..at {
        first_uses.get(entry.squares[done_at]) is some(first)
          and is_tied(crossings, slot, done_at, first)
      }

      if first_uses.get(square) is some((other, other_at)) {
        crossings[slot].push(Crossing { at, other, other_at })
        crossings[other].push(Crossing { at: other_at, other: slot, other_at: at })
      } else {
        first_uses[square] = (slot, at)
      }
    }
  }

  Board { words: entries.map(entry => entry.answer.letters), crossings }
}

// Returns the words that are the right length for a slot, and agree with the letters shown in it.
fn candidates_for(slot: Size, entries: [Entry], shown: ShownLetters) -> List<Size> {
  claim every word, entry in entries {
    if fits(entry.answer.letters, entries[slot].squares, shown) { result.has(word) }
  }

  claim every word in result {
    word < entries.size and fits(entries[word].answer.letters, entries[slot].squares, shown)
  }

  pattern = entries[slot].squares.map(square => shown.get(square).map(letter => letter))
  var words = List<Size>()
  for word, entry in entries {
    // With the key's word first, a rival that's much like the key is found early.
    if agrees(entry.answer.letters, pattern) {
      words.insert(if word == slot { 0 } else { words.size }, word)
    }
  }

  words
}

fn agrees(letters: [Char], pattern: [Char?]) -> Bool {
  if letters.size != pattern.size { return false }
  for at, letter in letters {
    if pattern[at] is some(wanted) and wanted != letter { return false }
  }

  true
}

fn candidates_of(entries: [Entry], shown: ShownLetters) -> Candidates {
  List.filled_by(entries.size, slot => candidates_for(slot, entries, shown))
}

fn judge(board: Board, entries: [Entry], shown: ShownLetters, effort: Int) -> Verdict {
  proved require is_board_of(board, entries)
  claim if result is :only_the_key { has_no_rival(entries, shown) }
  claim if result is :rival(fill) { is_solution(entries, shown, fill) and not is_key(fill) }

  board.solve(candidates_of(entries, shown), effort)
}

// Returns the square whose letter would rule out the most candidates. If there's a rival, it's a
// square that the rival gets wrong.
fn most_telling(board: Board, entries: [Entry], shown: ShownLetters, verdict: Verdict) -> Square {
  var ruled_out = Map<Square, Int>()
  for slot, words in board.narrowed(candidates_of(entries, shown)) {
    for at, letter in board.words[slot] {
      if verdict is :rival(fill) and board.words[fill[slot]][at] == letter { continue }
      count = words.count(word => board.words[word][at] != letter)
      if count > 0 {
        ruled_out.get_or_insert(entries[slot].squares[at], 0) += count
      }
    }
  }

  squares = ruled_out.keys()
  squares.max_by(square => ruled_out[square]) else panic("an unsettled slot has a wrong candidate")
}

// It's enough to settle a party's list many times over, and takes a fraction of a second.
pub const default_effort = 20_000_000

// Writes in any given answer, reveals letters until only the key fits, and then takes back each of
// those that isn't needed. `effort` limits each search for a rival. One that gives up counts as
// having found one.
pub fn FillIn.of(
  take puzzle: Puzzle,
  given: Entry? = none,
  effort: Int = default_effort,
) -> FillIn {
  proved require if given is some(entry) { puzzle.entries.has(entry) }
  claim identical(result.puzzle, old puzzle) and result.given == given
  claim if result.may_have_spares { judge returned :undecided }

  entries = puzzle.entries
  board = board_of(entries)
  var shown = ShownLetters()
  if given is some(entry) {
    for square in entry.squares { shown[square] = puzzle.grid.letters[square] }
  }

  loop {
    verdict = judge(board, entries, shown, effort)
    if verdict is :only_the_key { break }
    square = most_telling(board, entries, shown, verdict)
    shown[square] = puzzle.grid.letters[square]
  }

  var may_have_spares = false
  starters = starters_among(shown, given)
  for at, square in starters {
    // A starter is only taken back once the rest are known to be enough.
    invariant has_no_rival(entries, shown)
    invariant may_have_spares or every kept, _ in shown {
      is_given(kept, given) or starters[at..].has(kept) or is_needed(kept, entries, shown)
    }

    invariant if may_have_spares { judge returned :undecided }

    var fewer = copy shown
    _ = fewer.swap_remove(square)
    match judge(board, entries, fewer, effort) {
      :only_the_key => shown = fewer
      :rival(rival) => {
        proof a_rival_shows_the_need(square, entries, shown, fewer, rival)
      }
      :undecided => may_have_spares = true
    }
  }

  FillIn { puzzle, given, shown, may_have_spares }
}
