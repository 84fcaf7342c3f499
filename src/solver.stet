// Finds out whether a fill-in has any solution besides its key.
//
// Slots and words have the same numbers: in the key, slot 3 holds word 3. A fill is a list of the
// word in each slot.

// A slot's letter number `at` is also the letter number `other_at` of another slot.
pub data Crossing { at: Size, other: Size, other_at: Size }

// `crossings` has a list for each slot.
pub data Board { words: List<List<Char>>, crossings: List<List<Crossing>> }

// The words that each slot might still hold.
pub type Candidates = List<List<Size>>

// `undecided` means that the search ran out of effort.
pub type Verdict = only_the_key | rival(List<Size>) | undecided

// Reports whether no word is used twice, and the words agree wherever they cross.
pub spec fn Board.accepts(self, fill: [Size]) -> Bool {
  fill.size == @words.size
    and @crossings.size == @words.size
    and (every word in fill { word < @words.size })
    and (every slot, word in fill {
      every other, other_word in fill { slot == other or word != other_word }
    })
    and (every slot, word in fill {
      every crossing in @crossings[slot] {
        crossing.other < fill.size
          and @words[word].get(crossing.at) == @words[fill[crossing.other]].get(crossing.other_at)
      }
    })
}

pub spec fn allows(candidates: Candidates, fill: [Size]) -> Bool {
  candidates.size == fill.size and every slot, word in fill { candidates[slot].has(word) }
}

pub spec fn is_key(fill: [Size]) -> Bool {
  every slot, word in fill { word == slot }
}

// Reports whether `after` still allows every solution that `before` did.
spec fn Board.loses_none(self, before: Candidates, after: Candidates) -> Bool {
  every fill: List<Size> {
    if @accepts(fill) and allows(before, fill) { allows(after, fill) }
  }
}

// Reports whether `after` has the same slots as `before`, and gives none of them a new word.
spec fn adds_none(before: Candidates, after: Candidates) -> Bool {
  after.size == before.size and every slot, words in after {
    every word in words { before[slot].has(word) }
  }
}

// Reports whether every slot has its crossings, and only has candidates of the right length.
pub spec fn Board.suits(self, candidates: Candidates) -> Bool {
  candidates.size == @words.size
    and @crossings.size == @words.size
    and every slot, words in candidates {
      every word in words {
        word < @words.size and @words[word].size == @words[slot].size
      }
    }
}

// Reports whether all of the crossing slot's candidates agree with this word.
spec fn Board.is_matched(self, candidates: Candidates, word: Size, crossing: Crossing) -> Bool {
  word < @words.size
    and crossing.other < candidates.size
    and every other_word in candidates[crossing.other] {
      other_word < @words.size
        and @words[word].get(crossing.at) == @words[other_word].get(crossing.other_at)
    }
}

// Reports whether this slot has a word left, and if it has only one, no other slot has a candidate
// that clashes with it. Once that's so of every slot, a word for each makes a solution.
spec fn Board.is_narrowed(self, candidates: Candidates, slot: Size) -> Bool {
  slot < candidates.size
    and slot < @crossings.size
    and candidates[slot].size >= 1
    and if candidates[slot].size == 1 {
      (every crossing in @crossings[slot] {
        @is_matched(candidates, candidates[slot][0], crossing)
      })
        and every other, words in candidates { other == slot or not words.has(candidates[slot][0]) }
    }
}

spec fn Board.is_narrowed_except(self, candidates: Candidates, changed: [Size]) -> Bool {
  every slot in 0..candidates.size { changed.has(slot) or @is_narrowed(candidates, slot) }
}

// Drops the crossing slot's words that agree with none of this slot's. Returns whether it dropped
// any.
fn Board.narrow_crossing(
  self,
  edit candidates: Candidates,
  slot: Size,
  crossing: Crossing,
) -> Bool {
  proved require slot < @crossings.size and @crossings[slot].has(crossing)
  claim @loses_none(old candidates, candidates)
  claim adds_none(old candidates, candidates)
  claim every other, words in candidates {
    words == (old candidates)[other] or (result and other == crossing.other)
  }

  claim if (old candidates)[slot].size == 1 {
    @is_matched(candidates, (old candidates)[slot][0], crossing)
  }

  var letters = List<Char>()
  for at, word in candidates[slot] {
    invariant every seen in candidates[slot][..at] {
      @words.get(seen)?.get(crossing.at) is some(letter) and letters.has(letter)
    }

    letters.push_unique(@words[word][crossing.at])
  }

  count = candidates[crossing.other].size
  candidates[crossing.other].retain(word => letters.has(@words[word][crossing.other_at]))
  candidates[crossing.other].size < count
}

// Drops what can't be in any solution, starting from the slots that have `changed`. Returns false
// if that leaves a slot with no word.
fn Board.narrow(
  self,
  edit candidates: Candidates,
  take changed: List<Size>,
  edit effort: Int,
) -> Bool {
  claim @loses_none(old candidates, candidates)
  claim if not result { candidates.any(words => words.is_empty()) }
  claim adds_none(old candidates, candidates)
  claim if result and @suits(old candidates) and @is_narrowed_except(old candidates, old changed) {
    @is_narrowed_except(candidates, [])
  }

  spec was_ready = @suits(candidates) and @is_narrowed_except(candidates, changed)
  while changed.pop() is some(slot) {
    // No solution is ever dropped, and only the slots in `changed` are left to be narrowed.
    invariant @loses_none(old candidates, candidates)
    invariant adds_none(old candidates, candidates)
    invariant if was_ready { @is_narrowed_except(candidates, changed) }

    if candidates[slot].is_empty() { return false }
    for at, crossing in @crossings[slot] {
      invariant if was_ready { @is_narrowed_except(candidates, changed + [slot]) }
      invariant changed.has(slot) or candidates[slot].size >= 1
      invariant if not changed.has(slot) and candidates[slot].size == 1 {
        every done in @crossings[slot][..at] { @is_matched(candidates, candidates[slot][0], done) }
      }

      effort -= candidates[slot].size + candidates[crossing.other].size
      if @narrow_crossing(edit candidates, slot, crossing) { changed.push_unique(crossing.other) }
    }

    [settled] = candidates[slot] else continue
    for other in 0..candidates.size {
      invariant @loses_none(old candidates, candidates)
      invariant candidates[slot] == [settled]
      invariant if was_ready { @is_narrowed_except(candidates, changed + [slot]) }
      invariant if not changed.has(slot) {
        every done in @crossings[slot] { @is_matched(candidates, settled, done) }
      }

      invariant if was_ready {
        every done in 0..other { done == slot or not candidates[done].has(settled) }
      }

      if other == slot or @words[other].size != @words[slot].size { continue }
      effort -= candidates[other].size
      if candidates[other].has(settled) {
        candidates[other].retain(word => word != settled)
        changed.push_unique(other)
      }
    }
  }

  true
}

// Returns the slot with the fewest words, among those that still have a choice.
fn tightest_slot(candidates: Candidates) -> Size? {
  claim if result is none {
    every words in candidates { words.size <= 1 }
  }

  slot = try candidates.find_min_by(words => (words.size <= 1, words.size))
  if candidates[slot].size <= 1 { none } else { slot }
}

fn Board.search(self, take candidates: Candidates, changed: [Size], edit effort: Int) -> Verdict {
  proved require @suits(candidates) and @is_narrowed_except(candidates, changed)
  claim if result is :undecided { effort < 0 }
  claim if result is :rival(fill) {
    @accepts(fill) and allows(old candidates, fill) and not is_key(fill)
  }

  claim if result is :only_the_key {
    every fill: List<Size> {
      if @accepts(fill) and allows(old candidates, fill) { is_key(fill) }
    }
  }

  if not @narrow(edit candidates, changed, edit effort) { return :only_the_key }
  slot = tightest_slot(candidates) else {
    fill = candidates.map(words => words[0])
    for at, word in fill {
      if word != at { return :rival(fill) }
    }

    return :only_the_key
  }

  for at, word in candidates[slot] {
    invariant every fill: List<Size> {
      if @accepts(fill) and allows(candidates, fill) and candidates[slot][..at].has(fill[slot]) {
        is_key(fill)
      }
    }

    effort -= candidates.sum(words => words.size)
    if effort < 0 { return :undecided }
    var guess = copy candidates
    guess[slot] = [word]
    verdict = @search(guess, [slot], edit effort)
    if verdict is not :only_the_key { return verdict }
  }

  :only_the_key
}

fn Board.slots(self) -> List<Size> { List.filled_by(@words.size, slot => Size(slot)) }

// Returns the candidates that can't be ruled out without a guess.
pub fn Board.narrowed(self, take candidates: Candidates) -> Candidates {
  var effort = 0
  _ = @narrow(edit candidates, @slots(), edit effort)
  candidates
}

// `effort` is about how many words the search may look at, but it always decides a board that needs
// no guess.
pub fn Board.solve(self, take candidates: Candidates, effort: Int) -> Verdict {
  proved require @suits(candidates)
  claim if result is :rival(fill) {
    @accepts(fill) and allows(old candidates, fill) and not is_key(fill)
  }

  claim if result is :only_the_key {
    every fill: List<Size> {
      if @accepts(fill) and allows(old candidates, fill) { is_key(fill) }
    }
  }

  var remaining = effort
  @search(candidates, @slots(), edit remaining)
}
