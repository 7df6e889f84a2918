// Finds the best way to place the typed letters, in order, in one spelling of any length. It sets
// the rules, which screening.stet and placing.stet follow faster for spellings that fit in a mask.

import masks
import ./letters { Letter }
import ./spellings { mask_size }

pub type Points = Int where 0 <= it <= 8

// What one typed letter earns. It's adjacent if it lands just after the letter typed before it, or
// if it's the first letter and lands at the very start. It opens a word if it was typed first or
// after a gap. A run earns a little more than initials do, so "lon" prefers London to Lake of Nemi.
pub table points(is_adjacent: Bool, is_at_word_start: Bool, opens_word: Bool) -> Points {
  true  | true  | true  => 8
  false | true  | true  => 7
  true  | _     | _     => 5
  false | true  | false => 4
  false | false | _     => 0
}

// The sieve and the screen rely on this: being adjacent or at a word's start never costs a letter
// points.
claim every other: Bool, opens_word: Bool {
  points(true, other, opens_word) >= points(false, other, opens_word)
    and points(other, true, opens_word) >= points(other, false, opens_word)
}

// No spelling scores more than this.
pub fn perfect_score(query: [Letter]) -> Int {
  query.sum(letter => points(true, true, letter.follows_gap()))
}

// One position for a typed letter, with the best score of any way to reach it. `previous` is the
// index of the step that the letter before it took on that way.
data Step { position: Int, score: Int, previous: Size }

// Keeps its steps between spellings only to reuse their memory.
pub type Scorer { steps: List<Step> }

pub fn Scorer.new() -> Scorer { Scorer { steps: [] } }

// Returns the best total of points, or none if the spelling doesn't have the letters in order.
pub fn Scorer.score(edit self, query: [Letter], spelling: [Letter]) -> Int? {
  last = try find_steps(edit @steps, query, spelling)
  @steps[last].score
}

// Returns where each typed letter lands to earn that total.
pub fn Scorer.positions(edit self, query: [Letter], spelling: [Letter]) -> List<Size>? {
  var at = try find_steps(edit @steps, query, spelling)
  var positions = List<Size>.filled(query.size, 0)
  for i in reverse 0..query.size {
    positions[i] = @steps[at].position
    at = @steps[at].previous
  }

  positions
}

// Makes a row of steps for each typed letter, from the set bits of its masks, and returns the index
// of the best step in the last row. Of those that tie, that's the earliest.
simd fn find_steps(edit steps: List<Step>, query: [Letter], spelling: [Letter]) -> Size? {
  steps.clear()
  steps.push(Step { position: -1, score: 0, previous: 0 })

  var row_start: Size = 0
  for letter in query {
    row_end = steps.size
    add_row(edit steps, row_start, letter, spelling)
    if steps.size == row_end { return none }
    row_start = row_end
  }

  var best = row_start
  for at in row_start + 1..steps.size {
    if steps[at].score > steps[best].score { best = at }
  }

  best
}

// Adds a step for each position of `letter` that can follow one in the row `steps[row_start..]`.
inline fn add_row(edit steps: List<Step>, row_start: Size, letter: Letter, spelling: [Letter]) {
  row_end = steps.size
  opens_word = letter.follows_gap()

  // Of that row's steps before the current position, these are the last and the one that scores
  // most.
  var nearest = row_start, best = row_start
  for from in steps[row_start].position + 1..spelling.size by mask_size {
    var found = positions_of(letter, spelling[from..].first_items(mask_size))
    while found != 0 {
      position = from + masks.first_set_bit(found)
      found = masks.clear_first_set_bit(found)
      while nearest + 1 < row_end and steps[nearest + 1].position < position {
        nearest += 1
        if steps[nearest].score > steps[best].score { best = nearest }
      }

      is_adjacent = steps[nearest].position + 1 == position
      is_at_word_start = spelling[position].starts_word()
      by_nearest = steps[nearest].score + points(is_adjacent, is_at_word_start, opens_word)
      by_best = steps[best].score + points(false, is_at_word_start, opens_word)
      previous = if by_nearest >= by_best { nearest } else { best }
      steps.push(Step { position, score: max(by_nearest, by_best), previous })
    }
  }
}

inline fn positions_of(wanted: Letter, block: [Letter]) -> u64 {
  require block.size <= mask_size

  if block.size == mask_size {
    return masks.bitmask_x64(k => block[k].code_point() == wanted.code_point())
  }

  var found: u64 = 0
  for k, letter in block {
    found |= u64(Int(letter.code_point() == wanted.code_point())) << k
  }

  found
}
