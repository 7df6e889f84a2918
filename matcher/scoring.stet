// Finds the best way to place the typed letters, in order, in a name of any length. As in
// model.stet, a `name` is the letters of any name, alias or code. This sets the rules, which
// screening.stet and placing.stet follow faster for names that fit in a mask.

part proofs/scoring

import masks
import ./letters { Letter }
import ./model {
  best_at, best_by, best_score, earned, is_placement, is_same, no_score, none_between, perfect_for,
}
import ./spellings { mask_size }

pub type Points = Int where 0 <= it <= 8

// What one typed letter earns. It's adjacent if it lands just after the letter typed before it, or
// if it's the first letter and lands at the very start. It opens a word if it was typed first or
// after a gap. A run earns a little more than initials do, so "lon" prefers London to Lake of Nemi.
pub table points(is_adjacent: Bool, is_at_word_start: Bool, opens_word: Bool) -> Points {
  true  | true  | true  => 8
  false | true  | true  => 7
  true  | _     | _     => 5
  false | true  | false => 4
  false | false | _     => 0
}

// The sieve and the screen rely on this: being adjacent or at a word's start never costs a letter
// points.
claim every other: Bool, opens_word: Bool {
  points(true, other, opens_word) >= points(false, other, opens_word)
    and points(other, true, opens_word) >= points(other, false, opens_word)
}

// A near match scores this much less than its letters earn.
pub const slip_cost = 8

// No name scores more than this.
pub fn perfect_score(query: [Letter]) -> Int {
  claim result == perfect_for(query, query.size)

  var total = 0
  for letter in query { total += points(true, true, letter.follows_gap()) }

  total
}

// One position for a typed letter, with the best score of any way to reach it. `previous` is the
// index of the step that the letter before it took on that way.
data Step { position: Int, score: Int, previous: Size, way: ProofOnly<List<Size>> }

// Keeps its steps between names only to reuse their memory.
pub type Scorer { steps: List<Step> }

pub fn Scorer.new() -> Scorer { Scorer { steps: [] } }

// Returns the best total of points, or none if the name doesn't have the letters in order.
pub fn Scorer.score(edit self, query: [Letter], name: [Letter]) -> Int? {
  claim (result else no_score) == best_score(query, name) and result != no_score
  claim never panics
  claim terminates

  last = try find_steps(edit @steps, query, name)
  @steps[last].score
}

// Returns where each typed letter lands to earn that total.
pub fn Scorer.positions(edit self, query: [Letter], name: [Letter]) -> List<Size>? {
  claim (result is none) == (best_score(query, name) == no_score)
  claim if result is some(found) { model.is_best_placement(query, name, found) }
  claim never panics
  claim terminates

  var at = try find_steps(edit @steps, query, name)
  spec whole = @steps[at].way
  var positions = List<Size>.filled(query.size, 0)
  for i in reverse 0..query.size {
    invariant at < @steps.size and @steps[at].way == whole[..i]
    invariant positions.size == query.size and every j in i..query.size { positions[j] == whole[j] }

    positions[i] = @steps[at].position
    at = @steps[at].previous
  }

  positions
}

// Makes a row of steps for each typed letter, from the set bits of its masks, and returns the index
// of the best step in the last row. Of those that tie, that's the earliest.
simd fn find_steps(edit steps: List<Step>, query: [Letter], name: [Letter]) -> Size? {
  claim (result is none) == (best_score(query, name) == no_score)
  claim if result is some(best) {
    best < steps.size
      and steps[best].score == best_score(query, name)
      and steps[best].way.size == query.size
      and all_linked(steps, query, name)
  }

  steps.clear()
  steps.push(Step { position: -1, score: 0, previous: 0, way: proof_only([]) })

  var row_start: Size = 0
  for count in 0..query.size {
    row_end = steps.size
    add_row(edit steps, row_start, query, count, name)
    if steps.size == row_end {
      proof model.best_by_stays(query, name, count + 1, -1, name.size)
      proof if best_score(query, name) != no_score {
        model.has_fewer(query, name, count + 1, query.size, name.size)
      }

      return none
    }

    row_start = row_end
  }

  var best = row_start
  proof model.best_by_stays(query, name, query.size, -1, steps[best].position)
  for at in row_start + 1..steps.size {
    invariant steps[best].score == best_by(query, name, query.size, steps[at - 1].position + 1)

    proof model.best_by_stays(
      query,
      name,
      query.size,
      steps[at - 1].position + 1,
      steps[at].position,
    )
    if steps[at].score > steps[best].score { best = at }
  }

  proof model.best_by_stays(query, name, query.size, steps[steps.size - 1].position + 1, name.size)
  best
}

// Adds a step for each position of `query[count]` that can follow one in the row
// `steps[row_start..]`.
inline fn add_row(
  edit steps: List<Step>,
  row_start: Size,
  query: [Letter],
  count: Size,
  name: [Letter],
) {
  proved require count < query.size and row_start < steps.size and all_linked(steps, query, name)
  proved require is_row(steps, row_start, steps.size, query, name, count, name.size)
  claim all_linked(steps, query, name)
  claim is_row(steps, old steps.size, steps.size, query, name, count + 1, name.size)

  (letter, row_end) = (query[count], steps.size)
  opens_word = letter.follows_gap()
  spec before = steps

  // Of that row's steps before the current position, these are the last and the one that scores
  // most.
  var nearest = row_start, best = row_start
  first = steps[row_start].position + 1
  proof model.best_by_stays(query, name, count, -1, first - 1)
  prove every end in 0..first { best_by(query, name, count, end) == no_score }

  spec var done = first
  for from in first..name.size by mask_size {
    invariant done == min(from, name.size)
    invariant all_linked(steps, query, name)
      and is_row(steps, row_end, steps.size, query, name, count + 1, done)
    invariant row_start <= best <= nearest < row_end
      and before[best].position <= before[nearest].position < done

    var found = positions_of(letter, name[from..].first_items(mask_size))
    while found != 0 {
      invariant from <= done <= min(from + mask_size, name.size)
      invariant every k in 0..64 {
        has_bit(found, k) == (done <= from + k < name.size and is_same(letter, name[from + k]))
      }

      invariant all_linked(steps, query, name)
        and is_row(steps, row_end, steps.size, query, name, count + 1, done)
      invariant row_start <= best <= nearest < row_end
        and before[best].position <= before[nearest].position < done
      invariant before[best].score == best_by(query, name, count, before[nearest].position + 1)
      decreases found

      position = from + masks.first_set_bit(found)

      prove none_between(query, name, count + 1, done, position)
      found = masks.clear_first_set_bit(found)
      while nearest + 1 < row_end and steps[nearest + 1].position < position {
        invariant row_start <= best <= nearest < row_end
          and before[best].position <= before[nearest].position < position
        invariant before[best].score == best_by(query, name, count, before[nearest].position + 1)

        proof model.best_by_stays(
          query,
          name,
          count,
          before[nearest].position + 1,
          before[nearest + 1].position,
        )
        nearest += 1
        if steps[nearest].score > steps[best].score { best = nearest }
      }

      proof model.best_by_stays(query, name, count, before[nearest].position + 1, position)
      is_adjacent = steps[nearest].position + 1 == position
      is_at_word_start = name[position].starts_word()
      by_nearest = steps[nearest].score + points(is_adjacent, is_at_word_start, opens_word)
      by_best = steps[best].score + points(false, is_at_word_start, opens_word)
      previous = if by_nearest >= by_best { nearest } else { best }
      prove max(by_nearest, by_best) == best_at(query, name, count + 1, position + 1)
      steps.push(Step {
        position,
        score: max(by_nearest, by_best),
        previous,
        way: proof_only(steps[previous].way + [position]),
      })

      spec done = position + 1
    }

    prove every at in done..min(from + mask_size, name.size) {
      not has_bit(found, at - from) and not is_same(letter, name[at])
    }

    spec done = min(from + mask_size, name.size)
  }
}

inline fn positions_of(wanted: Letter, block: [Letter]) -> u64 {
  require block.size <= mask_size
  claim every k in 0..64 {
    has_bit(result, k) == (k < block.size and is_same(wanted, block[k]))
  }

  if block.size == mask_size {
    return masks.bitmask_x64(k => block[k].code_point() == wanted.code_point())
  }

  var found: u64 = 0
  for k, letter in block {
    found |= u64(Int(letter.code_point() == wanted.code_point())) << k
  }

  found
}
