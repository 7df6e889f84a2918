// What a match is and what it scores, for the other modules' claims. None of this runs.

import ./letters { Letter }
import ./scoring { points }

pub spec fn is_same(typed: Letter, letter: Letter) -> Bool {
  typed.code_point() == letter.code_point()
}

// Each of the first typed letters lands at its position in the name, and they're in order.
pub spec fn is_placement(query: [Letter], name: [Letter], positions: [Size]) -> Bool {
  positions.size <= query.size
    and (every i, at in positions { at < name.size and is_same(query[i], name[at]) })
    and (every j in 0..positions.size, i in 0..j { positions[i] < positions[j] })
}

// Stands for the score of a name that doesn't have the letters in order.
pub const no_score = -1

// The most that any placement of all the typed letters earns.
pub spec fn best_score(query: [Letter], name: [Letter]) -> Int {
  best_by(query, name, query.size, name.size)
}

// The most that the first `count` typed letters earn, if the last of them lands just before `end`.
pub spec fn best_at(query: [Letter], name: [Letter], count: Int, end: Int) -> Int {
  claim no_score <= result <= 8 * max(count, 0)
  decreases (max(count, 0), max(end, 0), 0)

  if count == 0 and end == 0 { return 0 }
  if not (0 < count <= query.size and 0 < end <= name.size) { return no_score }

  (typed, letter) = (query[count - 1], name[end - 1])
  (adjacent, apart) =
    (best_at(query, name, count - 1, end - 1), best_by(query, name, count - 1, end - 1))
  if apart == no_score or not is_same(typed, letter) { return no_score }

  by_apart = apart + points(false, letter.starts_word(), typed.follows_gap())
  by_adjacent = adjacent + points(true, letter.starts_word(), typed.follows_gap())
  if adjacent == no_score { by_apart } else { max(by_apart, by_adjacent) }
}

// The same, if the last of them lands anywhere before `end`.
pub spec fn best_by(query: [Letter], name: [Letter], count: Int, end: Int) -> Int {
  claim no_score <= result <= 8 * max(count, 0)
  decreases (max(count, 0), max(end, 0), 1)

  if end < 0 { return no_score }
  if end == 0 { return best_at(query, name, count, 0) }
  max(best_by(query, name, count, end - 1), best_at(query, name, count, end))
}

// The letters as they'd be if one had never been typed, so a gap before it passes to the next.
pub spec fn without(typed: [Letter], at: Int) -> [Letter] {
  if not (0 <= at < typed.size) { return typed }
  if at + 1 == typed.size or not typed[at].follows_gap() { return typed[..at] + typed[at + 1..] }
  typed[..at] + [typed[at + 1].after_gap()] + typed[at + 2..]
}

// A slip is only forgiven among 4 to 32 letters, with no digit.
pub spec fn allows_slip(typed: [Letter]) -> Bool {
  4 <= typed.size <= 32 and every letter in typed { not ('0' <= letter.code_point() <= '9') }
}

// What a name scores as a near match that leaves out the letter at `at`.
pub spec fn near_score(typed: [Letter], at: Int, name: [Letter]) -> Int {
  score = best_score(without(typed, at), name) - 8
  if allows_slip(typed) and 0 <= at < typed.size and score > 0 { score } else { no_score }
}

// Where the next letter would be adjacent.
pub spec fn end_of(positions: [Size]) -> Int {
  if positions.size == 0 { 0 } else { positions[positions.size - 1] + 1 }
}

// The points that a placement earns, as README.md lists them.
pub spec fn earned(query: [Letter], name: [Letter], positions: [Size]) -> Int {
  require is_placement(query, name, positions)

  at = positions.last() else return 0
  before = positions[..positions.size - 1]
  earned(query, name, before)
    + points(at == end_of(before), name[at].starts_word(), query[before.size].follows_gap())
}

// It places all of the typed letters, and earns the best score.
pub spec fn is_best_placement(query: [Letter], name: [Letter], positions: [Size]) -> Bool {
  positions.size == query.size
    and is_placement(query, name, positions)
    and earned(query, name, positions) == best_score(query, name)
}

// No placement earns more than the best score.
pub proof fn none_earns_more(query: [Letter], name: [Letter], positions: [Size]) {
  require is_placement(query, name, positions)
  claim 0
    <= earned(query, name, positions)
    <= best_at(query, name, positions.size, end_of(positions))
  claim if positions.size == query.size {
    earned(query, name, positions) <= best_score(query, name)
  }

  if positions.last() is some(at) {
    before = positions[..positions.size - 1]
    none_earns_more(query, name, before)
    best_by_rises(query, name, before.size, end_of(before), at)
  }
}

// What the first `count` typed letters earn if none of them loses a point.
pub spec fn perfect_for(query: [Letter], count: Int) -> Int {
  claim 0 <= result <= 8 * max(count, 0)

  if not (0 < count <= query.size) { return 0 }
  perfect_for(query, count - 1) + points(true, true, query[count - 1].follows_gap())
}

pub proof fn best_by_rises(query: [Letter], name: [Letter], count: Int, early: Int, late: Int) {
  require 0 <= early <= late
  claim best_at(query, name, count, early) <= best_by(query, name, count, early)
  claim best_by(query, name, count, early) <= best_by(query, name, count, late)
}

// The typed letters can't end anywhere after `early`, up to and including `late`.
pub spec fn none_between(
  query: [Letter],
  name: [Letter],
  count: Int,
  early: Int,
  late: Int,
) -> Bool {
  every end in early + 1..late + 1 { best_at(query, name, count, end) == no_score }
}

pub proof fn best_by_stays(query: [Letter], name: [Letter], count: Int, early: Int, late: Int) {
  require -1 <= early <= late, none_between(query, name, count, early, late)
  claim best_by(query, name, count, early) == best_by(query, name, count, late)
}

// Ending just there earns more than ending anywhere earlier.
pub spec fn is_peak(query: [Letter], name: [Letter], count: Int, end: Int) -> Bool {
  best_at(query, name, count, end) > best_by(query, name, count, end - 1)
}

pub proof fn peak_lasts(query: [Letter], name: [Letter], count: Int, early: Int, late: Int) {
  require -1 <= early <= late,
    every end in early + 1..late + 1 { not is_peak(query, name, count, end) }
  claim best_by(query, name, count, early) == best_by(query, name, count, late)
  decreases late - early

  if early < late { peak_lasts(query, name, count, early, late - 1) }
}

pub proof fn last_needs_room(query: [Letter], name: [Letter], count: Int, end: Int) {
  require count > 0, best_by(query, name, count, end) != no_score
  claim end > 0 and best_by(query, name, count - 1, end - 1) != no_score
  decreases max(end, 0)

  if best_by(query, name, count, end - 1) != no_score {
    last_needs_room(query, name, count, end - 1)
  }
}

pub proof fn at_most_perfect(query: [Letter], name: [Letter], count: Int, end: Int) {
  require 0 <= count <= query.size, 0 <= end
  claim best_at(query, name, count, end)
    <= best_by(query, name, count, end)
    <= perfect_for(query, count)
  decreases end

  if end > 0 { at_most_perfect(query, name, count, end - 1) }
  if end > 0 and count > 0 { at_most_perfect(query, name, count - 1, end - 1) }
}

pub proof fn near_is_imperfect(typed: [Letter], at: Int, name: [Letter]) {
  claim near_score(typed, at, name) < perfect_for(typed, typed.size)

  if 0 <= at < typed.size {
    at_most_perfect(without(typed, at), name, typed.size - 1, name.size)
  }
}

// A name that has all of the typed letters has the first of them too.
pub proof fn has_fewer(query: [Letter], name: [Letter], fewer: Int, count: Int, end: Int) {
  require 0 <= fewer <= count, 0 <= end, best_by(query, name, count, end) != no_score
  claim count <= end and best_by(query, name, fewer, end) != no_score
  decreases end

  if end > 0 and best_by(query, name, count, end - 1) != no_score {
    has_fewer(query, name, fewer, count, end - 1)
  } else if end > 0 {
    has_fewer(query, name, min(fewer, count - 1), count - 1, end - 1)
  }
}

// The name starts with the first `count` typed letters.
pub spec fn starts_with(query: [Letter], name: [Letter], count: Int) -> Bool {
  0 <= count <= min(query.size, name.size) and every i in 0..count { is_same(query[i], name[i]) }
}

// It also starts a word after each typed gap.
pub spec fn starts_perfectly(query: [Letter], name: [Letter], count: Int) -> Bool {
  starts_with(query, name, count)
    and every i in 0..count { name[i].starts_word() or not query[i].follows_gap() }
}

pub proof fn only_a_start_is_perfect(query: [Letter], name: [Letter], count: Int, end: Int) {
  require 0 <= count <= query.size, 0 <= end
  claim (best_at(query, name, count, end) == perfect_for(query, count))
    == (end == count and starts_perfectly(query, name, count))
  claim (best_by(query, name, count, end) == perfect_for(query, count))
    == (end >= count and starts_perfectly(query, name, count))
  decreases end

  at_most_perfect(query, name, count, end)
  if end > 0 { only_a_start_is_perfect(query, name, count, end - 1) }

  if end > 0 and count > 0 { only_a_start_is_perfect(query, name, count - 1, end - 1) }
}

// With no letter to spare, a name only matches by being what was typed.
pub proof fn whole_is_a_start(query: [Letter], name: [Letter], count: Int) {
  require 0 <= count <= min(query.size, name.size)
  claim (best_by(query, name, count, count) != no_score) == starts_with(query, name, count)

  if count > 0 {
    whole_is_a_start(query, name, count - 1)
    if best_by(query, name, count, count - 1) != no_score {
      has_fewer(query, name, 0, count, count - 1)
    }
  }
}

pub proof fn a_start_matches(query: [Letter], name: [Letter]) {
  require starts_with(query, name, query.size)
  claim best_score(query, name) != no_score

  whole_is_a_start(query, name, query.size)
  best_by_rises(query, name, query.size, query.size, name.size)
}

pub spec fn first_positions(count: Size) -> [Size] {
  claim result.size == count and every i, at in result { at == i }

  if count == 0 { [] } else { first_positions(count - 1) + [count - 1] }
}

pub proof fn start_earns_perfect(query: [Letter], name: [Letter], count: Size) {
  require starts_perfectly(query, name, count)
  claim is_placement(query, name, first_positions(count))
  claim earned(query, name, first_positions(count)) == perfect_for(query, count)

  if count > 0 { start_earns_perfect(query, name, count - 1) }
}

// Where the letters end to earn `best_by`.
pub spec fn best_end(query: [Letter], name: [Letter], count: Int, end: Int) -> Int {
  claim 0 <= result <= max(end, 0)
  claim end < 0 or best_at(query, name, count, result) == best_by(query, name, count, end)

  if end <= 0 {
    0
  } else if is_peak(query, name, count, end) {
    end
  } else {
    best_end(query, name, count, end - 1)
  }
}

// The score is a match, and loses no more than `loss` of what `count` letters can earn.
pub spec fn is_within(score: Int, loss: Int, query: [Letter], count: Int) -> Bool {
  score != no_score and perfect_for(query, count) - score <= loss
}

// A position of typed letter `i` in a name that matches.
pub spec fn position_of(query: [Letter], name: [Letter], i: Int) -> Int {
  claim if 0 <= i < query.size and best_score(query, name) != no_score {
    0 <= result < name.size and is_same(query[i], name[result])
  } by {
    has_fewer(query, name, i + 1, query.size, name.size)
  }

  best_end(query, name, i + 1, name.size) - 1
}
