// Places the typed letters in one packed spelling, to settle its score or to highlight it. It finds
// the same way as scoring.stet does, which it leaves the long spellings to.

part proofs/placing

import masks
import text_search { Span }
import ./bits {
  after_each, first_bits, from_first_bit, has, last_set_bit, through_first_bit, with_bit,
}
import ./highlights { Highlighter, spell, spell_by }
import ./letters { Letter, fold_into }
import ./model { best_at, best_by, best_score, is_same, no_score }
import ./query { Query }
import ./scoring { Scorer, points }
import ./spellings { Spellings, mask_size, tag_of, tags_tell_apart }

// `path` has a bit for where each letter so far has landed.
data Way { score: Int = 0, path: u64 = 0, positions: ProofOnly<List<Size>> = proof_only([]) }

// It's kept between spellings only to reuse its memory.
pub type Placer {
  folded: List<Letter>,
  found: List<u64>,
  ways: List<[Way; mask_size]>,
  highlighter: Highlighter,
}
  claim @ways.size == 0 or @ways.size == 2

pub fn Placer.new() -> Placer {
  Placer { folded: [], found: [], ways: [], highlighter: Highlighter() }
}

// Returns the best total of points and whether every letter of the spelling was typed, or none if
// it doesn't have the letters in order.
pub fn Placer.score(edit self, query: Query, spellings: Spellings, spelling: Size) -> (Int, Bool)? {
  proved require spellings.has(spelling)
  spec name = spellings.at(spelling).letters
  claim (result is none) == (best_score(query.letters, name) == no_score)
  claim if result is some((score, is_whole)) {
    score == best_score(query.letters, name) and is_whole == (name.size == query.letters.size)
  }

  tags = spellings.tags(spelling)
  if tags.size < mask_size {
    way = try @best_way(query, spellings, spelling)
    return (way.score, tags.size == query.letters.size)
  }

  var scorer = Scorer()
  fold_into(edit @folded, spellings.text(spelling))
  (try scorer.score(query.letters, @folded), @folded.size == query.letters.size)
}

// Returns the parts of `text`, which is the spelling's, that earn its score.
pub fn Placer.highlights(
  edit self,
  query: Query,
  spellings: Spellings,
  spelling: Size,
  score: Int,
  text: Str,
) -> List<Span> {
  proved require spellings.has(spelling) and text == spellings.at(spelling).text
  spec name = spellings.at(spelling).letters
  proved require score == best_score(query.letters, name) and score != no_score
  claim spell(result, text, query.letters)

  if score == query.perfect {
    proof model.only_a_start_is_perfect(query.letters, name, query.letters.size, name.size)
    proof model.start_earns_perfect(query.letters, name, query.letters.size)
    spans = @highlighter.spans_where(text, query.letters.size, _ => true)
    proof spell_by(spans, text, query.letters, model.first_positions(query.letters.size))
    return spans
  }

  if spellings.tags(spelling).size < mask_size {
    way = @best_way(query, spellings, spelling) else panic("a hit has the typed letters")
    spans =
      @highlighter.spans_where(text, last_set_bit(way.path) + 1, at => ((way.path >> at) & 1) == 1)
    prove every at in way.positions { has_bit(way.path, at) }
    proof spell_by(spans, text, query.letters, way.positions)
    return spans
  }

  var scorer = Scorer()
  fold_into(edit @folded, spellings.text(spelling))
  positions = scorer.positions(query.letters, @folded) else panic("a hit has the typed letters")
  var is_lit = List.filled(@folded.size, false)
  for done, position in positions {
    invariant is_lit.size == name.size and every at in 0..name.size {
      is_lit[at] == any i in 0..done { positions[i] == at }
    }

    is_lit[position] = true
  }

  spans = @highlighter.spans_where(text, is_lit.size, position => is_lit[position])
  proof spell_by(spans, text, query.letters, positions)
  spans
}

simd fn Placer.best_way(edit self, query: Query, spellings: Spellings, spelling: Size) -> Way? {
  spec name = spellings.at(spelling).letters
  proved require spellings.has(spelling) and name.size < mask_size
  claim (result is none) == (best_score(query.letters, name) == no_score)
  claim if result is some(way) {
    way.places(query.letters, name, query.letters.size)
      and way.score == best_score(query.letters, name)
  }

  tags = spellings.tags(spelling)
  if not query.has_own_tags { fold_into(edit @folded, spellings.text(spelling)) }

  // Going backward keeps just the positions that leave room for the later letters.
  @found.grow_to(query.letters.size, 0)
  var end = tags.size
  for i, letter in reverse query.letters {
    invariant are_found(@found, query.letters, name, i)
      and 0 <= end <= name.size
      and end == room(@found, query.letters, name, i)
    invariant if best_score(query.letters, name) != no_score {
      best_by(query.letters, name, i, end) != no_score
    }

    var found = tags.positions_of(tag_of(letter)) & first_bits(end)
    prove every k in 0..64 {
      has_bit(found, k) == (k < end and tag_of(letter) == tag_of(name[k]))
    }

    if not query.has_own_tags { found = without_lookalikes(found, letter, @folded) }
    prove every k in 0..64 { has_bit(found, k) == (k < end and is_same(letter, name[k])) } by {
      if k < end { tags_tell_apart(letter, name[k]) }
    }

    prove every k in last_set_bit(found) + 1..end {
      not has_bit(found, k) and not is_same(letter, name[k])
    }

    proof model.best_by_stays(query.letters, name, i + 1, last_set_bit(found) + 1, end)
    if found == 0 { return none }

    proof if best_score(query.letters, name) != no_score {
      model.last_needs_room(query.letters, name, i + 1, last_set_bit(found) + 1)
    }

    @found[i] = found
    end = last_set_bit(found)
  }

  if @ways.is_empty() { @ways.grow_by(2, [Way {}; mask_size]) }
  best_of(query.letters, @found, tags.word_starts(), edit @ways, proof_only(name))
}

// Clears the positions of other letters that have the same tag.
inline fn without_lookalikes(found: u64, wanted: Letter, name: [Letter]) -> u64 {
  proved require every k in 0..64 {
    if has_bit(found, k) { k < name.size }
  }

  claim every k in 0..64 {
    has_bit(result, k) == (has_bit(found, k) and is_same(wanted, name[k]))
  }

  var kept: u64 = 0, left = found
  while left != 0 {
    invariant every k in 0..64 {
      if has_bit(left, k) { has_bit(found, k) }
    }

    invariant every k in 0..64 {
      has_bit(kept, k) == (has_bit(found, k) and not has_bit(left, k) and is_same(wanted, name[k]))
    }

    decreases left

    position = masks.first_set_bit(left)
    left = masks.clear_first_set_bit(left)
    kept = with_bit(kept, position, name[position].code_point() == wanted.code_point())
  }

  kept
}

// The best way for some of the typed letters to end at each position. A way is kept just after its
// last letter. `all` has those positions, and `peaks` has the ones that outscore all before them.
data Ends { all: u64, peaks: u64 }

// The two rows of `ways` take turns to hold the ways of one typed letter.
inline fn best_of(
  query: [Letter],
  found: [u64],
  word_starts: u64,
  edit ways: [[Way; mask_size]],
  name: ProofOnly<List<Letter>>,
) -> Way {
  proved require ways.size == 2 and are_found(found, query, name, 0)
  proved require every k in 0..name.size { has_bit(word_starts, k) == name[k].starts_word() }
  claim result.places(query, name, query.size)
    and result.score == best_score(query, name)
    and result.score != no_score

  ways[0][0] = Way {}
  var ends = Ends { all: 1, peaks: 1 }
  prove is_best_to(Way {}, query, name, 0, 0)
  proof model.best_by_rises(query, name, 0, 0, room(found, query, name, 0))
  for i in 0..query.size {
    invariant is_row(ways[i % 2], ends, query, name, i, room(found, query, name, i))
    invariant best_by(query, name, i, room(found, query, name, i)) != no_score

    spec (last, next_last) = (room(found, query, name, i), room(found, query, name, i + 1))
    ends = add_row(edit ways, i, ends, query, found[i], word_starts, name, proof_only(next_last))
    proof model.best_by_rises(query, name, i + 1, last + 1, next_last)
  }

  proof last_peak_is_best(
    ways[query.size % 2],
    ends,
    ends.peaks,
    query,
    name,
    query.size,
    name.size,
    name.size,
  )
  ways[query.size % 2][last_set_bit(ends.peaks)]
}

// Fills in the row for `query[i]`, which may land at any position of `found`, from the one before.
inline fn add_row(
  edit ways: [[Way; mask_size]],
  i: Size,
  ends: Ends,
  query: [Letter],
  found: u64,
  word_starts: u64,
  name: ProofOnly<List<Letter>>,
  last: ProofOnly<Int>,
) -> Ends {
  proved require ways.size == 2
    and i < query.size
    and name.size < mask_size
    and is_found(found, query[i], name, last)
  proved require is_row(ways[i % 2], ends, query, name, i, last_set_bit(found))
  proved require every k in 0..name.size { has_bit(word_starts, k) == name[k].starts_word() }
  claim is_row(ways[1 - i % 2], result, query, name, i + 1, last)

  opens_word = query[i].follows_gap()
  var left = found & from_first_bit(ends.all), new_peaks: u64 = 0, top_score = no_score
  prove every k in 0..64 {
    has_bit(left, k) == (k < last and best_at(query, name, i + 1, k + 1) != no_score)
  } by {
    if has_bit(found, k) {
      first_end_is_enough(ways[i % 2], ends, query, name, i, last_set_bit(found), k)
    }
  }

  new_ends = after_each(left)
  spec (landings, row) = (left, ways[i % 2])
  spec var done = 0
  while left != 0 {
    invariant 0 <= done <= last
      and ways[i % 2] == row
      and top_score == best_by(query, name, i + 1, done)
    invariant every k in 0..64 { has_bit(left, k) == (has_bit(landings, k) and k >= done) }
    invariant every end in 0..64 {
      has_bit(new_peaks, end) == (end <= done and model.is_peak(query, name, i + 1, end))
    }

    invariant every end in 0..done + 1 {
      if has_bit(new_ends, end) { is_best_to(ways[1 - i % 2][end], query, name, i + 1, end) }
    }

    decreases left

    position = masks.first_set_bit(left)
    so_far = through_first_bit(left)
    prove every end in done + 1..position + 1 {
      not has_bit(left, end - 1) and best_at(query, name, i + 1, end) == no_score
    }

    proof model.best_by_stays(query, name, i + 1, done, position)
    prove has_bit(found, position)
      and position < last
      and best_at(query, name, i + 1, position + 1) != no_score
    left = masks.clear_first_set_bit(left)

    way = way_to(
      position,
      so_far,
      ways[i % 2],
      ends,
      has(word_starts, position),
      opens_word,
      proof_only(query),
      name,
      proof_only(i),
      proof_only(last_set_bit(found)),
    )
    ways[1 - i % 2][position + 1] = way
    new_peaks = with_bit(new_peaks, position + 1, way.score > top_score)
    top_score = max(top_score, way.score)
    spec done = position + 1
  }

  prove every end in done + 1..last + 1 {
    not has_bit(left, end - 1) and best_at(query, name, i + 1, end) == no_score
  }

  Ends { all: new_ends, peaks: new_peaks }
}

// Returns the best way on from the row to `position`. `so_far` has the bits up to and including it.
inline fn way_to(
  position: Size,
  so_far: u64,
  row: [Way; mask_size],
  ends: Ends,
  is_at_word_start: Bool,
  opens_word: Bool,
  query: ProofOnly<List<Letter>>,
  name: ProofOnly<List<Letter>>,
  i: ProofOnly<Size>,
  last: ProofOnly<Int>,
) -> Way {
  proved require position <= last < mask_size and is_row(row, ends, query, name, i, last)
  proved require best_at(query, name, i + 1, position + 1) != no_score
  proved require is_at_word_start == name[position].starts_word()
    and opens_word == query[i].follows_gap()
  proved require every k in 0..64 { has_bit(so_far, k) == (k <= position) }
  claim is_best_to(result, query, name, i + 1, position + 1)

  proof last_peak_is_best(row, ends, ends.peaks & so_far, query, name, i, last, position)
  (nearest_end, best_end) = (last_set_bit(ends.all & so_far), last_set_bit(ends.peaks & so_far))
  (nearest, best) = (row[nearest_end], row[best_end])
  is_adjacent = has(ends.all, position)
  proof model.best_by_rises(query, name, i, nearest_end, position)
  by_nearest = nearest.score + points(is_adjacent, is_at_word_start, opens_word)
  by_best = best.score + points(false, is_at_word_start, opens_word)
  before = if by_nearest >= by_best { nearest } else { best }
  way = Way {
    score: max(by_nearest, by_best),
    path: with_bit(before.path, position, true),
    positions: proof_only(before.positions + [position]),
  }

  proof goes_on(
    before,
    way,
    query,
    name,
    i,
    if by_nearest >= by_best { nearest_end } else { best_end },
    position,
  )
  way
}
