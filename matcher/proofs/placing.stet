// The terms and lemmas that tie the placer's rows of ways to the model.

part of placing

// It places the first `count` typed letters, and earns its score.
spec fn Way.places(self, query: [Letter], name: [Letter], count: Int) -> Bool {
  @positions.size == count
    and model.is_placement(query, name, @positions)
    and model.earned(query, name, @positions) == @score
    and every k in 0..64 { has_bit(@path, k) == @positions.has(k) }
}

// The last position for typed letter `i` that leaves room for the later ones.
spec fn room(found: [u64], query: [Letter], name: [Letter], i: Int) -> Int {
  if 0 <= i < min(query.size, found.size) { last_set_bit(found[i]) } else { name.size }
}

// From `first` on, each typed letter has a mask of its positions that leave room, and has some.
spec fn are_found(found: [u64], query: [Letter], name: [Letter], first: Int) -> Bool {
  0 <= first
    and name.size < mask_size
    and query.size <= found.size
    and every i in first..query.size {
      is_found(found[i], query[i], name, room(found, query, name, i + 1))
    }
}

spec fn is_found(mask: u64, typed: Letter, name: [Letter], end: Int) -> Bool {
  mask != 0
    and end <= name.size
    and every k in 0..64 { has_bit(mask, k) == (k < end and is_same(typed, name[k])) }
}

// The row has the ways for `count` letters to end, up to and including `last`.
spec fn is_row(
  row: [Way; mask_size],
  ends: Ends,
  query: [Letter],
  name: [Letter],
  count: Int,
  last: Int,
) -> Bool {
  (every end in 0..64 {
    has_bit(ends.all, end) == (end <= last and best_at(query, name, count, end) != no_score)
  })
    and (every end in 0..64 {
      has_bit(ends.peaks, end) == (end <= last and model.is_peak(query, name, count, end))
    })
    and every end in 0..64 {
      if has_bit(ends.all, end) { is_best_to(row[end], query, name, count, end) }
    }
}

spec fn is_best_to(way: Way, query: [Letter], name: [Letter], count: Int, end: Int) -> Bool {
  opaque

  claim if result { way.score == best_at(query, name, count, end) }

  way.places(query, name, count)
    and model.end_of(way.positions) == end
    and way.score == best_at(query, name, count, end)
}

proof fn goes_on(
  before: Way,
  way: Way,
  query: [Letter],
  name: [Letter],
  i: Size,
  end: Int,
  position: Size,
) {
  require is_best_to(before, query, name, i, end),
    end <= position < min(name.size, 64),
    i < query.size,
    is_same(query[i], name[position])
  require way.positions == before.positions + [position],
    way.path == with_bit(before.path, position, true)
  require way.score == best_at(query, name, i + 1, position + 1)
  require way.score
    == before.score + points(end == position, name[position].starts_word(), query[i].follows_gap())
  claim is_best_to(way, query, name, i + 1, position + 1)
}

proof fn first_end_is_enough(
  row: [Way; mask_size],
  ends: Ends,
  query: [Letter],
  name: [Letter],
  count: Int,
  last: Int,
  end: Int,
) {
  require is_row(row, ends, query, name, count, last), 0 <= end <= last < 64
  claim (end >= ends.all.trailing_zeros()) == (best_by(query, name, count, end) != no_score)
}

proof fn last_peak_is_best(
  row: [Way; mask_size],
  ends: Ends,
  peaks: u64,
  query: [Letter],
  name: [Letter],
  count: Int,
  last: Int,
  end: Int,
) {
  require is_row(row, ends, query, name, count, last),
    0 <= end <= last < 64,
    best_by(query, name, count, end) != no_score
  require every k in 0..64 { has_bit(peaks, k) == (has_bit(ends.peaks, k) and k <= end) }

  spec best = last_set_bit(peaks)
  claim 0 <= best <= end
    and has_bit(ends.all, best)
    and is_best_to(row[best], query, name, count, best)
  claim row[best].score == best_by(query, name, count, end)
}
