// The terms and lemmas that tie the screen's masks to the model.

part of screening

spec fn all_have_own_tags(query: [Letter]) -> Bool {
  every letter in query { has_own_tag(letter) }
}

spec fn are_wanted(wanted: [Wanted], query: [Letter]) -> Bool {
  query.size > 0
    and query[0].follows_gap()
    and wanted.size == min(query.size, mask_size)
    and every i, letter in wanted { letter == Wanted(query[i]) }
}

// The prospects are right about their spellings, and any of `batch[..done]` that they lack falls
// short.
spec fn are_screened(
  prospects: [Prospect],
  spellings: Spellings,
  batch: [Size],
  done: Int,
  query: [Letter],
  bar: Bar,
) -> Bool {
  (every prospect in prospects {
    spellings.has(prospect.spelling)
      and prospect.is_right(query, spellings.at(prospect.spelling).letters)
  })
    and every at in 0..min(done, batch.size) {
      falls_short(spellings, batch[at], query, bar)
        or any prospect in prospects { prospect.spelling == batch[at] }
    }
}

// Lane k has the name's masks, which may run on past its end.
spec fn shows(
  positions: [Row],
  word_starts: u64,
  size: u64,
  k: Int,
  query: [Letter],
  name: [Letter],
) -> Bool {
  0 <= k < lanes
    and positions.size <= query.size
    and name.size > 0
    and name[0].starts_word()
    and size == min(name.size, mask_size)
    and (every at in 0..min(name.size, mask_size) {
      has_bit(word_starts, at) == name[at].starts_word()
    })
    and every i, row in positions { has_tags(row[k], query[i], name) }
}

spec fn has_tags(mask: u64, typed: Letter, name: [Letter]) -> Bool {
  every at in 0..min(name.size, mask_size) {
    has_bit(mask, at) == (tag_of(typed) == tag_of(name[at]))
  }
}

spec fn show_all(
  positions: [Row],
  word_starts: Row,
  sizes: Row,
  query: [Letter],
  names: [List<Letter>],
) -> Bool {
  names.size <= lanes
    and every k, name in names { shows(positions, word_starts[k], sizes[k], k, query, name) }
}

spec fn Verdict.is_right(self, k: Int, too_much: u64, query: [Letter], name: [Letter]) -> Bool {
  if not (0 <= k < lanes) { return false }
  if name.size >= mask_size { return has_bit(@kept, k) and not has_bit(@sure, k) }

  score = best_score(query, name)
  loss = perfect_for(query, query.size) - score
  @losses[k] <= no_match
    and (score == no_score
      or (@losses[k] <= loss < no_match and (has_bit(@kept, k) or too_much <= loss)))
    and if has_bit(@sure, k) { score != no_score and @losses[k] == loss }
}

// Wherever `count` letters can end, `next` has a bit, and they've lost at least `loss`.
spec fn is_rough_bound(next: u64, loss: u64, query: [Letter], name: [Letter], count: Int) -> Bool {
  opaque

  name.size >= mask_size or every end in 0..name.size + 1 {
    best_at(query, name, count, end) == no_score
      or (has_bit(next, end)
        and best_at(query, name, count, end) <= perfect_for(query, count) - loss)
  }
}

proof fn rough_step(
  mask: u64,
  word_starts: u64,
  size: u64,
  next: u64,
  loss: u64,
  query: [Letter],
  name: [Letter],
  i: Int,
) {
  require 0 <= i < query.size,
    loss <= 1000,
    size == min(name.size, mask_size),
    has_tags(mask, query[i], name),
    is_rough_bound(next, loss, query, name, i)
  require every at in 0..min(name.size, mask_size) {
    has_bit(word_starts, at) == name[at].starts_word()
  }

  spec found = mask & (through_bit(size) >> 1) & from_first_bit(next)
  spec lost = Wanted(query[i]).least_loss(found, next, word_starts)
  claim is_rough_bound(after_each(found), loss + lost, query, name, i + 1)

  if name.size < mask_size {
    prove every at in 0..name.size {
      if best_at(query, name, i + 1, at + 1) != no_score {
        has_bit(found, at)
          and best_at(query, name, i + 1, at + 1) <= perfect_for(query, i + 1) - loss - lost
      }
    } by {
      spec earlier = model.best_end(query, name, i, at)
      prove has_bit(next, earlier) and best_by(query, name, i, at) <= perfect_for(query, i) - loss
      prove has_bit(through_bit(size), at + 1) and has_bit(mask, at)
    }
  }
}

// The mask has each position where `count` letters can end within the loss. If they have their own
// tags, it has no others, up to the name's end.
spec fn has_ends_within(mask: u64, loss: Int, query: [Letter], name: [Letter], count: Int) -> Bool {
  opaque

  name.size >= mask_size or every end in 0..name.size + 1 {
    agrees(
      has_bit(mask, end),
      is_within(best_at(query, name, count, end), loss, query, count),
      query,
    )
  }
}

spec fn agrees(is_set: Bool, is_true: Bool, query: [Letter]) -> Bool {
  if is_true { is_set } else { not is_set or not all_have_own_tags(query) }
}

spec fn is_row(row: Row, index: Int, query: [Letter], names: [List<Letter>], count: Int) -> Bool {
  names.size <= lanes and every k, name in names {
    has_ends_within(row[k], index - largest_step, query, name, count)
  }
}

// The name loses at least this much. With its own tags it loses just that, unless that's
// `losses_tried`.
spec fn is_least_loss(
  loss: u64,
  losses_tried: Int,
  query: [Letter],
  name: [Letter],
  count: Int,
) -> Bool {
  score = best_by(query, name, count, name.size)
  name.size >= mask_size
    or (not is_within(score, Int(loss) - 1, query, count)
      and (is_within(score, Int(loss), query, count)
        or loss >= losses_tried
        or not all_have_own_tags(query)))
}

proof fn nothing_gains(loss: Int, query: [Letter], name: [Letter], count: Int) {
  require loss < 0, 0 <= count <= query.size
  claim has_ends_within(0, loss, query, name, count)

  prove every end in 0..name.size + 1 {
    best_at(query, name, count, end) <= perfect_for(query, count)
  } by {
    model.at_most_perfect(query, name, count, end)
  }
}

proof fn first_letter_step(
  found: u64,
  word_starts: u64,
  loss: Size,
  query: [Letter],
  name: [Letter],
) {
  require query.size > 0,
    query[0].follows_gap(),
    name.size > 0,
    name[0].starts_word(),
    has_tags(found, query[0], name)
  require every at in 0..min(name.size, mask_size) {
    has_bit(word_starts, at) == name[at].starts_word()
  }

  spec ends = Wanted(query[0]).first_ends(found, word_starts, loss)
  claim has_ends_within(ends, loss, query, name, 1)

  if name.size < mask_size {
    prove every at in 0..name.size {
      agrees(
        has_bit(ends, at + 1),
        is_within(best_at(query, name, 1, at + 1), loss, query, 1),
        query,
      )
    } by {
      tags_tell_apart(query[0], name[at])
      model.best_by_rises(query, name, 0, 0, at)
    }
  }
}

proof fn any_earlier_end(
  mask: u64,
  loss: Int,
  query: [Letter],
  name: [Letter],
  count: Int,
  end: Int,
) {
  require has_ends_within(mask, loss, query, name, count), 0 <= end <= name.size < mask_size
  claim agrees(
    has_bit(from_first_bit(mask), end),
    is_within(best_by(query, name, count, end), loss, query, count),
    query,
  )
}

// The last four are the masks that the letter comes from, by what it loses.
proof fn next_letter_step(
  found: u64,
  word_starts: u64,
  loss: Int,
  query: [Letter],
  name: [Letter],
  i: Int,
  lossless: u64,
  only_word_start: u64,
  only_adjacent: u64,
  astray: u64,
) {
  require 0 <= i < query.size, has_tags(found, query[i], name)
  require every at in 0..min(name.size, mask_size) {
    has_bit(word_starts, at) == name[at].starts_word()
  }

  spec letter = Wanted(query[i])

  require has_ends_within(lossless, loss, query, name, i),
    has_ends_within(only_word_start, loss - letter.only_word_start, query, name, i)
  require has_ends_within(only_adjacent, loss - letter.only_adjacent, query, name, i),
    has_ends_within(astray, loss - letter.astray, query, name, i)

  spec ends = after_each(
    found
      & ((word_starts & (lossless | from_first_bit(only_word_start)))
        | (only_adjacent | from_first_bit(astray)))
  )
  claim has_ends_within(ends, loss, query, name, i + 1)

  if name.size < mask_size {
    prove every at in 0..name.size {
      agrees(
        has_bit(ends, at + 1),
        is_within(best_at(query, name, i + 1, at + 1), loss, query, i + 1),
        query,
      )
    } by {
      tags_tell_apart(query[i], name[at])
      any_earlier_end(only_word_start, loss - letter.only_word_start, query, name, i, at)
      any_earlier_end(astray, loss - letter.astray, query, name, i, at)
    }
  }
}

proof fn any_end(mask: u64, size: u64, loss: Int, query: [Letter], name: [Letter], count: Int) {
  require has_ends_within(mask, loss, query, name, count), size == min(name.size, mask_size)
  claim name.size >= mask_size
    or agrees(
      (mask & through_bit(size)) != 0,
      is_within(best_by(query, name, count, name.size), loss, query, count),
      query,
    )

  if name.size < mask_size { any_earlier_end(mask, loss, query, name, count, name.size) }
}
