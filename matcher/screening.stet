// Scores eight spellings side by side, by their tags, and rejects those that can't make the list.
//
// SIMD comparisons build a mask of each typed letter's positions, and one of word starts. The rest
// is done on whole masks. For each number of points, one says where the next letter would be
// adjacent, on some way of placing the letters so far that has lost no more than that.

part proofs/screening

import masks
import ./bits { after_each, from_first_bit }
import ./letters { Letter }
import ./model { best_at, best_by, best_score, is_within, no_score, perfect_for }
import ./query { Query }
import ./rows { Row, lanes, lanes_where }
import ./scoring { points }
import ./shortlist { Bar }
import ./spellings { Spellings, has_own_tag, mask_size, tag_of, tags_tell_apart }

// A loss is a number of points short of a perfect match. Losses below this are told apart.
const most_losses_tried = 24

// The most that one letter can lose.
const largest_step = 8

// How many spellings ahead their records are asked for.
const read_ahead = 24

// Placing the letters in one spelling takes about as long as trying this many losses does for a
// whole group.
const losses_per_placing = 8

// It's more than any match can lose.
const no_match: u64 = 1 << 32

type Step = Int where 0 <= it <= largest_step

// What a typed letter loses if it's only adjacent, only at the start of a word, or neither.
data Wanted { tag: u8, only_adjacent: Step, only_word_start: Step, astray: Step }

fn Wanted.new(letter: Letter) -> Wanted {
  opens_word = letter.follows_gap()
  best = points(true, true, opens_word)
  Wanted {
    tag: tag_of(letter),
    only_adjacent: best - points(true, false, opens_word),
    only_word_start: best - points(false, true, opens_word),
    astray: best - points(false, false, opens_word),
  }
}

// A spelling that may make the list. It scores no more than `most`, and just that if `is_sure`. If
// it `may_be_whole`, it may have no letters but the typed ones.
pub data Prospect { spelling: Size, most: Int, is_sure: Bool, may_be_whole: Bool }

pub spec fn Prospect.is_right(self, query: [Letter], name: [Letter]) -> Bool {
  score = best_score(query, name)
  (score == no_score or score <= @most)
    and (@may_be_whole or name.size != query.size)
    and if @is_sure {
      score == @most and score != no_score and @may_be_whole == (name.size == query.size)
    }
}

// The spelling doesn't match, or it's a partial match that doesn't clear the bar.
pub spec fn falls_short(spellings: Spellings, spelling: Size, query: [Letter], bar: Bar) -> Bool {
  name = spellings.at(spelling).letters
  score = best_score(query, name)
  score == no_score or (name.size != query.size and bar.keeps_out(spelling, score))
}

pub type Screen {
  pub readonly typed: ProofOnly<List<Letter>>,
  // No spelling has tags for more than the first `mask_size` of the typed letters.
  wanted: List<Wanted>,
  perfect: Int,
  has_own_tags: Bool,
  // Where each wanted letter is, in the current lanes.
  positions: List<Row>,
  ways: Ways = Ways {},
}
  claim are_wanted(@wanted, @typed) and @positions.size == @wanted.size
  claim @perfect == perfect_for(@typed, @typed.size) and @typed.size <= 1 << 48
  claim if @has_own_tags { all_have_own_tags(@typed) }

pub fn Screen.new(query: Query) -> Screen {
  require not query.letters.is_empty()
  claim result.typed == query.letters

  wanted = query.letters.first_items(mask_size).map(letter => Wanted(letter))
  Screen {
    typed: proof_only(query.letters),
    perfect: query.perfect,
    has_own_tags: query.has_own_tags,
    positions: List.filled(wanted.size, [u64(0); lanes]),
    wanted,
  }
}

// Fills `prospects` with those of the batch that may clear the bar, or be exact matches.
pub simd fn Screen.pass(
  edit self,
  spellings: Spellings,
  batch: [Size],
  bar: Bar,
  edit prospects: List<Prospect>,
) {
  proved require bar.score >= 0 and every spelling in batch { spellings.has(spelling) }
  claim @typed == old @typed
  claim every prospect in prospects {
    spellings.has(prospect.spelling)
      and prospect.is_right(@typed, spellings.at(prospect.spelling).letters)
  }

  // What's rejected couldn't have made the list.
  claim every spelling in batch {
    falls_short(spellings, spelling, @typed, bar)
      or any prospect in prospects { prospect.spelling == spelling }
  }

  prospects.clear()
  for spelling in batch.first_items(read_ahead) { spellings.prefetch(spelling) }

  slack = max(@perfect - bar.score, 0)
  var sizes = [u64(0); lanes]
  var word_starts = [u64(0); lanes]
  var addresses = [u64(0); lanes]
  for first in 0..batch.size by lanes {
    invariant @positions.size == @wanted.size
      and are_screened(prospects, spellings, batch, first, @typed, bar)

    group = batch[first..].first_items(lanes)
    spec names = group.map(spelling => spellings.at(spelling).letters)
    for k, spelling in group {
      invariant every j in 0..k {
        addresses[j] == u64(group[j])
          and shows(@positions, word_starts[j], sizes[j], j, @typed, names[j])
      }

      if batch.get(first + k + read_ahead) is some(later) { spellings.prefetch(later) }
      tags = spellings.tags(spelling)
      (addresses[k], sizes[k], word_starts[k]) = (u64(spelling), u64(tags.size), tags.word_starts())
      spec before = @positions
      for i, letter in @wanted {
        // The other lanes are left alone.
        invariant every n in 0..@wanted.size, j in 0..lanes {
          @positions[n][j]
            == if j == k and n < i { tags.positions_of(@wanted[n].tag) } else { before[n][j] }
        }

        @positions[i][k] = tags.positions_of(letter.tag)
      }
    }

    // A lane has to lose less than this. A tie with the bar only counts if it's listed earlier, and
    // a whole name gets through with any score.
    var too_much = [u64(0); lanes]
    for k in 0..lanes {
      invariant every j in 0..k {
        too_much[j]
          == if sizes[j] == u64(@wanted.size) {
            no_match
          } else if addresses[j] < u64(bar.spelling) {
            u64(slack + 1)
          } else {
            u64(slack)
          }
      }

      for_partial = if addresses[k] < u64(bar.spelling) { u64(slack + 1) } else { u64(slack) }
      too_much[k] = if sizes[k] == u64(@wanted.size) { no_match } else { for_partial }
    }

    verdict = @ways.judge(
      @wanted,
      @positions,
      word_starts,
      sizes,
      too_much,
      group.size,
      min(slack + 1, most_losses_tried),
      @has_own_tags,
      @typed,
      proof_only(names),
    )
    var kept = verdict.kept

    // Losing too much is the same as falling short of the bar.
    prove every k in 0..group.size {
      has_bit(kept, k) or falls_short(spellings, group[k], @typed, bar)
    }

    while kept != 0 {
      invariant are_screened(prospects, spellings, batch, first, @typed, bar)
      invariant every k in 0..64 {
        if has_bit(kept, k) { k < group.size and has_bit(verdict.kept, k) }
      }

      invariant every k in 0..group.size {
        has_bit(kept, k)
          or falls_short(spellings, group[k], @typed, bar)
          or any prospect in prospects { prospect.spelling == group[k] }
      }

      decreases kept

      k = masks.first_set_bit(kept)
      kept = masks.clear_first_set_bit(kept)
      prove verdict.is_right(k, too_much[k], @typed, names[k])
      proof model.at_most_perfect(@typed, names[k], @typed.size, names[k].size)
      prospects.push(Prospect {
        spelling: group[k],
        most: if sizes[k] >= mask_size { @perfect } else { @perfect - Int(verdict.losses[k]) },
        is_sure: bits.has(verdict.sure, k),
        may_be_whole: sizes[k] == u64(@wanted.size),
      })
    }
  }
}

// Which lanes of a group are `kept`, and the fewest points that each may lose. Those that are
// `sure` lose just that.
data Verdict { kept: u64, sure: u64, losses: Row }

// Keeps those of the first `count` lanes that may lose less than `too_much`, or are too long to
// tell.
inline fn Ways.judge(
  edit self,
  wanted: [Wanted],
  positions: [Row],
  word_starts: Row,
  sizes: Row,
  too_much: Row,
  count: Size,
  losses_tried: Size,
  has_own_tags: Bool,
  query: ProofOnly<List<Letter>>,
  names: ProofOnly<List<List<Letter>>>,
) -> Verdict {
  proved require count == names.size
    and 1 <= losses_tried <= most_losses_tried
    and wanted.size == positions.size
    and are_wanted(wanted, query)
  proved require show_all(positions, word_starts, sizes, query, names)
    and (all_have_own_tags(query) or not has_own_tags)
  claim every k in 0..64 {
    if has_bit(result.kept, k) { k < count }
  }

  claim every k, name in names { result.is_right(k, too_much[k], query, name) }

  in_use = bits.first_bits(count)
  long = lanes_where(k => sizes[k] >= mask_size) & in_use
  var losses = rough_losses(wanted, positions, word_starts, sizes, query, names)
  var kept = lanes_where(k => losses[k] < too_much[k]) & in_use & ~long, sure: u64 = 0
  prove every name in names {
    name.size >= mask_size or best_score(query, name) == no_score or query.size <= name.size
  } by {
    if best_score(query, name) != no_score {
      model.has_fewer(query, name, 0, query.size, name.size)
    }
  }

  if kept.count_ones() * losses_per_placing > losses_tried {
    closer = @least_losses(wanted, positions, word_starts, sizes, losses_tried, query, names)
    spec rough = losses
    for k in 0..lanes {
      invariant every j in 0..lanes {
        losses[j] == if j < k { max(rough[j], closer[j]) } else { rough[j] }
      }

      losses[k] = max(losses[k], closer[k])
    }

    kept &= lanes_where(k => losses[k] < too_much[k])
    if has_own_tags {
      sure = lanes_where(k => closer[k] < u64(losses_tried)) & kept
    }

    prove every name in names {
      name.size >= mask_size
        or best_by(query, name, wanted.size, name.size) == no_score
        or wanted.size <= name.size
    } by {
      if best_by(query, name, wanted.size, name.size) != no_score {
        model.has_fewer(query, name, 0, wanted.size, name.size)
      }
    }
  }

  Verdict { kept: kept | long, sure, losses }
}

// Returns no more than what each lane loses, by giving each letter the best of its positions. It's
// `no_match` if a lane doesn't have the letters in order.
inline fn rough_losses(
  wanted: [Wanted],
  positions: [Row],
  word_starts: Row,
  sizes: Row,
  query: ProofOnly<List<Letter>>,
  names: ProofOnly<List<List<Letter>>>,
) -> Row {
  require wanted.size == positions.size
  proved require are_wanted(wanted, query) and show_all(positions, word_starts, sizes, query, names)
  claim every k in 0..lanes { result[k] <= no_match }
  claim every k, name in names {
    name.size >= mask_size
      or not is_within(
        best_by(query, name, wanted.size, name.size),
        Int(result[k]) - 1,
        query,
        wanted.size,
      )
  }

  var next = [u64(1); lanes], losses = [u64(0); lanes], inside = [u64(0); lanes]
  for k in 0..lanes { inside[k] = through_bit(sizes[k]) >> 1 }
  for i, letter in wanted {
    invariant every k in 0..lanes { losses[k] <= largest_step * i }
    invariant every k, name in names { is_rough_bound(next[k], losses[k], query, name, i) }

    row = positions[i]
    for k in 0..lanes {
      invariant every j in 0..min(k, names.size) {
        is_rough_bound(next[j], losses[j], query, names[j], i + 1)
      }

      found = row[k] & inside[k] & from_first_bit(next[k])
      proof if k < names.size {
        rough_step(row[k], word_starts[k], sizes[k], next[k], losses[k], query, names[k], i)
      }

      losses[k] += letter.least_loss(found, next[k], word_starts[k])
      next[k] = after_each(found)
    }
  }

  spec totals = losses
  for k in 0..lanes {
    losses[k] = if next[k] == 0 { no_match } else { losses[k] }
  }

  prove every k, name in names {
    name.size >= mask_size
      or not is_within(
        best_by(query, name, wanted.size, name.size),
        Int(losses[k]) - 1,
        query,
        wanted.size,
      )
  } by {
    prove is_rough_bound(next[k], totals[k], query, name, wanted.size)
    prove best_at(query, name, wanted.size, model.best_end(query, name, wanted.size, name.size))
      == best_by(query, name, wanted.size, name.size)
  }

  losses
}

// What the letter loses at the best of the `found` positions. It's adjacent at those in `next`.
inline fn Wanted.least_loss(self, found: u64, next: u64, word_starts: u64) -> u64 {
  claim result <= largest_step

  var lost = if (found & next) != 0 { u64(@only_adjacent) } else { u64(@astray) }
  lost = if (found & word_starts) != 0 { min(lost, u64(@only_word_start)) } else { lost }
  if (found & next & word_starts) != 0 { 0 } else { lost }
}

// For each loss, `adjacent` has the positions just after the last letter, and `later` has those and
// all that follow. They begin with empty rows for losses below zero, so a loss's `index` is
// `largest_step` more than the loss.
type Ways {
  adjacent: [Row; largest_step + most_losses_tried] =
    [[u64(0); lanes]; largest_step + most_losses_tried],
  later: [Row; largest_step + most_losses_tried] =
    [[u64(0); lanes]; largest_step + most_losses_tried],
}
  claim every index in 0..largest_step, k in 0..lanes { @adjacent[index][k] == 0 }
  claim every index in 0..largest_step + most_losses_tried, k in 0..lanes {
    @later[index][k] == from_first_bit(@adjacent[index][k])
  }

// Returns the fewest points that each lane loses, or `losses_tried` if it's that many or more.
inline fn Ways.least_losses(
  edit self,
  wanted: [Wanted],
  positions: [Row],
  word_starts: Row,
  sizes: Row,
  losses_tried: Size,
  query: ProofOnly<List<Letter>>,
  names: ProofOnly<List<List<Letter>>>,
) -> Row {
  require losses_tried <= most_losses_tried, wanted.size == positions.size
  proved require are_wanted(wanted, query) and show_all(positions, word_starts, sizes, query, names)
  claim every k in 0..lanes { result[k] <= losses_tried }
  claim every k, name in names {
    is_least_loss(result[k], losses_tried, query, name, wanted.size)
  }

  for loss in 0..losses_tried {
    invariant every done in largest_step..largest_step + loss {
      is_row(@adjacent[done], done, query, names, 1)
    }

    var next = [u64(0); lanes]
    for k in 0..lanes {
      invariant every j in 0..min(k, names.size) {
        has_ends_within(next[j], loss, query, names[j], 1)
      }

      proof if k < names.size {
        first_letter_step(positions[0][k], word_starts[k], loss, query, names[k])
      }

      next[k] = wanted[0].first_ends(positions[0][k], word_starts[k], loss)
    }

    @set(largest_step + loss, next)
  }

  for i in 1..wanted.size {
    invariant every index in largest_step..largest_step + losses_tried {
      is_row(@adjacent[index], index, query, names, i)
    }

    letter = wanted[i]
    found = positions[i]
    prove every index in 0..largest_step, k in 0..names.size {
      has_ends_within(@adjacent[index][k], index - largest_step, query, names[k], i)
    } by {
      nothing_gains(index - largest_step, query, names[k], i)
    }

    for index in reverse largest_step..largest_step + losses_tried {
      invariant every to_do in 0..index { is_row(@adjacent[to_do], to_do, query, names, i) }
      invariant every done in index..largest_step + losses_tried {
        is_row(@adjacent[done], done, query, names, i + 1)
      }

      var next = [u64(0); lanes]
      for k in 0..lanes {
        invariant every j in 0..min(k, names.size) {
          has_ends_within(next[j], index - largest_step, query, names[j], i + 1)
        }

        proof if k < names.size {
          next_letter_step(
            found[k],
            word_starts[k],
            index - largest_step,
            query,
            names[k],
            i,
            @adjacent[index][k],
            @adjacent[index - letter.only_word_start][k],
            @adjacent[index - letter.only_adjacent][k],
            @adjacent[index - letter.astray][k],
          )
        }

        at_word_start = @adjacent[index][k] | @later[index - letter.only_word_start][k]
        anywhere = @adjacent[index - letter.only_adjacent][k] | @later[index - letter.astray][k]
        next[k] = after_each(found[k] & ((word_starts[k] & at_word_start) | anywhere))
      }

      @set(index, next)
    }
  }

  var losses = [u64(0); lanes]
  prove every name in names { is_least_loss(0, 0, query, name, wanted.size) } by {
    model.at_most_perfect(query, name, wanted.size, name.size)
  }

  for loss, ends in @adjacent[largest_step..largest_step + losses_tried] {
    invariant every k in 0..lanes { losses[k] <= loss }

    for k in 0..lanes {
      invariant every j, name in names {
        is_least_loss(losses[j], loss + Int(j < k), query, name, wanted.size)
      }

      proof if k < names.size {
        any_end(ends[k], sizes[k], loss, query, names[k], wanted.size)
      }

      losses[k] += if (ends[k] & through_bit(sizes[k])) == 0 { 1 } else { 0 }
    }
  }

  losses
}

// The first letter is adjacent only at the very start, where a word starts too.
inline fn Wanted.first_ends(self, found: u64, word_starts: u64, loss: Int) -> u64 {
  anywhere = if loss >= @astray { u64.max_value() } else { 1 }
  at_word_start = if loss >= @only_word_start { u64.max_value() } else { 0 }
  after_each(found & ((word_starts & at_word_start) | anywhere))
}

inline fn Ways.set(edit self, index: Size, next: Row) {
  require largest_step <= index < largest_step + most_losses_tried
  claim every other in 0..largest_step + most_losses_tried {
    @adjacent[other] == if other == index { next } else { (old @adjacent)[other] }
  }

  for k in 0..lanes { @adjacent[index][k] = next[k] }
  for k in 0..lanes { @later[index][k] = from_first_bit(next[k]) }
}

// Masks run on into the bytes after a spelling's tags. A way that uses those ends past bit `size`.
inline fn through_bit(size: u64) -> u64 {
  claim if size < 64 {
    every k in 0..64 { has_bit(result, k) == (k <= Int(size)) }
  }

  (u64(2) <<% Int(size % 64)) -% 1
}
