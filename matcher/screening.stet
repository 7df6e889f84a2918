// Scores eight spellings side by side, by their tags, and rejects those that can't make the list.
//
// SIMD comparisons build a mask of each typed letter's positions, and one of word starts. The rest
// is done on whole masks. For each number of points, one says where the next letter would be
// adjacent, on some way of placing the letters so far that has lost no more than that.

import masks
import ./bits { from_first_bit }
import ./letters { Letter }
import ./query { Query }
import ./rows { Row, lanes, lanes_where }
import ./scoring { points }
import ./shortlist { Bar }
import ./spellings { Spellings, mask_size, tag_of }

// A level is a number of points lost. Losses below this are told apart.
const most_levels = 24

// The most that one letter can lose.
const largest_step = 8

// How many spellings ahead their records are asked for.
const read_ahead = 24

// Placing the letters in one spelling takes about as long as this many levels do for a whole group.
const levels_per_placing = 8

// It's more than any match can lose.
const no_match: u64 = 1 << 32

type Step = Int where 0 <= it <= largest_step

// What a typed letter loses if it's only adjacent, only at the start of a word, or neither.
data Wanted { tag: u8, only_adjacent: Step, only_word_start: Step, astray: Step }

fn Wanted.new(letter: Letter) -> Wanted {
  opens_word = letter.follows_gap()
  best = points(true, true, opens_word)
  Wanted {
    tag: tag_of(letter),
    only_adjacent: best - points(true, false, opens_word),
    only_word_start: best - points(false, true, opens_word),
    astray: best - points(false, false, opens_word),
  }
}

// A spelling that may make the list. It scores no more than `most`, and just that if `is_sure`. If
// it `may_be_whole`, it may have no letters but the typed ones.
pub data Prospect { spelling: Size, most: Int, is_sure: Bool, may_be_whole: Bool }

pub type Screen {
  // No spelling has tags for more than the first `mask_size` of the typed letters.
  wanted: List<Wanted>,
  perfect: Int,
  has_own_tags: Bool,
  // Where each wanted letter is, in the current lanes.
  positions: List<Row>,
  ways: Ways = Ways {},
}

pub fn Screen.new(query: Query) -> Screen {
  require not query.letters.is_empty()

  wanted = query.letters.first_items(mask_size).map(letter => Wanted(letter))
  Screen {
    perfect: query.perfect,
    has_own_tags: query.has_own_tags,
    positions: List.filled(wanted.size, [u64(0); lanes]),
    wanted,
  }
}

// Fills `prospects` with those of the batch that may clear the bar, or be exact matches.
pub simd fn Screen.pass(
  edit self,
  spellings: Spellings,
  batch: [Size],
  bar: Bar,
  edit prospects: List<Prospect>,
) {
  prospects.clear()
  for spelling in batch.first_items(read_ahead) { spellings.prefetch(spelling) }

  slack = max(@perfect - bar.score, 0)
  levels = min(slack + 1, most_levels)
  var sizes = [u64(0); lanes]
  var word_starts = [u64(0); lanes]
  var addresses = [u64(0); lanes]
  for first in 0..batch.size by lanes {
    group = batch[first..].first_items(lanes)
    for k, spelling in group {
      if batch.get(first + k + read_ahead) is some(later) { spellings.prefetch(later) }
      tags = spellings.tags(spelling)
      (addresses[k], sizes[k], word_starts[k]) = (u64(spelling), u64(tags.size), tags.word_starts())
      for i, letter in @wanted { @positions[i][k] = tags.positions_of(letter.tag) }
    }

    // A lane has to lose less than this. A tie with the bar only counts if it's listed earlier, and
    // a whole name gets through with any score.
    var too_much = [u64(0); lanes]
    for k in 0..lanes {
      for_partial = if addresses[k] < u64(bar.spelling) { u64(slack + 1) } else { u64(slack) }
      too_much[k] = if sizes[k] == u64(@wanted.size) { no_match } else { for_partial }
    }

    in_use = (u64(1) << group.size) - 1
    long = lanes_where(k => sizes[k] >= mask_size) & in_use
    var losses = rough_losses(@wanted, @positions, word_starts, sizes)
    var kept = lanes_where(k => losses[k] < too_much[k]) & in_use & ~long, sure: u64 = 0
    if (kept | long) == 0 { continue }

    if kept.count_ones() * levels_per_placing > levels {
      closer = @ways.least_losses(@wanted, @positions, word_starts, sizes, levels)
      for k in 0..lanes { losses[k] = max(losses[k], closer[k]) }
      kept &= lanes_where(k => losses[k] < too_much[k])
      if @has_own_tags { sure = lanes_where(k => closer[k] < u64(levels)) & kept }
    }

    kept |= long
    while kept != 0 {
      k = masks.first_set_bit(kept)
      kept = masks.clear_first_set_bit(kept)
      prospects.push(Prospect {
        spelling: group[k],
        most: if sizes[k] >= mask_size { @perfect } else { @perfect - Int(losses[k]) },
        is_sure: ((sure >> k) & 1) == 1,
        may_be_whole: sizes[k] == u64(@wanted.size),
      })
    }
  }
}

// Returns no more than what each lane loses, by giving each letter the best of its positions. It's
// `no_match` if a lane doesn't have the letters in order.
inline fn rough_losses(wanted: [Wanted], positions: [Row], word_starts: Row, sizes: Row) -> Row {
  require wanted.size == positions.size

  var next = [u64(1); lanes], losses = [u64(0); lanes], inside = [u64(0); lanes]
  for k in 0..lanes { inside[k] = through_bit(sizes[k]) >> 1 }
  for i, letter in wanted {
    row = positions[i]
    (astray, only_adjacent, only_word_start) =
      (u64(letter.astray), u64(letter.only_adjacent), u64(letter.only_word_start))
    for k in 0..lanes {
      found = row[k] & inside[k] & from_first_bit(next[k])
      var lost = if (found & next[k]) != 0 { only_adjacent } else { astray }
      lost = if (found & word_starts[k]) != 0 { min(lost, only_word_start) } else { lost }
      losses[k] += if (found & next[k] & word_starts[k]) != 0 { 0 } else { lost }
      next[k] = found <<% 1
    }
  }

  for k in 0..lanes {
    losses[k] = if next[k] == 0 { no_match } else { losses[k] }
  }

  losses
}

// For each loss, `adjacent` has the positions just after the last letter, and `later` has those and
// all that follow. They begin with empty rows for losses below zero.
type Ways {
  adjacent: [Row; largest_step + most_levels] = [[u64(0); lanes]; largest_step + most_levels],
  later: [Row; largest_step + most_levels] = [[u64(0); lanes]; largest_step + most_levels],
}

// Returns the fewest points that each lane loses, or `levels` if it's that many or more.
inline fn Ways.least_losses(
  edit self,
  wanted: [Wanted],
  positions: [Row],
  word_starts: Row,
  sizes: Row,
  levels: Size,
) -> Row {
  require levels <= most_levels, wanted.size == positions.size

  // The first letter is adjacent only at the very start, where a word starts too.
  for level in 0..levels {
    var next = [u64(0); lanes]
    anywhere = if level >= wanted[0].astray { u64.max_value() } else { 1 }
    at_word_start = if level >= wanted[0].only_word_start { u64.max_value() } else { 0 }
    for k in 0..lanes {
      next[k] = (positions[0][k] & ((word_starts[k] & at_word_start) | anywhere)) <<% 1
    }

    @set(largest_step + level, next)
  }

  for i in 1..wanted.size {
    letter = wanted[i]
    found = positions[i]
    for level in reverse largest_step..largest_step + levels {
      var next = [u64(0); lanes]
      for k in 0..lanes {
        at_word_start = @adjacent[level][k] | @later[level - letter.only_word_start][k]
        anywhere = @adjacent[level - letter.only_adjacent][k] | @later[level - letter.astray][k]
        next[k] = (found[k] & ((word_starts[k] & at_word_start) | anywhere)) <<% 1
      }

      @set(level, next)
    }
  }

  var losses = [u64(0); lanes]
  for ends in @adjacent[largest_step..largest_step + levels] {
    for k in 0..lanes {
      losses[k] += if (ends[k] & through_bit(sizes[k])) == 0 { 1 } else { 0 }
    }
  }

  losses
}

inline fn Ways.set(edit self, level: Size, next: Row) {
  for k in 0..lanes { @adjacent[level][k] = next[k] }
  for k in 0..lanes { @later[level][k] = from_first_bit(next[k]) }
}

// Masks run on into the bytes after a spelling's tags. A way that uses those ends past bit `size`.
inline fn through_bit(size: u64) -> u64 {
  claim if size < 64 {
    every k in 0..64 { has_bit(result, k) == (k <= Int(size)) }
  }

  (u64(2) <<% Int(size % 64)) -% 1
}
