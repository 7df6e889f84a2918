// Holds the spellings that the sieve has let through, each with the fewest points that it must lose
// against a perfect match, and hands them out by that number.

import masks
import ./addresses { Addresses }
import ./rows { Row, lanes, lanes_where }
import ./scoring { points }

// A block has a bit for each of its spellings in one row.
pub const block_size = 64 * lanes

const loss_bits = 5

// A loss of this much stands for any greater one too.
pub const largest_loss = (1 << loss_bits) - 1

// `digits[n]` holds bit n of all 512 losses, so a few vector instructions add to them all. The last
// row has those that have overflowed.
pub type Losses { digits: [Row; loss_bits + 1] }

// The sums below are wired for these losses. A typed gap is left out of them, so that they're zero
// for every spelling that was typed in full.
claim points(true, true, true) - points(false, true, true) == 0b0001
  and points(true, true, true) - points(false, false, true) == 0b1000
  and points(true, true, false) - points(false, true, false) == 0b0001
  and points(true, true, false) - points(false, false, false) == 0b0101

pub inline fn Losses.of_first(at_start: Row, word_start: Row) -> Losses {
  var digits = [[u64(0); lanes]; loss_bits + 1]
  for k in 0..lanes { digits[0][k] = ~at_start[k] & word_start[k] }
  for k in 0..lanes { digits[3][k] = ~word_start[k] }
  Losses { digits }
}

pub inline fn Losses.add_next(edit self, adjacent: Row, word_start: Row) {
  var carry = [u64(0); lanes]
  for n in 0..loss_bits {
    for k in 0..lanes {
      lost: u64 = if n == 0 {
        ~adjacent[k]
      } else if n == 2 {
        ~adjacent[k] & ~word_start[k]
      } else {
        0
      }

      digit = @digits[n][k]
      @digits[n][k] = digit ^ lost ^ carry[k]
      carry[k] = (digit & (lost | carry[k])) | (lost & carry[k])
    }
  }

  for k in 0..lanes { @digits[loss_bits][k] |= carry[k] }
}

type Block { waiting: Row, digits: [Row; loss_bits] }

// `next` is the block that the current band has got to.
pub type Survivors { blocks: List<Block>, first_slots: List<Size>, next: Size }

pub fn Survivors.new(most_blocks: Size) -> Survivors {
  var survivors = Survivors { blocks: [], first_slots: [], next: 0 }
  survivors.blocks.reserve(most_blocks)
  survivors.first_slots.reserve(most_blocks)
  survivors
}

pub inline fn Survivors.add(edit self, first_slot: Size, alive: Row, losses: Losses) {
  var digits = [[u64(0); lanes]; loss_bits]
  for n in 0..loss_bits {
    for k in 0..lanes {
      digits[n][k] = losses.digits[n][k] | losses.digits[loss_bits][k]
    }
  }

  @blocks.push(Block { waiting: alive, digits })
  @first_slots.push(first_slot)
}

pub fn Survivors.is_empty(self) -> Bool { @blocks.is_empty() }

pub fn Survivors.begin_band(edit self) { @next = 0 }

// Enough for their reads from memory to overlap.
const batch_size = 64

// It's quicker to screen this many ties than to find out whether they're past the cutoff.
const few_ties = 4

// Fills `batch` with more of the spellings that may lose no more than `slack`, and returns false if
// the band has none left. Those that lose just that much are only wanted before `cutoff`.
pub simd fn Survivors.next_batch(
  edit self,
  order: Addresses,
  slack: Size,
  cutoff: Size?,
  edit batch: List<Size>,
) -> Bool {
  batch.clear()
  while batch.size < batch_size and @next < @blocks.size {
    edit block = @blocks[@next]
    first_slot = @first_slots[@next]
    @next += 1

    var (wanted, ties) = block.hand_out(slack)
    if filled_lanes(wanted) == 0 { continue }

    if cutoff is some(too_late) and count_of(ties) > few_ties {
      for k in 0..lanes { wanted[k] ^= ties[k] }

      // A block's spellings rise, so once one is past the cutoff, the rest are too.
      each_bit(ties, bit => {
        if order.get(first_slot + bit) >= too_late { return false }
        batch.push(first_slot + bit)
        true
      })
    }

    each_bit(wanted, bit => {
      order.prefetch(first_slot + bit)
      batch.push(first_slot + bit)
      true
    })
  }

  for edit slot in batch { slot = order.get(slot) }
  not batch.is_empty()
}

// Returns those that lose no more than `slack`, which stop waiting, and those that lose just that.
inline fn Block.hand_out(edit self, slack: Size) -> (Row, Row) {
  var within = @waiting, equal = @waiting
  for n in 0..loss_bits {
    allowed = spread_bit(min(slack, largest_loss), n)
    for k in 0..lanes {
      within[k] = (~@digits[n][k] & (allowed | within[k])) | (allowed & within[k])
    }

    for k in 0..lanes { equal[k] &= ~(allowed ^ @digits[n][k]) }
  }

  for k in 0..lanes { within[k] &= @waiting[k] }
  for k in 0..lanes { @waiting[k] ^= within[k] }
  (within, equal)
}

// Returns 64 copies of bit n of `number`.
inline fn spread_bit(number: Size, n: Size) -> u64 {
  if ((number >> n) & 1) == 1 { u64.max_value() } else { 0 }
}

inline fn filled_lanes(row: Row) -> u64 { lanes_where(k => row[k] != 0) }

inline fn count_of(row: Row) -> Int {
  var count = 0
  for k in 0..lanes { count += row[k].count_ones() }
  count
}

// Visits the set bits in order, for as long as `visit` returns true. It's one loop and not two,
// since the end of each is hard to predict.
inline fn each_bit(row: Row, visit: fn(Size) -> Bool) {
  var left = row, filled = filled_lanes(row)
  while filled != 0 {
    k = masks.first_set_bit(filled)
    word = left[k]
    if not visit(64 * k + masks.first_set_bit(word)) { return }
    rest = masks.clear_first_set_bit(word)
    left[k] = rest
    filled &= filled - u64(Int(rest == 0))
  }
}
