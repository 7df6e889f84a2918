// Holds the spellings that the sieve has let through, each with the fewest points that it must lose
// against a perfect match, and hands them out by that number.

import masks
import ./addresses { Addresses }
import ./scoring { points }

pub const lanes = 8
pub const block_size = 64 * lanes

// A bit for each spelling of a block.
pub type Row = [u64; lanes]

const loss_bits = 4

// A loss of this much stands for any greater one too.
pub const largest_loss = (1 << loss_bits) - 1

// `digits[n]` holds bit n of all 512 losses, so a few vector instructions add to them all. The last
// row has those that have overflowed.
pub type Losses { digits: [Row; loss_bits + 1] }

// The sums below are wired for these losses. A typed gap is left out of them, so that they're zero
// for every spelling that was typed in full.
claim points(true, true, true) - points(false, true, true) == 0b0001
  and points(true, true, true) - points(false, false, true) == 0b1000
  and points(true, true, false) - points(false, true, false) == 0b0001
  and points(true, true, false) - points(false, false, false) == 0b0101

pub inline fn Losses.of_first(at_start: Row, word_start: Row) -> Losses {
  var digits = [[u64(0); lanes]; loss_bits + 1]
  for k in 0..lanes { digits[0][k] = ~at_start[k] & word_start[k] }
  for k in 0..lanes { digits[3][k] = ~word_start[k] }
  Losses { digits }
}

pub inline fn Losses.add_next(edit self, adjacent: Row, word_start: Row) {
  var carry = [u64(0); lanes]
  for n in 0..loss_bits {
    for k in 0..lanes {
      lost: u64 = if n == 0 {
        ~adjacent[k]
      } else if n == 2 {
        ~adjacent[k] & ~word_start[k]
      } else {
        0
      }

      digit = @digits[n][k]
      @digits[n][k] = digit ^ lost ^ carry[k]
      carry[k] = (digit & (lost | carry[k])) | (lost & carry[k])
    }
  }

  for k in 0..lanes { @digits[loss_bits][k] |= carry[k] }
}

type Block { waiting: Row, digits: [Row; loss_bits] }

// 64 slots in a row, with a bit for each that's still to be handed out.
type Word { first_slot: Size, bits: u64 }

pub type Survivors { blocks: List<Block>, first_slots: List<Size>, released: List<Word> }

pub fn Survivors.new() -> Survivors { Survivors { blocks: [], first_slots: [], released: [] } }

pub inline fn Survivors.add(edit self, first_slot: Size, alive: Row, losses: Losses) {
  var digits = [[u64(0); lanes]; loss_bits]
  for n in 0..loss_bits {
    for k in 0..lanes {
      digits[n][k] = losses.digits[n][k] | losses.digits[loss_bits][k]
    }
  }

  @blocks.push(Block { waiting: alive, digits })
  @first_slots.push(first_slot)
}

// Readies those that may lose no more than `most` points, and haven't been released before.
pub simd fn Survivors.release(edit self, most: Size) {
  for number, edit block in @blocks {
    var within = [u64.max_value(); lanes]
    for n in 0..loss_bits {
      allowed = if ((min(most, largest_loss) >> n) & 1) == 1 { u64.max_value() } else { 0 }
      for k in 0..lanes {
        within[k] = (~block.digits[n][k] & (allowed | within[k])) | (allowed & within[k])
      }
    }

    for k in 0..lanes { within[k] &= block.waiting[k] }
    for k in 0..lanes { block.waiting[k] ^= within[k] }

    var filled: u64 = 0
    for k in 0..lanes {
      filled |= if within[k] != 0 { u64(1) << k } else { 0 }
    }

    while filled != 0 {
      k = masks.first_set_bit(filled)
      filled = masks.clear_first_set_bit(filled)
      @released.push(Word { first_slot: @first_slots[number] + 64 * k, bits: within[k] })
    }
  }
}

// Enough for their reads from memory to overlap.
const batch_size = 64

// Fills `batch` with some of the released spellings, and returns false if there were none left.
// Those from `cutoff` on are dropped. A block's spellings rise, so one of those ends its word.
pub fn Survivors.next_batch(
  edit self,
  order: Addresses,
  cutoff: Size,
  edit batch: List<Size>,
) -> Bool {
  batch.clear()
  while batch.size < batch_size and not @released.is_empty() {
    var kept: Size = max(@released.size - batch_size, 0)
    for at in kept..@released.size {
      word = @released[at]
      spelling = order.get(word.first_slot + masks.first_set_bit(word.bits))
      bits = masks.clear_first_set_bit(word.bits)
      @released[kept] = Word { ..word, bits }
      kept += Int((bits != 0) & (spelling < cutoff))
      if spelling < cutoff { batch.push(spelling) }
    }

    @released.truncate(kept)
  }

  not batch.is_empty()
}
