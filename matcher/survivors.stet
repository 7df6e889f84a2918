// Holds the spellings that the sieve has let through, each with the fewest points that it must lose
// against a perfect match, and hands them out by that number.

part proofs/survivors

import ./addresses { Addresses }
import ./rows { Row, SetBits, lanes, lanes_where, row_has }
import ./scoring { points }

// A block has a bit for each of its spellings in one row.
pub const block_size = 64 * lanes

const loss_bits = 5

// A loss of this much stands for any greater one too.
pub const largest_loss = (1 << loss_bits) - 1

// `digits[n]` holds bit n of all 512 losses, so a few vector instructions add to them all. The last
// row has those that have overflowed.
pub type Losses { digits: [Row; loss_bits + 1] }

// The loss of the spelling at one bit.
pub spec fn Losses.at(self, bit: Int) -> Int {
  if row_has(@digits[loss_bits], bit) { largest_loss } else { low_digits(@digits, bit, loss_bits) }
}

pub spec fn first_loss(is_at_start: Bool, starts_word: Bool) -> Int {
  if not starts_word { 8 } else if not is_at_start { 1 } else { 0 }
}

pub spec fn next_loss(is_adjacent: Bool, starts_word: Bool) -> Int {
  if is_adjacent { 0 } else if starts_word { 1 } else { 5 }
}

// The sums below are wired for these losses. A typed gap is left out of them, so that they're zero
// for every spelling that was typed in full.
claim points(true, true, true) - points(false, true, true) == 0b0001
  and points(true, true, true) - points(false, false, true) == 0b1000
  and points(true, true, false) - points(false, true, false) == 0b0001
  and points(true, true, false) - points(false, false, false) == 0b0101

pub inline fn Losses.of_first(at_start: Row, word_start: Row) -> Losses {
  claim every bit in 0..block_size {
    result.at(bit) == first_loss(row_has(at_start, bit), row_has(word_start, bit))
  }

  var digits = [[u64(0); lanes]; loss_bits + 1]
  for k in 0..lanes { digits[0][k] = ~at_start[k] & word_start[k] }
  for k in 0..lanes { digits[3][k] = ~word_start[k] }
  Losses { digits }
}

pub inline fn Losses.add_next(edit self, adjacent: Row, word_start: Row) {
  claim every bit in 0..block_size {
    @at(bit) == min(
      (old self).at(bit) + next_loss(row_has(adjacent, bit), row_has(word_start, bit)),
      largest_loss,
    )
  }

  var carry = [u64(0); lanes]
  spec before = @digits
  for n in 0..loss_bits {
    invariant every bit in 0..block_size {
      low_digits(@digits, bit, n) + (if row_has(carry, bit) { 1 << n } else { 0 })
        == low_digits(before, bit, n)
          + next_loss(row_has(adjacent, bit), row_has(word_start, bit)) % (1 << n)
    }

    for k in 0..lanes {
      (@digits[n][k], carry[k]) =
        add_bits(@digits[n][k], lost_digit(n, adjacent[k], word_start[k]), carry[k])
    }
  }

  spec sums = @digits
  for k in 0..lanes {
    invariant every n in 0..loss_bits { @digits[n] == sums[n] }
    invariant every j in 0..lanes {
      @digits[loss_bits][j]
        == if j < k { before[loss_bits][j] | carry[j] } else { before[loss_bits][j] }
    }

    @digits[loss_bits][k] |= carry[k]
  }

  prove every bit in 0..block_size {
    low_digits(@digits, bit, loss_bits) == low_digits(sums, bit, loss_bits)
  }

  prove every bit in 0..block_size {
    row_has(@digits[loss_bits], bit) == (row_has(before[loss_bits], bit) or row_has(carry, bit))
  }
}

// Returns digit n of what each bit's letter loses.
inline fn lost_digit(n: Size, adjacent: u64, word_start: u64) -> u64 {
  if n == 0 { ~adjacent } else if n == 2 { ~adjacent & ~word_start } else { 0 }
}

// Adds the words bit by bit, and returns the sums and the carries.
inline fn add_bits(a: u64, b: u64, carry: u64) -> (u64, u64) {
  (a ^ b ^ carry, (a & (b | carry)) | (b & carry))
}

type Block { waiting: Row, digits: [Row; loss_bits] }

// `next` is the block that the current band has got to.
pub type Survivors { blocks: List<Block>, first_slots: List<Size>, next: Size }
  claim @first_slots.size == @blocks.size and @next <= @blocks.size
  claim every slot in @first_slots { slot % block_size == 0 }

// The slot is waiting, with no greater loss than `most`. If `ahead`, this band has yet to reach it.
pub spec fn Survivors.has(self, slot: Int, most: Int, ahead: Bool) -> Bool {
  any n, block in @blocks {
    row_has(block.waiting, slot - @first_slots[n])
      and number_in(block.digits, slot - @first_slots[n]) <= most
      and (n >= @next or not ahead)
  }
}

// Every slot that's waiting is below `count`.
pub spec fn Survivors.are_below(self, count: Int) -> Bool {
  every n, block in @blocks {
    every bit in 0..block_size {
      if row_has(block.waiting, bit) { @first_slots[n] + bit < count }
    }
  }
}

pub spec fn Survivors.blocks_ahead(self) -> Int { @blocks.size - @next }

pub fn Survivors.new(most_blocks: Size) -> Survivors {
  claim result.is_empty() and result.are_below(0)

  var survivors = Survivors { blocks: [], first_slots: [], next: 0 }
  survivors.blocks.reserve(most_blocks)
  survivors.first_slots.reserve(most_blocks)
  survivors
}

pub inline fn Survivors.add(edit self, first_slot: Size, alive: Row, losses: Losses) {
  proved require first_slot % block_size == 0
  claim every slot: Size, most: Int {
    if (old self).has(slot, most, false) { @has(slot, most, false) }
  }

  claim every bit in 0..block_size, most: Int {
    if row_has(alive, bit) and losses.at(bit) <= most { @has(first_slot + bit, most, false) }
  }

  claim every count: Size {
    if (old self).are_below(count)
        and every bit in 0..block_size { first_slot + bit < count or not row_has(alive, bit) } {
      @are_below(count)
    }
  }

  var digits = [[u64(0); lanes]; loss_bits]
  for n in 0..loss_bits {
    invariant every done in 0..n, j in 0..lanes {
      digits[done][j] == losses.digits[done][j] | losses.digits[loss_bits][j]
    }

    for k in 0..lanes {
      digits[n][k] = losses.digits[n][k] | losses.digits[loss_bits][k]
    }
  }

  prove every bit in 0..block_size { number_in(digits, bit) == losses.at(bit) }
  @blocks.push(Block { waiting: alive, digits })
  @first_slots.push(first_slot)
}

pub fn Survivors.is_empty(self) -> Bool {
  claim if result {
    every slot: Size, most: Int { not @has(slot, most, false) }
  }

  @blocks.is_empty()
}

pub fn Survivors.begin_band(edit self) {
  claim every slot: Size, most: Int {
    if (old self).has(slot, most, false) { @has(slot, most, false) and @has(slot, most, true) }
  }

  claim every count: Size { @are_below(count) == (old self).are_below(count) }

  @next = 0
}

// Enough for their reads from memory to overlap.
const batch_size = 64

// It's quicker to screen this many ties than to find out whether they're past the cutoff.
const few_ties = 4

// Within a block, a later slot never has an earlier spelling.
pub spec fn blocks_rise(order: [Int]) -> Bool {
  every j in 0..order.size, i in 0..j { i / block_size != j / block_size or order[i] <= order[j] }
}

pub spec fn is_late_tie(order: [Int], slot: Int, loss: Int, slack: Int, cutoff: Size?) -> Bool {
  loss >= slack and 0 <= slot < order.size and cutoff is some(too_late) and order[slot] >= too_late
}

// A slot only stops waiting if it's handed out, or is a tie past the cutoff. The band only passes
// it by if it loses more than the slack.
pub spec fn Survivors.goes_on(
  self,
  before: Survivors,
  order: [Int],
  slack: Int,
  cutoff: Size?,
  batch: [Size],
) -> Bool {
  every slot in 0..order.size, most: Int, ahead: Bool {
    if before.has(slot, most, ahead) and (most <= slack or not ahead) {
      @has(slot, most, ahead)
        or is_late_tie(order, slot, most, slack, cutoff)
        or any spelling in batch { spelling == order[slot] }
    }
  }
}

// Fills `batch` with more of the spellings that may lose no more than `slack`, and returns false if
// the band has none left. Those that lose just that much are only wanted before `cutoff`.
pub simd fn Survivors.next_batch(
  edit self,
  order: Addresses,
  slack: Size,
  cutoff: Size?,
  edit batch: List<Size>,
) -> Bool {
  proved require slack <= largest_loss and @are_below(order.size) and blocks_rise(order.items)
  claim @are_below(order.size) and every spelling in batch { order.items.has(spelling) }
  claim if result {
    0 <= @blocks_ahead() < (old self).blocks_ahead()
  } else {
    batch.is_empty() and every slot: Size, most: Int { not @has(slot, most, true) }
  }

  claim @goes_on(old self, order.items, slack, cutoff, batch)

  batch.clear()
  while batch.size < batch_size and @next < @blocks.size {
    invariant @blocks.size == old @blocks.size
      and old @next <= @next <= @blocks.size
      and (batch.is_empty() or old @next < @next)
    invariant every n, block in @blocks {
      if old @next <= n < @next {
        is_served((old @blocks)[n], block, @first_slots[n], order.items, slack, cutoff, batch)
      } else {
        block == (old @blocks)[n]
      }
    }

    decreases @blocks.size - @next

    @blocks[@next].serve(@first_slots[@next], order, slack, cutoff, edit batch)
    @next += 1
  }

  spec slots = batch
  for edit slot in batch { slot = order.get(slot) }

  prove every at, slot in slots { batch[at] == order.items[slot] }
  prove every n, block in old @blocks { @blocks[n].digits == block.digits }
  not batch.is_empty()
}

// Adds the slots that are wanted to the batch.
inline fn Block.serve(
  edit self,
  first_slot: Size,
  order: Addresses,
  slack: Size,
  cutoff: Size?,
  edit batch: List<Size>,
) {
  proved require slack <= largest_loss and first_slot % block_size == 0 and blocks_rise(order.items)
  proved require every bit in 0..block_size {
    if row_has(@waiting, bit) { first_slot + bit < order.size }
  }

  proved require every slot in batch { slot < order.size }
  claim (old batch).is_prefix_of(batch) and every slot in batch { slot < order.size }
  claim is_served(old self, self, first_slot, order.items, slack, cutoff, batch)

  var (wanted, ties) = @hand_out(slack)
  if lanes_where(k => wanted[k] != 0) == 0 { return }

  if cutoff is some(too_late) and count_of(ties) > few_ties {
    for k in 0..lanes { wanted[k] ^= ties[k] }

    push_slots(edit batch, ties, first_slot, order, too_late)
  }

  push_slots(edit batch, wanted, first_slot, order, none)
}

// Pushes the slot of each set bit, unless its spelling is at the cutoff or past it.
inline fn push_slots(
  edit batch: List<Size>,
  row: Row,
  first_slot: Size,
  order: Addresses,
  cutoff: Size?,
) {
  proved require first_slot % block_size == 0 and blocks_rise(order.items)
  proved require every bit in 0..block_size {
    if row_has(row, bit) { first_slot + bit < order.size }
  }

  proved require every slot in batch { slot < order.size }
  claim (old batch).is_prefix_of(batch) and every slot in batch { slot < order.size }
  claim every bit in 0..block_size {
    if row_has(row, bit) {
      is_late_tie(order.items, first_slot + bit, 0, 0, cutoff)
        or any slot in batch { slot == first_slot + bit }
    }
  }

  var set_bits = SetBits(row)
  spec var done = 0
  loop {
    invariant every bit in 0..block_size {
      row_has(set_bits.left, bit) == (row_has(row, bit) and bit >= done)
    }

    invariant every bit in 0..done {
      if row_has(row, bit) {
        any slot in batch { slot == first_slot + bit }
      }
    }

    decreases block_size - done

    bit = set_bits.next() else return

    // A block's spellings rise, so once one is past the cutoff, the rest are too.
    if cutoff is some(too_late) {
      if order.get(first_slot + bit) >= too_late { return }
    } else {
      order.prefetch(first_slot + bit)
    }

    batch.push(first_slot + bit)
    spec done = bit + 1
  }
}

// Returns those that lose no more than `slack`, which stop waiting, and those that lose just that.
inline fn Block.hand_out(edit self, slack: Size) -> (Row, Row) {
  proved require slack <= largest_loss
  claim @digits == old @digits
  claim every bit in 0..block_size {
    row_has(result.0, bit) == (row_has(old @waiting, bit) and number_in(@digits, bit) <= slack)
      and row_has(result.1, bit)
        == (row_has(old @waiting, bit) and number_in(@digits, bit) == slack)
      and row_has(@waiting, bit) == (row_has(old @waiting, bit) and number_in(@digits, bit) > slack)
  }

  var within = @waiting, equal = @waiting
  for n in 0..loss_bits {
    invariant every bit in 0..block_size {
      if row_has(@waiting, bit) {
        row_has(within, bit) == (compared(@digits, bit, slack, n) <= 0)
      }
    }

    invariant every bit in 0..block_size {
      row_has(equal, bit) == (row_has(@waiting, bit) and compared(@digits, bit, slack, n) == 0)
    }

    allowed = spread_bit(slack, n)
    spec (was_within, was_equal) = (within, equal)
    for k in 0..lanes {
      within[k] = (~@digits[n][k] & (allowed | within[k])) | (allowed & within[k])
    }

    for k in 0..lanes { equal[k] &= ~(allowed ^ @digits[n][k]) }

    prove every bit in 0..block_size {
      has_bit(allowed, bit % 64) == (allowed != 0)
        and row_has(within, bit)
          == (if row_has(@digits[n], bit) == (allowed != 0) {
            row_has(was_within, bit)
          } else {
            allowed != 0
          })
        and row_has(equal, bit)
          == (row_has(was_equal, bit) and row_has(@digits[n], bit) == (allowed != 0))
    }

    proof compare_one_more(@digits, slack, n)
  }

  for k in 0..lanes { within[k] &= @waiting[k] }
  for k in 0..lanes { @waiting[k] ^= within[k] }
  (within, equal)
}

// Returns 64 copies of bit n of `number`.
inline fn spread_bit(number: Size, n: Size) -> u64 {
  if ((number >> n) & 1) == 1 { u64.max_value() } else { 0 }
}

inline fn count_of(row: Row) -> Int {
  var count = 0
  for k in 0..lanes { count += row[k].count_ones() }
  count
}
