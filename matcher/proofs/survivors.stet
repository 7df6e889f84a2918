// The terms and lemmas for the sums on 512 losses at once, and for handing out a block.

part of survivors

// The number that the lowest `count` digits make, at one bit of their rows.
spec fn low_digits(digits: [Row], bit: Int, count: Int) -> Int {
  require digits.size >= loss_bits
  claim 0 <= result <= largest_loss

  (if count > 0 and row_has(digits[0], bit) { 1 } else { 0 })
    + (if count > 1 and row_has(digits[1], bit) { 2 } else { 0 })
    + (if count > 2 and row_has(digits[2], bit) { 4 } else { 0 })
    + (if count > 3 and row_has(digits[3], bit) { 8 } else { 0 })
    + (if count > 4 and row_has(digits[4], bit) { 16 } else { 0 })
}

spec fn number_in(digits: [Row; loss_bits], bit: Int) -> Int { low_digits(digits, bit, loss_bits) }

spec fn is_served(
  before: Block,
  block: Block,
  first_slot: Int,
  order: [Int],
  slack: Int,
  cutoff: Size?,
  batch: [Size],
) -> Bool {
  block.digits == before.digits and every bit in 0..block_size {
    row_has(block.waiting, bit)
        == (row_has(before.waiting, bit) and number_in(before.digits, bit) > slack)
      and if row_has(before.waiting, bit) and number_in(before.digits, bit) <= slack {
        is_late_tie(order, first_slot + bit, number_in(before.digits, bit), slack, cutoff)
          or any slot in batch { slot == first_slot + bit }
      }
  }
}

// By how much the lowest `count` digits are more than those of `slack`.
spec fn compared(digits: [Row; loss_bits], bit: Int, slack: Size, count: Size) -> Int {
  opaque

  claim if count == 0 { result == 0 }
  claim if count == loss_bits and slack <= largest_loss { result == number_in(digits, bit) - slack }

  low_digits(digits, bit, count) - slack % (1 << count)
}

proof fn compare_one_more(digits: [Row; loss_bits], slack: Size, n: Size) {
  require n < loss_bits, slack <= largest_loss

  spec is_allowed = spread_bit(slack, n) != 0
  claim every bit in 0..block_size {
    if row_has(digits[n], bit) == is_allowed {
      compared(digits, bit, slack, n + 1) == compared(digits, bit, slack, n)
    } else if is_allowed {
      compared(digits, bit, slack, n + 1) < 0
    } else {
      compared(digits, bit, slack, n + 1) > 0
    }
  }
}
