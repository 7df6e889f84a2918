// Tricks on a mask, each with what it does to every bit.

pub inline fn has(mask: u64, position: Size) -> Bool {
  require position < 64
  claim result == has_bit(mask, position)

  ((mask >> position) & 1) == 1
}

// Returns the position of the highest bit that's set, or -1 if none is.
pub inline fn last_set_bit(mask: u64) -> Int {
  claim -1 <= result < 64 and (mask == 0 or has_bit(mask, result))
  claim every k in 0..64 {
    if has_bit(mask, k) { k <= result }
  }

  claim (result == -1) == (mask == 0)

  mask.bit_width() - 1
}

// Sets every bit from the mask's lowest set bit upward.
pub inline fn from_first_bit(mask: u64) -> u64 {
  claim every k in 0..64 { has_bit(result, k) == (k >= mask.trailing_zeros()) }

  mask | (0 -% mask)
}

// Sets every bit up to and including the mask's lowest set bit.
pub inline fn through_first_bit(mask: u64) -> u64 {
  require mask != 0
  claim every k in 0..64 { has_bit(result, k) == (k <= mask.trailing_zeros()) }

  mask ^ (mask - 1)
}

// Sets the lowest `count` bits.
pub inline fn first_bits(count: Size) -> u64 {
  require count < 64
  claim every k in 0..64 { has_bit(result, k) == (k < count) }

  (u64(1) << count) - 1
}

// Sets bit `position` if `is_set`.
pub inline fn with_bit(mask: u64, position: Size, is_set: Bool) -> u64 {
  require position < 64
  claim every k in 0..64 {
    has_bit(result, k) == (has_bit(mask, k) or (is_set and k == position))
  }

  mask | (u64(Int(is_set)) << position)
}

// Moves each bit to the next position.
pub inline fn after_each(mask: u64) -> u64 {
  claim every k in 0..64 { has_bit(result, k) == has_bit(mask, k - 1) }

  mask <<% 1
}
