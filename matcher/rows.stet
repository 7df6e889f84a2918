// A row is eight words that are worked on together, in one or two vector registers.

pub const lanes = 8

pub type Row = [u64; lanes]

// Returns a bit for each lane.
pub inline fn lanes_where(is_set: fn(Size) -> Bool) -> u64 {
  claim every k in 0..64 { has_bit(result, k) == (k < lanes and is_set(k)) }

  var found: u64 = 0
  for k in 0..lanes {
    invariant every j in 0..64 { has_bit(found, j) == (j < k and is_set(j)) }

    found |= if is_set(k) { u64(1) << k } else { 0 }
  }

  found
}
