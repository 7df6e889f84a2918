// A row is eight words that are worked on together, in one or two vector registers.

pub const lanes = 8

pub type Row = [u64; lanes]

// Returns a bit for each lane.
pub inline fn lanes_where(is_set: fn(Size) -> Bool) -> u64 {
  var found: u64 = 0
  for k in 0..lanes {
    found |= if is_set(k) { u64(1) << k } else { 0 }
  }

  found
}
