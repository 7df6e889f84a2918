// A row is eight words that are worked on together, in one or two vector registers.

import masks

pub const lanes = 8

pub type Row = [u64; lanes]

// Returns a bit for each lane.
pub inline fn lanes_where(is_set: fn(Size) -> Bool) -> u64 {
  claim every k in 0..64 { has_bit(result, k) == (k < lanes and is_set(k)) }

  var found: u64 = 0
  for k in 0..lanes {
    invariant every j in 0..64 { has_bit(found, j) == (j < k and is_set(j)) }

    found |= if is_set(k) { u64(1) << k } else { 0 }
  }

  found
}

// Bits are counted through the whole row, from the first lane's lowest.
pub spec fn row_has(row: Row, bit: Int) -> Bool {
  0 <= bit < 64 * lanes and has_bit(row[bit / 64], bit % 64)
}

// Goes through a row's set bits in order. That's one loop and not two, since the end of each is
// hard to predict.
pub type SetBits { pub readonly left: Row, filled: u64 }
  claim every k in 0..64 { has_bit(@filled, k) == (k < lanes and @left[k] != 0) }

pub inline fn SetBits.new(row: Row) -> SetBits {
  claim result.left == row

  SetBits { left: row, filled: lanes_where(k => row[k] != 0) }
}

pub inline fn SetBits.next(edit self) -> Size? {
  claim if result is some(first) {
    row_has(old @left, first) and every bit in 0..64 * lanes {
      row_has(@left, bit) == (row_has(old @left, bit) and bit != first)
        and (bit >= first or not row_has(old @left, bit))
    }
  } else {
    every bit in 0..64 * lanes { not row_has(old @left, bit) and not row_has(@left, bit) }
  }

  if @filled == 0 { return none }

  k = masks.first_set_bit(@filled)
  word = @left[k]
  rest = masks.clear_first_set_bit(word)
  @left[k] = rest
  prove (@filled & (@filled - u64(Int(rest == 0))))
    == if rest == 0 { masks.clear_first_set_bit(@filled) } else { @filled }
  @filled &= @filled - u64(Int(rest == 0))
  64 * k + masks.first_set_bit(word)
}
