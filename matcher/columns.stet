// Says which of the sieve's columns records each feature of a spelling. Features share columns, so
// a set bit only means "perhaps", while a clear one is certain.

import ./letters { Letter }

// The letters of one alphabet seldom share a bucket. Different alphabets use the same buckets, but
// are kept in different blocks.
pub const buckets = 32

pub inline fn bucket(letter: Letter) -> Size {
  claim result < buckets

  Int(letter.code_point() % buckets)
}

// A spelling is cut into this many zones of about equal size. Each bucket has a column for having
// one of its letters in each zone, and then one for having a word that starts with one.
pub const zones = 6
pub const word_start = zones
pub const per_bucket = zones + 1

// The other columns are for the first letter, and for pairs of neighbors.
const pair_bits = 8
pub const other_count = buckets + (1 << pair_bits)

pub inline fn first(letter: Letter) -> Size { bucket(letter) }

pub inline fn pair(before: Letter, letter: Letter) -> Size {
  hashed_pair(before.code_point(), letter.code_point())
}

inline fn hashed_pair(before: u32, after: u32) -> Size {
  claim result < other_count

  buckets + Int((((before *% 0x85eb_ca6b) ^ after) *% 0x9e37_79b1) >> (32 - pair_bits))
}

pub inline fn is_ideograph(letter: Letter) -> Bool { letter.code_point() >= 0x3400 }

// Hundreds of ideographs share each bucket. Their names are short, which leaves room among the
// pairs for two more columns to tell them apart.
pub inline fn for_ideograph(letter: Letter) -> [Size; 2] {
  [hashed_pair(letter.code_point(), 0), hashed_pair(1, letter.code_point())]
}

// The sieve also notes which blocks have each letter at all. That's exact for ASCII.
pub const block_notes = 512

pub inline fn block_note(letter: Letter) -> Size {
  claim result < block_notes

  code = Int(letter.code_point())
  if code < 0x80 {
    code
  } else if is_ideograph(letter) {
    0
  } else {
    0x80 + code % (block_notes - 0x80)
  }
}
