// Says which of the sieve's columns records each feature of a spelling. Rarer features share
// columns, so a set bit only means "perhaps", while a clear one is certain.

// ASCII's letters and digits have a bucket each. Ideographs are kept apart from the alphabets,
// whose buckets are much fuller.
const ascii_buckets = 36
const alphabet_buckets = 156
const ideograph_buckets = 64
const letter_buckets = ascii_buckets + alphabet_buckets + ideograph_buckets
const first_letter_buckets = 64
const pair_buckets = 256

// How many times an ASCII letter is counted again, after its first.
const most_repeats = 3

// Where each kind of feature's columns begin. Those for having a letter at all begin at 0.
const repeats = letter_buckets
const word_starts = repeats + most_repeats * ascii_buckets
const first_letters = word_starts + letter_buckets
const pairs = first_letters + first_letter_buckets
pub const count = pairs + pair_buckets

pub type Column = Int where 0 <= it < count

fn bucket(letter: u32) -> Size {
  claim result < letter_buckets

  code = Int(letter)
  match letter {
    0x30..=0x39 => code - 0x30
    0x61..=0x7a => 10 + code - 0x61
    0..=0x33ff => ascii_buckets + code % alphabet_buckets
    else => ascii_buckets + alphabet_buckets + code % ideograph_buckets
  }
}

// Counts the letters of one spelling or query. Most long names have an n, but few have four.
pub type Tally { seen: [u8; ascii_buckets] }

pub fn Tally.new() -> Tally { Tally { seen: [u8(0); ascii_buckets] } }

// Counts a letter, and returns the column for having it as many times as it's now been seen.
pub fn Tally.add(edit self, letter: u32) -> Column {
  own = bucket(letter)
  if own >= ascii_buckets { return own }

  before = Int(@seen[own])
  if before < most_repeats { @seen[own] += 1 }
  if before == 0 { own } else { repeats + (before - 1) * ascii_buckets + own }
}

// The column for having a word that starts with the letter.
pub fn word_start(letter: u32) -> Column { word_starts + bucket(letter) }

// The column for having `letters[at]` just after the letter before it, or at the very start.
pub fn adjacent(letters: [u32], at: Size) -> Column {
  if at == 0 {
    return first_letters + bucket(letters[0]) % first_letter_buckets
  }

  hash = ((letters[at - 1] *% 0x85eb_ca6b) ^ letters[at]) *% 0x9e37_79b1
  pairs + Int(hash >> 24)
}
