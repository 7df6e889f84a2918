// Rejects 512 spellings at a time, without reading their letters.
//
// A column has a bit for each spelling, which says that it has some feature: a letter, a word that
// starts with a letter, or two letters side by side. Features share columns, so a set bit only
// means "perhaps", while a clear one is certain. A spelling is rejected if it lacks a typed letter,
// or if the other features that it lacks would cost it too many points.

import ./letters { Letter }
import ./scoring { Points, points }
import ./spellings { Spellings }

const lanes = 8
pub const group_size = 64 * lanes

// A bit for each spelling of a group.
pub type Row = [u64; lanes]

// ASCII's letters and digits have a column each. Ideographs are kept apart from the alphabets,
// whose columns are much fuller.
const ascii_columns = 36
const alphabet_columns = 156
const ideograph_columns = 64
const letter_columns = ascii_columns + alphabet_columns + ideograph_columns

fn letter_column(code_point: u32) -> Size {
  claim result < letter_columns

  code = Int(code_point)
  match code_point {
    0x30..=0x39 => code - 0x30
    0x61..=0x7a => 10 + code - 0x61
    0..=0x33ff => ascii_columns + code % alphabet_columns
    else => ascii_columns + alphabet_columns + code % ideograph_columns
  }
}

fn word_start_column(code_point: u32) -> Size { letter_columns + letter_column(code_point) }

const first_letter_columns = 64
const pair_columns = 256
const all_columns = 2 * letter_columns + first_letter_columns + pair_columns

// The column for `letters[at]` just after the letter before it, or at the very start.
fn adjacent_column(letters: [u32], at: Size) -> Size {
  claim result < all_columns

  if at == 0 {
    return 2 * letter_columns + letter_column(letters[0]) % first_letter_columns
  }

  hash = ((letters[at - 1] *% 0x85eb_ca6b) ^ letters[at]) *% 0x9e37_79b1
  2 * letter_columns + first_letter_columns + Int(hash >> 24)
}

// Each column's rows are together, so a search reads a few of them from end to end.
pub type Sieve { pub readonly groups: Size, rows: List<Row> }

pub fn Sieve.new(spellings: Spellings) -> Sieve {
  groups = spellings.count().ceil_div(group_size)
  var sieve = Sieve { groups, rows: List.filled(all_columns * groups, [u64(0); lanes]) }
  for number in 0..spellings.count() {
    letters = spellings.letters(number)
    for at, letter in letters {
      sieve.set(letter_column(letter), number)
      sieve.set(adjacent_column(letters, at), number)
      if spellings.starts_word(number, at) { sieve.set(word_start_column(letter), number) }
    }
  }

  sieve
}

fn Sieve.set(edit self, column: Size, number: Size) {
  @rows[column * @groups + number / group_size][number % group_size / 64] |= u64(1) << (number % 64)
}

// The columns to look up for one typed letter.
pub type Probe { letter: Size, word_start: Size, adjacent: Size, opens_word: Bool }

pub fn probes_for(query: [Letter]) -> List<Probe> {
  letters = query.map(letter => letter.code_point())
  List.filled_by(query.size, at => Probe {
    letter: letter_column(letters[at]),
    word_start: word_start_column(letters[at]),
    adjacent: adjacent_column(letters, at),
    opens_word: query[at].boundary is :gap,
  })
}

// Returns the spellings of a group that may have all of the typed letters, and may score within
// `slack` points of a perfect match.
pub inline fn Sieve.survivors(self, group: Size, probes: [Probe], slack: Size) -> Row {
  require not probes.is_empty()

  var alive = [u64.max_value(); lanes]
  for probe in probes {
    row = @row(probe.letter, group)
    var any_alive: u64 = 0
    for k in 0..lanes { alive[k] &= row[k] }
    for k in 0..lanes { any_alive |= alive[k] }
    if any_alive == 0 { return alive }
  }

  if slack > largest_budget { return alive }

  var budgets = Budgets(slack, alive)
  for probe in probes {
    adjacent = @row(probe.adjacent, group)
    word_start = @row(probe.word_start, group)

    // With a literal argument, each side is compiled with its points as constants.
    if probe.opens_word {
      budgets.charge(adjacent, word_start, true)
    } else {
      budgets.charge(adjacent, word_start, false)
    }
  }

  budgets.solvent
}

inline fn Sieve.row(self, column: Size, group: Size) -> Row { @rows[column * @groups + group] }

const budget_bits = 6
const largest_budget = (1 << budget_bits) - 1

// The points that each spelling of a group can still afford to lose. `digits[n]` holds bit n of all
// 512 numbers, so a few vector instructions subtract from them all. A spelling whose number has
// gone below zero is cleared from `solvent`.
type Budgets { digits: [Row; budget_bits], solvent: Row }

inline fn Budgets.new(slack: Size, solvent: Row) -> Budgets {
  var digits = [[u64(0); lanes]; budget_bits]
  for n in 0..budget_bits {
    for k in 0..lanes { digits[n][k] = spread_bit(slack, n) }
  }

  Budgets { digits, solvent }
}

// Subtracts the least that one typed letter must lose, given which spellings have its two features.
inline fn Budgets.charge(edit self, adjacent: Row, word_start: Row, opens_word: Bool) {
  var borrow = [u64(0); lanes]
  for n in 0..budget_bits {
    for k in 0..lanes {
      lost = (adjacent[k] & ~word_start[k] & spread_bit(loss(true, false, opens_word), n))
        | (~adjacent[k] & word_start[k] & spread_bit(loss(false, true, opens_word), n))
        | (~adjacent[k] & ~word_start[k] & spread_bit(loss(false, false, opens_word), n))

      digit = @digits[n][k]
      @digits[n][k] = digit ^ lost ^ borrow[k]
      borrow[k] = (~digit & (lost | borrow[k])) | (lost & borrow[k])
    }
  }

  for k in 0..lanes { @solvent[k] &= ~borrow[k] }
}

inline fn loss(is_adjacent: Bool, is_at_word_start: Bool, opens_word: Bool) -> Points {
  points(true, true, opens_word) - points(is_adjacent, is_at_word_start, opens_word)
}

// Returns 64 copies of bit n of `number`.
inline fn spread_bit(number: Size, n: Size) -> u64 {
  if ((number >> n) & 1) == 1 { u64.max_value() } else { 0 }
}
