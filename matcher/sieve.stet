// Rejects 512 spellings at a time, without reading their letters.
//
// A column has a bit for each spelling, which says that it has some feature. A spelling is rejected
// if it lacks a typed letter, or if the other features that it lacks would cost it too many points.

import ./columns { Column, Tally }
import ./letters { Letter }
import ./scoring { Points, points }
import ./spellings { Spellings }

const lanes = 8
pub const group_size = 64 * lanes

// A bit for each spelling of a group.
pub type Row = [u64; lanes]

// Each column's rows are together, so a search reads a few of them from end to end.
// `frequencies` says how often each column's features came up.
pub type Sieve { pub readonly groups: Size, rows: List<Row>, frequencies: List<Size> }

pub fn Sieve.new(spellings: Spellings) -> Sieve {
  groups = spellings.count().ceil_div(group_size)
  var sieve = Sieve {
    groups,
    rows: List.filled(columns.count * groups, [u64(0); lanes]),
    frequencies: List<Size>.filled(columns.count, 0),
  }

  for number in 0..spellings.count() {
    letters = spellings.letters(number)
    var tally = Tally()
    for at, letter in letters {
      sieve.set(tally.add(letter), number)
      sieve.set(columns.adjacent(letters, at), number)
      if spellings.starts_word(number, at) { sieve.set(columns.word_start(letter), number) }
    }
  }

  sieve
}

fn Sieve.set(edit self, column: Column, number: Size) {
  @frequencies[column] += 1
  @rows[column * @groups + number / group_size][number % group_size / 64] |= u64(1) << (number % 64)
}

// The columns to look up for one typed letter.
pub type Probe { letter: Column, word_start: Column, adjacent: Column, opens_word: Bool }

// The rarest letters come first, since they empty a group soonest.
pub fn Sieve.probes_for(self, query: [Letter]) -> List<Probe> {
  letters = query.map(letter => letter.code_point())
  var tally = Tally()
  var probes = List.filled_by(query.size, at => Probe {
    letter: tally.add(letters[at]),
    word_start: columns.word_start(letters[at]),
    adjacent: columns.adjacent(letters, at),
    opens_word: query[at].follows_gap(),
  })

  probes.sort_by(probe => @frequencies[probe.letter])
  probes
}

// Returns the spellings of a group that may have all of the typed letters, and may score within
// `slack` points of a perfect match.
pub inline fn Sieve.survivors(self, group: Size, probes: [Probe], slack: Size) -> Row {
  require not probes.is_empty()

  var alive = [u64.max_value(); lanes]
  for probe in probes {
    row = @row(probe.letter, group)
    var any_alive: u64 = 0
    for k in 0..lanes { alive[k] &= row[k] }
    for k in 0..lanes { any_alive |= alive[k] }
    if any_alive == 0 { return alive }
  }

  if slack > largest_budget { return alive }

  var budgets = Budgets(slack, alive)
  for probe in probes {
    adjacent = @row(probe.adjacent, group)
    word_start = @row(probe.word_start, group)

    // With a literal argument, each side is compiled with its points as constants.
    if probe.opens_word {
      budgets.charge(adjacent, word_start, true)
    } else {
      budgets.charge(adjacent, word_start, false)
    }
  }

  budgets.solvent
}

inline fn Sieve.row(self, column: Column, group: Size) -> Row { @rows[column * @groups + group] }

const budget_bits = 6
const largest_budget = (1 << budget_bits) - 1

// The points that each spelling of a group can still afford to lose. `digits[n]` holds bit n of all
// 512 numbers, so a few vector instructions subtract from them all. A spelling whose number has
// gone below zero is cleared from `solvent`.
type Budgets { digits: [Row; budget_bits], solvent: Row }

inline fn Budgets.new(slack: Size, solvent: Row) -> Budgets {
  var digits = [[u64(0); lanes]; budget_bits]
  for n in 0..budget_bits {
    for k in 0..lanes { digits[n][k] = spread_bit(slack, n) }
  }

  Budgets { digits, solvent }
}

// Subtracts the least that one typed letter must lose, given which spellings have its two features.
inline fn Budgets.charge(edit self, adjacent: Row, word_start: Row, opens_word: Bool) {
  var borrow = [u64(0); lanes]
  for n in 0..budget_bits {
    for k in 0..lanes {
      lost = (adjacent[k] & ~word_start[k] & spread_bit(loss(true, false, opens_word), n))
        | (~adjacent[k] & word_start[k] & spread_bit(loss(false, true, opens_word), n))
        | (~adjacent[k] & ~word_start[k] & spread_bit(loss(false, false, opens_word), n))

      digit = @digits[n][k]
      @digits[n][k] = digit ^ lost ^ borrow[k]
      borrow[k] = (~digit & (lost | borrow[k])) | (lost & borrow[k])
    }
  }

  for k in 0..lanes { @solvent[k] &= ~borrow[k] }
}

inline fn loss(is_adjacent: Bool, is_at_word_start: Bool, opens_word: Bool) -> Points {
  points(true, true, opens_word) - points(is_adjacent, is_at_word_start, opens_word)
}

// Returns 64 copies of bit n of `number`.
inline fn spread_bit(number: Size, n: Size) -> u64 {
  if ((number >> n) & 1) == 1 { u64.max_value() } else { 0 }
}
