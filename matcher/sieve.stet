// Rejects 512 spellings at a time, without reading their letters.
//
// A column has a bit for each spelling, which says that it has some letter. Rarer letters share
// columns, so a set bit only means "perhaps", while a clear one is certain.

import ./letters { Letter }
import ./spellings { Spellings }

const lanes = 8
pub const group_size = 64 * lanes

// A bit for each spelling of a group.
pub type Row = [u64; lanes]

// ASCII's letters and digits have a column each. Ideographs are kept apart from the alphabets,
// whose columns are much fuller.
const ascii_columns = 36
const alphabet_columns = 156
const ideograph_columns = 64
const letter_columns = ascii_columns + alphabet_columns + ideograph_columns

fn letter_column(code_point: u32) -> Size {
  claim result < letter_columns

  code = Int(code_point)
  match code_point {
    0x30..=0x39 => code - 0x30
    0x61..=0x7a => 10 + code - 0x61
    0..=0x33ff => ascii_columns + code % alphabet_columns
    else => ascii_columns + alphabet_columns + code % ideograph_columns
  }
}

// Each column's rows are together, so a search reads a few of them from end to end.
pub type Sieve { pub readonly groups: Size, rows: List<Row> }

pub fn Sieve.new(spellings: Spellings) -> Sieve {
  groups = spellings.count().ceil_div(group_size)
  var sieve = Sieve { groups, rows: List.filled(letter_columns * groups, [u64(0); lanes]) }
  for number in 0..spellings.count() {
    for letter in spellings.letters(number) { sieve.set(letter_column(letter), number) }
  }

  sieve
}

fn Sieve.set(edit self, column: Size, number: Size) {
  @rows[column * @groups + number / group_size][number % group_size / 64] |= u64(1) << (number % 64)
}

// What to look up for one typed letter.
pub type Probe { letter: Size }

pub fn probes_for(query: [Letter]) -> List<Probe> {
  query.map(letter => Probe { letter: letter_column(letter.code_point()) })
}

// Returns the spellings of a group that may have all of the typed letters.
pub inline fn Sieve.survivors(self, group: Size, probes: [Probe]) -> Row {
  require not probes.is_empty()

  var alive = [u64.max_value(); lanes]
  for probe in probes {
    row = @rows[probe.letter * @groups + group]
    for k in 0..lanes { alive[k] &= row[k] }
  }

  alive
}
