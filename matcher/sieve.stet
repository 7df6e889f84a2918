// Rejects 512 spellings at a time, without reading their letters.
//
// A column has a bit for each spelling, which says that it has some feature. A spelling is rejected
// if it can't have the typed letters in order. The other features that it lacks give the fewest
// points that it must lose, so that the likeliest spellings can be scored first.

import masks
import parallel
import sorted/numbers
import ./addresses { Addresses }
import ./columns { buckets, per_bucket, zones }
import ./grouping { Profile }
import ./letters { Letter, fold_into }
import ./rows { Row, lanes, lanes_where }
import ./spellings { Spellings }
import ./survivors { Losses, Survivors, block_size }

// A u64 has a bit for each block of a shard.
const shard_blocks = 64
const shard_size = shard_blocks * block_size

// `order` says which spelling is in each slot. Within a block, they rise. The rows are all in one
// list, since the runtime gives a large one huge pages.
pub type Sieve { shards: List<Shard>, rows: List<Row>, pub readonly order: Addresses }

// Its rows begin at `first_row`. Each column's are together, so a search reads a few runs of them.
type Shard { first_row: Size, blocks: Size, blocks_with: [u64; columns.block_notes] }

const rows_per_block = buckets * per_bucket + columns.other_count

// Returns the first of a bucket's `per_bucket` rows, counting from the shard's first.
inline fn bucket_row(bucket: Size, block: Size, blocks: Size) -> Size {
  (bucket * blocks + block) * per_bucket
}

inline fn other_row(column: Size, block: Size, blocks: Size) -> Size {
  (buckets * per_bucket + column) * blocks + block
}

// Returns the spellings in the order of their slots.
pub fn slot_order(addresses: [Size], take profiles: List<Profile>) -> Addresses {
  var order = grouping.similar_order(addresses, profiles)
  order.parallel_chunks(block_size, (_, edit block) => numbers.sort_ints(edit block))
  Addresses(order)
}

pub fn Sieve.new(spellings: Spellings, take order: Addresses) -> Sieve {
  var rows = List.filled(order.size.ceil_div(block_size) * rows_per_block, [u64(0); lanes])
  bounds = List.filled_by(order.size.ceil_div(shard_size) + 1, number => {
    min(number * shard_blocks * rows_per_block, rows.size)
  })

  shards = parallel.map_parts(edit rows, bounds, (number, edit own_rows) => {
    first_slot = number * shard_size
    members =
      List.filled_by(min(order.size - first_slot, shard_size), at => order.get(first_slot + at))
    Shard(spellings, members, bounds[number], edit own_rows)
  })

  Sieve { shards, rows, order }
}

fn Shard.new(spellings: Spellings, members: [Size], first_row: Size, edit rows: [Row]) -> Shard {
  blocks = members.size.ceil_div(block_size)
  var notes = [u64(0); columns.block_notes]
  var letters = List<Letter>()
  for number in 0..members.size.ceil_div(64) {
    block = number / lanes
    var lane = Lane {}
    for spelling in members.chunk_up_to(number, 64) { spellings.prefetch(spelling) }
    for bit, spelling in members.chunk_up_to(number, 64) {
      fold_into(edit letters, spellings.text(spelling))
      lane.add(letters, u64(1) << bit)
      for letter in letters { notes[columns.block_note(letter)] |= u64(1) << block }
    }

    lane.store(edit rows, block, blocks, number % lanes)
  }

  Shard { first_row, blocks, blocks_with: notes }
}

// The columns of 64 spellings, while they're being filled in.
type Lane {
  by_bucket: [[u64; per_bucket]; buckets] = [[u64(0); per_bucket]; buckets],
  others: [u64; columns.other_count] = [u64(0); columns.other_count],
}

fn Lane.add(edit self, letters: [Letter], bit: u64) {
  @others[columns.first(letters[0])] |= bit

  // Any cuts would do, so this only has to be about `at * zones / letters.size`.
  per_letter = (zones << 16) / letters.size
  for at, letter in letters {
    edit own = @by_bucket[columns.bucket(letter)]
    own[(at * per_letter) >> 16] |= bit
    own[columns.word_start] |= if letter.starts_word() { bit } else { 0 }
    if at > 0 { @others[columns.pair(letters[at - 1], letter)] |= bit }
    if columns.is_ideograph(letter) {
      for mark in columns.ideograph_marks(letter) { @others[mark] |= bit }
    }
  }
}

fn Lane.store(self, edit rows: [Row], block: Size, blocks: Size, k: Size) {
  for bucket, words in @by_bucket {
    for column, word in words { rows[bucket_row(bucket, block, blocks) + column][k] = word }
  }

  for column, word in @others { rows[other_row(column, block, blocks)][k] = word }
}

// Where one typed letter's rows are for a shard's first block. `adjacent` is for having it just
// after the letter that was typed before it, or at the very start.
data Probe { bucket: Size, adjacent: Size }

// Returns the spellings that may have the typed letters in order.
pub simd fn Sieve.sift(self, query: [Letter]) -> Survivors {
  require not query.is_empty()

  to_read = @shards.map(shard => shard.blocks_with_all(query))
  var survivors = Survivors(to_read.sum(blocks => blocks.count_ones()))
  var probes = List.filled(query.size, Probe { bucket: 0, adjacent: 0 }), marks = List<Size>()
  for number, shard in @shards {
    var left = to_read[number]
    if left == 0 { continue }

    shard.aim(query, edit probes, edit marks)
    @prefetch(masks.first_set_bit(left), probes)
    while left != 0 {
      block = masks.first_set_bit(left)
      left = masks.clear_first_set_bit(left)
      if left != 0 { @prefetch(masks.first_set_bit(left), probes) }

      alive = @in_order(block, probes, marks)
      if lanes_where(k => alive[k] != 0) != 0 {
        survivors.add(number * shard_size + block * block_size, alive, @losses(block, probes))
      }
    }
  }

  survivors
}

inline fn Shard.blocks_with_all(self, query: [Letter]) -> u64 {
  var blocks = u64.max_value()
  for letter in query { blocks &= @blocks_with[columns.block_note(letter)] }
  blocks
}

// Points the probes at this shard, and lists the rows that the typed ideographs need too.
fn Shard.aim(self, query: [Letter], edit probes: [Probe], edit marks: List<Size>) {
  marks.clear()
  for at, letter in query {
    adjacent = if at == 0 { columns.first(letter) } else { columns.pair(query[at - 1], letter) }
    probes[at] = Probe {
      bucket: @first_row + bucket_row(columns.bucket(letter), 0, @blocks),
      adjacent: @first_row + other_row(adjacent, 0, @blocks),
    }

    if columns.is_ideograph(letter) {
      for mark in columns.ideograph_marks(letter) {
        marks.push(@first_row + other_row(mark, 0, @blocks))
      }
    }
  }
}

inline fn Sieve.prefetch(self, block: Size, probes: [Probe]) {
  for probe in probes {
    for column in 0..per_bucket { @rows.prefetch(probe.bucket + block * per_bucket + column) }
    @rows.prefetch(probe.adjacent + block)
  }
}

// Returns the spellings that have each typed letter in the zone of the one before it, or a later
// one.
inline fn Sieve.in_order(self, block: Size, probes: [Probe], marks: [Size]) -> Row {
  // `reached[z]` has the spellings whose letters so far can all be placed by the end of zone z.
  var reached = [[u64.max_value(); lanes]; zones]
  for probe in probes {
    first = probe.bucket + block * per_bucket
    rows = @rows[first..first + zones]
    for k in 0..lanes { reached[0][k] &= rows[0][k] }
    for z in 1..zones {
      for k in 0..lanes {
        reached[z][k] = reached[z - 1][k] | (reached[z][k] & rows[z][k])
      }
    }
  }

  var alive = reached[zones - 1]
  for mark in marks {
    row = @rows[mark + block]
    for k in 0..lanes { alive[k] &= row[k] }
  }

  alive
}

inline fn Sieve.losses(self, block: Size, probes: [Probe]) -> Losses {
  var losses = Losses.of_first(@rows[probes[0].adjacent + block], @word_start(block, probes[0]))
  for probe in probes[1..] {
    losses.add_next(@rows[probe.adjacent + block], @word_start(block, probe))
  }

  losses
}

inline fn Sieve.word_start(self, block: Size, probe: Probe) -> Row {
  @rows[probe.bucket + block * per_bucket + columns.word_start]
}
