// Rejects 512 spellings at a time, without reading their letters.
//
// A column has a bit for each spelling, which says that it has some feature. A spelling is rejected
// if it can't have the typed letters in order. The other features that it lacks give the fewest
// points that it must lose, so that the likeliest spellings can be scored first.

import masks
import parallel
import ./addresses { Addresses }
import ./columns { buckets, per_bucket, zones }
import ./grouping
import ./letters { Letter, fold_into }
import ./parts { Summary }
import ./rows { Row, lanes, lanes_where }
import ./spellings { Spellings }
import ./survivors { Losses, Survivors, block_size }

// A u64 has a bit for each block of a shard.
const shard_size = 64 * block_size

// `order` says which spelling is in each slot. Within a block, they rise.
pub type Sieve { shards: List<Shard>, pub readonly order: Addresses }

// Each column's rows are together, one for each block, so a search reads a few runs of them.
type Shard {
  blocks: Size,
  blocks_with: List<u64>,
  bucket_rows: List<[Row; per_bucket]>,
  other_rows: List<Row>,
}

pub fn Sieve.new(spellings: Spellings, summaries: [Summary]) -> Sieve {
  var order = grouping.similar_order(summaries.map(summary => summary.profile))
  order.parallel_chunks(block_size, (_, edit block) => {
    for edit member in block { member = summaries[member].address }
    block.sort()
  })

  shards = parallel.map(order.chunks(shard_size).list(), members => Shard(spellings, members))
  Sieve { shards, order: Addresses(order) }
}

fn Shard.new(spellings: Spellings, members: [Size]) -> Shard {
  blocks = members.size.ceil_div(block_size)
  var shard = Shard {
    blocks,
    blocks_with: List.filled(columns.block_notes, u64(0)),
    bucket_rows: List.filled(buckets * blocks, [[u64(0); lanes]; per_bucket]),
    other_rows: List.filled(columns.other_count * blocks, [u64(0); lanes]),
  }

  var letters = List<Letter>()
  for number in 0..members.size.ceil_div(64) {
    block = number / lanes
    var lane = Lane {}
    for spelling in members.chunk_up_to(number, 64) { spellings.prefetch(spelling) }
    for bit, spelling in members.chunk_up_to(number, 64) {
      fold_into(edit letters, spellings.text(spelling))
      lane.add(letters, u64(1) << bit)
      for letter in letters {
        shard.blocks_with[columns.block_note(letter)] |= u64(1) << block
      }
    }

    shard.store(lane, block, number % lanes)
  }

  shard
}

// The columns of 64 spellings, while they're being filled in.
type Lane {
  by_bucket: [[u64; per_bucket]; buckets] = [[u64(0); per_bucket]; buckets],
  others: [u64; columns.other_count] = [u64(0); columns.other_count],
}

fn Lane.add(edit self, letters: [Letter], bit: u64) {
  @others[columns.first(letters[0])] |= bit
  for at, letter in letters {
    edit own = @by_bucket[columns.bucket(letter)]
    own[at * zones / letters.size] |= bit
    own[columns.word_start] |= if letter.starts_word() { bit } else { 0 }
    if at > 0 { @others[columns.pair(letters[at - 1], letter)] |= bit }
    if columns.is_ideograph(letter) {
      for mark in columns.ideograph_marks(letter) { @others[mark] |= bit }
    }
  }
}

fn Shard.store(edit self, lane: Lane, block: Size, k: Size) {
  for bucket, words in lane.by_bucket {
    for column, word in words { @bucket_rows[bucket * @blocks + block][column][k] = word }
  }

  for column, word in lane.others { @other_rows[column * @blocks + block][k] = word }
}

// The columns to look up for one typed letter. `adjacent` is for having it just after the letter
// that was typed before it, or at the very start.
data Probe { bucket: Size, adjacent: Size }

// Returns the spellings that may have the typed letters in order.
pub simd fn Sieve.sift(self, query: [Letter]) -> Survivors {
  require not query.is_empty()

  probes = List.filled_by(query.size, at => Probe {
    bucket: columns.bucket(query[at]),
    adjacent: if at == 0 {
      columns.first(query[0])
    } else {
      columns.pair(query[at - 1], query[at])
    },
  })

  var marks = List<Size>()
  for letter in query {
    if columns.is_ideograph(letter) { marks.extend(columns.ideograph_marks(letter)) }
  }

  to_read = @shards.map(shard => shard.blocks_with_all(query))
  var survivors = Survivors(to_read.sum(blocks => blocks.count_ones()))
  for number, shard in @shards {
    var left = to_read[number]
    while left != 0 {
      block = masks.first_set_bit(left)
      left = masks.clear_first_set_bit(left)
      alive = shard.in_order(block, probes, marks)
      if lanes_where(k => alive[k] != 0) != 0 {
        survivors.add(number * shard_size + block * block_size, alive, shard.losses(block, probes))
      }
    }
  }

  survivors
}

inline fn Shard.blocks_with_all(self, query: [Letter]) -> u64 {
  var blocks = u64.max_value()
  for letter in query { blocks &= @blocks_with[columns.block_note(letter)] }
  blocks
}

// Returns the spellings that have each typed letter in the zone of the one before it, or a later
// one.
inline fn Shard.in_order(self, block: Size, probes: [Probe], marks: [Size]) -> Row {
  // `reached[z]` has the spellings whose letters so far can all be placed by the end of zone z.
  var reached = [[u64.max_value(); lanes]; zones]
  for probe in probes {
    rows = @bucket_rows[probe.bucket * @blocks + block]
    for k in 0..lanes { reached[0][k] &= rows[0][k] }
    for z in 1..zones {
      for k in 0..lanes {
        reached[z][k] = reached[z - 1][k] | (reached[z][k] & rows[z][k])
      }
    }
  }

  var alive = reached[zones - 1]
  for mark in marks {
    row = @other_rows[mark * @blocks + block]
    for k in 0..lanes { alive[k] &= row[k] }
  }

  alive
}

inline fn Shard.losses(self, block: Size, probes: [Probe]) -> Losses {
  var losses = Losses.of_first(@adjacent(block, probes[0]), @word_start(block, probes[0]))
  for probe in probes[1..] {
    losses.add_next(@adjacent(block, probe), @word_start(block, probe))
  }

  losses
}

inline fn Shard.adjacent(self, block: Size, probe: Probe) -> Row {
  @other_rows[probe.adjacent * @blocks + block]
}

inline fn Shard.word_start(self, block: Size, probe: Probe) -> Row {
  @bucket_rows[probe.bucket * @blocks + block][columns.word_start]
}
