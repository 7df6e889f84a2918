// Rejects 512 spellings at a time, without reading their letters.
//
// A column has a bit for each spelling, which says that it has some feature. A spelling is rejected
// if it can't have the typed letters in order. The other features that it lacks give the fewest
// points that it must lose, so that the likeliest spellings can be scored first.

part proofs/sieve

import masks
import parallel
import sorted/numbers
import ./addresses { Addresses }
import ./bits
import ./columns { buckets, per_bucket, zones }
import ./grouping { Profile }
import ./letters { Letter, fold_into }
import ./model { best_at, best_by, best_score, is_same, no_score, perfect_for }
import ./rows { Row, lanes, lanes_where, row_has }
import ./spellings { Spellings }
import ./survivors { Losses, Survivors, block_size, blocks_rise, largest_loss }

// A u64 has a bit for each block of a shard.
const shard_blocks = 64
const shard_size = shard_blocks * block_size

// `order` says which spelling is in each slot. Within a block, they rise. The rows are all in one
// list, since the runtime gives a large one huge pages.
pub type Sieve { shards: List<Shard>, rows: List<Row>, pub readonly order: Addresses }

// Its rows begin at `first_row`. Each column's are together, so a search reads a few runs of them.
type Shard {
  first_row: Size,
  blocks: Size,
  blocks_with: [u64; columns.block_notes],
  // For proofs, its lanes and the rows that they were stored in.
  filled: ProofOnly<List<Lane>>,
  stored: ProofOnly<List<Row>>,
}

const rows_per_block = buckets * per_bucket + columns.other_count

// Returns the first of a bucket's `per_bucket` rows, counting from the shard's first.
inline fn bucket_row(bucket: Size, block: Size, blocks: Size) -> Size {
  (bucket * blocks + block) * per_bucket
}

inline fn other_row(column: Size, block: Size, blocks: Size) -> Size {
  (buckets * per_bucket + column) * blocks + block
}

// The order has each of the spellings, and nothing else.
pub spec fn is_order_of(order: [Int], spellings: Spellings) -> Bool {
  blocks_rise(order)
    and (every spelling in order { spellings.has(spelling) })
    and every record in spellings.records { order.has(record.address) }
}

// Returns the spellings in the order of their slots.
pub fn slot_order(addresses: [Size], take profiles: List<Profile>) -> Addresses {
  proved require profiles.size == addresses.size
  claim blocks_rise(result.items) and every address in addresses { result.items.has(address) }
  claim every item in result.items {
    any address in addresses { address == item }
  }

  var order = grouping.similar_order(addresses, profiles)
  spec grouped = order
  order.parallel_chunks(block_size, (start, edit block) => {
    invariant is_permutation(order, grouped)
    invariant blocks_rise(order.first_items(start))

    numbers.sort_ints(edit block)
  })

  Addresses(order)
}

// Each slot's columns have all of its spelling's features.
pub spec fn Sieve.is_for(self, spellings: Spellings) -> Bool {
  opaque

  claim if result { is_order_of(@order.items, spellings) }

  is_order_of(@order.items, spellings)
    and @shards.size == @order.size.ceil_div(shard_size)
    and every number, shard in @shards { shard.is_number(number, @rows, @order.items, spellings) }
}

pub fn Sieve.new(spellings: Spellings, take order: Addresses) -> Sieve {
  proved require is_order_of(order.items, spellings)
  claim result.is_for(spellings)

  var rows = List.filled(order.size.ceil_div(block_size) * rows_per_block, [u64(0); lanes])
  bounds = List.filled_by(order.size.ceil_div(shard_size) + 1, number => {
    min(number * shard_blocks * rows_per_block, rows.size)
  })

  shards = parallel.map_parts(edit rows, bounds, (number, edit own_rows) => {
    first_slot = number * shard_size
    members =
      List.filled_by(min(order.size - first_slot, shard_size), at => order.get(first_slot + at))
    Shard(spellings, members, bounds[number], edit own_rows)
  })

  prove every number, shard in shards {
    shard.first_row == bounds[number] and shard.stored.size == bounds[number + 1] - bounds[number]
  }

  prove every number, shard in shards { shard.is_number(number, rows, order.items, spellings) }
  Sieve { shards, rows, order }
}

fn Shard.new(spellings: Spellings, members: [Size], first_row: Size, edit rows: [Row]) -> Shard {
  proved require members.size <= shard_size
    and every spelling in members { spellings.has(spelling) }
  proved require rows.size == members.size.ceil_div(block_size) * rows_per_block
  claim result.first_row == first_row
    and result.describes(members.map(spelling => Int(spelling)), spellings)
    and result.is_in(rows)
    and result.stored == rows

  blocks = members.size.ceil_div(block_size)
  var notes = [u64(0); columns.block_notes]
  var letters = List<Letter>()
  spec slots = members.map(spelling => Int(spelling))
  spec var filled = List<Lane>()
  for number in 0..blocks * lanes {
    invariant filled.size == number and are_stored(filled, rows, blocks)
    invariant every done, lane in filled { lane.describes(done, slots, spellings) }

    block = number / lanes
    own = members[min(64 * number, members.size)..].first_items(64)
    var lane = Lane {}
    for spelling in own { spellings.prefetch(spelling) }
    for bit, spelling in own {
      invariant lane.is_blank_from(bit)
        and every done in 0..bit { lane.has(done, spellings.at(own[done]).letters) }
      invariant every at in 0..min(64 * number + bit, slots.size) {
        are_noted(notes, at / block_size, spellings.at(slots[at]).letters)
      }

      fold_into(edit letters, spellings.text(spelling))
      spec (earlier, noted) = (lane, notes)
      lane.add(letters, bit)
      prove every done in 0..bit { lane.has(done, spellings.at(own[done]).letters) } by {
        still_has(earlier, lane, done, spellings.at(own[done]).letters)
      }

      note(edit notes, block, letters)
    }

    lane.store(edit rows, block, blocks, number % lanes)
    spec filled = filled + [lane]
  }

  Shard {
    first_row,
    blocks,
    blocks_with: notes,
    filled: proof_only(filled),
    stored: proof_only(rows),
  }
}

inline fn note(edit notes: [u64; columns.block_notes], block: Size, letters: [Letter]) {
  require block < shard_blocks
  claim are_noted(notes, block, letters) and keeps_bits(old notes, notes)

  for letter in letters {
    notes[columns.block_note(letter)] =
      bits.with_bit(notes[columns.block_note(letter)], block, true)
  }
}

// The columns of 64 spellings, while they're being filled in.
type Lane {
  by_bucket: [[u64; per_bucket]; buckets] = [[u64(0); per_bucket]; buckets],
  others: [u64; columns.other_count] = [u64(0); columns.other_count],
}

fn Lane.add(edit self, letters: [Letter], bit: Size) {
  require bit < 64
  proved require letters.size > 0 and @is_blank_from(bit)
  claim @has(bit, letters) and @keeps(old self) and @is_blank_from(bit + 1)

  @set_other(columns.first(letters[0]), bit)
  per_letter = zones_per_letter(letters.size)
  for at, letter in letters {
    invariant @keeps(old self)
      and @is_blank_from(bit + 1)
      and has_bit(@others[columns.first(letters[0])], bit)
    invariant every done in 0..at { @has_letter(bit, letters, done) }

    spec before = self
    prove zone_of(letters.size, at) == (at * per_letter) >> 16
    edit own = @by_bucket[columns.bucket(letter)]
    own[(at * per_letter) >> 16] = bits.with_bit(own[(at * per_letter) >> 16], bit, true)
    own[columns.word_start] = bits.with_bit(own[columns.word_start], bit, letter.starts_word())
    if at > 0 { @set_other(columns.pair(letters[at - 1], letter), bit) }
    if columns.is_ideograph(letter) {
      extra_columns = columns.for_ideograph(letter)
      @set_other(extra_columns[0], bit)
      @set_other(extra_columns[1], bit)
    }

    prove @keeps(before) and @has_letter(bit, letters, at)
    prove every done in 0..at { @has_letter(bit, letters, done) } by {
      still_has_letter(before, self, bit, letters, done)
    }
  }
}

// It's scaled by 2^16. Any cuts would do, so a letter's zone only has to be about
// `at * zones / size`.
inline fn zones_per_letter(size: Size) -> Size {
  require size > 0

  (zones << 16) / size
}

inline fn Lane.set_other(edit self, column: Size, bit: Size) {
  require column < columns.other_count and bit < 64

  @others[column] = bits.with_bit(@others[column], bit, true)
}

fn Lane.store(self, edit rows: [Row], block: Size, blocks: Size, k: Size) {
  require block < blocks <= shard_blocks and k < lanes and rows.size == blocks * rows_per_block
  claim is_stored_up_to(self, old rows, rows, block * lanes + k, blocks, rows_per_block)

  for bucket, words in @by_bucket {
    for column, word in words {
      invariant is_stored_up_to(
        self,
        old rows,
        rows,
        block * lanes + k,
        blocks,
        bucket * per_bucket + column,
      )

      proof in_bucket(self, bucket, column, block, blocks)
      rows[bucket_row(bucket, block, blocks) + column][k] = word
    }
  }

  for column, word in @others {
    invariant is_stored_up_to(
      self,
      old rows,
      rows,
      block * lanes + k,
      blocks,
      buckets * per_bucket + column,
    )

    rows[other_row(column, block, blocks)][k] = word
  }
}

// A match has any start of what was typed, and by this many letters the sieve has done what it can.
const most_sifted = 64

// Where one typed letter's rows are for a shard's first block. `adjacent` is for having it just
// after the letter that was typed before it, or at the very start.
data Probe { bucket: Size, adjacent: Size }

// The fewest points that the sieve may say that a match loses. A whole one has to come out first.
pub spec fn least_loss(query: [Letter], name: [Letter]) -> Int {
  if name.size == query.size {
    0
  } else {
    min(perfect_for(query, query.size) - best_score(query, name), largest_loss)
  }
}

// If the spelling in this slot matches, it's waiting, and isn't held back for more than it loses.
pub spec fn is_let_through(
  survivors: Survivors,
  slot: Int,
  query: [Letter],
  name: [Letter],
) -> Bool {
  best_score(query, name) == no_score or survivors.has(slot, least_loss(query, name), false)
}

// Returns the spellings that may have the typed letters in order.
pub simd fn Sieve.sift(self, typed: [Letter], spellings: ProofOnly<Spellings>) -> Survivors {
  require not typed.is_empty()
  proved require @is_for(spellings) and typed[0].follows_gap()
  claim result.are_below(@order.size)
  claim every slot, spelling in @order.items {
    is_let_through(result, slot, typed, spellings.at(spelling).letters)
  }

  query = typed.first_items(most_sifted)
  to_read = @shards.map(shard => shard.blocks_with_all(query))
  var survivors = Survivors(to_read.sum(blocks => blocks.count_ones()))
  var probes = List.filled(query.size, Probe { bucket: 0, adjacent: 0 })
  extra_columns = extra_columns_of(query)
  for number, shard in @shards {
    invariant probes.size == query.size
      and @has_sifted(number * shard_size, survivors, typed, spellings)

    var left = to_read[number]
    prove shard.is_number(number, @rows, @order.items, spellings)
    prove every at in 0..min(shard_size, @order.size - number * shard_size) {
      has_bit(left, at / block_size)
        or best_score(typed, spellings.at(@order.items[number * shard_size + at]).letters)
          == no_score
    } by {
      match_is_noted(
        shard.blocks_with,
        at / block_size,
        typed,
        query.size,
        spellings.at(@order.items[number * shard_size + at]).letters,
      )
    }

    if left == 0 { continue }

    shard.aim(query, edit probes)
    @prefetch(masks.first_set_bit(left), probes)
    spec var done = 0
    while left != 0 {
      invariant 0 <= done <= shard_blocks and every k in 0..64 {
        has_bit(left, k) == (has_bit(to_read[number], k) and k >= done)
      }

      invariant @has_sifted(number * shard_size + done * block_size, survivors, typed, spellings)
      decreases left

      block = masks.first_set_bit(left)
      prove every k in done..block { not has_bit(left, k) and not has_bit(to_read[number], k) }
      prove @has_sifted(number * shard_size + block * block_size, survivors, typed, spellings)
      left = masks.clear_first_set_bit(left)
      if left != 0 { @prefetch(masks.first_set_bit(left), probes) }

      @sift_block(
        number,
        block,
        probes,
        extra_columns,
        edit survivors,
        proof_only(typed),
        spellings,
      )
      spec done = block + 1
    }

    prove every k in done..shard_blocks { not has_bit(left, k) and not has_bit(to_read[number], k) }
  }

  survivors
}

inline fn Sieve.sift_block(
  self,
  number: Size,
  block: Size,
  probes: [Probe],
  extra_columns: [Size],
  edit survivors: Survivors,
  query: ProofOnly<List<Letter>>,
  spellings: ProofOnly<Spellings>,
) {
  proved require number < @shards.size
    and @shards[number].is_number(number, @rows, @order.items, spellings)
    and block < @shards[number].blocks
  proved require 0 < probes.size <= most_sifted
    and @shards[number].is_aimed_at(query, probes)
    and are_extra_columns(extra_columns, query)
    and query[0].follows_gap()
  proved require is_order_of(@order.items, spellings)
    and @has_sifted(number * shard_size + block * block_size, survivors, query, spellings)
  claim @has_sifted(number * shard_size + (block + 1) * block_size, survivors, query, spellings)

  shard = @shards[number]
  first_slot = number * shard_size + block * block_size
  spec group = shard.filled[block * lanes..(block + 1) * lanes]
  proof finds_rows(shard, @rows, block, probes, extra_columns, query)
  var alive = @in_order(block, probes, query, proof_only(group))
  spec ordered = alive
  for done, column in extra_columns {
    invariant every k in 0..lanes, bit in 0..64 {
      has_bit(alive[k], bit)
        == (has_bit(ordered[k], bit) and group[k].has_columns(bit, extra_columns, done))
    }

    row = @rows[shard.first_row + other_row(column, block, shard.blocks)]
    for k in 0..lanes { alive[k] &= row[k] }
  }

  prove every bit in 0..block_size {
    if first_slot + bit >= @order.size {
      not row_has(alive, bit)
    } else {
      is_kept(
        row_has(alive, bit),
        group[bit / 64].loss(bit % 64, query, probes.size),
        query,
        spellings.at(@order.items[first_slot + bit]).letters,
      )
    }
  } by {
    sifts_slot(
      shard, number, @rows, @order.items, spellings, block, bit, query, probes.size, extra_columns,
    )
  }

  if lanes_where(k => alive[k] != 0) != 0 {
    survivors.add(first_slot, alive, @losses(block, probes, query, proof_only(group)))
  }
}

inline fn Shard.blocks_with_all(self, query: [Letter]) -> u64 {
  require @blocks <= shard_blocks
  claim every block in 0..64 {
    has_bit(result, block) == (block < @blocks and are_noted(@blocks_with, block, query))
  }

  var blocks = if @blocks < 64 { bits.first_bits(@blocks) } else { u64.max_value() }
  for letter in query { blocks &= @blocks_with[columns.block_note(letter)] }

  blocks
}

// Returns the columns that the typed ideographs need too.
fn extra_columns_of(query: [Letter]) -> List<Size> {
  claim are_extra_columns(result, query)

  var extra_columns = List<Size>()
  for letter in query {
    if columns.is_ideograph(letter) { extra_columns.extend(columns.for_ideograph(letter)) }
  }

  extra_columns
}

// Points the probes at this shard.
fn Shard.aim(self, query: [Letter], edit probes: [Probe]) {
  require probes.size == query.size and @blocks <= shard_blocks and @first_row <= 1 << 48
  claim @is_aimed_at(query, probes)

  for at in 0..query.size { probes[at] = @probe(query, at) }
}

inline fn Shard.probe(self, query: [Letter], at: Size) -> Probe {
  require at < query.size and @blocks <= shard_blocks and @first_row <= 1 << 48

  adjacent = if at == 0 { columns.first(query[at]) } else { columns.pair(query[at - 1], query[at]) }
  Probe {
    bucket: @first_row + bucket_row(columns.bucket(query[at]), 0, @blocks),
    adjacent: @first_row + other_row(adjacent, 0, @blocks),
  }
}

inline fn Sieve.prefetch(self, block: Size, probes: [Probe]) {
  for probe in probes {
    for column in 0..per_bucket { @rows.prefetch(probe.bucket + block * per_bucket + column) }
    @rows.prefetch(probe.adjacent + block)
  }
}

// Returns the spellings that have each typed letter in the zone of the one before it, or a later
// one.
inline fn Sieve.in_order(
  self,
  block: Size,
  probes: [Probe],
  query: ProofOnly<List<Letter>>,
  group: ProofOnly<List<Lane>>,
) -> Row {
  proved require are_probed(@rows, block, probes, query, group)
  claim every k in 0..lanes { result[k] == group[k].reached(query, probes.size, zones - 1) }

  // `reached[z]` has the spellings whose letters so far can all be placed by the end of zone z.
  var reached = [[u64.max_value(); lanes]; zones]
  for i, probe in probes {
    invariant every z in 0..zones, k in 0..lanes { reached[z][k] == group[k].reached(query, i, z) }

    first = probe.bucket + block * per_bucket
    rows = @rows[first..first + zones]
    prove every z in 0..zones, k in 0..lanes {
      rows[z][k] == group[k].by_bucket[columns.bucket(query[i])][z]
    }

    for k in 0..lanes {
      invariant every y in 0..zones, j in 0..lanes {
        reached[y][j] == group[j].reached(query, i + Int(y == 0 and j < k), y)
      }

      reached[0][k] &= rows[0][k]
    }

    for z in 1..zones {
      for k in 0..lanes {
        invariant every y in 0..zones, j in 0..lanes {
          reached[y][j] == group[j].reached(query, i + Int(y < z or (y == z and j < k)), y)
        }

        reached[z][k] = reached[z - 1][k] | (reached[z][k] & rows[z][k])
      }
    }
  }

  reached[zones - 1]
}

inline fn Sieve.losses(
  self,
  block: Size,
  probes: [Probe],
  query: ProofOnly<List<Letter>>,
  group: ProofOnly<List<Lane>>,
) -> Losses {
  proved require probes.size > 0 and are_probed(@rows, block, probes, query, group)
  claim every bit in 0..block_size {
    result.at(bit) == min(group[bit / 64].loss(bit % 64, query, probes.size), largest_loss)
  }

  var losses = Losses.of_first(@rows[probes[0].adjacent + block], @word_start(block, probes[0]))
  for i in 1..probes.size {
    invariant every bit in 0..block_size {
      losses.at(bit) == min(group[bit / 64].loss(bit % 64, query, i), largest_loss)
    }

    losses.add_next(@rows[probes[i].adjacent + block], @word_start(block, probes[i]))
  }

  losses
}

inline fn Sieve.word_start(self, block: Size, probe: Probe) -> Row {
  @rows[probe.bucket + block * per_bucket + columns.word_start]
}
