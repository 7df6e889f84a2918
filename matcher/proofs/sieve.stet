// The terms and lemmas that say what the sieve's columns hold, and why a match gets through them.

part of sieve

// What a lane has noted.

spec fn keeps_bits(before: [u64], words: [u64]) -> Bool {
  before.size == words.size and every at, word in before {
    every bit in 0..64 {
      if has_bit(word, bit) { has_bit(words[at], bit) }
    }
  }
}

spec fn Lane.keeps(self, before: Lane) -> Bool {
  keeps_bits(before.others, @others)
    and every bucket in 0..buckets { keeps_bits(before.by_bucket[bucket], @by_bucket[bucket]) }
}

spec fn Lane.is_blank_from(self, first: Int) -> Bool {
  every bucket in 0..buckets, column in 0..per_bucket, bit in first..64 {
    not has_bit(@by_bucket[bucket][column], bit)
  }
}

spec fn zone_of(size: Int, at: Int) -> Int {
  opaque

  claim 0 <= result < zones

  if 0 <= at < size { at * ((zones << 16) / size) / (1 << 16) } else { 0 }
}

spec fn adjacent_column(letters: [Letter], at: Int) -> Size {
  require 0 <= at < letters.size
  claim result < columns.other_count

  if at == 0 { columns.first(letters[at]) } else { columns.pair(letters[at - 1], letters[at]) }
}

spec fn Lane.has_letter(self, bit: Int, name: [Letter], at: Int) -> Bool {
  opaque

  require 0 <= at < name.size

  own = @by_bucket[columns.bucket(name[at])]
  extra_columns = columns.for_ideograph(name[at])
  has_bit(own[zone_of(name.size, at)], bit)
    and (has_bit(own[columns.word_start], bit) or not name[at].starts_word())
    and has_bit(@others[adjacent_column(name, at)], bit)
    and if columns.is_ideograph(name[at]) {
      has_bit(@others[extra_columns[0]], bit) and has_bit(@others[extra_columns[1]], bit)
    }
}

// The columns have this bit for every feature of the name.
spec fn Lane.has(self, bit: Int, name: [Letter]) -> Bool {
  every at in 0..name.size { @has_letter(bit, name, at) }
}

proof fn still_has_letter(before: Lane, lane: Lane, bit: Int, name: [Letter], at: Int) {
  require 0 <= at < name.size, before.has_letter(bit, name, at), lane.keeps(before)
  claim lane.has_letter(bit, name, at)
}

proof fn still_has(before: Lane, lane: Lane, bit: Int, name: [Letter]) {
  require before.has(bit, name), lane.keeps(before)
  claim lane.has(bit, name)
}

// It's the lane of that number among these members.
spec fn Lane.describes(self, number: Int, members: [Int], spellings: Spellings) -> Bool {
  opaque

  number >= 0
    and @is_blank_from(max(members.size - 64 * number, 0))
    and every bit in 0..min(members.size - 64 * number, 64) {
      @has(bit, spellings.at(members[64 * number + bit]).letters)
    }
}

spec fn are_noted(notes: [u64; columns.block_notes], block: Int, letters: [Letter]) -> Bool {
  every letter in letters { has_bit(notes[columns.block_note(letter)], block) }
}

// Where a lane is stored. Here the columns of both kinds are numbered together.

const bucket_columns = buckets * per_bucket

spec fn Lane.word(self, column: Int) -> u64 {
  opaque

  if 0 <= column < bucket_columns { return @by_bucket[column / per_bucket][column % per_bucket] }
  @others.get(column - bucket_columns) else 0
}

spec fn row_of(column: Int, block: Int, blocks: Int) -> Int {
  opaque

  claim if 0 <= column < rows_per_block and 0 <= block < blocks {
    0 <= result < blocks * rows_per_block
  }

  if column < bucket_columns {
    (column / per_bucket * blocks + block) * per_bucket + column % per_bucket
  } else {
    column * blocks + block
  }
}

proof fn rows_differ(column: Int, block: Int, other_column: Int, other_block: Int, blocks: Int) {
  about row_of(column, block, blocks), row_of(other_column, other_block, blocks)

  require 0 <= column < rows_per_block,
    0 <= other_column < rows_per_block,
    0 <= block < blocks,
    0 <= other_block < blocks

  claim if row_of(column, block, blocks) == row_of(other_column, other_block, blocks) {
    column == other_column and block == other_block
  }
}

proof fn in_bucket(lane: Lane, bucket: Size, column: Size, block: Size, blocks: Size) {
  require bucket < buckets, column < per_bucket, block < blocks <= shard_blocks
  claim bucket_row(bucket, block, blocks) + column
    == row_of(bucket * per_bucket + column, block, blocks)
  claim lane.word(bucket * per_bucket + column) == lane.by_bucket[bucket][column]
}

spec fn word_at(rows: [Row], column: Int, number: Int, blocks: Int) -> u64 {
  require 0 <= column < rows_per_block,
    0 <= number < blocks * lanes,
    rows.size == blocks * rows_per_block

  rows[row_of(column, number / lanes, blocks)][number % lanes]
}

// The lane's first `count` columns have been stored as that number, and nothing else has changed.
spec fn is_stored_up_to(
  lane: Lane,
  before: [Row],
  rows: [Row],
  number: Int,
  blocks: Int,
  count: Int,
) -> Bool {
  rows.size == blocks * rows_per_block
    and before.size == rows.size
    and every column in 0..rows_per_block, other in 0..blocks * lanes {
      word_at(rows, column, other, blocks)
        == if other == number and column < count {
          lane.word(column)
        } else {
          word_at(before, column, other, blocks)
        }
    }
}

spec fn are_stored(filled: [Lane], rows: [Row], blocks: Int) -> Bool {
  rows.size == blocks * rows_per_block
    and filled.size <= blocks * lanes
    and every column in 0..rows_per_block, number in 0..filled.size {
      word_at(rows, column, number, blocks) == filled[number].word(column)
    }
}

spec fn Shard.is_in(self, own_rows: [Row]) -> Bool {
  opaque

  are_stored(@filled, own_rows, @blocks)
}

spec fn Shard.describes(self, members: [Int], spellings: Spellings) -> Bool {
  opaque

  claim if result {
    @blocks == members.size.ceil_div(block_size) and @filled.size == @blocks * lanes
  }

  @blocks == members.size.ceil_div(block_size)
    and @filled.size == @blocks * lanes
    and (every number, lane in @filled { lane.describes(number, members, spellings) })
    and every at, spelling in members {
      are_noted(@blocks_with, at / block_size, spellings.at(spelling).letters)
    }
}

spec fn Shard.is_number(
  self,
  number: Int,
  rows: [Row],
  order: [Int],
  spellings: Spellings,
) -> Bool {
  0 <= number * shard_size < order.size
    and @describes(
      order[number * shard_size..min((number + 1) * shard_size, order.size)],
      spellings,
    )
    and @first_row + @blocks * rows_per_block <= rows.size <= 1 << 48
    and @is_in(rows[@first_row..@first_row + @blocks * rows_per_block])
}

// What a search reads.

spec fn Sieve.has_sifted(
  self,
  count: Int,
  survivors: Survivors,
  query: [Letter],
  spellings: Spellings,
) -> Bool {
  survivors.are_below(@order.size) and every slot in 0..min(count, @order.size) {
    is_let_through(survivors, slot, query, spellings.at(@order.items[slot]).letters)
  }
}

spec fn are_extra_columns(extra_columns: [Size], query: [Letter]) -> Bool {
  every column in extra_columns {
    column < columns.other_count and any letter in query {
      columns.is_ideograph(letter) and columns.for_ideograph(letter).has(column)
    }
  }
}

spec fn Lane.has_columns(self, bit: Int, extra_columns: [Size], count: Int) -> Bool {
  every at in 0..min(count, extra_columns.size) {
    has_bit(@others.get(extra_columns[at]) else 0, bit)
  }
}

spec fn Shard.is_aimed_at(self, query: [Letter], probes: [Probe]) -> Bool {
  probes.size <= query.size and @blocks <= shard_blocks and every at, probe in probes {
    probe.bucket == @first_row + bucket_row(columns.bucket(query[at]), 0, @blocks)
      and probe.adjacent == @first_row + other_row(adjacent_column(query, at), 0, @blocks)
  }
}

// Each probe finds its letter's columns of this group of lanes.
spec fn are_probed(
  rows: [Row],
  block: Size,
  probes: [Probe],
  query: [Letter],
  group: [Lane],
) -> Bool {
  group.size == lanes and probes.size <= query.size and every i, probe in probes {
    probe.bucket + (block + 1) * per_bucket <= rows.size
      and probe.adjacent + block < rows.size
      and (every k in 0..lanes {
        rows[probe.adjacent + block][k] == group[k].others[adjacent_column(query, i)]
      })
      and every k in 0..lanes, column in 0..per_bucket {
        rows[probe.bucket + block * per_bucket + column][k]
          == group[k].by_bucket[columns.bucket(query[i])][column]
      }
  }
}

proof fn finds_rows(
  shard: Shard,
  rows: [Row],
  block: Size,
  probes: [Probe],
  extra_columns: [Size],
  query: [Letter],
) {
  require shard.first_row + shard.blocks * rows_per_block <= rows.size,
    shard.filled.size == shard.blocks * lanes
  require shard.is_in(rows[shard.first_row..shard.first_row + shard.blocks * rows_per_block])
  require block < shard.blocks,
    shard.is_aimed_at(query, probes),
    are_extra_columns(extra_columns, query)

  spec group = shard.filled[block * lanes..(block + 1) * lanes]
  claim are_probed(rows, block, probes, query, group)
  claim every column in extra_columns, k in 0..lanes {
    shard.first_row + other_row(column, block, shard.blocks) < rows.size
      and rows[shard.first_row + other_row(column, block, shard.blocks)][k]
        == group[k].others[column]
  }

  prove every column in 0..columns.other_count, k in 0..lanes {
    shard.first_row + other_row(column, block, shard.blocks) < rows.size
      and rows[shard.first_row + other_row(column, block, shard.blocks)][k]
        == group[k].others[column]
  }

  prove every i in 0..probes.size, k in 0..lanes {
    probes[i].adjacent + block < rows.size
      and rows[probes[i].adjacent + block][k] == group[k].others[adjacent_column(query, i)]
  }

  prove every i in 0..probes.size, k in 0..lanes, column in 0..per_bucket {
    probes[i].bucket + block * per_bucket + column < rows.size
      and rows[probes[i].bucket + block * per_bucket + column][k]
        == group[k].by_bucket[columns.bucket(query[i])][column]
  } by {
    in_bucket(group[k], columns.bucket(query[i]), column, block, shard.blocks)
  }
}

// Why a match gets through.

// The bits whose first `count` typed letters can all be placed by the end of that zone.
spec fn Lane.reached(self, query: [Letter], count: Int, zone: Int) -> u64 {
  decreases max(count, 0) + max(zone + 1, 0)

  if not (0 <= zone < zones) { return 0 }
  if not (0 < count <= query.size) { return u64.max_value() }
  @reached(query, count, zone - 1)
    | (@reached(query, count - 1, zone) & @by_bucket[columns.bucket(query[count - 1])][zone])
}

// What the columns say that the first `count` typed letters lose.
spec fn Lane.loss(self, bit: Int, query: [Letter], count: Int) -> Int {
  claim result >= 0

  if not (0 < count <= query.size) { return 0 }
  is_adjacent = has_bit(@others[adjacent_column(query, count - 1)], bit)
  starts_word = has_bit(@by_bucket[columns.bucket(query[count - 1])][columns.word_start], bit)
  if count == 1 { return survivors.first_loss(is_adjacent, starts_word) }
  @loss(bit, query, count - 1) + survivors.next_loss(is_adjacent, starts_word)
}

proof fn match_reaches(
  lane: Lane,
  bit: Int,
  query: [Letter],
  name: [Letter],
  count: Int,
  end: Int,
  zone: Int,
) {
  require 0 <= bit < 64, lane.has(bit, name), 0 <= count <= query.size, 0 <= end <= name.size
  require best_by(query, name, count, end) != no_score, zone_of(name.size, end - 1) <= zone < zones
  claim has_bit(lane.reached(query, count, zone), bit)
  decreases end + zone

  if count > 0 {
    if zone > zone_of(name.size, end - 1) {
      match_reaches(lane, bit, query, name, count, end, zone - 1)
    } else if best_at(query, name, count, end) == no_score {
      match_reaches(lane, bit, query, name, count, end - 1, zone)
    } else {
      match_reaches(lane, bit, query, name, count - 1, end - 1, zone)
      prove lane.has_letter(bit, name, end - 1)
    }
  }
}

proof fn blank_never_reaches(
  lane: Lane,
  first: Int,
  bit: Int,
  query: [Letter],
  count: Int,
  zone: Int,
) {
  require lane.is_blank_from(first), first <= bit < 64, 0 < count <= query.size
  claim not has_bit(lane.reached(query, count, zone), bit)
  decreases max(zone + 1, 0)

  if zone >= 0 {
    blank_never_reaches(lane, first, bit, query, count, zone - 1)
  }
}

proof fn loses_at_least(
  lane: Lane,
  bit: Int,
  query: [Letter],
  name: [Letter],
  count: Int,
  end: Int,
) {
  require lane.has(bit, name),
    0 <= count <= query.size,
    0 <= end,
    best_at(query, name, count, end) != no_score
  require query.size > 0, query[0].follows_gap(), name.size > 0, name[0].starts_word()
  claim best_at(query, name, count, end) <= perfect_for(query, count) - lane.loss(bit, query, count)
  decreases count

  if count > 0 {
    loses_at_least(
      lane,
      bit,
      query,
      name,
      count - 1,
      model.best_end(query, name, count - 1, end - 1),
    )
    prove lane.has_letter(bit, name, end - 1)
    if best_at(query, name, count - 1, end - 1) != no_score {
      loses_at_least(lane, bit, query, name, count - 1, end - 1)
    }
  }
}

proof fn start_loses_nothing(lane: Lane, bit: Int, query: [Letter], name: [Letter], count: Int) {
  require lane.has(bit, name),
    model.starts_with(query, name, count),
    name.size > 0,
    name[0].starts_word()
  claim lane.loss(bit, query, count) == 0

  if count > 0 {
    start_loses_nothing(lane, bit, query, name, count - 1)
    prove lane.has_letter(bit, name, count - 1)
      and adjacent_column(query, count - 1) == adjacent_column(name, count - 1)
  }
}

proof fn losses_rise(lane: Lane, bit: Int, query: [Letter], fewer: Int, count: Int) {
  require 0 <= fewer <= count <= query.size
  claim lane.loss(bit, query, fewer) <= lane.loss(bit, query, count)
  decreases count

  if fewer < count { losses_rise(lane, bit, query, fewer, count - 1) }
}

proof fn match_is_noted(
  notes: [u64; columns.block_notes],
  block: Int,
  query: [Letter],
  count: Int,
  name: [Letter],
) {
  require are_noted(notes, block, name), 0 <= count <= query.size
  claim best_score(query, name) == no_score or are_noted(notes, block, query[..count])

  if best_score(query, name) != no_score {
    prove every i in 0..count { has_bit(notes[columns.block_note(query[i])], block) } by {
      prove is_same(query[i], name[model.position_of(query, name, i)])
    }
  }
}

// A match is alive, and isn't said to lose more than it does.
spec fn is_kept(is_alive: Bool, loss: Int, query: [Letter], name: [Letter]) -> Bool {
  best_score(query, name) == no_score
    or (is_alive and min(loss, largest_loss) <= least_loss(query, name))
}

proof fn match_is_kept(
  lane: Lane,
  bit: Int,
  query: [Letter],
  name: [Letter],
  count: Int,
  extra_columns: [Size],
) {
  require 0 <= bit < 64,
    lane.has(bit, name),
    0 < count <= query.size,
    are_extra_columns(extra_columns, query),
    query[0].follows_gap(),
    name.size > 0,
    name[0].starts_word()
  claim is_kept(
    has_bit(lane.reached(query, count, zones - 1), bit)
      and lane.has_columns(bit, extra_columns, extra_columns.size),
    lane.loss(bit, query, count),
    query,
    name,
  )

  if best_score(query, name) != no_score {
    model.has_fewer(query, name, count, query.size, name.size)
    match_reaches(lane, bit, query, name, count, name.size, zones - 1)
    prove every i, letter in query {
      if columns.is_ideograph(letter) {
        every column in columns.for_ideograph(letter) { has_bit(lane.others[column], bit) }
      }
    } by {
      prove lane.has_letter(bit, name, model.position_of(query, name, i))
    }

    losses_rise(lane, bit, query, count, query.size)
    loses_at_least(
      lane,
      bit,
      query,
      name,
      query.size,
      model.best_end(query, name, query.size, name.size),
    )
    if name.size == query.size {
      model.whole_is_a_start(query, name, query.size)
      start_loses_nothing(lane, bit, query, name, query.size)
    }
  }
}

proof fn sifts_slot(
  shard: Shard,
  number: Size,
  rows: [Row],
  order: [Int],
  spellings: Spellings,
  block: Size,
  bit: Size,
  query: [Letter],
  count: Int,
  extra_columns: [Size],
) {
  require shard.is_number(number, rows, order, spellings),
    is_order_of(order, spellings),
    block < shard.blocks,
    bit < block_size
  require 0 < count <= query.size, are_extra_columns(extra_columns, query), query[0].follows_gap()

  spec lane = shard.filled[block * lanes + bit / 64]
  spec slot = number * shard_size + block * block_size + bit
  spec is_alive = has_bit(lane.reached(query, count, zones - 1), bit % 64)
    and lane.has_columns(bit % 64, extra_columns, extra_columns.size)
  claim if slot >= order.size {
    not is_alive
  } else {
    is_kept(is_alive, lane.loss(bit % 64, query, count), query, spellings.at(order[slot]).letters)
  }

  spec members = order[number * shard_size..min((number + 1) * shard_size, order.size)]
  if slot >= order.size {
    blank_never_reaches(
      lane,
      max(members.size - 64 * (block * lanes + bit / 64), 0),
      bit % 64,
      query,
      count,
      zones - 1,
    )
  } else {
    match_is_kept(lane, bit % 64, query, spellings.at(order[slot]).letters, count, extra_columns)
  }
}
