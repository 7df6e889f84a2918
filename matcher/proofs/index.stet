// The terms and lemmas that show that each spelling that a search skips is already settled.

part of index

spec fn Index.has_exact_matches(self, query: Query, shortlist: Shortlist) -> Bool {
  every spelling: Size {
    if @spellings.has(spelling) and @candidate(query, spelling).fit is not :partial {
      @is_settled(query, shortlist, spelling)
    }
  }
}

// Common starts.

spec fn Index.lists_leaders(self, query: Query, shortlist: Shortlist, leaders: [Int]) -> Bool {
  not query.is_near()
    and shortlist.ranked.size <= leaders.size
    and every rank, kept in shortlist.ranked {
      kept.spelling == leaders[rank]
        and kept == @candidate(query, kept.spelling)
        and kept.score == query.perfect
        and model.starts_perfectly(
          query.letters,
          @spellings.at(kept.spelling).letters,
          query.letters.size,
        )
    }
}

proof fn next_leader(index: Index, query: Query, shortlist: Shortlist, leaders: [Int]) {
  require starts.are_leaders(leaders, index.spellings, query.letters.size),
    index.lists_leaders(query, shortlist, leaders),
    shortlist.ranked.size < leader_count
  require model.starts_perfectly(
    query.letters,
    index.spellings.at(leaders[shortlist.ranked.size]).letters,
    query.letters.size,
  )

  spec next = index.candidate(query, leaders[shortlist.ranked.size])
  claim next.score == query.perfect
    and every kept in shortlist.ranked { kept.outranks(next) and kept.place != next.place }

  spec name = index.spellings.at(next.spelling).letters
  model.only_a_start_is_perfect(query.letters, name, query.letters.size, name.size)
}

spec fn Index.is_settled_by_leaders(
  self,
  query: Query,
  shortlist: Shortlist,
  spelling: Size,
) -> Bool {
  @is_settled(query, shortlist, spelling)
    or (shortlist.limit > leader_count
      and (@candidate(query, spelling).fit is :partial
        or every kept in shortlist.ranked { kept.fit is not :partial }))
}

proof fn leaders_settle(
  index: Index,
  query: Query,
  shortlist: Shortlist,
  leaders: [Int],
  spelling: Size,
) {
  require starts.are_leaders(leaders, index.spellings, query.letters.size),
    index.lists_leaders(query, shortlist, leaders)
  require 0 < shortlist.ranked.size,
    shortlist.ranked.size == min(shortlist.limit, leader_count),
    index.spellings.has(spelling),
    query.letters.size > 0
  claim index.is_settled_by_leaders(query, shortlist, spelling)

  spec (name, size) = (index.spellings.at(spelling).letters, query.letters.size)
  spec found = index.candidate(query, spelling)
  model.at_most_perfect(query.letters, name, size, name.size)
  model.only_a_start_is_perfect(query.letters, name, size, name.size)
  if name.size == size { model.whole_is_a_start(query.letters, name, size) }

  if model.starts_with(query.letters, name, size) {
    prove shortlist.ranked[0].spelling == leaders[0]
    prove starts.share_start(index.spellings.at(leaders[0]).letters, name, size)
    prove starts.is_led(leaders, index.spellings, spelling, size)
    spec led = starts.as_start(index.spellings, spelling, size)
    if leaders.find_where(
      leader => index.spellings.has(leader)
        and index.spellings.at(leader).owner.place == led.place
        and not led.outranks(starts.as_start(index.spellings, leader, size))
    ) is some(rank) {
      if rank < shortlist.ranked.size {
        prove shortlist.ranked[rank].place == found.place
          and not found.outranks(shortlist.ranked[rank])
      } else {
        prove every i, kept in shortlist.ranked {
          starts.as_start(index.spellings, leaders[i], size)
              .outranks(starts.as_start(index.spellings, leaders[rank], size))
            and kept.outranks(found)
        }
      }
    } else {
      prove every i, kept in shortlist.ranked {
        starts.as_start(index.spellings, leaders[i], size).outranks(led) and kept.outranks(found)
      }
    }
  } else if found.score != no_score {
    prove every kept in shortlist.ranked { kept.outranks(found) }
  }
}

// The bar.

// What the query's letters earn, before the cost of a slip.
spec fn Index.earned(self, query: Query, spelling: Size) -> Int {
  best_score(query.letters, @spellings.at(spelling).letters)
}

spec fn Index.is_fair(self, query: Query, shortlist: Shortlist, bar: Bar) -> Bool {
  every spelling: Size {
    if @spellings.has(spelling)
        and @candidate(query, spelling).fit is :partial
        and bar.keeps_out(spelling, @earned(query, spelling)) {
      @is_settled(query, shortlist, spelling)
    }
  }
}

proof fn bar_is_fair(index: Index, query: Query, shortlist: Shortlist, bar: Bar) {
  require index.is_true(query, shortlist), bar == query.bar(shortlist)
  claim bar.score >= 0 and index.is_fair(query, shortlist, bar)

  // The bar compares addresses, where the list compares places. Those are in the same order.
  prove every spelling in 0..1 << 48, kept in shortlist.ranked {
    if index.spellings.has(spelling) and kept.spelling <= spelling {
      kept.place <= index.candidate(query, spelling).place
    }
  }
}

proof fn none_clears(index: Index, query: Query, shortlist: Shortlist) {
  require index.is_true(query, shortlist),
    query.is_near(),
    query.perfect < query.bar(shortlist).score
  claim index.is_complete(query, shortlist)

  // The bar keeps out even a perfect match, and nothing earns more than one.
  bar_is_fair(index, query, shortlist, query.bar(shortlist))
  prove every spelling: Size { index.earned(query, spelling) <= query.perfect } by {
    spec name = index.spellings.at(spelling).letters
    model.at_most_perfect(query.letters, name, query.letters.size, name.size)
  }
}

// The bands.

spec fn Index.spelling_in(self, slot: Int) -> Size {
  (@sieve.order.items.get(slot) else 0).clamp(0, 1 << 56)
}

spec fn Index.least_loss(self, query: Query, slot: Int) -> Int {
  opaque

  claim result <= largest_loss

  sieve.least_loss(query.letters, @spellings.at(@spelling_in(slot)).letters)
}

// It's in a band from `least_loss` on. If that's the one up to `band_end`, its turn is still to
// come.
spec fn is_waiting(
  survivors: Survivors,
  slot: Int,
  loss: Int,
  least_loss: Int,
  band_end: Int,
) -> Bool {
  loss >= least_loss
    and survivors.has(slot, loss, false)
    and (loss > band_end or survivors.has(slot, loss, true))
}

// Each spelling is settled, or waiting, or in the batch.
spec fn Index.are_in_hand(
  self,
  query: Query,
  shortlist: Shortlist,
  survivors: Survivors,
  least_loss: Int,
  band_end: Int,
  batch: [Size],
) -> Bool {
  survivors.are_below(@sieve.order.size) and every slot in 0..@sieve.order.size {
    @is_settled(query, shortlist, @spelling_in(slot))
      or is_waiting(survivors, slot, @least_loss(query, slot), least_loss, band_end)
      or batch.has(@spelling_in(slot))
  }
}

spec fn Index.are_waiting(
  self,
  query: Query,
  shortlist: Shortlist,
  survivors: Survivors,
  least_loss: Int,
  band_end: Int,
) -> Bool {
  @are_in_hand(query, shortlist, survivors, least_loss, band_end, [])
}

// What loses more than the slack is settled, and so is a tie that's past the cutoff.
spec fn Index.has_no_hope(
  self,
  query: Query,
  shortlist: Shortlist,
  slack: Int,
  cutoff: Size?,
) -> Bool {
  every slot in 0..@sieve.order.size {
    if @least_loss(query, slot) > slack
        or survivors.is_late_tie(
          @sieve.order.items,
          slot,
          @least_loss(query, slot),
          slack,
          cutoff,
        ) {
      @is_settled(query, shortlist, @spelling_in(slot))
    }
  }
}

proof fn hopeless_are_settled(
  index: Index,
  query: Query,
  shortlist: Shortlist,
  survivors: Survivors,
  bar: Bar,
  least_loss: Int,
  band_end: Int,
) {
  require index.is_fair(query, shortlist, bar),
    index.are_waiting(query, shortlist, survivors, least_loss, band_end)
  require least_loss > 0 or index.has_exact_matches(query, shortlist)
  claim index.has_no_hope(query, shortlist, query.perfect - bar.score, bar.spelling)

  prove every slot in 0..index.sieve.order.size {
    index.spellings.has(index.spelling_in(slot))
      and index.least_loss(query, slot)
        <= query.perfect - index.earned(query, index.spelling_in(slot))
  } by {
    spec name = index.spellings.at(index.spelling_in(slot)).letters
    model.at_most_perfect(query.letters, name, query.letters.size, name.size)
  }
}

proof fn none_waiting(
  index: Index,
  query: Query,
  shortlist: Shortlist,
  survivors: Survivors,
  least_loss: Int,
  band_end: Int,
) {
  require index.are_waiting(query, shortlist, survivors, least_loss, band_end)
  require every slot in 0..index.sieve.order.size {
    index.is_settled(query, shortlist, index.spelling_in(slot))
      or not is_waiting(survivors, slot, index.least_loss(query, slot), least_loss, band_end)
  }

  claim index.is_complete(query, shortlist)
}

proof fn band_begins(
  index: Index,
  query: Query,
  shortlist: Shortlist,
  before: Survivors,
  survivors: Survivors,
  least_loss: Int,
  band_end: Int,
) {
  require index.are_waiting(query, shortlist, before, least_loss, -1),
    survivors.are_below(index.sieve.order.size),
    least_loss >= 0
  require every slot: Size, most: Int {
    if before.has(slot, most, false) {
      survivors.has(slot, most, false) and survivors.has(slot, most, true)
    }
  }

  claim index.are_waiting(query, shortlist, survivors, least_loss, band_end)
}

proof fn batch_is_taken(
  index: Index,
  query: Query,
  shortlist: Shortlist,
  before: Survivors,
  after: Survivors,
  least_loss: Int,
  band_end: Int,
  slack: Int,
  cutoff: Size?,
  batch: [Size],
) {
  require index.are_waiting(query, shortlist, before, least_loss, band_end),
    after.are_below(index.sieve.order.size),
    least_loss >= 0
  require index.has_no_hope(query, shortlist, slack, cutoff), cutoff is none or slack <= band_end
  require after.goes_on(before, index.sieve.order.items, min(slack, band_end), cutoff, batch)
  claim index.are_in_hand(query, shortlist, after, least_loss, band_end, batch)
}

proof fn band_ends_well(
  index: Index,
  query: Query,
  shortlist: Shortlist,
  survivors: Survivors,
  least_loss: Int,
  band_end: Int,
) {
  require index.are_waiting(query, shortlist, survivors, least_loss, band_end),
    0 <= band_end,
    0 <= least_loss,
    every slot: Size, most: Int { not survivors.has(slot, most, true) }
  claim index.are_waiting(query, shortlist, survivors, band_end + 1, -1)
}

proof fn batch_is_settled(
  index: Index,
  query: Query,
  before: Shortlist,
  shortlist: Shortlist,
  survivors: Survivors,
  least_loss: Int,
  band_end: Int,
  batch: [Size],
) {
  require index.are_in_hand(query, before, survivors, least_loss, band_end, batch),
    goes_on(before, shortlist)
  require every spelling in batch { index.is_settled(query, shortlist, spelling) }
  claim index.are_waiting(query, shortlist, survivors, least_loss, band_end)
}
