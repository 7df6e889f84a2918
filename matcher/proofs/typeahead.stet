// The terms and lemmas that tie a directory's records to its entries.

part of typeahead

// The records are the spellings of the entries from `first` up to `last`, apart from repeats.
spec fn are_packed(records: [Record], entries: [Entry], first: Int, last: Int) -> Bool {
  0 <= first <= last <= entries.size
    and (every record in records {
      first <= record.owner.place < last
        and entries[record.owner.place].has_spelling(record.text, record.owner.exact_fit)
    })
    and every place in first..last { has_entry(records, place, entries[place]) }
}

proof fn packs_join(
  early: [Record],
  late: [Record],
  both: [Record],
  by: Int,
  entries: [Entry],
  middle: Int,
  last: Int,
) {
  require are_packed(early, entries, 0, middle), are_packed(late, entries, middle, last)
  require both == early + late.map(record => spellings.moved(record, by))
  claim are_packed(both, entries, 0, last)
}

// The part has gone on from `before` with nothing but the entry's spellings.
spec fn only_adds(part: Part, before: [Record], place: Int, entry: Entry) -> Bool {
  records = part.packer.records
  part.place == place
    and before.is_prefix_of(records)
    and (every record in before { record.owner.place <= place })
    and every at in before.size..records.size {
      records[at].owner.place == place
        and entry.has_spelling(records[at].text, records[at].owner.exact_fit)
    }
}

spec fn has_all(part: Part, texts: [Text], fit: Fit) -> Bool {
  every text in texts { is_packed(part.packer.records, part.place, text, fit) }
}

spec fn has_entry(records: [Record], place: Int, entry: Entry) -> Bool {
  opaque

  every text: Text, fit: Fit {
    if entry.has_spelling(text, fit) { is_packed(records, place, text, fit) }
  }
}

proof fn packs_one_more(before: [Record], part: Part, entries: [Entry], first: Size, place: Size) {
  require are_packed(before, entries, first, place), place < entries.size
  require only_adds(part, before, place, entries[place]),
    has_entry(part.packer.records, place, entries[place])
  claim are_packed(part.packer.records, entries, first, place + 1)
}

spec fn standing_of(candidate: Candidate) -> Standing {
  Standing {
    level: candidate.fit.level,
    score: candidate.score,
    is_near: candidate.is_near(),
    place: candidate.place,
  }
}

spec fn Directory.shows(self, hit: Hit, candidate: Candidate, typed: Str) -> Bool {
  query = letters_in(typed)
  @standing(hit) == standing_of(candidate)
    and if candidate.left_out is some(at) {
      @is_near(hit, typed, at)
    } else {
      @is_true(hit, query) and highlights.spell(hit.highlights, hit.matched, query)
    }
}

spec fn Directory.shows_all(self, hits: [Hit], best: Shortlist) -> Bool {
  hits.size == best.ranked.size
    and every rank, hit in hits { @standing(hit) == standing_of(best.ranked[rank]) }
}

// Just the places that should be lifted are, and each has been offered that way.
spec fn Directory.has_lifted(self, query: [Letter], forgive_slip: Bool, best: Shortlist) -> Bool {
  (every kept in best.ranked { kept.is_lifted == @lifts(query, kept.place) })
    and every place: Size {
      if @lifts(query, place) {
        featured.has_lifted(@index.spellings, query, forgive_slip, place, best)
      }
    }
}

// The same as `lifts`, but by the packed spellings and not the entries.
spec fn Directory.index_lifts(self, query: [Letter], place: Size) -> Bool {
  @index.featured.lifts(@index.spellings, query, place)
}

proof fn lifts_alike(directory: Directory, query: [Letter], place: Size) {
  claim directory.lifts(query, place) == directory.index_lifts(query, place)

  spec all = directory.index.spellings
  prove every spelling: Size {
    if query.size > 0
        and directory.index.featured.places.has(place)
        and featured.is_lifting(all, query, place, spelling) {
      directory.lifts(query, place)
    }
  } by {
    spellings.is_listed(all, spelling)
  }

  if directory.entries.get(place) is some(entry) and entry.is_featured and query.size > 0 {
    prove every text: Text {
      if entry.has_spelling(text, :whole_name)
          and model.starts_with(query, letters_in(text), query.size) {
        directory.index_lifts(query, place)
      }
    } by {
      if all.records.first_where(
        record => parts.stands_for(record, place, letters_in(text), :whole_name)
      ) is some(record) {
        spellings.is_at_its_address(all, record)
      }
    }
  }
}

proof fn lifts_exactly(directory: Directory, query: Query, forgive_slip: Bool, best: Shortlist) {
  require directory.index.featured.allows(
    directory.index.spellings, query.typed, forgive_slip, best,
  )
  require every place: Size {
    if directory.index_lifts(query.typed, place) {
      featured.has_lifted(directory.index.spellings, query.typed, forgive_slip, place, best)
    }
  }

  claim directory.has_lifted(query.typed, forgive_slip, best)

  prove every place: Size {
    directory.lifts(query.typed, place) == directory.index_lifts(query.typed, place)
  } by {
    lifts_alike(directory, query.typed, place)
  }

  // A match that was offered again as lifted outranks itself as it was.
  prove every kept in best.ranked {
    if directory.index_lifts(query.typed, kept.place) { kept.is_lifted }
  } by {
    prove featured.is_settled_as_lifted(
      best,
      plain_match(directory.index.spellings, query.typed, kept.left_out, kept.spelling),
    )
  }
}

proof fn is_plain(
  directory: Directory,
  query: Query,
  forgive_slip: Bool,
  best: Shortlist,
  hits: [Hit],
) {
  require not query.is_near(), directory.has_lifted(query.letters, forgive_slip, best)
  require query.letters.size == 0 or directory.index.is_complete(query, best),
    directory.shows_all(hits, best)
  claim directory.misses_nothing(hits, best.limit, query.letters)

  prove every place: Size, text: Text, fit: Fit {
    directory.considers(hits, best.limit, query.letters, place, text, fit)
  } by {
    if directory.entries.get(place) is some(entry)
        and entry.has_spelling(text, fit)
        and query.letters.size > 0 {
      finds_spelling(directory, query, forgive_slip, best, hits, place, text, fit)
    }
  }
}

proof fn finds_spelling(
  directory: Directory,
  query: Query,
  forgive_slip: Bool,
  best: Shortlist,
  hits: [Hit],
  place: Size,
  text: Text,
  fit: Fit,
) {
  require not query.is_near(),
    directory.index.is_complete(query, best),
    directory.has_lifted(query.letters, forgive_slip, best),
    directory.shows_all(hits, best)
  require place < directory.entries.size, directory.entries[place].has_spelling(text, fit)
  claim if plain_standing(query.letters, text, fit, place) is some(found) {
    directory.accounts_for(hits, best.limit, query.letters, found)
  }

  spec all = directory.index.spellings
  if plain_standing(query.letters, text, fit, place) is some(found) {
    prove has_entry(all.records, place, directory.entries[place])
      and is_packed(all.records, place, text, fit)
    if all.records.first_where(record => parts.stands_for(record, place, letters_in(text), fit))
        is some(record) {
      spellings.is_at_its_address(all, record)
      spec candidate = directory.index.candidate(query, record.address)
      prove if directory.lifts(query.letters, place) {
        featured.is_settled_as_lifted(best, candidate)
      }

      lists_it(directory, query.letters, best, hits, candidate, found)
    }
  }
}

proof fn is_forgiving(directory: Directory, query: [Letter], best: Shortlist, hits: [Hit]) {
  require every at in 0..query.size { directory.index.forgives(query, at, best) }
  require directory.has_lifted(query, true, best), directory.shows_all(hits, best)
  claim directory.misses_nothing_near(hits, best.limit, query)

  prove every place: Size, text: Text, at: Size {
    directory.considers_near(hits, best.limit, query, place, text, at)
  } by {
    if directory.entries.get(place) is some(entry)
        and entry.has_spelling(text, :whole_name)
        and at < query.size {
      finds_name(directory, query, best, hits, place, text, at)
    }
  }
}

proof fn finds_name(
  directory: Directory,
  query: [Letter],
  best: Shortlist,
  hits: [Hit],
  place: Size,
  text: Text,
  at: Size,
) {
  require directory.index.forgives(query, at, best),
    directory.has_lifted(query, true, best),
    directory.shows_all(hits, best)
  require place < directory.entries.size, directory.entries[place].has_spelling(text, :whole_name)
  claim if near_standing(query, at, text, place) is some(found) {
    directory.accounts_for(hits, best.limit, query, found)
  }

  spec all = directory.index.spellings
  if near_standing(query, at, text, place) is some(found) {
    prove has_entry(all.records, place, directory.entries[place])
      and is_packed(all.records, place, text, :whole_name)
    if all.records.first_where(
      record => parts.stands_for(record, place, letters_in(text), :whole_name)
    ) is some(record) {
      spellings.is_at_its_address(all, record)
      spec candidate = plain_match(directory.index.spellings, query, at, record.address)
      lists_it(directory, query, best, hits, candidate, found)
    }
  }
}

proof fn lists_it(
  directory: Directory,
  query: [Letter],
  best: Shortlist,
  hits: [Hit],
  candidate: Candidate,
  found: Standing,
) {
  require best.accounts_for(Candidate {
    ..candidate,
    is_lifted: directory.lifts(query, candidate.place),
  }),
    found.place == candidate.place,
    not found.is_before(standing_of(candidate))
  require directory.shows_all(hits, best)
  require every kept in best.ranked { kept.is_lifted == directory.lifts(query, kept.place) }
  claim directory.accounts_for(hits, best.limit, query, found)
}

proof fn codes_lead(directory: Directory, query: [Letter], hits: [Hit], limit: Size) {
  require directory.misses_nothing(hits, limit, query),
    every hit in hits { hit.fit is :partial or directory.is_true(hit, query) }
  claim every entry in directory.entries {
    if entry.has_code(query) {
      (any hit in hits { hit.id == entry.id and hit.fit is :airport_or_flight })
        or (hits.size == limit and every hit in hits { hit.fit is :airport_or_flight })
    }
  }

  claim every hit in hits {
    if hit.fit is :airport_or_flight {
      any entry in directory.entries { entry.id == hit.id and entry.has_code(query) }
    }
  }

  prove every text: Text {
    has_same_letters(query, text)
      == (0 < query.size
        and query.size == letters_in(text).size
        and best_score(query, letters_in(text)) != no_score)
  } by {
    if query.size == letters_in(text).size {
      model.whole_is_a_start(query, letters_in(text), query.size)
    }
  }

  prove every place in 0..directory.entries.size, code: Text {
    if directory.entries[place].has_spelling(code, :airport_or_flight)
        and has_same_letters(query, code) {
      directory.accounts_for(hits, limit, query, Standing {
        level: Fit.airport_or_flight.level,
        score: best_score(query, letters_in(code)),
        is_near: false,
        place,
      })
    }
  } by {
    prove directory.considers(hits, limit, query, place, code, :airport_or_flight)
  }
}

// What a search claims of its list, whether or not it forgives.
spec fn Directory.is_ranking(self, hits: [Hit], limit: Size, query: [Letter]) -> Bool {
  hits.size <= limit
    and (every i in 0..hits.size, j in i + 1..hits.size {
      @standing(hits[i]).place != @standing(hits[j]).place
        and @is_ahead(query, @standing(hits[i]), @standing(hits[j]))
    })
    and (every hit in hits { hit.fit is :partial or @is_true(hit, query) })
    and @misses_nothing(hits, limit, query)
}

proof fn whole_hits_agree(
  directory: Directory,
  query: [Letter],
  limit: Size,
  hits: [Hit],
  others: [Hit],
) {
  require directory.is_ranking(hits, limit, query), directory.is_ranking(others, limit, query)
  claim keeps_whole_hits(hits, others)

  prove every rank, hit in hits {
    if hit.fit is not :partial {
      rank < others.size
        and directory.standing(others[rank]) == directory.standing(hit)
        and others[rank].id == hit.id
    }
  } by {
    keeps_its_rank(directory, query, limit, hits, others, rank)
  }
}

// Forgiving may reorder the lifted hits ahead of a whole one, so this has to count them.
proof fn keeps_its_rank(
  directory: Directory,
  query: [Letter],
  limit: Size,
  hits: [Hit],
  others: [Hit],
  rank: Int,
) {
  require directory.is_ranking(hits, limit, query), directory.is_ranking(others, limit, query)
  require 0 <= rank < hits.size, hits[rank].fit is not :partial

  spec found = directory.standing(hits[rank])
  claim rank < others.size and directory.standing(others[rank]) == found

  accounts_for_hit(directory, query, limit, others, hits[rank])
  if others.find_where(
    other => directory.standing(other).place == found.place
      and not directory.is_ahead(query, found, directory.standing(other))
  ) is some(at) {
    accounts_for_hit(directory, query, limit, hits, others[at])
    prove directory.standing(others[at]) == found
    no_more_ahead(directory, query, limit, hits, others, rank, at)
    no_more_ahead(directory, query, limit, others, hits, at, rank)
  } else {
    no_more_ahead(directory, query, limit, hits, others, rank, limit)
  }
}

proof fn accounts_for_hit(
  directory: Directory,
  query: [Letter],
  limit: Size,
  hits: [Hit],
  hit: Hit,
) {
  require directory.misses_nothing(hits, limit, query), directory.is_true(hit, query)
  claim directory.accounts_for(hits, limit, query, directory.standing(hit))

  prove every fit: Fit {
    directory.considers(hits, limit, query, directory.standing(hit).place, hit.matched, fit)
  }
}

spec fn Directory.rank_of(self, hits: [Hit], place: Int) -> Int {
  hits.find_where(hit => @standing(hit).place == place) else -1
}

// The other list can't have more hits ahead of a whole one than its own list has.
proof fn no_more_ahead(
  directory: Directory,
  query: [Letter],
  limit: Size,
  hits: [Hit],
  others: [Hit],
  rank: Int,
  count: Int,
) {
  require directory.is_ranking(hits, limit, query), directory.is_ranking(others, limit, query)
  require 0 <= rank < hits.size, hits[rank].fit is not :partial, 0 <= count <= others.size
  require every at in 0..count {
    directory.is_ahead(query, directory.standing(others[at]), directory.standing(hits[rank]))
  }

  claim count <= rank

  spec ranks =
    others[..count].map(other => directory.rank_of(hits, directory.standing(other).place))
  prove every at in 0..count {
    0 <= ranks[at] < rank
      and directory.standing(hits[ranks[at]]).place == directory.standing(others[at]).place
  } by {
    is_ahead_in_both(directory, query, limit, hits, rank, others[at])
  }

  pigeonhole_in_range(ranks, earlier => earlier, 0, rank)
}

// What's ahead of a whole hit is whole or lifted, and neither depends on forgiving.
proof fn is_ahead_in_both(
  directory: Directory,
  query: [Letter],
  limit: Size,
  hits: [Hit],
  rank: Int,
  other: Hit,
) {
  require directory.is_ranking(hits, limit, query),
    0 <= rank < hits.size,
    hits[rank].fit is not :partial
  require other.fit is :partial or directory.is_true(other, query)
  require directory.is_ahead(query, directory.standing(other), directory.standing(hits[rank]))

  spec place = directory.standing(other).place
  claim 0 <= directory.rank_of(hits, place) < rank

  if other.fit is :partial {
    prove every text: Text {
      if query.size > 0
          and directory.entries[place].has_spelling(text, :whole_name)
          and model.starts_with(query, letters_in(text), query.size) {
        0 <= directory.rank_of(hits, place) < rank
      }
    } by {
      model.a_start_matches(query, letters_in(text))
      prove directory.considers(hits, limit, query, place, text, :whole_name)
      if plain_standing(query, text, :whole_name, place) is some(found) {
        is_listed_earlier(directory, query, limit, hits, rank, found)
      }
    }
  } else {
    accounts_for_hit(directory, query, limit, hits, other)
    is_listed_earlier(directory, query, limit, hits, rank, directory.standing(other))
  }
}

proof fn is_listed_earlier(
  directory: Directory,
  query: [Letter],
  limit: Size,
  hits: [Hit],
  rank: Int,
  found: Standing,
) {
  require directory.is_ranking(hits, limit, query),
    directory.accounts_for(hits, limit, query, found)
  require 0 <= rank < hits.size, directory.is_ahead(query, found, directory.standing(hits[rank]))
  claim 0 <= directory.rank_of(hits, found.place) < rank
}

spec fn Directory.is_hit(self, hit: Hit, typed: Str, forgive_slip: Bool) -> Bool {
  @is_true(hit, letters_in(typed))
    or (forgive_slip and any at in 0..letters_in(typed).size { @is_near(hit, typed, at) })
}

// What a search claims of its list, near matches and all.
spec fn Directory.is_answer(
  self,
  hits: [Hit],
  limit: Size,
  typed: Str,
  forgive_slip: Bool,
) -> Bool {
  @is_ranking(hits, limit, letters_in(typed))
    and (every hit in hits { @is_hit(hit, typed, forgive_slip) })
    and (not forgive_slip or @misses_nothing_near(hits, limit, letters_in(typed)))
}

// A list accounts for the hits of another, whatever its limit and whatever its directory features.
proof fn accounts_for_any_hit(
  source: Directory,
  directory: Directory,
  typed: Str,
  forgive_slip: Bool,
  hits: [Hit],
  limit: Size,
  hit: Hit,
) {
  require source.has_entries_of(directory), source.is_hit(hit, typed, forgive_slip)
  require directory.is_answer(hits, limit, typed, forgive_slip)

  spec (query, found) = (letters_in(typed), source.standing(hit))
  claim directory.accounts_for(hits, limit, query, found)

  prove every fit: Fit {
    source.entries[found.place].has_spelling(hit.matched, fit)
        == directory.entries[found.place].has_spelling(hit.matched, fit)
      and directory.considers(hits, limit, query, found.place, hit.matched, fit)
  }

  prove every at in 0..query.size {
    if forgive_slip and source.is_near(hit, typed, at) {
      directory.accounts_for(hits, limit, query, found)
    }
  } by {
    prove directory.considers_near(hits, limit, query, found.place, hit.matched, at)
  }
}

proof fn starts_agree(
  directory: Directory,
  typed: Str,
  forgive_slip: Bool,
  shorter: [Hit],
  limit: Size,
  longer: [Hit],
  longer_limit: Size,
  count: Size,
) {
  require directory.is_answer(shorter, limit, typed, forgive_slip)
  require directory.is_answer(longer, longer_limit, typed, forgive_slip),
    count <= limit <= longer_limit
  claim directory.start_alike(shorter, longer, count)

  if count > 0 {
    starts_agree(directory, typed, forgive_slip, shorter, limit, longer, longer_limit, count - 1)
    is_no_worse(directory, typed, forgive_slip, shorter, limit, longer, longer_limit, count - 1)
    is_no_worse(directory, typed, forgive_slip, longer, longer_limit, shorter, limit, count - 1)
  }
}

spec fn Directory.start_alike(self, hits: [Hit], others: [Hit], count: Int) -> Bool {
  min(hits.size, count) == min(others.size, count)
    and every rank in 0..min(hits.size, count) { @standing(hits[rank]) == @standing(others[rank]) }
}

// The other list has to account for the hit, and can't do so with the hits that come before it.
proof fn is_no_worse(
  directory: Directory,
  typed: Str,
  forgive_slip: Bool,
  hits: [Hit],
  limit: Size,
  others: [Hit],
  other_limit: Size,
  rank: Size,
) {
  require directory.is_answer(hits, limit, typed, forgive_slip)
  require directory.is_answer(others, other_limit, typed, forgive_slip)
  require rank < other_limit, directory.start_alike(hits, others, rank)
  claim if rank < hits.size {
    rank < others.size
      and not directory.is_ahead(
        letters_in(typed),
        directory.standing(hits[rank]),
        directory.standing(others[rank]),
      )
  }

  if rank < hits.size {
    accounts_for_any_hit(directory, directory, typed, forgive_slip, others, other_limit, hits[rank])
  }
}

// The other list accounts for each hit, and a place stands alike in both.
proof fn lists_agree(
  one: Directory,
  other: Directory,
  typed: Str,
  forgive_slip: Bool,
  limit: Size,
  hits: [Hit],
  others: [Hit],
) {
  require one.has_entries_of(other)
  require one.is_answer(hits, limit, typed, forgive_slip),
    other.is_answer(others, limit, typed, forgive_slip)

  claim every hit in hits {
    other.accounts_for(others, limit, letters_in(typed), one.standing(hit))
  } by {
    accounts_for_any_hit(one, other, typed, forgive_slip, others, limit, hit)
  }

  claim every i in 0..hits.size, a in 0..others.size {
    if hits[i].id == others[a].id { one.standing(hits[i]) == other.standing(others[a]) }
  } by {
    twins_stand_alike(one, other, typed, forgive_slip, limit, hits, others, i, a)
  }
}

proof fn twins_stand_alike(
  one: Directory,
  other: Directory,
  typed: Str,
  forgive_slip: Bool,
  limit: Size,
  hits: [Hit],
  others: [Hit],
  rank: Size,
  other_rank: Size,
) {
  require one.has_entries_of(other),
    rank < hits.size,
    other_rank < others.size,
    hits[rank].id == others[other_rank].id
  require one.is_answer(hits, limit, typed, forgive_slip),
    other.is_answer(others, limit, typed, forgive_slip)
  claim one.standing(hits[rank]) == other.standing(others[other_rank])

  accounts_for_any_hit(one, other, typed, forgive_slip, others, limit, hits[rank])
  accounts_for_any_hit(other, one, typed, forgive_slip, hits, limit, others[other_rank])
}
