// The terms and lemmas that tie a directory's records to its entries.

part of typeahead

// The records are the spellings of the entries from `first` up to `last`, apart from repeats.
spec fn are_packed(records: [Record], entries: [Entry], first: Int, last: Int) -> Bool {
  0 <= first <= last <= entries.size
    and (every record in records {
      first <= record.owner.place < last
        and entries[record.owner.place].has_spelling(record.text, record.owner.exact_fit)
    })
    and every place in first..last { has_entry(records, place, entries[place]) }
}

proof fn packs_join(
  early: [Record],
  late: [Record],
  both: [Record],
  by: Int,
  entries: [Entry],
  middle: Int,
  last: Int,
) {
  require are_packed(early, entries, 0, middle), are_packed(late, entries, middle, last)
  require both == early + late.map(record => spellings.moved(record, by))
  claim are_packed(both, entries, 0, last)
}

// The part has gone on from `before` with nothing but the entry's spellings.
spec fn only_adds(part: Part, before: [Record], place: Int, entry: Entry) -> Bool {
  records = part.packer.records
  part.place == place
    and before.is_prefix_of(records)
    and (every record in before { record.owner.place <= place })
    and every at in before.size..records.size {
      records[at].owner.place == place
        and entry.has_spelling(records[at].text, records[at].owner.exact_fit)
    }
}

spec fn has_all(part: Part, texts: [Text], fit: Fit) -> Bool {
  every text in texts { is_packed(part.packer.records, part.place, text, fit) }
}

spec fn has_entry(records: [Record], place: Int, entry: Entry) -> Bool {
  opaque

  every text: Text, fit: Fit {
    if entry.has_spelling(text, fit) { is_packed(records, place, text, fit) }
  }
}

proof fn packs_one_more(before: [Record], part: Part, entries: [Entry], first: Size, place: Size) {
  require are_packed(before, entries, first, place), place < entries.size
  require only_adds(part, before, place, entries[place]),
    has_entry(part.packer.records, place, entries[place])
  claim are_packed(part.packer.records, entries, first, place + 1)
}

spec fn standing_of(candidate: Candidate) -> Standing {
  Standing {
    level: candidate.fit.level,
    score: candidate.score,
    is_near: candidate.is_near(),
    place: candidate.place,
  }
}

spec fn Directory.shows(self, hit: Hit, candidate: Candidate, typed: Str) -> Bool {
  query = letters_in(typed)
  @standing(hit) == standing_of(candidate)
    and if candidate.left_out is some(at) {
      @is_near(hit, typed, at)
    } else {
      @is_true(hit, query) and highlights.spell(hit.highlights, hit.matched, query)
    }
}

spec fn Directory.shows_all(self, hits: [Hit], best: Shortlist) -> Bool {
  hits.size == best.ranked.size
    and every rank, hit in hits { @standing(hit) == standing_of(best.ranked[rank]) }
}

proof fn is_plain(directory: Directory, query: Query, best: Shortlist, hits: [Hit]) {
  require not query.is_near()
  require query.letters.size == 0 or directory.index.is_complete(query, best),
    directory.shows_all(hits, best)
  claim directory.misses_nothing(hits, best.limit, query.letters)

  prove every place: Size, text: Text, fit: Fit {
    directory.considers(hits, best.limit, query.letters, place, text, fit)
  } by {
    if directory.entries.get(place) is some(entry)
        and entry.has_spelling(text, fit)
        and query.letters.size > 0 {
      finds_spelling(directory, query, best, hits, place, text, fit)
    }
  }
}

proof fn finds_spelling(
  directory: Directory,
  query: Query,
  best: Shortlist,
  hits: [Hit],
  place: Size,
  text: Text,
  fit: Fit,
) {
  require not query.is_near(),
    directory.index.is_complete(query, best),
    directory.shows_all(hits, best)
  require place < directory.entries.size, directory.entries[place].has_spelling(text, fit)
  claim if plain_standing(query.letters, text, fit, place) is some(found) {
    directory.accounts_for(hits, best.limit, found)
  }

  spec all = directory.index.spellings
  if plain_standing(query.letters, text, fit, place) is some(found) {
    prove has_entry(all.records, place, directory.entries[place])
      and is_packed(all.records, place, text, fit)
    if all.records.first_where(record => parts.stands_for(record, place, letters_in(text), fit))
        is some(record) {
      spellings.is_at_its_address(all, record)
      lists_it(directory, best, hits, directory.index.candidate(query, record.address), found)
    }
  }
}

proof fn is_forgiving(directory: Directory, query: [Letter], best: Shortlist, hits: [Hit]) {
  require every at in 0..query.size { directory.index.forgives(query, at, best) }
  require directory.shows_all(hits, best)
  claim directory.misses_nothing_near(hits, best.limit, query)

  prove every place: Size, text: Text, at: Size {
    directory.considers_near(hits, best.limit, query, place, text, at)
  } by {
    if directory.entries.get(place) is some(entry)
        and entry.has_spelling(text, :whole_name)
        and at < query.size {
      finds_name(directory, query, best, hits, place, text, at)
    }
  }
}

proof fn finds_name(
  directory: Directory,
  query: [Letter],
  best: Shortlist,
  hits: [Hit],
  place: Size,
  text: Text,
  at: Size,
) {
  require directory.index.forgives(query, at, best), directory.shows_all(hits, best)
  require place < directory.entries.size, directory.entries[place].has_spelling(text, :whole_name)
  claim if near_standing(query, at, text, place) is some(found) {
    directory.accounts_for(hits, best.limit, found)
  }

  spec all = directory.index.spellings
  if near_standing(query, at, text, place) is some(found) {
    prove has_entry(all.records, place, directory.entries[place])
      and is_packed(all.records, place, text, :whole_name)
    if all.records.first_where(
      record => parts.stands_for(record, place, letters_in(text), :whole_name)
    ) is some(record) {
      lists_it(directory, best, hits, directory.index.plain_match(query, at, record.address), found)
    }
  }
}

proof fn lists_it(
  directory: Directory,
  best: Shortlist,
  hits: [Hit],
  candidate: Candidate,
  found: Standing,
) {
  require best.accounts_for(candidate),
    found.place == candidate.place,
    not found.is_before(standing_of(candidate))
  require directory.shows_all(hits, best)
  claim directory.accounts_for(hits, best.limit, found)
}

proof fn codes_lead(directory: Directory, query: [Letter], hits: [Hit], limit: Size) {
  require directory.misses_nothing(hits, limit, query),
    every hit in hits { hit.fit is :partial or directory.is_true(hit, query) }
  claim every entry in directory.entries {
    if entry.has_code(query) {
      (any hit in hits { hit.id == entry.id and hit.fit is :airport_or_flight })
        or (hits.size == limit and every hit in hits { hit.fit is :airport_or_flight })
    }
  }

  claim every hit in hits {
    if hit.fit is :airport_or_flight {
      any entry in directory.entries { entry.id == hit.id and entry.has_code(query) }
    }
  }

  prove every text: Text {
    has_same_letters(query, text)
      == (0 < query.size
        and query.size == letters_in(text).size
        and best_score(query, letters_in(text)) != no_score)
  } by {
    if query.size == letters_in(text).size {
      model.whole_is_a_start(query, letters_in(text), query.size)
    }
  }

  prove every place in 0..directory.entries.size, code: Text {
    if directory.entries[place].has_spelling(code, :airport_or_flight)
        and has_same_letters(query, code) {
      directory.accounts_for(hits, limit, Standing {
        level: Fit.airport_or_flight.level,
        score: best_score(query, letters_in(code)),
        is_near: false,
        place,
      })
    }
  } by {
    prove directory.considers(hits, limit, query, place, code, :airport_or_flight)
  }
}

// What a search claims of its list, whether or not it forgives.
spec fn Directory.is_ranking(self, hits: [Hit], limit: Size, query: [Letter]) -> Bool {
  hits.size <= limit
    and (every i in 0..hits.size, j in i + 1..hits.size {
      hits[i].id != hits[j].id and @standing(hits[i]).is_before(@standing(hits[j]))
    })
    and (every hit in hits { hit.fit is :partial or @is_true(hit, query) })
    and @misses_nothing(hits, limit, query)
}

// If one list has a whole hit at this rank, the other has the same.
spec fn Directory.agrees_at(self, hits: [Hit], others: [Hit], rank: Int) -> Bool {
  hit = hits.get(rank) else return true
  hit.fit is :partial
    or (others.get(rank) is some(other)
      and other.id == hit.id
      and @standing(other) == @standing(hit))
}

proof fn whole_hits_agree(
  directory: Directory,
  query: [Letter],
  limit: Size,
  one: [Hit],
  other: [Hit],
  count: Size,
) {
  require directory.is_ranking(one, limit, query), directory.is_ranking(other, limit, query)
  claim every rank in 0..count {
    directory.agrees_at(one, other, rank) and directory.agrees_at(other, one, rank)
  }

  if count > 0 {
    whole_hits_agree(directory, query, limit, one, other, count - 1)
    is_no_worse(directory, query, limit, one, other, count - 1)
    is_no_worse(directory, query, limit, other, one, count - 1)
  }
}

// The other list has to account for a whole hit, and can't do so with the hits that come before it.
proof fn is_no_worse(
  directory: Directory,
  query: [Letter],
  limit: Size,
  hits: [Hit],
  others: [Hit],
  rank: Size,
) {
  require directory.is_ranking(hits, limit, query), directory.is_ranking(others, limit, query)
  require every earlier in 0..rank { directory.agrees_at(hits, others, earlier) }
  claim if rank < hits.size and hits[rank].fit is not :partial {
    rank < others.size
      and not directory.standing(hits[rank]).is_before(directory.standing(others[rank]))
  }

  if hits.get(rank) is some(hit) and hit.fit is not :partial {
    spec found = directory.standing(hit)
    prove directory.is_true(hit, query)
    prove every fit: Fit {
      directory.considers(others, limit, query, found.place, hit.matched, fit)
    }

    prove directory.accounts_for(others, limit, found)
    prove every earlier in 0..rank {
      hits[earlier].fit is not :partial
        and earlier < others.size
        and directory.standing(others[earlier]).place != found.place
    } by {
      prove directory.agrees_at(hits, others, earlier)
    }
  }
}
