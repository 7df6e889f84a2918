// The terms that typeahead.stet's claims are written in. None of this runs. matcher/model.stet says
// what a match scores.

part of typeahead

// The entry can be found by this text, and typing all of it gives this fit.
spec fn Entry.has_spelling(self, text: Text, fit: Fit) -> Bool {
  match fit {
    :airport_or_flight => @flights.has(text) or (@kind is :destination and @codes.has(text))
    :repadded_flight => any flight in @flights { flights.paddings_of(flight).has(text) }
    :other_code => @kind is not :destination and @codes.has(text)
    :whole_name => text == @name or @aliases.has(text)
    :partial => false
  }
}

// It's featured, and its name or an alias starts with the typed letters.
spec fn Entry.is_lifted_by(self, query: [Letter]) -> Bool {
  opaque

  @is_featured and query.size > 0 and any text: Text {
    @has_spelling(text, :whole_name) and model.starts_with(query, letters_in(text), query.size)
  }
}

spec fn Entry.has_letters(self) -> Bool {
  opaque

  any text: Text, fit: Fit { @has_spelling(text, fit) and letters_in(text).size > 0 }
}

// What was typed is all of an airport code or a flight number of this entry, apart from case,
// accents and punctuation.
spec fn Entry.has_code(self, query: [Letter]) -> Bool {
  any code: Text {
    @has_spelling(code, :airport_or_flight) and has_same_letters(query, code)
  }
}

spec fn has_same_letters(query: [Letter], text: Str) -> Bool {
  name = letters_in(text)
  query.size > 0 and name.size == query.size and model.starts_with(query, name, query.size)
}

// Where a plain scoring puts one of a place's spellings. `place` is the entry's position.
spec data Standing { level: Int, score: Int, is_near: Bool, place: Int }

// This is their order unless just one of them is lifted.
spec fn Standing.is_before(self, other: Standing) -> Bool {
  (-@level, -@score, Int(@is_near), @place)
    < (-other.level, -other.score, Int(other.is_near), other.place)
}

spec fn Directory.lifts(self, query: [Letter], place: Int) -> Bool {
  @entries.get(place) is some(entry) and entry.is_lifted_by(query)
}

// A lifted place comes first, unless the other has a better fit that's an airport code or a flight
// number.
spec fn Directory.is_ahead(self, query: [Letter], one: Standing, other: Standing) -> Bool {
  may_pass = one.level == other.level or max(one.level, other.level) < Fit.repadded_flight.level
  if may_pass and @lifts(query, one.place) != @lifts(query, other.place) {
    @lifts(query, one.place)
  } else {
    one.is_before(other)
  }
}

// How the text matches what was typed, or none if it lacks the letters. `fit` is for all of it.
spec fn plain_standing(query: [Letter], text: Str, fit: Fit, place: Int) -> Standing? {
  name = letters_in(text)
  if query.size == 0 or best_score(query, name) == no_score { return none }
  Standing {
    level: if name.size == query.size { fit.level } else { 0 },
    score: best_score(query, name),
    is_near: false,
    place,
  }
}

// How a name or an alias matches with the letter at `at` left out, or none if it's no near match.
spec fn near_standing(query: [Letter], at: Int, text: Str, place: Int) -> Standing? {
  score = model.near_score(query, at, letters_in(text))
  if score == no_score { return none }
  Standing { level: 0, score, is_near: true, place }
}

spec fn Directory.standing(self, hit: Hit) -> Standing {
  Standing {
    level: hit.fit.level,
    score: hit.score,
    is_near: hit.left_out is not none,
    place: @entries.find_where(entry => entry.id == hit.id) else -1,
  }
}

// The hit shows an entry and one of its spellings, with the fit and score that plain scoring gives.
spec fn Directory.is_true(self, hit: Hit, query: [Letter]) -> Bool {
  place = @standing(hit).place
  @entries.get(place) is some(entry)
    and (hit.id, hit.kind, hit.name) == (entry.id, entry.kind, entry.name)
    and any fit: Fit {
      entry.has_spelling(hit.matched, fit)
        and plain_standing(query, hit.matched, fit, place) == @standing(hit)
    }
}

// The hit shows an entry and its name or an alias, as the near match that leaves out the letter at
// `at`. It gives that letter's character, and its highlights spell the other letters.
spec fn Directory.is_near(self, hit: Hit, typed: Str, at: Int) -> Bool {
  (place, query) = (@standing(hit).place, letters_in(typed))
  @entries.get(place) is some(entry)
    and (hit.id, hit.kind, hit.name) == (entry.id, entry.kind, entry.name)
    and entry.has_spelling(hit.matched, :whole_name)
    and near_standing(query, at, hit.matched, place) == @standing(hit)
    and hit.left_out == letters.spans_in(typed).get(at)
    and highlights.spell(hit.highlights, hit.matched, model.without(query, at))
}

// The place is listed at least that well, or the list is full of better ones.
spec fn Directory.accounts_for(
  self,
  hits: [Hit],
  limit: Size,
  query: [Letter],
  found: Standing,
) -> Bool {
  (any hit in hits {
    @standing(hit).place == found.place and not @is_ahead(query, found, @standing(hit))
  }) or (hits.size == limit and every hit in hits { @is_ahead(query, @standing(hit), found) })
}

// The hits account for this spelling of that place, if it's one and it matches.
spec fn Directory.considers(
  self,
  hits: [Hit],
  limit: Size,
  query: [Letter],
  place: Int,
  text: Text,
  fit: Fit,
) -> Bool {
  opaque

  entry = @entries.get(place) else return true
  found = plain_standing(query, text, fit, place) else return true
  @accounts_for(hits, limit, query, found) or not entry.has_spelling(text, fit)
}

spec fn Directory.misses_nothing(self, hits: [Hit], limit: Size, query: [Letter]) -> Bool {
  every place: Size, text: Text, fit: Fit { @considers(hits, limit, query, place, text, fit) }
}

// The hits account for this name or alias of that place, if it's one and it's a near match.
spec fn Directory.considers_near(
  self,
  hits: [Hit],
  limit: Size,
  query: [Letter],
  place: Int,
  text: Text,
  at: Int,
) -> Bool {
  opaque

  entry = @entries.get(place) else return true
  found = near_standing(query, at, text, place) else return true
  @accounts_for(hits, limit, query, found) or not entry.has_spelling(text, :whole_name)
}

spec fn Directory.misses_nothing_near(self, hits: [Hit], limit: Size, query: [Letter]) -> Bool {
  every place: Size, text: Text, at: Size { @considers_near(hits, limit, query, place, text, at) }
}

// Each hit that isn't partial has the same rank, place, fit and score in the other list.
spec fn keeps_whole_hits(hits: [Hit], others: [Hit]) -> Bool {
  every rank, hit in hits {
    hit.fit is :partial
      or (others.get(rank) is some(other)
        and (other.id, other.fit, other.score) == (hit.id, hit.fit, hit.score))
  }
}

// They have the same entries, apart from which are featured.
spec fn Directory.has_entries_of(self, other: Directory) -> Bool {
  @entries.size == other.entries.size and every place, entry in @entries {
    entry == Entry { ..other.entries[place], is_featured: entry.is_featured }
  }
}
