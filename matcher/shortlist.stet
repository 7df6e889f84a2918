// Keeps the best few places, each under the best of its spellings.

// How exactly a spelling matches. A higher level outranks any score.
pub table Fit       | level: Int {
  partial           | 0
  whole_name        | 1
  other_code        | 2
  repadded_flight   | 3
  airport_or_flight | 4
}

// A featured place is only lifted within its tier, so that it never passes a typed airport code or
// flight number.
inline table tier_of(fit: Fit) -> Int {
  :partial or :whole_name or :other_code => 0
  :repadded_flight                       => 1
  :airport_or_flight                     => 2
}

pub data Candidate {
  place: Size,
  spelling: Size,
  fit: Fit,
  is_lifted: Bool = false,
  score: Int,
  // A near match lacks this typed letter.
  left_out: Size? = none,
}

pub inline fn Candidate.is_near(self) -> Bool { @left_out is not none }

// A tie goes to an ordinary match over a near one. Then it goes to the place, and then the
// spelling, that the directory lists first.
pub inline fn Candidate.outranks(self, other: Candidate) -> Bool {
  if @is_lifted != other.is_lifted and tier_of(@fit) == tier_of(other.fit) { return @is_lifted }
  if @fit.level != other.fit.level { return @fit.level > other.fit.level }
  if @score != other.score { return @score > other.score }
  if @is_near() != other.is_near() { return other.is_near() }
  if @place != other.place { return @place < other.place }
  @spelling < other.spelling
}

pub type Shortlist { pub readonly limit: Size, pub readonly ranked: List<Candidate> }
  claim @ranked.size <= @limit
  claim every i in 0..@ranked.size, j in i + 1..@ranked.size {
    @ranked[i].place != @ranked[j].place
  }
  claim every i in 0..@ranked.size, j in i + 1..@ranked.size { @ranked[i].outranks(@ranked[j]) }

pub fn Shortlist.new(limit: Size) -> Shortlist { Shortlist { limit, ranked: [] } }

// The candidate's place is listed at least as well, or else the list is full of better ones.
pub spec fn Shortlist.accounts_for(self, candidate: Candidate) -> Bool {
  @ranked.any(kept => kept.place == candidate.place and not candidate.outranks(kept))
    or (@ranked.size == @limit and @ranked.all(kept => kept.outranks(candidate)))
}

// The list still accounts for all that it did before.
pub spec fn goes_on(before: Shortlist, shortlist: Shortlist) -> Bool {
  shortlist.limit == before.limit and every other: Candidate {
    if before.accounts_for(other) { shortlist.accounts_for(other) }
  }
}

// Adds the candidate, unless its place already has a better one or the list is full of better ones.
pub inline fn Shortlist.offer(edit self, candidate: Candidate) {
  claim @limit == old @limit

  // Nothing is made up, and nothing is left out without a reason.
  claim every kept in @ranked { kept == candidate or (old @ranked).has(kept) }
  claim @accounts_for(candidate)
  claim every earlier in old @ranked { @accounts_for(earlier) }
  claim every other: Candidate {
    if (old self).accounts_for(other) { @accounts_for(other) }
  }

  // Candidates that come in order are listed in order.
  claim if old @ranked.size < @limit
      and every kept in old @ranked { kept.outranks(candidate) and kept.place != candidate.place } {
    @ranked == old @ranked + [candidate]
  }

  if @ranked.find_where(kept => kept.place == candidate.place) is some(rival) {
    if not candidate.outranks(@ranked[rival]) { return }
    _ = @ranked.remove(rival)
  }

  // Candidates tend to come best first, so this looks from the end.
  rank = (@ranked.find_last_where(kept => kept.outranks(candidate)) else -1) + 1
  @ranked.insert(rank, candidate)
  @ranked.truncate(@limit)
}

// Returns true if the candidate's place is already listed with one that it doesn't outrank.
pub fn Shortlist.has_better(self, candidate: Candidate) -> Bool {
  claim if result { @accounts_for(candidate) }

  @ranked.first_where(kept => kept.place == candidate.place) is some(rival)
    and not candidate.outranks(rival)
}

// Returns true if offering the candidate would change nothing.
pub inline fn Shortlist.rules_out(self, candidate: Candidate) -> Bool {
  claim if result { @accounts_for(candidate) }

  (@ranked.size == @limit and (@ranked.last()?.outranks(candidate) else true))
    or @has_better(candidate)
}

// To get onto the list, a partial match that isn't lifted needs more than `score`, or that much and
// a spelling before `spelling`.
pub data Bar { score: Int, spelling: Size }

pub spec fn Bar.keeps_out(self, spelling: Size, score: Int) -> Bool {
  score < @score or (score == @score and spelling >= @spelling)
}

pub const before_every_spelling: Size = 0
pub const past_every_spelling: Size = 1 << 56

// Returns the bar for near matches, or else the one for ordinary ones.
pub fn Shortlist.bar(self, for_near: Bool) -> Bar {
  // What it keeps out couldn't get onto the list, so long as a later spelling never has an earlier
  // place.
  claim every other: Candidate {
    if other.fit is :partial
        and not other.is_lifted
        and other.is_near() == for_near
        and 0 <= other.score < Int.max_value()
        and other.spelling < past_every_spelling
        and result.keeps_out(other.spelling, other.score)
        and every kept in @ranked { kept.spelling > other.spelling or kept.place <= other.place } {
      @accounts_for(other)
    }
  }

  if @ranked.size < @limit { return Bar { score: 0, spelling: past_every_spelling } }
  if @ranked.last() is some(worst) and worst.fit is :partial {
    if worst.is_near() == for_near { return Bar { score: worst.score, spelling: worst.spelling } }
    Bar {
      score: worst.score,
      spelling: if for_near { before_every_spelling } else { past_every_spelling },
    }
  } else {
    Bar { score: Int.max_value(), spelling: before_every_spelling }
  }
}

// Only the spellings before this one get onto the list with a partial match of that score.
pub inline fn Bar.cutoff(self, score: Int) -> Size {
  claim every spelling in 0..past_every_spelling {
    (spelling >= result) == @keeps_out(spelling, score)
  }

  if score > @score {
    past_every_spelling
  } else if score == @score {
    @spelling
  } else {
    before_every_spelling
  }
}
