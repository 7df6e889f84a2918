// Ranks places by their spellings. It knows a place by its number, and a spelling by its address.

part proofs/index

import parallel
import ./addresses { Addresses }
import ./featured { Featured }
import ./letters { Letter }
import ./matches { candidate_for, plain_match }
import ./model { best_score, no_score }
import ./parts { Part, Summaries }
import ./placing { Placer }
import ./query { Query }
import ./screening { Prospect, Screen }
import ./shortlist { Bar, Candidate, Fit, Shortlist, goes_on }
import ./sieve { Sieve }
import ./spellings { Spellings }
import ./starts { Starts, leader_count }
import ./survivors { Survivors, largest_loss }

pub type Index {
  pub readonly spellings: Spellings,
  starts: Starts,
  sieve: Sieve,
  pub readonly featured: Featured,
}
  claim @starts.is_for(@spellings) and @sieve.is_for(@spellings) and @featured.is_for(@spellings)

// The part has all of the places.
pub fn Index.new(take part: Part, featured_places: Set<Size>) -> Index {
  claim result.spellings.records == old part.packer.records
  claim identical(result.featured.places, featured_places)

  (spellings, summaries) = part.finish()
  featured = Featured(featured_places, spellings, summaries.addresses)
  (starts, order) = sort_both_ways(spellings, summaries)
  Index { sieve: Sieve(spellings, order), spellings, starts, featured }
}

// This takes the summaries so that they're freed before the sieve is made.
fn sort_both_ways(spellings: Spellings, take summaries: Summaries) -> (Starts, Addresses) {
  proved require summaries.describe(spellings.records)
  claim result.0.is_for(spellings) and sieve.is_order_of(result.1.items, spellings)

  Summaries { addresses, first_letters, profiles } = take summaries

  // The sort uses up the profiles, and a closure can only take them out of a variable.
  var keys = profiles
  parallel.both_complete(
    () => Starts(spellings, addresses, first_letters),
    () => sieve.slot_order(addresses, keys.take()),
  )
}

pub spec fn Index.candidate(self, query: Query, spelling: Size) -> Candidate {
  plain_match(@spellings, query.typed, query.left_out, spelling)
}

// Each candidate on the list is a match, with its plain fit and score.
pub spec fn Index.are_matches(self, typed: [Letter], shortlist: Shortlist) -> Bool {
  every kept in shortlist.ranked {
    @spellings.has(kept.spelling)
      and kept == plain_match(@spellings, typed, kept.left_out, kept.spelling)
      and kept.score != no_score
  }
}

// Only a query for near matches puts any on the list.
pub spec fn Index.is_true(self, query: Query, shortlist: Shortlist) -> Bool {
  @are_matches(query.typed, shortlist)
    and (query.is_near() or every kept in shortlist.ranked { not kept.is_near() })
}

// Offering the spelling would change nothing.
pub spec fn Index.is_settled(self, query: Query, shortlist: Shortlist, spelling: Size) -> Bool {
  @candidate(query, spelling).score == no_score
    or shortlist.accounts_for(@candidate(query, spelling))
}

pub spec fn Index.is_complete(self, query: Query, shortlist: Shortlist) -> Bool {
  every spelling: Size {
    if @spellings.has(spelling) { @is_settled(query, shortlist, spelling) }
  }
}

// Offering the near matches that leave out that letter would change nothing.
pub spec fn Index.forgives(self, typed: [Letter], at: Size, shortlist: Shortlist) -> Bool {
  every spelling: Size {
    if @spellings.has(spelling) {
      near = plain_match(@spellings, typed, at, spelling)
      near.score == no_score or shortlist.accounts_for(near)
    }
  }
}

// Returns the list that offering it every spelling that matches would give.
pub fn Index.rank(self, query: Query, limit: Size) -> Shortlist {
  proved require not query.is_near()
  claim result.limit == limit and @is_true(query, result)
  claim if query.letters.is_empty() {
    result.ranked.is_empty()
  } else {
    @is_complete(query, result)
  }

  var shortlist = Shortlist(limit)
  if query.letters.is_empty() or limit == 0 { return shortlist }

  has_leaders = @offer_leaders(query, edit shortlist)
  if has_leaders and limit <= leader_count { return shortlist }

  // Exact matches lead, so if a partial one is among the leaders, there are no others.
  has_exact_matches = has_leaders and shortlist.ranked.any(leader => leader.fit is :partial)
  @offer_survivors(query, seeks_exact_matches: not has_exact_matches, edit shortlist)
  shortlist
}

// Offers the near matches to the list of ordinary ones.
pub fn Index.forgive(self, query: Query, edit shortlist: Shortlist) {
  proved require not query.is_near() and @are_matches(query.typed, shortlist)
  claim @are_matches(query.typed, shortlist) and goes_on(old shortlist, shortlist)
  claim every at in 0..query.typed.size { @forgives(query.typed, at, shortlist) }
  claim model.allows_slip(query.typed) or shortlist.ranked == old shortlist.ranked

  if not query.allows_slip() { return }

  // The list keeps the first of a spelling's matches that tie, so the last letter goes first.
  for at in reverse 0..query.letters.size {
    invariant @are_matches(query.typed, shortlist) and goes_on(old shortlist, shortlist)
    invariant every done in at..query.typed.size { @forgives(query.typed, done, shortlist) }

    // Leaving out any letter of a run gives the same matches, and a key may have been held down.
    letter = query.letters[at]
    if query.letters.get(at + 1) == letter and not letter.follows_gap() {
      prove model.without(query.typed, at) == model.without(query.typed, at + 1)
      continue
    }

    near = query.without(at)

    // Most often, the list is already full of better matches.
    if near.perfect >= near.bar(shortlist).score {
      // No near match is an exact one.
      @offer_survivors(near, seeks_exact_matches: false, edit shortlist)
    } else {
      proof none_clears(self, near, shortlist)
    }
  }
}

// Returns true if the query has leaders, and all that fit on the list were perfect matches.
fn Index.offer_leaders(self, query: Query, edit shortlist: Shortlist) -> Bool {
  proved require shortlist.ranked.is_empty() and shortlist.limit > 0 and not query.is_near()
  claim shortlist.limit == old shortlist.limit and @is_true(query, shortlist)
  claim if result and shortlist.limit <= leader_count { @is_complete(query, shortlist) }
  claim if result and shortlist.ranked.any(leader => leader.fit is :partial) {
    @has_exact_matches(query, shortlist)
  }

  all_leaders = @starts.leaders_for(query.letters, proof_only(@spellings)) else return false
  leaders = all_leaders.first_items(shortlist.limit)
  for spelling in leaders { @spellings.prefetch(spelling) }

  var folded = List<Letter>()
  for rank, spelling in leaders {
    invariant shortlist.limit == old shortlist.limit
      and shortlist.ranked.size == rank
      and @lists_leaders(query, shortlist, all_leaders)

    if not query.matches_perfectly(@spellings, spelling, edit folded) { return false }
    owner = @spellings.owner(spelling)
    fit: Fit = if @spellings.tags(spelling).size == query.letters.size {
      owner.exact_fit
    } else {
      :partial
    }

    proof next_leader(self, query, shortlist, all_leaders)
    shortlist.offer(Candidate { place: owner.place, spelling, fit, score: query.perfect })
  }

  prove every spelling: Size {
    if @spellings.has(spelling) { @is_settled_by_leaders(query, shortlist, spelling) }
  } by {
    leaders_settle(self, query, shortlist, all_leaders, spelling)
  }

  true
}

// Survivors are scored in bands, by the points that they must lose. Each band ends at one of these.
const band_ends = [0, 2, 5, 7, 10, 15, largest_loss]

// An exact match makes the list whatever it scores, so seeking those rules out a shortcut.
fn Index.offer_survivors(self, query: Query, seeks_exact_matches: Bool, edit shortlist: Shortlist) {
  proved require query.letters.size > 0 and @is_true(query, shortlist)
  proved require if not seeks_exact_matches { @has_exact_matches(query, shortlist) }
  claim goes_on(old shortlist, shortlist)
    and @is_true(query, shortlist)
    and @is_complete(query, shortlist)

  var survivors = @sieve.sift(query.letters, proof_only(@spellings))
  prove @are_waiting(query, shortlist, survivors, 0, -1)
  if survivors.is_empty() {
    proof none_waiting(self, query, shortlist, survivors, 0, -1)
    return
  }

  var screen = Screen(query), placer = Placer(), batch = List<Size>(), prospects = List<Prospect>()
  var least_loss = 0
  for band, band_end in band_ends {
    invariant least_loss == if band == 0 { 0 } else { band_ends[band - 1] + 1 }

    // Each spelling is settled, or waits in this band or a later one.
    invariant @are_waiting(query, shortlist, survivors, least_loss, -1)
      and if not seeks_exact_matches { @has_exact_matches(query, shortlist) }

    // The first band has all of the exact matches, which don't have to score well.
    must_try_all = least_loss == 0 and seeks_exact_matches
    spec waiting = survivors
    survivors.begin_band()
    proof band_begins(self, query, shortlist, waiting, survivors, least_loss, band_end)
    loop {
      invariant @are_waiting(query, shortlist, survivors, least_loss, band_end)
        and if not seeks_exact_matches { @has_exact_matches(query, shortlist) }
      decreases max(survivors.blocks_ahead(), 0)

      bar = query.bar(shortlist)
      proof bar_is_fair(self, query, shortlist, bar)
      slack = if must_try_all { Int.max_value() } else { query.perfect - bar.score }
      proof if not must_try_all {
        hopeless_are_settled(self, query, shortlist, survivors, bar, least_loss, band_end)
      }

      if slack < least_loss {
        proof none_waiting(self, query, shortlist, survivors, least_loss, band_end)
        return
      }

      cutoff: Size? = if slack <= band_end { bar.spelling } else { none }
      spec (listed, unserved) = (shortlist, survivors)
      has_more = survivors.next_batch(@sieve.order, min(slack, band_end), cutoff, edit batch)
      proof batch_is_taken(
        self, query, shortlist, unserved, survivors, least_loss, band_end, slack, cutoff, batch,
      )
      if not has_more {
        proof band_ends_well(self, query, shortlist, survivors, least_loss, band_end)
        break
      }

      screen.pass(@spellings, batch, bar, edit prospects)
      @offer_prospects(prospects, query, edit placer, edit shortlist)
      prove every spelling in batch { @is_settled(query, shortlist, spelling) }
      proof batch_is_settled(self, query, listed, shortlist, survivors, least_loss, band_end, batch)
    }

    least_loss = band_end + 1
  }

  proof none_waiting(self, query, shortlist, survivors, least_loss, -1)
}

fn Index.offer_prospects(
  self,
  prospects: [Prospect],
  query: Query,
  edit placer: Placer,
  edit shortlist: Shortlist,
) {
  proved require @is_true(query, shortlist)
  proved require every prospect in prospects {
    @spellings.has(prospect.spelling)
      and prospect.is_right(query.letters, @spellings.at(prospect.spelling).letters)
  }

  claim @is_true(query, shortlist) and goes_on(old shortlist, shortlist)
  claim every prospect in prospects { @is_settled(query, shortlist, prospect.spelling) }

  var bar = query.bar(shortlist)
  for prospect in prospects {
    spelling = prospect.spelling
    proof bar_is_fair(self, query, shortlist, bar)
    if not prospect.may_be_whole and spelling >= bar.cutoff(prospect.most) { continue }

    owner = @spellings.owner(spelling)
    var candidate =
      candidate_for(query, spelling, owner, prospect.most, prospect.may_be_whole) else continue
    if not prospect.is_sure {
      // A place's aliases tend to score alike, so most of them can't beat the one that's listed.
      if shortlist.has_better(candidate) { continue }
      (score, is_whole) = placer.score(query, @spellings, spelling) else continue
      candidate = candidate_for(query, spelling, owner, score, is_whole) else continue
    }

    shortlist.offer(candidate)
    bar = query.bar(shortlist)
  }
}
