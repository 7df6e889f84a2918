// Ranks places by their spellings. It knows a place by its number, and a spelling by its address.

import parallel
import ./addresses { Addresses }
import ./letters { Letter }
import ./parts { Part, Summaries }
import ./placing { Placer }
import ./query { Query }
import ./screening { Prospect, Screen }
import ./shortlist { Candidate, Fit, Shortlist }
import ./sieve { Sieve }
import ./spellings { Owner, Spellings }
import ./starts { Starts, leader_count }
import ./survivors { largest_loss }

pub type Index { pub readonly spellings: Spellings, starts: Starts, sieve: Sieve }

// The part has all of the places.
pub fn Index.new(take part: Part) -> Index {
  claim result.spellings.records == old part.packer.records

  (spellings, summaries) = part.finish()
  (starts, order) = sort_both_ways(spellings, summaries)
  Index { sieve: Sieve(spellings, order), spellings, starts }
}

// This takes the summaries so that they're freed before the sieve is made.
fn sort_both_ways(spellings: Spellings, take summaries: Summaries) -> (Starts, Addresses) {
  Summaries { addresses, first_letters, profiles } = take summaries

  // The sort uses up the profiles, and a closure can only take them out of a variable.
  var keys = profiles
  parallel.both_complete(
    () => Starts(spellings, addresses, first_letters),
    () => sieve.slot_order(addresses, keys.take()),
  )
}

pub fn Index.rank(self, query: Query, limit: Size) -> Shortlist {
  claim result.limit == limit

  var shortlist = Shortlist(limit)
  if query.letters.is_empty() or limit == 0 { return shortlist }

  has_leaders = @offer_leaders(query, edit shortlist)
  if has_leaders and limit <= leader_count { return shortlist }

  // Exact matches lead, so if a partial one is among the leaders, there are no others.
  has_exact_matches = has_leaders and shortlist.ranked.any(leader => leader.fit is :partial)
  @offer_survivors(query, has_exact_matches, edit shortlist)
  shortlist
}

// Returns true if the query has leaders, and all that fit on the list were perfect matches.
fn Index.offer_leaders(self, query: Query, edit shortlist: Shortlist) -> Bool {
  all_leaders = @starts.leaders_for(query.letters, proof_only(@spellings)) else return false
  leaders = all_leaders.first_items(shortlist.limit)
  for spelling in leaders { @spellings.prefetch(spelling) }

  var folded = List<Letter>()
  for spelling in leaders {
    if not query.matches_perfectly(@spellings, spelling, edit folded) { return false }
    owner = @spellings.owner(spelling)
    fit: Fit = if @spellings.tags(spelling).size == query.letters.size {
      owner.exact_fit
    } else {
      :partial
    }

    shortlist.offer(Candidate { place: owner.place, spelling, fit, score: query.perfect })
  }

  true
}

// Survivors are scored in bands, by the points that they must lose. Each band ends at one of these.
const band_ends = [0, 2, 5, 7, 10, 15, largest_loss]

fn Index.offer_survivors(self, query: Query, has_exact_matches: Bool, edit shortlist: Shortlist) {
  var survivors = @sieve.sift(query.letters, proof_only(@spellings))
  if survivors.is_empty() { return }

  var screen = Screen(query), placer = Placer(), batch = List<Size>(), prospects = List<Prospect>()
  var least_loss = 0
  for band_end in band_ends {
    // The first band has all of the exact matches, which don't have to score well.
    must_try_all = least_loss == 0 and not has_exact_matches
    survivors.begin_band()
    loop {
      bar = shortlist.bar()
      slack = if must_try_all { Int.max_value() } else { query.perfect - bar.score }
      if slack < least_loss { return }

      cutoff: Size? = if slack <= band_end { bar.spelling } else { none }
      if not survivors.next_batch(@sieve.order, min(slack, band_end), cutoff, edit batch) { break }
      screen.pass(@spellings, batch, bar, edit prospects)
      @offer_prospects(prospects, query, edit placer, edit shortlist)
    }

    least_loss = band_end + 1
  }
}

fn Index.offer_prospects(
  self,
  prospects: [Prospect],
  query: Query,
  edit placer: Placer,
  edit shortlist: Shortlist,
) {
  var bar = shortlist.bar()
  for prospect in prospects {
    spelling = prospect.spelling
    if not prospect.may_be_whole and spelling >= bar.cutoff(prospect.most) { continue }

    Owner { place, exact_fit } = @spellings.owner(spelling)
    fit: Fit = if prospect.may_be_whole { exact_fit } else { :partial }
    var candidate = Candidate { place, spelling, fit, score: prospect.most }
    if not prospect.is_sure {
      // A place's aliases tend to score alike, so most of them can't beat the one that's listed.
      if shortlist.has_better(candidate) { continue }
      (score, is_whole) = placer.score(query, @spellings, spelling) else continue
      candidate = Candidate {
        place,
        spelling,
        fit: if is_whole { exact_fit } else { :partial },
        score,
      }
    }

    shortlist.offer(candidate)
    bar = shortlist.bar()
  }
}
