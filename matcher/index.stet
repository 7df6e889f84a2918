// Ranks places by their spellings. It knows a place by its number, and a spelling by its address.

import ./grouping { Profile }
import ./letters { Letter, letters_of }
import ./scoring { Scorer }
import ./shortlist { Candidate, Fit, Shortlist }
import ./sieve { Sieve }
import ./spellings { Spellings, mask_size, tag_of }
import ./survivors { largest_loss }

pub type Index {
  pub readonly spellings: Spellings,
  // The spellings, sorted by their tags.
  alphabetical: List<Size>,
  sieve: Sieve,
}

// Each spelling has an address and a profile, in order of place.
pub fn Index.new(take spellings: Spellings, addresses: [Size], profiles: [Profile]) -> Index {
  var alphabetical = copy addresses
  alphabetical.sort_by(address => tags_at(spellings, address))
  Index { sieve: Sieve(spellings, addresses, profiles), spellings, alphabetical }
}

fn tags_at(spellings: Spellings, address: Size) -> List<u8> {
  tags = spellings.tags(address)
  List.filled_by(tags.size, position => tags.at(position))
}

pub fn Index.rank(self, query: [Letter], limit: Size) -> Shortlist {
  claim result.limit == limit

  var shortlist = Shortlist(limit)
  if query.is_empty() { return shortlist }

  @offer_exact(query, edit shortlist)
  @offer_partial(query, edit shortlist)
  shortlist
}

// Spellings that were typed in full are looked up, so no shortcut in the scan can lose one.
fn Index.offer_exact(self, query: [Letter], edit shortlist: Shortlist) {
  var scorer = Scorer()
  wanted = query.first_items(mask_size).map(letter => tag_of(letter))
  first = @alphabetical.partition_point(spelling => tags_at(@spellings, spelling) < wanted)
  for spelling in @alphabetical[first..] {
    if tags_at(@spellings, spelling) != wanted { break }
    folded = letters_of(@spellings.text(spelling))
    if folded.size != query.size { continue }
    score = scorer.score(query, folded) else continue
    owner = @spellings.owner(spelling)
    shortlist.offer(Candidate { place: owner.place, spelling, fit: owner.exact_fit, score })
  }
}

// Survivors are scored in bands, by the points that they must lose. Each band ends at one of these.
const band_ends = [0, 2, 5, 7, 10, largest_loss]

fn Index.offer_partial(self, query: [Letter], edit shortlist: Shortlist) {
  perfect = scoring.perfect_score(query)
  var survivors = @sieve.sift(query), batch = List<Size>(), scorer = Scorer(), least_loss = 0
  for band_end in band_ends {
    best_score = perfect - least_loss
    bar = shortlist.bar()
    if best_score < bar.score { return }

    survivors.release(if perfect - bar.score < band_end { perfect - bar.score } else { band_end })
    while survivors.next_batch(@sieve.order, shortlist.bar().cutoff(best_score), edit batch) {
      @offer_batch(batch, query, edit scorer, edit shortlist)
    }

    least_loss = band_end + 1
  }
}

simd fn Index.offer_batch(
  self,
  batch: [Size],
  query: [Letter],
  edit scorer: Scorer,
  edit shortlist: Shortlist,
) {
  var bar = shortlist.bar()
  for spelling in batch { @spellings.prefetch(spelling) }
  for spelling in batch {
    most = scoring.score_ceiling(query, @spellings.tags(spelling)) else continue
    if spelling >= bar.cutoff(most) { continue }

    // A place's aliases tend to score alike, so most of them can't beat the one that's listed.
    place = @spellings.owner(spelling).place
    if shortlist.has_better(Candidate { place, spelling, fit: :partial, score: most }) { continue }

    score = scorer.score(query, letters_of(@spellings.text(spelling))) else continue
    if spelling >= bar.cutoff(score) { continue }
    shortlist.offer(Candidate { place, spelling, fit: :partial, score })
    bar = shortlist.bar()
  }
}
