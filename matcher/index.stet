// Ranks places by their spellings. It knows both only by number.

import ./grouping { Profile }
import ./letters { Letter }
import ./scoring { Scorer }
import ./shortlist { Candidate, Fit, Shortlist }
import ./sieve { Sieve }
import ./spellings { Spellings }
import ./survivors { largest_loss }

// The place that a spelling belongs to, and how well it fits if all of that spelling is typed.
pub data Owner { place: Size, exact_fit: Fit }

pub type Index {
  pub readonly spellings: Spellings,
  // One for each spelling, in order of place.
  owners: List<Owner>,
  // The spellings' numbers, sorted by their letters.
  alphabetical: List<Size>,
  sieve: Sieve,
}

pub fn Index.new(
  take spellings: Spellings,
  take owners: List<Owner>,
  profiles: [Profile],
) -> Index {
  require owners.size == spellings.count()

  var alphabetical = List<Size>.filled_by(owners.size, number => number)
  alphabetical.sort_with((a, b) => spellings.letters(a) < spellings.letters(b))
  Index { sieve: Sieve(spellings, profiles), spellings, owners, alphabetical }
}

pub fn Index.rank(self, query: [Letter], limit: Size) -> Shortlist {
  claim result.limit == limit

  var shortlist = Shortlist(limit)
  if query.is_empty() { return shortlist }

  @offer_exact(query, edit shortlist)
  @offer_partial(query, edit shortlist)
  shortlist
}

// Spellings that were typed in full are looked up, so no shortcut in the scan can lose one.
fn Index.offer_exact(self, query: [Letter], edit shortlist: Shortlist) {
  var scorer = Scorer()
  wanted = query.map(letter => letter.code_point())
  first = @alphabetical.partition_point(spelling => @spellings.letters(spelling) < wanted[..])
  for spelling in @alphabetical[first..] {
    if @spellings.letters(spelling) != wanted { break }
    score = scorer.score(query, @spellings.get(spelling)) else panic("a spelling matches itself")
    owner = @owners[spelling]
    shortlist.offer(Candidate { place: owner.place, spelling, fit: owner.exact_fit, score })
  }
}

// Survivors are scored in bands, by the points that they must lose. Each band ends at one of these.
const band_ends = [0, 2, 5, 7, 10, largest_loss]

fn Index.offer_partial(self, query: [Letter], edit shortlist: Shortlist) {
  perfect = scoring.perfect_score(query)
  var survivors = @sieve.sift(query), batch = List<Size>(), scorer = Scorer(), least_loss = 0
  for band_end in band_ends {
    best_score = perfect - least_loss
    bar = shortlist.bar()
    if best_score < bar.score { return }

    survivors.release(if perfect - bar.score < band_end { perfect - bar.score } else { band_end })
    while survivors.next_batch(@sieve.order, shortlist.bar().cutoff(best_score), edit batch) {
      @offer_batch(batch, query, edit scorer, edit shortlist)
    }

    least_loss = band_end + 1
  }
}

simd fn Index.offer_batch(
  self,
  batch: [Size],
  query: [Letter],
  edit scorer: Scorer,
  edit shortlist: Shortlist,
) {
  var bar = shortlist.bar()
  for number in batch {
    spelling = @spellings.get(number)
    most = scoring.score_ceiling(query, spelling) else continue
    if number >= bar.cutoff(most) { continue }

    // A place's aliases tend to score alike, so most of them can't beat the one that's listed.
    place = @owners[number].place
    if shortlist.has_better(Candidate { place, spelling: number, fit: :partial, score: most }) {
      continue
    }

    score = scorer.score(query, spelling) else continue
    if number >= bar.cutoff(score) { continue }
    shortlist.offer(Candidate { place, spelling: number, fit: :partial, score })
    bar = shortlist.bar()
  }
}
