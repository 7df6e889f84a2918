// Ranks places by their spellings. It knows both only by number.

import masks
import ./letters { Letter }
import ./scoring { Scorer }
import ./shortlist { Candidate, Fit, Shortlist }
import ./sieve { Sieve, group_size }
import ./spellings { Spellings }

// The place that a spelling belongs to, and how well it fits if all of that spelling is typed.
pub data Owner { place: Size, exact_fit: Fit }

pub type Index {
  pub readonly spellings: Spellings,
  // One for each spelling, in order of place.
  owners: List<Owner>,
  // The spellings' numbers, sorted by their letters.
  alphabetical: List<Size>,
  sieve: Sieve,
}

pub fn Index.new(take spellings: Spellings, take owners: List<Owner>) -> Index {
  require owners.size == spellings.count()

  var alphabetical = List<Size>.filled_by(owners.size, number => number)
  alphabetical.sort_with((a, b) => spellings.letters(a) < spellings.letters(b))
  Index { sieve: Sieve(spellings), spellings, owners, alphabetical }
}

pub fn Index.rank(self, query: [Letter], limit: Size) -> Shortlist {
  claim result.limit == limit

  var shortlist = Shortlist(limit)
  if query.is_empty() { return shortlist }

  @offer_exact(query, edit shortlist)
  @offer_partial(query, edit shortlist)
  shortlist
}

// Spellings that were typed in full are looked up, so no shortcut in the scan can lose one.
fn Index.offer_exact(self, query: [Letter], edit shortlist: Shortlist) {
  var scorer = Scorer()
  wanted = query.map(letter => letter.code_point())
  first = @alphabetical.partition_point(spelling => @spellings.letters(spelling) < wanted[..])
  for spelling in @alphabetical[first..] {
    if @spellings.letters(spelling) != wanted { break }
    score = scorer.score(query, @spellings.get(spelling)) else panic("a spelling matches itself")
    owner = @owners[spelling]
    shortlist.offer(Candidate { place: owner.place, spelling, fit: owner.exact_fit, score })
  }
}

// Goes through the spellings in order, so each one loses a tie with any partial match so far.
simd fn Index.offer_partial(self, query: [Letter], edit shortlist: Shortlist) {
  perfect = scoring.perfect_score(query)
  probes = @sieve.probes_for(query)
  var scorer = Scorer(), latest: Candidate? = none
  var needed = shortlist.needed_score() else return
  for group in 0..@sieve.groups {
    if needed > perfect { return }
    for lane, survivors in @sieve.survivors(group, probes, perfect - needed) {
      var left = survivors
      while left != 0 {
        number = group * group_size + lane * 64 + masks.first_set_bit(left)
        left = masks.clear_first_set_bit(left)
        candidate = @contender(number, query, needed, latest, edit scorer) else continue
        shortlist.offer(candidate)
        latest = candidate
        needed = shortlist.needed_score() else return
      }
    }
  }
}

// Returns a spelling's match if it has the needed score. A place's aliases tend to score alike, so
// one that can't beat the latest match of its own place isn't scored.
inline fn Index.contender(
  self,
  number: Size,
  query: [Letter],
  needed: Int,
  latest: Candidate?,
  edit scorer: Scorer,
) -> Candidate? {
  spelling = @spellings.get(number)
  most = try scoring.score_ceiling(query, spelling)
  if most < needed { return none }

  place = @owners[number].place
  if latest is some(rival) and rival.place == place and most <= rival.score { return none }

  score = try scorer.score(query, spelling)
  if score < needed { none } else { Candidate { place, spelling: number, fit: :partial, score } }
}
