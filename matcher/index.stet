// Ranks places by their spellings. It knows both only by number.

import ./letters { Letter }
import ./scoring { Scorer }
import ./shortlist { Candidate, Fit, Shortlist }
import ./spellings { Spellings }

// The place that a spelling belongs to, and how well it fits if all of that spelling is typed.
pub data Owner { place: Size, exact_fit: Fit }

pub type Index {
  pub readonly spellings: Spellings,
  // One for each spelling, in order of place.
  owners: List<Owner>,
  // The spellings' numbers, sorted by their letters.
  alphabetical: List<Size>,
}

pub fn Index.new(take spellings: Spellings, take owners: List<Owner>) -> Index {
  require owners.size == spellings.count()

  var alphabetical = List<Size>.filled_by(owners.size, number => number)
  alphabetical.sort_with((a, b) => spellings.letters(a) < spellings.letters(b))
  Index { spellings, owners, alphabetical }
}

pub fn Index.rank(self, query: [Letter], limit: Size) -> Shortlist {
  claim result.limit == limit

  var shortlist = Shortlist(limit)
  if query.is_empty() { return shortlist }

  @offer_exact(query, edit shortlist)
  @offer_partial(query, edit shortlist)
  shortlist
}

// Spellings that were typed in full are looked up, so no shortcut in the scan can lose one.
fn Index.offer_exact(self, query: [Letter], edit shortlist: Shortlist) {
  var scorer = Scorer()
  wanted = query.map(letter => u32(Int(letter.folded)))
  first = @alphabetical.partition_point(spelling => @spellings.letters(spelling) < wanted[..])
  for spelling in @alphabetical[first..] {
    if @spellings.letters(spelling) != wanted { break }
    score = scorer.score(query, @spellings.get(spelling)) else panic("a spelling matches itself")
    owner = @owners[spelling]
    shortlist.offer(Candidate { place: owner.place, spelling, fit: owner.exact_fit, score })
  }
}

// Goes through the spellings in order, so each one loses a tie with any partial match so far.
simd fn Index.offer_partial(self, query: [Letter], edit shortlist: Shortlist) {
  perfect = scoring.perfect_score(query)
  var scorer = Scorer(), latest: Candidate? = none
  for number, owner in @owners {
    var needed = shortlist.needed_score() else return
    if needed > perfect { return }

    // A place's aliases tend to score alike, and only one that beats the others matters.
    if latest is some(rival) and rival.place == owner.place {
      needed = max(needed, rival.score + 1)
    }

    spelling = @spellings.get(number)
    if not scoring.may_reach(needed, query, spelling) { continue }
    if scorer.score(query, spelling) is some(score) and score >= needed {
      candidate = Candidate { place: owner.place, spelling: number, fit: :partial, score }
      shortlist.offer(candidate)
      latest = candidate
    }
  }
}
