// Ranks places by their spellings. It knows both only by number.

import ./letters { Letter }
import ./scoring { Scorer }
import ./shortlist { Candidate, Shortlist }
import ./spellings { Spellings }

// What a spelling belongs to.
pub data Owner { place: Size }

// `owners` has an item for each spelling, and is in order of place.
pub type Index { pub readonly spellings: Spellings, owners: List<Owner> }

pub fn Index.new(take spellings: Spellings, take owners: List<Owner>) -> Index {
  require owners.size == spellings.count()

  Index { spellings, owners }
}

pub fn Index.rank(self, query: [Letter], limit: Size) -> Shortlist {
  claim result.limit == limit

  var shortlist = Shortlist(limit), scorer = Scorer()
  if query.is_empty() { return shortlist }

  for spelling, owner in @owners {
    score = scorer.score(query, @spellings.get(spelling)) else continue
    shortlist.offer(Candidate { place: owner.place, spelling, fit: :partial, score })
  }

  shortlist
}
