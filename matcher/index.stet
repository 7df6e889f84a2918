// Ranks places by their spellings. It knows both only by number.

import ./letters { Letter }
import ./scoring { Scorer }
import ./shortlist { Candidate, Fit, Shortlist }
import ./spellings { Spellings }

// The place that a spelling belongs to, and how well it fits if all of that spelling is typed.
pub data Owner { place: Size, exact_fit: Fit }

pub type Index {
  pub readonly spellings: Spellings,
  // One for each spelling, in order of place.
  owners: List<Owner>,
  // The spellings' numbers, sorted by their letters.
  alphabetical: List<Size>,
}

pub fn Index.new(take spellings: Spellings, take owners: List<Owner>) -> Index {
  require owners.size == spellings.count()

  var alphabetical = List<Size>.filled_by(owners.size, number => number)
  alphabetical.sort_with((a, b) => spellings.letters(a) < spellings.letters(b))
  Index { spellings, owners, alphabetical }
}

pub fn Index.rank(self, query: [Letter], limit: Size) -> Shortlist {
  claim result.limit == limit

  var shortlist = Shortlist(limit)
  if query.is_empty() { return shortlist }

  @offer_exact(query, edit shortlist)
  @offer_partial(query, edit shortlist)
  shortlist
}

// Spellings that were typed in full are looked up, so no shortcut in the scan can lose one.
fn Index.offer_exact(self, query: [Letter], edit shortlist: Shortlist) {
  var scorer = Scorer()
  wanted = query.map(letter => u32(Int(letter.folded)))
  first = @alphabetical.partition_point(spelling => @spellings.letters(spelling) < wanted[..])
  for spelling in @alphabetical[first..] {
    if @spellings.letters(spelling) != wanted { break }
    score = scorer.score(query, @spellings.get(spelling)) else panic("a spelling matches itself")
    owner = @owners[spelling]
    shortlist.offer(Candidate { place: owner.place, spelling, fit: owner.exact_fit, score })
  }
}

fn Index.offer_partial(self, query: [Letter], edit shortlist: Shortlist) {
  var scorer = Scorer()
  for spelling, owner in @owners {
    score = scorer.score(query, @spellings.get(spelling)) else continue
    shortlist.offer(Candidate { place: owner.place, spelling, fit: :partial, score })
  }
}
