// Says which candidate a spelling gives for what was typed.

import ./letters { Letter }
import ./model { best_score, no_score }
import ./query { Query }
import ./shortlist { Candidate }
import ./spellings { Owner, Spellings }

// What plainly scoring the spelling gives, with all of the typed letters or with one left out.
pub spec fn plain_match(
  spellings: Spellings,
  typed: [Letter],
  left_out: Size?,
  spelling: Size,
) -> Candidate {
  record = spellings.at(spelling)
  at = left_out else return Candidate {
    place: record.owner.place,
    spelling,
    fit: if record.letters.size == typed.size { record.owner.exact_fit } else { :partial },
    score: best_score(typed, record.letters),
  }

  Candidate {
    place: record.owner.place,
    spelling,
    fit: :partial,
    score: if record.owner.exact_fit is :whole_name {
      model.near_score(typed, at, record.letters)
    } else {
      no_score
    },
    left_out,
  }
}

// Returns the match of a spelling in which the query's letters earn that much. A near match has to
// be a name or an alias, and to score something.
pub inline fn candidate_for(
  query: Query,
  spelling: Size,
  owner: Owner,
  earned: Int,
  is_whole: Bool,
) -> Candidate? {
  if query.is_near() and (owner.exact_fit is not :whole_name or earned <= query.cost()) {
    return none
  }

  Candidate {
    place: owner.place,
    spelling,
    fit: if is_whole and not query.is_near() { owner.exact_fit } else { :partial },
    score: earned - query.cost(),
    left_out: query.left_out,
  }
}
