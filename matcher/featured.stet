// Lifts featured places. It keeps their spellings by first letter, so that a search only looks at
// the few that could lift a place.

part proofs/featured

import ./letters { Letter, letters_of }
import ./matches { candidate_for, plain_match }
import ./model { no_score }
import ./placing { Placer }
import ./query { Query }
import ./shortlist { Candidate, Shortlist, before_every_spelling, goes_on }
import ./spellings { Owner, Spellings }

// `is_name` is true of a name or an alias, and not of a code or a flight number.
data Opening { spelling: Size, letters: List<Letter>, is_name: Bool }

pub type Featured {
  pub readonly places: ProofOnly<Set<Size>>,
  // By the code point of their first letter, and then by place.
  openings: Map<u32, Map<Size, List<Opening>>>,
  // All of each place's spellings, whatever they start with.
  by_place: Map<Size, List<Size>>,
}

pub spec fn Featured.is_for(self, spellings: Spellings) -> Bool {
  opaque

  @is_true(spellings) and every spelling: Size { @covers(spellings, spelling) }
}

pub fn Featured.new(places: Set<Size>, spellings: Spellings, addresses: [Size]) -> Featured {
  proved require every spelling: Size { spellings.has(spelling) == addresses.has(spelling) }
  claim result.is_for(spellings) and identical(result.places, places)

  var featured = Featured { places: proof_only(places), openings: Map(), by_place: Map() }
  if places.is_empty() { return featured }

  for at, spelling in addresses {
    invariant every done in 0..at { featured.covers(spellings, addresses[done]) }

    owner = spellings.owner(spelling)
    if not places.has(owner.place) { continue }

    featured.add(owner.place, Opening {
      spelling,
      letters: letters_of(spellings.text(spelling)),
      is_name: owner.exact_fit is :whole_name,
    })
  }

  featured
}

fn Featured.add(edit self, place: Size, take opening: Opening) {
  proved require opening.letters.size > 0
  spec added = old opening
  claim identical(@places, old @places)
  claim every other: Size {
    @spellings_of(other)
      == if other == place {
        (old self).spellings_of(other) + [added.spelling]
      } else {
        (old self).spellings_of(other)
      }
  }

  claim every letter: u32, other: Size {
    before = (old self).openings_of(letter, other)
    @openings_of(letter, other)
      == if letter == added.letters[0].code_point() and other == place {
        before + [added]
      } else {
        before
      }
  }

  @by_place.get_or_insert(place, []).push(opening.spelling)
  edit family = @openings.get_or_insert(opening.letters[0].code_point(), Map())
  family.get_or_insert(place, []).push(opening)
}

// It's a name or an alias of that place, and starts with the typed letters.
pub spec fn is_lifting(spellings: Spellings, typed: [Letter], place: Size, spelling: Size) -> Bool {
  spellings.has(spelling)
    and spellings.at(spelling).owner == Owner { place, exact_fit: :whole_name }
    and model.starts_with(typed, spellings.at(spelling).letters, typed.size)
}

pub spec fn Featured.lifts(self, spellings: Spellings, typed: [Letter], place: Size) -> Bool {
  opaque

  typed.size > 0
    and @places.has(place)
    and any spelling: Size { is_lifting(spellings, typed, place, spelling) }
}

// Apart from being lifted, it's a match with its plain fit and score. It's only near if it may be.
pub spec fn is_match(
  spellings: Spellings,
  typed: [Letter],
  may_be_near: Bool,
  candidate: Candidate,
) -> Bool {
  spellings.has(candidate.spelling)
    and Candidate { ..candidate, is_lifted: false }
      == plain_match(spellings, typed, candidate.left_out, candidate.spelling)
    and candidate.score != no_score
    and (may_be_near or not candidate.is_near())
}

// Each candidate is a match, and is only lifted if it may be.
pub spec fn Featured.allows(
  self,
  spellings: Spellings,
  typed: [Letter],
  forgive_slip: Bool,
  shortlist: Shortlist,
) -> Bool {
  every kept in shortlist.ranked {
    is_match(spellings, typed, forgive_slip, kept)
      and (@lifts(spellings, typed, kept.place) or not kept.is_lifted)
  }
}

// Offering it as lifted would change nothing.
pub spec fn is_settled_as_lifted(shortlist: Shortlist, candidate: Candidate) -> Bool {
  candidate.score == no_score or shortlist.accounts_for(Candidate { ..candidate, is_lifted: true })
}

// The same goes for each of the place's matches.
pub spec fn has_lifted(
  spellings: Spellings,
  typed: [Letter],
  forgive_slip: Bool,
  place: Size,
  shortlist: Shortlist,
) -> Bool {
  every spelling: Size, left_out: Size? {
    if spellings.has(spelling)
        and spellings.at(spelling).owner.place == place
        and (forgive_slip or left_out is none) {
      is_settled_as_lifted(shortlist, plain_match(spellings, typed, left_out, spelling))
    }
  }
}

// Offers again, as lifted, the matches of each featured place that has a name or an alias that
// starts with the typed letters.
pub fn Featured.lift(
  self,
  spellings: Spellings,
  query: Query,
  forgive_slip: Bool,
  edit shortlist: Shortlist,
) {
  proved require @is_for(spellings) and not query.is_near()
  proved require @allows(spellings, query.typed, forgive_slip, shortlist)
  claim @allows(spellings, query.typed, forgive_slip, shortlist)
    and goes_on(old shortlist, shortlist)
  claim query.letters.size > 0 or shortlist.ranked == old shortlist.ranked
  claim every place: Size {
    if @lifts(spellings, query.typed, place) {
      has_lifted(spellings, query.typed, forgive_slip, place, shortlist)
    }
  }

  prove every place: Size {
    @lifts(spellings, query.typed, place) == @has_lifting_opening(query.typed, place)
  } by {
    openings_tell(self, spellings, query.typed, place)
  }

  first = query.letters.first() else return
  family = @openings.get(first.code_point()) else return

  var placer = Placer()
  for place, openings in family {
    invariant @allows(spellings, query.typed, forgive_slip, shortlist)
      and goes_on(old shortlist, shortlist)
    invariant every done: Size {
      if @lifts(spellings, query.typed, done) and not _rest.has(done) {
        has_lifted(spellings, query.typed, forgive_slip, done, shortlist)
      }
    }

    prove openings == @openings_of(first.code_point(), place)
    if openings.any(opening => opening.is_name and query.is_start_of(opening.letters)) {
      @lift_place(spellings, query, forgive_slip, place, openings, edit placer, edit shortlist)
    }
  }
}

// Offers each of the place's matches that could be its best.
inline fn Featured.lift_place(
  self,
  spellings: Spellings,
  query: Query,
  forgive_slip: Bool,
  place: Size,
  openings: [Opening],
  edit placer: Placer,
  edit shortlist: Shortlist,
) {
  proved require @is_for(spellings) and not query.is_near() and query.letters.size > 0
  proved require @lifts(spellings, query.typed, place)
    and openings == @openings_of(query.letters[0].code_point(), place)
  claim only_adds(spellings, query.typed, forgive_slip, place, old shortlist, shortlist)
  claim has_lifted(spellings, query.typed, forgive_slip, place, shortlist)

  offer_starts(spellings, query, place, openings, edit placer, edit shortlist)

  // Its other matches all lose a point, so they only matter if a gap was typed inside a word.
  if shortlist.rules_out(partial_at_best(place, before_every_spelling, query.perfect - 1)) {
    proof starts_are_enough(self, spellings, query, forgive_slip, place, shortlist)
    return
  }

  proof has_all_spellings(self, spellings, query.typed, place)
  batch = @by_place[place]
  offer_each(spellings, query, proof_only(place), batch, edit placer, edit shortlist)
  if forgive_slip and query.allows_slip() {
    offer_near(spellings, query, place, batch, edit placer, edit shortlist)
  }
}

// No partial match of the place outranks this, if it scores no more and has no earlier spelling.
inline fn partial_at_best(place: Size, spelling: Size, score: Int) -> Candidate {
  Candidate { place, spelling, fit: :partial, is_lifted: true, score }
}

// Offers those of the place's openings that start with the typed letters.
inline fn offer_starts(
  spellings: Spellings,
  query: Query,
  place: Size,
  openings: [Opening],
  edit placer: Placer,
  edit shortlist: Shortlist,
) {
  proved require not query.is_near()
    and every opening in openings { opening.is_of(spellings, place) }
  claim only_adds(spellings, query.typed, false, place, old shortlist, shortlist)
  claim every opening in openings {
    has_lifted_start(spellings, query, opening.spelling, shortlist)
  }

  for at, opening in openings {
    invariant every done in 0..at {
      has_lifted_start(spellings, query, openings[done].spelling, shortlist)
    }

    // Only a whole match can do better than a perfect one.
    is_hopeless = opening.letters.size != query.letters.size
      and shortlist.rules_out(partial_at_best(place, opening.spelling, query.perfect))
    proof if is_hopeless {
      perfect_is_best(spellings, query, opening.spelling, opening.spelling, shortlist)
    }

    if not is_hopeless and query.is_start_of(opening.letters) {
      offer_lifted(spellings, query, opening.spelling, edit placer, edit shortlist)
    }
  }
}

// Offers the near matches of the place's spellings, which are in `batch`.
fn offer_near(
  spellings: Spellings,
  query: Query,
  place: Size,
  batch: [Size],
  edit placer: Placer,
  edit shortlist: Shortlist,
) {
  proved require not query.is_near() and model.allows_slip(query.typed)
  proved require are_of(spellings, place, batch)
  claim only_adds(spellings, query.typed, true, place, old shortlist, shortlist)
  claim every at in 0..query.typed.size {
    has_lifted_first(spellings, query.typed, at, batch, batch.size, shortlist)
  }

  // As in `Index.forgive`, the last letter goes first.
  for at in reverse 0..query.letters.size {
    invariant only_adds(spellings, query.typed, true, place, old shortlist, shortlist)
    invariant every done in at..query.typed.size {
      has_lifted_first(spellings, query.typed, done, batch, batch.size, shortlist)
    }

    near = query.without(at)
    if not shortlist.rules_out(
      partial_at_best(place, before_every_spelling, near.perfect - near.cost())
    ) {
      offer_each(spellings, near, proof_only(place), batch, edit placer, edit shortlist)
    } else {
      prove every spelling in batch {
        is_settled_as_lifted(shortlist, plain_match(spellings, query.typed, at, spelling))
      } by {
        perfect_is_best(spellings, near, before_every_spelling, spelling, shortlist)
      }
    }
  }
}

fn offer_each(
  spellings: Spellings,
  query: Query,
  place: ProofOnly<Size>,
  batch: [Size],
  edit placer: Placer,
  edit shortlist: Shortlist,
) {
  proved require are_of(spellings, place, batch)
  claim only_adds(spellings, query.typed, query.is_near(), place, old shortlist, shortlist)
  claim has_lifted_first(spellings, query.typed, query.left_out, batch, batch.size, shortlist)

  for spelling in batch {
    offer_lifted(spellings, query, spelling, edit placer, edit shortlist)
  }
}

fn offer_lifted(
  spellings: Spellings,
  query: Query,
  spelling: Size,
  edit placer: Placer,
  edit shortlist: Shortlist,
) {
  proved require spellings.has(spelling)
  spec found = plain_match(spellings, query.typed, query.left_out, spelling)
  claim only_adds(spellings, query.typed, query.is_near(), found.place, old shortlist, shortlist)
  claim is_settled_as_lifted(shortlist, found)

  (earned, is_whole) = placer.score(query, spellings, spelling) else return
  candidate =
    candidate_for(query, spelling, spellings.owner(spelling), earned, is_whole) else return
  shortlist.offer(Candidate { ..candidate, is_lifted: true })
}
