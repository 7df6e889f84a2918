// The terms and lemmas that show that each match that lifting skips is already settled.

part of featured

spec fn Opening.is_of(self, spellings: Spellings, place: Size) -> Bool {
  record = spellings.at(@spelling)
  spellings.has(@spelling)
    and record.owner.place == place
    and @letters == record.letters
    and @is_name == (record.owner.exact_fit is :whole_name)
}

spec fn Featured.openings_of(self, letter: u32, place: Size) -> [Opening] {
  family = @openings.get(letter) else return []
  family.get(place) else []
}

spec fn Featured.spellings_of(self, place: Size) -> [Size] { @by_place.get(place) else [] }

// It has just the featured places' spellings, each under its own place.
spec fn Featured.is_true(self, spellings: Spellings) -> Bool {
  (every letter: u32, place: Size {
    every opening in @openings_of(letter, place) {
      @places.has(place) and opening.is_of(spellings, place)
    }
  })
    and every place: Size {
      every spelling in @spellings_of(place) {
        spellings.has(spelling) and spellings.at(spelling).owner.place == place
      }
    }
}

// If the spelling's place is featured, it's in both tables.
spec fn Featured.covers(self, spellings: Spellings, spelling: Size) -> Bool {
  record = spellings.at(spelling)
  place = record.owner.place
  if not (spellings.has(spelling) and @places.has(place)) { return true }
  @spellings_of(place).has(spelling)
    and any opening in @openings_of(record.letters[0].code_point(), place) {
      opening.spelling == spelling
    }
}

spec fn Featured.has_lifting_opening(self, typed: [Letter], place: Size) -> Bool {
  typed.size > 0 and any opening in @openings_of(typed[0].code_point(), place) {
    opening.is_name and model.starts_with(typed, opening.letters, typed.size)
  }
}

proof fn openings_tell(featured: Featured, spellings: Spellings, typed: [Letter], place: Size) {
  require featured.is_for(spellings)
  claim featured.lifts(spellings, typed, place) == featured.has_lifting_opening(typed, place)
}

proof fn has_all_spellings(featured: Featured, spellings: Spellings, typed: [Letter], place: Size) {
  require featured.is_for(spellings), featured.lifts(spellings, typed, place)
  claim featured.by_place.has(place)
  claim every spelling: Size {
    featured.spellings_of(place).has(spelling)
      == (spellings.has(spelling) and spellings.at(spelling).owner.place == place)
  }
}

spec fn are_of(spellings: Spellings, place: Size, batch: [Size]) -> Bool {
  every spelling in batch {
    spellings.has(spelling) and spellings.at(spelling).owner.place == place
  }
}

// The list has gone on from `before` with nothing but the place's matches.
spec fn only_adds(
  spellings: Spellings,
  typed: [Letter],
  may_be_near: Bool,
  place: Size,
  before: Shortlist,
  shortlist: Shortlist,
) -> Bool {
  goes_on(before, shortlist) and every kept in shortlist.ranked {
    before.ranked.has(kept)
      or (kept.place == place and is_match(spellings, typed, may_be_near, kept))
  }
}

spec fn has_lifted_first(
  spellings: Spellings,
  typed: [Letter],
  left_out: Size?,
  batch: [Size],
  count: Int,
  shortlist: Shortlist,
) -> Bool {
  every at in 0..min(count, batch.size) {
    is_settled_as_lifted(shortlist, plain_match(spellings, typed, left_out, batch[at]))
  }
}

spec fn has_lifted_start(
  spellings: Spellings,
  query: Query,
  spelling: Size,
  shortlist: Shortlist,
) -> Bool {
  not model.starts_with(query.letters, spellings.at(spelling).letters, query.letters.size)
    or is_settled_as_lifted(
      shortlist,
      plain_match(spellings, query.typed, query.left_out, spelling),
    )
}

proof fn perfect_is_best(
  spellings: Spellings,
  query: Query,
  earlier: Size,
  spelling: Size,
  shortlist: Shortlist,
) {
  spec found = plain_match(spellings, query.typed, query.left_out, spelling)
  spec best = partial_at_best(found.place, earlier, query.perfect - query.cost())

  require earlier <= spelling, found.fit is :partial, shortlist.accounts_for(best)

  claim is_settled_as_lifted(shortlist, found)

  spec name = spellings.at(spelling).letters
  model.at_most_perfect(query.letters, name, query.letters.size, name.size)
}

// Any match that's near, or doesn't start with the typed letters, is partial and loses a point.
proof fn starts_are_enough(
  featured: Featured,
  spellings: Spellings,
  query: Query,
  forgive_slip: Bool,
  place: Size,
  shortlist: Shortlist,
) {
  spec best = partial_at_best(place, before_every_spelling, query.perfect - 1)

  require featured.is_for(spellings), not query.is_near(), query.letters.size > 0
  require featured.lifts(spellings, query.typed, place), shortlist.accounts_for(best)
  require every opening in featured.openings_of(query.letters[0].code_point(), place) {
    has_lifted_start(spellings, query, opening.spelling, shortlist)
  }

  claim has_lifted(spellings, query.typed, forgive_slip, place, shortlist)

  spec typed = query.letters
  prove every spelling: Size, left_out: Size? {
    if spellings.has(spelling) and spellings.at(spelling).owner.place == place {
      is_settled_as_lifted(shortlist, plain_match(spellings, query.typed, left_out, spelling))
    }
  } by {
    spec (name, found) =
      (spellings.at(spelling).letters, plain_match(spellings, query.typed, left_out, spelling))
    if left_out is none and model.starts_with(typed, name, typed.size) {
      // A spelling that starts that way is one of the openings, so it has been offered.
      prove has_lifted_start(spellings, query, spelling, shortlist)
    } else if found.score != no_score {
      if left_out is some(at) {
        model.near_is_imperfect(typed, at, name)
      } else {
        model.at_most_perfect(typed, name, typed.size, name.size)
        model.only_a_start_is_perfect(typed, name, typed.size, name.size)
        if name.size == typed.size { model.whole_is_a_start(typed, name, typed.size) }
      }
    }
  }
}
