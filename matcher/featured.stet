// Keeps the featured places' spellings by their first letter, so that a search only looks at the
// few that could lift a place.

import ./letters { Letter, letters_of }
import ./spellings { Spellings }

// `is_name` is true of a name or an alias, and not of a code or a flight number.
pub data Opening { spelling: Size, letters: List<Letter>, is_name: Bool }

pub spec fn Opening.is_of(self, spellings: Spellings, place: Size) -> Bool {
  record = spellings.at(@spelling)
  spellings.has(@spelling)
    and record.owner.place == place
    and @letters == record.letters
    and @is_name == (record.owner.exact_fit is :whole_name)
}

pub type Featured {
  pub readonly places: ProofOnly<Set<Size>>,
  // By the code point of their first letter, and then by place.
  pub readonly openings: Map<u32, Map<Size, List<Opening>>>,
  // All of each place's spellings, whatever they start with.
  pub readonly by_place: Map<Size, List<Size>>,
}

pub spec fn Featured.openings_of(self, letter: u32, place: Size) -> [Opening] {
  family = @openings.get(letter) else return []
  family.get(place) else []
}

pub spec fn Featured.spellings_of(self, place: Size) -> [Size] { @by_place.get(place) else [] }

// It has just the featured places' spellings, each under its own place.
pub spec fn Featured.is_true(self, spellings: Spellings) -> Bool {
  (every letter: u32, place: Size {
    every opening in @openings_of(letter, place) {
      @places.has(place) and opening.is_of(spellings, place)
    }
  })
    and every place: Size {
      every spelling in @spellings_of(place) {
        spellings.has(spelling) and spellings.at(spelling).owner.place == place
      }
    }
}

// If the spelling's place is featured, it's in both tables.
pub spec fn Featured.covers(self, spellings: Spellings, spelling: Size) -> Bool {
  record = spellings.at(spelling)
  place = record.owner.place
  if not (spellings.has(spelling) and @places.has(place)) { return true }
  @spellings_of(place).has(spelling)
    and any opening in @openings_of(record.letters[0].code_point(), place) {
      opening.spelling == spelling
    }
}

pub spec fn Featured.is_for(self, spellings: Spellings) -> Bool {
  opaque

  @is_true(spellings) and every spelling: Size { @covers(spellings, spelling) }
}

pub fn Featured.new(places: Set<Size>, spellings: Spellings, addresses: [Size]) -> Featured {
  proved require every spelling: Size { spellings.has(spelling) == addresses.has(spelling) }
  claim result.is_for(spellings) and identical(result.places, places)

  var featured = Featured { places: proof_only(places), openings: Map(), by_place: Map() }
  if places.is_empty() { return featured }

  for at, spelling in addresses {
    invariant every done in 0..at { featured.covers(spellings, addresses[done]) }

    owner = spellings.owner(spelling)
    if not places.has(owner.place) { continue }

    featured.add(owner.place, Opening {
      spelling,
      letters: letters_of(spellings.text(spelling)),
      is_name: owner.exact_fit is :whole_name,
    })
  }

  featured
}

fn Featured.add(edit self, place: Size, take opening: Opening) {
  proved require opening.letters.size > 0
  spec added = old opening
  claim identical(@places, old @places)
  claim every other: Size {
    @spellings_of(other)
      == if other == place {
        (old self).spellings_of(other) + [added.spelling]
      } else {
        (old self).spellings_of(other)
      }
  }

  claim every letter: u32, other: Size {
    before = (old self).openings_of(letter, other)
    @openings_of(letter, other)
      == if letter == added.letters[0].code_point() and other == place {
        before + [added]
      } else {
        before
      }
  }

  @by_place.get_or_insert(place, []).push(opening.spelling)
  edit family = @openings.get_or_insert(opening.letters[0].code_point(), Map())
  family.get_or_insert(place, []).push(opening)
}
