// Keeps the featured places' spellings by their first letter, so that a search only looks at the
// few that could lift a place.

import ./letters { Letter, letters_of }
import ./spellings { Spellings }

// `is_name` is true of a name or an alias, and not of a code or a flight number.
pub data Opening { spelling: Size, letters: List<Letter>, is_name: Bool }

pub type Featured {
  // By the code point of their first letter, and then by place.
  pub readonly openings: Map<u32, Map<Size, List<Opening>>>,
  // All of each place's spellings, whatever they start with.
  pub readonly by_place: Map<Size, List<Size>>,
}

// `addresses` has every spelling.
pub fn Featured.new(places: Set<Size>, spellings: Spellings, addresses: [Size]) -> Featured {
  var featured = Featured { openings: Map(), by_place: Map() }
  if places.is_empty() { return featured }

  for spelling in addresses {
    owner = spellings.owner(spelling)
    if not places.has(owner.place) { continue }

    featured.add(owner.place, Opening {
      spelling,
      letters: letters_of(spellings.text(spelling)),
      is_name: owner.exact_fit is :whole_name,
    })
  }

  featured
}

fn Featured.add(edit self, place: Size, take opening: Opening) {
  @by_place.get_or_insert(place, []).push(opening.spelling)
  edit family = @openings.get_or_insert(opening.letters[0].code_point(), Map())
  family.get_or_insert(place, []).push(opening)
}
