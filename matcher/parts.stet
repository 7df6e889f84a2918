// Folds and packs the spellings of some places in a row, so that each core can take a part.

import ./grouping { Profile, profile_of }
import ./letters { Letter, fold_into }
import ./shortlist { Fit }
import ./spellings { Owner, Packer, Spellings }

// What the sieve and the table of starts sort the spellings by. Each list has an item for each.
pub data Summaries {
  addresses: List<Size> = [],
  first_letters: List<u32> = [],
  profiles: List<Profile> = [],
}

pub type Part {
  packer: Packer,
  summaries: Summaries,
  place: Size,
  // The letters of the current place's spellings, end to end, and where to find each.
  place_letters: List<Letter>,
  kept: List<Kept>,
  // This is only here to reuse its memory.
  folded: List<Letter>,
}

data Kept { start: Size, size: Size, exact_fit: Fit }

pub fn Part.new() -> Part {
  Part {
    packer: Packer(),
    summaries: Summaries {},
    place: 0,
    place_letters: [],
    kept: [],
    folded: [],
  }
}

// Makes room for about that many spellings, with that much text.
pub fn Part.reserve(edit self, count: Size, text_size: Size) {
  @packer.reserve(count, text_size)
  @summaries.addresses.reserve_exact(count)
  @summaries.first_letters.reserve_exact(count)
  @summaries.profiles.reserve_exact(count)
}

pub fn Part.begin_place(edit self, place: Size) {
  @place = place
  @place_letters.clear()
  @kept.clear()
}

pub fn Part.place_has_letters(self) -> Bool { not @kept.is_empty() }

// Adds a spelling of the current place, unless it could never be that place's best match.
pub simd fn Part.add(edit self, text: Str, exact_fit: Fit) {
  fold_into(edit @folded, text)
  if @folded.is_empty() or @is_repeat(exact_fit) { return }

  @kept.push(Kept { start: @place_letters.size, size: @folded.size, exact_fit })
  @place_letters.extend(@folded)
  @summaries.addresses.push(@packer.size())
  @summaries.first_letters.push(@folded[0].code_point())
  @summaries.profiles.push(profile_of(@folded))
  @packer.push(@folded, text, Owner { place: @place, exact_fit })
}

// A repeat that's further back is kept, so that a place with thousands of names isn't slow to add.
const look_back = 32

// Many languages write a name alike, apart from accents. The first of those wins every tie.
fn Part.is_repeat(self, exact_fit: Fit) -> Bool {
  @kept.last_items(look_back).any(earlier => {
    earlier.size == @folded.size
      and earlier.exact_fit.level >= exact_fit.level
      and @place_letters[earlier.start..earlier.start + earlier.size] == @folded[..]
  })
}

// Adds the spellings of the places that come next.
pub fn Part.append(edit self, later: Part) {
  before = @packer.size()
  for address in later.summaries.addresses { @summaries.addresses.push(before + address) }
  @summaries.first_letters.extend(later.summaries.first_letters)
  @summaries.profiles.extend(later.summaries.profiles)
  @packer.append(later.packer)
}

pub fn Part.finish(take self) -> (Spellings, Summaries) {
  (Spellings(take @packer), take @summaries)
}
