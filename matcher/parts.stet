// Folds and packs the spellings of some places in a row, so that each core can take a part.

import ./grouping { Profile, profile_of }
import ./letters { Letter, fold_into, letters_in }
import ./shortlist { Fit }
import ./spellings { Owner, Packer, Record, Spellings }

// What the sieve and the table of starts sort the spellings by. Each list has an item for each.
pub data Summaries {
  addresses: List<Size> = [],
  first_letters: List<u32> = [],
  profiles: List<Profile> = [],
}

pub spec fn Summaries.describe(self, records: [Record]) -> Bool {
  @addresses.size == records.size
    and @first_letters.size == records.size
    and @profiles.size == records.size
    and every at, record in records {
      @addresses[at] == record.address
        and record.letters.size > 0
        and @first_letters[at] == record.letters[0].code_point()
    }
}

// Whatever is typed, the record matches at least as well as this spelling of that place would.
pub spec fn stands_for(record: Record, place: Int, letters: [Letter], exact_fit: Fit) -> Bool {
  record.owner.place == place
    and record.letters == letters
    and record.owner.exact_fit.level >= exact_fit.level
    and (record.owner.exact_fit is :whole_name or exact_fit is not :whole_name)
}

// The text has no letters, or some record stands for it.
pub spec fn is_packed(records: [Record], place: Int, text: Str, fit: Fit) -> Bool {
  letters_in(text).size == 0
    or any record in records { stands_for(record, place, letters_in(text), fit) }
}

pub type Part {
  pub readonly packer: Packer,
  summaries: Summaries,
  pub readonly place: Size,
  // The letters of the current place's spellings, end to end, and where to find each.
  place_letters: List<Letter>,
  kept: List<Kept>,
  // This is only here to reuse its memory.
  folded: List<Letter>,
}
  claim @summaries.describe(@packer.records)
  claim every kept in @kept {
    kept.start + kept.size <= @place_letters.size
      and kept.number < @packer.records.size
      and stands_for(
        @packer.records[kept.number],
        @place,
        @place_letters[kept.start..kept.start + kept.size],
        kept.exact_fit,
      )
  }

// `number` says which of the records it is.
data Kept { start: Size, size: Size, exact_fit: Fit, number: ProofOnly<Size> }

pub fn Part.new() -> Part {
  claim result.packer.records == []

  Part {
    packer: Packer(),
    summaries: Summaries {},
    place: 0,
    place_letters: [],
    kept: [],
    folded: [],
  }
}

// Makes room for about that many spellings, with that much text.
pub fn Part.reserve(edit self, count: Size, text_size: Size) {
  claim @packer.records == old @packer.records

  @packer.reserve(count, text_size)
  @summaries.addresses.reserve_exact(count)
  @summaries.first_letters.reserve_exact(count)
  @summaries.profiles.reserve_exact(count)
}

pub fn Part.begin_place(edit self, place: Size) {
  @place = place
  @place_letters.clear()
  @kept.clear()
}

pub fn Part.place_has_letters(self) -> Bool { not @kept.is_empty() }

// Adds a spelling of the current place, unless it could never be that place's best match.
pub simd fn Part.add(edit self, text: Str, exact_fit: Fit) {
  proved require every record in @packer.records { record.owner.place <= @place }
  spec before = old @packer.records
  claim @place == old @place and before.is_prefix_of(@packer.records)
  claim @place_has_letters() or (not (old self).place_has_letters() and @packer.records == before)

  // Nothing is made up.
  claim every at in before.size..@packer.records.size {
    @packer.records[at].text == text
      and @packer.records[at].owner == Owner { place: @place, exact_fit }
  }

  // A repeat is only left out if a spelling that's kept stands for it.
  claim is_packed(@packer.records, @place, text, exact_fit)

  fold_into(edit @folded, text)
  if @folded.is_empty() or @is_repeat(exact_fit) { return }

  @kept.push(Kept {
    start: @place_letters.size,
    size: @folded.size,
    exact_fit,
    number: proof_only(@summaries.addresses.size),
  })

  @place_letters.extend(@folded)
  @summaries.addresses.push(@packer.size())
  @summaries.first_letters.push(@folded[0].code_point())
  @summaries.profiles.push(profile_of(@folded))
  @packer.push(@folded, text, Owner { place: @place, exact_fit })
}

pub fn Part.add_all(edit self, texts: [Text], exact_fit: Fit) {
  proved require every record in @packer.records { record.owner.place <= @place }
  spec before = old @packer.records
  claim @place == old @place and before.is_prefix_of(@packer.records)
  claim @place_has_letters() or (not (old self).place_has_letters() and @packer.records == before)
  claim every at in before.size..@packer.records.size {
    texts.has(@packer.records[at].text)
      and @packer.records[at].owner == Owner { place: @place, exact_fit }
  }

  claim every text in texts { is_packed(@packer.records, @place, text, exact_fit) }

  for text in texts { @add(text, exact_fit) }
}

// A repeat that's further back is kept, so that a place with thousands of names isn't slow to add.
const look_back = 32

// Many languages write a name alike, apart from accents. The first of those wins every tie. A code
// can't stand for a name, since only a name can be a near match.
fn Part.is_repeat(self, exact_fit: Fit) -> Bool {
  @kept.last_items(look_back).any(earlier => {
    earlier.size == @folded.size
      and earlier.exact_fit.level >= exact_fit.level
      and (earlier.exact_fit is :whole_name or exact_fit is not :whole_name)
      and @place_letters[earlier.start..earlier.start + earlier.size] == @folded[..]
  })
}

// Adds the spellings of the places that come next.
pub fn Part.append(edit self, later: Part) {
  proved require every early in @packer.records, late in later.packer.records {
    early.owner.place <= late.owner.place
  }

  claim @packer.records
    == old @packer.records
      + later.packer.records.map(record => spellings.moved(record, (old self).packer.size()))

  before = @packer.size()
  spec earlier = @summaries.addresses
  for at, address in later.summaries.addresses {
    invariant @summaries.addresses.size == earlier.size + at
      and earlier.is_prefix_of(@summaries.addresses)
    invariant every k in earlier.size..earlier.size + at {
      @summaries.addresses[k] == before + later.summaries.addresses[k - earlier.size]
    }

    @summaries.addresses.push(before + address)
  }

  @summaries.first_letters.extend(later.summaries.first_letters)
  @summaries.profiles.extend(later.summaries.profiles)
  @packer.append(later.packer)
}

pub fn Part.finish(take self) -> (Spellings, Summaries) {
  claim result.0.records == old @packer.records and result.1.describe(result.0.records)

  (Spellings(take @packer), take @summaries)
}
