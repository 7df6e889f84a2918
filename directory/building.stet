// Checks the entries, and packs all that they can be found by.

part of typeahead

fn check_ids(entries: [Entry]) fails EntryError {
  claim succeeds == every i in 0..entries.size, j in 0..i { entries[j].id != entries[i].id }

  var ids = Set<Text>()
  for at, entry in entries {
    invariant every id: Text {
      ids.has(id) == any i in 0..at { entries[i].id == id }
    }

    if ids.has(entry.id) { fail :duplicate_id(entry.id) }
    ids.add(entry.id)
  }
}

fn featured_places(entries: [Entry]) -> Set<Size> {
  claim every place, entry in entries { result.has(place) == entry.is_featured }

  var places = Set<Size>()
  for place, entry in entries {
    invariant every other: Size {
      places.has(other) == (other < place and entries[other].is_featured)
    }

    if entry.is_featured { places.add(place) }
  }

  places
}

// How many entries one core packs at a time.
const part_size = 64

// Parts are joined a wave at a time, so that the records are never all in memory twice.
const wave_size = 16 * part_size

fn pack_all(entries: [Entry]) -> Part fails EntryError {
  claim if succeeds { are_packed(result.packer.records, entries, 0, entries.size) }
  claim if fails {
    any entry in entries { not entry.has_letters() }
  }

  var packed = part_with_room_for(entries)
  for wave in 0..entries.size by wave_size {
    invariant are_packed(packed.packer.records, entries, 0, min(wave, entries.size))

    parts = parallel.filled_by(min(entries.size - wave, wave_size).ceil_div(part_size), number => {
      first = wave + number * part_size
      pack(entries, first, min(first + part_size, entries.size))
    })

    for number, part in parts {
      invariant are_packed(
        packed.packer.records,
        entries,
        0,
        min(wave + number * part_size, entries.size),
      )

      spec first = wave + number * part_size
      spec before = packed.packer.records
      spec size = packed.packer.size()
      packed.append(part)
      proof packs_join(
        before,
        part.packer.records,
        packed.packer.records,
        size,
        entries,
        first,
        min(first + part_size, entries.size),
      )
    }
  }

  packed
}

fn part_with_room_for(entries: [Entry]) -> Part {
  claim result.packer.records == []

  var count: Size = 0, text_size: Size = 0
  for entry in entries {
    // A flight number usually has one or two other paddings.
    count += 1 + entry.aliases.size + entry.codes.size + 3 * entry.flights.size
    text_size += entry.name.size
      + total_size(entry.aliases)
      + total_size(entry.codes)
      + 3 * total_size(entry.flights)
  }

  var part = Part()
  part.reserve(count, text_size)
  part
}

fn total_size(texts: [Text]) -> Size { texts.sum(text => text.size) }

// Packs all that the entries can be found by, each with the fit that typing all of it gives.
fn pack(entries: [Entry], first: Size, last: Size) -> Part fails EntryError {
  require first <= last <= entries.size
  claim if succeeds { are_packed(result.packer.records, entries, first, last) }
  claim if fails {
    any entry in entries { not entry.has_letters() }
  }

  var part = part_with_room_for(entries[first..last])
  for place in first..last {
    // Each place so far has all of its spellings, or ones that stand for them.
    invariant are_packed(part.packer.records, entries, first, place)

    spec before = part.packer.records
    part.begin_place(place)
    add_entry(edit part, entries[place])
    proof packs_one_more(before, part, entries, first, place)
    if not part.place_has_letters() { fail :no_letters(entries[place].id) }
  }

  part
}

fn add_entry(edit part: Part, entry: Entry) {
  proved require every record in part.packer.records { record.owner.place < part.place }
  claim only_adds(part, old part.packer.records, old part.place, entry)
  claim has_entry(part.packer.records, part.place, entry)
  claim if entry.has_letters() { part.place_has_letters() }

  part.add(entry.name, :whole_name)
  part.add_all(entry.aliases, :whole_name)
  part.add_all(entry.codes, code_fit(entry.kind))
  spec named = part.packer.records
  for done, flight in entry.flights {
    invariant only_adds(part, old part.packer.records, old part.place, entry)
      and named.is_prefix_of(part.packer.records)
    invariant part.place_has_letters() or part.packer.records == old part.packer.records
    invariant every k in 0..done {
      is_packed(part.packer.records, part.place, entry.flights[k], :airport_or_flight)
        and has_all(part, flights.paddings_of(entry.flights[k]), :repadded_flight)
    }

    part.add(flight, :airport_or_flight)
    part.add_all(flights.other_paddings(flight), :repadded_flight)
  }
}

// Airlines and airports get their codes separately, so SAS is both. The airport has to come first.
table code_fit(kind: Kind) -> Fit {
  :destination      => :airport_or_flight
  :airline or :shop => :other_code
}
