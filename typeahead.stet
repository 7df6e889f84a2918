// Finds destinations, airlines and shops from a few scattered letters, and says which letters
// matched. Build a Directory once, and search it at each keystroke.
//
//     directory = Directory([Entry { id: "sfo", kind: :destination, name: "San Francisco" }])
//     for hit in directory.search("sfran") { Console.print(hit.marked("[", "]")) }

pub module

import parallel
import text_search
import ./matcher/flights
import ./matcher/index { Index }
import ./matcher/letters { letters_in }
import ./matcher/parts { Part, is_packed }
import ./matcher/placing { Placer }
import ./matcher/query { Query }
import ./matcher/shortlist { Candidate }
import ./matcher/spellings { Record }

pub type Kind = destination | airline | shop

// One place.
pub data Entry {
  // Your own key for it, which isn't searched.
  id: Text,
  kind: Kind,
  name: Text,
  // Its other names, in any language.
  aliases: List<Text> = [],
  // Such as "SFO" and "KSFO". A destination's codes are airport codes.
  codes: List<Text> = [],
  // The flight numbers that lead to it, such as "UA 901". Leading zeros in one don't matter.
  flights: List<Text> = [],
}

// The entry can be found by this text, and typing all of it gives this fit.
pub spec fn Entry.has_spelling(self, text: Text, fit: Fit) -> Bool {
  match fit {
    :airport_or_flight => @flights.has(text) or (@kind is :destination and @codes.has(text))
    :repadded_flight => any flight in @flights { flights.paddings_of(flight).has(text) }
    :other_code => @kind is not :destination and @codes.has(text)
    :whole_name => text == @name or @aliases.has(text)
    :partial => false
  }
}

pub spec fn Entry.has_letters(self) -> Bool {
  opaque

  any text: Text, fit: Fit { @has_spelling(text, fit) and letters_in(text).size > 0 }
}

// How exactly a hit matches. Each of these outranks those below it, and has a higher `level`.
// - `:airport_or_flight`: a destination's code or a flight number, as the entry lists it
// - `:repadded_flight`: a flight number with more or fewer leading zeros
// - `:other_code`: an airline's or a shop's code
// - `:whole_name`: all of a name or an alias
// - `:partial`: some of the letters of any of those
pub type Fit = shortlist.Fit

// The bytes of a text from `start` up to but not including `end`.
pub type Span = text_search.Span

pub data Hit {
  id: Text,
  kind: Kind,
  name: Text,
  // The name, alias or code that matched best.
  matched: Text,
  // The parts of `matched` to highlight. They're in order, don't touch, and hold whole characters.
  highlights: List<Span>,
  fit: Fit,
  // Orders the hits of one search that have the same fit. Higher is better.
  score: Int,
}

// Returns `matched` with each highlight between `open` and `close`. Nothing is escaped, so build
// HTML from `highlights` instead.
pub fn Hit.marked(self, open: Str, close: Str) -> Text {
  var text = "", done: Size = 0
  for span in @highlights {
    text.add("{@matched[done..span.start]}{open}{@matched[span.start..span.end]}{close}")
    done = span.end
  }

  text + @matched[done..]
}

// Each case holds the id of the entry at fault.
pub type EntryError = duplicate_id(Text) | no_letters(Text)

pub EntryError is Shown {
  fn text(self) -> Text {
    match self {
      :duplicate_id(id) => "two entries have the id {id}"
      :no_letters(id) => "entry {id} has no letter or digit to find it by"
    }
  }
}

data Place { id: Text, kind: Kind, name: Text }

// The records are the spellings of the entries from `first` up to `last`, apart from repeats.
spec fn are_packed(records: [Record], entries: [Entry], first: Int, last: Int) -> Bool {
  0 <= first <= last <= entries.size
    and (every record in records {
      first <= record.owner.place < last
        and entries[record.owner.place].has_spelling(record.text, record.owner.exact_fit)
    })
    and every place in first..last { has_entry(records, place, entries[place]) }
}

// Only proofs keep the entries.
pub type Directory {
  places: List<Place>,
  index: Index,
  pub readonly entries: ProofOnly<List<Entry>>,
}
  claim @places == @entries.map(entry => Place { id: entry.id, kind: entry.kind, name: entry.name })
  claim are_packed(@index.spellings.records, @entries, 0, @entries.size)
  claim every i in 0..@places.size, j in i + 1..@places.size { @places[i].id != @places[j].id }

// How many entries one core packs at a time.
const part_size = 64

// Parts are joined a wave at a time, so that the records are never all in memory twice.
const wave_size = 16 * part_size

// List the most wanted places first, since that order decides between equal matches.
pub fn Directory.new(entries: [Entry]) -> Directory fails EntryError {
  claim if succeeds { result.entries == entries }

  // Nothing is refused without a reason.
  claim if fails {
    (any i in 0..entries.size, j in 0..i { entries[j].id == entries[i].id })
      or any entry in entries { not entry.has_letters() }
  }

  check_ids(entries)

  var packed = part_with_room_for(entries)
  for wave in 0..entries.size by wave_size {
    invariant are_packed(packed.packer.records, entries, 0, min(wave, entries.size))

    parts = parallel.filled_by(min(entries.size - wave, wave_size).ceil_div(part_size), number => {
      first = wave + number * part_size
      pack(entries, first, min(first + part_size, entries.size))
    })

    for number, part in parts {
      invariant are_packed(
        packed.packer.records,
        entries,
        0,
        min(wave + number * part_size, entries.size),
      )

      spec first = wave + number * part_size
      spec before = packed.packer.records
      spec size = packed.packer.size()
      packed.append(part)
      proof packs_join(
        before,
        part.packer.records,
        packed.packer.records,
        size,
        entries,
        first,
        min(first + part_size, entries.size),
      )
    }
  }

  places = entries.map(entry => Place { id: entry.id, kind: entry.kind, name: entry.name })
  Directory { places, index: Index(packed), entries: proof_only(entries) }
}

proof fn packs_join(
  early: [Record],
  late: [Record],
  both: [Record],
  by: Int,
  entries: [Entry],
  middle: Int,
  last: Int,
) {
  require are_packed(early, entries, 0, middle), are_packed(late, entries, middle, last)
  require both == early + late.map(record => spellings.moved(record, by))
  claim are_packed(both, entries, 0, last)

  prove every at, record in early { both[at] == record }
  prove every at, record in late { both[early.size + at] == spellings.moved(record, by) }
}

fn check_ids(entries: [Entry]) fails EntryError {
  claim succeeds == every i in 0..entries.size, j in 0..i { entries[j].id != entries[i].id }

  var ids = Set<Text>()
  for at, entry in entries {
    invariant every id: Text {
      ids.has(id) == any i in 0..at { entries[i].id == id }
    }

    if ids.has(entry.id) { fail :duplicate_id(entry.id) }
    ids.add(entry.id)
  }
}

fn part_with_room_for(entries: [Entry]) -> Part {
  claim result.packer.records == []

  var count: Size = 0, text_size: Size = 0
  for entry in entries {
    // A flight number usually has one or two other paddings.
    count += 1 + entry.aliases.size + entry.codes.size + 3 * entry.flights.size
    text_size += entry.name.size
      + total_size(entry.aliases)
      + total_size(entry.codes)
      + 3 * total_size(entry.flights)
  }

  var part = Part()
  part.reserve(count, text_size)
  part
}

fn total_size(texts: [Text]) -> Size { texts.sum(text => text.size) }

// Packs all that the entries can be found by, each with the fit that typing all of it gives.
fn pack(entries: [Entry], first: Size, last: Size) -> Part fails EntryError {
  require first <= last <= entries.size
  claim if succeeds { are_packed(result.packer.records, entries, first, last) }
  claim if fails {
    any entry in entries { not entry.has_letters() }
  }

  var part = part_with_room_for(entries[first..last])
  for place in first..last {
    invariant are_packed(part.packer.records, entries, first, place)

    spec before = part.packer.records
    part.begin_place(place)
    add_entry(edit part, entries[place])
    proof packs_one_more(before, part, entries, first, place)
    if not part.place_has_letters() { fail :no_letters(entries[place].id) }
  }

  part
}

// The part has gone on from `before` with nothing but the entry's spellings.
spec fn only_adds(part: Part, before: [Record], place: Int, entry: Entry) -> Bool {
  records = part.packer.records
  part.place == place
    and before.is_prefix_of(records)
    and (every record in before { record.owner.place <= place })
    and every at in before.size..records.size {
      records[at].owner.place == place
        and entry.has_spelling(records[at].text, records[at].owner.exact_fit)
    }
}

spec fn has_all(part: Part, texts: [Text], fit: Fit) -> Bool {
  every text in texts { is_packed(part.packer.records, part.place, text, fit) }
}

spec fn has_entry(records: [Record], place: Int, entry: Entry) -> Bool {
  opaque

  every text: Text, fit: Fit {
    if entry.has_spelling(text, fit) { is_packed(records, place, text, fit) }
  }
}

proof fn keeps_entry(before: [Record], records: [Record], place: Size, entry: Entry) {
  require before.is_prefix_of(records), has_entry(before, place, entry)
  claim has_entry(records, place, entry)

  parts.stays_packed(before, records)
}

proof fn packs_one_more(before: [Record], part: Part, entries: [Entry], first: Size, place: Size) {
  require are_packed(before, entries, first, place), place < entries.size
  require only_adds(part, before, place, entries[place]),
    has_entry(part.packer.records, place, entries[place])
  claim are_packed(part.packer.records, entries, first, place + 1)

  prove every earlier in first..place {
    has_entry(part.packer.records, earlier, entries[earlier])
  } by {
    keeps_entry(before, part.packer.records, earlier, entries[earlier])
  }
}

fn add_entry(edit part: Part, entry: Entry) {
  proved require every record in part.packer.records { record.owner.place < part.place }
  claim only_adds(part, old part.packer.records, old part.place, entry)
  claim has_entry(part.packer.records, part.place, entry)
  claim if entry.has_letters() { part.place_has_letters() }

  part.add(entry.name, :whole_name)
  part.add_all(entry.aliases, :whole_name)
  part.add_all(entry.codes, code_fit(entry.kind))
  spec named = part.packer.records
  for done, flight in entry.flights {
    invariant only_adds(part, old part.packer.records, old part.place, entry)
      and named.is_prefix_of(part.packer.records)
    invariant part.place_has_letters() or part.packer.records == old part.packer.records
    invariant every k in 0..done {
      is_packed(part.packer.records, part.place, entry.flights[k], :airport_or_flight)
        and has_all(part, flights.paddings_of(entry.flights[k]), :repadded_flight)
    }

    part.add(flight, :airport_or_flight)
    part.add_all(flights.other_paddings(flight), :repadded_flight)
  }
}

// Airlines and airports get their codes separately, so SAS is both. The airport has to come first.
table code_fit(kind: Kind) -> Fit {
  :destination      => :airport_or_flight
  :airline or :shop => :other_code
}

// Returns up to `limit` places that have the typed letters in order, with the best first. Text with
// no letter or digit finds nothing.
pub fn Directory.search(self, typed: Str, limit: Size = 8) -> List<Hit> {
  claim result.size <= limit

  // No place is listed twice.
  claim every i in 0..result.size, j in i + 1..result.size { result[i].id != result[j].id }

  // Hits are in order of fit, and then of score.
  claim every i in 0..result.size, j in i + 1..result.size {
    result[i].fit.level > result[j].fit.level
      or (result[i].fit == result[j].fit and result[i].score >= result[j].score)
  }

  // Nothing else comes before an airport code or a flight number.
  claim every i in 0..result.size, j in i + 1..result.size {
    if result[j].fit is :airport_or_flight { result[i].fit is :airport_or_flight }
  }

  query = Query(typed)
  best = @index.rank(query, limit)
  for candidate in best.ranked { @places.prefetch(candidate.place) }

  var placer = Placer()
  best.ranked.map(candidate => @hit(candidate, query, edit placer))
}

fn Directory.hit(self, candidate: Candidate, query: Query, edit placer: Placer) -> Hit {
  claim candidate.place < @places.size and result.id == @places[candidate.place].id
  claim result.fit == candidate.fit and result.score == candidate.score

  place = @places[candidate.place]
  place.id.bytes.prefetch(0)
  place.name.bytes.prefetch(0)

  matched = @index.spellings.text(candidate.spelling)
  highlights =
    placer.highlights(query, @index.spellings, candidate.spelling, candidate.score, matched)
  Hit {
    id: place.id,
    kind: place.kind,
    name: place.name,
    matched,
    highlights,
    fit: candidate.fit,
    score: candidate.score,
  }
}
