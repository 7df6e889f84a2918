// Finds destinations, airlines and shops from a few scattered letters, and says which letters
// matched. Build a Directory once, and search it at each keystroke.
//
//     directory = Directory([Entry { id: "sfo", kind: :destination, name: "San Francisco" }])
//     for hit in directory.search("sfran") { Console.print(hit.marked("[", "]")) }

pub module

import parallel
import text_search
import ./matcher/flights
import ./matcher/index { Index }
import ./matcher/parts { Part }
import ./matcher/placing { Placer }
import ./matcher/query { Query }
import ./matcher/shortlist { Candidate }

pub type Kind = destination | airline | shop

// One place.
pub data Entry {
  // Your own key for it, which isn't searched.
  id: Text,
  kind: Kind,
  name: Text,
  // Its other names, in any language.
  aliases: List<Text> = [],
  // Such as "SFO" and "KSFO". A destination's codes are airport codes.
  codes: List<Text> = [],
  // The flight numbers that lead to it, such as "UA 901". Leading zeros in one don't matter.
  flights: List<Text> = [],
}

// How exactly a hit matches. Each of these outranks those below it, and has a higher `level`.
// - `:airport_or_flight`: a destination's code or a flight number, as the entry lists it
// - `:repadded_flight`: a flight number with more or fewer leading zeros
// - `:other_code`: an airline's or a shop's code
// - `:whole_name`: all of a name or an alias
// - `:partial`: some of the letters of any of those
pub type Fit = shortlist.Fit

// The bytes of a text from `start` up to but not including `end`.
pub type Span = text_search.Span

pub data Hit {
  id: Text,
  kind: Kind,
  name: Text,
  // The name, alias or code that matched best.
  matched: Text,
  // The parts of `matched` to highlight. They're in order, don't touch, and hold whole characters.
  highlights: List<Span>,
  fit: Fit,
  // Orders the hits of one search that have the same fit. Higher is better.
  score: Int,
}

// Returns `matched` with each highlight between `open` and `close`. Nothing is escaped, so build
// HTML from `highlights` instead.
pub fn Hit.marked(self, open: Str, close: Str) -> Text {
  var text = "", done: Size = 0
  for span in @highlights {
    text.add("{@matched[done..span.start]}{open}{@matched[span.start..span.end]}{close}")
    done = span.end
  }

  text + @matched[done..]
}

// Each case holds the id of the entry at fault.
pub type EntryError = duplicate_id(Text) | no_letters(Text)

pub EntryError is Shown {
  fn text(self) -> Text {
    match self {
      :duplicate_id(id) => "two entries have the id {id}"
      :no_letters(id) => "entry {id} has no letter or digit to find it by"
    }
  }
}

data Place { id: Text, kind: Kind, name: Text }

pub type Directory { places: List<Place>, index: Index }
  claim every i in 0..@places.size, j in i + 1..@places.size { @places[i].id != @places[j].id }

// How many entries one core packs at a time.
const part_size = 64

// Parts are joined a wave at a time, so that the records are never all in memory twice.
const wave_size = 16 * part_size

// List the most wanted places first, since that order decides between equal matches.
pub fn Directory.new(entries: [Entry]) -> Directory fails EntryError {
  check_ids(entries)

  var packed = part_with_room_for(entries)
  for wave in 0..entries.size by wave_size {
    parts = parallel.filled_by(min(entries.size - wave, wave_size).ceil_div(part_size), number => {
      first_place = wave + number * part_size
      pack(entries[first_place..].first_items(part_size), first_place)
    })

    for part in parts { packed.append(part) }
  }

  places = entries.map(entry => Place { id: entry.id, kind: entry.kind, name: entry.name })
  Directory { places, index: Index(packed) }
}

fn check_ids(entries: [Entry]) fails EntryError {
  claim succeeds == every i in 0..entries.size, j in 0..i { entries[j].id != entries[i].id }

  var ids = Set<Text>()
  for at, entry in entries {
    invariant every id: Text {
      ids.has(id) == any i in 0..at { entries[i].id == id }
    }

    if ids.has(entry.id) { fail :duplicate_id(entry.id) }
    ids.add(entry.id)
  }
}

fn part_with_room_for(entries: [Entry]) -> Part {
  var count: Size = 0, text_size: Size = 0
  for entry in entries {
    // A flight number usually has one or two other paddings.
    count += 1 + entry.aliases.size + entry.codes.size + 3 * entry.flights.size
    text_size += entry.name.size
      + total_size(entry.aliases)
      + total_size(entry.codes)
      + 3 * total_size(entry.flights)
  }

  var part = Part()
  part.reserve(count, text_size)
  part
}

fn total_size(texts: [Text]) -> Size { texts.sum(text => text.size) }

// Packs all that the entries can be found by, each with the fit that typing all of it gives.
fn pack(entries: [Entry], first_place: Size) -> Part fails EntryError {
  var part = part_with_room_for(entries)
  for offset, entry in entries {
    part.begin_place(first_place + offset)
    part.add(entry.name, :whole_name)
    for alias in entry.aliases { part.add(alias, :whole_name) }
    for code in entry.codes { part.add(code, code_fit(entry.kind)) }
    for flight in entry.flights {
      part.add(flight, :airport_or_flight)
      flights.each_other_padding(flight, form => part.add(form, :repadded_flight))
    }

    if not part.place_has_letters() { fail :no_letters(entry.id) }
  }

  part
}

// Airlines and airports get their codes separately, so SAS is both. The airport has to come first.
table code_fit(kind: Kind) -> Fit {
  :destination      => :airport_or_flight
  :airline or :shop => :other_code
}

// Returns up to `limit` places that have the typed letters in order, with the best first. Text with
// no letter or digit finds nothing.
pub fn Directory.search(self, typed: Str, limit: Size = 8) -> List<Hit> {
  claim result.size <= limit

  // No place is listed twice.
  claim every i in 0..result.size, j in i + 1..result.size { result[i].id != result[j].id }

  // Hits are in order of fit, and then of score.
  claim every i in 0..result.size, j in i + 1..result.size {
    result[i].fit.level > result[j].fit.level
      or (result[i].fit == result[j].fit and result[i].score >= result[j].score)
  }

  // Nothing else comes before an airport code or a flight number.
  claim every i in 0..result.size, j in i + 1..result.size {
    if result[j].fit is :airport_or_flight { result[i].fit is :airport_or_flight }
  }

  query = Query(typed)
  best = @index.rank(query, limit)
  for candidate in best.ranked { @places.prefetch(candidate.place) }

  var placer = Placer()
  best.ranked.map(candidate => @hit(candidate, query, edit placer))
}

fn Directory.hit(self, candidate: Candidate, query: Query, edit placer: Placer) -> Hit {
  claim candidate.place < @places.size and result.id == @places[candidate.place].id
  claim result.fit == candidate.fit and result.score == candidate.score

  place = @places[candidate.place]
  place.id.bytes.prefetch(0)
  place.name.bytes.prefetch(0)

  matched = @index.spellings.text(candidate.spelling)
  highlights =
    placer.highlights(query, @index.spellings, candidate.spelling, candidate.score, matched)
  Hit {
    id: place.id,
    kind: place.kind,
    name: place.name,
    matched,
    highlights,
    fit: candidate.fit,
    score: candidate.score,
  }
}
