// Finds destinations, airlines and shops from a few scattered letters, and says which letters
// matched. Build a Directory once, and search it at each keystroke.
//
//     directory = Directory([Entry { id: "sfo", kind: :destination, name: "San Francisco" }])
//     for hit in directory.search("sfran") { Console.print(hit.marked("[", "]")) }
//
// This file has the interface, and the claims that are proved of it. directory/terms.stet defines
// the terms in those claims.

pub module

part directory/building, directory/hits, directory/terms, matcher/proofs/typeahead

import parallel
import text_search
import ./matcher/featured
import ./matcher/flights
import ./matcher/highlights
import ./matcher/index { Index }
import ./matcher/letters { Letter, letters_in }
import ./matcher/matches { plain_match }
import ./matcher/model { best_score, no_score }
import ./matcher/parts { Part, is_packed }
import ./matcher/placing { Placer }
import ./matcher/query { Query }
import ./matcher/shortlist { Candidate, Shortlist }
import ./matcher/spellings { Record }

pub type Kind = destination | airline | shop

// One place.
pub data Entry {
  // Your own key for it, which isn't searched.
  id: Text,
  kind: Kind,
  name: Text,
  // Its other names, in any language.
  aliases: List<Text> = [],
  // Such as "SFO" and "KSFO". A destination's codes are airport codes.
  codes: List<Text> = [],
  // The flight numbers that lead to it, such as "UA 901". Leading zeros in one don't matter.
  flights: List<Text> = [],
  // If so, a search lifts it when its name or an alias starts with the typed letters.
  is_featured: Bool = false,
}

// How exactly a hit matches. Each of these outranks those below it, and has a higher `level`.
// - `:airport_or_flight`: a destination's code or a flight number, as the entry lists it
// - `:repadded_flight`: a flight number with more or fewer leading zeros
// - `:other_code`: an airline's or a shop's code
// - `:whole_name`: all of a name or an alias
// - `:partial`: some of the letters of any of those
pub type Fit = shortlist.Fit

// The bytes of a text from `start` up to but not including `end`.
pub type Span = text_search.Span

pub data Hit {
  id: Text,
  kind: Kind,
  name: Text,
  // The name, alias or code that matched best.
  matched: Text,
  // The parts of `matched` to highlight. They're in order, don't touch, and hold whole characters.
  highlights: List<Span>,
  fit: Fit,
  // Orders the hits of one search that have the same fit. Higher is better.
  score: Int,
  // For a near match, the bytes of what was typed that hold the letter that was left out. That's a
  // whole character, even if it has other letters too.
  left_out: Span? = none,
}

// Returns `matched` with each highlight between `open` and `close`. Nothing is escaped, so build
// HTML from `highlights` instead.
pub fn Hit.marked(self, open: Str, close: Str) -> Text {
  var text = "", done: Size = 0
  for span in @highlights {
    text.add("{@matched[done..span.start]}{open}{@matched[span.start..span.end]}{close}")
    done = span.end
  }

  text + @matched[done..]
}

// Each case holds the id of the entry at fault.
pub type EntryError = duplicate_id(Text) | no_letters(Text)

pub EntryError is Shown {
  fn text(self) -> Text {
    match self {
      :duplicate_id(id) => "two entries have the id {id}"
      :no_letters(id) => "entry {id} has no letter or digit to find it by"
    }
  }
}

data Place { id: Text, kind: Kind, name: Text }

// Only proofs keep the entries.
pub type Directory { places: List<Place>, index: Index, entries: ProofOnly<List<Entry>> }
  claim @places == @entries.map(entry => Place { id: entry.id, kind: entry.kind, name: entry.name })
  claim are_packed(@index.spellings.records, @entries, 0, @entries.size)
  claim every i in 0..@places.size, j in i + 1..@places.size { @places[i].id != @places[j].id }
  claim every place, entry in @entries { @index.featured.places.has(place) == entry.is_featured }

// List the most wanted places first, since that order decides between equal matches.
pub fn Directory.new(entries: [Entry]) -> Directory fails EntryError {
  claim if succeeds { result.entries == entries }

  // Nothing is refused without a reason.
  claim if fails {
    (any i in 0..entries.size, j in 0..i { entries[j].id == entries[i].id })
      or any entry in entries { not entry.has_letters() }
  }

  check_ids(entries)
  packed = pack_all(entries)
  places = entries.map(entry => Place { id: entry.id, kind: entry.kind, name: entry.name })
  Directory { places, index: Index(packed, featured_places(entries)), entries: proof_only(entries) }
}

// Returns up to `limit` places that have the typed letters in order, with the best first. Text with
// no letter or digit finds nothing.
//
// With `forgive_slip`, a name or an alias may lack one of the letters, and scores 8 less for it.
// That's only if 4 to 32 letters were typed, and no digit.
//
// A featured place whose name or alias starts with the typed letters is lifted to the top, though
// not past a place whose airport code or flight number was typed.
pub fn Directory.search(
  self,
  typed: Str,
  limit: Size = 8,
  forgive_slip: Bool = false,
) -> List<Hit> {
  spec wanted = letters_in(typed)
  claim result.size <= limit

  // No place is listed twice.
  claim every i in 0..result.size, j in i + 1..result.size { result[i].id != result[j].id }

  // Apart from lifting, hits are in order of fit, then of score, then ordinary before near, and
  // then of the directory.
  claim every i in 0..result.size, j in i + 1..result.size {
    @is_ahead(wanted, @standing(result[i]), @standing(result[j]))
  }

  // No hit is made up, and none is near unless that was asked for.
  claim every hit in result {
    if hit.left_out is none {
      @is_true(hit, wanted)
    } else {
      forgive_slip and any at in 0..wanted.size { @is_near(hit, typed, at) }
    }
  }

  // What lacks a typed letter is never a code or a flight number, and the hit says that it lacks
  // one.
  claim every hit in result {
    if best_score(wanted, letters_in(hit.matched)) == no_score {
      hit.left_out is not none and hit.fit is :partial and any entry in @entries {
        entry.id == hit.id and (hit.matched == entry.name or entry.aliases.has(hit.matched))
      }
    }
  }

  // No shortcut loses or moves a place.
  claim @misses_nothing(result, limit, wanted)
  claim if forgive_slip { @misses_nothing_near(result, limit, wanted) }

  // A place whose airport code or flight number was typed is listed as such, unless others with
  // that code fill the list. No other place is listed as such, and nothing else comes before them.
  claim every entry in @entries {
    if entry.has_code(wanted) {
      (any hit in result { hit.id == entry.id and hit.fit is :airport_or_flight })
        or (result.size == limit and every hit in result { hit.fit is :airport_or_flight })
    }
  }

  claim every hit in result {
    if hit.fit is :airport_or_flight {
      any entry in @entries { entry.id == hit.id and entry.has_code(wanted) }
    }
  }

  claim every i in 0..result.size, j in i + 1..result.size {
    if result[j].fit is :airport_or_flight { result[i].fit is :airport_or_flight }
  }

  // Nor does a featured place's name push down a flight that was typed with other leading zeros.
  claim every i in 0..result.size, j in i + 1..result.size {
    if result[j].fit is :repadded_flight { result[i].fit is :airport_or_flight | :repadded_flight }
  }

  // The highlighted letters spell what was typed. For a near hit, `is_near` says what they spell.
  claim every hit in result {
    if hit.left_out is none { highlights.spell(hit.highlights, hit.matched, wanted) }
  }

  // Nothing that's typed crashes or hangs the kiosk.
  claim never panics
  claim terminates

  query = Query(typed)
  var best = @index.rank(query, limit)
  if forgive_slip { @index.forgive(query, edit best) }
  @index.featured.lift(@index.spellings, query, forgive_slip, edit best)
  proof lifts_exactly(self, query, forgive_slip, best)
  hits = @hits_for(best, query, typed)
  proof is_plain(self, query, forgive_slip, best, hits)
  proof if forgive_slip { is_forgiving(self, wanted, best, hits) }
  proof codes_lead(self, wanted, hits, limit)
  hits
}

// The rest are claims that compare two searches.

// Forgiving never moves a hit for a whole code, flight number or name, and never adds one.
pub proof fn forgiving_keeps_whole_hits(directory: Directory, typed: Str, limit: Size) {
  spec ordinary = directory.search(typed, limit)
  spec forgiving = directory.search(typed, limit, forgive_slip: true)
  claim keeps_whole_hits(ordinary, forgiving) and keeps_whole_hits(forgiving, ordinary)

  whole_hits_agree(directory, letters_in(typed), limit, ordinary, forgiving)

  // The same argument runs the other way.
  whole_hits_agree(directory, letters_in(typed), limit, forgiving, ordinary)
}

// A shorter limit gives the first places of the longer list, with the same fits and scores.
pub proof fn shorter_list_is_a_start(
  directory: Directory,
  typed: Str,
  limit: Size,
  longer_limit: Size,
  forgive_slip: Bool,
) {
  require limit <= longer_limit

  spec shorter = directory.search(typed, limit, forgive_slip)
  spec longer = directory.search(typed, longer_limit, forgive_slip)
  claim shorter.size == min(limit, longer.size) and every rank, hit in shorter {
    (hit.id, hit.fit, hit.score) == (longer[rank].id, longer[rank].fit, longer[rank].score)
  }

  starts_agree(directory, typed, forgive_slip, shorter, limit, longer, longer_limit, limit)
}

// Two directories that differ only in what's featured give a place the same fit and score, and have
// the places that aren't lifted in the same order. Only a full list can lack a place of the other.
pub proof fn featuring_only_moves(
  one: Directory,
  other: Directory,
  typed: Str,
  limit: Size,
  forgive_slip: Bool,
) {
  require one.has_entries_of(other)

  spec (hits, others) =
    (one.search(typed, limit, forgive_slip), other.search(typed, limit, forgive_slip))
  claim every hit in hits, twin in others {
    if hit.id == twin.id { (hit.fit, hit.score) == (twin.fit, twin.score) }
  }

  claim every j in 0..hits.size, i in 0..j, a in 0..others.size, b in 0..others.size {
    if (others[a].id, others[b].id) == (hits[i].id, hits[j].id)
        and not one.lifts(letters_in(typed), one.standing(hits[i]).place)
        and not other.lifts(letters_in(typed), other.standing(others[b]).place) {
      a < b
    }
  }

  claim others.size == limit or every hit in hits {
    any twin in others { twin.id == hit.id }
  }

  lists_agree(one, other, typed, forgive_slip, limit, hits, others)
}
