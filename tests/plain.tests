// The plain version: it scores every text of every entry, and sorts. It calls none of the package's
// code, so that a slip there can't change both sides.

import typeahead { Entry, Fit, Hit, Span }
import ./plain_reading { Letter, letters }

data Written { text: Text, exact_fit: Fit, letters: List<Letter> }

pub type Directory { places: List<(Entry, List<Written>)> }

pub fn Directory.new(entries: [Entry]) -> Directory {
  Directory { places: entries.map(entry => (copy entry, texts_of(entry))) }
}

pub fn Directory.search(self, typed: Str, forgive_slip: Bool = false) -> List<Hit> {
  query = letters(typed)
  if query.is_empty() { return [] }

  may_slip =
    forgive_slip and 4 <= query.size <= 32 and not query.any(letter => letter.char.is_digit())
  slips = if may_slip { slips_in(query) } else { [] }

  // Of a place's hits that tie, the first wins.
  best_hits = @places.filter_map(((entry, texts)) => {
    var hits = texts.filter_map(name => hit_for(entry, name, query))
    for name in texts[..1 + entry.aliases.size] {
      for slip in reverse slips {
        if near_hit_for(entry, name, slip) is some(hit) { hits.push(hit) }
      }
    }

    is_lifted = entry.is_featured
      and texts[..1 + entry.aliases.size].any(name => starts_with(name.letters, query))
    hits.min_by(sort_key).map(hit => (copy hit, is_lifted))
  })

  // An airport code or a flight number that was typed stays ahead of the lifted places.
  best_hits
    .sorted_by(((hit, is_lifted)) => {
      (
        hit.fit is not :airport_or_flight,
        hit.fit is not :repadded_flight,
        not is_lifted,
        sort_key(hit),
      )
    })
    .map(((hit, _)) => copy hit)
}

fn starts_with(name: [Letter], query: [Letter]) -> Bool {
  name.first_items(query.size).map(letter => letter.char) == query.map(letter => letter.char)
}

fn sort_key(hit: Hit) -> (Int, Int, Bool) {
  best_first = [Fit.airport_or_flight, :repadded_flight, :other_code, :whole_name, :partial]
  (best_first.find(hit.fit) else panic("every fit is listed"), -hit.score, hit.left_out is not none)
}

// The other letters, as they'd be if this one had never been typed.
data Slip { left_out: Letter, others: List<Letter> }

fn slips_in(query: [Letter]) -> List<Slip> {
  List.filled_by(query.size, skipped => {
    var others = List<Letter>(), has_gap = false
    for at, letter in query {
      has_gap = has_gap or letter.follows_gap
      if at == skipped { continue }
      others.push(Letter { ..letter, follows_gap: has_gap })
      has_gap = false
    }

    Slip { left_out: query[skipped], others }
  })
}

fn near_hit_for(entry: Entry, name: Written, slip: Slip) -> Hit? {
  hit = try hit_for(entry, name, slip.others)
  if hit.score - 8 <= 0 { return none }
  Hit { ..hit, fit: :partial, score: hit.score - 8, left_out: slip.left_out.span }
}

fn texts_of(entry: Entry) -> List<Written> {
  code_fit: Fit = if entry.kind is :destination { :airport_or_flight } else { :other_code }
  written([entry.name] + entry.aliases, :whole_name)
    + written(entry.codes, code_fit)
    + entry.flights.flat_map(flight => {
      written([flight], :airport_or_flight) + written(paddings(flight), :repadded_flight)
    })
}

fn written(texts: [Text], exact_fit: Fit) -> List<Written> {
  texts.map(text => Written { text, exact_fit, letters: letters(text) })
}

// An airline's two characters are two letters, or a letter and a digit side by side.
fn starts_with_airline(flight: Str) -> Bool {
  [first, second, _, ..] = letters(flight) else return false
  match (first.char.is_digit(), second.char.is_digit()) {
    (true, true) => false
    (false, true) => not second.follows_gap
    (_, false) => true
  }
}

// A flight is an airline if it has one, and maybe more letters, then a number, and then anything.
// Its zeros are in the script of the number's first digit.
fn paddings(flight: Str) -> List<Text> {
  var airline = "", digits = List<Char>(), rest = ""
  for char in flight.chars {
    is_past_airline = letters(airline).size >= 2 or not starts_with_airline(flight)
    if is_past_airline and char is '0'..='9' | '٠'..='٩' and rest.is_empty() {
      digits.push(char)
    } else if digits.is_empty() {
      airline.push_char(char)
    } else {
      rest.push_char(char)
    }
  }

  zero = if (digits.first() else return []) is '0'..='9' { "0" } else { "٠" }
  while digits.size > 1 and digits[0] is '0' | '٠' { _ = digits.remove(0) }
  number = digits.map(digit => "{digit}").join("")
  [1, 2, 3, 4].map(width => "{airline}{zero.repeat(max(width - digits.size, 0))}{number}{rest}")
}

fn hit_for(entry: Entry, name: Written, query: [Letter]) -> Hit? {
  way = try best_way(query, name.letters)
  var highlights = List<Span>()
  for position in way.positions {
    span = name.letters[position].span
    if highlights.last() is some(last) and last.end >= span.start {
      highlights[highlights.size - 1].end = span.end
    } else {
      highlights.push(span)
    }
  }

  Hit {
    id: entry.id,
    kind: entry.kind,
    name: entry.name,
    matched: name.text,
    highlights,
    fit: if name.letters.size == query.size { name.exact_fit } else { :partial },
    score: way.score,
  }
}

// A way to place some of the typed letters. `next` is the first position that's still free.
data Way { positions: List<Size>, next: Size, score: Int }

// Of the ways that tie, the one that ends first wins.
fn best_way(query: [Letter], name: [Letter]) -> Way? {
  var ways: List<Way> = [Way { positions: [], next: 0, score: 0 }]
  for wanted in query {
    var longer = List<Way>()
    for at, letter in name {
      if letter.char == wanted.char and best_to(at, letter, wanted, ways) is some(way) {
        longer.push(way)
      }
    }

    if longer.is_empty() { return none }
    ways = longer
  }

  ways.min_by(way => -way.score).map(way => copy way)
}

// Of the ways to one position that tie, the one from nearest by wins, or else the one from
// furthest.
fn best_to(at: Size, letter: Letter, wanted: Letter, ways: [Way]) -> Way? {
  apart = if letter.starts_word { 4 } else { 0 }
  bonus = if letter.starts_word and wanted.follows_gap { 3 } else { 0 }
  earlier = ways[..ways.count(way => way.next <= at)]
  totals = earlier.map(way => way.score + bonus + if way.next == at { 5 } else { apart })
  score = try totals.max()
  chosen = if totals.last() == score { totals.size - 1 } else { try totals.find(score) }
  Way { positions: earlier[chosen].positions + [at], next: at + 1, score }
}
