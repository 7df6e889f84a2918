// Compares whole hits, highlights and all, with a plain scoring of every text in the benchmark's
// kind of directory. The plain version in plain.tests knows few characters, so this one borrows the
// package's slow reader and scorer, and none of its tables, tags or masks.

import random
import typeahead { Directory, Entry, Fit, Hit, Span }
import ../bench/travelers
import ../bench/world
import ../matcher/flights
import ../matcher/letters { Letter }
import ../matcher/reader { Reading }
import ../matcher/scoring { Scorer }

data Written { text: Text, exact_fit: Fit, readings: List<Reading>, folded: List<Letter> }

fn written(text: Str, exact_fit: Fit) -> Written {
  readings = reader.read_all(text)
  Written {
    text,
    exact_fit,
    folded: readings.map(reading => Letter(reading.folded, reading.boundary)),
    readings,
  }
}

fn texts_of(entry: Entry) -> List<Written> {
  code_fit: Fit = if entry.kind is :destination { :airport_or_flight } else { :other_code }
  var texts = ([entry.name] + entry.aliases).map(name => written(name, :whole_name))
    + entry.codes.map(code => written(code, code_fit))

  for flight in entry.flights {
    texts.push(written(flight, :airport_or_flight))
    flights.each_other_padding(flight, form => texts.push(written(form, :repadded_flight)))
  }

  texts
}

fn plain_hit(entry: Entry, name: Written, query: [Letter]) -> Hit? {
  var scorer = Scorer(), highlights = List<Span>()
  score = try scorer.score(query, name.folded)
  for position in try scorer.positions(query, name.folded) {
    span = name.readings[position].span
    if highlights.last() is some(last) and last.end >= span.start {
      highlights[highlights.size - 1].end = span.end
    } else {
      highlights.push(span)
    }
  }

  fit: Fit = if name.folded.size == query.size { name.exact_fit } else { :partial }
  Hit {
    id: entry.id,
    kind: entry.kind,
    name: entry.name,
    matched: name.text,
    highlights,
    fit,
    score,
  }
}

fn plain_search(places: [(Entry, List<Written>)], typed: Str) -> List<Hit> {
  query = written(typed, :partial).folded
  if query.is_empty() { return [] }

  best_hits = places.filter_map(((entry, texts)) => {
    texts.filter_map(name => plain_hit(entry, name, query)).min_by(sort_key).map(hit => copy hit)
  })

  best_hits.sorted_by(sort_key)
}

fn sort_key(hit: Hit) -> (Int, Int) { (-hit.fit.level, -hit.score) }

test "travelers get the plain version's hits at every keystroke" {
  set_time_limit(120s)
  entries = world.made_up_entries(300)
  directory = Directory(entries)
  places = entries.map(entry => (copy entry, texts_of(entry)))

  var rng = random.new(1)
  for _ in 0..60 {
    var typed = ""
    for char in travelers.next_traveler(edit rng, entries).typed {
      typed.push_char(char)
      expected = plain_search(places, typed)
      for limit in [1, 8, 12] {
        expect (typed, directory.search(typed, limit)) == (typed, copy expected.first_items(limit))
      }
    }
  }
}
