// Checks searches against the plain version, and against the rules in NOTES.md.

import typeahead { Directory, Entry, Hit }
import ./making { Maker }
import ./plain
import ./plain_reading { characters, fold, letters }

pub fn expect_rules(edit maker: Maker, entries: [Entry], searches: Size) {
  (directory, plain_directory) = (Directory(entries), plain.Directory(entries))
  for _ in 0..searches {
    typed = maker.query(entries)
    expected = plain_directory.search(typed)
    for limit in [1, 3, 8, 50] {
      hits = directory.search(typed, limit)
      expect (typed, hits) == (typed, copy expected.first_items(limit))
      expect Set.of(hits.map(hit => hit.id)).size == hits.size
    }

    for hit in directory.search(typed) { expect_highlights(hit, typed) }
  }
}

// Returns how many near hits it saw.
pub fn expect_forgiving_rules(edit maker: Maker, entries: [Entry], searches: Size) -> Int {
  (directory, plain_directory) = (Directory(entries), plain.Directory(entries))
  var near_hits = 0
  for _ in 0..searches {
    typed = maker.slipped_query(entries)
    expected = plain_directory.search(typed, forgive_slip: true)
    for limit in [1, 3, 8, 50] {
      hits = directory.search(typed, limit, forgive_slip: true)
      expect (typed, hits) == (typed, copy expected.first_items(limit))
      expect Set.of(hits.map(hit => hit.id)).size == hits.size

      whole = directory.search(typed, limit).filter(hit => hit.fit is not :partial)
      expect hits.first_items(whole.size) == whole[..]
    }

    for hit in directory.search(typed, forgive_slip: true) {
      expect_highlights(hit, typed)
      if hit.left_out is none { continue }

      near_hits += 1
      entry = entries.first_where(one => one.id == hit.id) else panic("a hit is an entry")
      expect hit.matched == entry.name or entry.aliases.has(hit.matched)
    }
  }

  near_hits
}

// Features some of the entries, and returns how many lists that changed.
pub fn expect_featuring_rules(edit maker: Maker, unfeatured: [Entry], searches: Size) -> Int {
  share = [0.1, 0.5, 1.0][maker.rng.below(3)]
  entries = unfeatured.map(entry => Entry { ..entry, is_featured: maker.rng.chance(share) })
  (directory, plain_directory) = (Directory(entries), plain.Directory(entries))
  usual_directory = Directory(unfeatured)
  var changed = 0
  for _ in 0..searches {
    typed = if maker.rng.chance(0.8) { maker.start(entries) } else { maker.slipped_query(entries) }
    forgive_slip = maker.rng.chance(0.5)
    expected = plain_directory.search(typed, forgive_slip)
    for limit in [0, 1, 3, 8, 50] {
      hits = directory.search(typed, limit, forgive_slip)
      expect (typed, hits) == (typed, copy expected.first_items(limit))
    }

    all = directory.search(typed, entries.size, forgive_slip)
    usual_hits = usual_directory.search(typed, entries.size, forgive_slip)
    expect_only_moved(all, usual_hits, lifted_ids(entries, typed))
    if all != usual_hits { changed += 1 }
  }

  changed
}

fn lifted_ids(entries: [Entry], typed: Str) -> Set<Text> {
  wanted = fold(typed)
  lifted = entries.filter(entry => {
    entry.is_featured
      and ([entry.name] + entry.aliases).any(
        name => fold(name).first_items(wanted.size) == wanted[..]
      )
  })

  Set.of(lifted.map(entry => entry.id))
}

// This doesn't rely on how the plain version sorts.
fn expect_only_moved(hits: [Hit], usual_hits: [Hit], lifted: Set<Text>) {
  for is_lifted in [true, false] {
    expect hits.filter(hit => lifted.has(hit.id) == is_lifted)
      == usual_hits.filter(hit => lifted.has(hit.id) == is_lifted)
  }

  for rank, hit in usual_hits {
    if hit.fit is :airport_or_flight | :repadded_flight { expect hits[rank].fit == hit.fit }
  }
}

// This doesn't rely on how the plain version places the letters.
fn expect_highlights(hit: Hit, typed: Str) {
  spans = hit.highlights
  for i in 1..spans.size { expect spans[i - 1].end < spans[i].start }

  name = letters(hit.matched)
  lit = spans.flat_map(span => {
    whole = characters(hit.matched).filter(one => span.start <= one.start and one.end <= span.end)
    expect whole.first()?.start == span.start and whole.last()?.end == span.end
    whole.map(one => name.filter(letter => letter.span == one).map(letter => letter.char))
  })

  query = letters(typed)
  chars = query.map(letter => letter.char)
  if hit.left_out is none {
    expect spells(lit, chars)
  } else {
    expect List.filled_by(query.size, at => at).any(at => {
      hit.left_out == query[at].span and spells(lit, chars[..at] + chars[at + 1..])
    })
  }
}

// True if each character gives at least one of the typed letters, and together they give them all.
fn spells(lit: [List<Char>], typed: [Char]) -> Bool {
  var counts: List<Size> = [0]
  for character in lit {
    counts = counts.flat_map(done => {
      var more = List<Size>(), next = done
      for letter in character {
        if typed.get(next) == letter {
          next += 1
          more.push(next)
        }
      }

      more
    })

    counts = Set.of(counts).keys()
  }

  counts.has(typed.size)
}
