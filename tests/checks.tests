// Checks searches against the plain version, and against the rules in NOTES.md.

import typeahead { Directory, Entry, Hit }
import ./making { Maker }
import ./plain
import ./plain_reading { characters, fold, letters }

// These three differ in what they type. `Checker.search` checks every search alike.

pub fn expect_rules(edit maker: Maker, entries: [Entry], searches: Size) {
  checker = Checker(entries)
  for _ in 0..searches {
    _ = checker.search(maker.query(entries), forgive_slip: false)
  }
}

// Returns how many near hits it saw.
pub fn expect_forgiving_rules(edit maker: Maker, entries: [Entry], searches: Size) -> Int {
  checker = Checker(entries)
  var near_hits = 0
  for _ in 0..searches {
    hits = checker.search(maker.slipped_query(entries), forgive_slip: true)
    near_hits += hits.count(hit => hit.left_out is not none)
  }

  near_hits
}

// Features some of the entries, and also compares each list with the one that has none featured.
// Returns how many of those differed.
pub fn expect_featuring_rules(edit maker: Maker, unfeatured: [Entry], searches: Size) -> Int {
  share = [0.1, 0.5, 1.0][maker.rng.below(3)]
  entries = unfeatured.map(entry => Entry { ..entry, is_featured: maker.rng.chance(share) })
  (checker, usual_directory) = (Checker(entries), Directory(unfeatured))
  var changed = 0
  for _ in 0..searches {
    typed = if maker.rng.chance(0.8) { maker.start(entries) } else { maker.slipped_query(entries) }
    forgive_slip = maker.rng.chance(0.5)
    _ = checker.search(typed, forgive_slip)

    all = checker.directory.search(typed, entries.size, forgive_slip)
    usual_hits = usual_directory.search(typed, entries.size, forgive_slip)
    expect_only_moved(all, usual_hits, lifted_ids(entries, typed))
    if all != usual_hits { changed += 1 }
  }

  changed
}

type Checker { entries: List<Entry>, directory: Directory, plain_directory: plain.Directory }

fn Checker.new(entries: [Entry]) -> Checker {
  Checker { entries, directory: Directory(entries), plain_directory: plain.Directory(entries) }
}

// Checks one search at several limits, and returns its hits at the usual one.
fn Checker.search(self, typed: Str, forgive_slip: Bool) -> List<Hit> {
  expected = @plain_directory.search(typed, forgive_slip)
  for limit in [0, 1, 3, 8, 50] {
    listed = @directory.search(typed, limit, forgive_slip)
    expect (typed, listed) == (typed, copy expected.first_items(limit))
    expect Set.of(listed.map(hit => hit.id)).size == listed.size
    if forgive_slip {
      expect_whole_hits_kept(listed, @directory.search(typed, limit))
    }
  }

  hits = @directory.search(typed, forgive_slip: forgive_slip)
  for hit in hits {
    expect_highlights(hit, typed)
    if hit.left_out is not none { @expect_name(hit) }
  }

  hits
}

fn expect_whole_hits_kept(forgiving: [Hit], ordinary: [Hit]) {
  for rank, hit in ordinary {
    if hit.fit is not :partial { expect forgiving[rank] == hit }
  }
}

fn Checker.expect_name(self, hit: Hit) {
  entry = @entries.first_where(one => one.id == hit.id) else panic("a hit is an entry")
  expect hit.matched == entry.name or entry.aliases.has(hit.matched)
}

fn lifted_ids(entries: [Entry], typed: Str) -> Set<Text> {
  wanted = fold(typed)
  lifted = entries.filter(entry => {
    entry.is_featured
      and ([entry.name] + entry.aliases).any(
        name => fold(name).first_items(wanted.size) == wanted[..]
      )
  })

  Set.of(lifted.map(entry => entry.id))
}

// This doesn't rely on how the plain version sorts.
fn expect_only_moved(hits: [Hit], usual_hits: [Hit], lifted: Set<Text>) {
  for is_lifted in [true, false] {
    expect hits.filter(hit => lifted.has(hit.id) == is_lifted)
      == usual_hits.filter(hit => lifted.has(hit.id) == is_lifted)
  }

  for rank, hit in usual_hits {
    if hit.fit is :airport_or_flight | :repadded_flight { expect hits[rank].fit == hit.fit }
  }
}

// This doesn't rely on how the plain version places the letters.
fn expect_highlights(hit: Hit, typed: Str) {
  spans = hit.highlights
  for i in 1..spans.size { expect spans[i - 1].end < spans[i].start }

  name = letters(hit.matched)
  lit = spans.flat_map(span => {
    whole = characters(hit.matched).filter(one => span.start <= one.start and one.end <= span.end)
    expect whole.first()?.start == span.start and whole.last()?.end == span.end
    whole.map(one => name.filter(letter => letter.span == one).map(letter => letter.char))
  })

  query = letters(typed)
  chars = query.map(letter => letter.char)
  if hit.left_out is none {
    expect spells(lit, chars)
  } else {
    expect List.filled_by(query.size, at => at).any(at => {
      hit.left_out == query[at].span and spells(lit, chars[..at] + chars[at + 1..])
    })
  }
}

// True if each character gives at least one of the typed letters, and together they give them all.
fn spells(lit: [List<Char>], typed: [Char]) -> Bool {
  var counts: List<Size> = [0]
  for character in lit {
    counts = counts.flat_map(done => {
      var more = List<Size>(), next = done
      for letter in character {
        if typed.get(next) == letter {
          next += 1
          more.push(next)
        }
      }

      more
    })

    counts = Set.of(counts).keys()
  }

  counts.has(typed.size)
}
