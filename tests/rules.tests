// Tries the rules in NOTES.md on generated directories.

import random
import typeahead { Directory, Entry, Fit, Hit }
import ./alphabets { alike, every_alphabet, kana, usual }
import ./checks { expect_featuring_rules, expect_forgiving_rules, expect_rules }
import ./making { Maker, writer_of }
import ./plain_reading { fold }

test "small directories match the plain version" (seed: u64) {
  for alphabet in every_alphabet {
    var maker = Maker(seed, alphabet)
    entries = maker.entries(maker.rng.below(20), 8)
    expect_rules(edit maker, entries, 10)
  }
}

test "names of several blocks match the plain version" (seed: u64) {
  set_time_limit(120s)
  for alphabet in every_alphabet {
    var maker = Maker(seed, alphabet)
    entries = maker.entries(5, 170)
    expect_rules(edit maker, entries, 4)
  }
}

test "a directory of thousands of names matches the plain version" {
  set_time_limit(120s)
  var maker = Maker(u64(each(0..4)), every_alphabet[each(0..every_alphabet.size)])

  // The places of a second wave come after the first 1,024.
  entries = maker.entries(1100, 12)
  expect_rules(edit maker, entries, 25)
}

test "forgiving matches the plain version in small directories" (seed: u64) {
  set_time_limit(120s)
  for alphabet in every_alphabet {
    var maker = Maker(seed, alphabet)
    entries = maker.entries(maker.rng.below(20), 8)
    _ = expect_forgiving_rules(edit maker, entries, 5)
  }
}

test "forgiving matches the plain version for names of several blocks" {
  set_time_limit(120s)
  var maker = Maker(u64(each(0..4)), every_alphabet[each(0..every_alphabet.size)])
  entries = maker.entries(5, 120)
  expect expect_forgiving_rules(edit maker, entries, 25) > 0
}

test "forgiving matches the plain version among thousands of names" {
  set_time_limit(120s)
  var maker = Maker(u64(each(0..2)), every_alphabet[each(0..every_alphabet.size)])
  entries = maker.entries(1100, 12)
  expect expect_forgiving_rules(edit maker, entries, 20) > 0
}

test "featuring matches the plain version in small directories" (seed: u64) {
  set_time_limit(120s)
  for alphabet in every_alphabet {
    var maker = Maker(seed, alphabet)
    entries = maker.entries(maker.rng.below(20), 8)
    _ = expect_featuring_rules(edit maker, entries, 6)
  }
}

test "featuring matches the plain version for long names, and among thousands of names" {
  set_time_limit(120s)
  var maker = Maker(u64(each(0..2)), every_alphabet[each(0..every_alphabet.size)])
  (count, name_size) = each((25, 90), (1100, 12))
  entries = maker.entries(count, name_size)
  expect expect_featuring_rules(edit maker, entries, 20) > 0
}

test "every airport code and flight number puts its places first" (seed: u64) {
  for alphabet in every_alphabet {
    var maker = Maker(seed, alphabet)
    entries = maker.entries(25, 3)
    directory = Directory(entries)
    listed = entries.map(entry => (copy entry.id, top_codes(entry).map(code => fold(code))))
    for code in entries.flat_map(top_codes) {
      wanted = fold(code)
      owners = listed.filter(((_, codes)) => codes.has(wanted)).map(((id, _)) => copy id)
      first_ids = directory.search(code, owners.size).map(hit => hit.id)
      expect first_ids.sorted() == owners.sorted()
    }
  }
}

test "no featured shop can take a flight's place, even by having its name" (seed: u64) {
  var maker = Maker(seed, usual)
  entries = maker.entries(25, 3)
  typed = List.filled_by(10, _ => maker.flight()) + entries.flat_map(top_codes)
  shop = Entry { id: "shop", kind: :shop, name: "Shop", aliases: typed, is_featured: true }
  (usual_directory, directory) = (Directory(entries), Directory([shop] + entries))
  for code in typed {
    wanted =
      usual_directory.search(code).filter(hit => hit.fit is :airport_or_flight | :repadded_flight)
    expect directory.search(code).first_items(wanted.size) == wanted[..]
  }
}

fn top_codes(entry: Entry) -> List<Text> {
  codes = if entry.kind is :destination { entry.codes + entry.flights } else { entry.flights }
  codes.filter(code => not fold(code).is_empty())
}

test "a place that's listed for a small kana is listed while that kana is still large" (seed: u64) {
  var maker = Maker(seed, kana)
  directory = Directory(maker.entries(30, 6))
  for (small, large) in [("ょ", "よ"), ("ッ", "ツ"), ("ｮ", "ﾖ"), ("ㇰ", "ク")] {
    so_far = maker.text(2)
    expect directory.search("{so_far}{large}") == directory.search("{so_far}{small}")

    // The two kana are as long, so even the bytes that are left out are the same.
    longer = maker.text(6)
    expect directory.search("{longer}{large}", forgive_slip: true)
      == directory.search("{longer}{small}", forgive_slip: true)
  }
}

fn Maker.partly_featured(edit self) -> Directory {
  Directory(@entries(12, 6).map(entry => Entry { ..entry, is_featured: @rng.chance(0.3) }))
}

fn standings(hits: [Hit]) -> List<(Text, Fit, Int, Bool)> {
  hits.map(hit => (copy hit.id, hit.fit, hit.score, hit.left_out is none))
}

// This doesn't rely on how the plain version reads.
test "no correct way to write or type a name changes the places, fits or scores" (seed: u64) {
  set_time_limit(120s)
  var rng = random.new(seed)
  for things in alike {
    var one = writer_of(things, seed, edit rng), other = writer_of(things, seed, edit rng)
    (directory, rewritten) = (one.partly_featured(), other.partly_featured())
    for forgive_slip in [false, false, true, true] {
      (typed, retyped) = (one.text(5), other.text(5))
      expected = (typed, standings(directory.search(typed, 8, forgive_slip)))
      expect (typed, standings(directory.search(retyped, 8, forgive_slip))) == expected
      expect (typed, standings(rewritten.search(typed, 8, forgive_slip))) == expected
    }
  }
}

test "any text at all can be a name or a query" (name: Text, typed: Text) {
  directory = Directory([Entry { id: "only", kind: :shop, name: "a {name}" }])
  expect directory.search("a {name}").map(hit => hit.fit) == [:whole_name]
  for hit in directory.search(typed) + directory.search(name) {
    expect hit.marked("", "") == "a {name}"
  }

  for slipped in [typed, "{typed}a{name}", "{name.first_bytes(8)}x"] {
    for hit in directory.search(slipped, forgive_slip: true) {
      expect hit.marked("", "") == "a {name}"
      if hit.left_out is some(span) { expect not slipped[span.start..span.end].is_empty() }
    }
  }
}
