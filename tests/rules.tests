// Tries the rules in NOTES.md on generated directories. They have few letters, so that matches,
// ties and shared codes are common.

import random { Rng }
import typeahead { Directory, Entry, Hit, Kind }
import ./plain

const characters: List<Text> =
  "a|a|A|b|b|B|s|n|á|Á|a\u{301}|ß|я|Я|東|0|1| | |-".split('|').map(piece => "{piece}")

fn any_text(edit rng: Rng, most: Size) -> Text {
  List.filled_by(rng.below(most + 1), _ => characters[rng.below(characters.size)]).join("")
}

fn any_entries(edit rng: Rng, count: Size, name_size: Size) -> List<Entry> {
  List.filled_by(count, number => Entry {
    id: "{number}",
    kind: Kind.all[rng.below(Kind.all.size)],
    name: "{any_text(edit rng, name_size)}a",
    aliases: List.filled_by(rng.below(4), _ => any_text(edit rng, name_size)),
    codes: List.filled_by(rng.below(3), _ => any_text(edit rng, 3)),
    flights: List.filled_by(rng.below(2), _ => "BA {rng.below(12).zero_pad(rng.below(5))}"),
  })
}

// Either any few characters, or one of an entry's texts with some left out.
fn any_query(edit rng: Rng, entries: [Entry]) -> Text {
  entry = rng.choice(entries) else return any_text(edit rng, 6)
  if rng.chance(0.5) { return any_text(edit rng, 6) }

  texts = [entry.name] + entry.aliases + entry.codes + entry.flights
  share = [0.3, 0.8, 1.0][rng.below(3)]
  var typed = ""
  for char in texts[rng.below(texts.size)].chars {
    if rng.chance(share) { typed.push_char(char) }
  }

  typed
}

fn expect_rules(edit rng: Rng, entries: [Entry], searches: Size) {
  directory = Directory(entries)
  for _ in 0..searches {
    typed = any_query(edit rng, entries)
    expected = plain.search(entries, typed)
    for limit in [1, 3, 8, 50] {
      hits = directory.search(typed, limit)
      rows = hits.map(hit => plain.Row {
        id: hit.id,
        matched: hit.matched,
        fit: hit.fit,
        score: hit.score,
      })

      expect (typed, rows) == (typed, copy expected.first_items(limit))
      expect Set.of(hits.map(hit => hit.id)).size == hits.size
    }

    for hit in directory.search(typed) { expect_highlights(hit, typed) }
  }
}

fn expect_highlights(hit: Hit, typed: Str) {
  spans = hit.highlights
  for i in 1..spans.size { expect spans[i - 1].end < spans[i].start }
  expect not spans.any(span => hit.matched[span.end..].starts_with("\u{301}"))

  // The highlighted characters are enough to spell the query and earn the score.
  expect plain.score(typed, hit.matched, at => spans.any(span => span.start <= at < span.end))
    == hit.score

  // They hold nothing more, apart from the other half of a ß.
  lit = spans.map(span => hit.matched[span.start..span.end]).join("")
  expect plain.fold(lit).size - lit.count("ß") <= plain.fold(typed).size
}

test "small directories match the plain version" (seed: u64) {
  var rng = random.new(seed)
  entries = any_entries(edit rng, rng.below(20), 8)
  expect_rules(edit rng, entries, 10)
}

test "names of several blocks match the plain version" (seed: u64) {
  var rng = random.new(seed)
  entries = any_entries(edit rng, 5, 170)
  expect_rules(edit rng, entries, 4)
}

test "a directory of thousands of names matches the plain version" {
  var rng = random.new(each(0..4))
  entries = any_entries(edit rng, 500, 12)
  expect_rules(edit rng, entries, 25)
}

test "every airport code and flight number puts its places first" (seed: u64) {
  var rng = random.new(seed)
  entries = any_entries(edit rng, 25, 3)
  directory = Directory(entries)
  for code in entries.flat_map(top_codes) {
    owners =
      entries.filter(entry => top_codes(entry).any(other => plain.fold(other) == plain.fold(code)))
    first_ids = directory.search(code, owners.size).map(hit => hit.id)
    expect first_ids.sorted() == owners.map(entry => entry.id).sorted()
  }
}

fn top_codes(entry: Entry) -> List<Text> {
  codes = if entry.kind is :destination { entry.codes + entry.flights } else { entry.flights }
  codes.filter(code => not plain.fold(code).is_empty())
}

test "any text at all can be a name or a query" (name: Text, typed: Text) {
  directory = Directory([Entry { id: "only", kind: :shop, name: "a {name}" }])
  expect directory.search("a {name}").map(hit => hit.fit) == [:whole_name]
  for hit in directory.search(typed) + directory.search(name) {
    expect hit.marked("", "") == "a {name}"
  }
}
