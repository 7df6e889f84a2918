import ./letters { letters_of }
import ./samples { all_texts }

fn score(typed: Str, name: Str) -> Int? {
  var scorer = Scorer()
  scorer.score(letters_of(typed), letters_of(name))
}

fn positions(typed: Str, name: Str) -> List<Size>? {
  var scorer = Scorer()
  scorer.positions(letters_of(typed), letters_of(name))
}

test score {
  "sfran", "San Francisco" => 27
  "sfran", "Transfrance"   => 20
  "lon", "London"          => 18
  "lon", "East London"     => 17
  "lon", "Lake of Nemi"    => 16
  "lon", "Barcelona"       => 10
  "san f", "San Francisco" => 26
  "san f", "Sanford"       => 23
  "ao", "Barcelona"        => 0
  "nol", "London"          => none
  "oslos", "Oslo"          => none
}

test "a letter passes over its first position for a better one" {
  expect positions("fr", "Offers Free") == [6, 7]
  expect positions("ab", "Ab Ab") == [0, 1]
}

test "a run can cross from one block to the next" {
  before = each(58..70)
  expect positions("xabc", "x{"y".repeat(before)}abc") == [0, before + 1, before + 2, before + 3]
  expect score("xabc", "x{"y".repeat(before)}abc") == 18
}

// Every way to place the query in the name, found by trying each subset of its letters.
fn all_placements(query: [Letter], name: [Letter]) -> List<List<Size>> {
  var placements = List<List<Size>>()
  for subset in 0..1 << name.size {
    if subset.count_ones() != query.size { continue }
    var chosen = List<Size>()
    for at, letter in name {
      if ((subset >> at) & 1) == 1 and letter.code_point() == query[chosen.size].code_point() {
        chosen.push(at)
      }
    }

    if chosen.size == query.size { placements.push(chosen) }
  }

  placements
}

fn total(query: [Letter], name: [Letter], placement: [Size]) -> Int {
  var sum = 0, next = 0
  for i, at in placement {
    sum += points(at == next, name[at].starts_word(), query[i].follows_gap())
    next = at + 1
  }

  sum
}

test "no placement beats the one that's found, in any small name" {
  queries = ([""] + all_texts(3)).map(typed => letters_of(typed))
  var scorer = Scorer()
  for text in [""] + all_texts(5) {
    name = letters_of(text)
    for query in queries {
      placements = all_placements(query, name)
      best = placements.map(placement => total(query, name, placement)).max()
      expect scorer.score(query, name) == best

      expect (best else 0) <= perfect_score(query)

      found = scorer.positions(query, name)
      expect found.map(placement => total(query, name, placement)) == best
      if found is some(placement) { expect placements.has(placement) }
    }
  }
}

test "letters with the same low bits are told apart" {
  expect positions("\u{24e61}", "a\u{4e61}\u{24e61}") == [2]
}
