import random
import ./letters { letters_of }
import ./samples { all_texts, packed }

fn expect_as_scored(edit placer: Placer, typed: Str, name: Text) {
  (spellings, summaries) = packed([name])
  expect summaries.addresses == [0]

  (query, folded) = (Query(typed), letters_of(name))
  var scorer = Scorer(), highlighter = Highlighter(), scratch = List<Letter>()
  expected = scorer.score(query.letters, folded)
  expect placer.score(query, spellings, 0)
    == expected.map(score => (score, folded.size == query.letters.size))
  expect query.matches_perfectly(spellings, 0, edit scratch) == (expected == query.perfect)

  score = expected else return
  positions = scorer.positions(query.letters, folded) else panic("it has a score")
  expect placer.highlights(query, spellings, 0, score, name)
    == highlighter.spans_where(name, folded.size, position => positions.has(position))
}

test "it finds the scorer's way in every small name" {
  var placer = Placer()
  names = all_texts(5)
  for typed in all_texts(3) {
    for name in names { expect_as_scored(edit placer, typed, name) }
  }
}

test "it finds the scorer's way in names of any size" (seed: u64) {
  var rng = random.new(seed), placer = Placer()
  pieces = ["a", "b", " a", "B", "я", "丏", "ß", "e\u{301}"].first_items(2 + rng.below(7))
  names = List.filled_by(12, at => {
    List.filled_by(1 + rng.below(1 + at * at), _ => pieces[rng.below(pieces.size)]).join("")
  })

  for typed in names[..5] + names[11..] {
    for name in names { expect_as_scored(edit placer, typed, name) }
  }
}

test "it finds a match at the last position that a mask has, or past it" {
  var placer = Placer()
  name = "{"x".repeat(each(59..66))}ab"
  expect_as_scored(edit placer, each("ab", "x b", name), name)
}
