import random
import ./letters { letters_of }
import ./samples { all_texts, packed }
import ./scoring { Scorer }
import ./shortlist { past_every_spelling }

// Returns each prospect with the index of its name.
fn screened(
  typed: Str,
  names: [Text],
  score: Int = 0,
  before: Size? = none,
) -> List<(Int, Prospect)> {
  (spellings, summaries) = packed(names)
  addresses = summaries.addresses
  bar = Bar { score, spelling: before.map(index => addresses[index]) else past_every_spelling }
  var screen = Screen(Query(typed)), prospects = List<Prospect>()
  screen.pass(spellings, addresses, bar, edit prospects)
  prospects.map(prospect => (addresses.find(prospect.spelling) else panic("it's packed"), prospect))
}

fn ceilings(typed: Str, names: [Text], score: Int = 0, before: Size? = none) -> List<(Int, Int)> {
  screened(typed, names, score, before).map(((index, prospect)) => (index, prospect.most))
}

test "the masks alone reject letters that are out of order or too scattered" {
  expect ceilings("nol", ["Barcelona"]) == []
  expect ceilings("lon", ["Barcelona", "London"]) == [(0, 10), (1, 18)]
  expect ceilings("lon", ["Barcelona", "London"], 11) == [(1, 18)]
}

test "a tie with the bar only passes if it's listed earlier" {
  expect ceilings("lo", ["London", "Lodz", "Lome"], 13, 1) == [(0, 13)]
}

test "a whole name passes, whatever it scores" {
  expect screened("s a s", ["Sas", "Sash"], 24).map(((index, found)) => (index, found.may_be_whole))
    == [(0, true)]
}

test "the masks keep a match at the end of a block or past it" {
  expect ceilings("ab", ["{"x".repeat(each(60..66))}ab"]) is [(0, most)] and most >= 5
}

test "the bytes after a spelling's tags never match" {
  // The text's digits follow the tags, and equal them.
  expect ceilings("11", ["1", "21"]) == []
}

fn expect_as_scored(typed: Str, names: [Text], least: Int) {
  var scorer = Scorer()
  query = letters_of(typed)
  found = Map.of_pairs(screened(typed, names, least))
  for index, name in names {
    score = scorer.score(query, letters_of(name))
    prospect = found.get(index) else {
      expect (score else -1) < least
      continue
    }

    expect (score else 0) <= prospect.most <= scoring.perfect_score(query)
    if prospect.is_sure { expect score == prospect.most }
  }
}

fn has_in_order(typed: Str, name: Str) -> Bool {
  var scorer = Scorer()
  scorer.score(letters_of(typed), letters_of(name)) is not none
}

test "it agrees with the scorer on every small name" {
  names = all_texts(5)
  for typed in all_texts(3) {
    expect_as_scored(typed, names, 0)
    expect screened(typed, names).size == names.count(name => has_in_order(typed, name))
    expect screened(typed, names).any(((_, prospect)) => prospect.is_sure)
  }
}

test "it agrees with the scorer on names of any size" (seed: u64) {
  var rng = random.new(seed)
  pieces = ["a", "b", "c", " a", "B", "1", "я", "丏"].first_items(3 + rng.below(6))
  names = List.filled_by(20, at => {
    List.filled_by(1 + rng.below(1 + 4 * at), _ => pieces[rng.below(pieces.size)]).join("")
  })

  for typed in names[..6] { expect_as_scored(typed, names, rng.below(5 * typed.size)) }
}
