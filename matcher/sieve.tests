import random
import ./letters { letters_of }
import ./samples { packed }
import ./scoring { Scorer }

data Sample { sieve: Sieve, spellings: Spellings, addresses: List<Size> }

fn sieve_of(texts: [Text]) -> Sample {
  (spellings, summaries) = packed(texts)
  Sample {
    sieve: Sieve(spellings, slot_order(summaries.addresses, summaries.profiles)),
    spellings,
    addresses: summaries.addresses,
  }
}

// Returns the indexes of the texts that get through.
fn Sample.kept(self, typed: Str, slack: Size = 1000, cutoff: Size? = none) -> List<Int> {
  var survivors = @sieve.sift(letters_of(typed), proof_only(@spellings))
  var numbers = List<Int>()
  var batch = List<Size>()

  // As in a search, the slack that's asked for goes no further than the last band.
  while survivors.next_batch(@sieve.order, min(slack, largest_loss), cutoff, edit batch) {
    for spelling in batch {
      numbers.push(@addresses.partition_point(address => address < spelling))
    }
  }

  numbers.sorted()
}

test "a spelling that lacks a typed letter is rejected" {
  sieve = sieve_of(["Oslo", "Lagos", "Осло", "東京", "A9"])
  expect sieve.kept("os") == [0, 1]
  expect sieve.kept("gs") == [1]
  expect sieve.kept("сл") == [2]
  expect sieve.kept("京") == [3]
  expect sieve.kept("9") == [4]
  expect sieve.kept("oz") == []
}

test "a spelling whose letters are far out of order is rejected" {
  expect sieve_of(["Lima", "Mali", "Milan"]).kept("lm") == [0]
}

test "spellings keep their numbers at the edges of lanes, blocks and shards" {
  // These all have the same letters, so each stays in the slot of its own number.
  edges = [0, 63, 64, 511, 512, 1023, 1024, shard_size - 1, shard_size]
  texts =
    List<Text>.filled_by(shard_size + 1, number => if edges.has(number) { "edge" } else { "geed" })
  sieve = sieve_of(texts)
  expect sieve.kept("dg") == edges
}

test "ties are dropped from the cutoff on, and better ones aren't" {
  sieve = sieve_of(List<Text>.filled(100, "East London") + ["London"])
  expect sieve.kept("lon", 1, sieve.addresses[3]) == [0, 1, 2, 100]
}

test "a spelling is kept just when the slack covers the points that it loses" {
  losses = [
    ("London", 0),
    ("East London", 1),
    ("Lake of Nemi", 2),
    ("Barcelona", 8),
    ("Altoran", 18),
  ]
  sieve = sieve_of(losses.map(((name, _)) => "{name}"))
  for slack in 0..70 {
    for number, (_, lost) in losses {
      expect sieve.kept("lon", slack).has(number) == (min(lost, largest_loss) <= slack)
    }
  }
}

test "a spelling stays rejected after its loss wraps around" {
  sieve = sieve_of(["xa".repeat(30)])
  for size in 1..=30 { expect sieve.kept("a".repeat(size), 7) == [] }
}

test "no spelling is held back for more points than it loses" (seed: u64) {
  var rng = random.new(seed), scorer = Scorer()
  pieces = ["a", "b", "c", "d", " a", "B", "1", "я", "東", "京"]
  words = List.filled_by(
    40,
    at => List.filled_by(1 + rng.below(at + 1), _ => pieces[rng.below(pieces.size)]).join(""),
  )
  sieve = sieve_of(words)
  for typed in words[..10] {
    query = letters_of(typed)
    for number in 0..words.size {
      score = scorer.score(query, letters_of(words[number])) else continue
      expect sieve.kept(typed, scoring.perfect_score(query) - score).has(number)
    }
  }
}
