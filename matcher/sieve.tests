import ./letters { letters_of }

fn packed(texts: [Text]) -> Spellings {
  var spellings = Spellings()
  for text in texts { spellings.push(letters_of(text)) }
  spellings
}

fn Sieve.kept(self, typed: Str, slack: Size = 1000) -> List<Int> {
  var numbers = List<Int>()
  for group in 0..@groups {
    row = @survivors(group, @probes_for(letters_of(typed)), slack)
    for at in 0..group_size {
      if ((row[at / 64] >> (at % 64)) & 1) == 1 { numbers.push(group * group_size + at) }
    }
  }

  numbers
}

test "a spelling that lacks a typed letter is rejected" {
  sieve = Sieve(packed(["Oslo", "Lagos", "Осло", "東京", "A9"]))
  expect sieve.kept("os") == [0, 1]
  expect sieve.kept("gs") == [1]
  expect sieve.kept("сл") == [2]
  expect sieve.kept("京") == [3]
  expect sieve.kept("9") == [4]
  expect sieve.kept("oz") == []
}

test "spellings keep their numbers at the edges of lanes and groups" {
  edges = [0, 63, 64, 511, 512, 1023, 1024]
  texts = List<Text>.filled_by(1025, number => if edges.has(number) { "edge" } else { "inner" })
  expect Sieve(packed(texts)).kept("dg") == edges
}

test "a spelling is kept just when the slack covers the points that it loses" {
  losses = [
    ("London", 0),
    ("East London", 1),
    ("Lake of Nemi", 2),
    ("Barcelona", 8),
    ("Altoran", 18),
  ]
  sieve = Sieve(packed(losses.map(((name, _)) => "{name}")))
  for slack in 0..70 {
    for number, (_, lost) in losses {
      expect sieve.kept("lon", slack).has(number) == (lost <= slack)
    }
  }
}

test "a spelling stays rejected after its budget wraps around" {
  sieve = Sieve(packed(["xa".repeat(30)]))
  for size in 1..=30 { expect sieve.kept("a".repeat(size), 7) == [] }
}

test "a spelling needs a letter as often as it was typed, up to four times" {
  sieve = Sieve(packed(["Lima", "Malta", "Panama", "Alabama", "Guadalajara"]))
  expect sieve.kept("aa") == [1, 2, 3, 4]
  expect sieve.kept("aaa") == [2, 3, 4]
  expect sieve.kept(each("aaaa", "aaaaa")) == [3, 4]
}
