// Compares whole hits, highlights and all, with the plain version's, in the benchmark's kind of
// directory.

import random
import typeahead { Directory }
import ../bench/travelers
import ../bench/world
import ./plain

fn expect_plain_hits(
  places: Size,
  visitors: Size,
  has_slips: Bool = false,
  has_featured: Bool = false,
) {
  var entries = world.made_up_entries(places)
  if has_featured { world.feature(edit entries, one_in: 7) }
  (directory, plain_directory) = (Directory(entries), plain.Directory(entries))

  var rng = random.new(1)
  for _ in 0..visitors {
    traveler = if has_slips {
      travelers.next_slipping_traveler(edit rng, entries)
    } else {
      travelers.next_traveler(edit rng, entries)
    }

    var typed = ""
    for char in traveler.typed {
      typed.push_char(char)
      expected = plain_directory.search(typed, has_slips)
      for limit in [1, 8, 12] {
        hits = directory.search(typed, limit, has_slips)
        expect (typed, hits) == (typed, copy expected.first_items(limit))
      }
    }
  }
}

test "travelers get the plain version's hits at every keystroke" {
  set_time_limit(120s)
  expect_plain_hits(300, 60)
}

// That's three waves of places, whose spellings fill more than one shard of the sieve.
test "they do in a directory of thousands of places too" {
  set_time_limit(120s)
  expect_plain_hits(2100, 12)
}

test "travelers who slip get the plain version's hits when they're forgiven" {
  set_time_limit(120s)
  (places, visitors) = each((300, 40), (2100, 6))
  expect_plain_hits(places, visitors, has_slips: true)
}

test "travelers get the plain version's hits when some places are featured" {
  set_time_limit(120s)
  expect_plain_hits(300, 40, has_slips: each(false, true), has_featured: true)
}
