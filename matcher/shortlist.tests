// With so few values, generated candidates often share a place or tie.
type Few = Int where 0 <= it < 5

test "a shortlist is the start of all candidates, sorted and with each place once" (
  offers: List<(Few, Few, Fit, Bool, Few, Few?)>,
  limit: Few,
) {
  candidates = offers.map(((place, spelling, fit, is_lifted, score, left_out)) => {
    Candidate { place, spelling, fit, is_lifted, score, left_out }
  })

  var shortlist = Shortlist(limit)
  for candidate in candidates {
    (before, is_ruled_out) = (copy shortlist.ranked, shortlist.rules_out(candidate))
    shortlist.offer(candidate)
    expect is_ruled_out == (shortlist.ranked == before)
  }

  var expected = List<Candidate>()
  in_order = candidates
    .sorted_by(c => (-Int(c.fit), -c.score, c.left_out is not none, c.place, c.spelling))
    .sorted_by(
      c => (c.fit is not :airport_or_flight, c.fit is not :repadded_flight, not c.is_lifted)
    )
  for next in in_order {
    if not expected.any(kept => kept.place == next.place) { expected.push(next) }
  }

  expect shortlist.ranked == expected.first_items(limit)
}

test "a place that was pushed out comes back with a better alias" {
  var shortlist = Shortlist(1)
  shortlist.offer(Candidate { place: 0, spelling: 0, fit: :partial, score: 5 })
  shortlist.offer(Candidate { place: 1, spelling: 2, fit: :partial, score: 9 })
  shortlist.offer(Candidate { place: 0, spelling: 1, fit: :whole_name, score: 8 })
  expect shortlist.ranked.map(kept => kept.spelling) == [1]
}

test "at the bar, an ordinary match wins a tie with a near one, wherever it's listed" {
  (ordinary, near) = (Shortlist.of_one(none), Shortlist.of_one(2))
  expect ordinary.bar(for_near: false).cutoff(10) == 7 and near.bar(for_near: true).cutoff(10) == 7
  expect ordinary.bar(for_near: true).cutoff(10) == 0
  expect near.bar(for_near: false).cutoff(10) == past_every_spelling
}

fn Shortlist.of_one(left_out: Size?) -> Shortlist {
  var shortlist = Shortlist(1)
  shortlist.offer(Candidate { place: 3, spelling: 7, fit: :partial, score: 10, left_out })
  shortlist
}
