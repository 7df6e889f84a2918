// With so few values, generated candidates often share a place or tie.
type Few = Int where 0 <= it < 5

test "a shortlist is the start of all candidates, sorted and with each place once" (
  offers: List<(Few, Few, Fit, Few)>,
  limit: Few,
) {
  candidates =
    offers.map(((place, spelling, fit, score)) => Candidate { place, spelling, fit, score })
  var shortlist = Shortlist(limit)
  for candidate in candidates { shortlist.offer(candidate) }

  var expected = List<Candidate>()
  for next in candidates.sorted_by(c => (-Int(c.fit), -c.score, c.place, c.spelling)) {
    if not expected.any(kept => kept.place == next.place) { expected.push(next) }
  }

  expect shortlist.ranked == expected.first_items(limit)
}

test "a place that was pushed out comes back with a better alias" {
  var shortlist = Shortlist(1)
  shortlist.offer(Candidate { place: 0, spelling: 0, fit: :partial, score: 5 })
  shortlist.offer(Candidate { place: 1, spelling: 2, fit: :partial, score: 9 })
  shortlist.offer(Candidate { place: 0, spelling: 1, fit: :whole_name, score: 8 })
  expect shortlist.ranked.map(kept => kept.spelling) == [1]
}
