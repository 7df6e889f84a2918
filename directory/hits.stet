// Turns the ranked candidates into the hits that a caller sees.

part of typeahead

inline fn Directory.hits_for(self, best: Shortlist, query: Query, typed: Str) -> List<Hit> {
  proved require query.typed == letters_in(typed) and not query.is_near()
  proved require every kept in best.ranked {
    query.letters.size > 0 and featured.is_match(@index.spellings, query.typed, true, kept)
  }

  claim result.size == best.ranked.size
    and every rank, hit in result { @shows(hit, best.ranked[rank], typed) }

  for candidate in best.ranked { @places.prefetch(candidate.place) }

  var placer = Placer(), hits = List<Hit>()
  hits.reserve_exact(best.ranked.size)
  for rank, candidate in best.ranked {
    invariant hits.size == rank
      and every done in 0..rank { @shows(hits[done], best.ranked[done], typed) }

    if candidate.left_out is some(at) {
      hits.push(@hit(candidate, typed, query.without(at), edit placer))
    } else {
      hits.push(@hit(candidate, typed, query, edit placer))
    }
  }

  hits
}

fn Directory.hit(self, candidate: Candidate, typed: Str, query: Query, edit placer: Placer) -> Hit {
  proved require query.typed == letters_in(typed)
  proved require query.letters.size > 0 and @index.spellings.has(candidate.spelling)
  proved require Candidate { ..candidate, is_lifted: false }
      == @index.candidate(query, candidate.spelling)
    and candidate.score != no_score
  claim @shows(result, candidate, typed)

  proof spellings.is_listed(@index.spellings, candidate.spelling)
  place = @places[candidate.place]
  place.id.bytes.prefetch(0)
  place.name.bytes.prefetch(0)

  matched = @index.spellings.text(candidate.spelling)
  hit = Hit {
    id: place.id,
    kind: place.kind,
    name: place.name,
    highlights: placer.highlights(
      query,
      @index.spellings,
      candidate.spelling,
      candidate.score + query.cost(),
      matched,
    ),
    matched,
    fit: candidate.fit,
    score: candidate.score,
    left_out: if query.left_out is some(at) { letters.span_of(typed, at) } else { none },
  }

  prove @standing(hit).place == candidate.place
  prove if query.left_out is some(at) {
    near_standing(query.typed, at, hit.matched, candidate.place) == @standing(hit)
  } else {
    plain_standing(
      query.letters,
      hit.matched,
      @index.spellings.at(candidate.spelling).owner.exact_fit,
      candidate.place,
    ) == @standing(hit)
  }

  hit
}
