// Places the typed letters in one packed spelling, to settle its score or to highlight it. It finds
// the same way as scoring.stet does, which it leaves the long spellings to.

import masks
import text_search { Span }
import ./highlights { Highlighter }
import ./letters { Letter, fold_into }
import ./query { Query }
import ./scoring { Scorer, points }
import ./spellings { Spellings, Tags, mask_size, tag_of }

// `path` has a bit for where each letter so far has landed.
data Way { score: Int, path: u64 }

const no_way = Way { score: 0, path: 0 }

// It's kept between spellings only to reuse its memory.
pub type Placer {
  folded: List<Letter>,
  found: List<u64>,
  ways: List<[Way; mask_size]>,
  highlighter: Highlighter,
}

pub fn Placer.new() -> Placer {
  Placer { folded: [], found: [], ways: [], highlighter: Highlighter() }
}

// Returns the best total of points and whether every letter of the spelling was typed, or none if
// it doesn't have the letters in order.
pub fn Placer.score(edit self, query: Query, spellings: Spellings, spelling: Size) -> (Int, Bool)? {
  tags = spellings.tags(spelling)
  if tags.size < mask_size {
    way = try @best_way(query, spellings, spelling)
    return (way.score, tags.size == query.letters.size)
  }

  var scorer = Scorer()
  fold_into(edit @folded, spellings.text(spelling))
  (try scorer.score(query.letters, @folded), @folded.size == query.letters.size)
}

// Returns the parts of `text`, which is the spelling's, that earn its score.
pub fn Placer.highlights(
  edit self,
  query: Query,
  spellings: Spellings,
  spelling: Size,
  score: Int,
  text: Str,
) -> List<Span> {
  if score == query.perfect {
    return @highlighter.spans_where(text, query.letters.size, _ => true)
  }

  if spellings.tags(spelling).size < mask_size {
    way = @best_way(query, spellings, spelling) else panic("a hit has the typed letters")
    return @highlighter.spans_where(
      text,
      way.path.bit_width(),
      position => ((way.path >> position) & 1) == 1,
    )
  }

  var scorer = Scorer()
  fold_into(edit @folded, spellings.text(spelling))
  positions = scorer.positions(query.letters, @folded) else panic("a hit has the typed letters")
  var is_lit = List.filled(@folded.size, false)
  for position in positions { is_lit[position] = true }
  @highlighter.spans_where(text, is_lit.size, position => is_lit[position])
}

simd fn Placer.best_way(edit self, query: Query, spellings: Spellings, spelling: Size) -> Way? {
  tags = spellings.tags(spelling)
  if not query.has_own_tags { fold_into(edit @folded, spellings.text(spelling)) }

  // Going backward keeps just the positions that leave room for the later letters.
  @found.grow_to(query.letters.size, 0)
  var end = tags.size
  for i, letter in reverse query.letters {
    var found = tags.positions_of(tag_of(letter)) & ((u64(1) << end) - 1)
    if not query.has_own_tags { found = without_lookalikes(found, letter, @folded) }
    if found == 0 { return none }
    @found[i] = found
    end = found.bit_width() - 1
  }

  if @ways.is_empty() { @ways.grow_by(2, [no_way; mask_size]) }
  best_of(query.letters, @found, tags.word_starts(), edit @ways)
}

// Clears the positions of other letters that have the same tag.
inline fn without_lookalikes(found: u64, wanted: Letter, spelling: [Letter]) -> u64 {
  var kept: u64 = 0, left = found
  while left != 0 {
    position = masks.first_set_bit(left)
    left = masks.clear_first_set_bit(left)
    kept |= u64(Int(spelling[position].code_point() == wanted.code_point())) << position
  }

  kept
}

// The two rows of `ways` take turns to hold the best way to each position of one typed letter. A
// way is kept at the position just after its last letter.
inline fn best_of(
  query: [Letter],
  found: [u64],
  word_starts: u64,
  edit ways: [[Way; mask_size]],
) -> Way {
  ways[0][0] = no_way

  // `ends` has the last letter's ways, and `leaders` has those that outscore all before them.
  var ends: u64 = 1, leaders: u64 = 1
  for i, letter in query {
    opens_word = letter.follows_gap()
    var left = found[i] & (ends | (0 -% ends)), new_leaders: u64 = 0, top_score = -1
    new_ends = left << 1
    while left != 0 {
      position = masks.first_set_bit(left)
      so_far = left ^ (left - 1)
      left = masks.clear_first_set_bit(left)

      nearest = ways[i % 2][(ends & so_far).bit_width() - 1]
      best = ways[i % 2][(leaders & so_far).bit_width() - 1]
      is_adjacent = ((ends >> position) & 1) == 1
      is_at_word_start = ((word_starts >> position) & 1) == 1
      by_nearest = nearest.score + points(is_adjacent, is_at_word_start, opens_word)
      by_best = best.score + points(false, is_at_word_start, opens_word)
      score = max(by_nearest, by_best)
      path = if by_nearest >= by_best { nearest.path } else { best.path }
      ways[1 - i % 2][position + 1] = Way { score, path: path | (u64(1) << position) }
      new_leaders |= u64(Int(score > top_score)) << (position + 1)
      top_score = max(top_score, score)
    }

    (ends, leaders) = (new_ends, new_leaders)
  }

  ways[query.size % 2][leaders.bit_width() - 1]
}
