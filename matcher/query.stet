// What was typed, with the facts about it that each stage of a search asks for.

import ./letters { Letter, fold_into, letters_in, letters_of }
import ./model { perfect_for }
import ./scoring { slip_cost }
import ./shortlist { Bar, Shortlist }
import ./spellings { Spellings, has_own_tag, tag_of, tags_tell_apart }

pub type Query {
  // The letters to match. In a query for near matches, one of those that were typed is left out.
  pub readonly letters: List<Letter>,
  pub readonly typed: ProofOnly<List<Letter>>,
  pub readonly left_out: Size?,
  // No spelling earns more than this.
  pub readonly perfect: Int,
  // If so, a spelling's tags are enough to tell where the letters are.
  pub readonly has_own_tags: Bool,
}
  claim @perfect == perfect_for(@letters, @letters.size) and letters.opens_with_gap(@letters)
  claim @has_own_tags == every letter in @letters { has_own_tag(letter) }
  claim are_wanted(@letters, @typed, @left_out)

// They're the typed letters, apart from one that may be left out.
spec fn are_wanted(wanted: [Letter], typed: [Letter], left_out: Size?) -> Bool {
  at = left_out else return wanted == typed
  model.allows_slip(typed) and at < typed.size and wanted == model.without(typed, at)
}

pub fn Query.new(typed: Str) -> Query {
  claim result.typed == letters_in(typed) and result.left_out is none

  folded = letters_of(typed)
  query_of(folded, proof_only(folded), none)
}

inline fn query_of(
  take folded: List<Letter>,
  take typed: ProofOnly<List<Letter>>,
  left_out: Size?,
) -> Query {
  proved require letters.opens_with_gap(folded) and are_wanted(folded, typed, left_out)

  Query {
    perfect: scoring.perfect_score(folded),
    has_own_tags: folded.all(letter => has_own_tag(letter)),
    letters: folded,
    typed,
    left_out,
  }
}

pub fn Query.allows_slip(self) -> Bool {
  claim result == model.allows_slip(@letters)

  4 <= @letters.size <= 32 and not @letters.any(letter => '0' <= letter.code_point() <= '9')
}

// Returns the query for the near matches that leave out the letter at `at`.
pub fn Query.without(self, at: Size) -> Query {
  proved require @left_out is none and model.allows_slip(@letters) and at < @letters.size
  claim result.typed == @typed and result.left_out == at

  var others = copy @letters
  if others.remove(at).follows_gap() and at < others.size { others[at] = others[at].after_gap() }
  query_of(others, @typed, at)
}

pub inline fn Query.is_near(self) -> Bool { @left_out is not none }

// How much less its matches score than their letters earn.
pub inline fn Query.cost(self) -> Int {
  if @is_near() { slip_cost } else { 0 }
}

// What the letters have to earn to get onto the list. A bar that nothing can clear stays that way.
pub inline fn Query.bar(self, shortlist: Shortlist) -> Bar {
  bar = shortlist.bar(for_near: @is_near())
  Bar { ..bar, score: bar.score.saturating_add(@cost()) }
}

// Unlike a perfect match, the name needn't start a word after each typed gap.
pub inline fn Query.is_start_of(self, name: [Letter]) -> Bool {
  claim result == model.starts_with(@letters, name, @letters.size)

  if name.size < @letters.size { return false }
  for at, letter in @letters {
    if name[at].code_point() != letter.code_point() { return false }
  }

  true
}

// A perfect match starts with the typed letters, and starts a word after each typed gap. `folded`
// is only there to reuse its memory.
pub fn Query.matches_perfectly(
  self,
  spellings: Spellings,
  spelling: Size,
  edit folded: List<Letter>,
) -> Bool {
  proved require spellings.has(spelling)
  spec name = spellings.at(spelling).letters
  claim result == model.starts_perfectly(@letters, name, @letters.size)

  tags = spellings.tags(spelling)
  if @has_own_tags and @letters.size <= tags.size {
    for at, letter in @letters {
      proof tags_tell_apart(letter, name[at])
      if tags.at(at) != tag_of(letter) or (letter.follows_gap() and not tags.starts_word(at)) {
        return false
      }
    }

    return true
  }

  fold_into(edit folded, spellings.text(spelling))
  if folded.size < @letters.size { return false }
  for at, letter in @letters {
    if folded[at].code_point() != letter.code_point()
        or (letter.follows_gap() and not folded[at].starts_word()) {
      return false
    }
  }

  true
}
