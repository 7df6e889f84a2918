// Turns text into the letters that are compared, without case, accents or punctuation. Names and
// typed text go through the same function, so they always agree on what a letter is.
//
// Most characters are looked up in a table. A text with any other is left to reader.stet.

part proofs/letters

import text_search { Span }
import ./characters { Shape }
import ./reader { Boundary, Role }

// A code point, above two bits for its boundary.
pub type Letter { bits: u32 }

pub inline fn Letter.code_point(self) -> u32 { @bits >> 2 }

pub inline fn Letter.starts_word(self) -> Bool { (@bits & 3) != u32(Int(Boundary.inside_word)) }

// It's first, or comes after a space or punctuation.
pub inline fn Letter.follows_gap(self) -> Bool { (@bits & 3) == u32(Int(Boundary.gap)) }

pub fn Letter.new(folded: Char, boundary: Boundary) -> Letter {
  Letter { bits: u32(Int(folded) * 4 + Int(boundary)) }
}

pub fn Letter.after_gap(self) -> Letter {
  claim result.code_point() == @code_point() and result.follows_gap()

  Letter { bits: (@bits & ~u32(3)) | u32(Int(Boundary.gap)) }
}

// The letters of a text. Each claim about a search is in terms of these.
pub spec fn letters_in(text: Str) -> [Letter] {
  if is_covered(text.bytes, 0, gap_kind) { return table_letters(text.bytes, 0, gap_kind) }
  reader.readings(text).map(reading => Letter(reading.folded, reading.boundary))
}

// For each of those letters, the bytes of the character that it came from.
pub spec fn spans_in(text: Str) -> [Span] {
  if is_covered(text.bytes, 0, gap_kind) { return table_spans(text.bytes, 0, gap_kind) }
  reader.readings(text).map(reading => reading.span)
}

pub spec fn opens_with_gap(letters: [Letter]) -> Bool {
  letters.size == 0 or letters[0].follows_gap()
}

pub fn letters_of(text: Str) -> List<Letter> {
  claim result == letters_in(text) and opens_with_gap(result)

  var letters = List<Letter>()
  letters.reserve(text.size)
  fold_into(edit letters, text)
  letters
}

// Like `letters_of`, but reuses a list's memory.
pub fn fold_into(edit letters: List<Letter>, text: Str) {
  claim letters == letters_in(text) and opens_with_gap(letters)

  letters.clear()
  var at: Size = 0, previous: Previous = gap_kind
  while at < text.size {
    invariant is_covered(text.bytes, at, previous) == is_covered(text.bytes, 0, gap_kind)
    invariant letters + table_letters(text.bytes, at, previous)
      == table_letters(text.bytes, 0, gap_kind)
    invariant opens_with_gap(letters) and (letters.size > 0 or previous == gap_kind)
    decreases text.size - at

    step = step_at(text.bytes, at, previous) else {
      letters = reader.read_all(text).map(reading => Letter(reading.folded, reading.boundary))
      return
    }

    if step.letter is some(letter) { letters.push(letter) }
    if step.ending is some(ending) { letters.extend(ending_keys[ending]) }
    (at, previous) = (step.end, step.previous)
  }
}

// Lists the spans of at least the first `count` letters, or of all if there are fewer.
pub fn spans_into(edit spans: List<Span>, text: Str, count: Size) {
  claim spans.is_prefix_of(spans_in(text)) and spans.size >= min(count, letters_in(text).size)
  claim reader.are_in_order(spans)

  // In other text, a later character could join an earlier one, or send it all to the reader.
  can_stop = text.is_ascii()
  spans.clear()
  var at: Size = 0, previous: Previous = gap_kind
  proof if can_stop { ascii_is_covered(text.bytes, 0, gap_kind) }
  proof one_span_each(text.bytes, 0, gap_kind)
  while at < text.size and not (can_stop and spans.size >= count) {
    invariant is_covered(text.bytes, at, previous) == is_covered(text.bytes, 0, gap_kind)
    invariant spans + table_spans(text.bytes, at, previous) == table_spans(text.bytes, 0, gap_kind)
    invariant reader.are_in_order(spans) and every span in spans { span.end <= at }
    decreases text.size - at

    step = step_at(text.bytes, at, previous) else {
      spans = reader.read_all(text).map(reading => reading.span)
      return
    }

    span = Span { start: at, end: step.end }
    if step.letter is not none { spans.push(span) }
    if step.ending is some(ending) { spans.grow_by(ending_keys[ending].size, span) }
    (at, previous) = (step.end, step.previous)
  }
}

// Returns the bytes of the character that the letter at `at` came from.
pub fn span_of(text: Str, at: Size) -> Span {
  proved require at < letters_in(text).size
  claim spans_in(text).get(at) == result

  var spans = List<Span>()
  spans_into(edit spans, text, at + 1)
  spans[at]
}

// A kind is the number of a letter's shape, or one of these.
const gap_kind = 4
const apostrophe_kind = 5
const unusual_kind = 6

// The kind of ւ is this plus the number of its shape. Most Armenian names have one, in ու.
const yiwn_kind = 7

const small_kind = Int(Shape.small)

// For each character up to the end of kana and Korean's keys, its letter above a byte for its kind.
const roles: List<u32> = List.filled_by(0x3190, code => packed(reader.role_of(char_at(code))))

fn char_at(code: Int) -> Char { Char.of(u32(code)) else panic("it isn't a surrogate") }

fn packed(role: Role) -> u32 {
  match role {
    :letter(folded, shape) => u32(Int(folded) * 256 + Int(shape))
    :yiwn(shape) => u32(Int('ւ') * 256 + yiwn_kind + Int(shape))
    :gap => gap_kind
    :apostrophe => apostrophe_kind
    :unusual => unusual_kind
  }
}

// The boundary between two kinds is at `4 * previous + next`.
const boundaries: List<u8> = List.filled_by(4 * (gap_kind + 1), at => {
  u8(Int(reader.boundary_after(Shape.all.get(at / 4), Shape.all[at % 4])))
})

// A Korean syllable is numbered by its initial, then its vowel, and then its final if it has one.
const first_syllable = 0xac00
const finals = 28
const endings = 21 * finals
const syllables = 19 * endings
const first_initial = 0x1100

// The keys that follow the initial in each of its syllables.
const ending_keys: List<List<Letter>> = List.filled_by(endings, ending => {
  keys = reader.read_all("{char_at(first_syllable + ending)}")
  keys[1..].map(key => Letter(key.folded, key.boundary))
})

// The kind of the last letter, or `gap_kind` after a gap.
type Previous = Int where 0 <= it <= gap_kind
type Ending = Int where 0 <= it < endings

// One character, which stops at `end`. If it's a Korean syllable, its `ending` follows its
// `letter`.
data Step { end: Size, previous: Previous, letter: Letter? = none, ending: Ending? = none }

// Reads the character at `at`, or returns none if the table doesn't cover it.
inline fn step_at(bytes: [u8], at: Size, previous: Previous) -> Step? {
  claim if result is some(step) { at < step.end <= bytes.size }
  claim if previous == gap_kind and result is some(step) {
    if step.letter is some(letter) {
      letter.follows_gap()
    } else {
      step.previous == gap_kind and step.ending is none
    }
  }

  (code, end) = try decode(bytes, at)
  if code < roles.size {
    role = roles[code]
    kind = Int(role & 0xff)
    if kind < gap_kind { return letter_step(end, previous, role >> 8, kind) }
    if kind == unusual_kind { return none }
    if kind >= yiwn_kind {
      if ends_with_ech(bytes[..at]) { return none }
      return letter_step(end, previous, role >> 8, kind - yiwn_kind)
    }

    return Step {
      end,
      previous: if kind == gap_kind or previous == gap_kind { gap_kind } else { small_kind },
    }
  }

  if 0x3400 <= code <= 0x4dbf or 0x4e00 <= code <= 0x9fff {
    return letter_step(end, previous, u32(code), Int(Shape.ideograph))
  }

  if not (first_syllable <= code < first_syllable + syllables) { return none }
  initial = u32(first_initial + (code - first_syllable) / endings)
  Step {
    ..letter_step(end, previous, initial, small_kind),
    ending: (code - first_syllable) % endings,
  }
}

fn ends_with_ech(bytes: [u8]) -> Bool { bytes.ends_with("ե") or bytes.ends_with("Ե") }

// Returns a character of up to three bytes, and where it ends.
inline fn decode(bytes: [u8], at: Size) -> (Size, Size)? {
  lead = Int(try bytes.get(at))
  if lead < 0x80 { return (lead, at + 1) }

  second = Int((try bytes.get(at + 1)) & 0x3f)
  if lead < 0xe0 { return (((lead & 0x1f) << 6) | second, at + 2) }

  third = Int((try bytes.get(at + 2)) & 0x3f)
  if lead < 0xf0 { (((lead & 0x0f) << 12) | (second << 6) | third, at + 3) } else { none }
}

inline fn letter_step(end: Size, previous: Previous, code_point: u32, kind: Int) -> Step {
  require 0 <= kind < gap_kind and code_point < 1 << 24

  letter = Letter { bits: (code_point << 2) | u32(boundaries[4 * previous + kind]) }
  Step { end, previous: kind, letter }
}
