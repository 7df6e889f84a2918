// Turns text into the letters that are compared, without case, accents or punctuation. Names and
// typed text go through the same function, so they always agree on what a letter is.
//
// Most characters are looked up in a table. A text with any other is left to reader.stet.

part proofs/letters

import text_search { Span }
import ./characters { Meaning, Shape, letter_after }
import ./reader { Boundary, Previous, after_gap }

// A code point, above two bits for its boundary.
pub type Letter { bits: u32 }

pub inline fn Letter.code_point(self) -> u32 { @bits >> 2 }

pub inline fn Letter.starts_word(self) -> Bool { (@bits & 3) != u32(Int(Boundary.inside_word)) }

// It's first, or comes after a space or punctuation.
pub inline fn Letter.follows_gap(self) -> Bool { (@bits & 3) == u32(Int(Boundary.gap)) }

pub fn Letter.new(folded: Char, boundary: Boundary) -> Letter {
  Letter { bits: u32(Int(folded) * 4 + Int(boundary)) }
}

pub fn Letter.after_gap(self) -> Letter {
  claim result.code_point() == @code_point() and result.follows_gap()

  Letter { bits: (@bits & ~u32(3)) | u32(Int(Boundary.gap)) }
}

// The letters of a text. Each claim about a search is in terms of these.
pub spec fn letters_in(text: Str) -> [Letter] {
  if is_covered(text.bytes, 0, after_gap) { return table_letters(text.bytes, 0, after_gap) }
  reader.readings(text).map(reading => Letter(reading.folded, reading.boundary))
}

// For each of those letters, the bytes of the character that it came from.
pub spec fn spans_in(text: Str) -> [Span] {
  if is_covered(text.bytes, 0, after_gap) { return table_spans(text.bytes, 0, after_gap) }
  reader.readings(text).map(reading => reading.span)
}

pub spec fn opens_with_gap(letters: [Letter]) -> Bool {
  letters.size == 0 or letters[0].follows_gap()
}

pub fn letters_of(text: Str) -> List<Letter> {
  claim result == letters_in(text) and opens_with_gap(result)

  var letters = List<Letter>()
  letters.reserve(text.size)
  fold_into(edit letters, text)
  letters
}

// Like `letters_of`, but reuses a list's memory.
pub fn fold_into(edit letters: List<Letter>, text: Str) {
  claim letters == letters_in(text) and opens_with_gap(letters)

  letters.clear()
  var at: Size = 0, previous = after_gap
  while at < text.size {
    invariant is_covered(text.bytes, at, previous) == is_covered(text.bytes, 0, after_gap)
    invariant letters + table_letters(text.bytes, at, previous)
      == table_letters(text.bytes, 0, after_gap)
    invariant opens_with_gap(letters) and (letters.size > 0 or previous.shape is :blank)
    decreases text.size - at

    step = step_at(text.bytes, at, previous) else {
      letters = reader.read_all(text).map(reading => Letter(reading.folded, reading.boundary))
      return
    }

    match step.content {
      :nothing => {}
      :letter(letter) => letters.push(letter)
      :syllable(initial, ending) => {
        letters.push(initial)
        letters.extend(ending_keys[ending])
      }
    }

    (at, previous) = (step.end, step.previous)
  }
}

// Lists the spans of at least the first `count` letters, or of all if there are fewer.
pub fn spans_into(edit spans: List<Span>, text: Str, count: Size) {
  claim spans.is_prefix_of(spans_in(text)) and spans.size >= min(count, letters_in(text).size)
  claim reader.are_in_order(spans)

  // In other text, a later character could join an earlier one, or send it all to the reader.
  can_stop = text.is_ascii()
  spans.clear()
  var at: Size = 0, previous = after_gap
  proof if can_stop { ascii_is_covered(text.bytes, 0, after_gap) }
  proof one_span_each(text.bytes, 0, after_gap)
  while at < text.size and not (can_stop and spans.size >= count) {
    invariant is_covered(text.bytes, at, previous) == is_covered(text.bytes, 0, after_gap)
    invariant spans + table_spans(text.bytes, at, previous) == table_spans(text.bytes, 0, after_gap)
    invariant reader.are_in_order(spans) and every span in spans { span.end <= at }
    decreases text.size - at

    step = step_at(text.bytes, at, previous) else {
      spans = reader.read_all(text).map(reading => reading.span)
      return
    }

    span = Span { start: at, end: step.end }
    match step.content {
      :nothing => {}
      :letter(_) => spans.push(span)
      :syllable(_, ending) => spans.grow_by(1 + ending_keys[ending].size, span)
    }

    (at, previous) = (step.end, step.previous)
  }
}

// Returns the bytes of the character that the letter at `at` came from.
pub fn span_of(text: Str, at: Size) -> Span {
  proved require at < letters_in(text).size
  claim spans_in(text).get(at) == result

  var spans = List<Span>()
  spans_into(edit spans, text, at + 1)
  spans[at]
}

// The meaning of each character up to the end of kana and Korean's keys, if it has just one.
const meanings: List<Meaning?> =
  List.filled_by(0x3190, code => characters.sole_meaning(char_at(code)))

inline fn char_at(code: Int) -> Char { Char.of(u32(code)) else panic("it isn't a surrogate") }

// A Korean syllable is numbered by its initial, then its vowel, and then its final if it has one.
const first_syllable = 0xac00
const finals = 28
const endings = 21 * finals
const syllables = 19 * endings
const first_initial = 0x1100

// The keys that follow the initial in each of its syllables.
const ending_keys: List<List<Letter>> = List.filled_by(endings, ending => {
  keys = reader.read_all("{char_at(first_syllable + ending)}")
  keys[1..].map(key => Letter(key.folded, key.boundary))
})

type Ending = Int where 0 <= it < endings

// The letters of one character. A Korean syllable has its initial, and then its ending's keys.
type Content = nothing | letter(Letter) | syllable(Letter, Ending)

// One character, which stops at `end`.
data Step { end: Size, previous: Previous, content: Content = :nothing }

// Reads the character at `at`, or returns none if the table doesn't cover it.
inline fn step_at(bytes: [u8], at: Size, previous: Previous) -> Step? {
  claim if result is some(step) { at < step.end <= bytes.size }
  claim if previous.shape is :blank and result is some(step) {
    match step.content {
      :nothing => step.previous.shape is :blank
      :letter(first) | :syllable(first, _) => first.follows_gap()
    }
  }

  (code, end) = try decode(bytes, at)
  if code < meanings.size {
    return match meanings[code] {
      some(:letter(folded, shape)) => letter_step(end, previous, folded, shape)
      some(:variable_letter(letter, shape)) =>
        letter_step(end, previous, letter_after(previous.char, letter), shape)
      some(:apostrophe) => Step { end, previous: reader.after_apostrophe(previous) }
      some(:gap) => Step { end, previous: after_gap }
      none => none
    }
  }

  if code >= first_syllable {
    return if code < first_syllable + syllables {
      syllable_step(end, previous, code - first_syllable)
    } else {
      none
    }
  }

  is_ideograph = 0x4e00 <= code <= 0x9fff or 0x3400 <= code <= 0x4dbf
  if is_ideograph { letter_step(end, previous, char_at(code), :ideograph) } else { none }
}

// Returns a character of up to three bytes, and where it ends.
inline fn decode(bytes: [u8], at: Size) -> (Size, Size)? {
  lead = Int(try bytes.get(at))
  if lead < 0x80 { return (lead, at + 1) }

  second = Int((try bytes.get(at + 1)) & 0x3f)
  if lead < 0xe0 { return (((lead & 0x1f) << 6) | second, at + 2) }

  third = Int((try bytes.get(at + 2)) & 0x3f)
  if lead < 0xf0 { (((lead & 0x0f) << 12) | (second << 6) | third, at + 3) } else { none }
}

inline fn letter_step(end: Size, previous: Previous, folded: Char, shape: Shape) -> Step {
  letter = Letter(folded, previous.boundary_before(shape))
  Step { end, previous: Previous { shape, char: folded }, content: :letter(letter) }
}

inline fn syllable_step(end: Size, previous: Previous, syllable: Size) -> Step {
  initial = char_at(first_initial + syllable / endings)
  Step {
    end,
    previous: Previous { shape: :small, char: initial },
    content: :syllable(Letter(initial, previous.boundary_before(:small)), syllable % endings),
  }
}
