// Turns text into the letters that are compared, without case, accents or punctuation. Names and
// typed text go through the same function, so they always agree on what a letter is.
//
// Most characters are looked up in a table. A text with any other is left to reader.stet.

import text_search { Span }
import ./reader { Boundary, Role, Shape }

// A code point, above two bits for its boundary.
pub type Letter { bits: u32 }

pub inline fn Letter.code_point(self) -> u32 { @bits >> 2 }

pub inline fn Letter.starts_word(self) -> Bool { (@bits & 3) != u32(Int(Boundary.inside_word)) }

// It's first, or comes after a space or punctuation.
pub inline fn Letter.follows_gap(self) -> Bool { (@bits & 3) == u32(Int(Boundary.gap)) }

pub fn Letter.new(folded: Char, boundary: Boundary) -> Letter {
  Letter { bits: u32(Int(folded) * 4 + Int(boundary)) }
}

pub fn letters_of(text: Str) -> List<Letter> {
  var letters = List<Letter>()
  letters.reserve(text.size)
  fold_into(edit letters, text)
  letters
}

// Like `letters_of`, but reuses a list's memory.
pub fn fold_into(edit letters: List<Letter>, text: Str) {
  letters.clear()
  is_common = read_common(text, (letter, _) => {
    letters.push(letter)
    true
  })

  if not is_common {
    letters = reader.read_all(text).map(reading => Letter(reading.folded, reading.boundary))
  }
}

// Returns how many letters pass the test, before the first that doesn't.
pub inline fn letters_while(text: Str, passes: fn(Size, Letter) -> Bool) -> Size {
  var count: Size = 0, has_failed = false
  is_common = read_common(text, (letter, _) => {
    if has_failed { return false }
    has_failed = not passes(count, letter)
    count += Int(not has_failed)
    true
  })

  if is_common { return count }

  folded = letters_of(text)
  for at, letter in folded {
    if not passes(at, letter) { return at }
  }

  folded.size
}

// Returns the spans of the lit ones among the first `count` letters, with those that touch joined.
pub inline fn spans_where(text: Str, count: Size, is_lit: fn(Size) -> Bool) -> List<Span> {
  var spans = List<Span>(), position: Size = 0
  is_common = read_common(text, (_, span) => {
    // This reads one letter too far, in case an accent follows the last.
    if position == count { return false }
    if is_lit(position) { add_span(edit spans, span) }
    position += 1
    true
  })

  if not is_common {
    spans.clear()
    for at, reading in reader.read_all(text).first_items(count) {
      if is_lit(at) { add_span(edit spans, reading.span) }
    }
  }

  spans
}

inline fn add_span(edit spans: List<Span>, span: Span) {
  if spans.last() is some(last) and last.end >= span.start {
    spans[spans.size - 1].end = span.end
  } else {
    spans.push(span)
  }
}

// A kind is the number of a letter's shape, or one of these.
const gap_kind = 4
const apostrophe_kind = 5
const unusual_kind = 6

const small_kind = Int(Shape.small)

// For each character up to the end of kana and Korean's keys, its letter above a byte for its kind.
const roles: List<u32> = List.filled_by(0x3190, code => packed(reader.role_of(char_at(code))))

fn char_at(code: Int) -> Char { Char.of(u32(code)) else panic("it isn't a surrogate") }

fn packed(role: Role) -> u32 {
  match role {
    :letter(folded, shape) => u32(Int(folded) * 256 + Int(shape))
    :gap => gap_kind
    :apostrophe => apostrophe_kind
    :unusual => unusual_kind
  }
}

// The boundary between two kinds is at `4 * previous + next`.
const boundaries: List<u8> = List.filled_by(4 * (gap_kind + 1), at => {
  u8(Int(reader.boundary_after(Shape.all.get(at / 4), Shape.all[at % 4])))
})

// A Korean syllable is numbered by its initial, then its vowel, and then its final if it has one.
const first_syllable = 0xac00
const finals = 28
const endings = 21 * finals
const syllables = 19 * endings
const first_initial = 0x1100

// The keys that follow the initial in each of its syllables.
const ending_keys: List<List<Letter>> = List.filled_by(endings, ending => {
  keys = reader.read_all("{char_at(first_syllable + ending)}")
  keys[1..].map(key => Letter(key.folded, key.boundary))
})

// Visits each letter and its span, for as long as `visit` returns true. Returns false if it meets a
// character that the table doesn't cover, and then what was visited can't be trusted.
inline fn read_common(text: Str, visit: fn(Letter, Span) -> Bool) -> Bool {
  bytes = text.bytes
  var at: Size = 0, previous = gap_kind
  while at < bytes.size {
    start = at
    var code = Int(bytes[at])
    if code < 0x80 {
      at += 1
    } else if code < 0xe0 {
      code = ((code & 0x1f) << 6) | Int(bytes[at + 1] & 0x3f)
      at += 2
    } else if code < 0xf0 {
      code = ((code & 0x0f) << 12) | (Int(bytes[at + 1] & 0x3f) << 6) | Int(bytes[at + 2] & 0x3f)
      at += 3
    } else {
      return false
    }

    span = Span { start, end: at }
    if code < roles.size {
      role = roles[code]
      kind = Int(role & 0xff)
      if kind < gap_kind {
        if not visit(letter_after(previous, role >> 8, kind), span) { return true }
        previous = kind
      } else if kind == gap_kind {
        previous = gap_kind
      } else if kind == unusual_kind {
        return false
      } else if previous != gap_kind {
        previous = small_kind
      }
    } else if 0x3400 <= code <= 0x4dbf or 0x4e00 <= code <= 0x9fff {
      if not visit(letter_after(previous, u32(code), Int(Shape.ideograph)), span) { return true }
      previous = Int(Shape.ideograph)
    } else if first_syllable <= code < first_syllable + syllables {
      initial = u32(first_initial + (code - first_syllable) / endings)
      if not visit(letter_after(previous, initial, small_kind), span) { return true }
      for key in ending_keys[(code - first_syllable) % endings] {
        // The syllable's span isn't settled until the next character has been read.
        _ = visit(key, span)
      }

      previous = small_kind
    } else {
      return false
    }
  }

  true
}

inline fn letter_after(previous: Int, code_point: u32, kind: Int) -> Letter {
  Letter { bits: (code_point << 2) | u32(boundaries[4 * previous + kind]) }
}
