// Goes through a text character by character, and says which letters it has and where its words
// start. characters.stet says what each character means. This reads any text, but slowly, so
// letters.stet only falls back on it.

import text_search { Span }
import unicode
import ./characters { Meaning, Shape, ascii_meanings, letter_after }

// What comes just before a letter. A `gap` is a space, punctuation or the start of the text. A
// `change` starts a word without a gap, as in "easyJet", "UA901" and "羽田エアポート".
pub type Boundary = inside_word | change | gap

// `span` is the character that a reader sees, with its accents. The two letters of ß share one.
pub data Reading { folded: Char, boundary: Boundary, span: Span }

// What `read_all` returns, for claims.
pub spec fn readings(text: Str) -> [Reading] { known_readings(text) else [] }

// To a proof, this is none if the call doesn't return.
fn known_readings(text: Str) -> List<Reading>? { read_all(text) }

// Neighbors are the same character, or one comes after the other.
pub spec fn are_in_order(spans: [Span]) -> Bool {
  (every span in spans { span.start <= span.end }) and every j in 0..spans.size, i in 0..j {
    spans[i] == spans[j] or spans[i].end <= spans[j].start
  }
}

pub fn read_all(text: Str) -> List<Reading> {
  claim result.size == 0 or result[0].boundary is :gap
  claim are_in_order(result.map(reading => reading.span))

  var reader = Reader {}
  reader.letters.reserve(text.size)
  if text.is_ascii() {
    for at, byte in text.bytes {
      invariant reader.is_at(at, at)

      reader.read(ascii_meanings[byte], Span { start: at, end: at + 1 })
    }
  } else {
    replaced = characters.with_stand_ins(text)
    var at: Size = 0
    for character in unicode.graphemes(if replaced is some(other) { other[..] } else { text }) {
      invariant reader.is_at(at, at)

      span = Span { start: at, end: at + character.size }
      if character.size == 1 {
        reader.read(ascii_meanings[character[0]], span)
      } else {
        characters.each_meaning(character, meaning => {
          invariant reader.is_at(at, span.end)

          reader.read(meaning, span)
        })
      }

      at = span.end
    }
  }

  take reader.letters
}

table boundary_between(before: Shape, after: Shape) -> Boundary {
  :blank     | _                  => :gap
  :capital   | :capital or :small => :inside_word
  :small     | :small             => :inside_word
  :digit     | :digit             => :inside_word
  :ideograph | :ideograph         => :inside_word
  _          | _                  => :change
}

// Looking one up is quicker than working it out.
const boundaries: List<Boundary> =
  Shape.all.flat_map(before => Shape.all.map(after => boundary_between(before, after)))

// All that the next letter's reading depends on. `char` is the last letter, gap or apostrophe.
pub data Previous { shape: Shape, char: Char }

// The start of a text counts as a gap too.
pub const after_gap = Previous { shape: :blank, char: ' ' }

pub inline fn Previous.boundary_before(self, next: Shape) -> Boundary {
  boundaries[Int(@shape) * Shape.all.size + Int(next)]
}

// Only a capital starts a word after an apostrophe, so "O'Hare" has two words and "Peet's" has one.
pub inline fn after_apostrophe(previous: Previous) -> Previous {
  if previous.shape is :blank { after_gap } else { Previous { shape: :small, char: '\'' } }
}

type Reader { letters: List<Reading> = [], previous: Previous = after_gap }

// It has read everything before the character from `start` to `end`, and perhaps some of that.
spec fn Reader.is_at(self, start: Int, end: Int) -> Bool {
  (if @letters.size == 0 { @previous.shape is :blank } else { @letters[0].boundary is :gap })
    and (every letter in @letters {
      letter.span.start <= letter.span.end
        and ((letter.span.start == start and letter.span.end == end) or letter.span.end <= start)
    })
    and every j in 0..@letters.size, i in 0..j {
      @letters[i].span == @letters[j].span or @letters[i].span.end <= @letters[j].span.start
    }
}

inline fn Reader.read(edit self, meaning: Meaning, span: Span) {
  match meaning {
    :letter(folded, shape) => @add(folded, shape, span)
    :variable_letter(letter, shape) => @add(letter_after(@previous.char, letter), shape, span)
    :apostrophe => @previous = after_apostrophe(@previous)
    :gap => @previous = after_gap
  }
}

inline fn Reader.add(edit self, folded: Char, shape: Shape, span: Span) {
  @letters.push(Reading { folded, boundary: @previous.boundary_before(shape), span })
  @previous = Previous { shape, char: folded }
}
