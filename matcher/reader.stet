// Goes through a text character by character, and says which letters it has and where its words
// start. characters.stet says what each character means. This reads any text, but slowly, so
// letters.stet only falls back on it.

import text_search { Span }
import unicode
import ./characters { Meaning, Shape, ascii_meanings }

// What comes just before a letter. A `gap` is a space, punctuation or the start of the text. A
// `change` starts a word without a gap, as in "easyJet", "UA901" and "羽田エアポート".
pub type Boundary = inside_word | change | gap

// `span` is the character that a reader sees, with its accents. The two letters of ß share one.
pub data Reading { folded: Char, boundary: Boundary, span: Span }

// What `read_all` returns, for claims.
pub spec fn readings(text: Str) -> [Reading] { known_readings(text) else [] }

// To a proof, this is none if the call doesn't return.
fn known_readings(text: Str) -> List<Reading>? { read_all(text) }

// Neighbors are the same character, or one comes after the other.
pub spec fn are_in_order(spans: [Span]) -> Bool {
  (every span in spans { span.start <= span.end }) and every j in 0..spans.size, i in 0..j {
    spans[i] == spans[j] or spans[i].end <= spans[j].start
  }
}

pub fn read_all(text: Str) -> List<Reading> {
  claim result.size == 0 or result[0].boundary is :gap
  claim are_in_order(result.map(reading => reading.span))

  var reader = Reader {}
  reader.letters.reserve(text.size)
  if text.is_ascii() {
    for at, byte in text.bytes {
      invariant reader.is_at(at, at)

      reader.read(ascii_meanings[byte], Span { start: at, end: at + 1 })
    }
  } else {
    replaced = characters.with_stand_ins(text)
    var at: Size = 0
    for character in unicode.graphemes(if replaced is some(other) { other[..] } else { text }) {
      invariant reader.is_at(at, at)

      span = Span { start: at, end: at + character.size }
      if character.size == 1 {
        reader.read(ascii_meanings[character[0]], span)
      } else {
        characters.each_meaning(character, meaning => {
          invariant reader.is_at(at, span.end)

          reader.read(meaning, span)
        })
      }

      at = span.end
    }
  }

  take reader.letters
}

table is_change(before: Shape, after: Shape) -> Bool {
  :capital   | :capital or :small => false
  :small     | :small             => false
  :digit     | :digit             => false
  :ideograph | :ideograph         => false
  _          | _                  => true
}

// `previous` is the shape of the last letter, or none after a gap.
pub fn boundary_after(previous: Shape?, shape: Shape) -> Boundary {
  before = previous else return :gap
  if is_change(before, shape) { :change } else { :inside_word }
}

type Reader {
  letters: List<Reading> = [],
  previous: Shape? = none,
  // The last letter is Armenian's ե, and no gap or apostrophe has come since.
  is_after_ech: Bool = false,
}

// It has read everything before the character from `start` to `end`, and perhaps some of that.
spec fn Reader.is_at(self, start: Int, end: Int) -> Bool {
  (if @letters.size == 0 { @previous is none } else { @letters[0].boundary is :gap })
    and (every letter in @letters {
      letter.span.start <= letter.span.end
        and ((letter.span.start == start and letter.span.end == end) or letter.span.end <= start)
    })
    and every j in 0..@letters.size, i in 0..j {
      @letters[i].span == @letters[j].span or @letters[i].span.end <= @letters[j].span.start
    }
}

inline fn Reader.add(edit self, folded: Char, shape: Shape, span: Span) {
  @letters.push(Reading { folded, boundary: boundary_after(@previous, shape), span })
  @previous = shape
  @is_after_ech = folded == 'ե'
}

inline fn Reader.pass_gap(edit self) {
  @previous = none
  @is_after_ech = false
}

// Only a capital starts a word after an apostrophe, so "O'Hare" has two words and "Peet's" has one.
fn Reader.pass_apostrophe(edit self) {
  if @previous is not none { @previous = :small }
  @is_after_ech = false
}

inline fn Reader.read(edit self, meaning: Meaning, span: Span) {
  match meaning {
    // և decomposes to the classical spelling եւ, but Armenia now writes եվ.
    :letter('ւ', shape) if @is_after_ech => @add('վ', shape, span)
    :letter(folded, shape) => @add(folded, shape, span)
    :apostrophe => @pass_apostrophe()
    :gap => @pass_gap()
  }
}

// What a character does wherever it stands, so long as no `:unusual` one is beside it. An unusual
// one joins its neighbor, as an accent does, or holds several letters, or is ignored.
// Armenian's `:yiwn`, ւ, is a letter like any other unless it comes after ե.
pub type Role = letter(Char, Shape) | yiwn(Shape) | gap | apostrophe | unusual

pub fn role_of(written: Char) -> Role {
  meaning = characters.sole_meaning(written) else return :unusual
  match meaning {
    :letter('ւ', shape) => :yiwn(shape)
    :letter(folded, shape) => :letter(folded, shape)
    :apostrophe => :apostrophe
    :gap => :gap
  }
}
