// Turns text into the letters that are compared, without case, accents or punctuation. Names and
// typed text go through the same function, so they always agree on what a letter is.

import text_search { Span }
import unicode
import ./east_asian

// What comes just before a letter. A `gap` is a space, punctuation or the start of the text. A
// `change` starts a word without a gap, as in "easyJet", "UA901" and "羽田エアポート".
pub type Boundary = inside_word | change | gap

// `span` is the character that a reader sees, with its accents. The two letters of ß share one.
pub data Letter { folded: Char, boundary: Boundary, span: Span }

pub fn Letter.starts_word(self) -> Bool { @boundary is not :inside_word }

pub fn Letter.code_point(self) -> u32 { u32(Int(@folded)) }

pub fn letters_of(text: Str) -> List<Letter> {
  var reader = Reader {}
  reader.letters.reserve(text.size)
  if text.is_ascii() {
    for at, byte in text.bytes { reader.read_ascii(byte, at) }
  } else {
    var at: Size = 0
    for character in unicode.graphemes(text) {
      if character.size == 1 {
        reader.read_ascii(character[0], at)
      } else {
        reader.read(character, at)
      }

      at += character.size
    }
  }

  take reader.letters
}

type Shape = capital | small | digit | ideograph

table is_change(before: Shape, after: Shape) -> Bool {
  :capital   | :capital or :small => false
  :small     | :small             => false
  :digit     | :digit             => false
  :ideograph | :ideograph         => false
  _          | _                  => true
}

// `previous` is the shape of the last letter, or none after a gap.
type Reader { letters: List<Letter> = [], previous: Shape? = none }

inline fn Reader.add(edit self, folded: Char, shape: Shape, span: Span) {
  boundary: Boundary = match @previous {
    none => :gap
    some(before) => if is_change(before, shape) { :change } else { :inside_word }
  }

  @letters.push(Letter { folded, boundary, span })
  @previous = shape
}

// Only a capital starts a word after an apostrophe, so "O'Hare" has two words and "Peet's" has one.
fn Reader.pass_apostrophe(edit self) {
  if @previous is not none { @previous = :small }
}

inline fn Reader.read_ascii(edit self, byte: u8, at: Size) {
  span = Span { start: at, end: at + 1 }
  match byte {
    'a'..='z' => @add(Char(byte), :small, span)
    'A'..='Z' => @add(Char(byte.lower_ascii()), :capital, span)
    '0'..='9' => @add(Char(byte), :digit, span)
    '\'' => @pass_apostrophe()
    else => @previous = none
  }
}

// Reads one character as a reader sees it, which may hold several letters or none.
fn Reader.read(edit self, character: Str, at: Size) {
  (first, _) = character.decode_char(0) else panic("a grapheme is never empty")

  // This comes before decomposing, which would turn ™ into the letters TM.
  if unicode.is_punctuation_or_symbol(first) {
    if first is '‘' | '’' { @pass_apostrophe() } else { @previous = none }
    return
  }

  span = Span { start: at, end: at + character.size }
  shape: Shape = if unicode.is_upper(first) { :capital } else { :small }
  for part in text_search.fold(unicode.fold_simple(unicode.nfkd(character))).chars {
    if is_ignored(part) { continue }
    if part == '\'' {
      @pass_apostrophe()
    } else if unicode.digit_value(part) is some(value) {
      @add(Char(u8('0' + value)), :digit, span)
    } else if is_gap(part) {
      @previous = none
    } else if east_asian.keys_for(part) is some(keys) {
      for key in keys.chars { @add(key, shape, span) }
    } else {
      @add(part, if unicode.script(part) is :han { :ideograph } else { shape }, span)
    }
  }
}

// Kana's accents and invisible characters, such as a soft hyphen, neither match nor split a word.
fn is_ignored(part: Char) -> Bool {
  east_asian.is_voicing_mark(part) or unicode.is_default_ignorable(part)
}

fn is_gap(part: Char) -> Bool {
  part == ' ' or not unicode.is_printable(part) or unicode.is_punctuation_or_symbol(part)
}
