// Says which letters a text has, without case, accents or punctuation. It reads any text, slowly.
// letters.stet makes its table by this, and falls back on it.

import text_search { Span }
import unicode
import ./east_asian

// What comes just before a letter. A `gap` is a space, punctuation or the start of the text. A
// `change` starts a word without a gap, as in "easyJet", "UA901" and "羽田エアポート".
pub type Boundary = inside_word | change | gap

// `span` is the character that a reader sees, with its accents. The two letters of ß share one.
pub data Reading { folded: Char, boundary: Boundary, span: Span }

// What `read_all` returns, for claims.
pub spec fn readings(text: Str) -> [Reading] { known_readings(text) else [] }

// To a proof, this is none if the call doesn't return.
fn known_readings(text: Str) -> List<Reading>? { read_all(text) }

// Neighbors are the same character, or one comes after the other.
pub spec fn are_in_order(spans: [Span]) -> Bool {
  (every span in spans { span.start <= span.end }) and every j in 0..spans.size, i in 0..j {
    spans[i] == spans[j] or spans[i].end <= spans[j].start
  }
}

pub fn read_all(text: Str) -> List<Reading> {
  claim result.size == 0 or result[0].boundary is :gap
  claim are_in_order(result.map(reading => reading.span))

  var reader = Reader {}
  reader.letters.reserve(text.size)
  if text.is_ascii() {
    for at, byte in text.bytes {
      invariant reader.is_at(at, at)

      reader.read_ascii(byte, at)
    }
  } else {
    replaced = with_stand_ins(text)
    var at: Size = 0
    for character in unicode.graphemes(if replaced is some(other) { other[..] } else { text }) {
      invariant reader.is_at(at, at)

      if character.size == 1 {
        reader.read_ascii(character[0], at)
      } else {
        reader.read(character, at)
      }

      at += character.size
    }
  }

  take reader.letters
}

// Unicode's category for a character isn't always what a traveler takes it for. Such a one is read
// as another that has the right category. That has as many bytes, so the spans fit the text itself.
table stand_in(char: Char) -> Char? {
  // The emoji ℹ is classed as a letter, and decomposes to i.
  '\u{2139}'               => '✈'
  // The voicing marks ゛ and ゜ are accents that are classed as symbols. This is a zero-width
  // space.
  '\u{309b}' or '\u{309c}' => '\u{200b}'
  else                     => none
}

// Returns none if the text needs none, which saves copying it.
fn with_stand_ins(text: Str) -> Text? {
  if text.chars.all(char => stand_in(char) is none) { return none }

  var replaced = ""
  for char in text.chars { replaced.push_char(stand_in(char) else char) }
  replaced
}

pub type Shape = capital | small | digit | ideograph

table is_change(before: Shape, after: Shape) -> Bool {
  :capital   | :capital or :small => false
  :small     | :small             => false
  :digit     | :digit             => false
  :ideograph | :ideograph         => false
  _          | _                  => true
}

// `previous` is the shape of the last letter, or none after a gap.
pub fn boundary_after(previous: Shape?, shape: Shape) -> Boundary {
  before = previous else return :gap
  if is_change(before, shape) { :change } else { :inside_word }
}

type Reader {
  letters: List<Reading> = [],
  previous: Shape? = none,
  // The last letter is Armenian's ե, and no gap or apostrophe has come since.
  is_after_ech: Bool = false,
}

// It has read everything before the character from `start` to `end`, and perhaps some of that.
spec fn Reader.is_at(self, start: Int, end: Int) -> Bool {
  (if @letters.size == 0 { @previous is none } else { @letters[0].boundary is :gap })
    and (every letter in @letters {
      letter.span.start <= letter.span.end
        and ((letter.span.start == start and letter.span.end == end) or letter.span.end <= start)
    })
    and every j in 0..@letters.size, i in 0..j {
      @letters[i].span == @letters[j].span or @letters[i].span.end <= @letters[j].span.start
    }
}

inline fn Reader.add(edit self, folded: Char, shape: Shape, span: Span) {
  @letters.push(Reading { folded, boundary: boundary_after(@previous, shape), span })
  @previous = shape
  @is_after_ech = folded == 'ե'
}

inline fn Reader.pass_gap(edit self) {
  @previous = none
  @is_after_ech = false
}

// Only a capital starts a word after an apostrophe, so "O'Hare" has two words and "Peet's" has one.
fn Reader.pass_apostrophe(edit self) {
  if @previous is not none { @previous = :small }
  @is_after_ech = false
}

inline fn Reader.read_ascii(edit self, byte: u8, at: Size) {
  span = Span { start: at, end: at + 1 }
  match byte {
    'a'..='z' => @add(Char(byte), :small, span)
    'A'..='Z' => @add(Char(byte.lower_ascii()), :capital, span)
    '0'..='9' => @add(Char(byte), :digit, span)
    '\'' => @pass_apostrophe()
    else => @pass_gap()
  }
}

// Reads one character as a reader sees it, which may hold several letters or none.
fn Reader.read(edit self, character: Str, at: Size) {
  claim if (old self).is_at(at, at) { @is_at(at + character.size, at + character.size) }

  (first, _) = character.decode_char(0) else panic("a grapheme is never empty")

  // This comes before decomposing, which would turn ™ into the letters TM.
  if unicode.is_punctuation_or_symbol(first) {
    is_apostrophe = first is '‘' | '’' or (first == '\'' and starts_with_ignored(character[1..]))
    if is_apostrophe { @pass_apostrophe() } else { @pass_gap() }
    return
  }

  span = Span { start: at, end: at + character.size }
  shape: Shape = if unicode.is_upper(first) { :capital } else { :small }
  spec was_there = @is_at(at, at)
  for part in without_case_or_accents(character).chars {
    invariant if was_there { @is_at(at, span.end) }

    if is_ignored(part) { continue }
    if part is '\'' | 'ʾ' | 'ʿ' {
      @pass_apostrophe()
    } else if unicode.digit_value(part) is some(value) {
      @add(Char(u8('0' + value)), :digit, span)
    } else if is_gap(part) {
      @pass_gap()
    } else if part == 'ւ' and @is_after_ech {
      // և decomposes to the classical spelling եւ, but Armenia now writes եվ.
      @add('վ', shape, span)
    } else if keys_for(part) is some(keys) {
      for key in keys.chars {
        invariant if was_there { @is_at(at, span.end) }

        @add(key, shape, span)
      }
    } else {
      @add(part, if unicode.script(part) is :han { :ideograph } else { shape }, span)
    }
  }
}

fn without_case_or_accents(character: Str) -> Text {
  text_search.fold(unicode.fold_simple(unicode.nfkd(character)))
}

// Returns what to compare in place of a letter, or none if it stands for itself. `text_search.fold`
// treats these as letters of their own, but a traveler may not be able to type them, or not bother.
fn keys_for(part: Char) -> Text? {
  match part {
    'й' => "и"
    'þ' => "th"
    'ة' => "ه"
    // Persian's ۀ decomposes to this and a hamza, though it looks like ه with one.
    '\u{6d5}' => "ه"
    // Malayalam's chillus were once written this way, and then a joiner. Many names still are.
    'ൺ' => "ണ്"
    'ൻ' => "ന്"
    'ർ' => "ര്"
    'ൽ' => "ല്"
    'ൾ' => "ള്"
    'ൿ' => "ക്"
    'ൔ' => "മ്"
    'ൕ' => "യ്"
    'ൖ' => "ഴ്"
    else => east_asian.keys_for(part)
  }
}

// Accents and invisible characters, such as a soft hyphen, neither match nor split a word.
fn is_ignored(part: Char) -> Bool { is_accent(part) or unicode.is_default_ignorable(part) }

fn starts_with_ignored(text: Str) -> Bool {
  (first, _) = text.decode_char(0) else return false
  without_case_or_accents("{first}").chars.all(is_ignored)
}

// `text_search.fold` only drops the common ones. A mark is `:inherited` if several scripts share
// it, as the two kana share their voicing marks. In other scripts, such as Hindi's, marks spell the
// word, apart from the nukta.
fn is_accent(part: Char) -> Bool {
  unicode.category(part) is :nonspacing_mark | :enclosing_mark
    and (unicode.script(part) is :inherited | :cyrillic | :hebrew | :arabic or is_nukta(part))
}

// People put this dot in or leave it out as they please. These are the marks that Unicode names or
// classes (by Indic_Syllabic_Category) as one, which the unicode package has no table for.
fn is_nukta(mark: Char) -> Bool {
  match Int(mark) {
    // Devanagari, Bengali, Gurmukhi, Gujarati, Odia, Telugu and Kannada
    0x93c | 0x9bc | 0xa3c | 0xabc | 0xafd..=0xaff | 0xb3c | 0xc3c | 0xcbc => true
    // Tibetan, Balinese, Batak, Lepcha, Javanese and Adlam
    0xf39 | 0x1b34 | 0x1be6 | 0x1c37 | 0xa9b3 | 0x1e94a => true
    // Kharoshthi, Kaithi, Mahajani, Sharada, Khojki, Khudawadi and Grantha
    0x10a38..=0x10a3a | 0x110ba | 0x11173 | 0x111ca | 0x11236 | 0x112e9 | 0x1133b | 0x1133c => true
    // Newa, Tirhuta, Siddham, Takri, Dogra, Dives Akuru, Masaram Gondi and Kawi
    0x11446 | 0x114c3 | 0x115c0 | 0x116b7 | 0x1183a | 0x11943 | 0x11d42 | 0x11f5a => true
    else => false
  }
}

fn is_gap(part: Char) -> Bool {
  part == ' ' or not unicode.is_printable(part) or unicode.is_punctuation_or_symbol(part)
}

// What a character does wherever it stands, so long as no `:unusual` one is beside it. An unusual
// one joins its neighbor, as an accent does, or holds several letters, or is ignored.
// Armenian's `:yiwn`, ւ, is a letter like any other unless it comes after ե.
pub type Role = letter(Char, Shape) | yiwn(Shape) | gap | apostrophe | unusual

pub fn role_of(written: Char) -> Role {
  char = stand_in(written) else written
  if unicode.grapheme_count("a{char}{char}a") != 4 { return :unusual }

  // Only a gap loses track of the digit, and only an apostrophe changes it without adding a letter.
  var reader = Reader { previous: :digit }
  if Int(char) < 0x80 { reader.read_ascii(u8(Int(char)), 0) } else { reader.read("{char}", 0) }
  match (reader.letters[..], reader.previous) {
    ([], none) => :gap
    ([], some(:small)) => :apostrophe
    ([only], some(shape)) if only.folded == 'ւ' => :yiwn(shape)
    ([only], some(shape)) if unicode.nfkd("{char}").char_list().all(part => is_plain(part)) =>
      :letter(only.folded, shape)
    else => :unusual
  }
}

// Some characters hold a gap or an apostrophe beside their letter, as ŉ does.
fn is_plain(part: Char) -> Bool {
  not text_search.fold("{part}").char_list().any(folded => is_gap(folded))
}
