// The rules for reading a character. `exception` lists the characters that have a rule of their
// own, and `each_meaning` applies that list and then the general rules.

import text_search
import unicode
import ./east_asian

// A word may start where this changes. Only a gap is `:blank`.
pub type Shape = capital | small | digit | ideograph | blank

// A character may have several meanings in a row, as ß has two letters, or none if it's invisible.
// - `:letter`: a letter or a digit, as it's compared
// - `:variable_letter`: one that `letter_after` may change, by what comes before it
// - `:gap`: a space, punctuation or a symbol, which splits words
pub type Meaning = letter(Char, Shape) | variable_letter(Char, Shape) | apostrophe | gap

// - `:spelled`: it's compared as these letters, since a traveler may not be able to type it, or not
//   bother. Case and accents are dropped first, so this covers its other forms too.
// - `:after`: straight after the first of these letters, it's compared as the second.
// - `:stand_in`: Unicode's category for it isn't what a traveler takes it for, so it's replaced
//   before the text is cut into characters. The other has as many bytes, so spans still fit.
type Exception = apostrophe | spelled(Str) | after(Char, Char) | stand_in(Char)

inline table exception(char: Char) -> Exception? {
  '\'' or '‘' or '’' or 'ʻ' or 'ʼ' or 'ʾ' or 'ʿ' => :apostrophe
  'й'                      => :spelled("и")
  'þ'                      => :spelled("th")
  'ة'                      => :spelled("ه")
  // Persian's ۀ decomposes to this and a hamza, though it looks like ه with one.
  '\u{6d5}'                => :spelled("ه")
  // Malayalam's chillus were once written this way, and then a joiner. Many names still are.
  'ൺ'                      => :spelled("ണ്")
  'ൻ'                      => :spelled("ന്")
  'ർ'                      => :spelled("ര്")
  'ൽ'                      => :spelled("ല്")
  'ൾ'                      => :spelled("ള്")
  'ൿ'                      => :spelled("ക്")
  'ൔ'                      => :spelled("മ്")
  'ൕ'                      => :spelled("യ്")
  'ൖ'                      => :spelled("ഴ്")
  // Armenian's և decomposes to the classical spelling եւ, but Armenia now writes եվ.
  'ւ'                      => :after('ե', 'վ')
  // The emoji ℹ is classed as a letter, and decomposes to i.
  '\u{2139}'               => :stand_in('✈')
  // The voicing marks ゛ and ゜ are accents that are classed as symbols. This is a zero-width
  // space.
  '\u{309b}' or '\u{309c}' => :stand_in('\u{200b}')
  else                     => none
}

// Calls `read` with each meaning of one character as a reader sees it, marks and all. The character
// has to come from a text that has its stand-ins.
pub inline fn each_meaning(character: Str, read: fn(Meaning)) {
  (first, size) = character.decode_char(0) else panic("a character is never empty")

  // This comes before decomposing, which would turn ™ into the letters TM.
  if unicode.is_punctuation_or_symbol(first) {
    read(symbol_meaning(first, marks: character[size..]))
    return
  }

  shape: Shape = if unicode.is_upper(first) { :capital } else { :small }
  for part in without_case_or_accents(character).chars {
    if is_ignored(part) { continue }

    if exception(part) is some(:apostrophe) {
      read(:apostrophe)
    } else if exception(part) is some(:spelled(letters)) {
      for letter in letters.chars { read(:letter(letter, shape)) }
    } else if exception(part) is some(:after(_, _)) {
      read(:variable_letter(part, shape))
    } else if unicode.digit_value(part) is some(value) {
      read(:letter(Char(u8('0' + value)), :digit))
    } else if is_gap(part) {
      read(:gap)
    } else if east_asian.keys_for(part) is some(keys) {
      for key in keys.chars { read(:letter(key, shape)) }
    } else {
      read(:letter(part, if unicode.script(part) is :han { :ideograph } else { shape }))
    }
  }
}

// ASCII's apostrophe is a gap if its first mark counts as a letter, though the others aren't.
fn symbol_meaning(symbol: Char, marks: Str) -> Meaning {
  if exception(symbol) is not some(:apostrophe) { return :gap }
  if symbol == '\'' and starts_with_letter_mark(marks) { :gap } else { :apostrophe }
}

fn starts_with_letter_mark(marks: Str) -> Bool {
  (first, _) = marks.decode_char(0) else return false
  not without_case_or_accents("{first}").chars.all(is_ignored)
}

fn without_case_or_accents(character: Str) -> Text {
  text_search.fold(unicode.fold_simple(unicode.nfkd(character)))
}

fn is_gap(part: Char) -> Bool {
  part == ' ' or not unicode.is_printable(part) or unicode.is_punctuation_or_symbol(part)
}

// Accents and invisible characters, such as a soft hyphen, neither match nor split a word.
fn is_ignored(part: Char) -> Bool { is_accent(part) or unicode.is_default_ignorable(part) }

// `text_search.fold` only drops the common ones. A mark is `:inherited` if several scripts share
// it, as the two kana share their voicing marks. In other scripts, such as Hindi's, marks spell the
// word, apart from the nukta.
fn is_accent(part: Char) -> Bool {
  unicode.category(part) is :nonspacing_mark | :enclosing_mark
    and (unicode.script(part) is :inherited | :cyrillic | :hebrew | :arabic or is_nukta(part))
}

// People put this dot in or leave it out as they please. These are the marks that Unicode names or
// classes (by Indic_Syllabic_Category) as one, which the unicode package has no table for.
fn is_nukta(mark: Char) -> Bool {
  match Int(mark) {
    // Devanagari, Bengali, Gurmukhi, Gujarati, Odia, Telugu and Kannada
    0x93c | 0x9bc | 0xa3c | 0xabc | 0xafd..=0xaff | 0xb3c | 0xc3c | 0xcbc => true
    // Tibetan, Balinese, Batak, Lepcha, Javanese and Adlam
    0xf39 | 0x1b34 | 0x1be6 | 0x1c37 | 0xa9b3 | 0x1e94a => true
    // Kharoshthi, Kaithi, Mahajani, Sharada, Khojki, Khudawadi and Grantha
    0x10a38..=0x10a3a | 0x110ba | 0x11173 | 0x111ca | 0x11236 | 0x112e9 | 0x1133b | 0x1133c => true
    // Newa, Tirhuta, Siddham, Takri, Dogra, Dives Akuru, Masaram Gondi and Kawi
    0x11446 | 0x114c3 | 0x115c0 | 0x116b7 | 0x1183a | 0x11943 | 0x11d42 | 0x11f5a => true
    else => false
  }
}

// The rest only applies the rules above.

// Returns what a letter is compared as, given what's straight before it.
pub fn letter_after(before: Char, letter: Char) -> Char {
  if exception(letter) is some(:after(first, other)) and before == first { other } else { letter }
}

inline fn or_stand_in(char: Char) -> Char {
  if exception(char) is some(:stand_in(other)) { other } else { char }
}

// Returns none if the text needs none, which saves copying it.
pub fn with_stand_ins(text: Str) -> Text? {
  if not text.chars.any(char => exception(char) is some(:stand_in(_))) { return none }

  var replaced = ""
  for char in text.chars { replaced.push_char(or_stand_in(char)) }
  replaced
}

fn meanings_of(char: Char) -> List<Meaning> {
  var meanings = List<Meaning>()
  each_meaning("{char}", meaning => meanings.push(meaning))
  meanings
}

// Each of ASCII's characters has just one.
pub const ascii_meanings: List<Meaning> =
  List.filled_by(0x80, code => meanings_of(Char(u8(code)))[0])

// Returns a character's one meaning, for a table. It's none if the character has more or fewer, or
// joins its neighbor as an accent does.
pub fn sole_meaning(written: Char) -> Meaning? {
  char = or_stand_in(written)
  if unicode.grapheme_count("a{char}{char}a") != 4 { return none }

  match meanings_of(char) {
    [only] => only
    // An apostrophe changes nothing after a small letter, as in ẚ.
    [:letter(folded, :small), :apostrophe] => :letter(folded, :small)
    else => none
  }
}
