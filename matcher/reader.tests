import unicode

// Shows the letters, with a space for each gap and a dot for each other start of a word.
fn words(text: Str) -> Text {
  var shown = ""
  for letter in read_all(text) {
    if letter.boundary is :gap and not shown.is_empty() { shown.push(' ') }
    if letter.boundary is :change { shown.push('.') }
    shown.push_char(letter.folded)
  }

  shown
}

fn folded(text: Str) -> List<Char> { read_all(text).map(letter => letter.folded) }

fn sources(text: Str) -> List<Text> {
  read_all(text).map(letter => "{text[letter.span.start..letter.span.end]}")
}

fn chars_in(ranges: [(Int, Int)]) -> List<Char> {
  ranges.flat_map(((first, last)) => {
    List.filled_by(last - first + 1, i => first + i).filter_map(code => Char.of(u32(code)))
  })
}

test words {
  ""                     => ""
  " -&- "                => ""
  "San Francisco"        => "san francisco"
  "São Paulo–Guarulhos"  => "sao paulo guarulhos"
  "Zu\u{308}rich"        => "zurich"
  "Łódź, Ærø, Gießen"    => "lodz aero giessen"
  "ÞÓR Alþingi aÞ"       => "thor althingi a.th"
  "İSTANBUL Diyarbakır"  => "istanbul diyarbakir"
  "Đà Nẵng"              => "da nang"
  "Αθήνας"               => "αθηνασ"
  "Шереме́тьево"          => "шереметьево"
  "أبو ظَبي"              => "ابو ظبي"
  "ＳＦＯ"               => "sfo"
  "EK٢٠١"                => "ek.201"
  "easyJet"              => "easy.jet"
  "O'Hare, Peet’s"       => "o.hare peets"
  "ᾳ"                    => "αι"
  "Hawaiʻi"              => "hawaii"
  "H&M™ ✈️"              => "h m"
  "Flug\u{ad}hafen"      => "flughafen"
  "New\u{a0}York\r\nJFK" => "new york jfk"
  "成田エリア"           => "成田.エリア"
}

test "a letter's span is the whole character that it came from" {
  expect sources("a-É") == ["a", "É"]
  expect sources("e\u{301}ß") == ["e\u{301}", "ß", "ß"]
  expect sources("गोवा") == ["गो", "गो", "वा", "वा"]
}

test "no character's case or composition changes its letters" {
  for code in 0..0x1f000 {
    char = Char.of(u32(code)) else continue
    text = "{char}"
    for other in ["{unicode.upper_char(char)}", "{unicode.lower_char(char)}", unicode.nfd(text)] {
      if other != text { expect (code, folded(other)) == (code, folded(text)) }
    }
  }
}

test "every accented Latin, Greek or Cyrillic letter reads as its plain one" {
  for code in 0..0x2200 {
    char = Char.of(u32(code)) else continue
    if unicode.script(char) is not (:latin | :greek | :cyrillic) { continue }

    // Greek's iota subscript is a letter, which its capitals write in full.
    parts = unicode.nfd("{char}").char_list()
    if not parts.has('\u{345}') {
      expect (code, folded("{char}")) == (code, folded("{parts[0]}"))
    }
  }
}

// Each Arabic letter that has a hamza or a madda built in, and the letter that it shows under that.
const marked_arabic = "\u{622}\u{623}\u{624}\u{625}\u{626}\u{6c0}\u{6c2}\u{6d3}".char_list()
const unmarked_arabic = "\u{627}\u{627}\u{648}\u{627}\u{64a}\u{647}\u{6c1}\u{6d2}".char_list()

test "every Arabic letter with a hamza or a madda reads as the one that it shows, in every form" {
  for char in chars_in([(0, 0x1ffff)]) {
    if unicode.script(char) is not :arabic { continue }
    if unicode.nfd("{char}") != "{char}" { expect marked_arabic.has(char) }

    // This undoes a presentation form or a ligature.
    for part in unicode.nfkc("{char}").chars {
      at = marked_arabic.find(part) else continue
      shown = unicode.nfkc("{char}").replace("{part}", "{unmarked_arabic[at]}")
      expect (char, folded("{char}")) == (char, folded(shown))
    }
  }
}

// Unicode's blocks of diacritical marks, and then those that hold Cyrillic's, Hebrew's, Arabic's
// and kana's marks. The rest are rare marks that several scripts share, such as Vedic and musical
// ones.
const blocks_with_accents = [
  (0x300, 0x36f),
  (0x1ab0, 0x1aff),
  (0x1dc0, 0x1dff),
  (0x20d0, 0x20ff),
  (0xfe20, 0xfe2f),
  (0x400, 0x4ff),
  (0x2de0, 0x2dff),
  (0xa640, 0xa69f),
  (0x1e030, 0x1e08f),
  (0x590, 0x6ff),
  (0x870, 0x8ff),
  (0xfb1d, 0xfb4f),
  (0x10ec0, 0x10eff),
  (0x3040, 0x30ff),
  (0x951, 0x954),
  (0x1cd0, 0x1ce0),
  (0x1ce2, 0x1cf4),
  (0x1cf8, 0x1cf9),
  (0x302a, 0x302d),
  (0x101fd, 0x101fd),
  (0x102e0, 0x102e0),
  (0x1133b, 0x1133b),
  (0x1cf00, 0x1cf46),
  (0x1d167, 0x1d169),
  (0x1d17b, 0x1d1ad),
]

// Normalizing sorts marks by their combining class, and the nukta's comes between those of these
// two. Burmese's dot below has that class too, but is a tone.
fn has_nukta_class(mark: Char) -> Bool {
  (lower, higher) = ('\u{16ff0}', '\u{3099}')
  mark != lower
    and mark != higher
    and unicode.nfd("{higher}{mark}{lower}") == "{lower}{mark}{higher}"
}

// The rest are Gujarati's other three, and Tibetan's, Kharoshthi's and Kawi's.
fn is_any_nukta(mark: Char) -> Bool {
  (has_nukta_class(mark) and mark != '\u{1037}')
    or Int(mark) is 0xafd..=0xaff | 0xf39 | 0x10a38..=0x10a3a | 0x11f5a
}

fn marks_in(ranges: [(Int, Int)]) -> List<Char> {
  chars_in(ranges).filter(char => unicode.category(char).label.starts_with("M"))
}

fn accents() -> List<Char> {
  marks_in(blocks_with_accents).filter(mark => mark != '\u{345}')
    + marks_in([(0, 0x1ffff)]).filter(is_any_nukta)
}

test "no accent is a letter or splits a word, and each is highlighted with its letter" {
  for mark in accents() {
    expect (Int(mark), words("a{mark}b {mark}")) == (Int(mark), "ab")
    expect sources("a{mark}b") == ["a{mark}", "b"]
  }
}

test "the vowel signs of Hindi and Thai aren't accents" {
  for sign in "ािीुूृेैोौัิีึืุู".chars { expect folded("a{sign}") == ['a', sign] }
}

test "every other mark is a letter, as Thai's tones and Hindi's virama are" {
  ignored = Set.of(accents() + invisibles)
  for mark in marks_in([(0, 0x1ffff)]) {
    // The iota subscript is read as ι.
    if ignored.has(mark) or mark == '\u{345}' { continue }

    expect (Int(mark), folded("a{mark}")) == (Int(mark), unicode.nfkd("a{mark}").char_list())
  }
}

// Unicode doesn't decompose these, and yet they're read as other letters, or as none.
const respelled = "æðøßþđħıĸłŋœŧƀɓƃɔƈɖɗƌǝəɛƒɠɣɩɨƙƚɲƞɵƥʃƭʈʊʋƴƶʒǥȥⱥȼⱦʉʌɇɉɋɍɏґة\u{6d5}ىکیـ"

test "those letters are read as their plain spellings, in either case" {
  plain = "aedossthdhiklnoetbbbocdddeeefggiiklnnopsttuvyzzgzactuvejqryгههيكي"
  expect folded(each(respelled, unicode.upper(respelled))) == plain.char_list()
}

// Every kana that Unicode calls small, in hiragana, katakana and half-width, and the large ones.
const small_kana = "ぁぃぅぇぉっゃゅょゎゕゖ\u{1b132}\u{1b150}\u{1b151}\u{1b152}"
  + "ァィゥェォッャュョヮヵヶ\u{1b155}\u{1b164}\u{1b165}\u{1b166}\u{1b167}"
  + "ㇰㇱㇲㇳㇴㇵㇶㇷㇸㇹㇺㇻㇼㇽㇾㇿｧｨｩｪｫｬｭｮｯ"

const large_kana = "あいうえおつやゆよわかけこゐゑを"
  + "アイウエオツヤユヨワカケコヰヱヲン"
  + "クシストヌハヒフヘホムラリルレロｱｲｳｴｵﾔﾕﾖﾂ"

test "every small kana is read as its large one" { expect words(small_kana) == words(large_kana) }

// Every letter that Unicode calls a chillu, and the consonants that they're the final forms of.
const chillus = chars_in([(0xd54, 0xd56), (0xd7a, 0xd7f)])
const chillu_consonants = "മയഴണനരലളക".char_list()

test "every chillu is read as its consonant and a virama, as its older form is" {
  for at, chillu in chillus {
    plain = "{chillu_consonants[at]}\u{d4d}"
    for form in ["{chillu}", "{plain}\u{200d}"] {
      expect words("{form} അ{form}മ {form}1") == "{plain} അ{plain}മ {plain}.1"
      expect sources(form) == [form, form]
    }
  }
}

test "every other letter is read as itself, as қ and ー are" {
  others =
    Set.of(respelled.char_list() + small_kana.char_list() + chillus + apostrophes + invisibles)
  for char in chars_in([(0, 0x1ffff)]) {
    letter = unicode.fold_char(char)
    if not unicode.is_letter(char) or others.has(letter) { continue }

    // Those that decompose, Korean and hiragana have tests of their own.
    if unicode.nfkd("{char}") != "{char}" or unicode.script(char) is :hangul | :hiragana {
      continue
    }

    expect (char, folded("{char}")) == (char, [letter])
  }
}

// Unicode's default ignorable code points, written out so that the reader's source isn't the
// test's.
const invisibles = chars_in([
  (0xad, 0xad),
  (0x34f, 0x34f),
  (0x61c, 0x61c),
  (0x115f, 0x1160),
  (0x17b4, 0x17b5),
  (0x180b, 0x180f),
  (0x200b, 0x200f),
  (0x202a, 0x202e),
  (0x2060, 0x206f),
  (0x3164, 0x3164),
  (0xfe00, 0xfe0f),
  (0xfeff, 0xfeff),
  (0xffa0, 0xffa0),
  (0xfff0, 0xfff8),
  (0x1bca0, 0x1bca3),
  (0x1d173, 0x1d17a),
  (0xe0000, 0xe0fff),
])

test "no invisible character is a letter, or changes where words start" {
  for unseen in invisibles {
    text = "{unseen}a{unseen}b{unseen}C{unseen}D{unseen}1{unseen}2 {unseen}می{unseen}ل"
    expect (Int(unseen), words(text)) == (Int(unseen), "ab.cd.12 ميل")
  }
}

const apostrophes = "'‘’ʻʼʾʿ".char_list()

test "after any apostrophe, a capital starts a word and a small letter doesn't" {
  mark = each(apostrophes)
  expect words("{mark}Ma{mark}an O{mark}Hare O{mark}o {mark}s 1{mark}2") == "maan o.hare oo s 1.2"
}

test "any apostrophe stays one when an accent or an invisible character follows it" {
  mark = each(apostrophes)

  // The last is half-width kana's voicing mark.
  for next in accents() + invisibles + ['\u{ff9e}'] {
    pair = "{mark}{next}"
    expect (Int(next), words("{pair}Ma{pair}an O{pair}Hare")) == (Int(next), "maan o.hare")
  }
}

test "' is a gap when a mark that counts as a letter follows it" {
  expect words("a'{each('\u{93e}', '\u{e48}', '\u{345}')}b") == "a b"
}

test "two Armenian characters are read as they're spelled out, in any case, but եւ is եվ" {
  // The last two ranges are ligatures, such as և and ﬔ.
  armenian = chars_in([(0x531, 0x556), (0x561, 0x586), (0x587, 0x587), (0xfb13, 0xfb17)])
  for first in armenian {
    for second in armenian {
      pair = "{first}{second}"
      expect (pair, folded(pair)) == (pair, unicode.fold_full(pair).replace("եւ", "եվ").char_list())
    }
  }
}

test "ւ is still straight after ե past an accent or an invisible character, but nothing else" {
  for ignored in accents() + invisibles {
    expect (Int(ignored), words("ե{ignored}ւ")) == (Int(ignored), "եվ")
  }

  for between in apostrophes + " -՛✈1a".char_list() {
    expect (between, folded("ե{between}ւ").last()) == (between, some('ւ'))
  }
}

const lone_voicing_marks = ['\u{309b}', '\u{309c}']

test "any other punctuation, symbol, space or control character is a gap" {
  for char in chars_in([(0, 0x1ffff)]) {
    label = unicode.category(char).label
    if not (label[0] is 'P' | 'S' | 'Z' or label == "Cc") { continue }
    if apostrophes.has(char) or lone_voicing_marks.has(char) { continue }

    expect (Int(char), words("a{char}b")) == (Int(char), "a b")
  }
}

test "every emoji but the keycaps' digits is a gap, whatever its category" {
  ranges = unicode.property_ranges("Emoji") else panic("it's one of Unicode's properties")
  for emoji in chars_in(ranges.chunks(2).map(range => (range[0], range[1]))) {
    if emoji.is_digit() { continue }

    for form in ["{emoji}", "{emoji}\u{fe0f}", "{emoji}\u{fe0e}"] {
      expect (form, words("{form}a{form}b{form}")) == (form, "a b")
      expect sources("{form} a") == ["a"]
    }
  }
}

// Arabic's number sign and Malayalam's dot reph join what follows them, and the marks and the
// joiner join what's before.
const neighbors =
  "aA1 '✈クեւന\u{600}\u{d4e}\u{301}\u{3099}\u{ff9e}\u{93e}\u{d4d}\u{200d}".char_list()

// The two have to be as long, since the spans are compared too.
fn expect_read_alike(one: Char, other: Char) {
  for before in neighbors {
    for after in neighbors {
      text = "a{before}{one}{after}a"
      expect (text, read_all(text)) == (text, read_all("a{before}{other}{after}a"))
    }
  }
}

test "ℹ is read as another emoji is, beside every kind of neighbor" {
  expect_read_alike('\u{2139}', '☕')
}

test "a voicing mark by itself is read as a zero-width space is, beside every kind of neighbor" {
  expect_read_alike(each(lone_voicing_marks), '\u{200b}')
}

test "no form of a voicing mark is a letter or splits a word, after any kana" {
  marks = chars_in([(0, 0x1ffff)])
    .filter(char => { unicode.nfkd("{char}").trim() is "\u{3099}" | "\u{309a}" })

  // Each of the two can be combining, by itself or half-width.
  expect marks.size == 6
  for kana in chars_in([(0x3041, 0x3096), (0x30a1, 0x30fa), (0xff66, 0xff9d)]) {
    for mark in marks {
      expect (mark, words("{kana}{mark}ア")) == (mark, words("{kana}ア"))
    }
  }
}

test "every script's digits are read as 0 to 9" {
  digits = chars_in([(0, 0x1ffff)]).filter(char => unicode.category(char).label == "Nd")
  for ten in digits.chunks(10) {
    expect (ten[0], words("a{ten.map(digit => "{digit}").join("")}b")) == (ten[0], "a.0123456789.b")
  }
}

test "after a small letter, only a capital or a Chinese character starts a word" {
  for char in chars_in([(0, 0x1ffff)]) {
    if not unicode.is_letter(char) or unicode.nfkd("{char}") != "{char}" { continue }

    letter = read_all("a{char}").get(1) else continue
    starts_word = unicode.is_upper(char) or unicode.script(char) is :han
    expect (char, letter.boundary) == (char, if starts_word { :change } else { :inside_word })
  }
}

test "ASCII reads the same beside other text" (bytes: List<u8>) {
  var text = ""
  for byte in bytes { text.push_char(Char(byte & 127)) }
  expect read_all(text) == read_all("{text}—")
}

test "any text starts with a word, and its spans are in order" (text: Text) {
  letters = read_all(text)
  expect sources(text).all(source => not source.is_empty())
  if letters.first() is some(first) { expect first.boundary is :gap }
  for i in 1..letters.size {
    expect letters[i - 1].span == letters[i].span
      or letters[i - 1].span.end <= letters[i].span.start
  }
}

const korean_keys = "ㄱㄲㄴㄷㄸㄹㅁㅂㅃㅅㅆㅇㅈㅉㅊㅋㅌㅍㅎㅏㅐㅑㅒㅓㅔㅕㅖㅗㅛㅜㅠㅡㅣ"

test "all that a Korean keyboard can show reads as its keys" {
  keys = folded(korean_keys)
  expect Set.of(keys).size == 33

  // These are letters that stand alone, their half-width forms, and syllables.
  (first, last) = each(('ㄱ', 'ㅣ'), ('\u{ffa1}', '\u{ffdc}'), ('가', '힣'))
  for code in Int(first)..=Int(last) {
    char = Char.of(u32(code)) else continue
    expect (char, folded("{char}").filter(letter => not keys.has(letter))) == (char, [])
  }
}

test "keys that a Korean keyboard joins read as they do apart" {
  joined = folded("ㄳ ㄵ ㄶ ㄺ ㄻ ㄼ ㄽ ㄾ ㄿ ㅀ ㅄ ㅘ ㅙ ㅚ ㅝ ㅞ ㅟ ㅢ")
  expect joined == folded(
    "ㄱㅅ ㄴㅈ ㄴㅎ ㄹㄱ ㄹㅁ ㄹㅂ ㄹㅅ ㄹㅌ ㄹㅍ ㄹㅎ ㅂㅅ ㅗㅏ ㅗㅐ ㅗㅣ ㅜㅓ ㅜㅔ ㅜㅣ ㅡㅣ"
  )
}

test "all hiragana reads as katakana" {
  for code in 0x3040..0x30a0 {
    char = Char.of(u32(code)) else continue
    if unicode.script(char) is not :hiragana { continue }

    scripts = Set.of(folded("{char}").map(letter => unicode.script(letter)))
    expect (char, scripts.keys()) == (char, [:katakana])
  }
}
