// The plain version's own reading of text, written from NOTES.md. It calls neither the package nor
// Unicode's tables, so it knows only the characters that are listed here.

import typeahead { Span }

// `span` is the character that it's part of, with that character's marks.
pub data Letter { char: Char, span: Span, starts_word: Bool, follows_gap: Bool }

type Sort = gap | apostrophe | invisible | upper | lower | digit | han

pub fn letters(text: Str) -> List<Letter> {
  var found = List<Letter>(), before = Sort.gap, last_plain = ""
  for span in characters(text) {
    written = text[span.start..span.end].char_list()
    (plain, sort) = describe(written[0])
    base: Text = if last_plain == "ե" and plain == "ւ" { "վ" } else { plain }
    if sort is not :invisible { last_plain = plain }

    match sort {
      :gap => before = :gap
      :apostrophe => if before is not :gap { before = :lower }
      :invisible => {}
      :upper | :lower | :digit | :han => {
        for char in base.char_list() + written[1..].filter(part => not is_accent(part)) {
          starts_word = sort != before and not (before is :upper and sort is :lower)
          found.push(Letter { char, span, starts_word, follows_gap: before is :gap })
          before = sort
        }
      }
    }
  }

  found
}

pub fn fold(text: Str) -> List<Char> { letters(text).map(letter => letter.char) }

// Cuts the text before each character that isn't a mark on the one before it, or joined to it.
pub fn characters(text: Str) -> List<Span> {
  var spans = List<Span>(), start: Size = 0
  for char in text.chars {
    end = start + char.utf8_size()
    if is_accent(char) or is_letter_mark(char) or is_joined(text[..start], char) {
      spans[spans.size - 1].end = end
    } else {
      spans.push(Span { start, end })
    }

    start = end
  }

  spans
}

// Malayalam's virama joins two consonants in one syllable.
fn is_joined(before: Str, char: Char) -> Bool {
  char is 'ക'..='ഹ' and before.trim_suffix("\u{200d}").ends_with("\u{d4d}")
}

// The last three are invisible, but they stay with their character as an accent does.
fn is_accent(char: Char) -> Bool {
  char is '\u{301}' | '\u{306}' | '\u{3099}' | '\u{64e}' | '\u{654}' | '\u{93c}'
    or char is '\u{200c}' | '\u{200d}' | '\u{fe0f}'
}

// These are two of Hindi's vowel signs, its nasal dot, two of Thai's tones, and a vowel sign and
// the virama of Malayalam.
fn is_letter_mark(char: Char) -> Bool {
  char is '\u{93e}' | '\u{94b}' | '\u{902}' | '\u{e48}' | '\u{e49}' | '\u{d3f}' | '\u{d4d}'
}

// Each group is the plain letters, and then the characters that are read as them.
fn readings(groups: Str) -> Map<Char, Text> {
  Map.of_pairs(groups.words().list().flat_map(group => {
    (plain, written) = group.cut(':')
    (written else panic("a group has a colon")).char_list().map(char => (char, "{plain}"))
  }))
}

const capitals = readings("a:ÁＡ o:Ø ae:Æ th:Þ i:İ и:Й е:Ё σ:Σ ե:Ե ւ:Ւ վ:Վ")

const small_letters = readings(
  "a:áãâａ e:éế i:íı o:öøố u:ü ss:ß ae:æ th:þ fi:ﬁ и:й ه:ة\u{6c0}\u{6d5} е:ё σ:σς ग:ग\u{95a} व:व ー:ー カ:ガ キ:ギ ク:グㇰ ケ:ゲ コ:ゴ"
    + " サ:ザ シ:ジ ス:ズ セ:ゼ ソ:ゾ タ:ダ チ:ヂ ツ:ヅッっつｯ テ:デ ト:ドとどﾄ ハ:バパ ヒ:ビピ フ:ブプ ヘ:ベペ ホ:ボポ"
    + " ア:ァ イ:ィ ウ:ゥ エ:ェ オ:ォ ヤ:ャ ユ:ュ ヨ:ョょよｮﾖ ワ:ヮ"
    + " ന്:\u{d7b} ര്:\u{d7c} മ്:\u{d54} եվ:և ե:ե ւ:ւ վ:վ ո:ո"
)

fn describe(written: Char) -> (Text, Sort) {
  if capitals.get(written) is some(plain) { return (plain, :upper) }
  if small_letters.get(written) is some(plain) { return (plain, :lower) }

  match written {
    'a'..='z' | 'а'..='я' | 'ا'..='ي' | 'ァ'..='ン' | 'ㄱ' | 'ㅏ' | 'қ' | 'ม' | 'ക'..='ഹ' =>
      ("{written}", :lower)
    'A'..='Z' | 'А'..='Я' => ("{shifted(written, 32)}", :upper)
    '0'..='9' => ("{written}", :digit)
    '٠'..='٩' => ("{Int(written) - Int('٠')}", :digit)
    '가'..='힣' => (korean_keys(Int(written) - Int('가')), :lower)
    '一'..='\u{9fff}' | '\u{20000}'..='\u{2a6df}' => ("{written}", :han)
    '\'' | '‘' | '’' | 'ʻ' | 'ʼ' | 'ʾ' | 'ʿ' => ("", :apostrophe)
    '\u{ad}' | '\u{200b}' | '\u{200f}' | '\u{feff}' => ("", :invisible)
    '\u{309b}' | '\u{309c}' => ("", :invisible)
    '\0'..='\u{7f}' | '–' | '™' | '✈' | '\u{2139}' => ("", :gap)
    else => panic("the plain version doesn't know this character")
  }
}

fn shifted(char: Char, by: Int) -> Char { Char.of(u32(Int(char) + by)) else panic("it's a letter") }

fn keys(list: Str) -> List<Text> { list.split('|').map(piece => "{piece}") }

const initials = keys("ㄱ|ㄲ|ㄴ|ㄷ|ㄸ|ㄹ|ㅁ|ㅂ|ㅃ|ㅅ|ㅆ|ㅇ|ㅈ|ㅉ|ㅊ|ㅋ|ㅌ|ㅍ|ㅎ")
const vowels = keys("ㅏ|ㅐ|ㅑ|ㅒ|ㅓ|ㅔ|ㅕ|ㅖ|ㅗ|ㅗㅏ|ㅗㅐ|ㅗㅣ|ㅛ|ㅜ|ㅜㅓ|ㅜㅔ|ㅜㅣ|ㅠ|ㅡ|ㅡㅣ|ㅣ")

const finals = keys(
  "|ㄱ|ㄲ|ㄱㅅ|ㄴ|ㄴㅈ|ㄴㅎ|ㄷ|ㄹ|ㄹㄱ|ㄹㅁ|ㄹㅂ|ㄹㅅ|ㄹㅌ|ㄹㅍ|ㄹㅎ|ㅁ|ㅂ|ㅂㅅ|ㅅ|ㅆ|ㅇ|ㅈ|ㅊ|ㅋ|ㅌ|ㅍ|ㅎ"
)

fn korean_keys(syllable: Int) -> Text {
  initials[syllable / (21 * 28)] + vowels[syllable / 28 % 21] + finals[syllable % 28]
}
