// Japanese and Korean keyboards pass through text that isn't yet the name. Comparing the keys that
// are pressed keeps a place listed all the while.

import unicode

// Unicode's Korean vowels and final consonants in order, each as the keys that type it. A consonant
// is shown as a final until the next vowel arrives, so finals are compared as initials.
const first_vowel = 0x1161
const first_final = 0x11a8

const vowels =
  decomposed("ㅏ ㅐ ㅑ ㅒ ㅓ ㅔ ㅕ ㅖ ㅗ ㅗㅏ ㅗㅐ ㅗㅣ ㅛ ㅜ ㅜㅓ ㅜㅔ ㅜㅣ ㅠ ㅡ ㅡㅣ ㅣ")

const finals = decomposed(
  "ㄱ ㄲ ㄱㅅ ㄴ ㄴㅈ ㄴㅎ ㄷ ㄹ ㄹㄱ ㄹㅁ ㄹㅂ ㄹㅅ ㄹㅌ ㄹㅍ ㄹㅎ ㅁ ㅂ ㅂㅅ ㅅ ㅆ ㅇ ㅈ ㅊ ㅋ ㅌ ㅍ ㅎ"
)

fn decomposed(keys: Str) -> List<Text> { keys.words().map(word => unicode.nfkd(word)) }

// Returns what to compare in place of a decomposed letter, or none if it stands for itself.
pub fn keys_for(part: Char) -> Text? {
  code = Int(part)
  if part is 'ぁ'..='ゖ' | 'ゝ' {
    katakana =
      Char.of(u32(code + Int('ァ') - Int('ぁ'))) else panic("every hiragana has a katakana")
    return "{large_kana(katakana) else katakana}"
  }

  if large_kana(part) is some(large) { return "{large}" }

  // Typed alone, ㅀ and ㅄ decompose to old initials, where the other pairs give finals.
  if part == '\u{111a}' { return unicode.nfkd("ㄹㅎ") }
  if part == '\u{1121}' { return unicode.nfkd("ㅂㅅ") }

  if vowels.get(code - first_vowel) is some(keys) { return keys }
  finals.get(code - first_final)
}

// A touch keyboard types the large kana first, and then makes it small.
table large_kana(small: Char) -> Char? {
  'ァ'                       => 'ア'
  'ィ'                       => 'イ'
  'ゥ'                       => 'ウ'
  'ェ'                       => 'エ'
  'ォ'                       => 'オ'
  'ヵ'                       => 'カ'
  'ヶ'                       => 'ケ'
  'ッ'                       => 'ツ'
  'ャ'                       => 'ヤ'
  'ュ'                       => 'ユ'
  'ョ'                       => 'ヨ'
  'ヮ'                       => 'ワ'
  // Ainu adds these.
  'ㇰ'                       => 'ク'
  'ㇱ'                       => 'シ'
  'ㇲ'                       => 'ス'
  'ㇳ'                       => 'ト'
  'ㇴ'                       => 'ヌ'
  'ㇵ'                       => 'ハ'
  'ㇶ'                       => 'ヒ'
  'ㇷ'                       => 'フ'
  'ㇸ'                       => 'ヘ'
  'ㇹ'                       => 'ホ'
  'ㇺ'                       => 'ム'
  'ㇻ'                       => 'ラ'
  'ㇼ'                       => 'リ'
  'ㇽ'                       => 'ル'
  'ㇾ'                       => 'レ'
  'ㇿ'                       => 'ロ'
  // These rare ones are hiragana and then katakana, which few fonts have.
  '\u{1b132}' or '\u{1b155}' => 'コ'
  '\u{1b150}' or '\u{1b164}' => 'ヰ'
  '\u{1b151}' or '\u{1b165}' => 'ヱ'
  '\u{1b152}' or '\u{1b166}' => 'ヲ'
  '\u{1b167}'                => 'ン'
  else                       => none
}
