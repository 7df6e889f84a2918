// What generated texts are made of. Each alphabet has few letters, so that matches, ties and shared
// codes are common.

pub fn pieces(list: Str) -> List<Text> { list.split('|').map(piece => "{piece}") }

pub const usual = pieces("a|a|A|b|b|B|s|n|á|Á|a\u{301}|ß|я|Я|東|0|1| | |-")

// я, 丏 and 𠀏 share a tag, as и and 丸 do. б shares a column of the sieve with q and 1.
const lookalikes = pieces("a|я|я|丏|丏|𠀏|и|й|丸|б|q|1| ")

const unusual = pieces(
  "a|Ａ|e|æ|Æ|f|i|ﬁ|İ|ı|o|Ø|Σ|ς|и|Й|и\u{306}|Ё|ب|ب\u{64e}|1|١|ト|ど|ﾄ|ト\u{3099}|ー|가|각|괅|ㄱ|ㅏ|ग|गो|वा"
    + "|東|'|’|\u{ad}| |–|™|✈|\t"
)

// Some of these are read alike, and some only look alike.
const variants = pieces(
  "t|T|h|þ|Þ|ة|ه| |'|‘|ʻ|ʼ|ʾ|ʿ|\u{200b}|\u{200f}|\u{feff}|к|қ|ग|गं|ม|ม่|ม้|ょ|よ|ｮ|ヨ|ㇰ|ク|ग\u{93c}|\u{95a}"
    + "|'\u{301}|'\u{200c}|ه\u{200c}"
)

pub const kana = pieces("き|ト|ー|東|a| |ょ|よ|ョ|ｮ|っ|ッ|ツ|ㇰ|ク")

// In each alphabet, = joins the correct ways to write one thing.
pub const alike = [
  ways("\u{d7b}=ന്\u{200d}=ന്|\u{d7c}=ര്\u{200d}=ര്|\u{d54}=മ്\u{200d}=മ്|ന|മ|നി| "),
  ways("և=եւ=եվ=ե\u{ad}ւ|Եւ=Եվ|ԵՒ=ԵՎ|ե|Ե|ւ|Ւ|վ|ո|'| "),
  ways("\u{6c0}=\u{647}\u{654}=\u{6d5}\u{654}=\u{647}=\u{6d5}|ب|د| "),
  ways("\u{2139}\u{fe0f}=\u{2139}=✈= |i|I|n"),
  ways("グ=ク\u{3099}=ク\u{309b}|パ=ハ\u{309c}|=\u{309b}=\u{309c}|ア|東| "),
]

fn ways(list: Str) -> List<List<Text>> {
  list.split('|').map(thing => thing.split('=').map(way => "{way}"))
}

const every_way = alike.flat_map(things => things.flat_map(thing => copy thing))

pub const every_alphabet = [usual, lookalikes, unusual, variants, every_way]
