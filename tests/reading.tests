// Examples of how names and typed text are read, by subject.

import typeahead { Directory }
import ./examples {
  airport, featured, forgiving, found, highlighted, names_found, place, places, shop, shops,
}

// Case, accents and other marks.

test "case and accents are ignored on both sides" {
  entries = [airport("GRU", "São Paulo"), airport("ZRH", "Zu\u{308}rich"), shop("Cafe Nero")]
  expect highlighted(entries, "SAOP") == ["[São] [P]aulo"]
  expect highlighted(entries, "zü") == ["[Zu\u{308}]rich"]
  expect highlighted(entries, "CAFÉ") == ["[Cafe] Nero"]
}

test "the mark on й is an accent" {
  name = each("Йорк", "И\u{306}орк", "Иорк")
  expect highlighted([shop(name)], each("иорк", "йорк", "ИОРК", "и\u{306}орк")) == ["[{name}]"]
}

test "a rare accent is ignored like a common one" {
  // Library catalogs write Я as I and A under a tie, which comes in two halves.
  directory =
    Directory([shop("Iaroslavl Gifts"), shop("I\u{fe20}A\u{fe21}roslavl"), shop("Gate 1")])
  expect directory.search("iaroslavl").map(hit => hit.fit) == [:whole_name, :partial]
  expect directory.search("gate 1\u{fe0f}\u{20e3}").map(hit => hit.name) == ["Gate 1"]
}

test "a nukta may be typed or left out" {
  names: List<Text> = ["फ्रैंकफर्ट", "ज़्यूरिख़"]
  expect found(shops(names), each("फ\u{93c}\u{094d}रैंक", "\u{95e}\u{094d}रैंक")) == ["[फ्रैंक]फर्ट 33"]
  expect found(shops(names), "ज्यूरिख") == ["[ज़्यूरिख़] 38 whole_name"]
}

test "Hebrew's vowel points are accents, and are highlighted with their letters" {
  expect found(places(["יְרוּשָׁלַיִם"]), "ירושלים") == ["[יְרוּשָׁלַיִם] 38 whole_name"]
}

test "Thai's tones tell names apart" {
  expect found(shops(["ไม้", "ไม่"]), "ไม่") == ["[ไม่] 18 whole_name"]
}

// Apostrophes, symbols and invisible characters.

test "‘ is an apostrophe, so a small letter after it doesn't start a word" {
  expect found(shops(["Ma‘an", "Amman"]), "an") == ["[A]mma[n] 8", "Ma‘[an] 5"]
}

test "ʾ and ʿ are apostrophes" {
  names: List<Text> = ["Haile Selassie Street", "Ḥāʾil", "Sana'a"]
  expect found(shops(names), "hail") == ["[Ḥā]ʾ[il] 23 whole_name", "[Hail]e Selassie Street 23"]
  expect found(shops(names), "Ṣanʿāʾ") == ["[Sana]'a 23"]
  expect found(shops(names), "ʾʿ") == []
}

test "' is an apostrophe though an invisible character follows it" {
  expect found(shops(["O'\u{200c}hare"]), "hare") == ["O'\u{200c}[hare] 15"]
}

test "an invisible character doesn't split a word" {
  expect found(shops(["Flug\u{200b}hafen"]), "hafen") == ["Flug\u{200b}[hafen] 20"]
}

test "the emoji ℹ️ is a symbol, so it doesn't keep a featured place from the top" {
  emoji = each("\u{2139}\u{fe0f}", "\u{2139}")
  desk = featured(shop("{emoji} Information"))
  entries = places(["Innsbruck", "Indianapolis"]) + [desk]
  expect found(entries, "in") == ["{emoji} [In]formation 13", "[In]nsbruck 13", "[In]dianapolis 13"]
  expect found(entries, "i") == ["{emoji} [I]nformation 8", "[I]nnsbruck 8", "[I]ndianapolis 8"]
  expect found(entries, "information") == ["{emoji} [Information] 58 whole_name"]
  expect found(entries, each("\u{2139}\u{fe0f}", "\u{2139}")) == []
}

// Latin, Cyrillic and Armenian.

test "a character of two letters is highlighted whole, and once" {
  expect highlighted([shop("Gießen")], each("gies", "giess", "gieß")) == ["[Gieß]en"]
}

test "þ is read as th, and is highlighted whole" {
  names: List<Text> = ["Þórshöfn", "Thorshavn"]
  expect found(shops(names), each("thors", "þors")) == ["[Þórs]höfn 28", "[Thors]havn 28"]
  expect found(shops(names), "t") == ["[Þ]órshöfn 8", "[T]horshavn 8"]
}

test "ue or oe for ü or ö needs an alias, or else is a slip" {
  entries = [place("München"), place("Köln", aliases: ["Koeln"])]
  expect found(entries, "muenchen") == []
  expect forgiving(entries, "muenchen") == ["[München] 30 mu(e)nchen"]
  expect found(entries, "koeln") == ["[Koeln] 28 whole_name"]
  expect names_found(entries, "koeln") == ["Köln"]
}

test "a letter that an alphabet adds to Russian's needs an alias" {
  expect highlighted([shop("Қостанай")], "костанай") == []
  expect highlighted([shop("Қостанай", aliases: ["Костанай"])], "кос") == ["[Кос]танай"]
}

test "Yerevan is found with և, եւ or եվ, in either case" {
  entries = places(["Երևան", "ԵՐԵՎԱՆ", "Երեւան"])
  expect found(entries, each("Երևան", "ԵՐԵՎԱՆ", "ԵՐԵՒԱՆ"))
    == ["[Երևան] 33 whole_name", "[ԵՐԵՎԱՆ] 33 whole_name", "[Երեւան] 33 whole_name"]
  expect found(entries, "ԵՐԵՎ") == ["[Երև]ան 23", "[ԵՐԵՎ]ԱՆ 23", "[Երեւ]ան 23"]
}

test "a featured place is lifted by any spelling of և, but not by a near match" {
  entries = [place("Երեւան"), featured(shop("Երևանի Սուրճ"))]
  expect found(entries, "ԵՐԵՎԱՆ") == ["[Երևան]ի Սուրճ 33", "[Երեւան] 33 whole_name"]
  expect forgiving(entries, "երևխան") == ["[Երեւան] 25 երև(խ)ան", "[Երևան]ի Սուրճ 25 երև(խ)ան"]
}

test "after another letter, ւ isn't վ" {
  expect found(places(["Կուբա"]), "կու") == ["[Կու]բա 18"]
  expect found(places(["Կուբա"]), "կով") == []
}

// Arabic script.

test "ة is read as ه" {
  // The last two names end in its presentation forms.
  name = each("جدة", "جده", "جد\u{fe93}", "جد\u{fe94}")
  expect found(shops([name]), each("جده", "جدة")) == ["[{name}] 18 whole_name"]
}

test "Persian's ۀ matches ه, with or without a hamza" {
  (apart, joined) = ("ایالات متحد\u{647}\u{654} آمریکا", "ایالات متحد\u{6c0} آمریکا")
  expect found(places([apart, joined]), each(apart, joined, "ایالات متحد\u{647} آمریکا")) == [
    "[ایالات] [متحد\u{647}\u{654}] [آمریکا] 94 whole_name",
    "[ایالات] [متحد\u{6c0}] [آمریکا] 94 whole_name",
  ]
}

test "Kurdish's ە matches ه" {
  erbil = "\u{647}\u{6d5}ولێر"
  expect found(places([erbil]), "\u{647}\u{647}ولێر") == ["[{erbil}] 33 whole_name"]
}

test "ٱ is a letter of its own, so it needs an alias" {
  with_wasla = "ٱلرِّيَاض"
  entries = [place(with_wasla), place("Riyadh", aliases: [with_wasla, "الرياض"])]
  expect found(entries, "الرياض") == ["[الرياض] 33 whole_name"]
  expect names_found(entries, "الرياض") == ["Riyadh"]
}

// Malayalam.

// These are ലണ്ടൻ and ജർമ്മനി, which look the same in both forms.
const older_london = "ലണ്ട\u{d28}\u{d4d}\u{200d}"
const newer_london = "ലണ്ട\u{d7b}"
const older_germany = "ജ\u{d30}\u{d4d}\u{200d}മ്മനി"
const newer_germany = "ജ\u{d7c}മ്മനി"

test "a name with a chillu in the older form is found by either form" {
  expect found(places([older_london]), each(newer_london, older_london))
    == ["[{older_london}] 33 whole_name"]
}

test "a name with a chillu in the newer form is found by the older, or by its consonant" {
  entries = places([newer_london, newer_germany])
  expect found(entries, older_london) == ["[{newer_london}] 33 whole_name"]
  expect found(entries, older_germany) == ["[{newer_germany}] 43 whole_name"]
  expect found(entries, "ലണ്ടന") == ["[{newer_london}] 28"]
}

test "a chillu in the older form is highlighted with the consonant after it" {
  expect found(places([older_germany, newer_germany]), "ജ\u{d7c}")
    == ["[ജ\u{d30}\u{d4d}\u{200d}മ്മ]നി 18", "[ജ\u{d7c}]മ്മനി 18"]
}

// Japanese.

test "a Japanese name is found in either kana, with or without voicing marks" {
  typed = each("ドバ", "どば", "とは", "ﾄﾞﾊﾞ")
  expect highlighted([airport("DXB", "Dubai", aliases: ["ドバイ"])], typed) == ["[ドバ]イ"]
}

const uk = "グレートブリテン及び北アイルランド連合王国"

test "a voicing mark that's typed by itself doesn't change the order" {
  entries = places(["グアム", uk, "ハ\u{309c}リ"])
  expect found(entries, each("ク\u{309b}ア", "グア"))
    == ["[グア]ム 13", "[グ]レートブリテン及び北[ア]イルランド連合王国 12"]
  expect found(entries, "パリ") == ["[ハ]\u{309c}[リ] 13 whole_name"]
  expect found(entries, each("\u{309b}", "\u{309c}")) == []
}

test "a voicing mark by itself isn't struck out with the kana before it" {
  expect forgiving(places(["ロンドン"]), "ロント\u{309b}ク\u{309b}ン")
    == ["[ロンドン] 15 ロント\u{309b}(ク)\u{309b}ン"]
}

test "a small kana is read as its large one" {
  names: List<Text> = ["とうきょう", "サッポロ"]
  expect found(shops(names), each("とうきよ", "とうきょ")) == ["[とうきょ]う 23"]
  expect found(shops(names), each("さつぽろ", "ｻｯﾎﾟﾛ")) == ["[サッポロ] 23 whole_name"]
}

test "the mark that lengthens a kana is a letter" {
  expect found(shops(["ロマ", "ローマ"]), each("ろーま", "ﾛｰﾏ")) == ["[ローマ] 18 whole_name"]
}

test "the mark that repeats a kana matches in either kana" {
  expect highlighted([shop("いすゞ")], "イスヾ") == ["[いすゞ]"]
}

// Korean.

test "a Korean name stays listed while its syllables are being composed" {
  entries = [airport("KWJ", "광주"), airport("CJU", "제주")]
  expect highlighted(entries, each("ㄱ", "고", "과", "광")) == ["[광]주"]
  expect highlighted(entries, each("젲", "제주", "ㅈㅈ")) == ["[제주]"]
}

test "initial consonants still match when the keyboard joins them" {
  expect highlighted([airport("PUS", "부산")], each("ㅂㅅ", "ㅄ")) == ["[부산]"]
  expect highlighted([airport("LHE", "라호르")], each("ㄹㅎ", "ㅀ")) == ["[라호]르"]
}
