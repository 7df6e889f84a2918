fn shop(name: Str) -> Entry { Entry { id: name, kind: :shop, name } }

fn airport(code: Str, name: Str, take aliases: List<Text> = []) -> Entry {
  Entry { id: code, kind: :destination, name, aliases, codes: [code] }
}

fn shown(entries: [Entry], typed: Str, limit: Size = 8) -> List<Text> {
  Directory(entries).search(typed, limit).map(hit => hit.marked("[", "]"))
}

// Searches a directory of just these shops.
fn scored(names: [Text], typed: Str) -> List<(Text, Fit, Int)> {
  hits = Directory(names.map(name => shop(name))).search(typed)
  hits.map(hit => (hit.marked("[", "]"), hit.fit, hit.score))
}

test "scattered letters favor word starts and runs" {
  entries = [shop("Transfrance"), shop("Sunglass Hut"), airport("SFO", "San Francisco")]
  expect shown(entries, "sfran") == ["[S]an [Fran]cisco", "Tran[sfran]ce"]
  expect shown(entries, "sfran", 1) == ["[S]an [Fran]cisco"]
  expect shown(entries, "sfran", 0) == []
  expect shown(entries, "narfs") == []
}

test "a typed space favors a new word, and isn't required" {
  entries = [airport("SFB", "Sanford"), airport("SFO", "San Francisco")]
  expect shown(entries, "sanf") == ["[Sanf]ord", "[San] [F]rancisco"]
  expect shown(entries, "san f") == ["[San] [F]rancisco", "[Sanf]ord"]
}

test "case and accents are ignored on both sides" {
  entries = [airport("GRU", "São Paulo"), airport("ZRH", "Zu\u{308}rich"), shop("Cafe Nero")]
  expect shown(entries, "SAOP") == ["[São] [P]aulo"]
  expect shown(entries, "zü") == ["[Zu\u{308}]rich"]
  expect shown(entries, "CAFÉ") == ["[Cafe] Nero"]
}

test "the mark on й is an accent" {
  name = each("Йорк", "И\u{306}орк", "Иорк")
  expect shown([shop(name)], each("иорк", "йорк", "ИОРК", "и\u{306}орк")) == ["[{name}]"]
}

test "a rare accent is ignored like a common one" {
  // Library catalogs write Я as I and A under a tie, which comes in two halves.
  directory =
    Directory([shop("Iaroslavl Gifts"), shop("I\u{fe20}A\u{fe21}roslavl"), shop("Gate 1")])
  expect directory.search("iaroslavl").map(hit => hit.fit) == [:whole_name, :partial]
  expect directory.search("gate 1\u{fe0f}\u{20e3}").map(hit => hit.name) == ["Gate 1"]
}

test "a nukta may be typed or left out" {
  names: List<Text> = ["फ्रैंकफर्ट", "ज़्यूरिख़"]
  expect scored(names, each("फ\u{93c}\u{094d}रैंक", "\u{95e}\u{094d}रैंक"))
    == [("[फ्रैंक]फर्ट", :partial, 33)]
  expect scored(names, "ज्यूरिख") == [("[ज़्यूरिख़]", :whole_name, 38)]
}

test "Thai's tones tell names apart" {
  expect scored(["ไม้", "ไม่"], "ไม่") == [("[ไม่]", :whole_name, 18)]
}

test "a letter that an alphabet adds to Russian's needs an alias" {
  expect shown([shop("Қостанай")], "костанай") == []
  expect shown([Entry { ..shop("Қостанай"), aliases: ["Костанай"] }], "кос") == ["[Кос]танай"]
}

test "‘ is an apostrophe, so a small letter after it doesn't start a word" {
  expect scored(["Ma‘an", "Amman"], "an") == [("[A]mma[n]", :partial, 8), ("Ma‘[an]", :partial, 5)]
}

test "ʾ and ʿ are apostrophes" {
  names: List<Text> = ["Haile Selassie Street", "Ḥāʾil", "Sana'a"]
  expect scored(names, "hail")
    == [("[Ḥā]ʾ[il]", :whole_name, 23), ("[Hail]e Selassie Street", :partial, 23)]
  expect scored(names, "Ṣanʿāʾ") == [("[Sana]'a", :partial, 23)]
  expect scored(names, "ʾʿ") == []
}

test "' is an apostrophe though an invisible character follows it" {
  expect scored(["O'\u{200c}hare"], "hare") == [("O'\u{200c}[hare]", :partial, 15)]
}

test "an invisible character doesn't split a word" {
  expect scored(["Flug\u{200b}hafen"], "hafen") == [("Flug\u{200b}[hafen]", :partial, 20)]
}

test "a character of two letters is highlighted whole, and once" {
  expect shown([shop("Gießen")], each("gies", "giess", "gieß")) == ["[Gieß]en"]
}

test "þ is read as th, and is highlighted whole" {
  names: List<Text> = ["Þórshöfn", "Thorshavn"]
  expect scored(names, each("thors", "þors"))
    == [("[Þórs]höfn", :partial, 28), ("[Thors]havn", :partial, 28)]
  expect scored(names, "t") == [("[Þ]órshöfn", :partial, 8), ("[T]horshavn", :partial, 8)]
}

test "ة is read as ه" {
  // The last two names end in its presentation forms.
  name = each("جدة", "جده", "جد\u{fe93}", "جد\u{fe94}")
  expect scored([name], each("جده", "جدة")) == [("[{name}]", :whole_name, 18)]
}

test "a place is listed once, under the name that matches best" {
  directory = Directory([airport("MUC", "Munich", ["Monaco di Baviera", "München", "Мюнхен"])])
  [hit] = directory.search("munc") else panic("one hit")
  expect (hit.id, hit.name, hit.matched) == ("MUC", "Munich", "München")
  expect hit.kind is :destination and hit.highlights == [Span { start: 0, end: 5 }]
  expect directory.search("m").map(found => found.matched) == ["Munich"]
  expect directory.search("МНХ").map(found => found.marked("<", ">")) == ["<М>ю<нх>ен"]
}

test "ties keep the directory's order, and eight are listed by default" {
  entries = List.filled_by(12, i => shop("Stand {20 - i}"))
  expect Directory(entries).search("st").map(hit => hit.id) == entries[..8].map(entry => entry.id)
}

test "no letters or no entries find nothing" {
  expect shown([shop("H&M")], each("", " ", "&", "\u{301}")) == []
  expect shown([], "a") == []
}

test "entries that would be listed twice or never are refused" {
  expect Directory([shop("Gap"), shop("Zara"), shop("Gap")]) fails :duplicate_id("Gap")
  expect Directory([shop("Gap"), shop("☕")]) fails :no_letters("☕")
  expect shown([airport("OSL", "", ["-", "Oslo"])], "lo") == ["Os[lo]"]
}

test "an airport's code beats an airline's, then a whole name, then any partial match" {
  airline = Entry { id: "sk", kind: :airline, name: "Scandinavian", codes: ["SK", "SAS"] }
  directory = Directory([shop("Sashimi Bar"), shop("S.A.S."), airline, airport("SAS", "Salton")])
  typed = each("sas", " SAS ", "s a s", "šás")
  expect directory.search(typed).map(hit => (hit.name, hit.fit)) == [
    ("Salton", :airport_or_flight),
    ("Scandinavian", :other_code),
    ("S.A.S.", :whole_name),
    ("Sashimi Bar", :partial),
  ]

  expect directory.search(typed, 1).map(hit => hit.marked("[", "]")) == ["[SAS]"]
}

test "a code that's also the place's name counts as its code" {
  hits = Directory([shop("Gap"), airport("GAP", "Gap")]).search("gap")
  expect hits.map(hit => (hit.id, hit.fit)) == [("GAP", :airport_or_flight), ("Gap", :whole_name)]
}

test "part of a code is an ordinary match" {
  expect shown([shop("Origins"), airport("ORD", "Chicago")], "or") == ["[Or]igins", "[OR]D"]
}

test "a flight number comes first, however it's spaced or padded" {
  entries = [
    Entry { ..airport("NRT", "Tokyo"), flights: ["UA 901", "UA 9000"] },
    Entry { ..airport("LHR", "London"), flights: ["UA 90"] },
  ]

  expect shown(entries, each("ua90", "UA 90", "ua-90"))[0] == "[UA] [90]"
  expect shown(entries, "UA0090") == ["[UA] [0090]"]
  expect shown(entries, "UA090") == ["[UA] [090]", "[UA] [090]1"]
  expect shown(entries, "901") == ["UA [901]"]
}

test "a code as it's listed beats a flight that only matches with other zeros" {
  lagos = Entry { ..airport("LOS", "Lagos"), flights: ["BA 03", "UT 9"] }
  entries = [lagos, Entry { ..airport("UT09", "Tavaputs"), flights: ["BA 3"] }]
  hits = Directory(entries).search(each("BA 3", "UT09"))
  expect hits.map(hit => (hit.id, hit.fit))
    == [("UT09", :airport_or_flight), ("LOS", :repadded_flight)]
}

test "a flight number is padded alike in any script" {
  entries = [
    Entry { ..airport("SGC", "Surgut"), flights: ["ЮТ 105"] },
    Entry { ..airport("HND", "Tokyo"), flights: ["ＮＨ９０"] },
  ]

  expect shown(entries, "ЮТ 1005") == []
  expect shown(entries, "ЮТ 0105") == ["[ЮТ] [0105]"]
  expect shown(entries, "nh090") == ["[ＮＨ０９０]"]
}

test "a flight that's listed without its airline is padded in front" {
  entries = [Entry { ..airport("LHR", "London"), flights: ["901"] }]
  expect shown(entries, "9001") == []
  expect shown(entries, "0901") == ["[0901]"]
}

test "a Japanese name is found in either kana, with or without voicing marks" {
  typed = each("ドバ", "どば", "とは", "ﾄﾞﾊﾞ")
  expect shown([airport("DXB", "Dubai", ["ドバイ"])], typed) == ["[ドバ]イ"]
}

test "a small kana is read as its large one" {
  names: List<Text> = ["とうきょう", "サッポロ"]
  expect scored(names, each("とうきよ", "とうきょ")) == [("[とうきょ]う", :partial, 23)]
  expect scored(names, each("さつぽろ", "ｻｯﾎﾟﾛ")) == [("[サッポロ]", :whole_name, 23)]
}

test "the mark that lengthens a kana is a letter" {
  expect scored(["ロマ", "ローマ"], each("ろーま", "ﾛｰﾏ")) == [("[ローマ]", :whole_name, 18)]
}

test "the mark that repeats a kana matches in either kana" {
  expect shown([shop("いすゞ")], "イスヾ") == ["[いすゞ]"]
}

test "a Korean name stays listed while its syllables are being composed" {
  entries = [airport("KWJ", "광주"), airport("CJU", "제주")]
  expect shown(entries, each("ㄱ", "고", "과", "광")) == ["[광]주"]
  expect shown(entries, each("젲", "제주", "ㅈㅈ")) == ["[제주]"]
}

test "initial consonants still match when the keyboard joins them" {
  expect shown([airport("PUS", "부산")], each("ㅂㅅ", "ㅄ")) == ["[부산]"]
  expect shown([airport("LHE", "라호르")], each("ㄹㅎ", "ㅀ")) == ["[라호]르"]
}

test "names and queries have no limit on their size" {
  name = "{"Krung Thep ".repeat(100)}Zoo"
  expect shown([shop(name)], "zo") == ["{"Krung Thep ".repeat(100)}[Zo]o"]
  expect Directory([shop(name)]).search(name).map(hit => hit.fit) == [:whole_name]
  expect shown([shop(name), shop("Kkkk")], "k".repeat(100_000)) == []
}

test "the last of many places is found, whatever the limit" {
  entries = List.filled_by(1500, i => shop("Sandals {i}")) + [airport("SAN", "Lindbergh Field")]
  limit = each(1, 8, 1 << 56)
  hits = Directory(entries).search("san", limit)
  expect hits[0].id == "SAN" and hits.size == min(limit, entries.size)
}

test "a common start doesn't stand in for other letters, or for a typed space" {
  // я and 丏 have the same tag.
  entries = List.filled_by(10, i => shop("A丏 {i}"))
    + [shop("Aя"), shop("Sanford")]
    + List.filled_by(9, i => shop("San F{i}"))

  expect shown(entries, "aя") == ["[Aя]"]
  expect shown(entries, "sanf", 2) == ["[Sanf]ord", "[San] [F]0"]
  expect shown(entries, "san f", 2) == ["[San] [F]0", "[San] [F]1"]
}

test "every exact match is found, however many there are" {
  exact = each(0..12)
  entries = List.filled_by(700, i => shop("Sandals {i}"))
    + List.filled_by(exact, i => Entry { ..shop("San"), id: "{i}" })
  hits = Directory(entries).search(each("san", "s an"), 10)
  expect hits.size == 10 and hits.count(hit => hit.fit is :whole_name) == min(exact, 10)
}

test "the first entry with no letters is the one that's refused, in a directory of any size" {
  entries = List.filled_by(1000, i => shop(match i {
    300 => "?"
    900 => "!"
    else => "Gap {i}"
  }))

  expect Directory(entries) fails :no_letters("?")
}

test "a long query's later letters count, though the sieve only sees its start" {
  start = "ab".repeat(40)
  entries = [shop("{start}x"), shop("{start}yz"), shop("{start}y")]
  expect Directory(entries).search("{start}y").map(hit => hit.fit) == [:whole_name, :partial]
}
