import ./tests/examples { airport, found, highlighted, shop, shops }

test "scattered letters favor word starts and runs" {
  entries = [shop("Transfrance"), shop("Sunglass Hut"), airport("SFO", "San Francisco")]
  expect highlighted(entries, "sfran") == ["[S]an [Fran]cisco", "Tran[sfran]ce"]
  expect highlighted(entries, "sfran", 1) == ["[S]an [Fran]cisco"]
  expect highlighted(entries, "sfran", 0) == []
  expect highlighted(entries, "narfs") == []
}

test "a typed space favors a new word, and isn't required" {
  entries = [airport("SFB", "Sanford"), airport("SFO", "San Francisco")]
  expect highlighted(entries, "sanf") == ["[Sanf]ord", "[San] [F]rancisco"]
  expect highlighted(entries, "san f") == ["[San] [F]rancisco", "[Sanf]ord"]
}

test "case and accents are ignored on both sides" {
  entries = [airport("GRU", "São Paulo"), airport("ZRH", "Zu\u{308}rich"), shop("Cafe Nero")]
  expect highlighted(entries, "SAOP") == ["[São] [P]aulo"]
  expect highlighted(entries, "zü") == ["[Zu\u{308}]rich"]
  expect highlighted(entries, "CAFÉ") == ["[Cafe] Nero"]
}

test "the mark on й is an accent" {
  name = each("Йорк", "И\u{306}орк", "Иорк")
  expect highlighted([shop(name)], each("иорк", "йорк", "ИОРК", "и\u{306}орк")) == ["[{name}]"]
}

test "a rare accent is ignored like a common one" {
  // Library catalogs write Я as I and A under a tie, which comes in two halves.
  directory =
    Directory([shop("Iaroslavl Gifts"), shop("I\u{fe20}A\u{fe21}roslavl"), shop("Gate 1")])
  expect directory.search("iaroslavl").map(hit => hit.fit) == [:whole_name, :partial]
  expect directory.search("gate 1\u{fe0f}\u{20e3}").map(hit => hit.name) == ["Gate 1"]
}

test "a nukta may be typed or left out" {
  names: List<Text> = ["फ्रैंकफर्ट", "ज़्यूरिख़"]
  expect found(shops(names), each("फ\u{93c}\u{094d}रैंक", "\u{95e}\u{094d}रैंक")) == ["[फ्रैंक]फर्ट 33"]
  expect found(shops(names), "ज्यूरिख") == ["[ज़्यूरिख़] 38 whole_name"]
}

test "Thai's tones tell names apart" {
  expect found(shops(["ไม้", "ไม่"]), "ไม่") == ["[ไม่] 18 whole_name"]
}

test "a letter that an alphabet adds to Russian's needs an alias" {
  expect highlighted([shop("Қостанай")], "костанай") == []
  expect highlighted([shop("Қостанай", aliases: ["Костанай"])], "кос") == ["[Кос]танай"]
}

test "‘ is an apostrophe, so a small letter after it doesn't start a word" {
  expect found(shops(["Ma‘an", "Amman"]), "an") == ["[A]mma[n] 8", "Ma‘[an] 5"]
}

test "ʾ and ʿ are apostrophes" {
  names: List<Text> = ["Haile Selassie Street", "Ḥāʾil", "Sana'a"]
  expect found(shops(names), "hail") == ["[Ḥā]ʾ[il] 23 whole_name", "[Hail]e Selassie Street 23"]
  expect found(shops(names), "Ṣanʿāʾ") == ["[Sana]'a 23"]
  expect found(shops(names), "ʾʿ") == []
}

test "' is an apostrophe though an invisible character follows it" {
  expect found(shops(["O'\u{200c}hare"]), "hare") == ["O'\u{200c}[hare] 15"]
}

test "an invisible character doesn't split a word" {
  expect found(shops(["Flug\u{200b}hafen"]), "hafen") == ["Flug\u{200b}[hafen] 20"]
}

test "a character of two letters is highlighted whole, and once" {
  expect highlighted([shop("Gießen")], each("gies", "giess", "gieß")) == ["[Gieß]en"]
}

test "þ is read as th, and is highlighted whole" {
  names: List<Text> = ["Þórshöfn", "Thorshavn"]
  expect found(shops(names), each("thors", "þors")) == ["[Þórs]höfn 28", "[Thors]havn 28"]
  expect found(shops(names), "t") == ["[Þ]órshöfn 8", "[T]horshavn 8"]
}

test "ة is read as ه" {
  // The last two names end in its presentation forms.
  name = each("جدة", "جده", "جد\u{fe93}", "جد\u{fe94}")
  expect found(shops([name]), each("جده", "جدة")) == ["[{name}] 18 whole_name"]
}

test "a place is listed once, under the name that matches best" {
  directory =
    Directory([airport("MUC", "Munich", aliases: ["Monaco di Baviera", "München", "Мюнхен"])])
  [hit] = directory.search("munc") else panic("one hit")
  expect (hit.id, hit.name, hit.matched) == ("MUC", "Munich", "München")
  expect hit.kind is :destination and hit.highlights == [Span { start: 0, end: 5 }]
  expect directory.search("m").map(one => one.matched) == ["Munich"]
  expect directory.search("МНХ").map(one => one.marked("<", ">")) == ["<М>ю<нх>ен"]
}

test "ties keep the directory's order, and eight are listed by default" {
  entries = List.filled_by(12, i => shop("Stand {20 - i}"))
  expect Directory(entries).search("st").map(hit => hit.id) == entries[..8].map(entry => entry.id)
}

test "no letters or no entries find nothing" {
  expect highlighted([shop("H&M")], each("", " ", "&", "\u{301}")) == []
  expect highlighted([], "a") == []
}

test "entries that would be listed twice or never are refused" {
  expect Directory([shop("Gap"), shop("Zara"), shop("Gap")]) fails :duplicate_id("Gap")
  expect Directory([shop("Gap"), shop("☕")]) fails :no_letters("☕")
  expect highlighted([airport("OSL", "", aliases: ["-", "Oslo"])], "lo") == ["Os[lo]"]
}

test "an airport's code beats an airline's, then a whole name, then any partial match" {
  airline = Entry { id: "sk", kind: :airline, name: "Scandinavian", codes: ["SK", "SAS"] }
  directory = Directory([shop("Sashimi Bar"), shop("S.A.S."), airline, airport("SAS", "Salton")])
  typed = each("sas", " SAS ", "s a s", "šás")
  expect directory.search(typed).map(hit => (hit.name, hit.fit)) == [
    ("Salton", :airport_or_flight),
    ("Scandinavian", :other_code),
    ("S.A.S.", :whole_name),
    ("Sashimi Bar", :partial),
  ]

  expect directory.search(typed, 1).map(hit => hit.marked("[", "]")) == ["[SAS]"]
}

test "a code that's also the place's name counts as its code" {
  hits = Directory([shop("Gap"), airport("GAP", "Gap")]).search("gap")
  expect hits.map(hit => (hit.id, hit.fit)) == [("GAP", :airport_or_flight), ("Gap", :whole_name)]
}

test "part of a code is an ordinary match" {
  expect highlighted([shop("Origins"), airport("ORD", "Chicago")], "or") == ["[Or]igins", "[OR]D"]
}

test "a flight number comes first, however it's spaced or padded" {
  entries = [
    airport("NRT", "Tokyo", flights: ["UA 901", "UA 9000"]),
    airport("LHR", "London", flights: ["UA 90"]),
  ]

  expect highlighted(entries, each("ua90", "UA 90", "ua-90"))[0] == "[UA] [90]"
  expect highlighted(entries, "UA0090") == ["[UA] [0090]"]
  expect highlighted(entries, "UA090") == ["[UA] [090]", "[UA] [090]1"]
  expect highlighted(entries, "901") == ["UA [901]"]
}

test "a code as it's listed beats a flight that only matches with other zeros" {
  lagos = airport("LOS", "Lagos", flights: ["BA 03", "UT 9"])
  entries = [lagos, airport("UT09", "Tavaputs", flights: ["BA 3"])]
  hits = Directory(entries).search(each("BA 3", "UT09"))
  expect hits.map(hit => (hit.id, hit.fit))
    == [("UT09", :airport_or_flight), ("LOS", :repadded_flight)]
}

test "a flight number is padded alike in any script" {
  entries = [
    airport("SGC", "Surgut", flights: ["ЮТ 105"]),
    airport("HND", "Tokyo", flights: ["ＮＨ９０"]),
  ]

  expect highlighted(entries, "ЮТ 1005") == []
  expect highlighted(entries, "ЮТ 0105") == ["[ЮТ] [0105]"]
  expect highlighted(entries, "nh090") == ["[ＮＨ０９０]"]
}

test "a flight that's listed without its airline is padded in front" {
  entries = [airport("LHR", "London", flights: ["901"])]
  expect highlighted(entries, "9001") == []
  expect highlighted(entries, "0901") == ["[0901]"]
}

test "a Japanese name is found in either kana, with or without voicing marks" {
  typed = each("ドバ", "どば", "とは", "ﾄﾞﾊﾞ")
  expect highlighted([airport("DXB", "Dubai", aliases: ["ドバイ"])], typed) == ["[ドバ]イ"]
}

test "a small kana is read as its large one" {
  names: List<Text> = ["とうきょう", "サッポロ"]
  expect found(shops(names), each("とうきよ", "とうきょ")) == ["[とうきょ]う 23"]
  expect found(shops(names), each("さつぽろ", "ｻｯﾎﾟﾛ")) == ["[サッポロ] 23 whole_name"]
}

test "the mark that lengthens a kana is a letter" {
  expect found(shops(["ロマ", "ローマ"]), each("ろーま", "ﾛｰﾏ")) == ["[ローマ] 18 whole_name"]
}

test "the mark that repeats a kana matches in either kana" {
  expect highlighted([shop("いすゞ")], "イスヾ") == ["[いすゞ]"]
}

test "a Korean name stays listed while its syllables are being composed" {
  entries = [airport("KWJ", "광주"), airport("CJU", "제주")]
  expect highlighted(entries, each("ㄱ", "고", "과", "광")) == ["[광]주"]
  expect highlighted(entries, each("젲", "제주", "ㅈㅈ")) == ["[제주]"]
}

test "initial consonants still match when the keyboard joins them" {
  expect highlighted([airport("PUS", "부산")], each("ㅂㅅ", "ㅄ")) == ["[부산]"]
  expect highlighted([airport("LHE", "라호르")], each("ㄹㅎ", "ㅀ")) == ["[라호]르"]
}

test "names and queries have no limit on their size" {
  name = "{"Krung Thep ".repeat(100)}Zoo"
  expect highlighted([shop(name)], "zo") == ["{"Krung Thep ".repeat(100)}[Zo]o"]
  expect Directory([shop(name)]).search(name).map(hit => hit.fit) == [:whole_name]
  expect highlighted([shop(name), shop("Kkkk")], "k".repeat(100_000)) == []
}

test "the last of many places is found, whatever the limit" {
  entries = List.filled_by(1500, i => shop("Sandals {i}")) + [airport("SAN", "Lindbergh Field")]
  limit = each(1, 8, 1 << 56)
  hits = Directory(entries).search("san", limit)
  expect hits[0].id == "SAN" and hits.size == min(limit, entries.size)
}

test "a common start doesn't stand in for other letters, or for a typed space" {
  // я and 丏 have the same tag.
  entries = List.filled_by(10, i => shop("A丏 {i}"))
    + [shop("Aя"), shop("Sanford")]
    + List.filled_by(9, i => shop("San F{i}"))

  expect highlighted(entries, "aя") == ["[Aя]"]
  expect highlighted(entries, "sanf", 2) == ["[Sanf]ord", "[San] [F]0"]
  expect highlighted(entries, "san f", 2) == ["[San] [F]0", "[San] [F]1"]
}

test "every exact match is found, however many there are" {
  exact = each(0..12)
  entries = List.filled_by(700, i => shop("Sandals {i}"))
    + List.filled_by(exact, i => Entry { ..shop("San"), id: "{i}" })
  hits = Directory(entries).search(each("san", "s an"), 10)
  expect hits.size == 10 and hits.count(hit => hit.fit is :whole_name) == min(exact, 10)
}

test "the first entry with no letters is the one that's refused, in a directory of any size" {
  entries = List.filled_by(1000, i => shop(match i {
    300 => "?"
    900 => "!"
    else => "Gap {i}"
  }))

  expect Directory(entries) fails :no_letters("?")
}

test "a long query's later letters count, though the sieve only sees its start" {
  start = "ab".repeat(40)
  entries = [shop("{start}x"), shop("{start}yz"), shop("{start}y")]
  expect Directory(entries).search("{start}y").map(hit => hit.fit) == [:whole_name, :partial]
}
