// Examples of ranking, and of building a directory. tests/ has those of reading text, flights,
// forgiving and featuring.

import ./tests/examples { airport, highlighted, shop, shops }

test "scattered letters favor word starts and runs" {
  entries = [shop("Transfrance"), shop("Sunglass Hut"), airport("SFO", "San Francisco")]
  expect highlighted(entries, "sfran") == ["[S]an [Fran]cisco", "Tran[sfran]ce"]
  expect highlighted(entries, "sfran", 1) == ["[S]an [Fran]cisco"]
  expect highlighted(entries, "sfran", 0) == []
  expect highlighted(entries, "narfs") == []
}

test "a typed space favors a new word, and isn't required" {
  entries = [airport("SFB", "Sanford"), airport("SFO", "San Francisco")]
  expect highlighted(entries, "sanf") == ["[Sanf]ord", "[San] [F]rancisco"]
  expect highlighted(entries, "san f") == ["[San] [F]rancisco", "[Sanf]ord"]
}

test "a place is listed once, under the name that matches best" {
  directory =
    Directory([airport("MUC", "Munich", aliases: ["Monaco di Baviera", "München", "Мюнхен"])])
  [hit] = directory.search("munc") else panic("one hit")
  expect (hit.id, hit.name, hit.matched) == ("MUC", "Munich", "München")
  expect hit.kind is :destination and hit.highlights == [Span { start: 0, end: 5 }]
  expect directory.search("m").map(one => one.matched) == ["Munich"]
  expect directory.search("МНХ").map(one => one.marked("<", ">")) == ["<М>ю<нх>ен"]
}

test "marking a hit escapes nothing" {
  [hit] = Directory([shop("Fish & <Chips>")]).search("fc") else panic("one hit")
  expect hit.fit is :partial and hit.score == 12
  expect hit.marked("<b>", "</b>") == "<b>F</b>ish & <<b>C</b>hips>"
}

test "ties keep the directory's order, and eight are listed by default" {
  entries = List.filled_by(12, i => shop("Stand {20 - i}"))
  expect Directory(entries).search("st").map(hit => hit.id) == entries[..8].map(entry => entry.id)
}

test "no letters or no entries find nothing" {
  expect highlighted([shop("H&M")], each("", " ", "&", "\u{301}")) == []
  expect highlighted([], "a") == []
}

test "entries that would be listed twice or never are refused" {
  expect Directory([shop("Gap"), shop("Zara"), shop("Gap")]) fails :duplicate_id("Gap")
  expect Directory([shop("Gap"), shop("☕")]) fails :no_letters("☕")
  expect highlighted([airport("OSL", "", aliases: ["-", "Oslo"])], "lo") == ["Os[lo]"]
}

fn refusal(names: [Text]) -> Text? {
  _ = Directory(shops(names)) catch error { return "{error}" }
  none
}

test "a refusal names the entry, and a repeated id is found before an entry with no letters" {
  emoji = "\u{2139}\u{fe0f}"
  expect refusal(["Gap", "Gap"]) == "two entries have the id Gap"
  expect refusal(["Gap", emoji]) == "entry {emoji} has no letter or digit to find it by"
  expect refusal([emoji, "Gap", "Gap"]) == "two entries have the id Gap"
}

test "an airport's code beats an airline's, then a whole name, then any partial match" {
  airline = Entry { id: "sk", kind: :airline, name: "Scandinavian", codes: ["SK", "SAS"] }
  directory = Directory([shop("Sashimi Bar"), shop("S.A.S."), airline, airport("SAS", "Salton")])
  typed = each("sas", " SAS ", "s a s", "šás")
  expect directory.search(typed).map(hit => (hit.name, hit.fit)) == [
    ("Salton", :airport_or_flight),
    ("Scandinavian", :other_code),
    ("S.A.S.", :whole_name),
    ("Sashimi Bar", :partial),
  ]

  expect directory.search(typed, 1).map(hit => hit.marked("[", "]")) == ["[SAS]"]
}

test "a code that's also the place's name counts as its code" {
  hits = Directory([shop("Gap"), airport("GAP", "Gap")]).search("gap")
  expect hits.map(hit => (hit.id, hit.fit)) == [("GAP", :airport_or_flight), ("Gap", :whole_name)]
}

test "part of a code is an ordinary match" {
  expect highlighted([shop("Origins"), airport("ORD", "Chicago")], "or") == ["[Or]igins", "[OR]D"]
}

test "names and queries have no limit on their size" {
  name = "{"Krung Thep ".repeat(100)}Zoo"
  expect highlighted([shop(name)], "zo") == ["{"Krung Thep ".repeat(100)}[Zo]o"]
  expect Directory([shop(name)]).search(name).map(hit => hit.fit) == [:whole_name]
  expect highlighted([shop(name), shop("Kkkk")], "k".repeat(100_000)) == []
}

test "the last of many places is found, whatever the limit" {
  entries = List.filled_by(1500, i => shop("Sandals {i}")) + [airport("SAN", "Lindbergh Field")]
  limit = each(1, 8, 1 << 56)
  hits = Directory(entries).search("san", limit)
  expect hits[0].id == "SAN" and hits.size == min(limit, entries.size)
}

test "a common start doesn't stand in for other letters, or for a typed space" {
  // я and 丏 have the same tag.
  entries = List.filled_by(10, i => shop("A丏 {i}"))
    + [shop("Aя"), shop("Sanford")]
    + List.filled_by(9, i => shop("San F{i}"))

  expect highlighted(entries, "aя") == ["[Aя]"]
  expect highlighted(entries, "sanf", 2) == ["[Sanf]ord", "[San] [F]0"]
  expect highlighted(entries, "san f", 2) == ["[San] [F]0", "[San] [F]1"]
}

test "every exact match is found, however many there are" {
  exact = each(0..12)
  entries = List.filled_by(700, i => shop("Sandals {i}"))
    + List.filled_by(exact, i => Entry { ..shop("San"), id: "{i}" })
  hits = Directory(entries).search(each("san", "s an"), 10)
  expect hits.size == 10 and hits.count(hit => hit.fit is :whole_name) == min(exact, 10)
}

test "the first entry with no letters is the one that's refused, in a directory of any size" {
  entries = List.filled_by(1000, i => shop(match i {
    300 => "?"
    900 => "!"
    else => "Gap {i}"
  }))

  expect Directory(entries) fails :no_letters("?")
}

test "a long query's later letters count, though the sieve only sees its start" {
  start = "ab".repeat(40)
  entries = [shop("{start}x"), shop("{start}yz"), shop("{start}y")]
  expect Directory(entries).search("{start}y").map(hit => hit.fit) == [:whole_name, :partial]
}
