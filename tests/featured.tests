// Searches of directories that feature some places.

import typeahead { Directory, Entry, Hit, Kind }

fn place(name: Str, take codes: List<Text> = [], take flights: List<Text> = []) -> Entry {
  Entry { id: name, kind: :destination, name, codes, flights }
}

fn featured(name: Str, take aliases: List<Text> = [], take codes: List<Text> = []) -> Entry {
  Entry { id: name, kind: :shop, name, aliases, codes, is_featured: true }
}

// Shows a hit's highlights and score, any fit but partial, and whether it's near.
fn described(hit: Hit) -> Text {
  var text = "{hit.marked("[", "]")} {hit.score}"
  if hit.fit is not :partial { text.add(" {hit.fit.name}") }
  if hit.left_out is not none { text.add(" near") }
  text
}

fn found(entries: [Entry], typed: Str, limit: Size = 8, forgive_slip: Bool = false) -> List<Text> {
  Directory(entries).search(typed, limit, forgive_slip).map(described)
}

test "one letter lifts a featured place of any kind, which counts toward the limit" {
  starbucks = Entry { ..featured("Starbucks"), kind: each(Kind.all) }
  entries = [place("Stavanger"), place("Stansted"), starbucks]
  expect found(entries, "s") == ["[S]tarbucks 8", "[S]tavanger 8", "[S]tansted 8"]
  expect found(entries, "s", limit: 1) == ["[S]tarbucks 8"]
  expect found(entries, "s", limit: 0) == []
  expect found(entries, "stav") == ["[Stav]anger 23"]
  expect found(entries, "!") == []
}

test "a lifted place passes a whole name" {
  entries = [place("Rome"), place("Romania"), featured("Romeo's Pizza")]
  expect found(entries, "rome") == ["[Rome]o's Pizza 23", "[Rome] 23 whole_name"]
  expect found(entries, "rome", forgive_slip: true)
    == ["[Rome]o's Pizza 23", "[Rome] 23 whole_name", "[Rom]ania 10 near"]
}

test "a later word or scattered letters lift nothing" {
  entries = [place("Bucharest"), place("Sibiu"), featured("Starbucks"), featured("Sky Burger")]
  expect found(entries, "bu")
    == ["[Bu]charest 13", "Sky [Bu]rger 12", "Star[bu]cks 5", "Si[b]i[u] 0"]
  expect found(entries, "sb") == ["[S]ky [B]urger 12", "[S]i[b]iu 8", "[S]tar[b]ucks 8"]
}

test "an alias lifts its place, whatever the case and accents" {
  entries = [place("Cagliari"), featured("Bean There", ["Café Express"])]
  expect found(entries, each("CA", "çà")) == ["[Ca]fé Express 13", "[Ca]gliari 13"]
}

test "lifted places keep their order among themselves" {
  entries = [place("Sofia"), featured("Solar Shades"), featured("Sole Mates"), featured("Sol")]
  expect found(entries, "so") == ["[So]lar Shades 13", "[So]le Mates 13", "[So]l 13", "[So]fia 13"]

  expected: List<Text> = ["[Sol] 18 whole_name", "[Sol]ar Shades 18", "[Sol]e Mates 18"]
  limit = each(1, 2, 8)
  expect found(entries, "sol", limit) == expected.first_items(limit)
}

test "a search that forgives lifts too, but not by a near match" {
  entries = [place("Stuttgart"), place("Stara Zagora"), featured("Starbucks")]
  expect found(entries, "star", forgive_slip: true)
    == ["[Star]bucks 23", "[Star]a Zagora 23", "[St]uttg[ar]t 18"]
  expect found(entries, "stsar", forgive_slip: true)
    == ["[Star]a Zagora 15 near", "[Star]bucks 15 near", "[St]uttg[ar]t 10 near"]
}

test "a place is lifted though it wouldn't have made the list" {
  entries = List.filled_by(20, n => place("Santa {n + 1}")) + [featured("Sandwich Café")]
  expect found(entries, "sa")
    == ["[Sa]ndwich Café 13"] + List.filled_by(7, n => "[Sa]nta {n + 1} 13")
}

test "a typed airport code stays ahead of a lifted place, but no other kind's code does" {
  entries = [
    featured("Sandwich Café"),
    Entry { ..place("Servicios Aéreos", ["SAN"]), kind: each(Kind.airline, Kind.shop) },
    place("San Diego", ["SAN"]),
  ]

  expected: List<Text> = ["[SAN] 18 airport_or_flight", "[San]dwich Café 18", "[SAN] 18 other_code"]
  limit = each(0..=3)
  expect found(entries, "san", limit) == expected.first_items(limit)
}

test "a typed flight number stays ahead of a lifted place, however it's padded" {
  entries = [featured("UA 90 Lounge", ["UA 090 Lounge"]), place("Tel Aviv", flights: ["UA 90"])]
  expect found(entries, "ua90") == ["[UA] [90] 23 airport_or_flight", "[UA] [90] Lounge 23"]
  expect found(entries, "ua090") == ["[UA] [090] 28 repadded_flight", "[UA] [090] Lounge 28"]
}

test "a place is lifted past others that share its typed code" {
  entries = [
    place("Gatwick", ["LON"]),
    Entry { ..place("London City", ["LON"]), is_featured: true },
  ]
  expect Directory(entries).search("lon").map(hit => hit.name) == ["London City", "Gatwick"]
}

test "a place's own codes and flights don't lift it" {
  zurich = Entry { ..place("Zurich", ["BAZ"], ["BA 710"]), is_featured: true }
  expect found([place("Bari"), zurich], "ba") == ["[Ba]ri 13", "[BA]Z 13"]
}

test "a name that's spelled like a code lifts its place, which shows the code" {
  entries = [Entry { ..place("Saskia's", ["SAS"]), kind: :shop }, featured("Sas", codes: ["Sas"])]
  expect found(entries, "sas") == ["[Sas] 18 other_code", "[SAS] 18 other_code"]
}

test "spaces and punctuation don't matter, though they may change which text is shown" {
  expect found([place("Skyby"), featured("Sky-Burger")], "skyb")
    == ["[Sky]-[B]urger 23", "[Skyb]y 23"]
  expect found([place("Star Bay"), featured("Starbucks")], "star b")
    == ["[Starb]ucks 28", "[Star] [B]ay 31"]
  expect found([place("Star Bay"), featured("Starbucks", ["The Star Bar"])], "star b")
    == ["The [Star] [B]ar 30", "[Star] [B]ay 31"]
}

test "a lifted place keeps a near match that beats the name that lifted it" {
  entries = [place("Abcdefg"), featured("Abcdefgh"), featured("Abcdefgi", ["A B C D E F"])]
  expect found(entries, "a b c d e f g")
    == ["[Abcdefg]h 38", "[Abcdefg]i 38", "[Abcdefg] 38 whole_name"]
  expect found(entries, "a b c d e f g", forgive_slip: true)
    == ["[A] [B] [C] [D] [E] [F] 40 near", "[Abcdefg]h 38", "[Abcdefg] 38 whole_name"]
}

test "every typed letter has to match, however long the name" {
  start = "я".repeat(each(1, 70))
  directory = Directory([place("{start}丏a"), featured("{start}я丏")])
  expect directory.search("{start}丏").map(hit => hit.kind) == [:destination, :shop]
  expect directory.search(start).map(hit => hit.kind) == [:shop, :destination]
}
