// Searches of directories that feature some places.

import typeahead { Directory, Entry, Kind }
import ./examples { featured, forgiving, found, names_found, place, shop }

test "one letter lifts a featured place of any kind, which counts toward the limit" {
  starbucks = Entry { ..featured(shop("Starbucks")), kind: each(Kind.all) }
  entries = [place("Stavanger"), place("Stansted"), starbucks]
  expect found(entries, "s") == ["[S]tarbucks 8", "[S]tavanger 8", "[S]tansted 8"]
  expect found(entries, "s", limit: 1) == ["[S]tarbucks 8"]
  expect found(entries, "s", limit: 0) == []
  expect found(entries, "stav") == ["[Stav]anger 23"]
  expect found(entries, "!") == []
}

test "a lifted place passes a whole name" {
  entries = [place("Rome"), place("Romania"), featured(shop("Romeo's Pizza"))]
  expect found(entries, "rome") == ["[Rome]o's Pizza 23", "[Rome] 23 whole_name"]
  expect forgiving(entries, "rome")
    == ["[Rome]o's Pizza 23", "[Rome] 23 whole_name", "[Rom]ania 10 rom(e)"]
}

test "a later word or scattered letters lift nothing" {
  entries = [
    place("Bucharest"),
    place("Sibiu"),
    featured(shop("Starbucks")),
    featured(shop("Sky Burger")),
  ]
  expect found(entries, "bu")
    == ["[Bu]charest 13", "Sky [Bu]rger 12", "Star[bu]cks 5", "Si[b]i[u] 0"]
  expect found(entries, "sb") == ["[S]ky [B]urger 12", "[S]i[b]iu 8", "[S]tar[b]ucks 8"]
}

test "an alias lifts its place, whatever the case and accents" {
  entries = [place("Cagliari"), featured(shop("Bean There", aliases: ["Café Express"]))]
  expect found(entries, each("CA", "çà")) == ["[Ca]fé Express 13", "[Ca]gliari 13"]
}

test "lifted places keep their order among themselves" {
  entries = [
    place("Sofia"),
    featured(shop("Solar Shades")),
    featured(shop("Sole Mates")),
    featured(shop("Sol")),
  ]
  expect found(entries, "so") == ["[So]lar Shades 13", "[So]le Mates 13", "[So]l 13", "[So]fia 13"]

  expected: List<Text> = ["[Sol] 18 whole_name", "[Sol]ar Shades 18", "[Sol]e Mates 18"]
  limit = each(1, 2, 8)
  expect found(entries, "sol", limit) == expected.first_items(limit)
}

test "a search that forgives lifts too, but not by a near match" {
  entries = [place("Stuttgart"), place("Stara Zagora"), featured(shop("Starbucks"))]
  expect forgiving(entries, "star") == ["[Star]bucks 23", "[Star]a Zagora 23", "[St]uttg[ar]t 18"]
  expect forgiving(entries, "stsar")
    == ["[Star]a Zagora 15 st(s)ar", "[Star]bucks 15 st(s)ar", "[St]uttg[ar]t 10 st(s)ar"]
}

test "a place is lifted though it wouldn't have made the list" {
  entries = List.filled_by(20, n => place("Santa {n + 1}")) + [featured(shop("Sandwich Café"))]
  expect found(entries, "sa")
    == ["[Sa]ndwich Café 13"] + List.filled_by(7, n => "[Sa]nta {n + 1} 13")
}

test "a typed airport code stays ahead of a lifted place, but no other kind's code does" {
  entries = [
    featured(shop("Sandwich Café")),
    Entry { ..place("Servicios Aéreos", codes: ["SAN"]), kind: each(Kind.airline, Kind.shop) },
    place("San Diego", codes: ["SAN"]),
  ]

  expected: List<Text> = ["[SAN] 18 airport_or_flight", "[San]dwich Café 18", "[SAN] 18 other_code"]
  limit = each(0..=3)
  expect found(entries, "san", limit) == expected.first_items(limit)
}

test "a typed flight number stays ahead of a lifted place, however it's padded" {
  entries = [
    featured(shop("UA 90 Lounge", aliases: ["UA 090 Lounge"])),
    place("Tel Aviv", flights: ["UA 90"]),
  ]
  expect found(entries, "ua90") == ["[UA] [90] 23 airport_or_flight", "[UA] [90] Lounge 23"]
  expect found(entries, "ua090") == ["[UA] [090] 28 repadded_flight", "[UA] [090] Lounge 28"]
}

test "every place with the typed flight stays ahead, and part of a padding lifts nothing" {
  entries = [
    featured(shop("UA 90 Lounge")),
    place("Tel Aviv", flights: ["UA 90"]),
    place("Newark", flights: ["UA 90"]),
  ]

  expect found(entries, "ua90")
    == ["[UA] [90] 23 airport_or_flight", "[UA] [90] 23 airport_or_flight", "[UA] [90] Lounge 23"]
  expect names_found(entries, "ua90") == ["Tel Aviv", "Newark", "UA 90 Lounge"]
  expect names_found(entries, "ua90", limit: 1) == ["Tel Aviv"]
  expect found(entries, "ua0090")
    == ["[UA] [0090] 33 repadded_flight", "[UA] [0090] 33 repadded_flight"]
  expect found(entries, "ua00") == ["[UA] [00]90 23", "[UA] [00]90 23"]
  expect names_found(entries, each("ua0090", "ua00")) == ["Tel Aviv", "Newark"]
}

test "a place is lifted past others that share its typed code" {
  entries = [place("Gatwick", codes: ["LON"]), featured(place("London City", codes: ["LON"]))]
  expect names_found(entries, "lon") == ["London City", "Gatwick"]
}

test "a place's own codes and flights don't lift it" {
  zurich = featured(place("Zurich", codes: ["BAZ"], flights: ["BA 710"]))
  expect found([place("Bari"), zurich], "ba") == ["[Ba]ri 13", "[BA]Z 13"]
}

test "a name that's spelled like a code lifts its place, which shows the code" {
  entries = [shop("Saskia's", codes: ["SAS"]), featured(shop("Sas", codes: ["Sas"]))]
  expect found(entries, "sas") == ["[Sas] 18 other_code", "[SAS] 18 other_code"]
}

test "spaces and punctuation don't matter, though they may change which text is shown" {
  expect found([place("Skyby"), featured(shop("Sky-Burger"))], "skyb")
    == ["[Sky]-[B]urger 23", "[Skyb]y 23"]
  expect found([place("Star Bay"), featured(shop("Starbucks"))], "star b")
    == ["[Starb]ucks 28", "[Star] [B]ay 31"]
  expect found(
    [place("Star Bay"), featured(shop("Starbucks", aliases: ["The Star Bar"]))],
    "star b",
  ) == ["The [Star] [B]ar 30", "[Star] [B]ay 31"]
}

test "a lifted place keeps a near match that beats the name that lifted it" {
  entries = [
    place("Abcdefg"),
    featured(shop("Abcdefgh")),
    featured(shop("Abcdefgi", aliases: ["A B C D E F"])),
  ]
  expect found(entries, "a b c d e f g")
    == ["[Abcdefg]h 38", "[Abcdefg]i 38", "[Abcdefg] 38 whole_name"]
  expect forgiving(entries, "a b c d e f g")
    == ["[A] [B] [C] [D] [E] [F] 40 a b c d e f (g)", "[Abcdefg]h 38", "[Abcdefg] 38 whole_name"]
}

test "every typed letter has to match, however long the name" {
  start = "я".repeat(each(1, 70))
  directory = Directory([place("{start}丏a"), featured(shop("{start}я丏"))])
  expect directory.search("{start}丏").map(hit => hit.kind) == [:destination, :shop]
  expect directory.search(start).map(hit => hit.kind) == [:shop, :destination]
}
