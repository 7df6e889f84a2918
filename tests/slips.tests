// Searches that forgive a slip.

import typeahead { Entry, Kind }
import ./examples { forgiving, found, place, shop }

test "swapped, wrong and extra letters are forgiven, once and only if that's asked for" {
  entries = [place("Frankfurt"), place("San Francisco")]
  expect forgiving(entries, "frankfrut") == ["[Frankf]u[rt] 30 frankfr(u)t"]
  expect forgiving(entries, "drankfurt") == ["F[rankfurt] 27 (d)rankfurt"]
  expect forgiving(entries, "san fransisco") == ["[San] [Fran]c[isco] 48 san fran(s)isco"]
  expect forgiving(entries, "san dfran") == ["[San] [Fran]cisco 33 san (d)fran"]
  expect forgiving(entries, "frnakfrut") == []

  typed = each("frankfrut", "drankfurt", "san fransisco", "san dfran", "frnakfrut")
  expect found(entries, typed) == []
}

test "near and ordinary matches share one list, where an ordinary one wins a tie" {
  entries = [place("Reggio Emilia"), place("Rome"), place("Hiroshima"), place("Romania")]
  expected: List<Text> = [
    "[Roma]nia 23",
    "Hi[ro]shi[ma] 10",
    "[Rom]e 10 rom(a)",
    "[R]eggi[o] E[m]ili[a] 8",
  ]
  limit = each(0..=8)
  expect forgiving(entries, "roma", limit) == expected.first_items(limit)
}

test "a code is never a near match" {
  entries = [
    place("Lima"),
    place("Milan Linate", codes: ["LIML"]),
    place("Milan Malpensa", codes: ["LIMC"]),
  ]
  expect forgiving(entries, "limc") == ["[LIMC] 23 airport_or_flight", "[Lim]a 10 lim(c)"]
}

test "a name that's spelled like a code may be near, but nothing is once a digit is typed" {
  entries = [
    place("London Heathrow", codes: ["LHR", "EGLL"], flights: ["BA 117"]),
    Entry { ..place("SAS", codes: ["SAS"]), kind: :airline },
    shop("Terminal 5 Lounge"),
  ]

  expect forgiving(entries, "lhrr") == ["[L]ondon Heat[hr]ow 5 lhr(r)"]
  expect forgiving(entries, "sass") == ["[SAS] 10 sas(s)"]
  expect forgiving(entries, "termonal") == ["[Term]i[nal] 5 Lounge 25 term(o)nal"]
  expect forgiving(entries, each("egkl", "ua 117", "termonal 5", "termonal ٥")) == []
}

test "a flight number's letters are never a near match, nor is an airline's or a shop's code" {
  entry = Entry { ..place("Oslo", codes: ["ABCD"]), kind: each(Kind.all), flights: ["ABC 1"] }
  expect forgiving([entry], "abcx") == []
}

test "a near match needs four letters, and has to score something" {
  entries = [place("Rome"), place("Toronto")]
  expect forgiving(entries, "rmoe") == ["[R]o[me] 5 rm(o)e"]
  expect forgiving(entries, "tntx") == ["[T]oro[nt]o 5 tnt(x)"]
  expect forgiving(entries, each("rmo", "trnx")) == []
  expect forgiving([place("Kuwait City")], "xwac") == ["Ku[wa]it [C]ity 1 (x)wac"]
}

test "a slip is forgiven among 32 letters, but not 33" {
  name = "a".repeat(each(32, 100))
  expect forgiving([place(name)], "{"a".repeat(31)}x")
    == ["[{name[..31]}]{name[31..]} 150 {name[..31]}(x)"]
  expect forgiving([place(name)], "{"a".repeat(32)}x") == []
}

test "a place is listed under a near match that beats its ordinary one" {
  entries = [place("Saint Thomas Lowland")]
  expect found(entries, "osol") == ["Saint Th[o]ma[s] L[o]w[l]and 0"]
  expect forgiving(entries, "osol") == ["[S]aint Th[o]mas [L]owland 4 (o)sol"]
}

test "a whole name keeps its hit, though a near match scores more" {
  entries = [place("A B C D E F"), place("Abcdefg", aliases: ["A B C D E F X"])]
  expect forgiving(entries, "a b c d e f g")
    == ["[Abcdefg] 38 whole_name", "[A] [B] [C] [D] [E] [F] 40 a b c d e f (g)"]
}

test "of a place's near matches that tie, the first text is shown, whichever letter it lacks" {
  expect forgiving([place("Abcz", aliases: ["Bcdz"])], "abcd") == ["[Abc]z 10 abc(d)"]
  expect forgiving([place("Bcdz", aliases: ["Abcz"])], "abcd") == ["[Bcd]z 10 (a)bcd"]
}

test "of a letter that's typed again and again, the last is left out" {
  expect forgiving([place("Rome")], "roome") == ["[Rome] 15 ro(o)me"]
  expect forgiving([place("Baaad")], "baaaad") == ["[Baaad] 20 baaa(a)d"]
  expect forgiving([place("Los Angeles")], "los a an") == ["[Los] [An]geles 23 los a (a)n"]
}

test "letters are left out as they're read, and the hit gives their whole character" {
  entries = [
    place("Moscow", aliases: ["Москва"]),
    place("Strasbourg", aliases: ["Straßburg"]),
    place("Seoul", aliases: ["서울"]),
  ]
  expect forgiving(entries, "мосвка") == ["[Мос]к[ва] 15 мосв(к)а"]
  expect forgiving(entries, "strasßburg") == ["[Straßburg] 45 stras(ß)burg"]
  expect forgiving(entries, "소울") == ["[서울] 10 (소)울"]
  expect forgiving(entries, " «se\u{301}a\u{301}oul") == ["[Seoul] 20  «se\u{301}(a\u{301})oul"]
}

test "an ordinary hit leaves nothing out" {
  entries = [shop("O'\u{200c}hare")]
  expect found(entries, "hare") == ["O'\u{200c}[hare] 15"]
  expect forgiving(entries, "hare") == ["O'\u{200c}[hare] 15"]
}

test "a non-joiner is struck out with the letter that it follows" {
  expect forgiving([place("O'Hare")], "o'z\u{200c}hare") == ["[O]'[Hare] 20 o'(z\u{200c})hare"]
}
