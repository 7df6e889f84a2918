// Names that can be written correctly in more than one way.

import ./examples { featured, forgiving, found, places, shop }

// These are ലണ്ടൻ and ജർമ്മനി, which look the same in both forms.
const older_london = "ലണ്ട\u{d28}\u{d4d}\u{200d}"
const newer_london = "ലണ്ട\u{d7b}"
const older_germany = "ജ\u{d30}\u{d4d}\u{200d}മ്മനി"
const newer_germany = "ജ\u{d7c}മ്മനി"

test "a name with a chillu in the older form is found by either form" {
  expect found(places([older_london]), each(newer_london, older_london))
    == ["[{older_london}] 33 whole_name"]
}

test "a name with a chillu in the newer form is found by the older, or by its consonant" {
  entries = places([newer_london, newer_germany])
  expect found(entries, older_london) == ["[{newer_london}] 33 whole_name"]
  expect found(entries, older_germany) == ["[{newer_germany}] 43 whole_name"]
  expect found(entries, "ലണ്ടന") == ["[{newer_london}] 28"]
}

test "Yerevan is found with և, եւ or եվ, in either case" {
  entries = places(["Երևան", "ԵՐԵՎԱՆ", "Երեւան"])
  expect found(entries, each("Երևան", "ԵՐԵՎԱՆ", "ԵՐԵՒԱՆ"))
    == ["[Երևան] 33 whole_name", "[ԵՐԵՎԱՆ] 33 whole_name", "[Երեւան] 33 whole_name"]
  expect found(entries, "ԵՐԵՎ") == ["[Երև]ան 23", "[ԵՐԵՎ]ԱՆ 23", "[Երեւ]ան 23"]
}

test "after another letter, ւ isn't վ" {
  expect found(places(["Կուբա"]), "կու") == ["[Կու]բա 18"]
  expect found(places(["Կուբա"]), "կով") == []
}

test "Persian's ۀ matches ه, with or without a hamza" {
  (apart, joined) = ("ایالات متحد\u{647}\u{654} آمریکا", "ایالات متحد\u{6c0} آمریکا")
  expect found(places([apart, joined]), each(apart, joined, "ایالات متحد\u{647} آمریکا")) == [
    "[ایالات] [متحد\u{647}\u{654}] [آمریکا] 94 whole_name",
    "[ایالات] [متحد\u{6c0}] [آمریکا] 94 whole_name",
  ]
}

test "Kurdish's ە matches ه" {
  erbil = "\u{647}\u{6d5}ولێر"
  expect found(places([erbil]), "\u{647}\u{647}ولێر") == ["[{erbil}] 33 whole_name"]
}

test "the emoji ℹ️ is a symbol, so it doesn't keep a featured place from the top" {
  emoji = each("\u{2139}\u{fe0f}", "\u{2139}")
  desk = featured(shop("{emoji} Information"))
  entries = places(["Innsbruck", "Indianapolis"]) + [desk]
  expect found(entries, "in") == ["{emoji} [In]formation 13", "[In]nsbruck 13", "[In]dianapolis 13"]
  expect found(entries, "i") == ["{emoji} [I]nformation 8", "[I]nnsbruck 8", "[I]ndianapolis 8"]
  expect found(entries, "information") == ["{emoji} [Information] 58 whole_name"]
  expect found(entries, each("\u{2139}\u{fe0f}", "\u{2139}")) == []
}

const uk = "グレートブリテン及び北アイルランド連合王国"

test "a voicing mark that's typed by itself doesn't change the order" {
  entries = places(["グアム", uk, "ハ\u{309c}リ"])
  expect found(entries, each("ク\u{309b}ア", "グア"))
    == ["[グア]ム 13", "[グ]レートブリテン及び北[ア]イルランド連合王国 12"]
  expect found(entries, "パリ") == ["[ハ]\u{309c}[リ] 13 whole_name"]
  expect found(entries, each("\u{309b}", "\u{309c}")) == []
}

test "a voicing mark by itself isn't struck out with the kana before it" {
  expect forgiving(places(["ロンドン"]), "ロント\u{309b}ク\u{309b}ン")
    == ["[ロンドン] 15 ロント\u{309b}(ク)\u{309b}ン"]
}
