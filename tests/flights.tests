// Searches for flight numbers.

import sim
import typeahead { Directory, Entry, Fit }
import ./examples { airport, highlighted }

test "a flight number comes first, however it's spaced or padded" {
  entries = [
    airport("NRT", "Tokyo", flights: ["UA 901", "UA 9000"]),
    airport("LHR", "London", flights: ["UA 90"]),
  ]

  expect highlighted(entries, each("ua90", "UA 90", "ua-90"))[0] == "[UA] [90]"
  expect highlighted(entries, "UA0090") == ["[UA] [0090]"]
  expect highlighted(entries, "UA090") == ["[UA] [090]", "[UA] [090]1"]
  expect highlighted(entries, "901") == ["UA [901]"]
}

test "a code as it's listed beats a flight that only matches with other zeros" {
  lagos = airport("LOS", "Lagos", flights: ["BA 03", "UT 9"])
  entries = [lagos, airport("UT09", "Tavaputs", flights: ["BA 3"])]
  hits = Directory(entries).search(each("BA 3", "UT09"))
  expect hits.map(hit => (hit.id, hit.fit))
    == [("UT09", :airport_or_flight), ("LOS", :repadded_flight)]
}

test "a flight number is padded alike in any script" {
  entries = [
    airport("SGC", "Surgut", flights: ["ЮТ 105"]),
    airport("HND", "Tokyo", flights: ["ＮＨ９０"]),
  ]

  expect highlighted(entries, "ЮТ 1005") == []
  expect highlighted(entries, "ЮТ 0105") == ["[ЮТ] [0105]"]
  expect highlighted(entries, "nh090") == ["[ＮＨ０９０]"]
}

test "a flight that's listed without its airline is padded in front" {
  entries = [airport("LHR", "London", flights: ["901"])]
  expect highlighted(entries, "9001") == []
  expect highlighted(entries, "0901") == ["[0901]"]
}

// The last test writes flights from these parts, so that no code has to say where their numbers
// start.

const airlines: List<Text> = [
  "UA",
  "ba",
  "U2",
  "6E",
  "DLH",
  "ЮТ",
  "5Н",
  "У6",
  "ＮＨ",
  "７Ｇ",
  "ÖS",
  "O\u{308}S",
  "全日空",
  // A letter alone has a space, since G1 could be an airline.
  "G ",
  "",
]

const separators: List<Text> = ["", " ", "-", "\u{a0}", "\u{200e} "]
const endings: List<Text> = ["", "", "A", "Б", "便", " 2"]
const zeros: List<Char> = ['0', '０', '٠', '۰', '०', '๐', '𝟎']

fn in_script_of(zero: Char, digits: Str) -> Text {
  var written = ""
  for digit in digits.bytes {
    written.push_char(Char.of(u32(Int(zero) + Int(digit) - '0')) else panic("it's a digit"))
  }

  written
}

// Zeros are common, since those are the digits that get mistaken for padding.
fn any_digits() -> Text {
  List.filled_by(1 + Sim.below(5), _ => sim.one_of(["0", "0", "1", "7"])).join("")
}

fn number_in(digits: Str) -> Int { digits.to_int() else panic("it's a few digits") }

fn expected_fit(listed: Str, typed: Str) -> Fit? {
  if typed == listed { return :airport_or_flight }
  is_padding = typed.size <= 4 or not typed.starts_with("0")
  if is_padding and number_in(typed) == number_in(listed) { :repadded_flight } else { none }
}

// The same digits, with a zero put in or taken out anywhere, or with any count of them in front.
fn near_misses(digits: Str) -> List<Text> {
  var found = List.filled_by(6, width => number_in(digits).zero_pad(width))
  for at in 0..=digits.size {
    found.push("{digits[..at]}0{digits[at..]}")
    if digits.size > 1 and digits.get(at) == '0' { found.push("{digits[..at]}{digits[at + 1..]}") }
  }

  found
}

test "a flight is found by its number with any padding, and is never taken for another" (
  _seed: u8,
) {
  for airline in airlines {
    (listed, ending) = (any_digits(), sim.one_of(endings))
    flight = "{airline}{sim.one_of(separators)}{in_script_of(sim.one_of(zeros), listed)}{ending}"
    directory = Directory([Entry { id: "x", kind: :destination, name: "X", flights: [flight] }])
    for digits in near_misses(listed) + [listed] {
      typed = "{airline} {in_script_of(sim.one_of(zeros), digits)}{ending}"
      fit = directory.search(typed).first_where(hit => hit.fit is not :partial)?.fit
      expect (flight, typed, fit) == (flight, typed, expected_fit(listed, digits))
    }
  }
}
