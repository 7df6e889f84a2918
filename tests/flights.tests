// Writes flights from known parts, so that no code has to say where their numbers start.

import sim
import typeahead { Directory, Entry, Fit }

const airlines: List<Text> = [
  "UA",
  "ba",
  "U2",
  "6E",
  "DLH",
  "ЮТ",
  "5Н",
  "У6",
  "ＮＨ",
  "７Ｇ",
  "ÖS",
  "O\u{308}S",
  "全日空",
  // A letter alone has a space, since G1 could be an airline.
  "G ",
  "",
]

const separators: List<Text> = ["", " ", "-", "\u{a0}", "\u{200e} "]
const endings: List<Text> = ["", "", "A", "Б", "便", " 2"]
const zeros: List<Char> = ['0', '０', '٠', '۰', '०', '๐', '𝟎']

fn in_script_of(zero: Char, digits: Str) -> Text {
  var written = ""
  for digit in digits.bytes {
    written.push_char(Char.of(u32(Int(zero) + Int(digit) - '0')) else panic("it's a digit"))
  }

  written
}

// Zeros are common, since those are the digits that get mistaken for padding.
fn any_digits() -> Text {
  List.filled_by(1 + Sim.below(5), _ => sim.one_of(["0", "0", "1", "7"])).join("")
}

fn number_in(digits: Str) -> Int { digits.to_int() else panic("it's a few digits") }

fn expected_fit(listed: Str, typed: Str) -> Fit? {
  if typed == listed { return :airport_or_flight }
  is_padding = typed.size <= 4 or not typed.starts_with("0")
  if is_padding and number_in(typed) == number_in(listed) { :repadded_flight } else { none }
}

// The same digits, with a zero put in or taken out anywhere, or with any count of them in front.
fn near_misses(digits: Str) -> List<Text> {
  var found = List.filled_by(6, width => number_in(digits).zero_pad(width))
  for at in 0..=digits.size {
    found.push("{digits[..at]}0{digits[at..]}")
    if digits.size > 1 and digits.get(at) == '0' { found.push("{digits[..at]}{digits[at + 1..]}") }
  }

  found
}

test "a flight is found by its number with any padding, and is never taken for another" (
  _seed: u8,
) {
  for airline in airlines {
    (listed, ending) = (any_digits(), sim.one_of(endings))
    flight = "{airline}{sim.one_of(separators)}{in_script_of(sim.one_of(zeros), listed)}{ending}"
    directory = Directory([Entry { id: "x", kind: :destination, name: "X", flights: [flight] }])
    for digits in near_misses(listed) + [listed] {
      typed = "{airline} {in_script_of(sim.one_of(zeros), digits)}{ending}"
      fit = directory.search(typed).first_where(hit => hit.fit is not :partial)?.fit
      expect (flight, typed, fit) == (flight, typed, expected_fit(listed, digits))
    }
  }
}
