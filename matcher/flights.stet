// A departure board shows flight UA 90, where a boarding pass may print UA090 or UA0090.

const most_digits = 4
const digits = ascii_set("0123456789")

// What `other_paddings` returns, for claims.
pub spec fn paddings_of(flight: Str) -> [Text] { known_paddings(flight) else [] }

// To a proof, this is none if the call doesn't return.
fn known_paddings(flight: Str) -> List<Text>? { other_paddings(flight) }

// Returns the flight number with each other count of leading zeros.
pub fn other_paddings(flight: Str) -> List<Text> {
  start = number_start(flight) else return []
  end = flight.skip(start, digits)
  number = flight[start..end].to_int() else return []

  fewest = if number == 0 { 1 } else { u64(number).ilog10() + 1 }
  var forms = List<Text>()
  for width in fewest..=max(fewest, most_digits) {
    if width == end - start { continue }
    var form = "{flight[..start]}"
    form.add_padded(number, width)
    form.add(flight[end..])
    forms.push(form)
  }

  forms
}

// The number starts at the first digit after the airline's two characters, since one of those may
// be a digit too, as in U2 and 6E.
fn number_start(flight: Str) -> Size? {
  var seen = 0
  for at, byte in flight.bytes {
    if seen >= 2 and byte.is_digit() { return at }
    if byte.is_letter() or byte.is_digit() { seen += 1 }
  }

  none
}
