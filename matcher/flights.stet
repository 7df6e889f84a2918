// A departure board shows flight UA 90, where a boarding pass may print UA090 or UA0090.

const most_digits = 4
const digits = ascii_set("0123456789")

// Visits the flight number with each other count of leading zeros.
pub fn each_other_padding(flight: Str, visit: fn(Str)) {
  start = number_start(flight) else return
  end = flight.skip(start, digits)
  number = flight[start..end].to_int() else return

  fewest = if number == 0 { 1 } else { u64(number).ilog10() + 1 }
  var form = ""
  for width in fewest..=max(fewest, most_digits) {
    if width == end - start { continue }
    form.clear()
    form.add(flight[..start])
    form.add_padded(number, width)
    form.add(flight[end..])
    visit(form)
  }
}

// The number starts at the first digit after the airline's two characters, since one of those may
// be a digit too, as in U2 and 6E.
fn number_start(flight: Str) -> Size? {
  var seen = 0
  for at, byte in flight.bytes {
    if seen >= 2 and byte.is_digit() { return at }
    if byte.is_letter() or byte.is_digit() { seen += 1 }
  }

  none
}
