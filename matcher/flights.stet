// A departure board shows flight UA 90, where a boarding pass may print UA090 or UA0090.
//
// A flight is read as any other text is, since its airline and its digits can be in any script.

import unicode
import ./reader { Reading }

const most_digits = 4

// What `other_paddings` returns, for claims.
pub spec fn paddings_of(flight: Str) -> [Text] { known_paddings(flight) else [] }

// To a proof, this is none if the call doesn't return.
fn known_paddings(flight: Str) -> List<Text>? { other_paddings(flight) }

// Returns the flight number with each other count of leading zeros.
pub fn other_paddings(flight: Str) -> List<Text> {
  letters = reader.read_all(flight)
  digits = number_in(letters) else return []
  zeros = digits.find_where(digit => digit.folded != '0') else (digits.size - 1)

  (start, significant) = (digits[0].span.start, digits[zeros].span.start)
  zero = zero_for(flight[start..])
  var forms = List<Text>()
  for count in 0..=max(most_digits - (digits.size - zeros), 0) {
    if count == zeros { continue }
    var form = "{flight[..start]}"
    for _ in 0..count { form.push_char(zero) }
    form.add(flight[significant..])
    forms.push(form)
  }

  forms
}

// The number starts at the first digit after the airline's code, since that may have a digit too,
// as U2 and 6E do.
fn number_in(letters: [Reading]) -> [Reading]? {
  after_airline = if starts_with_airline(letters) { letters[2..] } else { letters }
  rest = after_airline[try after_airline.find_where(is_digit)..]

  // Anything but another digit starts a word.
  size = rest[1..].find_where(letter => letter.boundary is not :inside_word)
  rest[..1 + (size else (rest.size - 1))]
}

// A code's digit is right beside its letter, and is a whole character. So "901", "G 105" and "G⑩5"
// keep their numbers whole.
fn starts_with_airline(letters: [Reading]) -> Bool {
  [first, second, third, ..] = letters else return false
  not is_digit(second)
    or (not is_digit(first) and second.boundary is not :gap and second.span != third.span)
}

fn is_digit(letter: Reading) -> Bool { letter.folded.is_digit() }

// Returns the zero of the script that the number starts in. Unicode keeps each one's digits in
// order.
fn zero_for(number: Str) -> Char {
  (first, _) = number.decode_char(0) else panic("a number has a digit")
  value = unicode.digit_value(first) else return '0'
  Char.of(u32(Int(first) - value)) else panic("a script has all ten digits")
}
