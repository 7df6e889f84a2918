// Shows the letters to match, with a space for each gap.
fn Query.shown(self) -> Text {
  @letters
    .map(letter => {
      char = Char.of(letter.code_point()) else panic("a letter is a character")
      if letter.follows_gap() { " {char}" } else { "{char}" }
    })
    .join("")
}

test "the letter after one that's left out may count as typed first, or after a space" {
  query = Query("ab c de")
  expect List.filled_by(5, at => query.without(at).shown())
    == [" b c de", " a c de", " ab de", " ab c e", " ab c d"]
}

test "a slip is allowed among 4 to 32 letters, as they're read" {
  expect Query(each("rome", "r-o m!e", "aßa", "서우", "五五五五", "a".repeat(32), "ß".repeat(16)))
    .allows_slip()
  expect not Query(each("", "rom", "r o m ", "ro\u{301}m", "a".repeat(33), "aß".repeat(11)))
    .allows_slip()
}

test "no slip is allowed beside a digit of any script" {
  expect not Query("gate{each("0", "9", "٥", "५", "５", "②", "²")}").allows_slip()
}
