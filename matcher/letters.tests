import sim

fn spans_at(text: Str, positions: [Size]) -> List<Span> {
  spans_where(text, positions[positions.size - 1] + 1, position => positions.has(position))
}

fn expect_as_read(text: Str) {
  readings = reader.read_all(text)
  expected = readings.map(reading => Letter(reading.folded, reading.boundary))
  expect (text, letters_of(text)) == (text, expected)
  expect letters_while(text, (at, letter) => at < 2 and letter == expected[at])
    == min(expected.size, 2)
  for at, reading in readings {
    expect (text, spans_at(text, [at])) == (text, [reading.span])
  }
}

fn is_common(text: Str) -> Bool { read_common(text, (_, _) => true) }

test "the usual scripts are read by the table" {
  expect is_common(
    each("São Paulo", "O’Hare", "Шереметьево", "مطار دبي", "羽田エアポート", "광주ㄱ")
  )
  expect not is_common(each("Zu\u{308}rich", "Gießen", "गोवा", "\u{24e61}"))
}

test "each character of the table is read as the reader does, beside every kind of neighbor" {
  set_time_limit(120s)
  for code in 0..roles.size {
    char = char_at(code)
    expect_as_read("{char}A{char}{char}a{char}1{char}東{char} {char}가{char}'{char}")
  }
}

test "each later character is read as the reader does" {
  set_time_limit(120s)
  for code in roles.size..0x1_0000 {
    char = Char.of(u32(code)) else continue
    expect_as_read("{char}a")
  }
}

const pieces: List<Text> =
  "a|B|7| |'|’|\r|\n|é|\u{301}|ß|ŉ|Я|ب|東|ド|\u{3099}|가|괅|\u{11a8}|ㄱ|\u{200d}|✈".split('|')
    .map(piece => "{piece}")

test "mixtures are read as the reader does" (size: u8) {
  for _ in 0..20 {
    expect_as_read(List.filled_by(size % 8, _ => sim.one_of(pieces)).join(""))
  }
}

test "any text is read as the reader does" (text: Text) { expect_as_read(text) }

test "spans that touch are joined" {
  expect spans_at("São P", [0, 1, 3]) == [Span { start: 0, end: 3 }, Span { start: 5, end: 6 }]
  expect spans_at("aß", [1, 2]) == [Span { start: 1, end: 3 }]
}
