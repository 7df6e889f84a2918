import sim

fn expect_as_read(text: Str) {
  readings = reader.read_all(text)
  expected = readings.map(reading => Letter(reading.folded, reading.boundary))
  expect (text, letters_of(text)) == (text, expected)

  var spans = List<Span>()
  for count in 0..=readings.size {
    spans_into(edit spans, text, count)
    expect (text, copy spans.first_items(count))
      == (text, readings[..count].map(reading => reading.span))
  }
}

fn is_common(text: Str) -> Bool {
  var at: Size = 0
  while step_at(text.bytes, at, after_gap) is some(step) { at = step.end }
  at == text.size
}

test "the usual scripts are read by the table" {
  expect is_common(
    each(
      "São Paulo",
      "O’Hare",
      "Шереметьево",
      "مطار دبي",
      "羽田エアポート",
      "광주ㄱ",
      "Կուբա",
      "ԿՈՒԲԱ",
      "Երեւան",
    )
  )
  expect not is_common(each("Zu\u{308}rich", "Gießen", "गोवा", "\u{24e61}"))
}

test "each character of the table is read as the reader does, beside every kind of neighbor" {
  set_time_limit(120s)
  for code in 0..meanings.size {
    char = char_at(code)
    expect_as_read("{char}A{char}{char}a{char}1{char}東{char} {char}가{char}'{char}")
  }
}

test "each character of the table is read as the reader does, before ւ and after ե" {
  set_time_limit(120s)
  for code in 0..meanings.size {
    char = char_at(code)
    for pair in ["{char}ւ", "{char}Ւ", "ե{char}"] { expect_as_read(pair) }
  }
}

test "each later character is read as the reader does" {
  set_time_limit(120s)
  for code in meanings.size..0x1_0000 {
    char = Char.of(u32(code)) else continue
    expect_as_read("{char}a")
  }
}

const pieces: List<Text> = "a|B|7| |'|’|ʾ|ẚ|þ|ょ|\u{95a}|\u{93c}|\r|\n|é|\u{301}|ß|ŉ|Я|ب|東|ド|\u{3099}|가|괅|\u{11a8}|ㄱ|\u{200d}|✈|ե|ւ|և".split(
  '|'
).map(piece => "{piece}")

test "mixtures are read as the reader does" (size: u8) {
  for _ in 0..20 {
    expect_as_read(List.filled_by(size % 8, _ => sim.one_of(pieces)).join(""))
  }
}

test "any text is read as the reader does" (text: Text) { expect_as_read(text) }
