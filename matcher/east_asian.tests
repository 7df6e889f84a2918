test "the tables cover Korean's 21 vowels and 27 finals" {
  expect vowels.size == 21 and finals.size == 27
}

test keys_for {
  'ひ'       => "ヒ"
  'ヒ'       => none
  '\u{116a}' => "\u{1169}\u{1161}"
  '\u{11c2}' => "\u{1112}"
  '\u{1112}' => none
  'a'        => none
}
