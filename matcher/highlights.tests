fn spans_at(text: Str, positions: [Size]) -> List<Span> {
  var highlighter = Highlighter()
  highlighter.spans_where(
    text,
    positions[positions.size - 1] + 1,
    position => positions.has(position),
  )
}

test "a text may have fewer letters than are asked for" {
  expect spans_at("", [0]) == []
  expect spans_at("ab", [1, 5]) == [Span { start: 1, end: 2 }]
}

test "spans that touch are joined" {
  expect spans_at("São P", [0, 1, 3]) == [Span { start: 0, end: 3 }, Span { start: 5, end: 6 }]
  expect spans_at("aß", [1, 2]) == [Span { start: 1, end: 3 }]
}
